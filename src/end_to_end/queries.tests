// Queries give back what was written, wherever it's stored.
import server/scenarios { read_file_bytes, run_command }
import ../chunks
import ../main { with_tool }
import ../times
import ./commands { output, status, write_in, write_lines }
import ./query_model {
  Filter, Line, Rounds, Row, Rows, Time, burst_lines, check_everything, check_query, write_bursts,
  write_to_both, write_to_both_in,
}

test "a query gives the matching samples, by series and then by time" with scenarios {
  with_tool(() => {
    write_lines("region=us,host=b 20 4\nhost=a,region=eu 30 3\nregion=eu,host=a 10 1\n")
    write_lines("region=eu,host=a 20 2\n")
    expect output("query db")
      == "host=a,region=eu 10 1\nhost=a,region=eu 20 2\nhost=a,region=eu 30 3\n"
        + "host=b,region=us 20 4\n"
    expect output("query db region=eu --from 20 --to 20") == "host=a,region=eu 20 2\n"
    expect output("query db host!=a --from -5") == "host=b,region=us 20 4\n"
    expect output("query db host=c") == ""
  })
}

test "the value written last wins" with scenarios {
  with_tool(() => {
    write_lines("a=1 1 1\na=1 2 2\na=1 2 3\n")
    write_lines("a=1 1 4\n")
    expect output("query db") == "a=1 1 4\na=1 2 3\n"
  })
}

test "a series is one series across blocks and the log, and the newest value wins" with scenarios {
  with_tool(() => {
    write_lines("a=1,b=2 1 1\na=1,b=2 2 1\na=1,b=2 3 1\ngone=1 1 1\n")
    expect output("seal db") == ""
    write_lines("b=2,a=1 2 2\nb=2,a=1 3 2\n")
    expect output("seal db") == ""
    write_lines("b=2,a=1 3 3\na=0 0 0\n")
    expect output("query db") == "a=0 0 0\na=1,b=2 1 1\na=1,b=2 2 2\na=1,b=2 3 3\ngone=1 1 1\n"
    expect read_file_bytes("db/1.log") is none
  })
}

test "a query or a summary opens only the blocks and chunks that could match" with scenarios {
  with_tool(() => {
    for start in [0, 1000] {
      write_lines(
        List.filled_by(1000, i => "host=a {start + i} 0\nhost=b {start + i} 0\n").join("")
      )
      expect output("seal db") == ""
    }

    write_lines("host=a 2000 0\nhost=b 2000 0\n")
    opened = [
      ("", "blocks=2 chunks=22"),
      ("host=a", "blocks=2 chunks=11"),
      ("host=a --from 240 --to 479", "blocks=1 chunks=1"),
      ("host=a --from 999 --to 1000", "blocks=2 chunks=2"),
      ("--from 2000", "blocks=0 chunks=2"),
      ("host=c", "blocks=2 chunks=0"),
    ]
    for (query, counts) in opened {
      expect run_command("query db --stats {query}").stderr == "opened {counts}\n"
      expect run_command("summarize db increase --stats {query}").stderr == "opened {counts}\n"
    }
  })
}

// ## Against the plain model

type Step =
  | write(Rows)
  | write_in(times.Unit, Rows)
  | write_and_seal(Row)
  | merge
  | query(Filter, Time, Time)

type Steps = List<Step> where it.size <= 24

test "every query agrees with a plain list of what was written" (steps: Steps) with scenarios {
  set_time_limit(120s)
  with_tool(() => {
    var history = List<Line>()
    write_lines("")
    for step in steps {
      match step {
        :write(rows) => write_to_both(edit history, rows.map(row => row.line()))
        :write_in(unit, rows) => write_to_both_in(edit history, unit, rows)
        :write_and_seal(row) => {
          write_to_both(edit history, [row.line()])
          expect output("seal db") == ""
        }
        :merge => expect output("merge db") == ""
        :query(filter, a, b) => check_query(history, filter, a.ms(), b.ms())
      }

      check_everything(history)
    }
  })
}

test "queries agree with the plain list when series fill chunks" (rounds: Rounds) with scenarios {
  set_time_limit(120s)
  with_tool(() => {
    var history = List<Line>()
    write_to_both(edit history, burst_lines(:a, 0, chunks.max_samples, 1, 0))
    for round in rounds {
      write_bursts(edit history, round.bursts)
      check_query(history, round.filter, round.from.ms(), round.to.ms())
      round.upkeep.run()
      check_query(history, round.filter, round.from.ms(), round.to.ms())
      check_everything(history)
    }
  })
}

fn check_around_edge(history: [Line]) {
  check_everything(history)
  for time in 477..=481 { check_query(history, :host_a, time, time) }
}

test "late and repeated samples at a full chunk's edge survive a seal and a merge" with scenarios {
  set_time_limit(120s)

  // The first write fills two chunks exactly, with the even times of 0..=478 and of 480..=958.
  (from, to) = each((478, 478), (479, 479), (480, 480), (481, 477), (-1, 0), (958, 959), (239, 719))
  is_first_sealed = each(false, true)
  with_tool(() => {
    var history = List<Line>()
    write_to_both(edit history, burst_lines(:a, 0, 958, 2, 0))
    if is_first_sealed { expect output("seal db") == "" }
    expect run_command("query db --stats --from 478 --to 480").stderr.ends_with(" chunks=2\n")

    write_to_both(edit history, burst_lines(:a, from, to, 1, history.size))
    check_around_edge(history)
    for command in ["seal db", "merge db"] {
      expect output(command) == ""
      check_around_edge(history)
    }

    // The block holds no replaced sample, and only its last chunk is short.
    count = Set.of(history.map(line => line.time)).size
    [block] = status() else panic("expected one block")
    expect block.ends_with(" chunks={count.ceil_div(240)} samples={count}")
  })
}
