// What `discard` gives up, and what it leaves. See damage.tests for which files it will take.
import server/scenarios {
  CommandResult, read_file, read_file_bytes, remove_file, run_command, write_file,
}
import ../main { with_tool }
import ./commands { fill_store, listed_blocks, not_damaged, output, refusal, status, write_lines }
import ./disk { Harm, all_files }
import ./query_model { Few, Line, Rows, check_everything, write_to_both }

fn not_listed() -> CommandResult { refusal(2, "status lists no block or log of that name") }

test "a damaged block or log is discarded, and its span is printed" with scenarios {
  with_tool(() => {
    write_lines("host=a 0 5\nhost=b 7200000 6\n")
    write_lines("host=a 7300000 12345\n")
    expect output("query db host=a") == "host=a 0 5\nhost=a 7300000 12345\n"
    expect run_command("discard db 2.block") == not_damaged()

    write_file("db/2.block", "junk")
    expect output("discard db 2.block") == "discarded 2.block from=0 to=7200000\n"
    expect output("query db") == "host=a 7300000 12345\n"

    write_file("db/3.log", "junk")
    expect output("discard db 3.log") == "discarded 3.log from=7300000 to=7300000\n"
    expect read_file("db/2.block") is none and read_file("db/3.log") is none
    expect status().is_empty()

    write_lines("host=a 1 1\n")
    expect status() == ["5.log from=1 to=1"]
  })
}

test "a name that status doesn't list isn't discarded" with scenarios {
  with_tool(() => {
    write_lines("a=1 1 1\n")
    expect output("seal db") == ""

    // 3.log is what an unfinished write left, and 1.log is what a seal did.
    for name in ["1.log", "2.block", "02.block", "3.log"] { write_file("db/{name}", "junk") }
    files = all_files()
    for name in [
      "1.log", "02.block", "3.log", "2.log", "manifest", "db/2.block", "./2.block", "''",
    ] {
      expect run_command("discard db {name}") == not_listed()
    }

    expect all_files() == files
  })
}

test "nothing is discarded by a manifest that's damaged or old" with scenarios {
  with_tool(() => {
    fill_store()
    older = all_files()["db/manifest"]
    expect output("seal db") == ""
    refused = [
      (older, "the manifest doesn't account for 8.block, so it may be an old one"),
      (copy "junk".bytes, "db/manifest is damaged"),
    ]
    for (contents, message) in refused {
      write_file("db/manifest", contents)
      files = all_files()
      expect run_command("discard db 7.log") == refusal(3, message)
      expect all_files() == files
    }
  })
}

test "a discard keeps a crash's leftover, which may be the only sound copy" with scenarios {
  with_tool(() => {
    write_lines("a=1 1 1\n")
    sealed_log = all_files()["db/1.log"]
    expect output("seal db") == ""
    write_file("db/1.log", sealed_log)
    remove_file("db/2.block")
    expect run_command("discard db 2.block")
      == refusal(3, "the manifest doesn't account for 1.log, so it may be an old one")

    write_file("db/2.block", "junk")
    expect output("discard db 2.block") == "discarded 2.block from=1 to=1\n"
    expect read_file_bytes("db/1.log") == sealed_log
  })
}

test "the write after a discard catches up on the merges that were held up" with scenarios {
  with_tool(() => {
    fill_store()
    write_file("db/2.block", "junk")
    for turn in 1..=14 {
      lines = "host=b {turn} 0\nhost=b {turn + 7_200_000} 0\n"
      expect run_command("write db", input: lines).exit_code == 3
    }

    expect output("discard db 2.block") == "discarded 2.block from=0 to=0\n"
    expect listed_blocks().size == 16
    before = output("query db")
    write_lines("zone=c 0 0\n")
    expect listed_blocks().size == 1
    expect output("query db") == before + "zone=c 0 0\n"
  })
}

// One write, which ends up in a file of its own. `turn` says when that file is discarded.
data Fate { rows: Rows, harm: Harm, turn: Few }
type Fates = List<Fate> where it.size <= 3

test "discards in any order lose exactly the damaged files' samples" (fates: Fates) with scenarios {
  set_time_limit(120s)
  with_tool(() => {
    var history = List<Line>(), kept = List<Line>()
    written = fates.filter(fate => not fate.rows.is_empty())
    write_lines("")
    for fate in written {
      expect output("seal db") == ""
      lines = fate.rows.map(row => row.line())
      write_to_both(edit history, lines)
      if fate.harm is :unharmed { kept += lines }
    }

    files = status().map(line => line.words().list()[..3].map(word => "{word}"))
    expect files.size == written.size
    for at, fate in written { fate.harm.apply("db/{files[at][0]}") }

    for at in List.filled_by(written.size, at => Int(at)).sorted_by(at => written[at].turn) {
      result = run_command("discard db {files[at][0]}")
      if written[at].harm is :unharmed {
        expect result == not_damaged()
      } else {
        expect result == CommandResult { stdout: "discarded {files[at].join(" ")}\n" }
      }
    }

    check_everything(kept)
    write_to_both(edit kept, [Line { source: :a, time: 0, value: 1 }])
    for command in ["seal db", "merge db"] { expect output(command) == "" }
    check_everything(kept)
  })
}
