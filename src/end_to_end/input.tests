// The lines that a write accepts and refuses.
import server/scenarios { CommandResult, run_command }
import ../main { with_tool }
import ./commands { output, refusal, status, write_in, write_lines }
import ./disk { all_files }
import ./query_model { Line, Row, check_everything }

test "one bad line refuses the whole write" with scenarios {
  with_tool(() => {
    write_lines("")
    expect run_command("write db", input: "a=1 1 1\n\na=1,a=2 2 2\n")
      == refusal(1, "line 3: two labels have the same name. Nothing was stored")
    expect output("query db") == ""
  })
}

fn cut_off(number: Int) -> CommandResult {
  message = "the newline is missing, so the input may have been cut off"
  refusal(1, "line {number}: {message}. Nothing was stored")
}

test "a retry that dies partway doesn't replace the right value" with scenarios {
  with_tool(() => {
    write_lines("host=a 7300000 12345\n")
    expect run_command("write db", input: "host=a 7400000 8\nhost=a 7300000 12") == cut_off(2)
    expect output("query db") == "host=a 7300000 12345\n"
  })
}

test "any last line needs a newline, but an earlier bad line is the one reported" with scenarios {
  with_tool(() => {
    for last in ["  ", "\r", "a=1 2 2\r", "a=1,a=2 2 2"] {
      expect run_command("write db", input: "a=1 1 1\n{last}") == cut_off(2)
    }

    expect run_command("write db", input: "\u{feff}") == cut_off(1)
    expect run_command("write db", input: "a=é".bytes[..3]) == cut_off(1)
    expect run_command("write db", input: "a=1 1\na=1 2 2")
      == refusal(1, "line 1: expected labels, a time and a value. Nothing was stored")
    expect run_command("query db") == refusal(2, "there's no store in that folder")
  })
}

test "a byte-order mark is dropped only at the start of the input" with scenarios {
  with_tool(() => {
    write_lines("\u{feff}a=1 1 1\r\n")
    expect run_command("write db", input: "\n\u{feff}a=1 2 2\n").exit_code == 1
    expect output("query db") == "a=1 1 1\n"
  })
}

type Ending = lf | cr_lf | blank_line
type Sent = List<(Row, Ending)> where it.size <= 3

test "input that's cut at any byte stores its whole lines, or nothing" (sent: Sent) with scenarios {
  set_time_limit(120s)
  var input = "", ends = List<(Int, Line)>()
  for (row, ending) in sent {
    line = row.line()
    input.add("{line.source.spelling} {line.time} {line.value}")
    input.add(if ending is :cr_lf { "\r\n" } else { "\n" })
    ends.push((input.size, line))
    if ending is :blank_line { input.add("  \n") }
  }

  with_tool(() => {
    var history = List<Line>()
    for size in 0..=input.size {
      arrived = input[..size]
      result = run_command("write db", input: arrived)
      if arrived.is_empty() or arrived.ends_with("\n") {
        expect result == CommandResult {}
        history += ends.filter(((end, _)) => end <= size).map(((_, line)) => line)
      } else {
        expect result == cut_off(arrived.count("\n") + 1)
      }

      check_everything(history)
    }
  })
}

// ## Units of time

test "each write has its own unit, and other commands keep to milliseconds" with scenarios {
  with_tool(() => {
    write_in(
      "s",
      "host=a,m=load 1700000000 42\nhost=a,m=load 1700000015 45\n"
        + "host=a,m=load -2 1\nhost=a,m=load 0 2\n",
    )
    write_in("ns", "m=load,host=a 1700000015000000000 46\nm=load,host=a 1700000015001000000 47\n")
    write_in("us", "host=a,m=load -2000000 7\nhost=b,m=load 1700000000250000 -1000\n")
    write_lines("host=b,m=load 1700000000 9\n")
    expect run_command("write db --unit s", input: "host=c,m=load 1 1\nhost=c,m=load 1.5 2\n")
      == refusal(1, "line 2: the time isn't a whole number. Nothing was stored")
    expect run_command("write db --unit m", input: "host=c,m=load 1 1\n").exit_code == 2
    expect output("query db").lines() == [
      "host=a,m=load -2000 7",
      "host=a,m=load 0 2",
      "host=a,m=load 1700000000000 42",
      "host=a,m=load 1700000015000 46",
      "host=a,m=load 1700000015001 47",
      "host=b,m=load 1700000000 9",
      "host=b,m=load 1700000000250 -1000",
    ]
    expect output("summarize db sum --by m --from 1700000000000 --step 1000")
      == "m=load 1700000000000 -958\nm=load 1700000015000 93\n"
    expect status() == [
      "2.block from=-2000 to=1700000015000 series=1 chunks=1 samples=4",
      "4.block from=-2000 to=1700000015001 series=2 chunks=2 samples=4",
      "5.log from=1700000000 to=1700000000",
    ]
  })
}

test "a time that can't be kept exactly refuses the whole write" with scenarios {
  with_tool(() => {
    write_in("ms", "a=1 1 1\n")
    for (option, time, complaint) in [
      ("--unit us", "1001", "isn't a whole number of milliseconds, so it can't be kept exactly"),
      ("--unit s", "9223372036854776", "doesn't fit in 64 bits once it's in milliseconds"),
      ("--unit ms", "9223372036854775808", "isn't a whole number that fits in 64 bits"),
      ("", "9223372036854775808", "isn't a whole number that fits in 64 bits"),
    ] {
      expect run_command("write db {option}", input: "a=1 0 2\na=1 {time} 3\n")
        == refusal(1, "line 2: the time {complaint}. Nothing was stored")
    }

    expect output("query db") == "a=1 1 1\n"
  })
}

test "an unknown unit is refused, and no store is made" with scenarios {
  with_tool(() => {
    for unit in ["m", "S", "MS", "sec", "µs", "0", "''", ""] {
      result = run_command("write db --unit {unit}", input: "a=1 1 1\n")
      expect result.exit_code == 2 and result.stdout == "" and result.stderr.contains("--unit")
    }

    expect all_files().is_empty()
  })
}

test "only write takes a unit, and its help lists them" with scenarios {
  with_tool(() => {
    expect output("write --help").contains("one of s, ms, us, ns")
    write_lines("a=1 1 1\n")
    others = [
      "query db", "summarize db sum", "seal db", "merge db", "status db", "discard db 1.log",
    ]
    for command in others {
      result = run_command("{command} --unit s")
      expect result.exit_code == 2 and result.stdout == "" and result.stderr.contains("--unit")
    }
  })
}
