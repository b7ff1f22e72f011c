// What `summarize` prints, and the command lines that it refuses.
import server/scenarios { run_command }
import ../chunks
import ../figures { Kind }
import ../main { with_tool }
import ./commands { output, refusal, write_lines }
import ./query_model { Line, Rounds, Rows, Time, Upkeep, burst_lines, write_bursts, write_to_both }
import ./summary_model { Question, check_summary }

// Makes 2.block, and a log that replaces one of its values.
pub fn write_requests() {
  first = """
    m=req,host=a,region=eu 0 100
    m=req,host=a,region=eu 1800000 160
    m=req,host=a,region=eu 3600000 999
    m=req,host=a,region=eu 7200000 30
    m=req,host=b 0 7
    m=req,host=b 3600000 10
    m=req,host=c,region=eu 1800000 5
    m=req,host=c,region=eu 3599999 12
    m=temp,host=a -11 4
    m=temp,host=a -10 -1
    m=temp,host=a -1 -2
    m=temp,host=a 20 2
    m=temp,host=a 29 3
    m=big,host=a -9223372036854775808 9223372036854775807
    m=big,host=b -9223372036854775807 9223372036854775807
    """
  write_lines("{first}\n")
  write_lines("region=eu,host=a,m=req 3600000 200\nregion=eu,host=a,m=req 7300000 45\n")
}

test "a summary has a line for each series and bucket with a sample" with scenarios {
  with_tool(() => {
    write_requests()
    expect output("summarize db mean m=temp --step 10")
      == "host=a,m=temp -20 4\nhost=a,m=temp -10 -2\nhost=a,m=temp 20 3\n"
    expect output("summarize db sum m=temp --step 10 --from 25") == "host=a,m=temp 20 3\n"
    expect output("summarize db count m=none") == ""
  })
}

test "with no step, the one bucket's time is --from, or else 0" with scenarios {
  with_tool(() => {
    write_requests()
    expect output("summarize db max m=req host=a") == "host=a,m=req,region=eu 0 200\n"
    expect output("summarize db count m=temp --to -1") == "host=a,m=temp 0 3\n"
    expect output("summarize db count m=temp --from -5") == "host=a,m=temp -5 3\n"
  })
}

test "--by joins the series that agree on its labels" with scenarios {
  with_tool(() => {
    write_requests()
    expect output("summarize db increase m=req --step 3600000 --by region")
      == "* 0 0\n* 3600000 3\nregion=eu 0 67\nregion=eu 3600000 40\nregion=eu 7200000 45\n"
    expect output("summarize db sum m=big --step 1000 --by region,m")
      == "m=big -9223372036854775808 18446744073709551614\n"
    expect output("summarize db last m=req --by '' --from 1 --to 3600000") == "* 1 222\n"
  })
}

test "groups are spelled and ordered as in a query, so write accepts them" with scenarios {
  // This isn't the order of their text, or of the series that they come from.
  groups = ["a=x", "a=x,a1=y", `a="x y"`, "a=x!", "a1=y"]
  with_tool(() => {
    write_lines(List.filled_by(groups.size, at => "A={9 - at},{groups[at]} 0 1\n").join(""))
    lines = output("summarize db sum --by a1,a")
    expect lines == groups.map(group => "{group} 0 1\n").join("")
    expect output("write other", lines) == "" and output("query other") == lines
  })
}

test "a summary with a wrong command line is refused" with scenarios {
  with_tool(() => {
    expect run_command("summarize db count") == refusal(2, "there's no store in that folder")
    write_requests()
    for (arguments, complaint) in [
      ("", "KIND"),
      ("median", "KIND"),
      ("count --step 0", "--step"),
      ("count --step -5", "--step"),
      ("count --step 1.5", "--step"),
      ("count --step 9223372036854775808", "--step"),
      ("count --by host,1a", "--by: a label's name is"),
      ("count --by host,m,host", "--by: two labels have the same name"),
      ("count --from 2 --to 1", "--from is after --to"),
      ("count host", "isn't a condition"),
    ] {
      result = run_command("summarize db {arguments}")
      expect result.exit_code == 2 and result.stdout == "" and result.stderr.contains(complaint)
    }
  })
}

// ## Against the plain model

type Writes = List<(Rows, Upkeep)> where 1 <= it.size <= 6

test "every summary agrees with a plain list of what was written" (
  writes: Writes,
  question: Question,
  a: Time,
  b: Time,
) with scenarios {
  set_time_limit(120s)
  with_tool(() => {
    var history = List<Line>()
    for (rows, upkeep) in writes {
      write_to_both(edit history, rows.map(row => row.line()))
      upkeep.run()
      check_summary(history, question, min(a.ms(), b.ms()), max(a.ms(), b.ms()))
    }

    for kind in Kind.all {
      check_summary(history, Question { ..question, kind, filter: :everything }, none, none)
    }
  })
}

test "summaries agree with the plain list when series fill chunks" (
  rounds: Rounds,
  question: Question,
) with scenarios {
  set_time_limit(120s)
  with_tool(() => {
    var history = List<Line>()
    write_to_both(edit history, burst_lines(:a, 0, chunks.max_samples, 1, 0))
    for round in rounds {
      write_bursts(edit history, round.bursts)
      check_summary(history, question, round.from.ms(), none)
      round.upkeep.run()
      check_summary(history, Question { ..question, filter: round.filter }, none, round.to.ms())
    }
  })
}
