// Tests of the command line. They run the real main on a simulated machine, and so do those in
// end_to_end/, which has a file for each subject.
import server/scenarios { read_file, run_command, write_file }
import ./end_to_end/commands { output, refusal, write_lines }

pub fn with_tool(scene: fn()) { scenarios.run(main, autostart: false, scene) }

test "a wrong command line is refused" with scenarios {
  with_tool(() => {
    expect run_command("query db") == refusal(2, "there's no store in that folder")
    expect run_command("seal db") == refusal(2, "there's no store in that folder")
    expect run_command("discard db 1.log") == refusal(2, "there's no store in that folder")
    expect run_command("query db host") == refusal(2, `"host" isn't a condition, such as host=a`)
    backwards = run_command("query db --from 2 --to 1")
    expect backwards.exit_code == 2 and backwards.stderr.contains("--from is after --to")
    expect output("--help").contains("usage")
  })
}

test "a file isn't a store, for any command, and nor is a path through one" with scenarios {
  path = each("db", "db/", "db/.", "db/below")
  command = each(
    ["write", "query", "seal", "merge", "status"].map(verb => "{verb} {path}")
      + ["discard {path} 1.log", "summarize {path} count"]
  )
  scenarios.run(main, autostart: false, files: [("db", "precious")], () => {
    expect run_command(command) == refusal(2, "there's no store in that folder")
    expect read_file("db") == "precious"
  })
}

test "files that have no manifest aren't written over" with scenarios {
  scenarios.run(main, autostart: false, files: [("db/1.log", "precious")], () => {
    expect run_command("write db", input: "a=1 1 1\n")
      == refusal(2, "the folder has a store's files, but no manifest")
    expect read_file("db/1.log") == "precious"
  })
}

test "a store that's named with a dot is the same store, for every command" with scenarios {
  with_tool(() => {
    first = "id=1 10 1\nid=2 10 2\nid=3 10 3\nid=12 10 12\nid=21 10 21\nhost=a 10 -1\n"
    expect output("write db/.", first) == "" and output("seal db/.") == ""
    expect output("write ./db/./.", "id=3 10 30\nid=3 20 31\nid=4 20 4\nid=30 5 300\n") == ""
    expect output("seal db") == "" and output("merge db/.") == ""
    expect output("query db id!=1 id!=2 id!=4 id!=2 id!=99 'id!~2?'")
      == "host=a 10 -1\nid=12 10 12\nid=3 10 30\nid=3 20 31\nid=30 5 300\n"
    expect output("summarize db/. sum id!= 'id~*' id!=1 id!=12 'id!~*0' --by ''") == "* 0 88\n"

    write_file("db/7.block", "not a block\n")
    expect output("discard db/. 7.block") == "discarded 7.block from=5 to=20\n"
  })
}

// ## Odd spellings and extreme numbers, through each command

// Makes 2.block, which spans all time, and 3.log, which spans 5 to 100.
fn write_odd_series() {
  write_lines(
    "\u{feff}host=a,rack=\"row 4, left\" -9223372036854775808 9223372036854775807\r\n\n"
      + "rack=\"row 4, left\",host=\"a\" 0 -9223372036854775808\n"
      + "  host=a,rack=\"row 4, left\"  9223372036854775807  9223372036854775807 \n"
      + `host=b*,say="\"hi\\" 5 -3`
      + "\nhost=bé 5 8\nhost=bcd 6 9\n"
  )
  write_lines("host=bé 5 -8\nhost=bé 7 2\nhost=bcd 100 1\n")
}

test "quotes, escapes and accents are matched as they are, and come back exactly" with scenarios {
  with_tool(() => {
    write_odd_series()
    expect output("query db 'rack=row 4, left'")
      == "host=a,rack=\"row 4, left\" -9223372036854775808 9223372036854775807\n"
        + "host=a,rack=\"row 4, left\" 0 -9223372036854775808\n"
        + "host=a,rack=\"row 4, left\" 9223372036854775807 9223372036854775807\n"

    result = run_command("query db 'host~b?' rack= --from 5 --to 7 --stats")
    expect result.exit_code == 0 and result.stderr.contains("chunks=3")
    expect result.stdout == `host=b*,say="\"hi\\" 5 -3` + "\nhost=bé 5 -8\nhost=bé 7 2\n"
    expect output(`summarize db min 'host!~b\*' --by rack,zone --from 1`)
      == "* 1 -8\nrack=\"row 4, left\" 1 9223372036854775807\n"
  })
}

test "a damaged log stops only the commands that need it, but a stray one stops status"
    with scenarios {
  with_tool(() => {
    write_odd_series()
    write_file("db/3.log", "junk\n")
    expect run_command("write db", input: "host=c 8 1\n") == refusal(3, "db/3.log is damaged")
    expect output("summarize db max --to 4 --step 9223372036854775807")
      == "host=a,rack=\"row 4, left\" -9223372036854775808 9223372036854775807\n"
        + "host=a,rack=\"row 4, left\" 0 -9223372036854775808\n"

    write_file("db/20270106.log", "notes\n")
    expect run_command("status db")
      == refusal(3, "the manifest doesn't account for 20270106.log, so it may be an old one")
  })
}
