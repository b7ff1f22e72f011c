// Kills, power cuts and failing disks.
import server/scenarios {
  check_all_or_nothing, main_host, read_file, remove_file, run_command, write_file,
}
import ../main { with_tool }
import ./commands { fill_store, output, refusal, write_lines, writers }

test "whatever fails, a command happens whole or not at all" with scenarios {
  set_time_limit(120s)
  action = each(writers)
  with_tool(() => {
    fill_store()
    check_all_or_nothing(action.arguments, input: action.input, reads: ["query db"])
  })
}

test "whatever fails in the first write, it can be run again" with scenarios {
  with_tool(() => {
    lines = "a=1 1 1\na=2 2 2\n"
    var exit_code: Int? = none
    simulate(() => { exit_code = run_command("write db", input: lines).exit_code })
    main_host().power_loss()

    found = run_command("query db").stdout
    expect found == lines or (found == "" and exit_code != 0)
    write_lines(lines)
    expect output("query db") == lines
  })
}

test "a store that a write has made survives a power cut, however it's named" with scenarios {
  path = each("db", "db/", "db/.", "db/./", "db//.", "./db/./.", "new/db/.", "new/./db/.")
  with_tool(() => {
    expect run_command("seal {path}") == refusal(2, "there's no store in that folder")
    expect output("write {path}", "a=1 1 1\n") == ""
    main_host().power_loss()
    expect output("query {path}") == "a=1 1 1\n"
  })
}

test "whatever fails, a discard is done or not done" with scenarios {
  set_time_limit(120s)
  name = each("2.block", "4.block", "7.log")
  with_tool(() => {
    fill_store()
    write_file("db/2.block", "junk")
    remove_file("db/4.block")
    write_file("db/7.log", "junk")

    // If it stops just after saving the manifest, the next writer removes the file.
    check_all_or_nothing("discard db {name}", reads: ["status db", "write db"])
  })
}

test "a discarded file stays gone after a power cut" with scenarios {
  with_tool(() => {
    fill_store()
    write_file("db/2.block", "junk")
    var is_done = false
    simulate(only: [:power_loss], () => {
      if run_command("discard db 2.block").exit_code == 0 { is_done = true }
    })

    main_host().power_loss()
    if is_done { expect read_file("db/2.block") is none }
  })
}
