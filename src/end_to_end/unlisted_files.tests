// Files that the manifest doesn't list: other people's, an interrupted command's leftovers, and
// those that show the manifest to be an old one.
import server/scenarios {
  main_host, read_file, read_file_bytes, remove_file, run_command, write_file,
}
import ../main { with_tool }
import ./commands {
  Action, fill_store, listed_blocks, output, refusal, status, write_lines, writers_and_query,
}
import ./disk { all_files }

test "a writer removes only the logs and blocks that the manifest doesn't list" with scenarios {
  others = [
    "notes.log", "1.log.bak", "2.blocks", "-3.block", "4", "manifest.old", "01.log",
    ".manifest.old.saving~", ".notes.03cf9bd7859cad96.saving~",
    ".4.block.03cf9bd7859cad96.saving~/inside",
  ]
  leftovers = ["1.log", "4.block", "5.block"]  // They're from a seal, the next one and a merge.
  with_tool(() => {
    write_lines("a=1 1 0\n")
    expect output("seal db") == ""
    write_lines("a=1 1 1\n")
    for name in others[..] + leftovers { write_file("db/{name}", "precious") }
    expect output("merge db") == ""  // It has nothing to merge.
    for name in leftovers { expect read_file("db/{name}") is none }

    expect output("seal db") == ""
    for name in others { expect read_file("db/{name}") == "precious" }
    expect output("query db") == "a=1 1 1\n"
  })
}

test "every writer clears away what a killed save left" with scenarios {
  command = each("write db", "seal db", "merge db")
  left = "db/.{each("4.block", "manifest")}.03cf9bd7859cad96.saving~"
  with_tool(() => {
    write_lines("host=a 0 5\nhost=b 7200000 6\n")
    write_file(left, "left by a killed seal")
    expect output(command, "host=a 7300000 12345\n") == ""
    expect read_file(left) is none
  })
}

test "a file that the store hasn't numbered yet is reported, and isn't removed" with scenarios {
  name = each("2.log", "4.block", "90.log", "91.block", "20270106.log")
  with_tool(() => {
    write_lines("a=1 1 1\n")
    write_file("db/{name}", "precious")
    expect run_command("write db", input: "a=1 2 2\n")
      == refusal(3, "the manifest doesn't account for {name}, so it may be an old one")
    expect read_file("db/{name}") == "precious"
  })
}

// ## Old manifests

test "a manifest that's restored alone doesn't cost the blocks made since" with scenarios {
  with_tool(() => {
    write_lines("a=1 1 1\n")
    expect output("seal db") == ""
    older = read_file_bytes("db/manifest") else panic("there's no manifest")
    for time in [2, 3] {
      write_lines("a=1 {time} 1\n")
      expect output("seal db") == ""
    }

    latest = read_file_bytes("db/manifest") else panic("there's no manifest")
    write_file("db/manifest", older)
    for command in ["write db", "seal db", "merge db", "query db", "status db"] {
      expect run_command(command, input: "a=1 4 1\n")
        == refusal(3, "the manifest doesn't account for 4.block, so it may be an old one")
    }

    write_file("db/manifest", latest)
    expect output("query db") == "a=1 1 1\na=1 2 1\na=1 3 1\n"
  })
}

type WriterOrQuery = Action where writers_and_query.has(it)
type Actions = List<WriterOrQuery> where it.size <= 8

fn run_all(actions: [Action]) {
  for action in actions { _ = output(action.arguments, action.input) }
}

test "any manifest from before a seal or a merge is refused, and no file is touched" (
  earlier: Actions,
  later: Actions,
) with scenarios {
  set_time_limit(120s)
  with_tool(() => {
    write_lines("")
    run_all(earlier)
    older = read_file_bytes("db/manifest") else panic("there's no manifest")
    older_blocks = listed_blocks()
    run_all(later)
    if listed_blocks() == older_blocks { run_all([Action.write, :seal]) }

    write_file("db/manifest", older)
    files = all_files()
    for action in Action.all {
      result = action.run()
      expect all_files() == files
      expect result.exit_code == 3 and result.stdout == ""
      expect result.stderr.starts_with("metrics: the manifest doesn't account for ")
    }
  })
}

test "what interrupted commands leave is never taken for a sign of an old manifest" with scenarios {
  set_time_limit(120s)
  with_tool(() => {
    fill_store()
    simulate(() => {
      for action in [Action.seal, :write, :merge, :seal] { _ = action.run() }
    })

    main_host().power_loss()
    expect output("query db --to 0") == "host=a 0 3\npod=p0 0 1\n"
    expect output("merge db") == ""
  })
}

test "what killed discards left is never taken for a sign of an old manifest" with scenarios {
  with_tool(() => {
    fill_store()
    remove_file("db/6.block")
    for name in ["2.block", "7.log", "4.block"] {
      write_file("db/{name}", "junk")
      _ = output("discard db {name}")
      write_file("db/{name}", "junk")
    }

    expect status() == ["6.block from=0 to=2 series=2 chunks=2 samples=2"]
    _ = output("discard db 6.block")
    write_lines("")
    expect all_files().keys().filter(path => path.starts_with("db/")) == ["db/manifest"]
  })
}
