// What each command does about a damaged or missing file.
import server/scenarios {
  CommandResult, main_host, read_file, read_file_bytes, remove_file, run_command, write_file,
}
import ../main { with_tool }
import ./commands { fill_store, not_damaged, output, refusal, write_lines }
import ./disk { Harm, all_files, at_each_damaged_byte, files_in, put_files }
import ./earlier_formats { first_format, second_format }
import ./summarizing { write_requests }
import ./summary_model { Grouping }

// ## Queries and summaries

// Its conditions make it read the postings too.
const query_of_every_byte = "query db host!=x pod!=x"

test "damage to any byte of any file is reported" with scenarios {
  set_time_limit(120s)
  file = each("db/manifest", "db/2.block", "db/7.log")
  with_tool(() => {
    fill_store()
    answer = output(query_of_every_byte)
    at_each_damaged_byte(file, () => {
      result = run_command(query_of_every_byte)
      expect result.exit_code == 3 and result.stderr == "metrics: {file} is damaged\n"
      expect answer.starts_with(result.stdout)
    })
  })
}

// Every frame of the other file is sound, and is where the first file had one.
test "a file that's been replaced by another of the same shape is reported" with scenarios {
  name = each("2.block", "3.log")
  other_lines = each("a=1 1 2\n", "a=2 1 1\n")
  with_tool(() => {
    for (folder, lines) in [("db", "a=1 1 1\n"), ("other", other_lines)] {
      expect output("write {folder}", lines) == "" and output("seal {folder}") == ""
      expect output("write {folder}", lines) == ""
    }

    other = read_file_bytes("other/{name}") else panic("{name} is missing")
    expect other.size == read_file_bytes("db/{name}")?.size
    write_file("db/{name}", other)
    expect run_command("query db") == refusal(3, "db/{name} is damaged")
  })
}

test "a missing file is reported" with scenarios {
  file = each("db/2.block", "db/7.log")
  with_tool(() => {
    fill_store()
    expect main_host().edit_disk(disk => disk.files.swap_remove(file)) is not none
    expect run_command("query db") == refusal(3, "{file}: no such file or folder")
  })
}

test "a summary reports a damaged or missing block" with scenarios {
  with_tool(() => {
    write_requests()
    write_file("db/2.block", "junk")
    expect run_command("summarize db count --by ''") == refusal(3, "db/2.block is damaged")
    remove_file("db/2.block")
    expect run_command("summarize db count") == refusal(3, "db/2.block: no such file or folder")
  })
}

test "a summary that meets damage at any byte prints no figure" with scenarios {
  set_time_limit(120s)
  file = each("db/manifest", "db/6.block", "db/7.log")
  grouping = each(Grouping.each_series, :together)
  with_tool(() => {
    fill_store()
    at_each_damaged_byte(file, () => {
      expect run_command("summarize db sum host!=x pod!=x {grouping.arguments}")
        == refusal(3, "{file} is damaged")
    })
  })
}

// ## Seals and merges

// A new block has new checksums, so damage that got into it would never be reported.
test "a seal or a merge doesn't turn damage into samples, or drop what's damaged" with scenarios {
  set_time_limit(120s)
  (command, file) = each(("seal db", "db/7.log"), ("merge db", "db/2.block"))
  with_tool(() => {
    fill_store()
    answer = output(query_of_every_byte)
    sound = all_files()[file]
    at_each_damaged_byte(file, () => {
      damaged = all_files()[file]
      result = run_command(command)

      // A merge doesn't read a block's postings, but makes new ones from its entries.
      if command != "merge db" or result.exit_code != 0 {
        expect result == refusal(3, "{file} is damaged")
        expect read_file_bytes(file) == damaged
        write_file(file, sound)
      }

      expect output(query_of_every_byte) == answer
    })
  })
}

test "a damaged block isn't merged away, and doesn't stop samples being stored" with scenarios {
  with_tool(() => {
    fill_store()
    write_file("db/2.block", "damaged")
    expect run_command("write db", input: "host=a 7200000 1\n") == CommandResult {
      exit_code: 3,
      stderr: "metrics: the samples were stored, but the upkeep that follows a write failed\n"
        + "metrics: db/2.block is damaged\n",
    }

    expect output("query db --from 1") == "host=a 1 3\nhost=a 7200000 1\npod=p1 1 1\npod=p2 2 1\n"
    expect read_file("db/2.block") == "damaged"
  })
}

// ## Writes

test "a write to a damaged log is refused, until the log is restored or discarded" with scenarios {
  is_restored = each(false, true)
  with_tool(() => {
    write_lines("a=1 1 1\n")
    sound = all_files()["db/1.log"]
    Harm.flipped(u16(8 * (sound.size - 2))).apply("db/1.log")
    files = all_files()
    expect run_command("write db", input: "a=1 2000 2\n") == refusal(3, "db/1.log is damaged")
    expect all_files() == files

    if is_restored { write_file("db/1.log", sound) } else { _ = output("discard db 1.log") }
    write_lines("a=1 2000 2\n")
    expect output("seal db") == ""
    expect output("query db") == if is_restored { "a=1 1 1\na=1 2000 2\n" } else { "a=1 2000 2\n" }
  })
}

// Tries a write and a discard on the same files, and expects them to agree about the log.
fn check_write_against_discard(name: Str) {
  files = files_in("db")
  is_damaged = run_command("discard db {name}").exit_code == 0
  put_files("db", files)

  result = run_command("write db", input: "zone=c 3 4\n")
  if is_damaged {
    expect result.exit_code == 3 and result.stderr.starts_with("metrics: db/{name}")
    expect files_in("db") == files
  } else {
    expect result == CommandResult {} and output("seal db") == ""
    expect output("query db zone=c") == "zone=c 3 4\n"
  }
}

// Which builds wrote the log. This one may have added to an earlier one's.
table Origin   | files: List<(Text, List<u8>)> | is_added_to: Bool {
  fresh        | []                            | true
  first        | copied(first_format)          | false
  first_added  | copied(first_format)          | true
  second       | copied(second_format)         | false
  second_added | copied(second_format)         | true
}

fn copied(files: [(Str, [u8])]) -> List<(Text, List<u8>)> {
  files.map(((name, contents)) => (copy name, copy contents))
}

// Makes a store whose log is 3.log, with leftovers that a write would clear away.
fn Origin.make_store(self) {
  for (name, contents) in @files { write_file("db/{name}", contents) }
  if self is :fresh { write_lines("a=1 0 0\na=1 7200000 0\n") }
  if @is_added_to {
    for lines in ["a=1 1 1\nb=1 1 1\n", "b=1 2 2\n"] { write_lines(lines) }
  }

  write_file("db/.4.block.03cf9bd7859cad96.saving~", "left by a killed seal")
}

test "a write is refused, and changes nothing, just when discard would take the log" (
  origin: Origin,
  harm: Harm,
  has_unfinished_write: Bool,
) with scenarios {
  set_time_limit(120s)
  with_tool(() => {
    origin.make_store()
    if has_unfinished_write {
      write_file("db/3.log", concat([all_files()["db/3.log"], "unfinished"]))
    }

    if harm is not :removed { write_file("db/4.block", "may be the only sound copy") }
    harm.apply("db/3.log")
    check_write_against_discard("3.log")
  })
}

// Such damage leaves the right checksum at the end of every frame.
test "a write notices when one write's samples are replaced by another's" with scenarios {
  with_tool(() => {
    write_lines("a=1 1 1\n")
    first = all_files()["db/1.log"]
    expect output("write other", "a=1 1 2\n") == ""
    other = all_files()["other/1.log"]
    expect other.size == first.size
    for kept in 0..=first.size {
      put_files("db", Map())
      write_lines("a=1 1 1\n")
      write_file("db/1.log", concat([first[..kept], other[kept..]]))
      check_write_against_discard("1.log")
    }
  })
}

test "a write with no samples doesn't need the log" with scenarios {
  with_tool(() => {
    write_lines("a=1 1 1\n")
    write_file("db/1.log", "junk")
    write_lines("\n")
    expect read_file("db/1.log") == "junk"
  })
}

// ## What `discard` counts as damage

test "damage to any byte of a block or the log is enough to discard it" with scenarios {
  set_time_limit(120s)
  (name, span) = each(("2.block", "from=0 to=0"), ("7.log", "from=0 to=2"))
  with_tool(() => {
    fill_store()
    write_lines("host=b 2 3\n")
    at_each_damaged_byte("db/{name}", () => {
      expect output("discard db {name}") == "discarded {name} {span}\n"
    })
  })
}

test "a sound file is kept, whatever is past its end or wrong with the others" with scenarios {
  name = each("4.block", "7.log")
  with_tool(() => {
    fill_store()
    write_file("db/{name}", concat([all_files()["db/{name}"], "an unfinished write"]))
    write_file("db/2.block", "junk")
    remove_file("db/6.block")
    files = all_files()
    expect run_command("discard db {name}") == not_damaged()
    expect all_files() == files
  })
}

test "a file that can't be read is kept" with scenarios {
  name = each("2.block", "7.log")
  with_tool(() => {
    fill_store()
    write_file("db/{name}", "junk")
    files = all_files()
    main_host().edit_disk(disk => disk.denied = ["db/{name}"])
    expect run_command("discard db {name}") == refusal(3, "db/{name}: access is denied")
    expect all_files() == files
  })
}

test "a file of an earlier format is discarded only if it's damaged" with scenarios {
  name = each("2.block", "3.log")
  files = each(first_format, second_format)
  with_tool(() => {
    for (file, contents) in files { write_file("db/{file}", contents) }
    expect run_command("discard db {name}") == not_damaged()
    Harm.flipped(100).apply("db/{name}")
    expect output("discard db {name}").starts_with("discarded {name} from=")
    expect output("query db") != ""
  })
}
