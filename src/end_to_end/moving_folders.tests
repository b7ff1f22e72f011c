// A command stays in one store, however folders and links are moved while it runs.
import file_details
import io
import sim
import server/scenarios { CommandResult, main_host, run_command, start_command, write_file }
import ../main { with_tool }
import ./commands { Action, fill_store, output, refusal, write_lines }
import ./disk { all_files, files_in, put_files, remove_everything }

fn move(from: Path, to: Path) {
  main_host().run_function(() => io.rename(from, to) catch e { panic("{e}") })
}

fn point_link(link: Path, target: Path) {
  main_host().run_function(() => {
    io.remove(link) catch e { panic("{e}") }
    file_details.make_symlink(target, link) catch e { panic("{e}") }
  })
}

// Keeps writers out of the folder until the lock is dropped.
fn hold_turn(folder: Path) -> io.Lock {
  main_host().run_function(() => io.Folder.open_to_edit(folder).lock() catch e { panic("{e}") })
}

// Makes `db` and `other`, each with a 2.block of the same shape, but with different values.
fn write_twin_stores() {
  for (folder, value) in [("db", 1), ("other", 2)] {
    expect output("write {folder}", "a=1 0 {value}\na=1 7200000 {value}\n") == ""
  }
}

// Calls `attempt` on an empty disk with 1, 2, 3 and so on, as the number of the file operation to
// interrupt. It returns false if its command ended before that one, so none is left out.
fn at_each_file_operation(attempt: fn(Int) -> Bool) {
  var operation = 1
  loop {
    remove_everything()
    if not attempt(operation) { break }
    operation += 1
  }

  expect operation > 10  // So the command was really interrupted.
}

// Calls `meanwhile` just before the command's file operation of this number. Returns none if the
// command doesn't get that far.
fn run_interrupted(command: Str, operation: Int, meanwhile: concurrent fn()) -> CommandResult? {
  (result, interruption) =
    sim.pause_at_file_operation(operation, 1m, () => run_command(command), _ => meanwhile())
  if interruption is none { none } else { result }
}

// ## Another store in the same place

test "a backup that's restored during a merge keeps its samples" with scenarios {
  set_time_limit(120s)
  with_tool(() => at_each_file_operation(operation => {
    for (folder, time) in [("backup", 0), ("db", 0), ("db", 5)] {
      expect output("write {folder}", "id=1 {time} 1\n") == "" and output("seal {folder}") == ""
    }

    result = run_interrupted("merge db", operation, () => {
      move("db", "db.old")
      move("backup", "db")
      write_lines("host=a 9 9\n")
    }) else return false

    expect output("query db") == "host=a 9 9\nid=1 0 1\n"
    expect output("query db.old") == "id=1 0 1\nid=1 5 1\n"
    expect result == CommandResult {}
    true
  }))
}

// What a command did to the store in `db`, when nothing disturbed it.
data Effect { before: Map<Text, List<u8>>, result: CommandResult, after: Map<Text, List<u8>> }

// Fills `db` with a store that has leftovers to clear away, and tries the command on it.
fn try_undisturbed(action: Action, first_lines: Str) -> Effect {
  put_files("db", Map())
  write_lines(first_lines)
  fill_store()
  for name in ["1.log", ".8.block.03cf9bd7859cad96.saving~"] { write_file("db/{name}", "left") }
  if action is :discard_block { write_file("db/2.block", "junk") }

  before = files_in("db")
  Effect { before, result: action.run(), after: files_in("db") }
}

// How `db` comes to lead to one folder, and then to another.
type Switch = moved | repointed

fn Switch.lead_to(self, folder: Path) {
  if self is :moved { move(folder, "db") } else { point_link("db", folder) }
}

fn Switch.leave(self, folder: Path) {
  if self is :moved { move("db", folder) }
}

test "whenever another store takes its place, a command changes just one, in its turn there"
    with scenarios {
  set_time_limit(120s)
  action = each(Action.write, :write_and_upkeep, :seal, :merge, :discard_block)
  switch = each(Switch.all)
  with_tool(() => {
    a = try_undisturbed(action, "zone=a 0 0\n")
    b = try_undisturbed(action, "zone=b 0 0\n")
    expect a.result.exit_code == 0 and a.result == b.result

    at_each_file_operation(operation => {
      put_files("a", a.before)
      put_files("b", b.before)
      turn_in_b = hold_turn("b")
      switch.lead_to("a")
      (process, interruption) = sim.pause_at_file_operation(
        operation,
        1m,
        () => {
          started = start_command(action.arguments, piped_input: action.input.bytes)
          _ = started.wait_for_exit(3s)
          started
        },
        _ => {
          switch.leave("a")
          switch.lead_to("b")
        },
      )

      if interruption is none { return false }

      // One that's still running hadn't chosen its store, and is waiting for its turn in `b`.
      has_chosen_a = process.exit_code() is not none
      expect files_in(if switch is :moved { "db" } else { "b" }) == b.before
      _ = take turn_in_b
      expect process.wait_for_exit(1m) == 0 and process.stdout() == a.result.stdout
      switch.leave("b")
      expect (files_in("a"), files_in("b"))
        == if has_chosen_a { (a.after, b.before) } else { (a.before, b.after) }
      true
    })
  })
}

test "a writer that's waiting when its store is replaced doesn't jump the other's queue"
    with scenarios {
  with_tool(() => {
    for folder in ["db", "other"] { expect output("write {folder}", "a=1 1 1\n") == "" }
    turn = hold_turn("db")
    _turn_in_other = hold_turn("other")
    process = start_command("write db", piped_input: "a=1 2 2\n".bytes)
    expect process.wait_for_exit(1s) is none

    move("db", "db.old")
    move("other", "db")
    _ = take turn
    expect process.wait_for_exit(1m) == 0
    expect output("query db") == "a=1 1 1\n"
    expect output("query db.old") == "a=1 1 1\na=1 2 2\n"
  })
}

test "a query reads one store, whenever another takes its place" with scenarios {
  with_tool(() => at_each_file_operation(operation => {
    write_twin_stores()
    answers = [output("query db"), output("query other")]
    result = run_interrupted("query db", operation, () => {
      move("db", "db.old")
      move("other", "db")
    }) else return false

    expect result.exit_code == 0 and answers.has(result.stdout)
    true
  }))
}

// ## Files that are links

// Moves one of the store's files to a subfolder, and leaves a link to it.
fn link_back(name: Str) {
  write_file("db/cold/{name}", all_files()["db/{name}"])
  main_host().run_function(() => {
    io.remove("db/{name}") catch e { panic("{e}") }
    folder = io.Folder.open_to_edit("db") catch e { panic("{e}") }
    file_details.make_symlink_below(folder, name, "cold/{name}") catch e { panic("{e}") }
  })
}

test "a link to a file below the folder is read, but nothing is changed through it" with scenarios {
  name = each("2.block", "7.log", "manifest")
  with_tool(() => {
    fill_store()
    answer = output("query db")
    link_back(name)
    linked = files_in("db/cold")
    expect output("query db") == answer

    refused = refusal(3, "db/{name}: it's a symbolic link, which isn't followed")
    written = run_command("write db", input: "host=a 1 3\n")
    expect written.exit_code == if name == "2.block" { 0 } else { 3 }
    if name != "2.block" { expect written.stderr.ends_with(refused.stderr) }
    if name != "manifest" { expect output("seal db") == "" and output("merge db") == "" }

    expect output("query db") == answer and files_in("db/cold") == linked
  })
}

test "a sound block that's behind a link isn't discarded, whenever its store is moved"
    with scenarios {
  is_replaced = each(false, true)
  with_tool(() => at_each_file_operation(operation => {
    write_twin_stores()
    link_back("2.block")
    answer = output("query db")
    _ = run_interrupted("discard db 2.block", operation, () => {
      move("db", "db.old")
      if is_replaced { move("other", "db") }
    }) else return false

    expect output("query db.old") == answer
    true
  }))
}
