// Helpers that run commands, and the store and the commands that many tests try.
import server/scenarios { CommandResult, check_concurrent, run_command }

// Runs a command that has to succeed with no complaint, and returns what it prints.
pub fn output(command: Str, input: Str = "") -> Text {
  result = run_command(command, input: input)
  expect result.exit_code == 0 and result.stderr == ""
  result.stdout
}

pub fn write_lines(lines: Str) { expect output("write db", lines) == "" }

pub fn write_in(unit: Str, lines: Str) { expect output("write db --unit {unit}", lines) == "" }

// Returns the lines of `status` without the files' sizes.
pub fn status() -> List<Text> {
  output("status db").lines().map(line => {
    line.words().filter(word => not word.starts_with("bytes=")).join(" ")
  })
}

pub fn listed_blocks() -> List<Text> { status().filter(line => line.contains(".block")) }

pub fn refusal(exit_code: Int, message: Str) -> CommandResult {
  CommandResult { exit_code, stderr: "metrics: {message}\n" }
}

pub fn not_damaged() -> CommandResult { refusal(2, "that file isn't damaged, so it was kept") }

// ## A store to try commands on

// Makes three blocks and a log, so that one more seal also makes a merge fall due.
pub fn fill_store() {
  for turn in 0..3 {
    write_lines("host=a 0 {turn}\npod=p{turn} {turn} 1\n")
    expect output("seal db") == ""
  }

  write_lines("host=a 0 3\nhost=a 1 3\n")
}

// Commands to try on the store that `fill_store` makes.
pub table Action   | arguments: Str | input: Str = "" {
  write            | "write db"     | "host=a 1 4\nhost=b 2 4\n"
  write_and_upkeep | "write db"     | "host=a 1 5\nhost=c 7200000 5\n"
  seal             | "seal db"
  merge            | "merge db"
  query            | "query db"
  query_after_zero | "query db --from 1"
  summarize        | "summarize db sum --by ''"
  discard_block    | "discard db 2.block"
  discard_log      | "discard db 7.log"
}

pub const writers = [Action.write, :write_and_upkeep, :seal, :merge]
pub const writers_and_query = [Action.write, :write_and_upkeep, :seal, :merge, :query]

pub fn Action.run(self) -> CommandResult { run_command(@arguments, input: @input) }

// Expects the two to act as if one ran after the other, as far as the commands in `reads` show.
pub fn check_at_once(first: Action, second: Action, reads: [Text]) {
  check_concurrent(
    first.arguments,
    second.arguments,
    reads: reads,
    first_input: first.input,
    second_input: second.input,
  )
}
