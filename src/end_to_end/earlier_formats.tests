// Stores that earlier builds wrote. Their files are in src/golden.
import server/scenarios { write_file }
import ../main { with_tool }
import ./commands { output, write_lines }

// This store was written before a frame's checksum was also kept in what points to it.
pub const first_format = embed "../golden/first_format/"

test "a store in the first format can be read, added to, sealed and merged" with scenarios {
  with_tool(() => {
    for (name, contents) in first_format { write_file("db/{name}", contents) }
    in_eu = "host=a,region=eu 1 11\nhost=a,region=eu 2 -9223372036854775808\n"
    expect output("query db") == "{in_eu}host=b 1 30\nhost=c 3 40\n"

    write_lines("host=c 4 50\n")
    for command in ["write db", "seal db", "merge db"] {
      expect output(command) == ""
      expect output("query db") == "{in_eu}host=b 1 30\nhost=c 3 40\nhost=c 4 50\n"
      expect output("query db region=eu") == in_eu
    }
  })
}

// The proof of unpacking holds for any widths, and a round trip for any checksum. Only files from
// an earlier build show that those haven't changed. This one's samples use every width of code.
pub const second_format = embed "../golden/second_format/"

fn doubling_lines(series: Str) -> Text {
  List.filled_by(63, at => "{series} {at * at} {(-2).pow(at)}\n").join("")
}

test "a store in the second format is read exactly, whatever the widths of its codes"
    with scenarios {
  with_tool(() => {
    for (name, contents) in second_format { write_file("db/{name}", contents) }
    in_block = doubling_lines("host=a,region=eu")
    in_log = doubling_lines("host=b") + "host=b 5000 7\n"
    expect output("query db") == in_block + in_log
    expect output("query db region=eu") == in_block
  })
}
