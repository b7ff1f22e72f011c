// When seals and merges happen.
import server/scenarios
import ../main { with_tool }
import ./commands { output, status, write_lines }

test "the log is sealed when it spans two hours" with scenarios {
  with_tool(() => {
    write_lines("a=1 0 0\na=2 7199999 0\n")
    expect status() == ["1.log from=0 to=7199999"]
    write_lines("a=1 7200000 0\n")
    write_lines("a=1 7200001 0\n")
    expect status()
      == ["2.block from=0 to=7200000 series=2 chunks=2 samples=3", "3.log from=7200001 to=7200001"]
  })
}

test "a sample from the far future doesn't get in the way of later writes" with scenarios {
  with_tool(() => {
    for time in [1, Int.max_value(), 2, 3] { write_lines("a=1 {time} 0\n") }
    expect output("query db --to 9") == "a=1 1 0\na=1 2 0\na=1 3 0\n"
    expect status().last() == "3.log from=2 to=3"
  })
}

test "short blocks are merged into longer ones, as series come and go" with scenarios {
  with_tool(() => {
    for turn in 0..21 {
      start = turn * 10_000_000
      write_lines("host=a {start} {turn}\npod=p{turn / 2} {start + 7_200_000} 0\n")
    }

    expect status().map(line => line.cut(' ').1 else "") == [
      "from=0 to=157200000 series=9 chunks=9 samples=32",
      "from=160000000 to=197200000 series=3 chunks=3 samples=8",
      "from=200000000 to=207200000 series=2 chunks=2 samples=2",
    ]
    expect output("query db pod=p8") == "pod=p8 167200000 0\npod=p8 177200000 0\n"

    before = output("query db")
    expect output("merge db") == ""
    expect status() == ["57.block from=0 to=207200000 series=12 chunks=12 samples=42"]
    expect output("query db") == before
  })
}
