fn packed(lines: [Str]) -> List<Series> {
  var batch = Batch.new()
  for line in lines { batch.add_line("{line}\n") }
  batch.pack()
}

test "spellings of one series are gathered, in order of time" {
  [series] = packed(["a=1,b=2 20 -5", "", "  b=2,a=1   10  7 ", `a="1",b=2 20 6`])
    else panic("expected one series")
  expect series.labels.text() == "a=1,b=2"
  expect series.chunks.map(chunk => chunk.unpack())
    == [[Sample { time: 10, value: 7 }, Sample { time: 20, value: 6 }]]
}

test "a quoted value may look like a time and a value" {
  expect packed([`a="x 1 2" 3 4`])[0].labels.value_of("a") == "x 1 2"
}

test "a long series is cut into full chunks" {
  lines = List.filled_by(2 * chunks.max_samples + 1, i => "a=1 {i} 0")
  expect packed(lines.map(line => line[..]))[0].chunks.map(chunk => Int(chunk.count))
    == [chunks.max_samples, chunks.max_samples, 1]
}

test "a number is accepted only if it can be kept exactly" {
  expect packed(["a=1 -9223372036854775808 9223372036854775807"])[0].chunks[0].unpack()
    == [Sample { time: Int.min_value(), value: Int.max_value() }]
  expect packed(["a=1 9223372036854775808 1"]) fails times.Mistake.bad_ms
  expect packed(["a=1 1 -9223372036854775809"]) fails Mistake.bad_value
  expect packed(["a=1 1 1.5"]) fails Mistake.bad_value
}

test "a line that isn't a sample is refused" {
  expect packed(["a=1 1"]) fails Mistake.too_few_parts
  expect packed(["a=1 1 2 3"]) fails labels.Mistake.needs_quotes
  var batch = Batch.new()
  expect batch.add_line([0xff, '\n']) fails Mistake.not_utf8
}
