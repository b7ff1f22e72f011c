import system { FakeDisk }
import ./labels

with Fs, Disk, FileInfo, FileControl = FakeDisk.new()

fn ramp(from: Int, to: Int) -> List<Sample> {
  List.filled_by(to - from, i => Sample { time: from + i, value: i * i })
}

// The first series comes in pieces that don't line up with its chunks.
fn saved() -> Summary {
  save(folders.wait_for_turn("."), "block", add => {
    add(labels.parse("host=a,region=eu"), ramp(0, 100))
    add(labels.parse("host=a,region=eu"), ramp(100, 500))
    add(labels.parse("host=b,region=us"), ramp(-5, 5))
    add(labels.parse("region=eu"), ramp(300, 301))
  })
}

// Returns each selected chunk's series and span.
fn selected(summary: Summary, texts: [Str], span: Span = samples.all_time) -> List<Text> {
  parsed = texts.map(text => conditions.parse(text) else panic("not a condition: {text}"))
  var cursor = select(io.open("block"), summary, Query { conditions: parsed, span })
  var found = List<Text>()
  while cursor.advance() is some(entry) {
    for chunk in entry.chunks {
      found.push("{entry.labels.text()} {chunk.span.first} {chunk.span.last}")
    }
  }

  found
}

test "a block gives back its samples, from full chunks" {
  summary = saved()
  expect summary.span == Span { first: -5, last: 499 }
  expect (summary.series, summary.chunks, summary.samples) == (3, 5, 511)
  expect summary.file_size() == io.read("block").size

  var cursor = select(io.open("block"), summary, Query {})
  entry = try cursor.advance()
  expect entry.chunks.flat_map(chunk => cursor.open_chunk(chunk)) == ramp(0, 100) + ramp(100, 500)
}

test "only chunks whose labels and span could match are selected" {
  summary = saved()
  expect selected(summary, ["region=eu"], Span { first: 239, last: 240 })
    == ["host=a,region=eu 0 239", "host=a,region=eu 240 479"]
  expect selected(summary, [], Span { first: 300, last: 300 })
    == ["host=a,region=eu 240 479", "region=eu 300 300"]
  expect selected(summary, ["region=eu", "host!=a"]) == ["region=eu 300 300"]
  expect selected(summary, ["zone=", "host~b*"]) == ["host=b,region=us -5 4"]
  expect selected(summary, ["zone=1"]).is_empty()
}

test "two chunks that have changed places are reported" {
  summary = save(folders.wait_for_turn("."), "block", add => {
    add(labels.parse("host=a"), [Sample { time: 0, value: 1 }])
    add(labels.parse("host=b"), [Sample { time: 0, value: 2 }])
  })

  var cursor = select(io.open("block"), summary, Query {})
  (a, b) = ((try cursor.advance()).chunks[0], (try cursor.advance()).chunks[0])
  expect a.place.size == b.place.size
  var swapped = io.read("block")
  for offset in 0..a.place.size { swapped.swap(a.place.at + offset, b.place.at + offset) }
  Fs.files["block"] = swapped

  reopened = select(io.open("block"), summary, Query {})
  for chunk in [a, b] {
    expect reopened.open_chunk(chunk) fails frames.Damaged { .. }
  }
}

test "a chunk that has too few bits for its count is reported" {
  summary = saved()
  var cursor = select(io.open("block"), summary, Query {})
  short = (try cursor.advance()).chunks[2]
  expect cursor.open_chunk(short).size == 20
  expect cursor.open_chunk(StoredChunk { ..short, count: 240 }) fails frames.Damaged { .. }
}
