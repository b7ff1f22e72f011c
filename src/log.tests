import system { FakeDisk }
import ./batch

with Fs, Disk, FileInfo, FileControl = FakeDisk.new()

fn add(extent: Extent?, lines: [Str]) -> Extent {
  var written = batch.Batch.new()
  for line in lines { written.add_line("{line}\n") }
  turn = folders.wait_for_turn(".")
  append(turn, check(turn.folder, "log", extent), written.pack()) else panic("the log is empty")
}

// Returns each selected chunk's series and first time.
fn selected(extent: Extent, query: Query = Query {}) -> List<Text> {
  select(io.open("log"), extent, query).flat_map(series => {
    series.chunks.map(chunk => "{series.labels.text()} {chunk.span.first}")
  })
}

test "a series' chunks are gathered from every record, in the order written" {
  extent = add(add(none, ["b=1,c=1 20 0", "a=1 20 0"]), ["d=1 30 0", "c=1,b=1 10 0"])
  expect selected(extent) == ["a=1 20", "b=1,c=1 20", "b=1,c=1 10", "d=1 30"]
  expect extent.span == Span { first: 10, last: 30 }
}

test "only chunks that could match are selected" {
  extent = add(add(none, ["a=1 10 0", "a=2 10 0", "a=3 20 0"]), ["a=1 20 0", "a=2 20 0"])
  query = Query { conditions: [try conditions.parse("a!=2")], span: Span { first: 11, last: 20 } }
  expect selected(extent, query) == ["a=1 20", "a=3 20"]
}

test "a record that was never committed is ignored, and then written over" {
  extent = add(none, ["a=1 1 0"])
  _ = add(extent, ["lost=1 2 0", "lost=2 2 0"])
  expect selected(extent) == ["a=1 1"]
  expect selected(add(extent, ["b=1 3 0"])) == ["a=1 1", "b=1 3"]
}

// Makes a log of one sample in the first format, where nothing ties a record's runs to its header.
fn first_format_log(series: Size, count: chunks.Count) -> Extent {
  Chunk { span, bits, .. } = chunks.pack([samples.Sample { time: 0, value: 0 }])
  runs: List<Run> = [Run { series, first: 0, last: 0, count, bits }]
  runs_frame = frames.wrap(bytes.encode(runs))
  header = Header { new_series: [labels.parse("a=1")], span, runs_size: runs_frame.size }
  header_frame = frames.wrap(bytes.encode(header))
  Fs.files["log"] = concat([u64(header_frame.size).le_bytes(), header_frame, runs_frame])
  Extent { size: Fs.files["log"].size, span }
}

test "a first-format log isn't added to if its runs can't be read, though its frames are sound" {
  (series, count) = each((1, 1), (0, 240))
  expect add(first_format_log(series, count), ["a=1 1 0"]) fails frames.Damaged { .. }

  // The same goes once the log has been added to, and so has a checksum.
  grown = add(first_format_log(0, 1), ["a=1 1 0"])
  whole = io.read("log")
  size = first_format_log(series, count).size
  Fs.files["log"].extend(whole[size..])
  expect add(grown, ["a=1 2 0"]) fails frames.Damaged { .. }
}

test "an earlier build's log is read in full before it's added to, whatever its checksums say" {
  turn = folders.wait_for_turn(".")
  short = Chunk { ..chunks.pack([samples.Sample { time: 0, value: 0 }]), count: 240 }
  written = [Series { labels: labels.parse("a=1"), chunks: [short] }]
  extent = try append(turn, check(turn.folder, "log", none), written)
  expect check(turn.folder, "log", Extent { ..extent, writes: 0 }) fails frames.Damaged { .. }
}

test "a log's writes are counted, with those of a build that didn't count them" {
  extent = add(add(none, ["a=1 1 0", "a=2 1 0"]), ["a=1 1 0"])
  expect extent.writes == 2
  expect add(Extent { ..extent, writes: 0 }, ["a=1 2 0"]).writes == 3
}

test "a log that has been cut short is reported, and isn't added to" {
  extent = add(add(none, ["a=1 1 0"]), ["a=1 2 0"])
  whole = io.read("log")
  for size in 0..whole.size {
    Fs.files["log"] = whole[..size]
    expect selected(extent) fails frames.Damaged { .. }
    expect add(extent, ["a=1 3 0"]) fails frames.Damaged { .. }
  }
}
