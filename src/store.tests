// These tests watch the disk, so they see what a query really reads, whatever `Opened` says.
import bytes
import system { FakeDisk, OpenFile }
import ./batch
import ./block
import ./chunks
import ./conditions { Query }
import ./reading { Opened, snapshot }
import ./samples { Sample, Span }
import ./writing { Writer, open_or_create }

with Fs, Disk, FileInfo, FileControl = FakeDisk.new()

// Passes each call on to the disk, and keeps all the bytes that were read.
type WatchedDisk { seen: List<u8> = [] }

WatchedDisk is Disk {
  forward open, open_like, open_to_change, open_above, save_target, draft, draft_in_turn, draft_like
  forward create_to_replace, publish, copy_range, read_at_yielding, write_at, sync, sync_yielding
  forward resize, reserve, truncate_and_reopen, size, stat_file, lock, is_locked, sync_parent
  forward unlink, keep_open, free_space, close, real_path

  fn read_at(edit self, file: OpenFile, at: Int, edit into: [u8]) -> Disk.read_at {
    answer = Disk.read_at(file, at, edit into)
    if answer is :ok(count) { @seen.extend(into[..count]) }
    answer
  }
}

// What a query says that it opened, and all the bytes that it really read.
data Watched { opened: Opened, seen: List<u8> }

fn watch(query: Query) -> Watched {
  var disk = WatchedDisk {}
  opened = with Disk = edit disk {
    snapshot("db", query).scan((_, _) => {})
  }

  Watched { opened, seen: disk.seen }
}

// ## Chunks and files

// A chunk that's in the store. `mark` is the start of its bits, which no other chunk has, and
// `written` is the span of the write that it came in.
data Marked { host: Text, span: Span, mark: List<u8>, written: Span, is_sealed: Bool }

// Writes a full chunk and a short one for each of two hosts, with a sample at every other time.
fn write_marked(edit writer: Writer, start: Int, is_sealed: Bool) -> List<Marked> {
  var lines = batch.Batch.new(), marked = List<Marked>()
  for number, host in ["a", "b"] {
    run = List.filled_by(250, at => {
      Sample { time: start + 2 * at, value: (start + 2 * (at / 240) + number + 1) << 40 }
    })

    for sample in run { lines.add_line("host={host} {sample.time} {sample.value}\n") }
    for part in run.chunks(240) {
      marked.push(Marked {
        host,
        span: Span { first: part[0].time, last: part[part.size - 1].time },
        mark: chunks.pack(part).bits[..9],
        written: Span { first: start, last: start + 498 },
        is_sealed,
      })
    }
  }

  writer.write(lines.pack())
  if is_sealed { writer.seal() }
  marked
}

table Filter | conditions: List<Text> | hosts: List<Text> {
  everything | []                     | ["a", "b"]
  first      | ["host=a"]             | ["a"]
  second     | ["host!=a", "host~*"]  | ["b"]
  neither    | ["zone=1"]             | []
}

fn Filter.parsed(self) -> List<conditions.Condition> {
  @conditions.map(text => conditions.parse(text) else panic("not a condition"))
}

// These are at the ends of chunks, blocks and records, just outside them, and in their gaps.
const edges = [
  -1, 0, 478, 479, 480, 499, 1000, 1498, 1999, 2000, 2479, 2498, 2499, 2999, 3000, 3499,
]

test "a query reads only the chunks of blocks, and the records of the log, that could match" {
  set_time_limit(120s)
  filter = each(Filter.all)
  var writer = open_or_create("db"), marked = List<Marked>()
  for start in [0, 1000, 2000, 3000] { marked += write_marked(edit writer, start, start < 2000) }

  asked = filter.parsed()
  for at, first in edges {
    for last in edges[at..] {
      check_reads(Query { conditions: asked, span: Span { first, last } }, filter.hosts, marked)
    }
  }
}

fn check_reads(query: Query, hosts: [Text], marked: [Marked]) {
  opens_before = Disk.open.calls.size
  Watched { opened, seen } = watch(query)

  var matching = 0
  for chunk in marked {
    could_match = hosts.has(chunk.host) and share_a_time(chunk.span, query.span)
    if could_match { matching += 1 }

    // A record of the log has one checksum, so its chunks are read together.
    is_needed = if chunk.is_sealed { could_match } else { share_a_time(chunk.written, query.span) }
    expect (query, chunk, seen.contains(chunk.mark)) == (query, chunk, is_needed)
  }

  // It opens the folder and the manifest, and of the other files only those whose span could match.
  blocks = [0, 1000].count(first => share_a_time(Span { first, last: first + 498 }, query.span))
  logs = Int(share_a_time(Span { first: 2000, last: 3498 }, query.span))
  expect Disk.open.calls.size - opens_before == 2 + blocks + logs
  expect opened == Opened { blocks, chunks: matching }

  // These are the other ways to read a file, which the watcher wouldn't see.
  expect Fs.read never called
  expect Disk.read_at_yielding never called
}

fn share_a_time(a: Span, b: Span) -> Bool { max(a.first, b.first) <= min(a.last, b.last) }

// ## Small writes

// Returns how many bytes are read by the writes of these numbers, in which 100 hosts take turns.
fn bytes_read_by_writes(from: Int, to: Int) -> Int {
  var total = 0
  for number in from..to {
    var lines = batch.Batch.new(), disk = WatchedDisk {}
    lines.add_line("host=h{number % 100} {number / 100 * 15_000} {number}\n")
    with Disk = edit disk {
      var writer = open_or_create("db")
      writer.write(lines.pack())
      writer.catch_up()
    }

    total += disk.seen.size
  }

  total
}

test "small writes don't read more and more as they pile up" {
  set_time_limit(120s)
  first_thousand = bytes_read_by_writes(0, 1000)
  expect bytes_read_by_writes(1000, 2000) <= 2 * first_thousand
}

// ## The index, by way of a block's file

type Name = a | b | c

table Value | text: Str {
  empty     | ""
  one       | "1"
  twelve    | "12"
  like_one  | "1*"
  any_char  | "?"
}

type Asked = List<(Name, conditions.Operator, Value)> where it.size <= 3

fn found_series(query: Query) -> List<Text> {
  var found = List<Text>()
  _ = snapshot("db", query).scan((series, _) => found.push(series.text()))
  found
}

test "a block selects the same series as the log that it was sealed from" (asked: Asked) {
  var lines = batch.Batch.new()
  for a in ["", "a=1,", "a=12,", "a=1*,"] {
    for b in ["", "b=1,", "b=2,"] { lines.add_line("{a}{b}z=1 0 0\n") }
  }

  query = Query {
    conditions: asked.map(((name, operator, value)) => {
      conditions.Condition { name: name.name, operator, operand: value.text }
    }),
  }

  var writer = open_or_create("db")
  writer.write(lines.pack())
  from_log = found_series(query)
  writer.seal()
  expect found_series(query) == from_log
  expect found_series(Query {}).size == 12
}

test "a query reads the entries of only the series that a block's index selects" {
  filter = each(Filter.all)
  var lines = batch.Batch.new(), writer = open_or_create("db")
  for line in ["host=a 0 5\n", "host=b 7200000 6\n"] { lines.add_line(line) }
  writer.write(lines.pack())
  writer.seal()

  seen = watch(Query { conditions: filter.parsed() }).seen
  var cursor = block.select(io.open("db/2.block"), list("db").blocks[0].summary, Query {})
  for host in ["a", "b"] {
    entry = try cursor.advance()
    expect entry.labels.value_of("host") == host
    expect (host, seen.contains(bytes.encode(entry))) == (host, filter.hosts.has(host))
  }
}

test "leaving out a list of series reads no more of a block than leaving out one" {
  var lines = batch.Batch.new(), writer = open_or_create("db")
  for id in 1..=200 { lines.add_line("id={id} 0 1\n") }
  writer.write(lines.pack())
  writer.seal()

  left_out = List.filled_by(50, at => {
    conditions.Condition { name: "id", operator: :differs, operand: "{at + 1}" }
  })

  expect found_series(Query { conditions: left_out }).size == 150
  expect watch(Query { conditions: left_out }).seen.size
    <= watch(Query { conditions: left_out[..1] }).seen.size
}
