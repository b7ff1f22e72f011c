// The log holds fresh samples until they're sealed into a block. Each write adds a record:
//
//   8 bytes    the size of the next frame
//   a frame    a Header
//   a frame    a list of Runs
//
// A series' labels are written only once, and runs refer to it by number, counting from 0 in the
// order that the headers introduce them. So a write can number its series from the headers alone,
// and a query skips the runs of any record that's outside its span. A write still tests every
// frame's checksum, and unpacks the runs too if the log has an earlier format (see formats.stet).
import bytes { Bytes }
import crc
import io
import ./batch { Series }
import ./chunks { Chunk }
import ./conditions { Query }
import ./folders { Folder, Turn }
import ./formats
import ./frames { Place }
import ./labels { Labels }
import ./samples { Span }

const prefix_size = 8

// The part of the log that counts. Any bytes after `size` are from a write that didn't finish.
// `checksum` covers all of its headers, and `writes` counts its records.
pub data Extent { size: Size, span: Span, checksum: u32? = none, writes: Size = 0 }

data Header { new_series: List<Labels>, span: Span, runs_size: Size, runs_checksum: u32? = none }

Header is Bytes { is_saved = true }

// A chunk and its series. It's flat because a nested record would repeat its fields' names in each
// run, and most runs hold a single sample.
data Run { series: Size, first: Int, last: Int, count: chunks.Count, bits: List<u8> }
  where first <= last

Run is Bytes { is_saved = true }

// A log that has been found sound, with what's needed to add to it. Only `check` makes one.
pub type Sound { name: Text, pub readonly extent: Extent?, found: Found = Found {} }

// What was worked out from the log's records. A new write goes on from this checksum and count,
// since an extent of an earlier format lacks them. Where an extent has them, they're the same.
data Found { numbers: Map<Labels, Size> = Map(), checksum: u32 = 0, writes: Size = 0 }

// Fails if the log is missing or any part of its extent is damaged.
pub fn check(folder: Folder, name: Str, extent: Extent?) -> Sound {
  claim if succeeds { result.extent == extent }

  listed = extent else return Sound { name, extent }
  file = folder.open(name)
  var numbers = Map<Labels, Size>(), runs = List<Place>()
  checksum = each_header(file, listed, (header, runs_place) => {
    for series in header.new_series { numbers[series] = numbers.size }
    _ = frames.read(file, runs_place)
    runs.push(runs_place)
  })

  if formats.of_log(listed.writes, runs).needs_unpacking { check_chunks(file, listed) }
  Sound { name, extent, found: Found { numbers, checksum, writes: runs.size } }
}

// Fails unless every chunk can be unpacked.
fn check_chunks(file: io.File, extent: Extent) {
  for series in select(file, extent, Query {}) {
    if series.chunks.any(chunk => chunk.unpack() is none) { fail frames.damaged(file) }
  }
}

// Adds a record and syncs it. It only counts once the caller has saved the extent that's returned.
pub fn append(turn: Turn, sound: Sound, written: [Series]) -> Extent? {
  claim after io.Appender.add(_, _) returned _ { io.Appender.sync called }
  claim if succeeds and result != sound.extent { last io.Appender.sync returned _ }

  // The log's span encloses what it had and each new chunk, and the record's encloses its chunks.
  claim if succeeds and sound.extent is some(earlier) {
    result is some(grown) and grown.span.encloses(earlier.span)
  }

  claim if succeeds { encloses_all(result?.span, written) }
  claim before bytes.encode<Header>(header) { encloses_all(header.span, written) }

  extent = sound.extent
  span = span_of(written) else return extent
  var log = turn.open_appender(sound.name), checksum = sound.found.checksum
  log.cut_to(extent?.size else 0)
  log.add(record(written, span, sound.found.numbers, edit checksum))
  log.sync()
  writes = sound.found.writes + 1
  Extent { size: log.size, span: span.joined(extent?.span), checksum, writes }
}

spec fn encloses_all(span: Span?, written: [Series]) -> Bool {
  every series in written {
    every chunk in series.chunks { span is some(outer) and outer.encloses(chunk.span) }
  }
}

// Returns none if there are no samples.
fn span_of(written: [Series]) -> Span? {
  claim encloses_all(result, written)

  var span: Span? = none
  for series in written {
    for chunk in series.chunks { span = chunk.span.joined(span) }
  }

  span
}

// `numbers` has the series that the log has already. The new header is added to `checksum`.
fn record(
  written: [Series],
  span: Span,
  numbers: Map<Labels, Size>,
  edit checksum: u32,
) -> List<u8> {
  var new_series = List<Labels>(), runs = List<Run>()
  for series in written {
    known = numbers.get(series.labels)
    number = known else (numbers.size + new_series.size)
    if known is none { new_series.push(series.labels) }

    for chunk in series.chunks {
      Span { first, last } = chunk.span
      runs.push(Run { series: number, first, last, count: chunk.count, bits: chunk.bits })
    }
  }

  runs_frame = frames.wrap(bytes.encode(runs))
  runs_checksum = frames.checksum_of(runs_frame)
  header = bytes.encode(Header { new_series, span, runs_size: runs_frame.size, runs_checksum })
  checksum = crc.crc32c(checksum, header)
  header_frame = frames.wrap(header)
  concat([u64(header_frame.size).le_bytes(), header_frame, runs_frame])
}

// Returns the chunks that could match the query, still packed, and in order of their labels.
pub fn select(file: io.File, extent: Extent, query: Query) -> List<Series> {
  var by_number = List<Series?>()  // It has a none for each series that isn't selected.
  _ = each_header(file, extent, (header, runs_place) => {
    for labels in header.new_series {
      by_number.push(if query.selects(labels) { Series { labels, chunks: [] } } else { none })
    }

    if not header.span.overlaps(query.span) { return }
    for run in take frames.read_value<List<Run>>(file, runs_place) {
      if run.series >= by_number.size { fail frames.damaged(file) }
      span = Span { first: run.first, last: run.last }
      if edit by_number[run.series] is some(series) and span.overlaps(query.span) {
        series.chunks.push(Chunk { span, count: run.count, bits: run.bits })
      }
    }
  })

  var selected = List<Series>()
  for slot in take by_number {
    if take slot is some(series) and not series.chunks.is_empty() { selected.push(series) }
  }

  selected.sort_with((a, b) => a.labels < b.labels)
  selected
}

// Visits each record of the extent, with the place of its runs, and returns the headers' checksum.
// That's tested last, so don't act on what was visited until this returns.
fn each_header<E>(file: io.File, extent: Extent, visit: fn(Header, Place) fails E) -> u32 {
  size = extent.size
  if file.size() < size { fail frames.damaged(file) }

  var at: Size = 0, checksum: u32 = 0
  while at < size {
    // No checksum covers the prefix, so it's tested before that much memory is set aside.
    header_size = file.read_exact(at, prefix_size)?.le64(0) else fail frames.damaged(file)
    header_at = at + prefix_size
    if header_at > size or header_size > u64(size - header_at) { fail frames.damaged(file) }

    encoded = frames.read(file, Place { at: header_at, size: Int(header_size) })
    checksum = crc.crc32c(checksum, encoded)
    header = bytes.try_decode<Header>(encoded) else fail frames.damaged(file)
    runs_at = header_at + Int(header_size)
    if header.runs_size > size - runs_at { fail frames.damaged(file) }

    visit(header, Place { at: runs_at, size: header.runs_size, checksum: header.runs_checksum })
    at = runs_at + header.runs_size
  }

  if extent.checksum is some(expected) and expected != checksum { fail frames.damaged(file) }
  checksum
}
