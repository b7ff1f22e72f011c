// A block is a file that never changes once it's sealed. It's made of these frames:
//
//   for each series, in order of labels    the bits of each of its chunks, and then its Entry
//   for each label name                    its Postings
//   last                                   the Contents, which say where those are
//
// A query reads the contents, the postings of the names that it mentions, the entries of the series
// that those select, and the chunks that overlap its span.
import bytes { Bytes }
import io
import ./chunks
import ./conditions { Condition, Query }
import ./folders { Turn }
import ./frames { Place }
import ./index { Index, Postings }
import ./labels { Labels }
import ./samples { Sample, Span }

// What the manifest keeps about a block.
pub data Summary { span: Span, series: Size, chunks: Size, samples: Size, contents: Place }

pub data StoredChunk { span: Span, count: chunks.Count, place: Place }

pub data Entry { labels: Labels, chunks: List<StoredChunk> }

Entry is Bytes { is_saved = true }

data Contents { entries: List<Place> = [], postings: Map<Text, Place> = Map() }

Contents is Bytes { is_saved = true }

pub fn Summary.file_size(self) -> Int { @contents.at + @contents.size }

// ## Writing

type Builder {
  size: Size = 0,
  contents: Contents = Contents {},
  index: Index = Index.new(),
  entry: Entry? = none,         // The series that's being written.
  unpacked: List<Sample> = [],  // Its samples that don't fill a chunk yet.
  span: Span? = none,
  chunk_count: Size = 0,
  sample_count: Size = 0,
}
  claim @index.added.size == @contents.entries.size

// Durably saves a block of the samples that `fill` adds. There has to be at least one, and they
// have to come in order of labels and then of time.
pub fn save<E>(
  turn: Turn,
  name: Str,
  fill: fn(fn(Labels, [Sample]) fails io.Error) fails E | io.Error,
) -> Summary {
  var builder = Builder {}, summary: Summary? = none
  turn.save_with(name, output => {
    fill((labels, samples) => builder.add(labels, samples, output))
    summary = builder.finish(output)
  })

  summary else panic("a block needs at least one sample")
}

// Whether the block's span covers this time, or will once the waiting samples have been packed.
spec fn Builder.will_cover(self, time: Int) -> Bool {
  (@span is some(span) and span.covers(time)) or any sample in @unpacked { sample.time == time }
}

fn Builder.add(edit self, labels: Labels, samples: [Sample], output: fn([u8]) fails io.Error) {
  claim if succeeds {
    every sample in samples { @will_cover(sample.time) }
  }

  claim if succeeds {
    every time: Int {
      if (old self).will_cover(time) { @will_cover(time) }
    }
  }

  if @entry is some(entry) and entry.labels != labels {
    if labels < entry.labels { panic("a block's series have to come in order") }
    @end_series(output)
  }

  if @entry is none { @entry = Entry { labels, chunks: [] } }
  for sample in samples {
    @unpacked.push(sample)
    if @unpacked.size == chunks.max_samples { @end_chunk(output) }
  }
}

fn Builder.end_chunk(edit self, output: fn([u8]) fails io.Error) {
  claim if succeeds { @unpacked.is_empty() }
  claim if succeeds {
    every sample in old @unpacked {
      @entry is some(entry)
        and entry.chunks.last() is some(chunk)
        and chunk.span.covers(sample.time)
    }
  }

  claim if succeeds {
    every time: Int {
      if (old self).will_cover(time) { @will_cover(time) }
    }
  }

  if @unpacked.is_empty() { return }

  chunks.Chunk { span, count, bits } = chunks.pack(@unpacked)
  @unpacked.clear()
  place = @put(bits, output)
  edit entry = @entry else panic("samples belong to a series")
  entry.chunks.push(StoredChunk { span, count, place })
  @span = span.joined(@span)
  @chunk_count += 1
  @sample_count += count
}

fn Builder.end_series(edit self, output: fn([u8]) fails io.Error) {
  // The index numbers the series in the order that their entries are written.
  claim if succeeds and old @entry is some(entry) {
    @index.added == old @index.added + [entry.labels]
  }

  @end_chunk(output)
  entry = @entry.take() else return
  place = @put(bytes.encode(entry), output)
  @index.add(@contents.entries.size, entry.labels)
  @contents.entries.push(place)
}

// Returns none if there were no samples. With `add`'s claims, this one says that a block's span
// covers every sample that was added.
fn Builder.finish(edit self, output: fn([u8]) fails io.Error) -> Summary? {
  claim if succeeds {
    every time: Int {
      if (old self).will_cover(time) { result is some(summary) and summary.span.covers(time) }
    }
  }

  @end_series(output)
  for at in 0..@index.by_name.size {
    place = @put(bytes.encode(@index.by_name.value_at(at)), output)
    @contents.postings[@index.by_name.key_at(at)] = place
  }

  Summary {
    span: try @span,
    series: @contents.entries.size,
    chunks: @chunk_count,
    samples: @sample_count,
    contents: @put(bytes.encode(@contents), output),
  }
}

fn Builder.put(edit self, take contents: List<u8>, output: fn([u8]) fails io.Error) -> Place {
  frame = frames.wrap(contents)
  output(frame)
  place = Place { at: @size, size: frame.size, checksum: frames.checksum_of(frame) }
  @size += frame.size
  place
}

// ## Reading

// Goes through the series of a block that a query selects, in order of labels.
pub type Cursor {
  file: io.File,
  span: Span,
  unread: List<Place>,  // The entries that come after `current`, with the next one last.
  // It lists only the chunks that overlap the query's span, and there's at least one.
  pub readonly current: Entry? = none,
}
  claim if @current is some(entry) {
    every chunk in entry.chunks { chunk.span.overlaps(@span) }
  }

pub fn select(take file: io.File, summary: Summary, query: Query) -> Cursor {
  contents = frames.read_value<Contents>(file, summary.contents)
  var by_name = Map<Text, Postings>()
  for Condition { name, .. } in query.conditions {
    if by_name.has(name) { continue }
    place = contents.postings.get(name) else continue
    by_name[name] = frames.read_value<Postings>(file, place)
  }

  is_selected = index.select(query, by_name, contents.entries.size) else fail frames.damaged(file)
  var unread = List<Place>()
  for at, place in reverse contents.entries {
    if is_selected[at] { unread.push(place) }
  }

  var cursor = Cursor { file, span: query.span, unread }
  _ = cursor.advance()
  cursor
}

// Fails if the label index is damaged. A scan reads only the part that its conditions name.
pub fn check_index(file: io.File, summary: Summary) {
  contents = frames.read_value<Contents>(file, summary.contents)
  for _, place in contents.postings {
    for _, members in frames.read_value<Postings>(file, place).by_value {
      if members.any(series => series >= contents.entries.size) { fail frames.damaged(file) }
    }
  }
}

// Moves to the next series, and returns the one that was current.
pub fn Cursor.advance(edit self) -> Entry? {
  passed = @current.take()
  while @current is none and @unread.pop() is some(place) {
    var entry = frames.read_value<Entry>(@file, place)
    entry.chunks.retain(chunk => chunk.span.overlaps(@span))
    if not entry.chunks.is_empty() { @current = entry }
  }

  passed
}

pub fn Cursor.open_chunk(self, stored: StoredChunk) -> List<Sample> {
  require stored.span.overlaps(@span)

  bits = frames.read(@file, stored.place)
  chunk = chunks.Chunk { span: stored.span, count: stored.count, bits }
  chunk.unpack() else fail frames.damaged(@file)
}
