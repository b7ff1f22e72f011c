// Collects the lines of one write, such as `host=a,region=eu 1700000000000 42`, and packs them.
import ./chunks { Chunk }
import ./labels { Labels }
import ./samples { Sample }
import ./times

pub table Mistake | message: Str {
  no_newline      | "the newline is missing, so the input may have been cut off"
  not_utf8        | "the line isn't UTF-8"
  too_few_parts   | "expected labels, a time and a value"
  bad_value       | "the value isn't a whole number that fits in 64 bits"
}

// Where two of the chunks have the same time, the later chunk's value is the one that counts.
pub data Series { labels: Labels, chunks: List<Chunk> }

pub type Batch {
  unit: times.Unit,  // What the time on every line counts.
  written: Map<Labels, List<Sample>> = Map(),
  // Where each spelling's series is in `written`, so that a spelling is only parsed once.
  positions: Map<Text, Int> = Map(),
}

pub fn Batch.new(unit: times.Unit = :ms) -> Batch { Batch { unit } }

// `bytes` includes the line's ending, which is all that shows that its value has every digit.
pub fn Batch.add_line(edit self, bytes: [u8]) {
  claim if bytes.last() != '\n' { fails Mistake.no_newline and identical(self, old self) }

  if bytes.last() != '\n' { fail Mistake.no_newline }

  line = bytes.utf8() else fail Mistake.not_utf8
  if line.is_blank() { return }

  (before_value, some(value_text)) = line.trim().cut_last(' ') else fail Mistake.too_few_parts
  (before_time, some(time_text)) =
    before_value.trim_end().cut_last(' ') else fail Mistake.too_few_parts
  time = times.parse(time_text, @unit)
  value = value_text.to_int() else fail Mistake.bad_value

  // Only spaces are trimmed, so that a tab at the end of a value is refused and not dropped.
  spelling = before_time.trim_end_chars(" ")
  position = @positions.get(spelling) else @add_spelling(spelling)
  @written.value_at(position).push(Sample { time, value })
}

fn Batch.add_spelling(edit self, spelling: Str) -> Int {
  position = @written.position_or_insert(labels.parse(spelling), [])
  @positions[spelling] = position
  position
}

pub fn Batch.pack(take self) -> List<Series> {
  // Each time that was written is in the span of one of its series' chunks.
  spec entries = (old @written).entry_list()
  claim result.size == entries.size
  claim every at, entry in entries {
    result[at].labels == entry.key and are_covered(entry.value, result[at].chunks)
  }

  var packed = List<Series>()
  for (labels, written) in take @written.into_list() {
    packed.push(Series { labels, chunks: pack_runs(samples.settle(written)) })
  }

  packed
}

fn pack_runs(settled: [Sample]) -> List<Chunk> {
  claim are_covered(settled, result)

  var packed = List<Chunk>()
  for start in 0..settled.size by chunks.max_samples {
    packed.push(chunks.pack(settled[start..min(start + chunks.max_samples, settled.size)]))
  }

  packed
}

spec fn are_covered(written: [Sample], packed: [Chunk]) -> Bool {
  every sample in written {
    any chunk in packed { chunk.span.covers(sample.time) }
  }
}
