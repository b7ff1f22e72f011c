// Packs a run of one series' samples into bits.
//
// Each sample is two changes: how the step between times changed, and how the value did. The first
// sample is compared with the start of the chunk's span, a step of 0 and a value of 0. Differences
// wrap at 64 bits, so even a jump from the least Int to the greatest has one, and undoing it wraps
// back to the exact number.
//
// The changes 0, -1, 1, -2… have the codes 0, 1, 2, 3…, which are written lowest bit first:
//
//   0                                      the code 0
//   1, a class in 3 bits, and the code     any other, in as many bits as `widths` gives its class
//
// So a sample that comes on time with the same value takes two bits.
import leb128
import cursor/low_bits
import ./samples { Sample, Span }

pub const max_samples = 240  // An hour's worth, at one every 15 seconds.

const widths = [3, 6, 9, 12, 16, 24, 32, 64]

pub type Count = Int where 1 <= it <= max_samples
type Class = Int where 0 <= it < 8

pub data Chunk { span: Span, count: Count, bits: List<u8> }

// What the next sample is compared with.
data Previous { time: Int, step: Int = 0, value: Int = 0 }

// The samples have to be in order of time.
pub fn pack(samples: [Sample]) -> Chunk {
  require 1 <= samples.size <= max_samples

  span = Span { first: samples[0].time, last: samples[samples.size - 1].time }
  var writer = low_bits.Writer.new(), previous = Previous { time: span.first }
  for sample in samples {
    step = sample.time -% previous.time
    put_code(edit writer, leb128.zigzag(step -% previous.step))
    put_code(edit writer, leb128.zigzag(sample.value -% previous.value))
    previous = Previous { time: sample.time, step, value: sample.value }
  }

  Chunk { span, count: samples.size, bits: writer.finish() }
}

// Returns none if the chunk has too few bits for its count.
pub fn Chunk.unpack(self) -> List<Sample>? {
  var samples = List<Sample>(), previous = Previous { time: @span.first }
  var reader = low_bits.reader(@bits)
  samples.reserve(@count)
  for _ in 0..@count {
    step = previous.step +% leb128.from_zigzag(read_code(edit reader) catch _ { return none })
    value = previous.value +% leb128.from_zigzag(read_code(edit reader) catch _ { return none })
    previous = Previous { time: previous.time +% step, step, value }
    samples.push(Sample { time: previous.time, value })
  }

  samples
}

// Returns the narrowest class that holds the code.
fn class_of(code: u64) -> Class {
  for class in 0..7 {
    if code >> widths[class] == 0 { return class }
  }

  7
}

fn put_code(edit writer: low_bits.Writer, code: u64) {
  writer.put(Int(code != 0), 1)
  if code == 0 { return }

  class = class_of(code)
  writer.put(class, 3)
  writer.put(Int(u32.wrap(code)), min(widths[class], 32))
  if widths[class] > 32 { writer.put(Int(code >> 32), 32) }
}

fn read_code(edit reader: low_bits.Reader) -> u64 {
  if reader.unsigned(1) == 0 { return 0 }

  width = widths[reader.unsigned(3)]
  low = u64(reader.unsigned(min(width, 32)))
  if width > 32 { low + (u64(reader.unsigned(32)) << 32) } else { low }
}
