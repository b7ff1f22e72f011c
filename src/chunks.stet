// Packs a run of one series' samples into bits.
//
// Each sample is two changes: how the step between times changed, and how the value did. The first
// sample is compared with the start of the chunk's span, a step of 0 and a value of 0. Differences
// wrap at 64 bits, so even a jump from the least Int to the greatest has one, and undoing it wraps
// back to the exact number.
//
// The changes 0, -1, 1, -2… have the codes 0, 1, 2, 3…, which are written lowest bit first:
//
//   0                                      the code 0
//   1, a class in 3 bits, and the code     any other, in as many bits as `widths` gives its class
//
// So a sample that comes on time with the same value takes two bits.
part proofs/chunks

import leb128
import cursor/low_bits
import ./samples { Sample, Span }

pub const max_samples = 240  // An hour's worth, at one every 15 seconds.

const widths = [3, 6, 9, 12, 16, 24, 32, 64]

pub type Count = Int where 1 <= it <= max_samples
type Class = Int where 0 <= it < 8

pub data Chunk { span: Span, count: Count, bits: List<u8> }

// What the next sample is compared with.
data Previous { time: Int, step: Int = 0, value: Int = 0 }

// Whatever the times and values, unpacking gives back exactly what was packed.
pub proof fn unpacks_exactly(samples: [Sample]) {
  require 1 <= samples.size <= max_samples

  claim pack(samples).unpack() is some(unpacked) and unpacked == samples
}

// The samples may be in any order, though they pack best in order of time.
pub fn pack(samples: [Sample]) -> Chunk {
  require 1 <= samples.size <= max_samples

  claim never panics
  claim result.count == samples.size

  // The span is the shortest that covers every sample.
  claim every sample in samples { result.span.covers(sample.time) }
  claim any sample in samples { sample.time == result.span.first }
  claim any sample in samples { sample.time == result.span.last }

  claim samples_end(result.bits, samples.size) <= 8 * result.bits.size
  claim holds(result.bits, result.span.first, samples, samples.size)

  span = Span.around(samples)
  var writer = low_bits.Writer.new(), previous = Previous { time: span.first }
  for at, sample in samples {
    invariant every bits: [u8] {
      if is_start_of(writer, bits) {
        samples_end(bits, at) == writer.position()
          and previous_after(bits, span.first, at) == previous
          and holds(bits, span.first, samples, at)
      }
    }

    step = sample.time -% previous.time
    put_code(edit writer, leb128.zigzag(step -% previous.step))
    put_code(edit writer, leb128.zigzag(sample.value -% previous.value))
    previous = Previous { time: sample.time, step, value: sample.value }
  }

  Chunk { span, count: samples.size, bits: padded(writer) }
}

// Returns none if the chunk has too few bits for its count.
pub fn Chunk.unpack(self) -> List<Sample>? {
  claim never panics
  claim (result is not none) == (samples_end(@bits, @count) <= 8 * @bits.size)
  claim if result is some(samples) {
    samples.size == @count and holds(@bits, @span.first, samples, @count)
  }

  var samples = List<Sample>(), previous = Previous { time: @span.first }
  var position = 0
  samples.reserve(@count)
  for at in 0..@count {
    invariant position == samples_end(@bits, at) and position <= 8 * @bits.size
    invariant previous == previous_after(@bits, @span.first, at)
    invariant samples.size == at and holds(@bits, @span.first, samples, at)

    proof ends_grow(@bits, at + 1, @count)
    step_code = read_code(@bits, edit position) catch _ { return none }
    value_code = read_code(@bits, edit position) catch _ { return none }
    previous = previous.followed_by(step_code, value_code)
    samples.push(Sample { time: previous.time, value: previous.value })
  }

  samples
}

fn Previous.followed_by(self, step_code: u64, value_code: u64) -> Previous {
  step = @step +% leb128.from_zigzag(step_code)
  Previous { time: @time +% step, step, value: @value +% leb128.from_zigzag(value_code) }
}

// Returns the narrowest class that holds the code.
fn class_of(code: u64) -> Class {
  claim code < pow2(widths[result])

  for class in 0..7 {
    if code >> widths[class] == 0 { return class }
  }

  7
}

fn put_code(edit writer: low_bits.Writer, code: u64) {
  claim writer.position() <= (old writer).position() + 68
  claim every bits: [u8] {
    if is_start_of(writer, bits) {
      is_start_of(old writer, bits)
        and code_at(bits, (old writer).position()) == code
        and code_end(bits, (old writer).position()) == writer.position()
    }
  }

  put_field(edit writer, u32(code != 0), 1)
  if code == 0 { return }

  class = class_of(code)
  put_field(edit writer, u32(class), 3)
  put_field(edit writer, u32.wrap(code), min(widths[class], 32))
  if widths[class] > 32 { put_field(edit writer, u32(code >> 32), 32) }
}

inline fn put_field(edit writer: low_bits.Writer, field: u32, width: Int) {
  proved require 0 <= width <= 32, field < pow2(width)

  claim writer.position() == (old writer).position() + width
  claim every bits: [u8] {
    if is_start_of(writer, bits) {
      is_start_of(old writer, bits)
        and low_bits.number_at(bits, (old writer).position(), width) == field
    }
  }

  spec before = writer
  writer.put(field, width)
  prove every bits: [u8] {
    if is_start_of(writer, bits) {
      low_bits.number_at(bits, before.position(), width)
        == writer.number_at(before.position(), width)
    }
  } by {
    reads_back(writer, bits, before.position(), width)
  }
}

fn padded(take writer: low_bits.Writer) -> List<u8> {
  claim is_start_of(old writer, result)

  writer.align()
  writer.finish()
}

fn read_code(bits: [u8], edit position: Int) -> u64 {
  proved require 0 <= position <= 8 * bits.size

  claim succeeds == (code_end(bits, old position) <= 8 * bits.size)
  claim if succeeds {
    result == code_at(bits, old position) and position == code_end(bits, old position)
  }

  if read_field(bits, edit position, 1) == 0 { return 0 }

  width = widths[read_field(bits, edit position, 3)]
  low = read_field(bits, edit position, min(width, 32))
  if width > 32 { low + (read_field(bits, edit position, 32) << 32) } else { low }
}

inline fn read_field(bits: [u8], edit position: Int, width: Int) -> u64 {
  proved require 0 <= position <= 8 * bits.size, 0 <= width <= 32

  claim succeeds == (old position + width <= 8 * bits.size)
  claim if succeeds {
    result == low_bits.number_at(bits, old position, width) and position == old position + width
  }

  var reader = low_bits.reader(bits)
  reader.skip(position)
  field = reader.unsigned(width)
  position = reader.position
  u64(field)
}
