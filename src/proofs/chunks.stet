// What a chunk's bits mean. `pack` is proved to write bits that mean its samples, and `unpack` to
// return what the bits mean.
part of chunks

// The width of the code that starts at `position`, if that isn't the code 0.
spec fn width_at(bits: [u8], position: Int) -> Int {
  claim 0 < result <= 32 or result == 64

  widths[low_bits.number_at(bits, position + 1, 3)]
}

spec fn code_at(bits: [u8], position: Int) -> u64 {
  if low_bits.number_at(bits, position, 1) == 0 { return 0 }

  width = width_at(bits, position)
  low = low_bits.number_at(bits, position + 4, min(width, 32))
  high = if width > 32 { low_bits.number_at(bits, position + 36, 32) } else { 0 }
  u64.wrap(low + high * 0x1_0000_0000)
}

spec fn code_end(bits: [u8], position: Int) -> Int {
  claim result > position

  is_zero = low_bits.number_at(bits, position, 1) == 0
  if is_zero { position + 1 } else { position + 4 + width_at(bits, position) }
}

// Where the first `count` samples end.
spec fn samples_end(bits: [u8], count: Int) -> Int {
  claim result >= 0

  if count <= 0 { 0 } else { code_end(bits, code_end(bits, samples_end(bits, count - 1))) }
}

spec fn previous_after(bits: [u8], start: Int, count: Int) -> Previous {
  require Int.min_value() <= start <= Int.max_value()

  if count <= 0 { return Previous { time: start } }

  position = samples_end(bits, count - 1)
  previous_after(bits, start, count - 1)
    .followed_by(code_at(bits, position), code_at(bits, code_end(bits, position)))
}

// Whether the bits begin with the first `count` of these samples.
spec fn holds(bits: [u8], start: Int, samples: [Sample], count: Int) -> Bool {
  require Int.min_value() <= start <= Int.max_value(), count <= samples.size

  every at in 0..count {
    samples[at].time == previous_after(bits, start, at + 1).time
      and samples[at].value == previous_after(bits, start, at + 1).value
  }
}

// Whether `bits` begins with all that has been written so far.
spec fn is_start_of(writer: low_bits.Writer, bits: [u8]) -> Bool {
  writer.position() <= 8 * bits.size and every at in 0..writer.position() {
    low_bits.bit_at(bits, at)
      == low_bits.written_bit(writer.out, writer.out.size, writer.buffer, at)
  }
}

proof fn reads_back(writer: low_bits.Writer, bits: [u8], position: Int, width: Int) {
  require 0 <= position, position + width <= writer.position()

  claim if is_start_of(writer, bits) {
    low_bits.number_at(bits, position, width) == writer.number_at(position, width)
  }
}

proof fn ends_grow(bits: [u8], fewer: Int, more: Int) {
  require fewer <= more

  claim samples_end(bits, fewer) <= samples_end(bits, more)
}
