import ./samples

fn sample(time: Int, value: Int) -> Sample { Sample { time, value } }

test "the format, worked by hand" {
  // The changes are (0, 1), (2, 0) and (0, -1), so the codes are 0, 2, 4, 0, 0 and 1. In the order
  // written, that's 0, 1 000 010, 1 000 001, 0, 0 and 1 000 100.
  expect pack([sample(100, 1), sample(102, 1), sample(104, 0)]) == Chunk {
    span: Span { first: 100, last: 104 },
    count: 3,
    bits: [0b010_000_1_0, 0b0_100_000_1, 0b001_000_1_0],
  }
}

test "a steady series takes two bits a sample" {
  steady = List.filled_by(max_samples, i => sample(1_700_000_000_000 + 15_000 * i, 0))
  expect pack(steady).bits.size == (2 * max_samples + 3 + 16).ceil_div(8)
}

test "unpacking undoes packing" (first: Sample, rest: List<Sample>) {
  for run in samples.settle(rest + [first]).chunks(max_samples) { expect pack(run).unpack() == run }
}

test "the largest jumps unpack exactly" {
  extremes = [Int.min_value(), Int.min_value() + 1, -1, 0, Int.max_value() - 1, Int.max_value()]
  for middle in extremes[1..5] {
    for a in extremes {
      for b in extremes {
        run = [sample(Int.min_value(), a), sample(middle, b), sample(Int.max_value(), a)]
        expect pack(run).unpack() == run[..]
      }
    }
  }
}

test "a change at each edge of each width unpacks exactly" {
  for shift in 0..63 {
    edge = 1 << shift
    for change in [edge - 1, edge, -edge, -edge - 1] {
      run = [sample(0, change), sample(edge, 0)]
      expect pack(run).unpack() == run[..]
    }
  }
}

test "a chunk that's cut short is refused" {
  chunk = pack(List.filled_by(20, i => sample(i * i, i * i * i)))
  for size in 0..chunk.bits.size {
    expect Chunk { ..chunk, bits: chunk.bits[..size] }.unpack() is none
  }
}

test "a chunk's span covers samples that are out of order" {
  run = [sample(5, 1), sample(Int.max_value(), 2), sample(-9, 3), sample(5, 4), sample(4, 5)]
  expect pack(run).span == Span { first: -9, last: Int.max_value() }
  expect pack(run).unpack() == run[..]
}
