import ./block
import ./frames
import ./samples { Span }

fn is_due(first: Int, last: Int, size: Size = 100, writes: Size = 1) -> Bool {
  is_seal_due(log.Extent { size, span: Span { first, last }, writes })
}

test "the log is sealed once it spans two hours, or has 32 MiB or 1,000 writes" {
  expect not is_due(-1, 7_199_998) and is_due(-1, 7_199_999)
  expect not is_due(0, 0, 33_554_431) and is_due(0, 0, 33_554_432)
  expect not is_due(0, 0, writes: 999) and is_due(0, 0, writes: 1000)
  expect is_due(Int.min_value(), Int.max_value())
}

// Makes blocks from their levels, and their sizes in MiB.
fn blocks(shapes: [(Int, Int)]) -> List<Block> {
  shapes.map(((level, size)) => {
    contents = frames.Place { at: 0, size: size << 20 }
    summary = block.Summary { span: samples.all_time, series: 1, chunks: 1, samples: 1, contents }
    Block { number: 0, level, summary }
  })
}

test "four neighbors of one level are due to be merged" {
  expect due_merge([]) is none
  expect due_merge(blocks([(1, 1), (0, 1), (0, 1), (0, 1)])) is none
  expect due_merge(blocks([(1, 1), (0, 1), (0, 1), (0, 1), (0, 1)])) == Merge { from: 1, to: 5 }
  expect due_merge(blocks([(0, 1), (0, 1), (1, 1), (0, 1), (0, 1)])) is none
}

test "a large block doesn't hold up the merges after it" {
  expect due_merge(blocks([(0, 253), (0, 1), (0, 1), (0, 1)])) == Merge { from: 0, to: 4 }
  expect due_merge(blocks([(0, 254), (0, 1), (0, 1), (0, 1), (0, 1)])) == Merge { from: 1, to: 5 }
}

test "a merge by hand takes as many neighbors as fit" {
  expect possible_merge(blocks([(0, 1)])) is none
  expect possible_merge(blocks([(0, 1), (0, 256), (0, 1)])) is none
  expect possible_merge(blocks([(0, 300), (2, 200), (1, 50), (0, 6), (0, 1)]))
    == Merge { from: 1, to: 4 }
}
