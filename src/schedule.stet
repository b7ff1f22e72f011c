// Decides when the log is sealed, and which blocks are merged.
import ./log
import ./manifest { Block }

const block_ms = 2 * 60 * 60 * 1000

// Every write checks the whole log, and a query may read all of it, so it's kept small. Checking
// this many records takes about as long as the rest of a small write.
const max_log_bytes = 32 << 20
const max_log_writes = 1000

// Blocks of 2 hours become 8, then 32 and so on, so a sample is rewritten only a few times.
const blocks_per_merge = 4

// Other writers wait for a merge, so this keeps it to some seconds.
const max_merge_bytes = 256 << 20

// The blocks at the positions `from..to`. Only neighbors are merged, since a block between them
// could have a value that's newer than one's and older than the other's.
pub data Merge { from: Size, to: Size } where from + 2 <= to

pub fn is_seal_due(extent: log.Extent) -> Bool {
  extent.size >= max_log_bytes
    or extent.writes >= max_log_writes
    or i128(extent.span.last) - extent.span.first >= block_ms
}

// Finds the first four neighbors that have the same level, and aren't too large together.
pub fn due_merge(blocks: [Block]) -> Merge? {
  for to in blocks_per_merge..=blocks.size {
    from = to - blocks_per_merge
    neighbors = blocks[from..to]
    if neighbors.all(block => block.level == blocks[from].level) and is_small_enough(neighbors) {
      return Merge { from, to }
    }
  }

  none
}

// Finds the first neighbors of any levels that aren't too large together, and takes all that fit.
pub fn possible_merge(blocks: [Block]) -> Merge? {
  for from in 0..blocks.size {
    var to = from + 1
    while to < blocks.size and is_small_enough(blocks[from..to + 1]) { to += 1 }
    if to - from >= 2 { return Merge { from, to } }
  }

  none
}

fn is_small_enough(blocks: [Block]) -> Bool {
  blocks.sum(block => block.summary.file_size()) <= max_merge_bytes
}
