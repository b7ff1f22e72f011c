// Opens the files that a query needs, and reads their samples. Nothing here changes a file.
import io
import ./block
import ./conditions { Query }
import ./folders { Folder }
import ./labels { Labels }
import ./log
import ./manifest { Block, Selection }
import ./samples { Sample }
import ./scanning
import ./store

// The open files that a query needs. They can still be read if a writer removes them.
pub type Snapshot {
  query: Query,
  blocks: List<(io.File, block.Summary)>,
  log: (io.File, log.Extent)?,
}

pub data Opened { blocks: Int = 0, chunks: Int = 0 }

// It takes no lock, so a query and a writer never wait for each other.
pub fn snapshot(path: Path, query: Query) -> Snapshot {
  loop {
    (folder, listed) = store.find(path)
    return Snapshot.open(folder, listed.all_files(), query) catch e {
      // The file, or the whole store, may have been replaced since the manifest was read.
      if e.reason is :missing and store.list(path) != listed { continue }
      fail e
    }
  }
}

pub fn Snapshot.open(folder: Folder, files: Selection, query: Query) -> Snapshot {
  var opened = Snapshot { query, blocks: [], log: none }
  for Block { number, summary, .. } in files.blocks {
    if summary.span.overlaps(query.span) {
      opened.blocks.push((folder.open(manifest.block_name(number)), summary))
    }
  }

  if files.log is some(chosen) and chosen.extent.span.overlaps(query.span) {
    opened.log = (folder.open(chosen.name), chosen.extent)
  }

  opened
}

// Calls `visit` as `scanning.scan` does.
pub fn Snapshot.scan<E>(take self, visit: fn(Labels, [Sample]) fails E) -> Opened {
  var cursors = List<block.Cursor>()
  for (file, summary) in take @blocks { cursors.push(block.select(file, summary, @query)) }
  logged = if @log is some((file, extent)) { log.select(file, extent, @query) } else { [] }
  Opened { blocks: cursors.size, chunks: scanning.scan(cursors, logged, @query.span, visit) }
}

// Reads every part of these files that any command relies on.
pub fn read_in_full(folder: Folder, files: Selection) {
  opened = Snapshot.open(folder, files, Query {})
  for (file, summary) in opened.blocks { block.check_index(file, summary) }
  _ = opened.scan((_, _) => {})
}
