// Writes, seals and merges. Every change writes its new data first, then saves the manifest, and
// only then removes the files that it has replaced.
import io
import ./batch { Series }
import ./block
import ./conditions { Query }
import ./folders { Turn }
import ./log
import ./manifest { Manifest, Selection }
import ./reading { Snapshot }
import ./schedule
import ./store

// Opening one changes no store that's there. `write`, `seal` and `merge_all` each clear away an
// interrupted run's leftovers, and then make their own changes.
pub type Writer { turn: Turn, manifest: Manifest }

pub fn open(path: Path) -> Writer {
  (turn, listed) = store.find_in_turn(path)
  Writer { turn, manifest: listed }
}

// Makes an empty store if there's none in the folder. Otherwise it changes nothing.
pub fn open_or_create(path: Path) -> Writer {
  claim before Manifest.save(_, _) { last manifest.load(_) returned none }
  claim never uses files except [files.read, io.make_folders, folders.wait_for_turn, Writer.commit]

  io.make_folders(path)
  turn = folders.wait_for_turn(path)
  if manifest.load(turn.folder) is some(found) { return Writer { turn, manifest: found } }

  // A store gets its manifest before any other file. So these are someone else's, or their
  // manifest has been lost, and a new store would remove them.
  if turn.folder.list_names().any(manifest.is_data_file) { fail store.NotAStore.stray_files }

  var writer = Writer { turn, manifest: Manifest.empty() }
  writer.commit(Manifest.empty())
  writer
}

// ## The jobs

// The samples are durable when this returns.
pub fn Writer.write(edit self, written: [Series]) {
  // If there are samples, nothing is changed until the log has been found sound. Even a leftover
  // stays, since it may be the only sound copy of the log's samples.
  claim before Writer.clear_leftovers(_) { written.is_empty() or has_checked_log(old @manifest) }
  claim before Manifest.save(_, _) { written.is_empty() or has_checked_log(old @manifest) }
  claim never uses files except [files.read, Writer.clear_leftovers, log.append, Writer.commit]

  // The manifest changes only to count what the log has been given, and success means that it does.
  claim before Manifest.save(saved, _) { saved == old @manifest or counts_last_append(saved) }
  claim if succeeds {
    last Manifest.save(saved, _) returned _ and (written.is_empty() or counts_last_append(saved))
  }

  checked = if written.is_empty() { none } else { @check_log() }
  @clear_leftovers()
  extent = if checked is some(sound) { log.append(@turn, sound, written) } else { @manifest.log }
  @commit(@manifest.after_write(extent))
}

fn Writer.check_log(self) -> log.Sound {
  log.check(@turn.folder, @manifest.log_name(), @manifest.log)
}

// Whether the log that's listed here has passed its check, and no other log has.
spec fn has_checked_log(listed: Manifest) -> Bool {
  log.check returned _ and every log.check(_, name, extent) returned _ {
    name == listed.log_name() and extent == listed.log
  }
}

spec fn counts_last_append(saved: Manifest) -> Bool {
  last log.append returned extent and saved.log == extent
}

// Does whatever the schedule says is due.
pub fn Writer.catch_up(edit self) {
  // The next write has to read the whole log, so what's left of it is short, whatever was written.
  claim if succeeds and @manifest.log is some(left) { left.writes < 1000 and left.size < 32 << 20 }

  if @manifest.log is some(extent) and schedule.is_seal_due(extent) { @seal_log() }
  while schedule.due_merge(@manifest.blocks) is some(merge) { @merge_blocks(merge) }
}

// Seals the log, whether or not that's due.
pub fn Writer.seal(edit self) {
  @clear_leftovers()
  @seal_log()
}

// Merges the blocks into as few as their sizes allow.
pub fn Writer.merge_all(edit self) {
  @clear_leftovers()
  while schedule.possible_merge(@manifest.blocks) is some(merge) { @merge_blocks(merge) }
}

// ## The steps

// Clears away what an interrupted run left. That run's manifest may not have reached the disk, so
// it's saved again before the files of the one before it are removed.
fn Writer.clear_leftovers(edit self) {
  remove_unfinished_saves(@turn)
  if not @unlisted_files().is_empty() { @commit(@manifest) }
}

// The store's files are only saved in a turn, so none of these is still being written.
fn remove_unfinished_saves(turn: Turn) {
  claim before Turn.remove(_, name, _) { manifest.is_unfinished_save(name) }

  for name in turn.folder.list_names() {
    if manifest.is_unfinished_save(name) and turn.folder.has_regular_file(name) {
      turn.remove(name, durable: false)
    }
  }
}

// Moves the log's samples into a new block.
fn Writer.seal_log(edit self) {
  claim before Manifest.save(_, _) { io.Folder.save_with returned _ }

  if @manifest.log is none { return }

  sources = @manifest.only(@manifest.log_name())
  summary = @save_block(@manifest.new_numbers().sealed_block, sources)
  @commit(@manifest.after_seal(summary))
}

fn Writer.merge_blocks(edit self, merge: schedule.Merge) {
  claim before Manifest.save(_, _) { io.Folder.save_with returned _ }

  sources = Selection { blocks: @manifest.blocks[merge.from..merge.to] }
  summary = @save_block(@manifest.new_numbers().merged_block, sources)
  @commit(@manifest.after_merge(merge.from, merge.to, summary))
}

// Saves all the samples of these files as one block.
fn Writer.save_block(self, number: Size, sources: Selection) -> block.Summary {
  block.save(@turn, manifest.block_name(number), add => {
    _ = Snapshot.open(@turn.folder, sources, Query {}).scan(add)
  })
}

fn Writer.commit(edit self, take next: Manifest) {
  claim before io.Folder.remove(_, _, _) { Manifest.save returned _ }

  // What's removed has the name of a log or a block, and the saved manifest doesn't list it.
  claim before store.remove_file(_, name, _) {
    last Manifest.save(saved, _) returned _
      and manifest.is_data_file(name)
      and name != saved.log_name()
      and every listed in saved.blocks { name != manifest.block_name(listed.number) }
  }

  next.save(@turn)
  @manifest = next

  // A file that comes back after a power cut is removed by the next writer.
  for name in @unlisted_files() { store.remove_file(@turn, name, durable: false) }
}

fn Writer.unlisted_files(self) -> List<Text> {
  claim if succeeds {
    every name in result { manifest.is_data_file(name) and not @manifest.lists(name) }
  }

  @turn.folder.list_names()
    .filter(name => manifest.is_data_file(name) and not @manifest.lists(name))
}
