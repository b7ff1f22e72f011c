// The manifest says which files make up a store. Saving it is the only step that changes what a
// query sees, so a change that stops anywhere before that has changed nothing.
import bytes { Bytes }
import file_trees
import io
import ./block
import ./folders { Folder, Turn }
import ./frames
import ./log
import ./samples { Span }

const file_name = "manifest"

// A sealed block has level 0, and a merged one is a level above those that it was made from.
pub data Block { number: Size, level: Size, summary: block.Summary }

// Only this module can make one, so each that's saved comes from one of the changes below.
pub type Manifest {
  // They go from the oldest to the newest, whose values win.
  pub readonly blocks: List<Block> = [],
  next_number: Size = 2,
  log_number: Size = 1,
  pub readonly log: log.Extent? = none,  // It's none while the log is empty.
  discarded: List<Text> = [],            // One of these may still be in the folder after a crash.
}

Manifest is Bytes { is_saved = true }

pub fn Manifest.empty() -> Manifest { Manifest {} }

// ## Names and numbers

// The numbers for the files that the next change makes, and `next_number` once it's done.
pub data Numbers { sealed_block: Size, merged_block: Size, new_log: Size, next: Size }

// A change that makes any file uses up two numbers that no manifest has listed, so a name never
// changes its meaning. A seal and a merge give their blocks different ones, so that
// `find_unaccounted` can't take a finished seal for an interrupted merge.
pub fn Manifest.new_numbers(self) -> Numbers {
  (first, second) = (@next_number, @next_number + 1)
  Numbers { sealed_block: first, merged_block: second, new_log: second, next: second + 1 }
}

pub fn Manifest.log_name(self) -> Text { "{@log_number}.log" }

pub fn block_name(number: Int) -> Text { "{number}.block" }

// Whether the store could have made a file of this name, other than the manifest.
pub fn is_data_file(name: Str) -> Bool { number_of(name) is not none }

// Whether this is the hidden file that one of the store's saves writes, and then renames.
pub fn is_unfinished_save(name: Str) -> Bool {
  marked = name.strip_prefix(".")?.strip_suffix(".saving~") else return false
  (saved, _) = marked.cut_last('.')
  (saved == file_name or is_data_file(saved)) and file_trees.is_unfinished(name)
}

fn number_of(name: Str) -> Int? {
  (digits, some("log" | "block")) = name.cut('.') else return none
  number = try digits.parse_digits(10)
  if digits == "{number}" { number } else { none }  // The store writes no leading zeros.
}

// ## The listed files

pub fn Manifest.lists(self, name: Str) -> Bool {
  name == @log_name() or @blocks.any(listed => name == block_name(listed.number))
}

// Returns none unless `status` lists a file of this name, which it doesn't for an empty log.
pub fn Manifest.span_of(self, name: Str) -> Span? {
  if name == @log_name() { return @log?.span }
  @blocks.first_where(listed => name == block_name(listed.number))?.summary.span
}

// Some of a store's files, chosen to be read together. Unlike a Manifest, it can't be saved.
pub data Selection { blocks: List<Block> = [], log: SelectedLog? = none }

pub data SelectedLog { name: Text, extent: log.Extent }

pub fn Manifest.all_files(self) -> Selection { Selection { blocks: @blocks, log: @selected_log() } }

// Selects just the file of this name, so that it can be read by itself.
pub fn Manifest.only(self, name: Str) -> Selection {
  claim every listed in result.blocks { block_name(listed.number) == name }
  claim result.log is none or result.log?.name == name

  Selection {
    blocks: @blocks.filter(listed => name == block_name(listed.number)),
    log: if name == @log_name() { @selected_log() } else { none },
  }
}

fn Manifest.selected_log(self) -> SelectedLog? {
  SelectedLog { name: @log_name(), extent: try @log }
}

// ## Changes

pub fn Manifest.after_write(self, extent: log.Extent?) -> Manifest {
  Manifest { ..self, log: extent }
}

// Lists the log's samples as the newest block, beside an empty log.
pub fn Manifest.after_seal(self, summary: block.Summary) -> Manifest {
  sealed = Block { number: @new_numbers().sealed_block, level: 0, summary }
  Manifest { ..@with_new_log(), blocks: @blocks + [sealed] }
}

// Lists one block in place of those at the positions `from..to`.
pub fn Manifest.after_merge(self, from: Size, to: Size, summary: block.Summary) -> Manifest {
  numbers = @new_numbers()
  highest = @blocks[from..to].map(source => source.level).max() else panic("a merge has two blocks")
  merged = Block { number: numbers.merged_block, level: highest + 1, summary }
  Manifest { ..self, blocks: @blocks[..from] + [merged] + @blocks[to..], next_number: numbers.next }
}

// Lists every file but the one of this name, which is noted as discarded.
pub fn Manifest.without(self, name: Str) -> Manifest {
  // The other blocks keep their order, which decides whose value wins.
  claim result.blocks == @blocks.filter(listed => block_name(listed.number) != name)
  claim if name == @log_name() {
    result.log is none
  } else {
    result.log == @log and result.log_number == @log_number
  }

  var next = if name == @log_name() { @with_new_log() } else { self }
  next.blocks.retain(listed => name != block_name(listed.number))
  next.discarded.push(name)
  next
}

fn Manifest.with_new_log(self) -> Manifest {
  numbers = @new_numbers()
  Manifest { ..self, next_number: numbers.next, log_number: numbers.new_log, log: none }
}

// ## Loading and saving

// The folder has a log or a block that no interrupted command could have left beside this manifest.
pub data Unaccounted { file: Text }

// Finds a file among the folder's `names` that may have samples which the listed files don't.
fn Manifest.find_unaccounted(self, names: [Text]) -> Text? {
  numbers = @new_numbers()
  present = Set.of(names)
  has_log = present.has(@log_name())
  has_all_listed =
    (has_log or @log is none) and @blocks.all(listed => present.has(block_name(listed.number)))

  for name in names {
    number = number_of(name) else continue
    if @lists(name) or @discarded.has(name) { continue }

    // An interrupted command leaves the files that it replaced, or a block whose sources remain.
    is_leftover = number < @next_number
      or name == block_name(numbers.merged_block)
      or (name == block_name(numbers.sealed_block) and has_log)
    if not (is_leftover and has_all_listed) { return name }
  }

  none
}

// Returns none if the folder has no manifest. One that's older than the folder's blocks is refused,
// since a query would miss their samples and a writer would remove them.
pub fn load(folder: Folder) -> Manifest? {
  loop {
    found = try read(folder)
    file = found.find_unaccounted(folder.list_names()) else return found

    // A writer may have moved on since the manifest was read.
    if read(folder) == found { fail Unaccounted { file } }
  }
}

fn read(folder: Folder) -> Manifest? {
  file = folder.open(file_name) catch io.Error { reason: :missing, .. } { return none }
  frames.read_value<Manifest>(file, frames.Place { at: 0, size: file.size() })
}

pub fn Manifest.save(self, turn: Turn) { turn.save(file_name, frames.wrap(bytes.encode(self))) }
