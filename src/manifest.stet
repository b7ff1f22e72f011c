// The manifest says which files make up a store. Saving it is the only step that changes what a
// query sees, so a change that stops anywhere before that has changed nothing.
import bytes { Bytes }
import io
import ./block
import ./frames
import ./log

// A sealed block has level 0, and a merged one is a level above those that it was made from.
pub data Block { number: Size, level: Size, summary: block.Summary }

// Each new file gets a number that no manifest has listed, so a name never changes its meaning.
pub data Manifest {
  blocks: List<Block> = [],  // They go from the oldest to the newest, whose values win.
  next_number: Size = 2,
  log_number: Size = 1,
  log: log.Extent? = none,  // It's none while the log is empty.
}

Manifest is Bytes { is_saved = true }

pub fn Manifest.log_name(self) -> Text { "{@log_number}.log" }

pub fn block_name(number: Int) -> Text { "{number}.block" }

pub fn Manifest.lists(self, name: Str) -> Bool {
  name == @log_name() or @blocks.any(listed => name == block_name(listed.number))
}

// Whether the store could have made a file of this name, other than the manifest.
pub fn is_data_file(name: Str) -> Bool {
  (number, extension) = name.cut('.')
  number.to_u64() is not none and extension is some("log" | "block")
}

// Returns none if the folder has no manifest.
pub fn load(folder: Path) -> Manifest? {
  file = io.open("{folder}/manifest") catch io.Error { reason: :missing, .. } { return none }
  frames.read_value<Manifest>(file, frames.Place { at: 0, size: file.size() })
}

pub fn Manifest.save(self, folder: Path) {
  io.save("{folder}/manifest", frames.wrap(bytes.encode(self)))
}
