// Helpers that look at the simulated machine's files, put them back and damage them.
import io
import server/scenarios { main_host, remove_file, write_file }

// Returns the contents of each file by its path, such as db/manifest.
pub fn all_files() -> Map<Text, List<u8>> { main_host().edit_disk(disk => copy disk.files) }

// Returns the contents of each file below the folder, by its path from there.
pub fn files_in(folder: Str) -> Map<Text, List<u8>> {
  var found = Map<Text, List<u8>>()
  for path, contents in all_files() {
    if path.strip_prefix("{folder}/") is some(name) { found[name] = contents }
  }

  found
}

// Leaves the folder with just these files.
pub fn put_files(folder: Str, files: Map<Text, List<u8>>) {
  for name, _ in files_in(folder) { remove_file("{folder}/{name}") }
  for name, contents in files { write_file("{folder}/{name}", contents) }
}

pub fn remove_everything() {
  main_host().run_function(() => {
    names = io.list_names(".") catch e { panic("{e}") }
    for name in names {
      io.remove_tree("./{name}") catch e { panic("{e}") }
    }
  })
}

// The bit that's flipped, and the size that's left by a cut, wrap around at the file's end.
pub type Harm = unharmed | flipped(u16) | cut(u16) | removed

pub fn Harm.apply(self, path: Str) {
  var contents = copy all_files()[path]
  match self {
    :unharmed => return
    :flipped(bit) => contents[Int(bit / 8) % contents.size] ^= u8(1) << (bit % 8)
    :cut(size) => contents.truncate(Int(size) % contents.size)
    :removed => return remove_file(path)
  }

  write_file(path, contents)
}

// Calls `check` twice for each byte of the file: with a bit of it flipped, and with the file cut
// off before it. The other files are put back each time, so `check` may change them.
pub fn at_each_damaged_byte(path: Str, check: fn()) {
  files = all_files()
  for at in 0..files[path].size {
    for harm in [Harm.flipped(u16(8 * at + at % 8)), :cut(u16(at))] {
      main_host().edit_disk(disk => disk.files = files)
      harm.apply(path)
      check()
    }
  }
}
