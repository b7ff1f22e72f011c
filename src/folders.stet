// A command opens its store's folder once, and reaches every file through that. So it stays in one
// store, even if the folder is moved or a link to it is repointed.
import file_details
import io

pub type Folder { path: Path, handle: io.Folder }

pub fn open_to_read(path: Path) -> Folder { Folder { path, handle: io.Folder.open_to_read(path) } }

pub fn Folder.list_names(self) -> List<Text> { @handle.list_names() }

pub fn Folder.has_regular_file(self, name: Str) -> Bool { @handle.stat(name)?.kind == :file }

// Opens a file to read. It may be a link to somewhere else below the folder.
pub fn Folder.open(self, name: Str) -> io.File {
  @handle.open(name) catch io.Error { reason: :link, .. } { @follow_link(name) }
}

// Only a path can follow a link, so what it finds counts only if it still leads to this folder.
fn Folder.follow_link(self, name: Str) -> io.File {
  file = io.open("{@path}/{name}") catch e {
    fail if @is_in_place() { e } else { @handle.error(name, :changed) }
  }

  if not @is_in_place() { fail @handle.error(name, :changed) }
  file
}

fn Folder.is_in_place(self) -> Bool {
  found = file_details.metadata(@path, follow: true) else return false
  found.is_same_file(file_details.metadata_of(@handle))
}

// One run's turn at changing the files in a folder. Other writers wait until it's dropped, but
// queries don't. No change follows a link, since that could lead to another store's file.
pub type Turn { pub readonly folder: Folder, lock: io.Lock }

pub fn wait_for_turn(path: Path) -> Turn {
  claim if succeeds {
    last io.Folder.lock(locked, _, is_shared) returned _
      and identical(locked, result.folder.handle)
      and not is_shared
  }

  handle = io.Folder.open_to_edit(path)
  lock = handle.lock()
  Turn { folder: Folder { path, handle }, lock }
}

pub fn Turn.save(self, name: Str, contents: [u8]) { @folder.handle.save(name, contents) }

pub fn Turn.save_with<E>(self, name: Str, fill: fn(fn([u8]) fails io.Error) fails E | io.Error) {
  @folder.handle.save_with(name, fill)
}

pub fn Turn.open_appender(self, name: Str) -> io.Appender { @folder.handle.open_appender(name) }

pub fn Turn.remove(self, name: Str, durable: Bool) { @folder.handle.remove(name, durable) }
