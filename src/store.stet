// A store is a folder with a manifest, a log and some blocks. This module finds the one at a path,
// and reading.stet, writing.stet and discarding.stet go on from there.
import io
import ./folders { Folder, Turn }
import ./manifest { Manifest }

pub type NotAStore = no_manifest | stray_files

// Opens the store's folder, and reads its manifest. It doesn't wait for writers.
pub fn find(path: Path) -> (Folder, Manifest) {
  folder = folders.open_to_read(path) catch io.Error { reason: :missing, .. } {
    fail NotAStore.no_manifest
  }

  listed = read_manifest(folder)
  (folder, listed)
}

// Reads the store's manifest once it's this run's turn, so that no other run can change it.
pub fn find_in_turn(path: Path) -> (Turn, Manifest) {
  turn = folders.wait_for_turn(path) catch io.Error { reason: :missing, .. } {
    fail NotAStore.no_manifest
  }

  listed = read_manifest(turn.folder)
  (turn, listed)
}

pub fn list(path: Path) -> Manifest { find(path).1 }

fn read_manifest(folder: Folder) -> Manifest {
  manifest.load(folder) else fail NotAStore.no_manifest
}

// Every log or block that's removed goes through here, so that claims can say when.
pub fn remove_file(turn: Turn, name: Str, durable: Bool) { turn.remove(name, durable) }
