// A store is a folder with a manifest and a log.
import io
import ./batch { Series }
import ./conditions { Query }
import ./labels { Labels }
import ./log
import ./manifest { Manifest }
import ./samples { Sample }
import ./scanning

pub type NotAStore = no_manifest | stray_files

// One run's turn at changing a store. Other writers wait until it's dropped, but queries don't.
pub type Writer { folder: Path, lock: io.Lock, manifest: Manifest }

// Makes an empty store if there's none in the folder.
pub fn open_or_create(folder: Path) -> Writer {
  io.make_folders(folder)
  lock = io.lock("{folder}/")
  if manifest.load(folder) is some(found) { return Writer { folder, lock, manifest: found } }

  // A store gets its manifest before any other file. So these are someone else's, or their
  // manifest has been lost, and a new store would write over them.
  if io.list_names(folder).any(name => manifest.is_data_file(name)) { fail NotAStore.stray_files }

  var writer = Writer { folder, lock, manifest: Manifest {} }
  writer.commit(Manifest {})
  writer
}

// The samples are durable when this returns.
pub fn Writer.write(edit self, written: [Series]) {
  extent = log.append("{@folder}/{@manifest.log_name()}", @manifest.log, written)
  @commit(Manifest { ..@manifest, log: extent })
}

fn Writer.commit(edit self, take next: Manifest) {
  next.save(@folder)
  @manifest = next
}

// Calls `visit` as `scanning.scan` does, and returns how many chunks were opened.
pub fn query<E>(folder: Path, query: Query, visit: fn(Labels, [Sample]) fails E) -> Int {
  current = manifest.load(folder) else fail NotAStore.no_manifest
  extent = current.log else return 0
  file = io.open("{folder}/{current.log_name()}")
  scanning.scan(log.select(file, extent, query), query.span, visit)
}
