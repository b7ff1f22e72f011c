// Gives up on a block or the log that's damaged or missing, so that the rest of the store works.
import io
import ./folders { Folder }
import ./frames
import ./manifest { Manifest, Selection }
import ./reading { read_in_full }
import ./samples { Span }
import ./store

pub type NotDiscarded = unlisted | sound

// Forgets and removes a file that's missing or damaged, and returns the span that it had. It isn't
// a Writer's job, since a Writer also removes an interrupted run's leftovers, which may be sound.
pub fn discard(path: Path, name: Str) -> Span {
  // It changes nothing until it has found that file damaged, and it removes no other.
  claim before Manifest.save(saved, _) {
    last store.read_manifest(_) returned listed
      and last is_damaged(_, checked) returned true
      and checked == listed.only(name)
      and saved == listed.without(name)
  }

  claim before store.remove_file(_, removed, _) { removed == name and Manifest.save returned _ }
  claim never uses files except [
    files.read,
    folders.wait_for_turn,
    Manifest.save,
    store.remove_file,
  ]

  (turn, listed) = store.find_in_turn(path)
  span = listed.span_of(name) else fail NotDiscarded.unlisted
  if not is_damaged(turn.folder, listed.only(name)) { fail NotDiscarded.sound }

  listed.without(name).save(turn)
  store.remove_file(turn, name, durable: true)
  span
}

// Whether any of these files is missing or damaged. Fails if that can't be told.
fn is_damaged(folder: Folder, files: Selection) -> Bool {
  claim if succeeds {
    result
      == (read_in_full failed frames.Damaged(_)
        or read_in_full failed io.Error { reason: :missing, .. })
  }

  read_in_full(folder, files) catch e {
    if e is frames.Damaged(_) | io.Error { reason: :missing, .. } { return true }
    fail e
  }

  false
}
