// The store's files have had three earlier formats. Each lacks the fields on its own line and on
// the lines below it, which are read as their defaults.
//
//   first     the checksums that tie a frame to what points to it: `frames.Place.checksum`, and the
//             log's `Header.runs_checksum` and `Extent.checksum`. They're none, and aren't compared
//   second    the list of discarded files, `Manifest.discarded`. It's empty
//   third     the count of the log's writes, `log.Extent.writes`. It's 0
//
// No file names its format, and one store can mix them. A block keeps its format until it's merged,
// and a log's records keep theirs until it's sealed. The log's extent has that of its last write.
import ./frames { Place }

// Whether a log's chunks have to be unpacked to tell that it's sound, or its checksums are enough.
pub table LogFormat | needs_unpacking: Bool {
  // Nothing ties some record's runs to its header, so they could be another log's.
  first             | true
  // These builds added to a log without checking it, so their checksums could cover damage.
  second_or_third   | true
  // The last write checked the whole log, and checksums lead from the manifest to every frame.
  current           | false
}

// `counted_writes` is from the log's extent, and `runs` has the place of each record's runs.
pub fn of_log(counted_writes: Size, runs: [Place]) -> LogFormat {
  if runs.any(place => place.checksum is none) { return :first }
  if counted_writes == 0 { :second_or_third } else { :current }
}
