// Joins the chunks of several blocks and the log into each series' samples, in order of time.
// Queries, seals and merges all read through here, so they agree on which value counts.
part proofs/scanning

import ./batch { Series }
import ./block { Cursor, StoredChunk }
import ./chunks { Chunk }
import ./frames
import ./labels { Labels }
import ./samples { Sample, Span }

// A chunk of the series that's being read. A stored one has the position of its block's cursor.
type Piece = stored(Int, StoredChunk) | logged(Chunk)

// `blocks` go from the oldest to the newest, and `logged` is in order of labels.
//
// Calls `visit` with the samples in `span`, in order of labels and then of time. A long series
// comes in several calls. Returns how many chunks were opened.
pub fn scan<E>(
  take blocks: List<Cursor>,
  take logged: List<Series>,
  span: Span,
  visit: fn(Labels, [Sample]) fails E,
) -> Int {
  var opened = 0
  logged.reverse()  // The next series is then the one to pop.
  while least_labels(blocks, logged) is some(labels) {
    pieces = take_pieces(labels, edit blocks, edit logged)
    for group in overlapping_groups(pieces.map(piece => piece.span())) {
      var written = List<Sample>()
      for at in group { written.append(pieces[at].open(blocks)) }
      opened += group.size

      written.retain(sample => span.has(sample.time))
      if not written.is_empty() { visit(labels, samples.settle(written)) }
    }
  }

  opened
}

// Returns the labels of the next series, which several of the sources may have.
fn least_labels(blocks: [Cursor], logged: [Series]) -> Labels? {
  var least: Labels? = logged.last()?.labels
  for cursor in blocks {
    entry = cursor.current else continue
    if least is some(labels) and labels <= entry.labels { continue }
    least = entry.labels
  }

  least
}

// Moves each source past a series, and returns its chunks in the order that they were written.
fn take_pieces(labels: Labels, edit blocks: [Cursor], edit logged: List<Series>) -> List<Piece> {
  var pieces = List<Piece>()
  for at, edit cursor in blocks {
    if cursor.current?.labels == labels and cursor.advance() is some(entry) {
      for chunk in entry.chunks { pieces.push(:stored(at, chunk)) }
    }
  }

  if logged.last()?.labels == labels and logged.pop() is some(series) {
    for chunk in take series.chunks { pieces.push(:logged(chunk)) }
  }

  pieces
}

fn Piece.span(self) -> Span {
  match self {
    :stored(_, chunk) => chunk.span
    :logged(chunk) => chunk.span
  }
}

fn Piece.open(self, blocks: [Cursor]) -> List<Sample> {
  match self {
    :stored(at, chunk) => blocks[at].open_chunk(chunk)
    :logged(chunk) => chunk.unpack() else fail frames.Damaged { file: "the log" }
  }
}

// Groups the spans' positions, so that each group ends before the next begins. Only the chunks of
// one group have to be in memory together, and unless samples came late, that's a single chunk.
// Each group's positions are ascending, which keeps its chunks in the order that they were written.
fn overlapping_groups(spans: [Span]) -> List<List<Int>> {
  // Each position is in exactly one group, once.
  claim is_permutation(result.flat_map(group => group), range_list(0, spans.size))
  claim are_positions(result, spans.size) and are_apart(result, spans)
  claim every group in result { not group.is_empty() and group.is_sorted() }

  var by_start = List.filled_by(spans.size, at => Int(at))
  by_start.sort_by_int(at => spans[at].first)

  var groups = List<List<Int>>(), end = Int.min_value()
  for done, at in by_start {
    invariant groups.flat_map(group => group) == by_start[..done]
    invariant every group in groups { not group.is_empty() }
    invariant are_positions(groups, spans.size)
    invariant every group in groups {
      every member in group { spans[member].last <= end }
    }

    invariant every earlier in 0..groups.size - 1 {
      every member in groups[earlier] {
        every next in done..by_start.size { spans[member].last < spans[by_start[next]].first }
      }
    }

    invariant are_apart(groups, spans)

    if groups.is_empty() or spans[at].first > end { groups.push([]) }
    groups[groups.size - 1].push(at)
    end = max(end, spans[at].last)
  }

  spec unsorted = groups
  for done, edit group in groups {
    invariant groups.size == unsorted.size
    invariant every at in 0..groups.size { is_permutation(groups[at], unsorted[at]) }
    invariant every at in 0..done { groups[at].is_sorted() }

    group.sort()
  }

  proof reordering_keeps_members(groups, unsorted)
  groups
}

spec fn are_positions(groups: [List<Int>], count: Int) -> Bool {
  every group in groups {
    every at in group { 0 <= at < count }
  }
}

// Whether each span of a group ends before every span of a later group begins.
spec fn are_apart(groups: [List<Int>], spans: [Span]) -> Bool {
  require are_positions(groups, spans.size)

  every later in 0..groups.size {
    every earlier in 0..later {
      every a in groups[earlier] {
        every b in groups[later] { spans[a].last < spans[b].first }
      }
    }
  }
}

test "spans are grouped if they overlap, even by way of another" {
  spans = [(7, 9), (0, 1), (2, 7), (3, 3), (9, 9), (10, 11)]
  expect overlapping_groups(spans.map(((first, last)) => Span { first, last }))
    == [[1], [0, 2, 3, 4], [5]]
}
