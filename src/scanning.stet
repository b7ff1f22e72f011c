// Joins the chunks of several blocks and the log into each series' samples, in order of time.
// Queries, seals and merges all read through here, so they agree on which value counts.
import ./batch { Series }
import ./block { Cursor, StoredChunk }
import ./chunks { Chunk }
import ./frames
import ./labels { Labels }
import ./samples { Sample, Span }

// A chunk of the series that's being read. A stored one has the position of its block's cursor.
type Piece = stored(Int, StoredChunk) | logged(Chunk)

// `blocks` go from the oldest to the newest, and `logged` is in order of labels.
//
// Calls `visit` with the samples in `span`, in order of labels and then of time. A long series
// comes in several calls. Returns how many chunks were opened.
pub fn scan<E>(
  take blocks: List<Cursor>,
  take logged: List<Series>,
  span: Span,
  visit: fn(Labels, [Sample]) fails E,
) -> Int {
  var opened = 0
  logged.reverse()  // The next series is then the one to pop.
  while least_labels(blocks, logged) is some(labels) {
    pieces = take_pieces(labels, edit blocks, edit logged)
    for group in overlapping_groups(pieces.map(piece => piece.span())) {
      var written = List<Sample>()
      for at in group { written.append(pieces[at].open(blocks)) }
      opened += group.size

      written.retain(sample => span.has(sample.time))
      if not written.is_empty() { visit(labels, samples.settle(written)) }
    }
  }

  opened
}

// Returns the labels of the next series, which several of the sources may have.
fn least_labels(blocks: [Cursor], logged: [Series]) -> Labels? {
  var least: Labels? = logged.last()?.labels
  for cursor in blocks {
    entry = cursor.current else continue
    if least is some(labels) and labels <= entry.labels { continue }
    least = entry.labels
  }

  least
}

// Moves each source past a series, and returns its chunks in the order that they were written.
fn take_pieces(labels: Labels, edit blocks: [Cursor], edit logged: List<Series>) -> List<Piece> {
  var pieces = List<Piece>()
  for at, edit cursor in blocks {
    if cursor.current?.labels == labels and cursor.advance() is some(entry) {
      for chunk in entry.chunks { pieces.push(:stored(at, chunk)) }
    }
  }

  if logged.last()?.labels == labels and logged.pop() is some(series) {
    for chunk in take series.chunks { pieces.push(:logged(chunk)) }
  }

  pieces
}

fn Piece.span(self) -> Span {
  match self {
    :stored(_, chunk) => chunk.span
    :logged(chunk) => chunk.span
  }
}

fn Piece.open(self, blocks: [Cursor]) -> List<Sample> {
  match self {
    :stored(at, chunk) => blocks[at].open_chunk(chunk)
    :logged(chunk) => chunk.unpack() else fail frames.Damaged { file: "the log" }
  }
}

// Groups the spans' positions, so that each group ends before the next begins. Only the chunks of
// one group have to be in memory together, and unless samples came late, that's a single chunk.
// Each group's positions are ascending, which keeps its chunks in the order that they were written.
fn overlapping_groups(spans: [Span]) -> List<List<Int>> {
  var by_start = List.filled_by(spans.size, at => Int(at))
  by_start.sort_by_int(at => spans[at].first)

  var groups = List<List<Int>>(), end = Int.min_value()
  for at in by_start {
    if groups.is_empty() or spans[at].first > end { groups.push([]) }
    groups[groups.size - 1].push(at)
    end = max(end, spans[at].last)
  }

  for edit group in groups { group.sort() }
  groups
}

test "spans are grouped if they overlap, even by way of another" {
  spans = [(7, 9), (0, 1), (2, 7), (3, 3), (9, 9), (10, 11)]
  expect overlapping_groups(spans.map(((first, last)) => Span { first, last }))
    == [[1], [0, 2, 3, 4], [5]]
}
