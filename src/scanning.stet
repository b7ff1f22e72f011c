// Turns chunks back into each series' samples, in order of time.
import ./batch { Series }
import ./labels { Labels }
import ./samples { Sample, Span }

// Calls `visit` with the samples in `span`, in order of labels and then of time. A long series
// comes in several calls. Returns how many chunks were opened.
pub fn scan<E>(logged: [Series], span: Span, visit: fn(Labels, [Sample]) fails E) -> Int {
  var opened = 0
  for series in logged {
    for group in overlapping_groups(series.chunks.map(chunk => chunk.span)) {
      var written = List<Sample>()
      for at in group {
        written.append(series.chunks[at].unpack() else panic("a chunk was logged incomplete"))
      }

      opened += group.size
      written.retain(sample => span.has(sample.time))
      if not written.is_empty() { visit(series.labels, samples.settle(written)) }
    }
  }

  opened
}

// Groups the spans' positions, so that each group ends before the next begins. Only the chunks of
// one group have to be in memory together, and unless samples came late, that's a single chunk.
// Each group's positions are ascending, which keeps its chunks in the order that they were written.
fn overlapping_groups(spans: [Span]) -> List<List<Int>> {
  var by_start = List.filled_by(spans.size, at => Int(at))
  by_start.sort_by_int(at => spans[at].first)

  var groups = List<List<Int>>(), end = Int.min_value()
  for at in by_start {
    if groups.is_empty() or spans[at].first > end { groups.push([]) }
    groups[groups.size - 1].push(at)
    end = max(end, spans[at].last)
  }

  for edit group in groups { group.sort() }
  groups
}

test "spans are grouped if they overlap, even by way of another" {
  spans = [(7, 9), (0, 1), (2, 7), (3, 3), (9, 9), (10, 11)]
  expect overlapping_groups(spans.map(((first, last)) => Span { first, last }))
    == [[1], [0, 2, 3, 4], [5]]
}
