// Samples, and the spans of time that they fall in.

// `time` is in milliseconds since 1970. Any Int is a valid time or value.
pub data Sample { time: Int, value: Int }

// The times from `first` to `last`, including both.
pub data Span { first: Int, last: Int } where first <= last

pub const all_time = Span { first: Int.min_value(), last: Int.max_value() }

pub spec fn Span.covers(self, time: Int) -> Bool { @first <= time and time <= @last }

pub spec fn Span.encloses(self, inner: Span) -> Bool {
  @first <= inner.first and inner.last <= @last
}

// A query that skips a span misses no time in any span that it encloses.
pub proof fn skipping_is_safe(skipped: Span, inner: Span, asked: Span, time: Int) {
  require skipped.encloses(inner), inner.covers(time)

  claim if not skipped.overlaps(asked) { not asked.has(time) }
}

pub fn Span.has(self, time: Int) -> Bool {
  claim result == @covers(time)

  @first <= time <= @last
}

pub fn Span.overlaps(self, other: Span) -> Bool {
  // What a query skips has no time in its range, and what it opens could have one.
  claim result == any time: Int { @covers(time) and other.covers(time) }

  // If they share any time, they share the later of their starts.
  prove if @first <= other.last and other.first <= @last {
    @covers(max(@first, other.first)) and other.covers(max(@first, other.first))
  }

  @first <= other.last and other.first <= @last
}

// Returns the shortest span that covers this one and, if there is one, the other.
pub fn Span.joined(self, other: Span?) -> Span {
  claim result.encloses(self)
  claim if other is some(span) { result.encloses(span) }
  claim result.first == @first or result.first == other?.first
  claim result.last == @last or result.last == other?.last

  span = other else return self
  Span { first: min(@first, span.first), last: max(@last, span.last) }
}

// Returns the shortest span that covers the samples, whatever order they're in.
pub fn Span.around(samples: [Sample]) -> Span {
  require not samples.is_empty()

  claim every sample in samples { result.covers(sample.time) }
  claim any sample in samples { sample.time == result.first }
  claim any sample in samples { sample.time == result.last }

  var first = samples[0].time, last = samples[0].time
  for sample in samples {
    first = min(first, sample.time)
    last = max(last, sample.time)
  }

  Span { first, last }
}

// Takes a series' samples in the order that they were written. Returns them in order of time, with
// only the last one that was written for each time.
pub fn settle(take written: List<Sample>) -> List<Sample> {
  claim result.strictly_sorted((a, b) => a.time < b.time)
  claim every sample in old written {
    any kept in result { kept.time == sample.time }
  }

  claim every kept in result {
    (old written).last_where(sample => sample.time == kept.time) == kept
  }

  if is_ascending(written) { return written }

  written.sort_by_int(sample => sample.time)  // It's stable, so ties stay in the order written.
  var settled = List<Sample>()
  for at, sample in written {
    invariant every done in 0..at {
      (at < written.size and written[done].time == written[at].time)
        or any kept in settled { kept.time == written[done].time }
    }

    if at + 1 == written.size or written[at + 1].time != sample.time { settled.push(sample) }
  }

  settled
}

fn is_ascending(samples: [Sample]) -> Bool {
  for at in 1..samples.size {
    if samples[at - 1].time >= samples[at].time { return false }
  }

  true
}
