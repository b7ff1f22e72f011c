type FewTimes = Int where -3 <= it <= 3

test "the last value written for each time is kept" (written: List<(FewTimes, Int)>) {
  var expected = List<Sample>()
  for time in -3..=3 {
    if written.last_where(pair => pair.0 == time) is some(pair) {
      expected.push(Sample { time, value: pair.1 })
    }
  }

  expect settle(written.map(((time, value)) => Sample { time, value })) == expected
}

test "spans that share only an end overlap" {
  span = Span { first: 10, last: 20 }
  expect span.overlaps(Span { first: 20, last: 30 }) and span.overlaps(Span { first: 0, last: 10 })
  expect not span.overlaps(Span { first: 21, last: 30 })
  expect not span.overlaps(Span { first: 0, last: 9 })
  expect span.joined(Span { first: 30, last: 40 }) == Span { first: 10, last: 40 }
}
