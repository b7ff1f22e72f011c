const least = Int.min_value()
const greatest = Int.max_value()

// Each series is a list of times and values, and the step is 10.
fn figures_of(kind: Kind, group: [List<(Int, Int)>]) -> List<(Int, i128)> {
  var timeline = Timeline.new(Measure { kind, buckets: :stepped(10) })
  for series in group {
    timeline.add(none, series.map(((time, value)) => Sample { time, value }))
  }

  timeline.figures()
}

// The values are one series', in one bucket.
fn figure_of(kind: Kind, values: [Int]) -> Text {
  figures_of(kind, [List.filled_by(values.size, at => (Int(at), values[at]))])[0].1.text()
}

test "each kind has a figure for just the buckets with a sample, in order of time" {
  (kind, early, late) = each(
    (Kind.count, 2, 3),
    (:sum, 12, 18),
    (:min, 5, 3),
    (:max, 7, 9),
    (:mean, 6, 6),
    (:last, 7, 9),
    (:increase, 2, 9),
  )
  expect figures_of(kind, [[(30, 9), (39, 3)], [(0, 5), (9, 7), (31, 6)]])
    == [(0, i128(early)), (30, i128(late))]
}

test "a counter is compared across empty buckets, and only a lower value is a restart" {
  expect figures_of(:increase, [[(0, 100), (50, 160), (60, 160), (70, 30), (80, -5), (90, -3)]])
    == [(0, 0), (50, 60), (60, 0), (70, 30), (80, -5), (90, 2)]
}

test "the greatest of negative values is negative" { expect figure_of(:max, [-3, -2, -4]) == "-2" }

test "a mean is rounded to the nearest, with halves away from zero" {
  expect figure_of(:mean, [2, 3]) == "3" and figure_of(:mean, [-2, -3]) == "-3"
  expect figure_of(:mean, [0, 0, 1]) == "0" and figure_of(:mean, [0, 0, -1]) == "0"
  expect figure_of(:mean, [0, 1, 1]) == "1" and figure_of(:mean, [0, -1, -1]) == "-1"
  expect figure_of(:mean, [greatest, greatest - 1]) == "{greatest}"
  expect figure_of(:mean, [least, least + 1]) == "{least}"
}

test "figures go beyond 64 bits" {
  expect figure_of(:sum, [least, least, least]) == "-27670116110564327424"
  expect figure_of(:increase, [least, greatest, 0, greatest]) == "27670116110564327422"
  expect figure_of(:last, [least, greatest, least]) == "{least}"
  expect figures_of(:last, [[(0, greatest)], [(0, greatest)]])[0].1.text() == "18446744073709551614"
}
