// Puts the series that a query finds into groups, and prints each group's figures.
import ./figures { Measure, Timeline }
import ./labels { Labels }
import ./samples { Sample }

pub type Groups {
  measure: Measure,
  by: List<Text>?,  // The labels that a group's series agree on. If it's none, each is a group.
  timelines: Map<Labels, Timeline> = Map(),
  latest: (Labels, Sample)? = none,  // The last sample that was added, and its series.
}
  claim every _, timeline in @timelines { timeline.measure == @measure }

pub fn Groups.new(measure: Measure, take by: List<Text>?) -> Groups { Groups { measure, by } }

fn Groups.group_of(self, series: Labels) -> Labels {
  claim if @by is none { result == series }
  claim if @by is some(names) {
    every name: Text {
      result.value_of(name) == if names.has(name) { series.value_of(name) } else { "" }
    }
  }

  if @by is some(names) { series.only(names) } else { series }
}

// The amounts that make up a group's line for the bucket at `time`.
spec fn Groups.amounts(self, group: Labels, time: Int) -> [i128] {
  if @timelines.get(group) is some(timeline) { timeline.amounts(time) } else { [] }
}

// The samples have to come as a scan gives them: one series after another, each in order of time.
pub fn Groups.add(edit self, series: Labels, run: [Sample]) {
  // They count in their series' group and no other, and are never compared with another series'.
  spec earlier = if (old @latest)?.0 == series { (old @latest)?.1 } else { none }
  claim every group: Labels {
    every time: Int {
      added = if group == @group_of(series) { @measure.amounts(earlier, run, time) } else { [] }
      @amounts(group, time) == (old self).amounts(group, time) + added
    }
  }

  claim if run.last() is some(sample) { @latest == (series, sample) }

  last = run.last() else return
  previous = if @latest is some((labels, sample)) and labels == series { sample } else { none }
  @timelines.get_or_insert(@group_of(series), Timeline.new(@measure)).add(previous, run)
  @latest = (series, last)
}

// Calls `print` with each line, in order of labels and then of time.
pub fn Groups.each_line<E>(take self, print: fn([u8]) fails E) {
  var groups = (take @timelines).into_list()
  groups.sort_with((a, b) => a.0 < b.0)
  for (group, timeline) in groups {
    name = if group.sorted.is_empty() { "*" } else { group.text() }
    for (time, figure) in timeline.figures() { print("{name} {time} {figure}\n") }
  }
}
