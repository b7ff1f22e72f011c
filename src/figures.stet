// Works out a group's figure for each bucket, without keeping its samples. Each sample brings an
// amount to its bucket, which keeps only how many there were and their sum, least or greatest.
import ./buckets { Buckets }
import ./samples { Sample }

pub type Kind = count | sum | min | max | mean | last | increase

// What a summary works out for each group.
pub data Measure { kind: Kind, buckets: Buckets }

// A sample's value, and the time of its bucket.
data Placed { bucket: Int, value: Int }

fn Measure.place(self, sample: Sample) -> Placed {
  Placed { bucket: @buckets.time_of(sample.time), value: sample.value }
}

// `previous` is the sample before this one in its series, if that's in the summary too.
fn Kind.amount(self, previous: Placed?, sample: Placed) -> i128 {
  // A counter that restarts never takes away from an increase.
  claim if self is :increase and sample.value >= 0 { result >= 0 }

  value = i128(sample.value)
  match self {
    :count => 1
    :sum | :min | :max | :mean => value
    :last => {
      // A later value in the same bucket takes the place of the one before it.
      earlier = previous else return value
      if earlier.bucket == sample.bucket { value - earlier.value } else { value }
    }
    :increase => {
      earlier = previous else return 0
      has_restarted = sample.value < earlier.value
      if has_restarted { value } else { value - earlier.value }
    }
  }
}

// The amounts that a run of one series brings to the bucket at `time`.
pub spec fn Measure.amounts(self, previous: Sample?, run: [Sample], time: Int) -> [i128] {
  // There's one for each of the bucket's samples, and none for any other.
  claim result.size == run.count(sample => @buckets.time_of(sample.time) == time)
  claim if @kind is :count { result.sum() == result.size }
  claim if @kind is :sum | :min | :max | :mean {
    result == run
      .filter(sample => @buckets.time_of(sample.time) == time)
      .map(sample => i128(sample.value))
  }

  sample = run.last() else return []
  rest = run[..run.size - 1]
  earlier = (rest.last() else previous).map(other => @place(other))
  if @place(sample).bucket != time { return @amounts(previous, rest, time) }

  @amounts(previous, rest, time) + [@kind.amount(earlier, @place(sample))]
}

// Whether `total` is the exact sum of the amounts, or the least or greatest if that's the kind.
spec fn is_total(kind: Kind, amounts: [i128], total: i128) -> Bool {
  match kind {
    :min => amounts.has(total) and every amount in amounts { total <= amount }
    :max => amounts.has(total) and every amount in amounts { total >= amount }
    :count | :sum | :mean | :last | :increase => total == amounts.sum()
  }
}

// Whether `mean` is the nearest whole number to `sum / count`, with halves going away from zero.
spec fn is_rounded(sum: Int, count: Int, mean: i128) -> Bool {
  excess = 2 * (mean * count - sum)
  if sum >= 0 { -count < excess <= count } else { -count <= excess < count }
}

spec fn is_figure(kind: Kind, amounts: [i128], figure: i128) -> Bool {
  if kind is :mean { return is_rounded(amounts.sum(), amounts.size, figure) }
  is_total(kind, amounts, figure)
}

// An amount is within 2^64 of 0, so the total has room for as many as an Int can count.
type Tally { count: Int = 0, total: i128 = 0, amounts: ProofOnly<List<i128>> = proof_only([]) }

spec fn Tally.is_exact(self, kind: Kind) -> Bool {
  @count > 0 and @count == @amounts.size and is_total(kind, @amounts, @total)
}

fn Tally.add(edit self, kind: Kind, amount: i128) {
  proved require @is_exact(kind) or (@count == 0 and @amounts.size == 0)

  claim @is_exact(kind) and @amounts == old @amounts + [amount]

  @total = match kind {
    _ if @count == 0 => amount
    :min => min(@total, amount)
    :max => max(@total, amount)
    :count | :sum | :mean | :last | :increase => @total + amount
  }

  @count += 1
  @amounts = proof_only(@amounts + [amount])
}

fn Tally.figure(self, kind: Kind) -> i128 {
  claim if @is_exact(kind) { is_figure(kind, @amounts, result) }

  if kind is not :mean { return @total }

  @total.div_round(@count, :half_up) else panic("a bucket has at least one sample")
}

// A group's buckets that have a sample.
pub type Timeline { pub readonly measure: Measure, by_time: Map<Int, Tally> = Map() }
  claim every _, tally in @by_time { tally.is_exact(@measure.kind) }

pub fn Timeline.new(measure: Measure) -> Timeline { Timeline { measure } }

// The amounts that have been brought to the bucket at `time`.
pub spec fn Timeline.amounts(self, time: Int) -> [i128] {
  if @by_time.get(time) is some(tally) { tally.amounts } else { [] }
}

// Adds samples of one series, in order of time. `previous` is the last of that series to be added.
pub fn Timeline.add(edit self, previous: Sample?, run: [Sample]) {
  claim every time: Int {
    @amounts(time) == (old self).amounts(time) + @measure.amounts(previous, run, time)
  }

  var earlier = previous.map(sample => @measure.place(sample))
  for done, sample in run {
    invariant earlier == (run[..done].last() else previous).map(other => @measure.place(other))
    invariant every _, tally in @by_time { tally.is_exact(@measure.kind) }
    invariant every time: Int {
      @amounts(time) == (old self).amounts(time) + @measure.amounts(previous, run[..done], time)
    }

    placed = @measure.place(sample)
    edit tally = @by_time.get_or_insert(placed.bucket, Tally {})
    tally.add(@measure.kind, @measure.kind.amount(earlier, placed))
    earlier = placed
  }
}

// Returns each bucket's time and figure, in order of time.
pub fn Timeline.figures(self) -> List<(Int, i128)> {
  claim result.strictly_sorted((a, b) => a.0 < b.0)
  claim every time: Int {
    (@amounts(time).size > 0) == any line in result { line.0 == time }
  }

  claim every line in result { is_figure(@measure.kind, @amounts(line.0), line.1) }

  var figures = @by_time.map((time, tally) => (time, tally.figure(@measure.kind)))
  figures.sort_by_int(((time, _)) => time)
  figures
}

// ## What a whole series brings to a bucket

// It doesn't matter where chunks, seals and merges cut a series into runs.
pub proof fn cuts_are_ignored(measure: Measure, early: [Sample], late: [Sample], time: Int) {
  claim measure.amounts(none, early + late, time)
    == measure.amounts(none, early, time) + measure.amounts(early.last(), late, time)

  if late.size > 0 {
    cuts_are_ignored(measure, early, late[..late.size - 1], time)
  }
}

pub proof fn last_is_latest(measure: Measure, series: [Sample], time: Int) {
  require measure.kind is :last, series.strictly_sorted((a, b) => a.time < b.time)

  claim measure.amounts(none, series, time).sum()
    == (series.last_where(sample => measure.buckets.time_of(sample.time) == time)?.value else 0)

  if series.size > 0 { last_is_latest(measure, series[..series.size - 1], time) }
}

pub proof fn increase_adds_rises(measure: Measure, series: [Sample], time: Int) {
  require measure.kind is :increase

  claim measure.amounts(none, series, time).sum() == range_list(0, series.size).sum(at => {
    if measure.buckets.time_of(series[at].time) == time { rise(series, at) } else { 0 }
  })

  if series.size > 0 {
    increase_adds_rises(measure, series[..series.size - 1], time)
  }
}

spec fn rise(series: [Sample], at: Int) -> Int {
  require 0 <= at < series.size

  if at == 0 { return 0 }

  difference = series[at].value - series[at - 1].value
  if difference >= 0 { difference } else { series[at].value }
}
