// Works out a group's figure for each bucket, without keeping its samples. Each sample brings an
// amount to its bucket, which keeps only how many there were and their sum, least or greatest.
import ./buckets { Buckets }
import ./samples { Sample }

pub type Kind = count | sum | min | max | mean | last | increase

// What a summary works out for each group.
pub data Measure { kind: Kind, buckets: Buckets }

// A sample's value, and the time of its bucket.
data Placed { bucket: Int, value: Int }

fn Measure.place(self, sample: Sample) -> Placed {
  Placed { bucket: @buckets.time_of(sample.time), value: sample.value }
}

// `previous` is the sample before this one in its series, if that's in the summary too.
fn Kind.amount(self, previous: Placed?, sample: Placed) -> i128 {
  value = i128(sample.value)
  match self {
    :count => 1
    :sum | :min | :max | :mean => value
    :last => {
      // A later value in the same bucket takes the place of the one before it.
      earlier = previous else return value
      if earlier.bucket == sample.bucket { value - earlier.value } else { value }
    }
    :increase => {
      earlier = previous else return 0
      has_restarted = sample.value < earlier.value
      if has_restarted { value } else { value - earlier.value }
    }
  }
}

// An amount is within 2^64 of 0, so the total has room for as many as an Int can count.
type Tally { count: Int = 0, total: i128 = 0 }

fn Tally.add(edit self, kind: Kind, amount: i128) {
  @total = match kind {
    _ if @count == 0 => amount
    :min => min(@total, amount)
    :max => max(@total, amount)
    :count | :sum | :mean | :last | :increase => @total + amount
  }

  @count += 1
}

fn Tally.figure(self, kind: Kind) -> i128 {
  if kind is not :mean { return @total }

  @total.div_round(@count, :half_up) else panic("a bucket has at least one sample")
}

// A group's buckets that have a sample.
pub type Timeline { measure: Measure, by_time: Map<Int, Tally> = Map() }

pub fn Timeline.new(measure: Measure) -> Timeline { Timeline { measure } }

// Adds samples of one series, in order of time. `previous` is the last of that series to be added.
pub fn Timeline.add(edit self, previous: Sample?, run: [Sample]) {
  var earlier = previous.map(sample => @measure.place(sample))
  for sample in run {
    placed = @measure.place(sample)
    edit tally = @by_time.get_or_insert(placed.bucket, Tally {})
    tally.add(@measure.kind, @measure.kind.amount(earlier, placed))
    earlier = placed
  }
}

// Returns each bucket's time and figure, in order of time.
pub fn Timeline.figures(self) -> List<(Int, i128)> {
  var figures = @by_time.map((time, tally) => (time, tally.figure(@measure.kind)))
  figures.sort_by_int(((time, _)) => time)
  figures
}
