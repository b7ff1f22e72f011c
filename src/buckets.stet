// How a summary cuts time into buckets. A bucket is known by the time that's printed for it.

pub type Step = Int where it > 0, "has to be positive"

pub type Buckets =
  | single(time: Int)
  | stepped(Step)  // They start at the multiples of the step.

// Returns the time of the bucket that has `time`.
pub fn Buckets.time_of(self, time: Int) -> Int {
  match self {
    :single(only) => only
    // A start below the least Int is printed as that Int, which is then no other bucket's time.
    :stepped(step) => time.saturating_sub(time.floor_mod(step))
  }
}
