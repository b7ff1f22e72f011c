// How a summary cuts time into buckets. A bucket is known by the time that's printed for it.

pub type Step = Int where it > 0, "has to be positive"

pub type Buckets =
  | single(time: Int)
  | stepped(Step)  // They start at the multiples of the step.

// Returns the time of the bucket that has `time`.
pub fn Buckets.time_of(self, time: Int) -> Int {
  claim if self is :single(only) { result == only }
  claim if self is :stepped(step) { result == max(time.floor_div(step) * step, Int.min_value()) }

  match self {
    :single(only) => only
    // A start below the least Int is printed as that Int, which is then no other bucket's time.
    :stepped(step) => time.saturating_sub(time.floor_mod(step))
  }
}

// Two buckets never get the same time, even at the least one, and their times are in order.
pub proof fn times_are_distinct(step: Step, early: Int, late: Int) {
  require Int.min_value() <= early <= late <= Int.max_value()

  claim Buckets.stepped(step).time_of(early) <= Buckets.stepped(step).time_of(late)
  claim (Buckets.stepped(step).time_of(early) == Buckets.stepped(step).time_of(late))
    == (early.floor_div(step) == late.floor_div(step))
}
