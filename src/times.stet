// Reads a line's time, in its sender's unit, as the milliseconds that the store keeps.

const nanoseconds_per_ms = 1_000_000

pub table Unit | nanoseconds: Int {
  s            | 1_000_000_000
  ms           | nanoseconds_per_ms
  us           | 1_000
  ns           | 1
}

pub table Mistake | message: Str {
  bad_ms          | "the time isn't a whole number that fits in 64 bits"
  not_whole       | "the time isn't a whole number"
  too_far         | "the time doesn't fit in 64 bits once it's in milliseconds"
  too_fine        | "the time isn't a whole number of milliseconds, so it can't be kept exactly"
}

// This doesn't use the table of units, so that a slip there can't hide.
spec fn is_same_moment(count: Int, unit: Unit, ms: Int) -> Bool {
  match unit {
    :s => count * 1000 == ms
    :ms => count == ms
    :us => count == ms * 1000
    :ns => count == ms * 1000 * 1000
  }
}

pub fn parse(text: Str, unit: Unit) -> Int {
  // Any time that the store can keep is read as that time, in whichever unit it's sent.
  claim every time in Int.min_value()..=Int.max_value() {
    if parsed_int(text) is some(sent) and is_same_moment(sent, unit, time) {
      succeeds and result == time
    }
  }

  // No time is rounded, wrapped or capped, so no sample lands on another moment.
  claim if parsed_int(text) is some(sent) and i128.min_value() <= sent <= i128.max_value() {
    if succeeds { is_same_moment(sent, unit, result) }
  }

  // The same for any text. It's only tested, since `i128.parse` doesn't claim what it refuses.
  tested claim if succeeds {
    parsed_int(text) is some(sent) and is_same_moment(sent, unit, result)
  }

  // Milliseconds have their own message, and don't pay for the wider arithmetic.
  if unit is :ms { return text.to_int() else fail Mistake.bad_ms }

  count = i128.parse(text) catch e {
    fail if e is :malformed { Mistake.not_whole } else { Mistake.too_far }
  }

  to_ms(count, unit)
}

// Nothing is rounded, since one moment's sample could then replace another's.
fn to_ms(count: i128, unit: Unit) -> Int {
  nanoseconds = count.checked_mul(unit.nanoseconds) else fail Mistake.too_far
  ms = nanoseconds / nanoseconds_per_ms
  if not Int.min_value() <= ms <= Int.max_value() { fail Mistake.too_far }
  if ms * nanoseconds_per_ms != nanoseconds { fail Mistake.too_fine }

  Int(ms)
}
