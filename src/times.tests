test "a moment is the same time in every unit, before 1970 too" {
  (zeros, unit) = each(("", Unit.s), ("000", Unit.ms), ("000000", Unit.us), ("000000000", Unit.ns))
  expect parse("1700000000{zeros}", unit) == 1_700_000_000_000
  expect parse("-2{zeros}", unit) == -2000
  expect parse("+02{zeros}", unit) == 2000
  expect parse("0", unit) == 0
}

test "a time between two milliseconds is refused, and isn't rounded" {
  sign = each("", "-")
  for count in [1, 500, 999, 1001, 1_700_000_000_000_001] {
    expect parse("{sign}{count}", :us) fails Mistake.too_fine
    expect parse("{sign}{count}", :ns) fails Mistake.too_fine
    expect parse("{sign}{count}000", :ns) fails Mistake.too_fine
  }
}

test "every unit reaches the ends of the store's times, and no further" {
  for (unit, inside, ms, outside) in [
    (Unit.s, "9223372036854775", 9_223_372_036_854_775_000, "9223372036854776"),
    (Unit.s, "-9223372036854775", -9_223_372_036_854_775_000, "-9223372036854776"),
    (Unit.us, "9223372036854775807000", Int.max_value(), "9223372036854775808000"),
    (Unit.us, "-9223372036854775808000", Int.min_value(), "-9223372036854775809000"),
    (Unit.ns, "9223372036854775807000000", Int.max_value(), "9223372036854775808000000"),
    (Unit.ns, "-9223372036854775808000000", Int.min_value(), "-9223372036854775809000000"),
  ] {
    expect parse(inside, unit) == ms
    expect parse(outside, unit) fails Mistake.too_far
  }
}

test "a huge time is refused, and isn't wrapped" {
  text = each("{i128.max_value()}", "{i128.min_value()}", "1" + "0".repeat(100))
  expect parse(text, each(Unit.s, Unit.us, Unit.ns)) fails Mistake.too_far
  expect parse(text, :ms) fails Mistake.bad_ms
}

test "a time is a whole number in every unit" {
  text = each("1.5", "1000000.0", "1e9", "1_000_000", "5s", "-", "")
  expect parse(text, each(Unit.s, Unit.us, Unit.ns)) fails Mistake.not_whole
  expect parse(text, :ms) fails Mistake.bad_ms
}
