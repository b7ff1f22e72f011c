import ./samples { Span }

fn is_due(first: Int, last: Int, size: Size = 100) -> Bool {
  is_seal_due(log.Extent { size, span: Span { first, last } })
}

test "the log is sealed once it spans two hours, or has 32 MiB" {
  expect not is_due(-1, 7_199_998) and is_due(-1, 7_199_999)
  expect not is_due(0, 0, 33_554_431) and is_due(0, 0, 33_554_432)
  expect is_due(Int.min_value(), Int.max_value())
}
