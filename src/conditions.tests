fn selects(conditions: [Str], series: Str) -> Bool {
  parsed = conditions.map(text => parse(text) else panic("not a condition: {text}"))
  Query { conditions: parsed }.selects(labels.parse(series))
}

test "each operator" {
  expect selects(["host=a"], "host=a") and not selects(["host=a"], "host=ab")
  expect selects(["host!=a"], "host=b") and not selects(["host!=a"], "host=a")
  expect selects(["host~web-*"], "host=web-12") and not selects(["host~web-?"], "host=web-12")
  expect selects(["host!~web-*"], "host=db-1") and not selects(["host!~web-*"], "host=web-1")
}

test "a series has to meet every condition" {
  expect selects([], "host=a")
  expect selects(["host=a", "region=eu"], "region=eu,host=a")
  expect not selects(["host=a", "region=us"], "region=eu,host=a")
}

test "a missing label counts as empty" {
  expect selects(["zone="], "host=a") and selects(["zone!=x"], "host=a")
  expect not selects(["zone!="], "host=a") and selects(["host!="], "host=a")
}

test "the operand is taken as it is" {
  expect selects(["rack=row 4, left"], `rack="row 4, left"`)
  expect selects(["sum==~1"], "sum==~1")
}

test "a condition needs a name and an operator" {
  for text in ["", "host", "=a", "1=a", "host<a", "host!a"] { expect parse(text) is none }
}
