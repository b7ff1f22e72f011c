import ./labels

table Series | text: Str {
  a1         | "a=1"
  a12        | "a=12"
  a1_b1      | "a=1,b=1"
  a2_b1      | "a=2,b=1"
  b2         | "b=2"
}

test "the index agrees with testing each series" (chosen: List<Series>) {
  all = chosen.map(series => labels.parse(series.text))
  var index = Index {}
  for at, series in all { index.add(at, series) }

  for name in ["a", "b", "c"] {
    for operator in conditions.Operator.all {
      for operand in ["", "1", "1*", "?"] {
        condition = Condition { name, operator, operand }
        postings = index.by_name.get(name) else Postings {}
        expect postings.meeting(condition, all.size)
          == all.map(series => condition.accepts(series.value_of(name)))
      }
    }
  }
}

test "a posting for a series that isn't there is refused" {
  postings = Postings { by_value: Map.of_pairs([("1", [2])]) }
  expect postings.meeting(try conditions.parse("a=1"), 2) is none
}

test "a query is refused if any of its postings names a series that isn't there" {
  var by_name = Map<Text, Postings>()
  by_name["b"] = Postings { by_value: Map.of_pairs([("1", [2])]) }
  query = Query { conditions: [try conditions.parse("a=1"), try conditions.parse("b=1")] }
  expect select(query, by_name, 2) is none
  expect select(query, by_name, 3) == [false, false, false]
}
