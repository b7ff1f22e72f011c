import ./labels

table Series | text: Str {
  a1         | "a=1"
  a12        | "a=12"
  a1_b1      | "a=1,b=1"
  a2_b1      | "a=2,b=1"
  b2         | "b=2"
}

test "the index agrees with testing each series" (chosen: List<Series>) {
  all = chosen.map(series => labels.parse(series.text))
  var index = Index {}
  for at, series in all { index.add(at, series) }

  for name in ["a", "b", "c"] {
    for operator in conditions.Operator.all {
      for operand in ["", "1", "1*", "?"] {
        condition = Condition { name, operator, operand }
        postings = index.by_name.get(name) else Postings {}
        expect postings.meeting([condition], List.filled(all.size, true))
          == all.map(series => condition.accepts(series.value_of(name)))
      }
    }
  }
}

table Asked   | text: Str {
  a_is_1      | "a=1"
  a_not_12    | "a!=12"
  a_not_2     | "a!=2"
  a_like_1    | "a~1*"
  a_anything  | "a~*"
  has_a       | "a!="
  b_not_2     | "b!=2"
  b_not_short | "b!~?"
  no_c        | "c="
}

// The padding selects everything, and makes the rest share a round.
test "the index agrees with testing each series, for conditions in any number and order" (
  asked: List<Asked>,
  padding: u8,
) {
  all = Series.all.map(series => labels.parse(series.text))
  var index = Index {}
  for at, series in all { index.add(at, series) }

  padded = List.filled(padding, Asked.no_c) + asked
  query = Query { conditions: padded.filter_map(each => conditions.parse(each.text)) }
  expect select(query, index.by_name, all.size) == all.map(series => query.selects(series))
}

test "a posting for a series that isn't there is refused" {
  postings = Postings { by_value: Map.of_pairs([("1", [2])]) }
  expect postings.meeting([try conditions.parse("a=1")], [true, true]) is none
}

test "a query is refused if any of its postings names a series that isn't there" {
  var by_name = Map<Text, Postings>()
  by_name["b"] = Postings { by_value: Map.of_pairs([("1", [2])]) }
  query = Query { conditions: [try conditions.parse("a=1"), try conditions.parse("b=1")] }
  expect select(query, by_name, 2) is none
  expect select(query, by_name, 3) == [false, false, false]
}
