// A block's label index, which says which of the block's series have each label. A series is known
// by its position in the block, so each block numbers only the series that it has.
import bytes { Bytes }
import ./conditions { Condition, Query }
import ./labels { Labels }

// For one label name: each value that it has, and the series that have that value.
pub data Postings { by_value: Map<Text, List<Size>> = Map() }

pub Postings is Bytes { is_saved = true }

// Those of a label that no series has.
const no_postings = Postings {}

// Whether these are exactly the postings of the label `name`, for a block of the series in `all`.
pub spec fn Postings.are_exact_for(self, name: Str, all: [Labels]) -> Bool {
  are_true = every value, members in @by_value {
    every at in members { at < all.size and all[at].value_of(name) == value }
  }

  are_true and every at, series in all {
    series.value_of(name).is_empty() or @has_member(series.value_of(name), at)
  }
}

// Whether the series at this position is listed as having the value.
spec fn Postings.has_member(self, value: Str, series: Int) -> Bool {
  @by_value.get(value) is some(members) and any member in members { member == series }
}

// `added` has the labels of each series so far. Only proofs see it.
pub type Index {
  pub readonly by_name: Map<Text, Postings> = Map(),
  pub readonly added: ProofOnly<List<Labels>> = proof_only([]),
}
  claim every name: Text {
    (@by_name.get(name) else Postings {}).are_exact_for(name, @added)
  }

pub fn Index.new() -> Index { Index {} }

pub fn Index.add(edit self, series: Size, labels: Labels) {
  proved require series == @added.size

  claim @added == old @added + [labels]

  spec before = @added
  for done, label in labels.sorted {
    invariant every name: Text {
      is_done = any at in 0..done { labels.sorted[at].name == name }
      (@by_name.get(name) else Postings {}).are_exact_for(
        name,
        if is_done { before + [labels] } else { before },
      )
    }

    edit postings = @by_name.get_or_insert(label.name, Postings {})
    postings.by_value.get_or_insert(label.value, []).push(series)
  }

  @added = proof_only(@added + [labels])
}

// A block's index selects exactly the series that the log would, by testing each one.
pub proof fn selects_like_the_log(index: Index, query: Query) {
  require index.added.size <= 1 << 48

  claim select(query, index.by_name, index.added.size) is some(is_selected)
    and is_selected.size == index.added.size
    and every at, series in index.added { is_selected[at] == query.selects(series) }
}

// Says whether the query selects each of `count` series. `by_name` only needs the names that the
// query mentions. Returns none if the postings name a series that isn't there.
pub fn select(query: Query, by_name: Map<Text, Postings>, count: Size) -> List<Bool>? {
  claim if result is some(is_selected) { is_selected.size == count }
  claim every all: List<Labels> {
    if all.size == count and has_exact_postings(by_name, query.conditions, all) {
      result is some(is_selected)
        and every at, series in all { is_selected[at] == query.selects(series) }
    }
  }

  // A pass over a label's postings visits all of its values, but tests only those of the series
  // that are still selected. So there are two ways to be slow:
  // - With a pass for each condition, 500 of `id!=…` would visit every id 500 times.
  // - With one pass for each label, every uid could be tested against 500 patterns, although the
  //   `id=7` that came second would have left just one series. The log would have stopped there.
  //
  // So the conditions go in order, in rounds that have one pass for each label, and each round has
  // one more than a quarter of those before it. As the rounds grow, 500 conditions take only 24. A
  // series is dropped by the end of the round where it first fails, so it's tested against at most
  // a quarter more conditions than in the log. test/conditions.sh times both kinds of query.
  var is_selected = List.filled(count, true), done = 0
  while done < query.conditions.size {
    invariant every all: List<Labels> {
      if all.size == count and has_exact_postings(by_name, query.conditions, all) {
        every at, series in all {
          is_selected[at] == meets_all(series, query.conditions[..done])
        }
      }
    }

    end = min(done + done / 4 + 1, query.conditions.size)
    is_selected = try narrow(is_selected, query.conditions[done..end], by_name)
    done = end
  }

  is_selected
}

spec fn meets_all(series: Labels, conditions: [Condition]) -> Bool {
  every condition in conditions { condition.accepts(series.value_of(condition.name)) }
}

// Whether `by_name` has the exact postings of each label that the conditions mention.
pub spec fn has_exact_postings(
  by_name: Map<Text, Postings>,
  conditions: [Condition],
  all: [Labels],
) -> Bool {
  every condition in conditions {
    (by_name.get(condition.name) else Postings {}).are_exact_for(condition.name, all)
  }
}

// Keeps the selected series that meet all of the conditions, with one pass for each label.
fn narrow(
  take is_selected: List<Bool>,
  conditions: [Condition],
  by_name: Map<Text, Postings>,
) -> List<Bool>? {
  spec before = old is_selected
  claim if result is some(kept) { kept.size == before.size }
  claim every all: List<Labels> {
    if all.size == before.size and has_exact_postings(by_name, conditions, all) {
      result is some(kept)
        and every at, series in all { kept[at] == (before[at] and meets_all(series, conditions)) }
    }
  }

  groups = conditions.group_by(condition => condition.name)
  for name, named in groups {
    invariant is_selected.size == before.size
    invariant every all: List<Labels> {
      if all.size == before.size and has_exact_postings(by_name, conditions, all) {
        every at, series in all {
          has_met = every met in conditions {
            _rest.has(met.name) or met.accepts(series.value_of(met.name))
          }

          is_selected[at] == (before[at] and has_met)
        }
      }
    }

    // A group has just the conditions on its label.
    prove every condition in named { conditions.has(condition) and condition.name == name }
    prove every condition in conditions { condition.name != name or named.has(condition) }

    postings = by_name.get(name) else no_postings
    is_selected = try postings.meeting(named, is_selected)
  }

  is_selected
}

// Says whether each series is selected and meets these conditions on this label. It tests a value
// once, however many series have it, and only if one of them is selected. Returns none if the
// postings name a series that isn't there.
fn Postings.meeting(self, conditions: [Condition], is_selected: [Bool]) -> List<Bool>? {
  claim if result is some(meets) { meets.size == is_selected.size }
  claim every name: Text {
    every all: List<Labels> {
      are_on_label = every condition in conditions { condition.name == name }
      if all.size == is_selected.size and @are_exact_for(name, all) and are_on_label {
        result is some(meets) and every at, series in all {
          meets[at] == (is_selected[at] and meets_all(series, conditions))
        }
      }
    }
  }

  count = is_selected.size
  var meets = if all_accept(conditions, "") { copy is_selected } else { List.filled(count, false) }
  for value, members in @by_value {
    invariant every name: Text {
      every all: List<Labels> {
        are_on_label = every condition in conditions { condition.name == name }
        if all.size == count and @are_exact_for(name, all) and are_on_label {
          every at, series in all {
            own = series.value_of(name)
            (_rest.has(own) and not own.is_empty())
              or meets[at] == (is_selected[at] and meets_all(series, conditions))
          }
        }
      }
    }

    if members.any(series => series >= count) { return none }

    is_accepted = members.any(series => is_selected[series]) and all_accept(conditions, value)
    spec before = meets
    for done, series in members {
      invariant every at in 0..count {
        is_done = any i in 0..done { members[i] == at }
        meets[at] == if is_done { is_selected[at] and is_accepted } else { before[at] }
      }

      meets[series] = is_selected[series] and is_accepted
    }
  }

  meets
}

fn all_accept(conditions: [Condition], value: Str) -> Bool {
  conditions.all(condition => condition.accepts(value))
}
