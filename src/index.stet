// A block's label index, which says which of the block's series have each label. A series is known
// by its position in the block, so each block numbers only the series that it has.
import bytes { Bytes }
import ./conditions { Condition, Query }
import ./labels { Labels }

// For one label name: each value that it has, and the series that have that value.
pub data Postings { by_value: Map<Text, List<Size>> = Map() }

pub Postings is Bytes { is_saved = true }

// Whether these are exactly the postings of the label `name`, for a block of the series in `all`.
pub spec fn Postings.describe(self, name: Str, all: [Labels]) -> Bool {
  are_true = every value, members in @by_value {
    every at in members { at < all.size and all[at].value_of(name) == value }
  }

  are_true and every at, series in all {
    series.value_of(name).is_empty() or @list(series.value_of(name), at)
  }
}

spec fn Postings.list(self, value: Str, series: Int) -> Bool {
  @by_value.get(value) is some(members) and any member in members { member == series }
}

// `added` has the labels of each series so far. Only proofs see it.
pub type Index {
  pub readonly by_name: Map<Text, Postings> = Map(),
  pub readonly added: ProofOnly<List<Labels>> = proof_only([]),
}
  claim every name: Text { (@by_name.get(name) else Postings {}).describe(name, @added) }

pub fn Index.new() -> Index { Index {} }

pub fn Index.add(edit self, series: Size, labels: Labels) {
  proved require series == @added.size

  claim @added == old @added + [labels]

  spec before = @added
  for done, label in labels.sorted {
    invariant every name: Text {
      is_done = any at in 0..done { labels.sorted[at].name == name }
      (@by_name.get(name) else Postings {}).describe(
        name,
        if is_done { before + [labels] } else { before },
      )
    }

    edit postings = @by_name.get_or_insert(label.name, Postings {})
    postings.by_value.get_or_insert(label.value, []).push(series)
  }

  @added = proof_only(@added + [labels])
}

// A block's index selects exactly the series that the log would, by testing each one.
pub proof fn selects_like_the_log(index: Index, query: Query) {
  require index.added.size <= 1 << 48

  claim select(query, index.by_name, index.added.size) is some(is_selected)
    and is_selected.size == index.added.size
    and every at, series in index.added { is_selected[at] == query.selects(series) }
}

// Says whether the query selects each of `count` series. `by_name` only needs the names that the
// query mentions. Returns none if the postings name a series that isn't there.
pub fn select(query: Query, by_name: Map<Text, Postings>, count: Size) -> List<Bool>? {
  claim if result is some(is_selected) { is_selected.size == count }
  claim every all: List<Labels> {
    if all.size == count and are_enough(by_name, query, all) {
      result is some(is_selected)
        and every at, series in all { is_selected[at] == query.selects(series) }
    }
  }

  var is_selected = List.filled(count, true)
  for done, condition in query.conditions {
    invariant every all: List<Labels> {
      if all.size == count and are_enough(by_name, query, all) {
        every at, series in all {
          is_selected[at]
            == every met in query.conditions[..done] { met.accepts(series.value_of(met.name)) }
        }
      }
    }

    meets = try match by_name.get(condition.name) {
      some(postings) => postings.meeting(condition, count)
      none => Postings {}.meeting(condition, count)
    }

    for at in 0..count { is_selected[at] = is_selected[at] and meets[at] }
  }

  is_selected
}

// Whether each name that the query mentions has its true postings.
pub spec fn are_enough(by_name: Map<Text, Postings>, query: Query, all: [Labels]) -> Bool {
  every condition in query.conditions {
    (by_name.get(condition.name) else Postings {}).describe(condition.name, all)
  }
}

// Says whether each of `count` series meets a condition on this label. It tests each value once,
// however many series have it. Returns none if the postings name a series that isn't there.
fn Postings.meeting(self, condition: Condition, count: Size) -> List<Bool>? {
  claim if result is some(meets) { meets.size == count }
  claim every all: List<Labels> {
    if all.size == count and @describe(condition.name, all) {
      result is some(meets) and every at, series in all {
        meets[at] == condition.accepts(series.value_of(condition.name))
      }
    }
  }

  var meets = List.filled(count, condition.accepts(""))
  for value, members in @by_value {
    invariant every all: List<Labels> {
      if all.size == count and @describe(condition.name, all) {
        every at, series in all {
          own = series.value_of(condition.name)
          (_rest.has(own) and not own.is_empty()) or meets[at] == condition.accepts(own)
        }
      }
    }

    is_accepted = condition.accepts(value)
    spec before = meets
    for done, series in members {
      invariant every at in 0..count {
        meets[at] == if any i in 0..done { members[i] == at } { is_accepted } else { before[at] }
      }

      if series >= count { return none }
      meets[series] = is_accepted
    }
  }

  meets
}
