// A block's label index, which says which of the block's series have each label. A series is known
// by its position in the block, so each block numbers only the series that it has.
import bytes { Bytes }
import ./conditions { Condition }
import ./labels { Labels }

// For one label name: each value that it has, and the series that have that value.
pub data Postings { by_value: Map<Text, List<Size>> = Map() }

pub Postings is Bytes { is_saved = true }

pub data Index { by_name: Map<Text, Postings> = Map() }

pub fn Index.add(edit self, series: Size, labels: Labels) {
  for label in labels.sorted {
    edit postings = @by_name.get_or_insert(label.name, Postings {})
    postings.by_value.get_or_insert(label.value, []).push(series)
  }
}

// Says whether each of `count` series meets a condition on this label. It tests each value once,
// however many series have it. Returns none if the postings name a series that isn't there.
pub fn Postings.meeting(self, condition: Condition, count: Size) -> List<Bool>? {
  var meets = List.filled(count, condition.accepts(""))
  for value, members in @by_value {
    is_accepted = condition.accepts(value)
    for series in members {
      if series >= count { return none }
      meets[series] = is_accepted
    }
  }

  meets
}
