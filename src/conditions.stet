// What a query asks for: conditions on labels, and a span of time.
import glob
import ./labels { Labels }
import ./samples { Span }

pub table Operator | symbol: Str {
  equals           | "="
  differs          | "!="
  matches          | "~"
  mismatches       | "!~"
}

pub data Condition { name: Text, operator: Operator, operand: Text }

// Selects the samples in `span` of each series that meets all of the conditions.
pub data Query { conditions: List<Condition> = [], span: Span = samples.all_time }

// Reads a condition such as `host~web-*`. All that follows the operator is the operand, as it is.
pub fn parse(text: Str) -> Condition? {
  name = text[..text.skip(0, labels.name_chars)]
  if not labels.is_name(name) { return none }

  for operator in Operator.all {
    if text[name.size..].strip_prefix(operator.symbol) is some(operand) {
      return Condition { name, operator, operand }
    }
  }

  none
}

// `value` is empty for a series that doesn't have the label.
pub fn Condition.accepts(self, value: Str) -> Bool {
  match @operator {
    :equals => value == @operand
    :differs => value != @operand
    :matches => glob.matches_wildcard(@operand, value)
    :mismatches => not glob.matches_wildcard(@operand, value)
  }
}

pub fn Query.selects(self, series: Labels) -> Bool {
  @conditions.all(condition => condition.accepts(series.value_of(condition.name)))
}
