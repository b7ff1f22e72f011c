// The labels that name a series, and how they're written: `host=web-1,rack="row 4, left"`.
import bytes { Bytes }
import scan

pub data Label { name: Text, value: Text }

pub Label is Ordered

// The labels are kept in order of name, so that a series has one form however it was written.
pub type Labels { pub readonly sorted: List<Label> }
  claim every at in 1..@sorted.size { @sorted[at - 1].name < @sorted[at].name }

pub Labels is Ordered
pub Labels is Bytes

pub table Mistake | message: Str {
  bad_name        | "a label's name is letters, digits and _, and can't start with a digit"
  no_equals       | "a label is written as name=value"
  empty_value     | "a label's value can't be empty"
  needs_quotes    | "a value with a space, a quote or a backslash has to be all in quotes"
  unclosed_quote  | "a quote isn't closed"
  bad_escape      | "a backslash can only come before a quote or a backslash"
  control         | "a label's value can't have a control character"
  repeated_name   | "two labels have the same name"
}

pub const name_chars = ascii_set_where(c => c is 'a'..='z' | 'A'..='Z' | '0'..='9' | '_')

const quoted_chars = ascii_set(" ,\"\\")  // A value that has any of these is written in quotes.
const escaped_chars = ascii_set("\"\\")

// Returns none if two of the labels have the same name.
pub fn Labels.of(labels: [Label]) -> Labels? {
  claim (result is not none) == has_distinct_names(labels)
  claim if result is some(series) { is_permutation(series.sorted, labels) }

  sorted = labels.sorted_by(label => label.name[..])
  for at in 1..sorted.size {
    if sorted[at - 1].name == sorted[at].name { return none }
  }

  Labels { sorted }
}

spec fn has_distinct_names(labels: [Label]) -> Bool {
  every j in 0..labels.size {
    every i in 0..j { labels[i].name != labels[j].name }
  }
}

// Two lists of labels name the same series exactly when they differ only in their order.
pub proof fn order_is_ignored(a: [Label], b: [Label]) {
  require has_distinct_names(a), has_distinct_names(b)

  claim (Labels.of(a) == Labels.of(b)) == is_permutation(a, b)

  if is_permutation(a, b) and Labels.of(a) is some(x) and Labels.of(b) is some(y) {
    permutation_sorted(x.sorted, y.sorted, (p, q) => p.name < q.name)
  }
}

// A label that the series doesn't have counts as empty.
pub fn Labels.value_of(self, name: Str) -> Str {
  from self

  claim every label in @sorted {
    if label.name == name { result == label.value }
  }

  claim result.is_empty() or any label in @sorted { label.name == name }

  label = @sorted.first_where(label => label.name == name) else return ""
  label.value
}

// Returns just the labels that have one of these names. There may be none.
pub fn Labels.only(self, names: [Text]) -> Labels {
  claim every label: Label {
    result.sorted.has(label) == (@sorted.has(label) and names.has(label.name))
  }

  Labels { sorted: @sorted.filter(label => names.has(label.name)) }
}

pub fn is_name(text: Str) -> Bool {
  not text.is_empty() and not text[0].is_digit() and text.bytes.all(byte => name_chars.has(byte))
}

// Reads a list such as `region,metric`, which may be empty.
pub fn parse_names(text: Str) -> List<Text> {
  var names = List<Text>()
  if text.is_empty() { return names }

  for name in text.split(',') {
    if not is_name(name) { fail Mistake.bad_name }
    if names.has(name) { fail Mistake.repeated_name }
    names.push(name)
  }

  names
}

pub fn parse(text: Str) -> Labels {
  var scanner = scan.new(text), labels = List<Label>()
  loop {
    name = scanner.eat_while(name_chars)
    if not is_name(name) { fail Mistake.bad_name }
    if not scanner.eat("=") { fail Mistake.no_equals }

    value = read_value(edit scanner)
    if not scanner.is_at_end() and not scanner.rest.starts_with(",") { fail Mistake.needs_quotes }
    if value.is_empty() { fail Mistake.empty_value }
    if value.char_list().any(is_control) { fail Mistake.control }

    labels.push(Label { name, value })
    if not scanner.eat(",") { break }
  }

  Labels.of(labels) else fail Mistake.repeated_name
}

fn read_value(edit scanner: scan.Scanner) -> Text {
  if not scanner.eat("\"") { return scanner.eat_until_one_of(quoted_chars) }

  var value = ""
  loop {
    value.add(scanner.eat_until_one_of(escaped_chars))
    if scanner.eat("\"") { return value }
    if scanner.is_at_end() { fail Mistake.unclosed_quote }

    if scanner.eat("\\\"") {
      value.push('"')
    } else if scanner.eat("\\\\") {
      value.push('\\')
    } else {
      fail Mistake.bad_escape
    }
  }
}

// These would break a line of output in two, or steer the terminal that shows it.
fn is_control(char: Char) -> Bool { Int(char) is 0..=0x1f | 0x7f..=0x9f }

// Returns text that `parse` reads back as these labels.
pub fn Labels.text(self) -> Text {
  @sorted.map(label => "{label.name}={value_text(label.value)}").join(",")
}

fn value_text(value: Str) -> Text {
  if value.find_in(quoted_chars) is none { return value }

  escaped = value.replace("\\", "\\\\").replace("\"", "\\\"")
  "\"{escaped}\""
}
