// A plain model of summaries, which works them out from the lines that the model of queries gives.
// Its answers come from none of the program's code.
import ../figures { Kind }
import ./commands { output }
import ./query_model { Filter, Line, model_answer }

pub table Grouping | arguments: Str {
  each_series      | ""
  together         | "--by ''"
  host             | "--by host"
  region           | "--by zone,region"
  both             | "--by region,host"
}

// Returns the labels of a series' group. The model's labels need no quotes, and sort as text.
fn Grouping.name_for(self, series: Str) -> Text {
  kept = series.split(',').filter(label => match self {
    :each_series | :both => true
    :together => false
    :host => label.starts_with("host=")
    :region => label.starts_with("region=")
  })

  if kept.is_empty() { "*" } else { kept.join(",") }
}

pub table Width | ms: Int? {
  unstepped     | none
  one           | 1
  three         | 3
  hundred       | 100
  hour          | 3_600_000
  greatest      | Int.max_value()
}

pub data Question { kind: Kind, grouping: Grouping, width: Width, filter: Filter }

// A sample that the query prints, with the start of its bucket.
data Printed { series: Text, start: i128, value: i128 }

// `members` are the positions in `printed` of one group's samples in one bucket.
fn model_figure(kind: Kind, printed: [Printed], members: [Int]) -> i128 {
  values = members.map(at => printed[at].value).sorted()
  (count, sum) = (i128(values.size), values.sum())
  match kind {
    :count => count
    :sum => sum
    :min => values[0]
    :max => values[values.size - 1]
    :mean => sum.sign() * ((2 * sum.abs() + count) / (2 * count))
    :last => {
      var latest = Map<Text, i128>()
      for at in members { latest[printed[at].series] = printed[at].value }
      latest.values().sum()
    }
    :increase => members.map(at => model_rise(printed, at)).sum()
  }
}

fn model_rise(printed: [Printed], at: Int) -> i128 {
  Printed { series, value, .. } = printed[at]
  earlier = printed[..at].last_where(other => other.series == series) else return 0
  if value >= earlier.value { value - earlier.value } else { value }
}

// Works a summary out from the lines that the same query prints.
fn model_summary(answer: Str, question: Question, from: Int?) -> Text {
  var printed = List<Printed>(), members = Map<(Text, i128), List<Int>>()
  for line in answer.lines() {
    [series, time, value] = line.words().list() else panic("a line has three parts")
    start = match question.width.ms {
      some(step) => i128.parse(time).floor_div(step) * step
      none => i128(from else 0)
    }

    members.get_or_insert((question.grouping.name_for(series), start), []).push(printed.size)
    printed.push(Printed { series, start, value: i128.parse(value) })
  }

  var lines = ""
  for (group, start) in members.keys().sorted() {
    figure = model_figure(question.kind, printed, members[(group, start)])
    lines.add("{group} {max(start, Int.min_value())} {figure}\n")
  }

  lines
}

pub fn check_summary(history: [Line], question: Question, from: Int?, to: Int?) {
  Question { kind, grouping, width, filter } = question
  var command = "summarize db {kind.name} {filter.arguments} {grouping.arguments}"
  for (option, number) in [("--step", width.ms), ("--from", from), ("--to", to)] {
    if number is some(given) { command.add(" {option} {given}") }
  }

  answer = model_answer(history, filter, from else Int.min_value(), to else Int.max_value())
  expect (command, output(command)) == (command, model_summary(answer, question, from))
}
