// A plain model of the store, which is a list of the lines that were written, and the inputs that
// are generated for it. Its answers come from none of the program's code.
import ../chunks
import ../times
import ./commands { output, write_in, write_lines }

// The rows are in the order that a query prints them. An empty cell is a label that's missing.
pub table Source | spelling: Str        | printed: Str        | host: Str | region: Str {
  a              | "host=a"             | "host=a"            | "a"       | ""
  a_eu           | "host=a,region=eu"   | "host=a,region=eu"  | "a"       | "eu"
  eu_a           | `region=eu,host="a"` | "host=a,region=eu"  | "a"       | "eu"
  ab_us          | "region=us,host=ab"  | "host=ab,region=us" | "ab"      | "us"
  eu             | "region=eu"          | "region=eu"         | ""        | "eu"
}

pub table Filter | arguments: Str {
  everything     | ""
  host_a         | "host=a"
  not_eu         | "region!=eu"
  no_host        | "host="
  like_a_in_eu   | "'host~a*' region=eu"
  not_one_char   | "'host!~?'"
}

fn Filter.accepts(self, source: Source) -> Bool {
  match self {
    :everything => true
    :host_a => source.host == "a"
    :not_eu => source.region != "eu"
    :no_host => source.host == ""
    :like_a_in_eu => source.host.starts_with("a") and source.region == "eu"
    :not_one_char => source.host.size != 1
  }
}

// There are few times, so that they often repeat. The hours make seals and merges fall due.
pub type Time = least | millisecond(Few) | hour(Few) | greatest
pub type Few = Int where -2 <= it <= 2

pub fn Time.ms(self) -> Int {
  match self {
    :least => Int.min_value()
    :millisecond(n) => n
    :hour(n) => n * 3_600_000
    :greatest => Int.max_value()
  }
}

pub data Row { source: Source, time: Time, value: Int }

pub type Rows = List<Row> where it.size <= 6

pub data Line { source: Source, time: Int, value: Int }

pub fn Row.line(self) -> Line { Line { source: @source, time: @time.ms(), value: @value } }

// The model is every line that has been written, in order.
pub fn model_answer(history: [Line], filter: Filter, from: Int, to: Int) -> Text {
  var latest = Map<(Text, Int), Int>()
  for line in history {
    if filter.accepts(line.source) and from <= line.time <= to {
      latest[(line.source.printed, line.time)] = line.value
    }
  }

  latest.keys().sorted().map(key => "{key.0} {key.1} {latest[key]}\n").join("")
}

pub fn write_to_both(edit history: List<Line>, lines: [Line]) {
  write_lines(lines.map(line => "{line.source.spelling} {line.time} {line.value}\n").join(""))
  history.extend(lines)
}

// A sender that counts in seconds can only name whole ones.
pub fn write_to_both_in(edit history: List<Line>, unit: times.Unit, rows: [Row]) {
  var input = ""
  for row in rows {
    ms = row.time.ms()
    (stamp, time) = match unit {
      :s => ("{ms / 1000}", ms / 1000 * 1000)
      :ms => ("{ms}", ms)
      :us => ("{ms}000", ms)
      :ns => ("{ms}000000", ms)
    }

    input.add("{row.source.spelling} {stamp} {row.value}\n")
    history.push(Line { ..row.line(), time })
  }

  write_in(unit.name, input)
}

// `a` and `b` are the ends of the query's span, in either order.
pub fn check_query(history: [Line], filter: Filter, a: Int, b: Int) {
  (from, to) = (min(a, b), max(a, b))
  expect output("query db {filter.arguments} --from {from} --to {to}")
    == model_answer(history, filter, from, to)
}

pub fn check_everything(history: [Line]) {
  expect output("query db") == model_answer(history, :everything, Int.min_value(), Int.max_value())
}

pub type Upkeep = nothing | seal | seal_and_merge

pub fn Upkeep.run(self) {
  if self is not :nothing { expect output("seal db") == "" }
  if self is :seal_and_merge { expect output("merge db") == "" }
}

// ## Series that fill chunks

// A time near where a chunk starts, in a series that has a sample at each time from 0.
pub data Edge { chunk: Few, offset: Few }

pub fn Edge.ms(self) -> Int { @chunk * chunks.max_samples + @offset }

// Samples of one series from one edge to another, which may go backward. A sparse burst has every
// other time, so that a later one can fall between its samples.
pub data Burst { is_other_series: Bool, from: Edge, to: Edge, is_sparse: Bool }

// The values count up from `first_value`, so a stale sample can't pass for the one that replaced
// it.
pub fn burst_lines(
  source: Source,
  from: Int,
  to: Int,
  stride: Int,
  first_value: Int,
) -> List<Line> {
  step = if to < from { -stride } else { stride }
  List.filled_by((to - from) / step + 1, at => {
    Line { source, time: from + at * step, value: first_value + at }
  })
}

pub fn write_bursts(edit history: List<Line>, bursts: [Burst]) {
  var lines = List<Line>()
  for burst in bursts {
    source = if burst.is_other_series { Source.eu } else { :a }
    stride = if burst.is_sparse { 2 } else { 1 }
    lines += burst_lines(source, burst.from.ms(), burst.to.ms(), stride, history.size + lines.size)
  }

  write_to_both(edit history, lines)
}

pub type Bursts = List<Burst> where 1 <= it.size <= 2

pub data Round { bursts: Bursts, upkeep: Upkeep, filter: Filter, from: Edge, to: Edge }
pub type Rounds = List<Round> where 1 <= it.size <= 5
