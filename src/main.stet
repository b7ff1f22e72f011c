// The command that drives a store. Its exit codes are:
//
//   1    a line of input was refused, so nothing was stored
//   2    the command line is wrong, the folder isn't a store, or there's nothing to discard
//   3    a file is damaged or out of place, or couldn't be read or written
import cli
import io
import streams
import system
import ./batch { Batch, Series }
import ./block
import ./buckets { Buckets }
import ./conditions { Query }
import ./discarding
import ./figures { Kind, Measure }
import ./folders
import ./frames
import ./labels
import ./log
import ./manifest
import ./reading
import ./samples { Span }
import ./store
import ./summaries { Groups }
import ./times
import ./writing

// A log or a block is only ever removed by a commit or a discard, whose claims say when.
claim never uses io.Folder.remove except [store.remove_file, writing.remove_unfinished_saves]
claim never uses store.remove_file except [writing.Writer.commit, discarding.discard]

// These are the only ways that the program changes a file.
claim never uses files except [
  files.read,
  folders.wait_for_turn,
  io.make_folders,
  writing.remove_unfinished_saves,
  log.append,
  block.save,
  manifest.Manifest.save,
  store.remove_file,
]

// A path may come to lead to another store, so a file is only changed through a folder that's open.
claim never uses files except [
  files.read,
  io.make_folders,
  io.Folder.open_to_edit,
  io.Folder.lock,
  io.Folder.save,
  io.Folder.save_with,
  io.Folder.remove,
  io.Folder.open_appender,
  io.Appender.cut_to,
  io.Appender.add,
  io.Appender.sync,
]

// Only a Turn has a folder that's open to change, and it holds that folder's lock.
claim never uses io.Folder.open_to_edit except [folders.wait_for_turn]

// Stores whole-number measurements in series that are named by labels.
type Command =
  // store the lines of standard input, such as: host=a,region=eu 1700000000000 42
  | write(store: cli.File, WriteOptions)
  // print the samples that meet each condition: name=value, name!=value, name~glob or name!~glob
  | query(store: cli.File, conditions: List<Text>, QueryOptions)
  // print the count, sum, min, max, mean, last or increase of the samples that query would print
  | summarize(store: cli.File, kind: Kind, conditions: List<Text>, QueryOptions, SummaryOptions)
  // seal the log into a block now
  | seal(store: cli.File)
  // merge the blocks into as few as possible now
  | merge(store: cli.File)
  // list the blocks and the log
  | status(store: cli.File)
  // give up on a block or the log that's damaged or missing, and lose its samples
  | discard(store: cli.File, name: Text)

data WriteOptions {
  unit: times.Unit = :ms,  // what each line's time counts since 1970
}

data QueryOptions {
  from: Int?,   // the first time to include, in milliseconds since 1970
  to: Int?,     // the last time to include
  stats: Bool,  // say on standard error how much was opened
} where (from else Int.min_value()) <= (to else Int.max_value()), "--from is after --to"

data SummaryOptions {
  step: buckets.Step?,  // cut time into buckets that start at multiples of this
  by: Text?,            // join the series that agree on these labels, such as region,metric
}

Command is cli.Cli
WriteOptions is cli.Cli { unit as "--unit UNIT" }
QueryOptions is cli.Cli { from as "--from TIME", to as "--to TIME" }
SummaryOptions is cli.Cli { step as "--step MS", by as "--by NAMES" }

data BadLine { number: Int, message: Text }
data BadCondition { text: Text }
data BadNames { message: Text }

const byte_order_mark = "\u{feff}"

// Calls `visit` with each line's number and its bytes, which include its ending if it has one.
fn each_input_line<E>(visit: fn(Int, [u8]) fails E) {
  var input = streams.LineReader.new(system.no_limit)
  loop {
    has_line = input.next(() => io.read_stdin_chunk()) catch streams.LineTooLong(_) {
      panic("a line has no limit")
    }

    if not has_line { return }

    line = input.line_with_ending()
    has_mark = input.number == 1 and line.starts_with(byte_order_mark)
    visit(input.number, if has_mark { line[byte_order_mark.size..] } else { line })
  }
}

fn read_batch(unit: times.Unit) -> List<Series> {
  var lines = Batch.new(unit)
  each_input_line((number, line) => {
    lines.add_line(line) catch e {
      message = match e {
        batch.Mistake(mistake) => mistake.message
        labels.Mistake(mistake) => mistake.message
        times.Mistake(mistake) => mistake.message
      }

      fail BadLine { number, message }
    }
  })

  lines.pack()
}

fn write(path: Path, unit: times.Unit) {
  // The store isn't touched unless every line was accepted.
  claim before writing.open_or_create(_) { Batch.add_line never failed }
  claim if succeeds { writing.Writer.catch_up returned _ }

  // The input is read first, so that a slow sender doesn't keep other writers waiting.
  written = read_batch(unit)
  var writer = writing.open_or_create(path)
  writer.write(written)
  writer.catch_up() catch e {
    io.print_error("metrics: the samples were stored, but the upkeep that follows a write failed")
    fail e
  }
}

fn parse_query(condition_texts: [Text], options: QueryOptions) -> Query {
  Query {
    conditions: condition_texts.map(text => conditions.parse(text) else fail BadCondition { text }),
    span: Span { first: options.from else Int.min_value(), last: options.to else Int.max_value() },
  }
}

fn parse_by(text: Text?) -> List<Text>? {
  labels.parse_names(try text) catch e { fail BadNames { message: e.message } }
}

fn print_samples(path: Path, condition_texts: [Text], options: QueryOptions) {
  // A query changes no file, and doesn't wait for a writer's lock.
  claim never uses files except [files.read]
  claim io.Folder.lock never called

  query = parse_query(condition_texts, options)
  var line = "", opened = reading.Opened {}
  io.with_stdout(print => {
    opened = reading.snapshot(path, query).scan((series, found) => {
      name = series.text()
      for sample in found {
        line.clear()
        line.add("{name} {sample.time} {sample.value}\n")
        print(line)
      }
    })
  })

  if options.stats { print_stats(opened) }
}

fn print_summary(
  path: Path,
  kind: Kind,
  condition_texts: [Text],
  options: QueryOptions,
  shape: SummaryOptions,
) {
  // Like a query, it changes no file, and doesn't wait for a writer's lock.
  claim never uses files except [files.read]
  claim io.Folder.lock never called

  // No figure is printed until every sample has been read.
  claim before io.with_stdout(_) { reading.Snapshot.scan returned _ }

  query = parse_query(condition_texts, options)
  measure = Measure {
    kind,
    buckets: if shape.step is some(step) { :stepped(step) } else { :single(options.from else 0) },
  }

  var groups = Groups.new(measure, parse_by(shape.by))
  opened = reading.snapshot(path, query).scan((series, found) => groups.add(series, found))
  io.with_stdout(print => groups.each_line(print))
  if options.stats { print_stats(opened) }
}

fn print_stats(opened: reading.Opened) {
  io.print_error("opened blocks={opened.blocks} chunks={opened.chunks}")
}

fn seal(path: Path) {
  var writer = writing.open(path)
  writer.seal()
}

fn merge(path: Path) {
  var writer = writing.open(path)
  writer.merge_all()
}

fn print_status(path: Path) {
  listed = store.list(path)
  io.with_stdout(print => {
    for manifest.Block { number, summary, .. } in listed.blocks {
      file = file_status(manifest.block_name(number), summary.span, summary.file_size())
      counts = "series={summary.series} chunks={summary.chunks} samples={summary.samples}"
      print("{file} {counts}\n")
    }

    if listed.log is some(extent) {
      print("{file_status(listed.log_name(), extent.span, extent.size)}\n")
    }
  })
}

fn file_status(name: Str, span: Span, size: Int) -> Text { "{name} {span_text(span)} bytes={size}" }

fn span_text(span: Span) -> Text { "from={span.first} to={span.last}" }

fn discard(path: Path, name: Str) {
  span = discarding.discard(path, name)
  io.write_stdout("discarded {name} {span_text(span)}\n")
}

fn run(command: Command) {
  match command {
    :write(operand, options) => write(operand.path(), options.unit)
    :query(operand, conditions, options) => print_samples(operand.path(), conditions, options)
    :summarize(operand, kind, conditions, options, shape) => {
      print_summary(operand.path(), kind, conditions, options, shape)
    }
    :seal(operand) => seal(operand.path())
    :merge(operand) => merge(operand.path())
    :status(operand) => print_status(operand.path())
    :discard(operand, name) => discard(operand.path(), name)
  }
}

fn report(exit_code: u8, message: Str) -> u8 {
  io.report(exit_code, "metrics: {system.unquoted_line(message)}")
}

fn main() -> u8 {
  command = cli.read<Command>("metrics") catch e { return cli.report(e) }
  run(command) catch e {
    return match e {
      BadLine(line) => report(1, "line {line.number}: {line.message}. Nothing was stored")
      BadCondition(bad) => report(2, "\"{bad.text}\" isn't a condition, such as host=a")
      BadNames(bad) => report(2, "--by: {bad.message}")
      store.NotAStore(:no_manifest) | io.Error { reason: :not_folder, .. } => {
        report(2, "there's no store in that folder")
      }
      store.NotAStore(:stray_files) => report(2, "the folder has a store's files, but no manifest")
      discarding.NotDiscarded(:unlisted) => report(2, "status lists no block or log of that name")
      discarding.NotDiscarded(:sound) => report(2, "that file isn't damaged, so it was kept")
      frames.Damaged(damaged) => report(3, "{damaged.file} is damaged")
      manifest.Unaccounted(found) => {
        report(3, "the manifest doesn't account for {found.file}, so it may be an old one")
      }
      io.Error(failure) => report(3, failure.unquoted())
    }
  }

  0
}
