// Reads the command line and the files. All the rest of the program works on plain values.
import cli
import io
import system
import ./blocks { Block }
import ./exports
import ./inputs { Inputs, Sheets }
import ./pages/report_page
import ./pages/show_page
import ./pages/span_page
import ./periods { Period }
import ./places { Place }
import ./sheets { Mistake, Sheet }
import ./standings { Selection }

// Compares the registry's and the health service's birth counts, in the smallest blocks of place
// and time that divide no count. FOLDER holds these CSV files, with these columns:
//
//   registry-counts.csv  district, month, births
//   registry-areas.csv   district, village, from, to
//   health-counts.csv    area, from, to, births
//   health-areas.csv     area, village, from, to
//   borders.csv          village, neighbor (optional)
type Command =
  // rank the shortfalls, and list what's missing
  | report(folder: cli.File)
  // list one block's villages and returns
  | show(folder: cli.File, block: BlockNumber)
  // print every block, as CSV
  | blocks(folder: cli.File)
  // print every count with its block, as CSV
  | returns(folder: cli.File)
  // compare each place over these dates or months
  | span(folder: cli.File, from: Text, to: Text, Scope)
  // print the same places, as CSV
  | places(folder: cli.File, from: Text, to: Text, Scope)

Command is cli.Cli

data Scope {
  district: Text?,  // give only the place that this registry district is in
}

Scope is cli.Cli { district as "--district NAME" }

type BlockNumber = Int where it >= 1

data NoSuchBlock { number: Int, count: Int }

data NoSuchDistrict { name: Text, span: Period }

type BadSpan = not_a_period(operand: Text, text: Text) | backwards

fn BadSpan.words(self) -> Text {
  match self {
    :not_a_period(operand, text) => "{operand} is \"{text}\", which {periods.not_a_period}"
    :backwards => "FROM is after TO"
  }
}

const program = "birth-totals"

fn read_sheet(folder: Path, name: Str) -> Sheet {
  Sheet { name, text: io.read_text("{folder}/{name}") }
}

fn read_inputs(folder: Path, span: Period?) -> Inputs {
  borders = some(read_sheet(folder, "borders.csv")) catch io.Error { reason: :missing, .. } { none }
  inputs.read(
    Sheets {
      registry_areas: read_sheet(folder, "registry-areas.csv"),
      registry_counts: read_sheet(folder, "registry-counts.csv"),
      health_areas: read_sheet(folder, "health-areas.csv"),
      health_counts: read_sheet(folder, "health-counts.csv"),
      borders,
    },
    span,
  )
}

fn read_span(from: Str, to: Str) -> Period {
  opening = periods.parse(from) else fail BadSpan.not_a_period("FROM", from)
  closing = periods.parse(to) else fail BadSpan.not_a_period("TO", to)
  if closing.last < opening.first { fail BadSpan.backwards }
  Period { first: opening.first, last: closing.last }
}

fn read_blocks(folder: Path) -> (Inputs, List<Block>) {
  given = read_inputs(folder, none)
  all = blocks.build(given)
  (given, all)
}

fn read_places(folder: Path, span: Period) -> (Inputs, List<Place>) {
  given = read_inputs(folder, span)
  all = places.build(given, span)
  (given, all)
}

fn select(scope: Scope, all: [Place], span: Period) -> Selection {
  name = scope.district else return :country(standings.rank(all))
  own = standings.of_district(all, name) else fail NoSuchDistrict { name, span }
  :district(own)
}

fn run(command: Command) -> Text {
  match command {
    :report(folder) => {
      (given, all) = read_blocks(folder.path())
      report_page.render(given, all)
    }
    :show(folder, number) => {
      (given, all) = read_blocks(folder.path())
      if number > all.size { fail NoSuchBlock { number, count: all.size } }
      show_page.render(given, all, number - 1)
    }
    :blocks(folder) => {
      (given, all) = read_blocks(folder.path())
      exports.block_rows(given, all)
    }
    :returns(folder) => exports.return_rows(read_blocks(folder.path()).1)
    :span(folder, from, to, scope) => {
      span = read_span(from, to)
      (given, all) = read_places(folder.path(), span)
      span_page.render(given, span, all, select(scope, all, span))
    }
    :places(folder, from, to, scope) => {
      span = read_span(from, to)
      (given, all) = read_places(folder.path(), span)
      exports.place_rows(given, all, select(scope, all, span).standings())
    }
  }
}

// A message may quote a file, and `unquoted_line` escapes every control character but a tab.
fn complain(exit_code: u8, message: Str) -> u8 {
  line = "{program}: {message.replace("\t", `\x09`)}"
  io.report(exit_code, "{system.unquoted_line(line)}")
}

fn main() -> u8 {
  command = cli.read<Command>(program) catch e { return cli.report(e) }
  output = run(command) catch e {
    return match e {
      Mistake(mistake) => complain(1, mistake.words())
      NoSuchBlock(asked) => complain(
        2,
        "there's no block {asked.number}: the input has {asked.count.with_noun("block")}",
      )
      NoSuchDistrict(asked) => complain(
        2,
        "no registry district called \"{asked.name}\" has a village or a return for {asked.span.words()}",
      )
      BadSpan(bad) => complain(2, bad.words())
      io.Error(failure) => complain(2, failure.unquoted())
    }
  }

  io.with_stdout(add => add(output)) catch e { return complain(3, "output was lost: {e}") }
  0
}
