// Reads a CSV file a row at a time, and words each mistake with its file and line.
import csv
import time
import unicode
import ./dittos { Ditto }
import ./periods { Day, Period }

// A mistake in an input file.
pub data Mistake { file: Text, line: Size, message: Text }

pub fn Mistake.words(self) -> Text { "{@file}:{@line}: {@message}" }

pub data Sheet { name: Text, text: Text }

pub type Rows {
  file: Str,
  reader: csv.Reader,
  ditto: Ditto?,  // The file is refused when the reader comes to this.
  headings: List<Text> = [],
  // One for each need, in the same order. No other column is looked at.
  pub readonly columns: List<Column> = [],
}

pub data Column { name: Text, at: Size }

// The names that a column may have. The first one that the file has is read.
pub type Need = List<Text>

const separators: List<csv.Separator> = [',', ';', '\t', '|']

// `needs_of` is given the headings, since a file may have a choice of columns. They're read here,
// since `csv.named_reader` refuses any that's repeated.
pub fn Sheet.rows(self, needs_of: fn([Text]) -> List<Need>) -> Rows {
  separator = separator_of(@text, needs_of)
  var rows = Rows {
    file: @name,
    reader: csv.reader(@text, separator),
    ditto: dittos.first(@text, separator),
  }

  if rows.read_row() {
    rows.headings = headings_in(rows.reader.row)
    rows.reader.max_cells = rows.headings.size
  }

  rows.columns = needs_of(rows.headings).map(need => rows.column(need))
  rows
}

fn headings_in(row: [Text]) -> List<Text> { row.map(name => unicode.name_key(name)) }

// The first separator that gives the heading all that it needs. If none does, it's the one that
// leaves the fewest needs unmet, and then the latest, so that the refusal names what's really
// wrong.
fn separator_of(text: Str, needs_of: fn([Text]) -> List<Need>) -> csv.Separator {
  separators.min_by(separator => {
    parsed = first_row(text, separator)
    headings = headings_in(parsed else rough_first_row(text, separator))
    is_met = needs_of(headings).map(need => need.any(name => headings.has(name)))
    first_unmet = is_met.find(false) else 0
    (parsed is none, is_met.count(each => not each), -first_unmet)
  }) else panic("there are separators")
}

// This is none if the row isn't CSV with this separator.
fn first_row(text: Str, separator: csv.Separator) -> List<Text>? {
  var reader = csv.reader(text, separator)
  _ = reader.next() catch _ { return none }
  reader.row
}

// The first line's cells, if quotes meant nothing.
fn rough_first_row(text: Str, separator: csv.Separator) -> List<Text> {
  (line, _) = text.trim_prefix("\u{feff}").trim_start().cut('\n')
  line.split(separator).map(cell => cell.replace("\"", ""))
}

// Moves to the next row that has anything in the columns that are read, since spreadsheets often
// save empty ones.
pub fn Rows.next(edit self) -> Bool {
  while @read_row() {
    if @reader.row.size != @headings.size {
      fail @mistake("{csv.ErrorKind.wrong_cell_count.message()}")
    }

    if @columns.any(column => not @cell(column).is_empty()) { return true }
  }

  false
}

fn Rows.read_row(edit self) -> Bool {
  has_row = @reader.next() catch e {
    @refuse_ditto(e.line)

    // The only limit on cells is the number of headings.
    kind: csv.ErrorKind = if e.kind is :too_many_cells { :wrong_cell_count } else { e.kind }
    fail Mistake { file: @file, line: e.line, message: "{kind.message()}" }
  }

  @refuse_ditto(@line())
  has_row
}

// Fails if the reader has come to the row with the ditto mark.
fn Rows.refuse_ditto(self, reached: Size) {
  if @ditto is some(ditto) and ditto.row_line <= reached {
    fail Mistake {
      file: @file,
      line: ditto.line,
      message: "a quote isn't closed on its line, and may be a ditto mark. Write out what it stands for",
    }
  }
}

pub fn Rows.line(self) -> Size { @reader.line }

pub fn Rows.mistake(self, message: Str) -> Mistake {
  Mistake { file: @file, line: @line(), message }
}

// The column with the first of these names that the file has. It mustn't be there twice.
fn Rows.column(self, names: Need) -> Column {
  for name in names {
    at = @headings.find_where(each => each == name) else continue
    if @headings.count(each => each == name) > 1 { fail @mistake("two columns are called {name}") }
    return Column { name, at }
  }

  fail @mistake("there's no column called {names.join(" or ")}")
}

pub fn Rows.cell(self, column: Column) -> Str { unicode.trim(@reader.row[column.at]) }

pub fn Rows.filled_cell(self, column: Column) -> Str {
  cell = @cell(column)
  if cell.is_empty() { fail @mistake("{column.name} is blank") }
  cell
}

// A cell's date, as one day, or its month, as all of that month's days.
pub fn Rows.days(self, column: Column) -> Period {
  cell = @filled_cell(column)
  periods.parse(cell)
    else fail @mistake("{column.name} is \"{cell}\", which {periods.not_a_period}")
}

// All the days of a cell's month.
pub fn Rows.month(self, column: Column) -> Period {
  cell = @filled_cell(column)
  month = time.YearMonth.parse(cell)
    else fail @mistake("{column.name} is \"{cell}\", which isn't a month like 2024-03")

  periods.days_of(month)
}

pub fn Rows.period(self, first: Day, last: Day) -> Period {
  if last < first { fail @mistake("the period ends before it begins") }
  Period { first, last }
}

// Gives each name one spelling, the first that was seen, so that other code can compare with `==`.
pub type Spellings { by_key: Map<Text, Text> = Map() }

pub fn Spellings.new() -> Spellings { Spellings {} }

pub fn Spellings.settle(edit self, name: Str) -> Text {
  @by_key.get_or_insert_by(unicode.name_key(name), () => copy name)
}

// Each spelling's position in order of name, which doesn't depend on its case.
pub fn Spellings.ranks(self) -> Map<Text, Size> {
  var ranks = Map<Text, Size>()
  for at, key in @by_key.keys().sorted() { ranks[@by_key[key]] = at }
  ranks
}
