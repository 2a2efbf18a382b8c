// Reads a CSV file a row at a time, and words each mistake with its file and line.
import csv
import time
import unicode
import ./periods { Day, Period }

// A mistake in an input file.
pub data Mistake { file: Text, line: Size, message: Text }

pub fn Mistake.words(self) -> Text { "{@file}:{@line}: {@message}" }

pub data Sheet { name: Text, text: Text }

pub type Rows { file: Str, reader: csv.Reader, headings: List<Text> = [] }

pub data Column { name: Text, at: Size }

// The headings are read here, since `csv.named_reader` refuses any that's repeated.
pub fn Sheet.rows(self) -> Rows {
  var rows = Rows { file: @name, reader: csv.reader(@text, csv.guess_separator(@text)) }
  if rows.read_row() {
    rows.headings = rows.reader.row.map(name => unicode.name_key(name))
    rows.reader.max_cells = rows.headings.size
  }

  rows
}

// Moves to the next row that has anything in it, since spreadsheets often save empty ones.
pub fn Rows.next(edit self) -> Bool {
  while @read_row() {
    if @reader.row.size != @headings.size {
      fail @mistake("{csv.ErrorKind.wrong_cell_count.message()}")
    }

    if @reader.row.any(cell => not unicode.trim(cell).is_empty()) { return true }
  }

  false
}

fn Rows.read_row(edit self) -> Bool {
  @reader.next() catch e {
    // The only limit on cells is the number of headings.
    kind: csv.ErrorKind = if e.kind is :too_many_cells { :wrong_cell_count } else { e.kind }
    fail Mistake { file: @file, line: e.line, message: "{kind.message()}" }
  }
}

pub fn Rows.line(self) -> Size { @reader.line }

pub fn Rows.mistake(self, message: Str) -> Mistake {
  Mistake { file: @file, line: @line(), message }
}

pub fn Rows.has_column(self, name: Str) -> Bool { @headings.any(each => each == name) }

// The column with the first of these names that the file has. It mustn't be there twice.
pub fn Rows.column(self, names: [Str]) -> Column {
  for name in names {
    at = @headings.find_where(each => each == name) else continue
    if @headings.count(each => each == name) > 1 { fail @mistake("two columns are called {name}") }
    return Column { name, at }
  }

  fail @mistake("there's no column called {names.join(" or ")}")
}

pub fn Rows.cell(self, column: Column) -> Str { unicode.trim(@reader.row[column.at]) }

pub fn Rows.filled_cell(self, column: Column) -> Str {
  cell = @cell(column)
  if cell.is_empty() { fail @mistake("{column.name} is blank") }
  cell
}

// A cell's date, as one day, or its month, as all of that month's days.
pub fn Rows.days(self, column: Column) -> Period {
  cell = @filled_cell(column)
  periods.parse(cell)
    else fail @mistake("{column.name} is \"{cell}\", which {periods.not_a_period}")
}

// All the days of a cell's month.
pub fn Rows.month(self, column: Column) -> Period {
  cell = @filled_cell(column)
  month = time.YearMonth.parse(cell)
    else fail @mistake("{column.name} is \"{cell}\", which isn't a month like 2024-03")

  periods.days_of(month)
}

pub fn Rows.period(self, first: Day, last: Day) -> Period {
  if last < first { fail @mistake("the period ends before it begins") }
  Period { first, last }
}

// Gives each name one spelling, the first that was seen, so that other code can compare with `==`.
pub type Spellings { by_key: Map<Text, Text> = Map() }

pub fn Spellings.new() -> Spellings { Spellings {} }

pub fn Spellings.settle(edit self, name: Str) -> Text {
  @by_key.get_or_insert_by(unicode.name_key(name), () => copy name)
}

// Each spelling's place in order of name, which doesn't depend on its case.
pub fn Spellings.ranks(self) -> Map<Text, Size> {
  var ranks = Map<Text, Size>()
  for at, key in @by_key.keys().sorted() { ranks[@by_key[key]] = at }
  ranks
}
