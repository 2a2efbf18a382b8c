// Reads a CSV file a row at a time, and words each mistake with its file and line.
import csv
import time
import unicode
import ./periods { Day, Period }

// A mistake in an input file.
pub data Mistake { file: Text, line: Size, message: Text }

pub fn Mistake.words(self) -> Text { "{@file}:{@line}: {@message}" }

pub data Sheet { name: Text, text: Text }

pub type Rows { file: Str, reader: csv.Reader }

pub data Column { name: Text, at: Size }

pub fn Sheet.rows(self) -> Rows {
  reader = with_headings(@text) catch e {
    fail Mistake { file: @name, line: e.line, message: "{e.kind.message()}" }
  }

  Rows { file: @name, reader }
}

fn with_headings(text: Str) -> csv.Reader {
  var reader = csv.named_reader(text, csv.guess_separator(text))
  reader.rename_columns(name => unicode.name_key(name))
  reader
}

// Moves to the next row that has anything in it, since spreadsheets often save empty ones.
pub fn Rows.next(edit self) -> Bool {
  loop {
    has_row = @reader.next() catch e {
      fail Mistake { file: @file, line: e.line, message: "{e.kind.message()}" }
    }

    if not has_row { return false }
    if @reader.row.any(cell => not unicode.trim(cell).is_empty()) { return true }
  }
}

pub fn Rows.line(self) -> Size { @reader.line }

pub fn Rows.mistake(self, message: Str) -> Mistake {
  Mistake { file: @file, line: @line(), message }
}

pub fn Rows.has_column(self, name: Str) -> Bool { @reader.names.any(each => each == name) }

// The column with the first of these names that the file has.
pub fn Rows.column(self, names: [Str]) -> Column {
  for name in names {
    if @reader.names.find_where(each => each == name) is some(at) { return Column { name, at } }
  }

  fail @mistake("there's no column called {names.join(" or ")}")
}

pub fn Rows.cell(self, column: Column) -> Str { unicode.trim(@reader.row[column.at]) }

pub fn Rows.filled_cell(self, column: Column) -> Str {
  cell = @cell(column)
  if cell.is_empty() { fail @mistake("{column.name} is blank") }
  cell
}

// A cell's date, as one day, or its month, as all of that month's days.
pub fn Rows.days(self, column: Column) -> Period {
  cell = @filled_cell(column)
  if time.Date.parse(cell) is some(date) {
    return Period { first: date.day_number(), last: date.day_number() }
  }

  month = time.YearMonth.parse(cell) else fail @mistake(
    "{column.name} is \"{cell}\", which isn't a date like 2024-03-31 or a month like 2024-03"
  )

  days_of(month)
}

// All the days of a cell's month.
pub fn Rows.month(self, column: Column) -> Period {
  cell = @filled_cell(column)
  month = time.YearMonth.parse(cell)
    else fail @mistake("{column.name} is \"{cell}\", which isn't a month like 2024-03")

  days_of(month)
}

fn days_of(month: time.YearMonth) -> Period {
  Period { first: month.first_day().day_number(), last: month.last_day().day_number() }
}

pub fn Rows.period(self, first: Day, last: Day) -> Period {
  if last < first { fail @mistake("the period ends before it begins") }
  Period { first, last }
}

// Gives each name one spelling, the first that was seen, so that other code can compare with `==`.
pub type Spellings { by_key: Map<Text, Text> = Map() }

pub fn Spellings.new() -> Spellings { Spellings {} }

pub fn Spellings.settle(edit self, name: Str) -> Text {
  @by_key.get_or_insert_by(unicode.name_key(name), () => copy name)
}

// Each spelling's place in order of name, which doesn't depend on its case.
pub fn Spellings.ranks(self) -> Map<Text, Size> {
  var ranks = Map<Text, Size>()
  for at, key in @by_key.keys().sorted() { ranks[@by_key[key]] = at }
  ranks
}
