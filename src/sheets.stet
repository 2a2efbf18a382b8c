// Reads a CSV file a row at a time, and words each mistake with its file and line.
import csv
import time
import unicode
import ./dittos { Ditto }
import ./headings { Heading, Need }
import ./periods { Day, Period }
import ./separators

// A mistake in an input file.
pub data Mistake { file: Text, line: Size, message: Text }

pub fn Mistake.words(self) -> Text { "{@file}:{@line}: {@message}" }

pub data Sheet { name: Text, text: Text }

pub type Rows {
  file: Str,
  reader: csv.Reader,
  ditto: Ditto?,  // The file is refused when the reader comes to this.
  pub readonly heading: Heading = Heading([]),
  needed: List<Column> = [],  // No other column is looked at.
}

pub data Column { name: Text, at: Size }

// Refuses the file for the first need that it doesn't meet.
//
// `needs_of` is given the heading, since a file may have a choice of columns. It's read here,
// since `csv.named_reader` refuses any name that's repeated.
pub fn Sheet.rows(self, needs_of: fn(Heading) -> List<Need>) -> Rows {
  separator = separators.choose(@text, needs_of)
  var rows = Rows {
    file: @name,
    reader: csv.reader(@text, separator),
    ditto: dittos.first(@text, separator),
  }

  if rows.read_row() {
    rows.heading = Heading(rows.reader.row)
    rows.reader.max_cells = rows.heading.names.size
  }

  rows.needed = needs_of(rows.heading).map(need => rows.column(need))
  rows
}

// Moves to the next row that has anything in the columns that are read, since spreadsheets often
// save empty ones.
pub fn Rows.next(edit self) -> Bool {
  while @read_row() {
    if @reader.row.size != @heading.names.size {
      fail @mistake("{csv.ErrorKind.wrong_cell_count.message()}")
    }

    if @needed.any(column => not @cell(column).is_empty()) { return true }
  }

  false
}

fn Rows.read_row(edit self) -> Bool {
  has_row = @reader.next() catch e {
    @refuse_ditto(e.line)

    // The only limit on cells is the heading's size.
    kind: csv.ErrorKind = if e.kind is :too_many_cells { :wrong_cell_count } else { e.kind }
    fail Mistake { file: @file, line: e.line, message: "{kind.message()}" }
  }

  @refuse_ditto(@line())
  has_row
}

// Fails if the reader has come to the row with the ditto mark.
fn Rows.refuse_ditto(self, reached: Size) {
  if @ditto is some(ditto) and ditto.row_line <= reached {
    fail Mistake {
      file: @file,
      line: ditto.line,
      message: "a quote isn't closed on its line, and may be a ditto mark. Write out what it stands for",
    }
  }
}

pub fn Rows.line(self) -> Size { @reader.line }

pub fn Rows.mistake(self, message: Str) -> Mistake {
  Mistake { file: @file, line: @line(), message }
}

// The column that meets one of the needs that the file was opened with. It mustn't be there twice.
pub fn Rows.column(self, need: Need) -> Column {
  for name in need.names {
    at = @heading.names.find_where(each => each == name) else continue
    if @heading.names.count(each => each == name) > 1 {
      fail @mistake("two columns are called {name}")
    }

    return Column { name, at }
  }

  fail @mistake("there's no column called {need.wording}")
}

pub fn Rows.cell(self, column: Column) -> Str { unicode.trim(@reader.row[column.at]) }

pub fn Rows.filled_cell(self, column: Column) -> Str {
  cell = @cell(column)
  if cell.is_empty() { fail @mistake("{column.name} is blank") }
  cell
}

// A cell's date, as one day, or its month, as all of that month's days.
pub fn Rows.days(self, column: Column) -> Period {
  cell = @filled_cell(column)
  periods.parse(cell)
    else fail @mistake("{column.name} is \"{cell}\", which {periods.not_a_period}")
}

// All the days of a cell's month.
pub fn Rows.month(self, column: Column) -> Period {
  cell = @filled_cell(column)
  month = time.YearMonth.parse(cell)
    else fail @mistake("{column.name} is \"{cell}\", which isn't a month like 2024-03")

  periods.days_of(month)
}

pub fn Rows.period(self, first: Day, last: Day) -> Period {
  if last < first { fail @mistake("the period ends before it begins") }
  Period { first, last }
}
