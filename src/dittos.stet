// Finds quotes that may have been typed as ditto marks. To CSV, two of those make one cell of all
// the rows between them.
import csv

// `line` has the quote, and `row_line` is where its row begins.
pub data Ditto { line: Size, row_line: Size }

// The first quote that stands alone, and opens a cell of several lines. This looks at the text,
// since a reader may refuse such a cell for how it ends, which would hide the cause.
pub fn first(text: Str, separator: csv.Separator) -> Ditto? {
  var rest = text.trim_prefix("\u{feff}"), line = 1, row_line = 1
  loop {
    (unquoted, some(opened)) = rest.cut('"') else return none

    // A quote inside a cell opens nothing, and no reader gets past it.
    if unquoted.bytes.last() is some(before) and before != separator and before != '\n' {
      return none
    }

    breaks = unquoted.count("\n")
    line += breaks
    if breaks > 0 { row_line = line }

    (cell, after) = cut_cell(opened)
    if cell.has('\n') and stands_alone(cell, separator) { return Ditto { line, row_line } }
    line += cell.count("\n")
    rest = after
  }
}

// Cuts what follows an opening quote at the closing one, or at the end if there's none.
fn cut_cell(opened: Str) -> (Str, Str) {
  var rest = opened
  loop {
    (_, some(after)) = rest.cut('"') else return (opened, "")
    rest = after.strip_prefix("\"") else return (opened[..opened.size - after.size - 1], after)
  }
}

fn stands_alone(cell: Str, separator: csv.Separator) -> Bool {
  next = cell.trim_start_chars(" ")
  next.get(0) == separator or next.starts_with("\n") or next.starts_with("\r\n")
}
