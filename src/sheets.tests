// Random worlds' files, saved again as valid CSV with one more column that may hold anything.
import random
import ./counts { Return }
import ./inputs { Sheets }
import ./model/worlds { World }
import ./sheet_edits { Grid, file_count, with_one_changed }

const all_separators: List<Text> = [",", ";", "\t", "|"]
const scraps: List<Text> = all_separators + [" ", "\n", "\r\n", "\"", "1", "é"]

// A note is made of just three scraps, so that it can look like rows or columns of its own.
fn random_note(edit rng: random.Rng) -> Text {
  few = List.filled_by(3, _ => scraps[rng.below(scraps.size)])
  var note = ""
  for _ in 0..rng.below(30) { note.add(few[rng.below(few.size)]) }
  note
}

// Whether a cell has several lines, and its opening quote would stand alone.
fn looks_like_ditto(cell: Str, separator: Str) -> Bool {
  cell.contains("\n")
    and [separator, "\n", "\r\n"].any(end => cell.trim_start_chars(" ").starts_with(end))
}

// A cell is quoted if it has to be, and now and then if it doesn't.
fn written(cell: Str, separator: Str, edit rng: random.Rng) -> Text {
  is_plain = [separator, "\"", "\n"].all(each => not cell.contains(each))
  if is_plain and rng.below(4) > 0 { cell } else { "\"{cell.replace("\"", "\"\"")}\"" }
}

// A heading's outer tabs are ignored, so commas or semicolons can give a file of tabs its two
// columns too. Then they come first, and it isn't a file of tabs.
fn has_two_readings(heading: [Text], separator: Str) -> Bool {
  middle = heading[1].trim()
  separator == "\t"
    and heading.size == 3
    and [",", ";"].any(other => middle.starts_with(other) and middle.ends_with(other))
}

// The same rows and a few empty ones, with any separator, and with notes in any position. Adds the
// file and line of each cell that looks like a ditto mark to `marks`.
fn annotated(plain: Sheet, edit marks: List<Text>, edit rng: random.Rng) -> Sheet {
  separator = all_separators[rng.below(all_separators.size)]
  notes = List.filled_by(1 + rng.below(3), _ => random_note(edit rng))
  ending = if rng.below(2) == 0 { "\n" } else { "\r\n" }
  var grid = Grid(plain)
  width = grid.width()
  for _ in 0..rng.below(3) {
    grid.rows.insert(1 + rng.below(grid.rows.size), List.filled<Text>(width, ""))
  }

  position = rng.below(width + 1)
  var text = if rng.below(4) == 0 { "\u{feff}" } else { "" }
  grid.insert_column(position, _ => notes[rng.below(notes.size)])
  if has_two_readings(grid.rows[0], separator) { grid.rows[0][position].add("x") }
  for row in grid.rows {
    for at, cell in row {
      if looks_like_ditto(cell, separator) { marks.push("{plain.name}:{text.count("\n") + 1}") }
      text.add(written(cell, separator, edit rng))
      text.add(if at < width { separator } else { ending })
    }
  }

  Sheet { name: plain.name, text }
}

// Whether the two give the same inputs, apart from the returns' lines.
fn are_read_alike(one: Sheets, other: Sheets) -> Bool {
  (a, b) = (inputs.read(one), inputs.read(other))
  a.returns.map(filed => Return { ..filed, line: 0 })
      == b.returns.map(filed => Return { ..filed, line: 0 })
    and a.patches == b.patches
    and a.memberships == b.memberships
    and a.borders == b.borders
}

fn is_refused_as_ditto(files: Sheets, file_and_line: Str) -> Bool {
  refusal = refusal_of(files)
  refusal.starts_with("{file_and_line}: ") and refusal.contains("may be a ditto mark")
}

test "a file is read as if a column of notes weren't there, unless one looks like a ditto mark" (
  seed: u64,
) {
  files = World(seed, :months).sheets
  var rng = random.new(seed), marks = List<Text>()
  noted =
    with_one_changed(files, each(0..file_count), sheet => annotated(sheet, edit marks, edit rng))
  if marks.first() is some(file_and_line) {
    expect is_refused_as_ditto(noted, file_and_line)
  } else {
    expect are_read_alike(noted, files)
  }
}

// The same file with a column of notes, as a person might type them, who knows nothing of CSV.
fn typed(plain: Sheet, edit rng: random.Rng) -> Sheet {
  separator = all_separators[rng.below(all_separators.size)]
  notes: List<Text> = ["\"", "\"", "\" ", "\"late\"", "by post", ""]
  var grid = Grid(plain)
  (count, position) = (grid.rows.size, rng.below(grid.width() + 1))
  grid.insert_column(position, _ => {
    if rng.below(count) < 3 { notes[rng.below(notes.size)] } else { "note" }
  })

  grid.sheet(separator, ending: "\n")
}

// This goes by the harm, and not by the rule for which cells are refused.
test "whatever is typed as a note, each row is read or the file is refused" (seed: u64) {
  files = World(seed, :months).sheets
  var rng = random.new(seed)
  noted = with_one_changed(files, each(0..file_count), sheet => typed(sheet, edit rng))
  if refusal_of(noted) == "none" { expect are_read_alike(noted, files) }
}

// The same file, with one of its headings misspelled.
fn misspelled(plain: Sheet, pick: u8) -> Sheet {
  var grid = Grid(plain)
  at = Int(pick) % grid.width()
  grid.rows[0][at].add("x")
  grid.sheet()
}

fn refusal_of(files: Sheets) -> Text {
  _ = inputs.read(files) catch e { return e.words() }
  "none"
}

test "a file that lacks a column is refused as if a column of notes weren't there" (
  seed: u64,
  pick: u8,
) {
  files = World(seed, :months).sheets
  which = each(0..file_count)
  var rng = random.new(seed), marks = List<Text>()
  lacking = with_one_changed(files, which, sheet => misspelled(sheet, pick))
  noted = with_one_changed(lacking, which, sheet => annotated(sheet, edit marks, edit rng))
  expect refusal_of(lacking).contains("there's no column called")
  if marks.first() is some(file_and_line) and file_and_line.ends_with(":1") {
    expect is_refused_as_ditto(noted, file_and_line)
  } else {
    expect refusal_of(noted) == refusal_of(lacking)
  }
}
