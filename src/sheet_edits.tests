// Ways for a test to change a sample's or a world's files, which have commas and no quotes.
import ./inputs { Sheets }
import ./sheets { Sheet }

// With borders.csv, which every world has.
pub const file_count = 5

pub fn all_of(files: Sheets) -> List<Sheet> {
  var all: List<Sheet> = [
    files.registry_areas,
    files.registry_counts,
    files.health_areas,
    files.health_counts,
  ]
  if files.borders is some(sheet) { all.push(sheet) }
  all
}

pub fn with_each_changed(files: Sheets, change: fn(Sheet) -> Sheet) -> Sheets {
  Sheets {
    registry_areas: change(files.registry_areas),
    registry_counts: change(files.registry_counts),
    health_areas: change(files.health_areas),
    health_counts: change(files.health_counts),
    borders: files.borders.map(sheet => change(sheet)),
  }
}

// `which` is a position in `all_of`.
pub fn with_one_changed(files: Sheets, which: Int, change: fn(Sheet) -> Sheet) -> Sheets {
  name = all_of(files)[which].name
  with_each_changed(files, sheet => if sheet.name == name { change(sheet) } else { sheet })
}

// A file's cells, with the heading as row 0.
pub data Grid { name: Text, rows: List<List<Text>> }

pub fn Grid.new(sheet: Sheet) -> Grid {
  rows = sheet.text.lines().map(line => line.split(',').map(cell => copy cell))
  Grid { name: sheet.name, rows }
}

pub fn Grid.width(self) -> Size { @rows[0].size }

// `cell_for` is given each row's position.
pub fn Grid.insert_column(edit self, position: Int, cell_for: fn(Int) -> Text) {
  for at in 0..@rows.size { @rows[at].insert(position, cell_for(at)) }
}

// The cells are written as they are, so this may not be valid CSV.
pub fn Grid.sheet(self, separator: Str = ",", ending: Str = "") -> Sheet {
  Sheet { name: @name, text: @rows.map(row => row.join(separator)).join("\n") + ending }
}
