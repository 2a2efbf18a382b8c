import ./model/worlds { Scale, World, number }
import ./samples { sample, sheet }
import ./sheet_edits { Grid, all_of, file_count, with_each_changed, with_one_changed }

fn patches_of(districts: Str, areas: Str) -> Text {
  inputs = read(sample(districts, areas)) catch e { return e.words() }
  inputs.patches.map(patch => patch.villages.join("+")).join(" ")
}

test "villages share a patch only if both sources always kept them together" {
  expect patches_of("N,Elm,, N,Ash,, N,Oak,,", "H,Ash,, H,Elm,, J,Oak,,") == "Ash+Elm Oak"
  expect patches_of("N,Ash,, N,Elm,,2024-01 S,Elm,2024-02,", "H,Ash,, H,Elm,,") == "Ash Elm"
  expect patches_of("N,Ash,,", "H,Elm,,") == "Ash Elm"
}

test "a village's name matches whatever its case" {
  expect patches_of("N,Évora,,", "H,ÉVORA,,") == "Évora"
}

test "an accent makes another name" { expect patches_of("N,Évora,,", "H,Evora,,") == "Evora Évora" }

test "rows that repeat or continue a listing are one listing" {
  expect patches_of("N,Ash,, N,Elm,2024-01, N,Elm,,2023-12 N,Elm,2020-01,2020-02", "") == "Ash+Elm"
}

test "a village can't be in two areas of one source at once" {
  expect patches_of("N,Ash,,2024-01 S,Ash,2024-01-31,", "")
    == "registry-areas.csv:3: Ash is in both registry district N (line 2) and S at once"
  expect patches_of("", "H,Ash,,2020-01 H,Ash,2020-02, H,Ash,2021-01,2021-01 J,ash,2024-01,")
    == "health-areas.csv:5: Ash is in both health area H (line 3) and J at once"
}

test "a bad listing is refused" {
  expect patches_of("N,,,", "") == "registry-areas.csv:2: village is blank"
  expect patches_of("N,Ash,2024-02,2024-01", "")
    == "registry-areas.csv:2: the period ends before it begins"
}

test "returns are put in order, and take their area's spelling from its table" {
  inputs = read(sample("North,Ash,,", "", "S,2024-02,1 NORTH,2024-02,2", "north,2024-01,2024-03,3"))
  expect inputs.returns.map(filed => filed.area.words()).join(", ")
    == "health area north, registry district North, registry district S"
}

fn borders_of(rows: Str, headings: Str = "village,neighbor") -> Text {
  files = sample("N,Ash,, N,Elm,, S,Oak,,", "H,Yew,,")
  inputs = read(Sheets { ..files, borders: sheet("borders.csv", headings, rows) }) catch e {
    return e.words()
  }

  inputs.borders.map(border => "{border.one.name}-{border.other.name}").join(" ")
}

test "one border is kept for each pair of patches" {
  expect borders_of("Yew,Oak Elm,Oak oak,ash Ash,Elm Ash,Ash") == "Ash-Oak Oak-Yew"
}

test "a border with an unknown village is refused" {
  expect borders_of("Ash,Oak Ash,Oke") == "borders.csv:3: Oke is in neither source's table of areas"
}

test "neighbor may be spelled with a u" {
  expect borders_of("Ash,Oak", "village,neighbour") == "Ash-Oak"
}

test "a table may have two columns called code" {
  files = sample("North,Ash,,", "Hill,Ash,,", "North,2024-01,10", "Hill,2024-01,2024-01,12")
  coded = sheet("registry-areas.csv", "code,district,code,village,from,to", "7,North,701,Ash,,")
  is_same = read(Sheets { ..files, registry_areas: coded }) == read(files)
  expect is_same
}

// Every heading that means something in some file.
const known_headings: List<Text> = [
  "area", "district", "village", "month", "from", "to", "births", "neighbor",
]

// The sheet with one more column, if it has none of that name.
fn widened(narrow: Sheet, heading: Str, position: u8) -> Sheet {
  if has_heading(narrow, heading) or would_redate(narrow, heading) { return narrow }
  with_column(narrow, heading, position)
}

fn has_heading(file: Sheet, heading: Str) -> Bool { Grid(file).rows[0].has(heading) }

// Whether this column would change what a row says.
fn would_redate(file: Sheet, heading: Str) -> Bool {
  (heading == "from" or heading == "to") and has_heading(file, "month")
}

fn with_column(narrow: Sheet, heading: Str, position: u8) -> Sheet {
  var grid = Grid(narrow)
  at = Int(position) % (grid.width() + 1)
  grid.insert_column(at, row => if row == 0 { heading } else { "2024-01" })
  grid.sheet()
}

// A world's files may use either source's word for an area. This has the one that README.md gives.
fn with_own_heading(file: Sheet) -> Sheet {
  var grid = Grid(file)
  if file.name.starts_with("registry") { grid.rows[0][0] = "district" }
  if file.name.starts_with("health") { grid.rows[0][0] = "area" }
  grid.sheet()
}

test "beside the README's columns, any other is ignored" (seed: u64, position: u8) {
  heading = known_headings[each(0..known_headings.size)]
  files = World(seed, :months).sheets
  wider = with_each_changed(files, file => widened(with_own_heading(file), heading, position))
  is_same = read(wider) == read(files)
  expect is_same
}

// Each copy is a position, and whether its heading is in capitals.
test "a repeated column is refused by name if it's read, and otherwise ignored" (
  seed: u64,
  pick: u8,
  copies: [(u8, Bool); 3],
) {
  heading = (known_headings + ["code"])[Int(pick) % (known_headings.size + 1)]
  files = World(seed, :months).sheets
  headed = with_each_changed(files, with_own_heading)
  which = each(0..file_count)
  var file = all_of(headed)[which]
  if would_redate(file, heading) { return }
  refusal: Text? = if has_heading(file, heading) {
    "{file.name}:1: two columns are called {heading}"
  } else {
    none
  }

  for (position, is_upper) in copies[..each(1..=3)] {
    file = with_column(file, if is_upper { heading.upper_ascii() } else { heading }, position)
  }

  given = read(with_one_changed(headed, which, _ => file)) catch e {
    expect refusal == e.words()
    return
  }

  is_same = given == read(files)
  expect refusal is none and is_same
}

test "villages that were founded on different days, before any return, are handled as one" {
  districts = "N,Ash,1951-03-09, N,Elm,1987-11-20, N,Oak,1990-01,2031-05"
  given = read(sample(districts, "H,Ash,, H,Elm,, H,Oak,,", "N,2024-01,1"))
  expect given.patches.map(patch => patch.villages.join("+")) == ["Ash+Elm+Oak"]
}

// The work is the patches times their returns, so there mustn't be more than the returns need.
test "villages share a patch just if they're together from the first return to the last" (
  seed: u64,
) {
  world = World(seed, each(Scale.all))
  first = world.rows.map(row => row.first).min() else return
  last = world.rows.map(row => row.last).max() else return
  var members = List<(Int, Int)>()
  for at, patch in read(world.sheets).patches {
    for village in patch.villages { members.push((at, number(village))) }
  }

  for (patch, village) in members {
    for (other_patch, other) in members {
      expect (patch == other_patch)
        == world.area_on.all(side => side[village][first..=last] == side[other][first..=last])
    }
  }
}
