// The optional table of villages that touch.
import ./headings { Need }
import ./patches { Patch }
import ./sheets { Column, Rows, Sheet }
import ./spellings { Spellings }

// `patch` is a position in the list of patches.
pub data Village { name: Text, patch: Size }

pub data Border { one: Village, other: Village }

const village_column = Need(["village"])
const neighbor_column = Need(["neighbor", "neighbour"])

// Returns one border for each pair of patches that touch: the first in order of name.
pub fn read(sheet: Sheet, patches: [Patch], edit village_names: Spellings) -> List<Border> {
  var patch_of = Map<Text, Size>()
  for at, patch in patches {
    for name in patch.villages { patch_of[name] = at }
  }

  var rows = sheet.rows(_ => [village_column, neighbor_column])
  village = rows.column(village_column)
  neighbor = rows.column(neighbor_column)

  var borders = List<Border>()
  while rows.next() {
    a = read_village(rows, village, patch_of, edit village_names)
    b = read_village(rows, neighbor, patch_of, edit village_names)
    if a.patch == b.patch { continue }
    borders.push(
      if a.patch < b.patch { Border { one: a, other: b } } else { Border { one: b, other: a } }
    )
  }

  borders.sort_by(
    each => (each.one.patch, each.other.patch, each.one.name[..], each.other.name[..])
  )
  borders.dedup_by(each => (each.one.patch, each.other.patch))
  borders
}

fn read_village(
  rows: Rows,
  column: Column,
  patch_of: Map<Text, Size>,
  edit names: Spellings,
) -> Village {
  name = names.settle(rows.filled_cell(column))
  patch = patch_of.get(name) else fail rows.mistake("{name} is in neither source's table of areas")
  Village { name, patch }
}
