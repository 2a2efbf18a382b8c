// Everything that the two agencies supplied, checked and put in order.
import ./borders { Border }
import ./counts { Return }
import ./periods { Period }
import ./places { Membership, Patch }
import ./sheets { Sheet, Spellings }

pub data Sheets {
  registry_areas: Sheet,
  registry_counts: Sheet,
  health_areas: Sheet,
  health_counts: Sheet,
  borders: Sheet? = none,
}

pub type Inputs {
  // Both sources' returns, by their first day. No area has two for one day.
  pub readonly returns: List<Return>,
  pub readonly patches: List<Patch>,
  pub readonly memberships: List<Membership>,
  pub readonly borders: List<Border>,
}

pub fn read(files: Sheets) -> Inputs {
  var villages = Spellings.new(), districts = Spellings.new(), areas = Spellings.new()
  registry = places.read(:registry, files.registry_areas, edit districts, edit villages)
  health = places.read(:health, files.health_areas, edit areas, edit villages)

  var returns = counts.read(:registry, files.registry_counts, edit districts)
  returns.append(counts.read(:health, files.health_counts, edit areas))

  // No two returns tie, so the blocks' numbers don't depend on the order of the rows. A name's
  // spelling does, so this goes by its rank.
  ranks = [districts.ranks(), areas.ranks()]
  returns.sort_by(filed => {
    side = Int(filed.area.side)
    (filed.period.first, side, ranks[side][filed.area.name])
  })

  window = counts.window_of(returns)
    else Period { first: periods.first_day, last: periods.last_day }
  patches = places.patches(registry, health, window)
  memberships = places.memberships(patches, registry, health)
  touching: List<Border> = if files.borders is some(sheet) {
    borders.read(sheet, patches, edit villages)
  } else {
    []
  }

  Inputs { returns, patches, memberships, borders: touching }
}
