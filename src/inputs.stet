// Everything that the two agencies supplied, checked and put in order.
import ./borders { Border }
import ./counts { Return }
import ./histories
import ./patches { Membership, Patch }
import ./periods { Period }
import ./sheets { Sheet }
import ./spellings { Spellings }

pub data Sheets {
  registry_areas: Sheet,
  registry_counts: Sheet,
  health_areas: Sheet,
  health_counts: Sheet,
  borders: Sheet? = none,
}

pub type Inputs {
  // Both sources' returns, by their first day. No area has two for one day.
  pub readonly returns: List<Return>,
  pub readonly patches: List<Patch>,
  pub readonly memberships: List<Membership>,
  pub readonly borders: List<Border>,
}

// The patches cover the days of the returns. To ask about any other days, give them as `span`.
pub fn read(files: Sheets, span: Period? = none) -> Inputs {
  var villages = Spellings.new(), districts = Spellings.new(), areas = Spellings.new()
  registry = histories.read(:registry, files.registry_areas, edit districts, edit villages)
  health = histories.read(:health, files.health_areas, edit areas, edit villages)

  var returns = counts.read(:registry, files.registry_counts, edit districts)
  returns.append(counts.read(:health, files.health_counts, edit areas))

  // No two returns tie, so the blocks' numbers don't depend on the order of the rows. A name's
  // spelling does, so this goes by its rank.
  ranks = [districts.ranks(), areas.ranks()]
  returns.sort_by(filed => {
    side = Int(filed.area.side)
    (filed.period.first, side, ranks[side][filed.area.name])
  })

  grouped = patches.build(registry, health, window_for(returns, span))
  memberships = patches.memberships(grouped, registry, health)
  touching: List<Border> = if files.borders is some(sheet) {
    borders.read(sheet, grouped, edit villages)
  } else {
    []
  }

  Inputs { returns, patches: grouped, memberships, borders: touching }
}

// The days for which the tables are needed. A return that's partly in the span needs all of its
// own.
fn window_for(returns: [Return], span: Period?) -> Period {
  match (counts.window_of(returns), span) {
    (some(filed), some(asked)) => filed.joined(asked)
    (some(only), none) | (none, some(only)) => only
    (none, none) => Period { first: periods.first_day, last: periods.last_day }
  }
}
