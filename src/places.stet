// Which area each village was in on each day, by each agency's table.
import ./counts { Area, Side }
import ./periods { Period, Timeline }
import ./sheets { Mistake, Sheet, Spellings }

// The areas of one source that a village has been in.
pub type History = Timeline<Area>

// Villages that both agencies have always kept together. No count can tell them apart, so they're
// handled as one, and the work grows with the boundaries and not with the villages.
pub type Patch {
  pub readonly villages: List<Text>,
  pub readonly registry: History,
  pub readonly health: History,
}
  claim is_of(:registry, @registry) and is_of(:health, @health)

// Whether all of a history's areas are this source's.
pub spec fn is_of(side: Side, history: History) -> Bool {
  every stay in history.spans { stay.value.side == side }
}

pub fn Patch.history(self, side: Side) -> read History {
  match side {
    :registry => @registry
    :health => @health
  }
}

// One row of an areas file.
data Listing { area: Area, period: Period, line: Size }

// Returns the history of each village.
pub fn read(
  side: Side,
  sheet: Sheet,
  edit area_names: Spellings,
  edit village_names: Spellings,
) -> Map<Text, History> {
  claim if succeeds {
    every _, history in result { is_of(side, history) }
  }

  var rows = sheet.rows()
  area = rows.column(["area", "district"])
  village = rows.column(["village"])
  opening = rows.column(["from"])
  closing = rows.column(["to"])

  var listings = Map<Text, List<Listing>>()
  while rows.next() {
    invariant every _, listed in listings {
      every each in listed { each.area.side == side }
    }

    name = area_names.settle(rows.filled_cell(area))
    village_name = village_names.settle(rows.filled_cell(village))
    first = if rows.cell(opening).is_empty() { periods.first_day } else { rows.days(opening).first }
    last = if rows.cell(closing).is_empty() { periods.last_day } else { rows.days(closing).last }
    listing = Listing {
      area: Area { side, name },
      period: rows.period(first, last),
      line: rows.line(),
    }

    listings.get_or_insert(village_name, []).push(listing)
  }

  var histories = Map<Text, History>()
  for name, listed in listings { histories[name] = history_of(name, listed, sheet.name) }
  histories
}

// Rows for the same area may overlap or follow each other, as when a table is reissued each year.
fn history_of(village: Str, listings: [Listing], file: Str) -> History {
  claim if succeeds {
    every stay in result.spans {
      any listing in listings { listing.area == stay.value }
    }
  }

  var stays = List<Listing>()
  for listing in listings.sorted_by(each => each.period.first) {
    if edit stays.last() is some(stay) {
      if stay.area == listing.area and listing.period.first <= stay.period.last + 1 {
        // Keep the line of the row that reaches furthest, since any clash is with that one.
        if listing.period.last > stay.period.last { stay.line = listing.line }
        stay.period = stay.period.joined(listing.period)
        continue
      }

      if listing.period.first <= stay.period.last {
        clash = "{stay.area.words()} (line {stay.line}) and {listing.area.name}"
        fail Mistake { file, line: listing.line, message: "{village} is in both {clash} at once" }
      }
    }

    stays.push(listing)
  }

  var history = History.new()
  for stay in stays { history.add(stay.period, stay.area) }
  history
}

// The patches, and the villages in each, are in order of name.
pub fn patches(registry: Map<Text, History>, health: Map<Text, History>) -> List<Patch> {
  proved require every _, history in registry { is_of(:registry, history) }
  proved require every _, history in health { is_of(:health, history) }

  villages = Set.of(registry.keys() + health.keys()).keys().sorted()
  groups = villages.group_by(village => {
    (registry.get(village) else History.new(), health.get(village) else History.new())
  })

  groups.map((histories, members) => {
    Patch { villages: members, registry: histories.0, health: histories.1 }
  })
}
