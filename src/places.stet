// Which area each village was in on each day, by each agency's table.
import ./counts { Area, Side }
import ./periods { Day, Period, Entry, Timeline }
import ./sheets { Mistake, Sheet, Spellings }
import ./terms { is_in_during }

// A village's unbroken time in one area.
pub type Stay = Entry<Area>

// A village's stays in the areas of one source.
pub type History = Timeline<Area>

// Villages that both agencies keep together from the first return to the last, or further if a span
// reaches further. No count can tell them apart, so they're handled as one, and the work grows with
// the boundaries and not with the villages. The histories have just those days.
pub type Patch {
  pub readonly villages: List<Text>,
  pub readonly registry: History,
  pub readonly health: History,
}
  claim is_of(:registry, @registry) and is_of(:health, @health)

// Whether all of a history's areas are this source's.
pub spec fn is_of(side: Side, history: History) -> Bool {
  every stay in history.entries { stay.value.side == side }
}

pub fn Patch.history(self, side: Side) -> read History {
  match side {
    :registry => @registry
    :health => @health
  }
}

// The areas of either source that hold the patch on some day of a period. One may be there twice.
pub fn Patch.areas_in(self, period: Period) -> List<Area> {
  claim every area: Area { result.has(area) == is_in_during(self, area, period) }

  (@registry.entries + @health.entries)
    .filter(stay => stay.period.overlaps(period))
    .map(stay => stay.value)
}

// One row of an areas file.
data Listing { area: Area, period: Period, line: Size }

// Returns the history of each village.
pub fn read(
  side: Side,
  sheet: Sheet,
  edit area_names: Spellings,
  edit village_names: Spellings,
) -> Map<Text, History> {
  claim if succeeds {
    every _, history in result { is_of(side, history) }
  }

  var rows = sheet.rows(_ => [side.area_column(), ["village"], ["from"], ["to"]])
  [area, village, opening, closing] = copy rows.columns else panic("each need has a column")

  var listings = Map<Text, List<Listing>>()
  while rows.next() {
    invariant every _, listed in listings {
      every each in listed { each.area.side == side }
    }

    name = area_names.settle(rows.filled_cell(area))
    village_name = village_names.settle(rows.filled_cell(village))
    first = if rows.cell(opening).is_empty() { periods.first_day } else { rows.days(opening).first }
    last = if rows.cell(closing).is_empty() { periods.last_day } else { rows.days(closing).last }
    listing = Listing {
      area: Area { side, name },
      period: rows.period(first, last),
      line: rows.line(),
    }

    listings.get_or_insert(village_name, []).push(listing)
  }

  var histories = Map<Text, History>()
  for name, listed in listings { histories[name] = history_of(name, listed, sheet.name) }
  histories
}

// Rows for the same area may overlap or follow each other, as when a table is reissued each year.
fn history_of(village: Str, listings: [Listing], file: Str) -> History {
  // The village is in an area on just the days that some row says so.
  claim if succeeds {
    every area: Area {
      every day: Day { result.holds(area, day) == lists(listings, area, day) }
    }
  }

  // The rows are only refused if they put it in two areas on one day.
  claim if fails {
    any day: Day {
      any one in listings {
        any other in listings {
          one.area != other.area and one.period.includes(day) and other.period.includes(day)
        }
      }
    }
  }

  claim if succeeds {
    every stay in result.entries {
      any listing in listings { listing.area == stay.value }
    }
  }

  var runs = List<Listing>()
  sorted = listings.sorted_by(each => each.period.first)
  for at, listing in sorted {
    invariant every area: Area {
      every day: Day { lists(runs, area, day) == lists(sorted[..at], area, day) }
    }

    invariant every run in runs {
      every k in at..sorted.size { run.period.first <= sorted[k].period.first }
    }

    if edit runs.last() is some(run) {
      if run.area == listing.area and listing.period.first <= run.period.last + 1 {
        // Keep the line of the row that reaches furthest, since any clash is with that one.
        if listing.period.last > run.period.last { run.line = listing.line }
        run.period = run.period.joined(listing.period)
        continue
      }

      if listing.period.first <= run.period.last {
        prove lists(sorted[..at], run.area, listing.period.first)
        clash = "{run.area.words()} (line {run.line}) and {listing.area.name}"
        fail Mistake { file, line: listing.line, message: "{village} is in both {clash} at once" }
      }
    }

    runs.push(listing)
  }

  var history = History.new()
  for at, run in runs {
    invariant history.entries.size == at and every k in 0..at {
      history.entries[k].period == runs[k].period and history.entries[k].value == runs[k].area
    }

    history.add(run.period, run.area)
  }

  history
}

spec fn lists(listings: [Listing], area: Area, day: Int) -> Bool {
  any listing in listings { listing.area == area and listing.period.includes(day) }
}

// The patches, and the villages in each, are in order of name.
pub fn patches(
  registry: Map<Text, History>,
  health: Map<Text, History>,
  window: Period,
) -> List<Patch> {
  proved require every _, history in registry { is_of(:registry, history) }
  proved require every _, history in health { is_of(:health, history) }

  // Each village of either table is in a patch, which has its areas for each day of the window.
  claim every village: Text {
    (registry.has(village) or health.has(village))
      == any patch in result { patch.villages.has(village) }
  }

  claim every patch in result {
    patch.villages.size > 0 and every village in patch.villages {
      is_history_of(village, patch.registry, registry, window)
        and is_history_of(village, patch.health, health, window)
    }
  }

  var found = List<Patch>()
  groups = kept_together(registry, health, window)
  for histories, members in groups {
    prove is_history_of(members[0], histories.0, registry, window)
      and is_history_of(members[0], histories.1, health, window)
    prove every stay in histories.0.entries { histories.0.holds(stay.value, stay.period.first) }
    prove every stay in histories.1.entries { histories.1.holds(stay.value, stay.period.first) }
    found.push(Patch { villages: members, registry: histories.0, health: histories.1 })
  }

  found
}

// The villages that have each pair of histories.
fn kept_together(
  registry: Map<Text, History>,
  health: Map<Text, History>,
  window: Period,
) -> Map<(History, History), List<Text>> {
  claim every village: Text {
    (registry.has(village) or health.has(village))
      == any _, members in result { members.has(village) }
  }

  claim every histories, members in result {
    members.size > 0 and every village in members {
      is_history_of(village, histories.0, registry, window)
        and is_history_of(village, histories.1, health, window)
    }
  }

  villages = Set.of(registry.keys() + health.keys()).keys().sorted()
  prove every village: Text {
    (registry.has(village) or health.has(village)) == villages.has(village)
  }

  var groups = Map<(History, History), List<Text>>()
  for at, village in villages {
    invariant every k in 0..at {
      any _, members in groups { members.has(villages[k]) }
    }

    invariant every histories, members in groups {
      members.size > 0 and every each in members {
        villages.has(each)
          and is_history_of(each, histories.0, registry, window)
          and is_history_of(each, histories.1, health, window)
      }
    }

    histories = (history_in(registry, village, window), history_in(health, village, window))
    groups.get_or_insert(histories, []).push(village)
  }

  groups
}

fn history_in(table: Map<Text, History>, village: Text, window: Period) -> History {
  claim is_history_of(village, result, table, window)

  if table.get(village) is some(own) { own.within(window) } else { History.new() }
}

// Whether a history has the village in just the areas that the table does, on the window's days.
spec fn is_history_of(
  village: Text,
  history: History,
  table: Map<Text, History>,
  window: Period,
) -> Bool {
  every area: Area {
    every day: Day {
      history.holds(area, day)
        == (window.includes(day) and table.get(village) is some(own) and own.holds(area, day))
    }
  }
}

// A village that's in an area at some time, even outside the window. `patch` is its patch's
// position.
pub data Membership { village: Text, patch: Size, area: Area }

// For each patch and each area that any of its villages is ever in, the first such village.
pub fn memberships(
  all: [Patch],
  registry: Map<Text, History>,
  health: Map<Text, History>,
) -> List<Membership> {
  var found = List<Membership>()
  for at, patch in all {
    var seen = Set<Area>()
    for village in patch.villages {
      for stay in stays_in(registry, village) + stays_in(health, village) {
        if seen.add(stay.value) {
          found.push(Membership { village, patch: at, area: stay.value })
        }
      }
    }
  }

  found
}

fn stays_in(table: Map<Text, History>, village: Text) -> List<Stay> {
  table.get(village)?.entries else []
}
