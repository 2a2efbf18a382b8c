// Which area each village was in on each day, by each agency's table.
import ./counts { Area, Side }
import ./headings { Need }
import ./periods { Day, Entry, Period, Timeline }
import ./sheets { Mistake, Sheet }
import ./spellings { Spellings }

// A village's unbroken time in one area.
pub type Stay = Entry<Area>

// A village's stays in the areas of one source.
pub type History = Timeline<Area>

// Whether all of a history's areas are this source's.
pub spec fn is_of(side: Side, history: History) -> Bool {
  every stay in history.entries { stay.value.side == side }
}

// One row of an areas file.
data Listing { area: Area, period: Period, line: Size }

const village_column = Need(["village"])
const from_column = Need(["from"])
const to_column = Need(["to"])

// Returns the history of each village.
pub fn read(
  side: Side,
  sheet: Sheet,
  edit area_names: Spellings,
  edit village_names: Spellings,
) -> Map<Text, History> {
  claim if succeeds {
    every _, history in result { is_of(side, history) }
  }

  var rows = sheet.rows(_ => [side.area_column(), village_column, from_column, to_column])
  area = rows.column(side.area_column())
  village = rows.column(village_column)
  opening = rows.column(from_column)
  closing = rows.column(to_column)

  var listings = Map<Text, List<Listing>>()
  while rows.next() {
    invariant every _, listed in listings {
      every each in listed { each.area.side == side }
    }

    name = area_names.settle(rows.filled_cell(area))
    village_name = village_names.settle(rows.filled_cell(village))
    first = if rows.cell(opening).is_empty() { periods.first_day } else { rows.days(opening).first }
    last = if rows.cell(closing).is_empty() { periods.last_day } else { rows.days(closing).last }
    listing = Listing {
      area: Area { side, name },
      period: rows.period(first, last),
      line: rows.line(),
    }

    listings.get_or_insert(village_name, []).push(listing)
  }

  var histories = Map<Text, History>()
  for name, listed in listings { histories[name] = history_of(name, listed, sheet.name) }
  histories
}

// Rows for the same area may overlap or follow each other, as when a table is reissued each year.
fn history_of(village: Str, listings: [Listing], file: Str) -> History {
  // The village is in an area on just the days that some row says so.
  claim if succeeds {
    every area: Area {
      every day: Day { result.holds(area, day) == lists(listings, area, day) }
    }
  }

  // The rows are only refused if they put it in two areas on one day.
  claim if fails {
    any day: Day {
      any one in listings {
        any other in listings {
          one.area != other.area and one.period.includes(day) and other.period.includes(day)
        }
      }
    }
  }

  claim if succeeds {
    every stay in result.entries {
      any listing in listings { listing.area == stay.value }
    }
  }

  var runs = List<Listing>()
  sorted = listings.sorted_by(each => each.period.first)
  for at, listing in sorted {
    invariant every area: Area {
      every day: Day { lists(runs, area, day) == lists(sorted[..at], area, day) }
    }

    invariant every run in runs {
      every k in at..sorted.size { run.period.first <= sorted[k].period.first }
    }

    if edit runs.last() is some(run) {
      if run.area == listing.area and listing.period.first <= run.period.last + 1 {
        // Keep the line of the row that reaches furthest, since any clash is with that one.
        if listing.period.last > run.period.last { run.line = listing.line }
        run.period = run.period.joined(listing.period)
        continue
      }

      if listing.period.first <= run.period.last {
        prove lists(sorted[..at], run.area, listing.period.first)
        clash = "{run.area.words()} (line {run.line}) and {listing.area.name}"
        fail Mistake { file, line: listing.line, message: "{village} is in both {clash} at once" }
      }
    }

    runs.push(listing)
  }

  var history = History.new()
  for at, run in runs {
    invariant history.entries.size == at and every k in 0..at {
      history.entries[k].period == runs[k].period and history.entries[k].value == runs[k].area
    }

    history.add(run.period, run.area)
  }

  history
}

spec fn lists(listings: [Listing], area: Area, day: Int) -> Bool {
  any listing in listings { listing.area == area and listing.period.includes(day) }
}
