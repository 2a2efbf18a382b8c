// The terms and lemmas by which the cells are proved right. `all` is every return.
part of coverage

spec fn is_within(all: [Return], window: Period?) -> Bool {
  every filed in all { window is some(days) and days.contains(filed.period) }
}

// Each return is in its area's timeline, and the timelines have nothing else.
spec fn is_index(by_area: Map<Area, Timeline<Size>>, all: [Return]) -> Bool {
  (every at, filed in all {
    by_area.get(filed.area) is some(filings)
      and any entry in filings.entries { entry.value == at and entry.period == filed.period }
  })
    and every area, filings in by_area {
      every entry in filings.entries {
        entry.value < all.size
          and all[entry.value].area == area
          and all[entry.value].period == entry.period
      }
    }
}

// Throughout a stretch of its history, a village is in just the area that the stretch names.
proof fn only_area(history: History, stretch: Entry<Area?>) {
  require history.agrees_with(stretch)
  claim every day: Day {
    if stretch.period.includes(day) {
      every area: Area { history.holds(area, day) == (stretch.value == area) }
    }
  }
}

// Throughout a piece of its filings, an area has just the return that the piece names.
proof fn only_return(coverage: Coverage, area: Area, filings: Timeline<Size>, piece: Entry<Size?>) {
  require coverage.returns_by_area.get(area) == filings and filings.agrees_with(piece)
  claim if piece.value is some(named) { named < coverage.returns.size }
  claim every day: Day {
    if piece.period.includes(day) {
      every at, filed in coverage.returns {
        (filed.area == area and filed.period.includes(day))
          == (piece.value is some(named) and named == at)
      }
    }
  }
}

pub spec fn are_right(
  covers: [Entry<Cover>],
  all: [Return],
  history: History,
  period: Period,
) -> Bool {
  every entry in covers {
    period.contains(entry.period) and entry.value.is_right_for(all, history, entry.period)
  }
}
