// The terms and lemmas by which the cells are proved right. `all` is every return.
part of coverage

spec fn is_within(all: [Return], window: Period?) -> Bool {
  every filed in all { window is some(days) and days.contains(filed.period) }
}

// Each return is in its area's timeline, and the timelines have nothing else.
spec fn is_index(by_area: Map<Area, Timeline<Size>>, all: [Return]) -> Bool {
  (every at, filed in all {
    by_area.get(filed.area) is some(filings)
      and any span in filings.spans { span.value == at and span.period == filed.period }
  })
    and every area, filings in by_area {
      every span in filings.spans {
        span.value < all.size
          and all[span.value].area == area
          and all[span.value].period == span.period
      }
    }
}

// Throughout a piece of its history, a village is in just the area that the piece names.
proof fn only_area(history: History, stay: Span<Area?>) {
  require history.agrees_with(stay)
  claim every day: Day {
    if stay.period.includes(day) {
      every area: Area { history.holds(area, day) == (stay.value == area) }
    }
  }
}

// Throughout a piece of its filings, an area has just the return that the piece names.
proof fn only_return(coverage: Coverage, area: Area, filings: Timeline<Size>, piece: Span<Size?>) {
  require coverage.returns_by_area.get(area) == filings and filings.agrees_with(piece)
  claim if piece.value is some(named) { named < coverage.returns.size }
  claim every day: Day {
    if piece.period.includes(day) {
      every at, filed in coverage.returns {
        (filed.area == area and filed.period.includes(day))
          == (piece.value is some(named) and named == at)
      }
    }
  }
}

pub spec fn are_right(
  covers: [Span<Cover>],
  all: [Return],
  history: History,
  period: Period,
) -> Bool {
  every span in covers {
    period.contains(span.period) and span.value.is_right_for(all, history, span.period)
  }
}
