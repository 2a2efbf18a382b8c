// Works out which return of each source counts a village on each day.
import ./counts { Area, Return }
import ./periods { Period, Span, Timeline }
import ./places { History, Patch }

// What one source has for a village on a day. A return is named by its position in the list.
pub type Cover = counted(Size) | no_return(Area) | no_area

// A period in which neither source's cover of a patch changes.
pub data Cell { period: Period, registry: Cover, health: Cover }

pub type Coverage {
  // From the first day of any return to the last, or none if there are no returns.
  window: Period?,
  returns_by_area: Map<Area, Timeline<Size>>,
}

// The returns have to be in order of their first days.
pub fn Coverage.new(returns: [Return]) -> Coverage {
  var window: Period? = none, returns_by_area = Map<Area, Timeline<Size>>()
  for at, filed in returns {
    window = filed.period.joined(window else filed.period)
    returns_by_area.get_or_insert(filed.area, Timeline.new()).add(filed.period, at)
  }

  Coverage { window, returns_by_area }
}

// A patch's cells in order, with one for every day that's in the window.
pub fn Coverage.cells(self, patch: Patch) -> List<Cell> {
  window = @window else return []
  var cells = List<Cell>()
  for outer in @covers(patch.registry, window) {
    for inner in @covers(patch.health, outer.period) {
      cells.push(Cell { period: inner.period, registry: outer.value, health: inner.value })
    }
  }

  cells
}

fn Coverage.covers(self, history: History, period: Period) -> List<Span<Cover>> {
  var covers = List<Span<Cover>>()
  for stay in history.cut(period) {
    area = stay.value else {
      covers.push(Span { period: stay.period, value: :no_area })
      continue
    }

    filings = @returns_by_area.get(area) else {
      covers.push(Span { period: stay.period, value: :no_return(area) })
      continue
    }

    for piece in filings.cut(stay.period) {
      cover: Cover = if piece.value is some(at) { :counted(at) } else { :no_return(area) }
      covers.push(Span { period: piece.period, value: cover })
    }
  }

  covers
}
