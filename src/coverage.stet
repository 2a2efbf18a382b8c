// Works out which return of each source counts a village on each day.
import ./counts { Area, Return }
import ./histories { History }
import ./patches { Patch }
import ./periods { Day, Entry, Period, Timeline }
import ./terms { is_counted }

part proofs/coverage

// What one source has for a village on a day. A return is named by its position in the list.
pub type Cover = counted(Size) | no_return(Area) | no_area

// A period in which neither source's cover of a patch changes.
pub data Cell { period: Period, registry: Cover, health: Cover }

pub type Coverage {
  pub readonly returns: ProofOnly<List<Return>>,
  // From the first day of any return to the last, or none if there are no returns.
  window: Period?,
  returns_by_area: Map<Area, Timeline<Size>>,
}
  claim is_within(@returns, @window)
  claim is_index(@returns_by_area, @returns)

// The returns have to be in order of their first days.
pub fn Coverage.new(all: [Return]) -> Coverage {
  claim result.returns == all

  var returns_by_area = Map<Area, Timeline<Size>>()
  for at, filed in all {
    invariant is_index(returns_by_area, all[..at])

    returns_by_area.get_or_insert(filed.area, Timeline.new()).add(filed.period, at)
  }

  Coverage { returns: proof_only(all), window: counts.window_of(all), returns_by_area }
}

// A patch's cells in order, with one for every day that's in the window.
pub fn Coverage.cells(self, patch: Patch) -> List<Cell> {
  // Each cell names just the returns that count the patch then, and no return's day is left out.
  claim every cell in result { cell.is_right(@returns, patch) }
  claim every filed in @returns { has_cells(result, filed.period) }

  window = @window else return []
  var cells = List<Cell>()
  outers = @covers(patch.registry, window)
  for i, outer in outers {
    invariant every cell in cells { cell.is_right(@returns, patch) }

    // No day has been skipped so far.
    invariant every k in 0..i { has_cells(cells, outers[k].period) }

    inners = @covers(patch.health, outer.period)
    for j, inner in inners {
      invariant every k in 0..i { has_cells(cells, outers[k].period) }
      invariant every k in 0..j { has_cells(cells, inners[k].period) }

      cells.push(Cell { period: inner.period, registry: outer.value, health: inner.value })
    }
  }

  cells
}

// The returns that count a village on the first or last day of a stay in an area. Any other return
// counts it on all of its days, or on none.
pub fn Coverage.returns_at_moves(self, history: History) -> Set<Size> {
  claim every at in result { at < @returns.size }
  claim every at, filed in @returns {
    result.has(at) == any stay in history.entries { counts_an_end(filed, history, stay.period) }
  }

  var found = Set<Size>()
  for i, stay in history.entries {
    invariant every at, filed in @returns {
      found.has(at) == any k in 0..i { counts_an_end(filed, history, history.entries[k].period) }
    }

    if @return_on(history, stay.period.first) is some(at) { found.add(at) }
    if @return_on(history, stay.period.last) is some(at) { found.add(at) }
  }

  found
}

pub spec fn counts_an_end(filed: Return, history: History, period: Period) -> Bool {
  is_counted(filed, history, period.first) or is_counted(filed, history, period.last)
}

fn Coverage.return_on(self, history: History, day: Day) -> Size? {
  claim if result is some(at) { at < @returns.size }
  claim every at, filed in @returns { is_counted(filed, history, day) == (result == at) }

  if @covers(history, Period { first: day, last: day })[0].value is :counted(at) {
    at
  } else {
    none
  }
}

// What one source has for a village, from the first day of a period to the last.
pub fn Coverage.covers(self, history: History, period: Period) -> List<Entry<Cover>> {
  claim are_right(result, @returns, history, period)
  claim periods.has_days(result, period)

  var covers = List<Entry<Cover>>()
  stretches = history.cut(period)
  for i, stretch in stretches {
    // No day has been skipped so far.
    invariant every k in 0..i { periods.has_days(covers, stretches[k].period) }

    proof only_area(history, stretch)
    area = stretch.value else {
      covers.push(Entry { period: stretch.period, value: :no_area })
      continue
    }

    filings = @returns_by_area.get(area) else {
      covers.push(Entry { period: stretch.period, value: :no_return(area) })
      continue
    }

    pieces = filings.cut(stretch.period)
    for j, piece in pieces {
      invariant are_right(covers, @returns, history, period)
      invariant every k in 0..i { periods.has_days(covers, stretches[k].period) }
      invariant every k in 0..j { periods.has_days(covers, pieces[k].period) }

      cover: Cover = if piece.value is some(at) { :counted(at) } else { :no_return(area) }
      proof only_return(self, area, filings, piece)
      covers.push(Entry { period: piece.period, value: cover })
    }

    prove periods.has_days(covers, stretch.period)
  }

  covers
}

pub spec fn Cell.is_right(self, all: [Return], patch: Patch) -> Bool {
  @registry.is_right_for(all, patch.registry, @period)
    and @health.is_right_for(all, patch.health, @period)
}

pub spec fn Cover.is_right_for(self, all: [Return], history: History, period: Period) -> Bool {
  every day: Day {
    if period.includes(day) { @is_right(all, history, day) }
  }
}

// Whether the cover names the one return that counts the village on this day, or else none does
// and it names the village's area, if it has one.
pub spec fn Cover.is_right(self, all: [Return], history: History, day: Int) -> Bool {
  match self {
    :counted(named) => named < all.size
      and every at, filed in all { is_counted(filed, history, day) == (at == named) }
    :no_return(area) => history.holds(area, day)
      and every filed in all { not is_counted(filed, history, day) }
    :no_area => not history.is_set(day)
  }
}

// Whether each day of the period is in one of the cells.
pub spec fn has_cells(cells: [Cell], period: Period) -> Bool {
  every day: Day {
    if period.includes(day) {
      any cell in cells { cell.period.includes(day) }
    }
  }
}
