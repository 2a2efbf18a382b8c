// What's missing from the input, and so keeps a block from being compared.
import ./counts { Area, Return, Side }
import ./coverage { Cover, Coverage }
import ./histories { Stay }
import ./inputs { Inputs }
import ./patches { Patch }
import ./periods { Day, Period, Timeline, has_day }
import ./terms { counts_patch, ever_counts, is_idle, is_in, is_listed, is_unplaced, is_unplaced_on }
import ./wording { Detail }

part proofs/gaps

pub type Cause =
  | left_blank(Area)  // The area's row has no total.
  | no_return(Area)   // The area has no row.
  // One source's table leaves out villages that the other lists. This is also a doubt, if a return
  // of that source counts them on its other days.
  | no_area(side: Side, patch: Size)
  | no_villages(Area)  // The area has a row, and its table doesn't say what that covers.
  // The other kind of doubt: the area's return may hold births of another area, whose return is
  // absent or blank.
  | may_hold(area: Area, other: Area)

// Whether this may hide births from a source's returns for a place. A return with no villages could
// be for anywhere, so nothing says what either source should have counted.
pub fn Cause.concerns(self, side: Side) -> Bool {
  match self {
    :left_blank(area) | :no_return(area) | :may_hold(area, _) => area.side == side
    :no_area(lacking, _) => lacking == side
    :no_villages(_) => true
  }
}

pub data Gap { cause: Cause, period: Period }

// Why a source doesn't count a patch, or none if it does.
pub fn cause_of(cover: Cover, side: Side, patch: Size) -> Cause? {
  match cover {
    :counted(_) => none
    :no_return(area) => :no_return(area)
    :no_area => :no_area(side, patch)
  }
}

// Returns one gap for each cause and run of days, in order of their first days.
pub fn merged(gaps: [Gap]) -> List<Gap> {
  var runs = List<Gap>()
  for cause, group in gaps.group_by(gap => gap.cause) {
    for period in periods.merged(group.map(gap => gap.period)) { runs.push(Gap { cause, period }) }
  }

  runs.sorted_by(gap => gap.period.first)
}

pub fn Gap.words(self, patches: [Patch], detail: Detail = :brief) -> Text {
  when = @period.words()
  match @cause {
    :left_blank(area) => "{area.words()} has a blank return for {when}"
    :no_return(area) => "{area.words()} has no return for {when}"
    :no_area(side, patch) =>
      "no {side.area_noun} lists {wording.listed(patches[patch].villages, detail)} for {when}"
    :no_villages(area) => "{area.words()} has a return but no villages for {when}"
    :may_hold(area, other) =>
      "{area.words()} may hold births of {other.name}, whose return is missing for {when}"
  }
}

// The returns that are missing where the other source has none either. No block shows these.
pub fn outside_blocks(inputs: Inputs) -> List<Gap> {
  coverage = Coverage.new(inputs.returns)
  var gaps = List<Gap>()
  for patch in inputs.patches {
    for cell in coverage.cells(patch) {
      if cell.registry is :counted(_) or cell.health is :counted(_) { continue }
      for cover in [cell.registry, cell.health] {
        if cover is :no_return(area) {
          gaps.push(Gap { cause: :no_return(area), period: cell.period })
        }
      }
    }
  }

  merged(gaps)
}

// Returns the days for which a return counts births in no known place, each with its position.
//
// An area that's formed or abolished partway through a period has no villages for the rest of it.
// That's no gap, provided the table puts its villages in other areas then.
pub fn unplaced(inputs: Inputs) -> List<(Size, Gap)> {
  claim every at, filed in inputs.returns {
    is_unplaced(filed, inputs.patches) == any found in result { found.0 == at }
  }

  claim every found in result {
    found.0 < inputs.returns.size and found.1.cause is :no_villages(_)
  }

  claim every at, filed in inputs.returns {
    every day: Day {
      is_unplaced_on(filed, inputs.patches, day) == has_gap_on(result, at, day)
    }
  }

  holdings = holdings_by_area(inputs.patches)
  lifetimes = lifetimes_of(holdings)
  var gaps = List<(Size, Gap)>()
  for at, filed in inputs.returns {
    invariant every found in gaps { found.0 < at and found.1.cause is :no_villages(_) }

    invariant every k in 0..at {
      is_unplaced(inputs.returns[k], inputs.patches) == any found in gaps { found.0 == k }
    }

    spec before = gaps
    unknown = unplaced_days(filed, lifetimes, holdings, inputs.patches)
    for i, period in unknown {
      invariant gaps.size == before.size + i and gaps[..before.size] == before
      invariant every k in before.size..gaps.size {
        gaps[k].0 == at and gaps[k].1.cause is :no_villages(_)
      }

      invariant every k: Int {
        every day: Day {
          has_gap_on(gaps, k, day)
            == (has_gap_on(before, k, day) or (k == at and has_day(unknown[..i], day)))
        }
      }

      gaps.push((at, Gap { cause: :no_villages(filed.area), period }))
    }

    prove if unknown.size > 0 { gaps[before.size].0 == at }
  }

  gaps
}

// Whether one of these gaps is for this day, and for the return at this position.
pub spec fn has_gap_on(gaps: [(Size, Gap)], at: Int, day: Int) -> Bool {
  any found in gaps { found.0 == at and found.1.period.includes(day) }
}

fn unplaced_days(
  filed: Return,
  lifetimes: Map<Area, Timeline<Bool>>,
  holdings: Map<Area, List<Holding>>,
  patches: [Patch],
) -> List<Period> {
  proved require has_all_holdings(holdings, patches, patches.size)
    and are_lifetimes(lifetimes, holdings)
  claim (result.size > 0) == is_unplaced(filed, patches)
  claim every day: Day { has_day(result, day) == is_unplaced_on(filed, patches, day) }

  lifetime = lifetimes.get(filed.area) else return [filed.period]
  idle = lifetime.holes(filed.period)
  proof idle_days(filed, lifetime, holdings[filed.area], patches)
  if idle.is_empty() or idle == [filed.period] { return idle }

  held = holdings.get(filed.area) else panic("an area with a lifetime has villages")
  days = unlisted_days(filed, idle, held, patches)
  prove if days.size > 0 { has_day(days, days[0].first) }
  days
}

// A stay as its area sees it: which patch the area holds, and when.
data Holding { patch: Size, period: Period }

fn holdings_by_area(patches: [Patch]) -> Map<Area, List<Holding>> {
  claim has_all_holdings(result, patches, patches.size)

  var holdings = Map<Area, List<Holding>>()
  for at, patch in patches {
    invariant has_all_holdings(holdings, patches, at)

    stays = patch.registry.entries + patch.health.entries
    for i, stay in stays {
      invariant has_all_holdings(holdings, patches, at)
      invariant every k in 0..i { has_holding(holdings, at, stays[k]) }

      holdings.get_or_insert(stay.value, []).push(Holding { patch: at, period: stay.period })
    }
  }

  holdings
}

// The days on which each area has any village.
fn lifetimes_of(holdings: Map<Area, List<Holding>>) -> Map<Area, Timeline<Bool>> {
  claim are_lifetimes(result, holdings)

  var lifetimes = Map<Area, Timeline<Bool>>()
  for area, held in holdings { lifetimes[area] = lifetime_of(held) }
  lifetimes
}

fn lifetime_of(holdings: [Holding]) -> Timeline<Bool> {
  claim is_lifetime(result, holdings)

  periods.timeline_of_days(holdings.map(holding => holding.period))
}

// The idle days on which some village that the return counts is in no area of its source.
fn unlisted_days(
  filed: Return,
  idle: [Period],
  holdings: [Holding],
  patches: [Patch],
) -> List<Period> {
  proved require every holding in holdings { holding.patch < patches.size }
  claim every day: Day {
    has_day(result, day)
      == (has_day(idle, day)
        and any holding in holdings { is_unlisted(holding, filed, patches, day) })
  }

  var days = List<Period>()
  for holding in holdings {
    if not holding.period.overlaps(filed.period) { continue }
    spec before = days
    for i, period in idle {
      invariant every day: Day {
        has_day(days, day)
          == (has_day(before, day)
            or (has_day(idle[..i], day) and is_unlisted(holding, filed, patches, day)))
      }

      days.append(patches[holding.patch].history(filed.area.side).holes(period))
    }
  }

  days
}
