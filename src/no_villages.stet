// Finds the days for which an area "has a return but no villages", so that nothing says whose
// births it counted.
//
// An area that's formed or abolished partway through a period has no villages for the rest of it.
// That's no gap, provided the table puts its villages in other areas then.
import ./counts { Area, Return }
import ./gaps { Gap }
import ./histories { Stay }
import ./inputs { Inputs }
import ./patches { Patch }
import ./periods { Day, Period, Timeline, has_day }
import ./terms {
  counts_patch, ever_counts, is_idle, is_in, is_listed, lacks_villages, lacks_villages_on,
}

part proofs/no_villages

// Each gap comes with the position of its return.
pub fn find(inputs: Inputs) -> List<(Size, Gap)> {
  claim every at, filed in inputs.returns {
    lacks_villages(filed, inputs.patches) == any found in result { found.0 == at }
  }

  claim every found in result {
    found.0 < inputs.returns.size and found.1.cause is :no_villages(_)
  }

  claim every at, filed in inputs.returns {
    every day: Day {
      lacks_villages_on(filed, inputs.patches, day) == has_gap_on(result, at, day)
    }
  }

  holdings = holdings_by_area(inputs.patches)
  lifetimes = lifetimes_of(holdings)
  var gaps = List<(Size, Gap)>()
  for at, filed in inputs.returns {
    invariant every found in gaps { found.0 < at and found.1.cause is :no_villages(_) }

    invariant every k in 0..at {
      lacks_villages(inputs.returns[k], inputs.patches) == any found in gaps { found.0 == k }
    }

    spec before = gaps
    unknown = days_without_villages(filed, lifetimes, holdings, inputs.patches)
    for i, period in unknown {
      invariant gaps.size == before.size + i and gaps[..before.size] == before
      invariant every k in before.size..gaps.size {
        gaps[k].0 == at and gaps[k].1.cause is :no_villages(_)
      }

      invariant every k: Int {
        every day: Day {
          has_gap_on(gaps, k, day)
            == (has_gap_on(before, k, day) or (k == at and has_day(unknown[..i], day)))
        }
      }

      gaps.push((at, Gap { cause: :no_villages(filed.area), period }))
    }

    prove if unknown.size > 0 { gaps[before.size].0 == at }
  }

  gaps
}

// Whether one of these gaps is for this day, and for the return at this position.
pub spec fn has_gap_on(gaps: [(Size, Gap)], at: Int, day: Int) -> Bool {
  any found in gaps { found.0 == at and found.1.period.includes(day) }
}

fn days_without_villages(
  filed: Return,
  lifetimes: Map<Area, Timeline<Bool>>,
  holdings: Map<Area, List<Holding>>,
  patches: [Patch],
) -> List<Period> {
  proved require has_all_holdings(holdings, patches, patches.size)
    and are_lifetimes(lifetimes, holdings)
  claim (result.size > 0) == lacks_villages(filed, patches)
  claim every day: Day {
    has_day(result, day) == lacks_villages_on(filed, patches, day)
  }

  lifetime = lifetimes.get(filed.area) else return [filed.period]
  idle = lifetime.holes(filed.period)
  proof idle_days(filed, lifetime, holdings[filed.area], patches)
  if idle.is_empty() or idle == [filed.period] { return idle }

  held = holdings.get(filed.area) else panic("an area with a lifetime has villages")
  days = unexplained_days(filed, idle, held, patches)
  prove if days.size > 0 { has_day(days, days[0].first) }
  days
}

// A stay as its area sees it: which patch the area holds, and when.
data Holding { patch: Size, period: Period }

fn holdings_by_area(patches: [Patch]) -> Map<Area, List<Holding>> {
  claim has_all_holdings(result, patches, patches.size)

  var holdings = Map<Area, List<Holding>>()
  for at, patch in patches {
    invariant has_all_holdings(holdings, patches, at)

    stays = patch.registry.entries + patch.health.entries
    for i, stay in stays {
      invariant has_all_holdings(holdings, patches, at)
      invariant every k in 0..i { has_holding(holdings, at, stays[k]) }

      holdings.get_or_insert(stay.value, []).push(Holding { patch: at, period: stay.period })
    }
  }

  holdings
}

// The days on which each area has any village.
fn lifetimes_of(holdings: Map<Area, List<Holding>>) -> Map<Area, Timeline<Bool>> {
  claim are_lifetimes(result, holdings)

  var lifetimes = Map<Area, Timeline<Bool>>()
  for area, held in holdings { lifetimes[area] = lifetime_of(held) }
  lifetimes
}

fn lifetime_of(holdings: [Holding]) -> Timeline<Bool> {
  claim is_lifetime(result, holdings)

  periods.timeline_of_days(holdings.map(holding => holding.period))
}

// The idle days on which some village that the return counts is in no area of its source.
fn unexplained_days(
  filed: Return,
  idle: [Period],
  holdings: [Holding],
  patches: [Patch],
) -> List<Period> {
  proved require every holding in holdings { holding.patch < patches.size }
  claim every day: Day {
    has_day(result, day)
      == (has_day(idle, day)
        and any holding in holdings { is_unexplained(holding, filed, patches, day) })
  }

  var days = List<Period>()
  for holding in holdings {
    if not holding.period.overlaps(filed.period) { continue }
    spec before = days
    for i, period in idle {
      invariant every day: Day {
        has_day(days, day)
          == (has_day(before, day)
            or (has_day(idle[..i], day) and is_unexplained(holding, filed, patches, day)))
      }

      days.append(patches[holding.patch].history(filed.area.side).holes(period))
    }
  }

  days
}
