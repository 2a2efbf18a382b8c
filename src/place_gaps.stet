// What a place lacks on a span's days. Unlike a block, a place lacks a return even if the other
// source has none either, and doubt plays no part.
import ./counts { Area, Return, Side }
import ./gaps { Cause, Gap }
import ./histories { Stay }
import ./inputs { Inputs }
import ./no_villages
import ./patches { Patch }
import ./periods { Day, Period, Timeline, has_day }
import ./terms {
  has_blank, has_row, has_return_but_no_villages, is_listed, lacks_a_row, leaves_open,
}

// A gap, and an area of the place that it belongs to.
pub data AreaGap { area: Area, gap: Gap }

// Whether one of these gaps is this area's, and leaves this source with no high end.
pub spec fn has_gap(found: [AreaGap], area: Area, side: Side) -> Bool {
  any each in found { each.area == area and each.gap.cause.concerns(side) }
}

// The gaps are cut to the span. They're found in the same order as a block's, since that settles
// which comes first if two begin on one day.
pub fn find(inputs: Inputs, span: Period) -> List<AreaGap> {
  claim every area: Area {
    every side: Side {
      has_gap(result, area, side) == leaves_open(area, side, inputs.returns, inputs.patches, span)
    }
  }

  blanks(inputs.returns, span) + absences(inputs, span) + without_villages(inputs, span)
}

fn blanks(all: [Return], span: Period) -> List<AreaGap> {
  claim every area: Area {
    every side: Side {
      has_gap(result, area, side) == (area.side == side and has_blank(all, area, span))
    }
  }

  var found = List<AreaGap>()
  for filed in all {
    if filed.births is none and filed.period.shared_with(span) is some(period) {
      found.push(AreaGap { area: filed.area, gap: Gap { cause: :left_blank(filed.area), period } })
    }
  }

  found
}

// The rows that are absent from the counts or the tables.
//
// A long span can tell many more patches apart than the returns do. So this goes by each area's
// runs of days with a return, and doesn't visit each return for each patch, as `Coverage` would.
fn absences(inputs: Inputs, span: Period) -> List<AreaGap> {
  claim every area: Area {
    every side: Side {
      has_gap(result, area, side)
        == (any patch in inputs.patches { lacks_a_row(patch, area, side, inputs.returns, span) })
    }
  }

  filed = DaysFiled(inputs.returns)
  var found = List<AreaGap>()
  for at, patch in inputs.patches { found.append(absences_of(patch, at, span, filed)) }

  found
}

// The days on which each area has a return, even a blank one.
type DaysFiled { returns: ProofOnly<List<Return>>, by_area: Map<Area, Timeline<Bool>> }
  claim every area: Area {
    every day: Day {
      has_row(@returns, area, day) == (@by_area.get(area) is some(days) and days.is_set(day))
    }
  }

fn DaysFiled.new(all: [Return]) -> DaysFiled {
  claim result.returns == all

  var by_area = Map<Area, Timeline<Bool>>()
  filings = periods_by_area(all)
  for area, own in filings {
    invariant every each: Area {
      by_area.has(each) == (filings.has(each) and not _rest.has(each))
    }

    invariant every each, days in by_area {
      every day: Day { days.is_set(day) == has_row(all, each, day) }
    }

    by_area[area] = periods.timeline_of_days(own)
  }

  DaysFiled { returns: proof_only(all), by_area }
}

fn periods_by_area(all: [Return]) -> Map<Area, List<Period>> {
  claim are_periods_of(result, all)

  var found = Map<Area, List<Period>>()
  for at, filed in all {
    invariant are_periods_of(found, all[..at])

    found.get_or_insert(filed.area, []).push(filed.period)
  }

  found
}

spec fn are_periods_of(by_area: Map<Area, List<Period>>, all: [Return]) -> Bool {
  every area: Area {
    every day: Day {
      has_row(all, area, day) == (by_area.get(area) is some(own) and has_day(own, day))
    }
  }
}

// The parts of a period for which an area has no return.
fn DaysFiled.holes(self, area: Area, period: Period) -> List<Period> {
  claim every day: Day {
    has_day(result, day) == (period.includes(day) and not has_row(@returns, area, day))
  }

  if @by_area.get(area) is some(days) { days.holes(period) } else { [period] }
}

// A patch's gaps by their first days, and the registry's first. `at` is its position.
fn absences_of(patch: Patch, at: Size, span: Period, filed: DaysFiled) -> List<AreaGap> {
  claim every area: Area {
    every side: Side {
      has_gap(result, area, side) == lacks_a_row(patch, area, side, filed.returns, span)
    }
  }

  var found = List<AreaGap>()
  stays = patch.registry.entries + patch.health.entries
  for i, stay in stays {
    invariant every area: Area {
      every side: Side {
        has_gap(found, area, side) == (any k in 0..i {
          stays[k].value == area and lacks_during(patch, stays[k], side, filed.returns, span)
        })
      }
    }

    found.append(absences_during(patch, at, stay, span, filed))
  }

  found.sorted_by(each => (each.gap.period.first, not each.gap.cause.concerns(:registry)))
}

// While a patch is in an area, the area needs a return, and the other source has to list the patch.
fn absences_during(
  patch: Patch,
  at: Size,
  stay: Stay,
  span: Period,
  filed: DaysFiled,
) -> List<AreaGap> {
  claim every area: Area {
    every side: Side {
      has_gap(result, area, side)
        == (stay.value == area and lacks_during(patch, stay, side, filed.returns, span))
    }
  }

  days = stay.period.shared_with(span) else return []
  (own, other) = (stay.value, stay.value.side.other())
  unfiled = filed.holes(own, days)
  unlisted = patch.history(other).holes(days)
  prove if unfiled.size > 0 { has_day(unfiled, unfiled[0].first) }
  prove if unlisted.size > 0 { has_day(unlisted, unlisted[0].first) }
  gaps_of(own, :no_return(own), unfiled) + gaps_of(own, :no_area(other, at), unlisted)
}

fn gaps_of(own: Area, cause: Cause, days: [Period]) -> List<AreaGap> {
  claim every area: Area {
    every side: Side {
      has_gap(result, area, side) == (area == own and cause.concerns(side) and days.size > 0)
    }
  }

  days.map(period => AreaGap { area: own, gap: Gap { cause, period } })
}

spec fn lacks_during(patch: Patch, stay: Stay, side: Side, all: [Return], span: Period) -> Bool {
  any day: Day {
    span.includes(day)
      and stay.period.includes(day)
      and if stay.value.side == side {
        not has_row(all, stay.value, day)
      } else {
        not is_listed(patch, side, day)
      }
  }
}

fn without_villages(inputs: Inputs, span: Period) -> List<AreaGap> {
  claim every area: Area {
    every side: Side {
      has_gap(result, area, side)
        == has_return_but_no_villages(inputs.returns, area, inputs.patches, span)
    }
  }

  var found = List<AreaGap>()
  all = no_villages.find(inputs)
  for i, (at, gap) in all {
    invariant every area: Area {
      every side: Side {
        has_gap(found, area, side) == (any k in 0..i {
          inputs.returns[all[k].0].area == area and all[k].1.period.overlaps(span)
        })
      }
    }

    period = gap.period.shared_with(span) else continue
    found.push(AreaGap { area: inputs.returns[at].area, gap: Gap { ..gap, period } })
  }

  found
}
