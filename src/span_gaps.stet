// What's missing on the days of a span. Unlike a block, a place lacks a return even if the other
// source has none either, and doubt plays no part.
import ./counts { Area, Return, Side }
import ./gaps { Gap }
import ./inputs { Inputs }
import ./periods { Period, Timeline }
import ./places { Patch }

// A gap, and an area of the place that it belongs to.
pub data AreaGap { area: Area, gap: Gap }

// The gaps are cut to the span. They're found in the same order as a block's, since that settles
// which comes first if two begin on one day.
pub fn find(inputs: Inputs, span: Period) -> List<AreaGap> {
  blanks(inputs.returns, span) + absences(inputs, span) + unplaced(inputs, span)
}

fn blanks(all: [Return], span: Period) -> List<AreaGap> {
  var found = List<AreaGap>()
  for filed in all {
    if filed.births is none and filed.period.shared_with(span) is some(period) {
      found.push(AreaGap { area: filed.area, gap: Gap { cause: :left_blank(filed.area), period } })
    }
  }

  found
}

// The rows that are absent from the counts or the tables.
//
// A long span can tell many more patches apart than the returns do. So this goes by each area's
// runs of days with a return, and doesn't visit each return for each patch, as `Coverage` would.
fn absences(inputs: Inputs, span: Period) -> List<AreaGap> {
  filed = days_filed(inputs.returns)
  var found = List<AreaGap>()
  for at, patch in inputs.patches {
    own = absences_in(patch, at, :registry, span, filed)
      + absences_in(patch, at, :health, span, filed)
    found.append(
      own.sorted_by(each => (each.gap.period.first, not each.gap.cause.concerns(:registry)))
    )
  }

  found
}

// The days on which each area has a return, even a blank one.
fn days_filed(all: [Return]) -> Map<Area, Timeline<Bool>> {
  var days = Map<Area, Timeline<Bool>>()
  for area, returns in all.group_by(filed => filed.area) {
    days[area] = periods.timeline_of_days(returns.map(filed => filed.period))
  }

  days
}

// While one source lists a patch, its area needs a return, and the other source has to list it too.
// `at` is the patch's position.
fn absences_in(
  patch: Patch,
  at: Size,
  side: Side,
  span: Period,
  filed: Map<Area, Timeline<Bool>>,
) -> List<AreaGap> {
  var found = List<AreaGap>()
  for stay in patch.history(side).spans {
    days = stay.period.shared_with(span) else continue
    area = stay.value
    unfiled: List<Period> = if filed.get(area) is some(own) { own.holes(days) } else { [days] }
    for period in unfiled {
      found.push(AreaGap { area, gap: Gap { cause: :no_return(area), period } })
    }

    for period in patch.history(side.other()).holes(days) {
      found.push(AreaGap { area, gap: Gap { cause: :no_area(side.other(), at), period } })
    }
  }

  found
}

fn unplaced(inputs: Inputs, span: Period) -> List<AreaGap> {
  var found = List<AreaGap>()
  for (at, gap) in gaps.unplaced(inputs) {
    period = gap.period.shared_with(span) else continue
    found.push(AreaGap { area: inputs.returns[at].area, gap: Gap { ..gap, period } })
  }

  found
}
