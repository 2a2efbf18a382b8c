// What's missing from the input, and so keeps a block from being compared.
import ./counts { Area, Return, Side }
import ./coverage { Cover, Coverage }
import ./inputs { Inputs }
import ./periods { Period, Timeline }
import ./places { Patch }
import ./wording { Detail }

pub type Cause =
  | left_blank(Area)  // The area's row has no total.
  | no_return(Area)   // The area has no row.
  // One source's table leaves out villages that the other counts.
  | no_area(side: Side, patch: Size)
  | no_villages(Area)  // The area has a row, and its table doesn't say what that covers.

pub data Gap { cause: Cause, period: Period }

// Why a source doesn't count a patch, or none if it does.
pub fn cause_of(cover: Cover, side: Side, patch: Size) -> Cause? {
  match cover {
    :counted(_) => none
    :no_return(area) => :no_return(area)
    :no_area => :no_area(side, patch)
  }
}

// Returns one gap for each cause and run of days, in order of their first days.
pub fn merged(gaps: [Gap]) -> List<Gap> {
  var runs = List<Gap>()
  for cause, group in gaps.group_by(gap => gap.cause) {
    for period in periods.merged(group.map(gap => gap.period)) { runs.push(Gap { cause, period }) }
  }

  runs.sorted_by(gap => gap.period.first)
}

pub fn Gap.words(self, patches: [Patch], detail: Detail = :brief) -> Text {
  when = @period.words()
  match @cause {
    :left_blank(area) => "{area.words()} has a blank return for {when}"
    :no_return(area) => "{area.words()} has no return for {when}"
    :no_area(side, patch) =>
      "no {side.area_noun} lists {wording.listed(patches[patch].villages, detail)} for {when}"
    :no_villages(area) => "{area.words()} has a return but no villages for {when}"
  }
}

// The returns that are missing where the other source has none either. No block shows these.
pub fn outside_blocks(inputs: Inputs) -> List<Gap> {
  coverage = Coverage.new(inputs.returns)
  var gaps = List<Gap>()
  for patch in inputs.patches {
    for cell in coverage.cells(patch) {
      if cell.registry is :counted(_) or cell.health is :counted(_) { continue }
      for cover in [cell.registry, cell.health] {
        if cover is :no_return(area) {
          gaps.push(Gap { cause: :no_return(area), period: cell.period })
        }
      }
    }
  }

  merged(gaps)
}

// Returns the days for which a return counts births in no known place, each with its position.
//
// An area that's formed or abolished partway through a period has no villages for the rest of it.
// That's no gap, provided the table puts its villages in other areas then.
pub fn unplaced(inputs: Inputs) -> List<(Size, Gap)> {
  stays = stays_by_area(inputs.patches)
  var lifetimes = Map<Area, Timeline<Bool>>()
  for area, list in stays {
    var lifetime = Timeline<Bool>.new()
    for period in periods.merged(list.map(stay => stay.period)) { lifetime.add(period, true) }
    lifetimes[area] = lifetime
  }

  var gaps = List<(Size, Gap)>()
  for at, filed in inputs.returns {
    idle = lifetimes.get(filed.area)?.holes(filed.period) else [filed.period]
    if idle.is_empty() { continue }
    unknown = if idle == [filed.period] {
      idle
    } else {
      held = stays.get(filed.area) else panic("an area with a lifetime has villages")
      unlisted_days(filed, idle, held, inputs.patches)
    }

    for period in unknown {
      gaps.push((at, Gap { cause: :no_villages(filed.area), period }))
    }
  }

  gaps
}

// A patch's time in an area.
data Stay { patch: Size, period: Period }

fn stays_by_area(patches: [Patch]) -> Map<Area, List<Stay>> {
  var stays = Map<Area, List<Stay>>()
  for at, patch in patches {
    for span in patch.registry.spans + patch.health.spans {
      stays.get_or_insert(span.value, []).push(Stay { patch: at, period: span.period })
    }
  }

  stays
}

// The idle days on which some village that the return counts is in no area of its source.
fn unlisted_days(filed: Return, idle: [Period], stays: [Stay], patches: [Patch]) -> List<Period> {
  var days = List<Period>()
  for stay in stays {
    if not stay.period.overlaps(filed.period) { continue }
    for period in idle {
      days.append(patches[stay.patch].history(filed.area.side).holes(period))
    }
  }

  days
}
