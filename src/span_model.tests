// A slow model of a random world's places over a span. It's written from the rules in README.md,
// looks at one village and day at a time, and calls none of the program's logic.
import random
import ./calendar { day_count, month_of }
import ./periods { Period }
import ./worlds { Row, Scale, World, village_count }

// Both ends are included.
pub data Days { first: Int, last: Int }

// A span may cut through the returns, hold them all or miss them all. Half are of whole months.
pub fn Days.new(seed: u64, scale: Scale) -> Days {
  var rng = random.new(~seed)
  (low, high) = if scale is :days { (scale.first - 2, scale.last + 2) } else { (0, day_count - 1) }
  (a, b) = (low + rng.below(high - low + 1), low + rng.below(high - low + 1))
  if scale is :months and rng.below(2) == 0 {
    return Days { first: month_of(min(a, b)).first, last: month_of(max(a, b)).last }
  }

  Days { first: min(a, b), last: max(a, b) }
}

pub fn Days.period(self) -> Period {
  Period { first: calendar.to_program(@first), last: calendar.to_program(@last) }
}

// A place. Each area is a side and a number, and they're in order.
pub data Region { areas: List<(Int, Int)>, rows: List<Row> }

// Each village in turn takes over all the groups that have any of its areas.
pub fn regions(world: World, span: Days) -> List<Region> {
  meeting = world.rows.filter(row => row.first <= span.last and span.first <= row.last)
  var groups = Set.of(meeting.map(row => (row.side, row.area))).keys().map(area => Set.of([area]))
  for village in 0..village_count {
    var own = Set<(Int, Int)>()
    for side in 0..2 {
      for day in span.first..=span.last {
        if world.area_on[side][village][day] is some(area) { own.add((side, area)) }
      }
    }

    if own.is_empty() { continue }
    for group in groups.filter(each => each.has_any(own)) { own.add_all(group) }
    groups = groups.filter(each => not each.has_any(own)) + [own]
  }

  groups.map(group => Region {
    areas: group.keys().sorted(),
    rows: meeting.filter(row => group.has((row.side, row.area))),
  })
}
