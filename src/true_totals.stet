// Proves that a range holds the true total. Unlike the claims on `places.build`, this starts from
// the births themselves, and not from the rules for a range's ends.
import ./blocks
import ./counts { Area, Return, Side }
import ./inputs { Inputs }
import ./patches { Patch }
import ./periods { Day, Period }
import ./places { Place }
import ./terms {
  counts_patch, has_row, is_in, is_in_during, is_listed, lacks_a_row, leaves_open,
  shares_no_village,
}

// A birth that a source knows of, in one of a patch's villages.
pub data Birth { patch: Patch, day: Day }

// Whether each of a source's totals is the number of these births in its area on its days. Nothing
// is asked of the births for which a return is blank or absent.
pub spec fn are_reported(births: [Birth], side: Side, group: [Return]) -> Bool {
  every filed in group {
    if filed.area.side == side and filed.births is some(total) {
      total == births_counted(filed, births)
    }
  }
}

pub spec fn births_counted(filed: Return, births: [Birth]) -> Int {
  births.sum(birth => Int(counts_patch(filed, birth.patch, birth.day)))
}

// How many births were in the span, and in one of these areas by either source's table.
pub spec fn true_total(births: [Birth], areas: [Area], span: Period) -> Int {
  births.sum(birth => Int(is_born_in(birth, areas, span)))
}

pub spec fn is_born_in(birth: Birth, areas: [Area], span: Period) -> Bool {
  span.includes(birth.day) and any area in areas { is_in(birth.patch, area, birth.day) }
}

// Whether no area has two returns for one day. Files that do are refused.
pub spec fn has_no_repeat(all: [Return]) -> Bool {
  every j in 0..all.size {
    every i in 0..j {
      all[i].area != all[j].area or not all[i].period.overlaps(all[j].period)
    }
  }
}

// However each return's births fell among its days, and whatever the missing returns hold.
pub proof fn true_total_is_in_range(inputs: Inputs, span: Period, side: Side, births: [Birth]) {
  require has_no_repeat(inputs.returns)
  require every birth in births { inputs.patches.has(birth.patch) }
  claim if places.build(inputs, span) returns built {
    every place in built {
      if place.range(side) returns range {
        if are_reported(births, side, place.returns) {
          range.allows(true_total(births, place.areas, span))
        }
      }
    }
  }

  if places.build(inputs, span) returns built {
    all_between_ends(built, inputs.returns, inputs.patches, span, side, births)
  }
}

spec fn is_between_ends(place: Place, side: Side, births: [Birth]) -> Bool {
  total = true_total(births, place.areas, place.span)
  places.reported_inside(place.returns, side, place.span) <= total
    and (place.lacks_births(side) or total <= blocks.reported(place.returns, side))
}

proof fn all_between_ends(
  built: [Place],
  all: [Return],
  patches: [Patch],
  span: Period,
  side: Side,
  births: [Birth],
) {
  require has_no_repeat(all) and every birth in births { patches.has(birth.patch) }
  require every place in built {
    place.span == span
      and place.returns == places.returns_of(place.areas, all, span)
      and shares_no_village(place.areas, patches, span)
      and place.lacks_births(side)
        == any area in place.areas { leaves_open(area, side, all, patches, span) }
  }

  claim every place in built {
    if are_reported(births, side, place.returns) { is_between_ends(place, side, births) }
  } by {
    is_above_low_end(place, all, side, births)
    is_below_high_end(place, all, patches, side, births)
  }
}

// 1 if the return is this source's, is wholly in the period and counts the birth, and otherwise 0.
spec fn tally(filed: Return, birth: Birth, side: Side, period: Period) -> Int {
  Int(
    filed.area.side == side
      and period.contains(filed.period)
      and counts_patch(filed, birth.patch, birth.day)
  )
}

// The returns' totals can be added up a birth at a time.
proof fn add_by_birth(group: [Return], births: [Birth], side: Side, period: Period) {
  claim group.sum(filed => counted_inside(filed, births, side, period))
    == births.sum(birth => times_counted(birth, group, side, period))

  sum_by_rows_or_columns(
    group,
    births,
    (filed, birth) => tally(filed, birth, side, period),
    filed => counted_inside(filed, births, side, period),
    birth => times_counted(birth, group, side, period),
  )
}

spec fn counted_inside(filed: Return, births: [Birth], side: Side, period: Period) -> Int {
  if filed.area.side == side and period.contains(filed.period) {
    births_counted(filed, births)
  } else {
    0
  }
}

spec fn times_counted(birth: Birth, group: [Return], side: Side, period: Period) -> Int {
  group.sum(filed => tally(filed, birth, side, period))
}

// A village is in one area of a source on a day, and that has one return for the day at most.
proof fn counted_once(birth: Birth, all: [Return], side: Side, period: Period) {
  require has_no_repeat(all)
  claim times_counted(birth, all, side, period)
    == Int(any filed in all { tally(filed, birth, side, period) == 1 })

  if all.size > 0 { counted_once(birth, all[..all.size - 1], side, period) }
}

proof fn is_above_low_end(place: Place, all: [Return], side: Side, births: [Birth]) {
  require has_no_repeat(all) and place.returns == places.returns_of(place.areas, all, place.span)
  require are_reported(births, side, place.returns)
  claim places.reported_inside(place.returns, side, place.span)
    <= true_total(births, place.areas, place.span)

  span = place.span
  add_by_birth(place.returns, births, side, span)
  prove every birth in births {
    times_counted(birth, place.returns, side, span) <= Int(is_born_in(birth, place.areas, span))
  } by {
    counted_once(birth, place.returns, side, span)
  }

  prove places.reported_inside(place.returns, side, span)
    <= place.returns.sum(filed => counted_inside(filed, births, side, span))
}

proof fn is_below_high_end(
  place: Place,
  all: [Return],
  patches: [Patch],
  side: Side,
  births: [Birth],
) {
  require has_no_repeat(all) and place.returns == places.returns_of(place.areas, all, place.span)
  require shares_no_village(place.areas, patches, place.span)
  require are_reported(births, side, place.returns)
    and every birth in births { patches.has(birth.patch) }
  claim (any area in place.areas { leaves_open(area, side, all, patches, place.span) })
    or true_total(births, place.areas, place.span) <= blocks.reported(place.returns, side)

  span = place.span
  always = Period { first: periods.first_day, last: periods.last_day }
  if every area in place.areas { not leaves_open(area, side, all, patches, span) } {
    add_by_birth(place.returns, births, side, always)
    prove every birth in births {
      Int(is_born_in(birth, place.areas, span)) <= times_counted(birth, place.returns, side, always)
    } by {
      is_counted_in(birth, place.areas, all, patches, side, span)
    }

    prove every filed in place.returns {
      if filed.area.side == side { filed.births is not none }
    }
  }
}

// If nothing's missing, the source lists the birth's village, in an area of the place with a
// return.
proof fn is_counted_in(
  birth: Birth,
  areas: [Area],
  all: [Return],
  patches: [Patch],
  side: Side,
  span: Period,
) {
  require patches.has(birth.patch) and shares_no_village(areas, patches, span)
  require every area in areas { not leaves_open(area, side, all, patches, span) }
  claim if is_born_in(birth, areas, span) {
    any filed in places.returns_of(areas, all, span) {
      filed.area.side == side and counts_patch(filed, birth.patch, birth.day)
    }
  }

  if is_born_in(birth, areas, span) {
    // Whichever source's area put the birth in the place, the other's shares its village.
    prove every area: Area {
      if is_in(birth.patch, area, birth.day) {
        is_in_during(birth.patch, area, span) and areas.has(area)
      }
    }

    prove any area in areas {
      area.side == side and is_in(birth.patch, area, birth.day) and has_row(all, area, birth.day)
    }
  }
}
