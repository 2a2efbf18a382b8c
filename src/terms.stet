// What the rules mean, a village and a day at a time. The claims are written in these terms, which
// use only the tables and the returns, and nothing that the program works out from them. A patch
// stands for each of its villages.
import ./counts { Area, Return, Side }
import ./histories { History }
import ./patches { Patch }
import ./periods { Day, Period }

// Whether a return is for this day, and for the area that a village with this history was in then.
pub spec fn is_counted(filed: Return, history: History, day: Int) -> Bool {
  filed.period.includes(day) and history.holds(filed.area, day)
}

pub spec fn counts_patch(filed: Return, patch: Patch, day: Int) -> Bool {
  is_counted(filed, patch.registry, day) or is_counted(filed, patch.health, day)
}

// Whether one of these returns is this source's, and counts the patch on this day.
pub spec fn has_count(group: [Return], side: Side, patch: Patch, day: Int) -> Bool {
  any filed in group { filed.area.side == side and counts_patch(filed, patch, day) }
}

// Whether the two sources' returns in a group count exactly the same villages on the same days.
pub spec fn is_balanced(group: [Return], patches: [Patch]) -> Bool {
  every patch in patches {
    every day: Day {
      has_count(group, :registry, patch, day) == has_count(group, :health, patch, day)
    }
  }
}

// Whether two returns count a patch on the same day.
pub spec fn overlap(one: Return, other: Return, patch: Patch) -> Bool {
  any day: Day {
    counts_patch(one, patch, day) and counts_patch(other, patch, day)
  }
}

// Whether a group has each return that overlaps one of its own.
pub spec fn is_closed(group: [Return], all: [Return], patches: [Patch]) -> Bool {
  every patch in patches {
    every one in group {
      every other in all {
        if overlap(one, other, patch) { group.has(other) }
      }
    }
  }
}

// Whether a group has some of these returns but not all, and no others.
pub spec fn is_proper_part(group: [Return], whole: [Return]) -> Bool {
  group.size > 0
    and (every filed in group { whole.has(filed) })
    and any filed in whole { not group.has(filed) }
}

// Whether each part of these returns overlaps the rest of them.
pub spec fn is_indivisible(whole: [Return], patches: [Patch]) -> Bool {
  every group: List<Return> {
    if is_proper_part(group, whole) { not is_closed(group, whole, patches) }
  }
}

// Whether a group has every return that it needs, so that its two totals can be compared.
pub spec fn is_complete(group: [Return], all: [Return], patches: [Patch]) -> Bool {
  is_balanced(group, patches) and every filed in group {
    filed.births is not none
      and not lacks_villages(filed, patches)
      and not is_in_doubt(filed, all, patches)
  }
}

// Whether a return may hold births that its table gives to another area, or to none.
pub spec fn is_in_doubt(filed: Return, all: [Return], patches: [Patch]) -> Bool {
  any patch in patches {
    may_hold_others(filed, all, patch.registry, patch.health)
      or may_hold_others(filed, all, patch.health, patch.registry)
  }
}

// Whether a return counts a village, and may hold its births of other days too. `own` is the
// village's history in the return's source, and `other` in the other source.
pub spec fn may_hold_others(filed: Return, all: [Return], own: History, other: History) -> Bool {
  (any day: Day { is_counted(filed, own, day) })
    and (is_partly_unreported(filed, all, own) or is_partly_unlisted(filed, own, other))
}

// Whether, on one of a return's days, only the other source's table lists a village.
pub spec fn is_partly_unlisted(filed: Return, own: History, other: History) -> Bool {
  any day: Day {
    filed.period.includes(day) and not own.is_set(day) and other.is_set(day)
  }
}

// Whether, on one of a return's days, a village is in another area that has no total for that day.
pub spec fn is_partly_unreported(filed: Return, all: [Return], history: History) -> Bool {
  any day: Day {
    filed.period.includes(day) and any other: Area {
      other != filed.area and history.holds(other, day) and not has_total(all, other, day)
    }
  }
}

// Whether an area has a return for this day that isn't blank.
pub spec fn has_total(all: [Return], area: Area, day: Int) -> Bool {
  any filed in all {
    filed.area == area and filed.period.includes(day) and filed.births is not none
  }
}

// Whether a return's area "has a return but no villages". Either it has none at all in the return's
// period, or it has none on some day when one of them is in no area of that source.
pub spec fn lacks_villages(filed: Return, patches: [Patch]) -> Bool {
  (every patch in patches { not ever_counts(filed, patch) }) or any day: Day {
    is_idle(filed, patches, day) and any patch in patches {
      ever_counts(filed, patch) and not is_listed(patch, filed.area.side, day)
    }
  }
}

// Whether this is one of the days that make it so.
pub spec fn lacks_villages_on(filed: Return, patches: [Patch], day: Int) -> Bool {
  is_idle(filed, patches, day)
    and ((every patch in patches { not ever_counts(filed, patch) }) or any patch in patches {
      ever_counts(filed, patch) and not is_listed(patch, filed.area.side, day)
    })
}

pub spec fn ever_counts(filed: Return, patch: Patch) -> Bool {
  any day: Day { counts_patch(filed, patch, day) }
}

// Whether this is one of a return's days, and it counts no village then.
pub spec fn is_idle(filed: Return, patches: [Patch], day: Int) -> Bool {
  filed.period.includes(day) and every patch in patches { not counts_patch(filed, patch, day) }
}

pub spec fn is_listed(patch: Patch, side: Side, day: Int) -> Bool {
  match side {
    :registry => patch.registry.is_set(day)
    :health => patch.health.is_set(day)
  }
}

// Whether the tables put a patch in this area on this day.
pub spec fn is_in(patch: Patch, area: Area, day: Int) -> Bool {
  patch.registry.holds(area, day) or patch.health.holds(area, day)
}

pub spec fn is_in_during(patch: Patch, area: Area, span: Period) -> Bool {
  any day: Day { span.includes(day) and is_in(patch, area, day) }
}

// Whether an area has a village or a return on a day of the span.
pub spec fn is_active(area: Area, all: [Return], patches: [Patch], span: Period) -> Bool {
  (any patch in patches { is_in_during(patch, area, span) })
    or any filed in all { filed.area == area and filed.period.overlaps(span) }
}

// Whether a group has each area that holds a village of one of its own during the span.
pub spec fn shares_no_village(group: [Area], patches: [Patch], span: Period) -> Bool {
  every patch in patches {
    every one: Area {
      every other: Area {
        if is_in_during(patch, one, span) and is_in_during(patch, other, span) {
          group.has(one) == group.has(other)
        }
      }
    }
  }
}

// Whether, on a day of the span, this area leaves a source with no high end.
pub spec fn leaves_open(
  area: Area,
  side: Side,
  all: [Return],
  patches: [Patch],
  span: Period,
) -> Bool {
  (area.side == side and has_blank(all, area, span))
    or (any patch in patches { lacks_a_row(patch, area, side, all, span) })
    or has_return_but_no_villages(all, area, patches, span)
}

pub spec fn has_blank(all: [Return], area: Area, span: Period) -> Bool {
  any filed in all {
    filed.area == area and filed.births is none and filed.period.overlaps(span)
  }
}

// Whether, on a day of the span when a patch is in this area, a source doesn't list the patch, or
// the area is that source's and has no return.
pub spec fn lacks_a_row(patch: Patch, area: Area, side: Side, all: [Return], span: Period) -> Bool {
  any day: Day {
    span.includes(day)
      and is_in(patch, area, day)
      and (not is_listed(patch, side, day) or (area.side == side and not has_row(all, area, day)))
  }
}

// Whether an area has a return for this day, even a blank one.
pub spec fn has_row(all: [Return], area: Area, day: Int) -> Bool {
  any filed in all { filed.area == area and filed.period.includes(day) }
}

// Whether an area "has a return but no villages" for a day of the span.
pub spec fn has_return_but_no_villages(
  all: [Return],
  area: Area,
  patches: [Patch],
  span: Period,
) -> Bool {
  any filed in all {
    filed.area == area and any day: Day {
      span.includes(day) and lacks_villages_on(filed, patches, day)
    }
  }
}
