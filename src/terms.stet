// What the rules mean, a village and a day at a time. The claims are written in these terms, which
// use only the tables and the returns, and nothing that the program works out from them. A patch
// stands for each of its villages.
import ./counts { Return, Side }
import ./periods { Day }
import ./places { History, Patch }

// Whether a return is for this day, and for the area that a village with this history was in then.
pub spec fn is_counted(filed: Return, history: History, day: Int) -> Bool {
  filed.period.includes(day) and history.holds(filed.area, day)
}

pub spec fn counts_patch(filed: Return, patch: Patch, day: Int) -> Bool {
  is_counted(filed, patch.registry, day) or is_counted(filed, patch.health, day)
}

// Whether one of these returns is this source's, and counts the patch on this day.
pub spec fn has_count(group: [Return], side: Side, patch: Patch, day: Int) -> Bool {
  any filed in group { filed.area.side == side and counts_patch(filed, patch, day) }
}

// Whether the two sources' returns in a group count exactly the same villages on the same days.
pub spec fn is_balanced(group: [Return], patches: [Patch]) -> Bool {
  every patch in patches {
    every day: Day {
      has_count(group, :registry, patch, day) == has_count(group, :health, patch, day)
    }
  }
}

// Whether two returns count a patch on the same day.
pub spec fn overlap(one: Return, other: Return, patch: Patch) -> Bool {
  any day: Day {
    counts_patch(one, patch, day) and counts_patch(other, patch, day)
  }
}

// Whether a group has each return that overlaps one of its own.
pub spec fn is_closed(group: [Return], all: [Return], patches: [Patch]) -> Bool {
  every patch in patches {
    every one in group {
      every other in all {
        if overlap(one, other, patch) { group.has(other) }
      }
    }
  }
}

// Whether a group has some of these returns but not all, and no others.
pub spec fn is_proper_part(group: [Return], whole: [Return]) -> Bool {
  group.size > 0
    and (every filed in group { whole.has(filed) })
    and any filed in whole { not group.has(filed) }
}

// Whether each part of these returns overlaps the rest of them.
pub spec fn is_indivisible(whole: [Return], patches: [Patch]) -> Bool {
  every group: List<Return> {
    if is_proper_part(group, whole) { not is_closed(group, whole, patches) }
  }
}
