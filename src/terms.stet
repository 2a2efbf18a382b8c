// What the rules mean, a village and a day at a time. The claims are written in these terms, which
// use only the tables and the returns, and nothing that the program works out from them. A patch
// stands for each of its villages.
import ./counts { Return, Side }
import ./periods { Day }
import ./places { History, Patch }

// Whether a return is for this day, and for the area that a village with this history was in then.
pub spec fn is_counted(filed: Return, history: History, day: Int) -> Bool {
  filed.period.includes(day) and history.holds(filed.area, day)
}

pub spec fn counts_patch(filed: Return, patch: Patch, day: Int) -> Bool {
  is_counted(filed, patch.registry, day) or is_counted(filed, patch.health, day)
}

// Whether one of these returns is this source's, and counts the patch on this day.
pub spec fn has_count(group: [Return], side: Side, patch: Patch, day: Int) -> Bool {
  any filed in group { filed.area.side == side and counts_patch(filed, patch, day) }
}

// Whether the two sources' returns in a group count exactly the same villages on the same days.
pub spec fn is_balanced(group: [Return], patches: [Patch]) -> Bool {
  every patch in patches {
    every day: Day {
      has_count(group, :registry, patch, day) == has_count(group, :health, patch, day)
    }
  }
}
