// The terms and lemmas by which `find` is proved.
part of no_villages

spec fn has_stay(patch: Patch, area: Area, period: Period) -> Bool {
  (any stay in patch.registry.entries { stay.value == area and stay.period == period })
    or any stay in patch.health.entries { stay.value == area and stay.period == period }
}

spec fn has_holding(holdings: Map<Area, List<Holding>>, patch: Int, stay: Stay) -> Bool {
  holdings.get(stay.value) is some(held)
    and any holding in held { holding.patch == patch and holding.period == stay.period }
}

// Whether the holdings are all real, and include those of the first `count` patches.
spec fn has_all_holdings(holdings: Map<Area, List<Holding>>, patches: [Patch], count: Int) -> Bool {
  (every area, held in holdings {
    every holding in held {
      holding.patch < patches.size and has_stay(patches[holding.patch], area, holding.period)
    }
  })
    and every at, patch in patches {
      if at < count {
        (every stay in patch.registry.entries { has_holding(holdings, at, stay) })
          and every stay in patch.health.entries { has_holding(holdings, at, stay) }
      }
    }
}

spec fn is_lifetime(lifetime: Timeline<Bool>, holdings: [Holding]) -> Bool {
  every day: Day {
    lifetime.is_set(day) == any holding in holdings { holding.period.includes(day) }
  }
}

spec fn are_lifetimes(
  lifetimes: Map<Area, Timeline<Bool>>,
  holdings: Map<Area, List<Holding>>,
) -> Bool {
  every area: Area {
    lifetimes.has(area) == holdings.has(area)
      and if holdings.has(area) { is_lifetime(lifetimes[area], holdings[area]) }
  }
}

// Whether the return counts this holding's patch, and its source doesn't list that on this day.
spec fn is_unexplained(holding: Holding, filed: Return, patches: [Patch], day: Int) -> Bool {
  holding.patch < patches.size
    and holding.period.overlaps(filed.period)
    and not is_listed(patches[holding.patch], filed.area.side, day)
}

// Whether these are one area's holdings.
spec fn are_holdings_of(area: Area, holdings: [Holding], patches: [Patch]) -> Bool {
  (every holding in holdings { holding.patch < patches.size }) and every at, patch in patches {
    every day: Day {
      is_in(patch, area, day)
        == any holding in holdings { holding.patch == at and holding.period.includes(day) }
    }
  }
}

proof fn idle_days(filed: Return, lifetime: Timeline<Bool>, holdings: [Holding], patches: [Patch]) {
  require are_holdings_of(filed.area, holdings, patches) and is_lifetime(lifetime, holdings)
  claim every day: Day {
    is_idle(filed, patches, day) == (filed.period.includes(day) and not lifetime.is_set(day))
  }

  claim if every patch in patches { not ever_counts(filed, patch) } {
    lifetime.is_unset_in(filed.period)
  }

  claim every at, patch in patches {
    ever_counts(filed, patch) == any holding in holdings {
      holding.patch == at and holding.period.overlaps(filed.period)
    }
  }

  prove every holding in holdings {
    if holding.period.overlaps(filed.period) {
      is_in(patches[holding.patch], filed.area, max(holding.period.first, filed.period.first))
        and counts_patch(
          filed,
          patches[holding.patch],
          max(holding.period.first, filed.period.first),
        )
    }
  }
}
