// The terms and lemmas by which `unplaced` and `doubts` are proved.
part of gaps

spec fn has_span(patch: Patch, area: Area, period: Period) -> Bool {
  (any span in patch.registry.spans { span.value == area and span.period == period })
    or any span in patch.health.spans { span.value == area and span.period == period }
}

spec fn has_stay(stays: Map<Area, List<Stay>>, patch: Int, span: periods.Span<Area>) -> Bool {
  stays.get(span.value) is some(held)
    and any stay in held { stay.patch == patch and stay.period == span.period }
}

// Whether the stays are all real, and include those of the first `count` patches.
spec fn has_all_stays(stays: Map<Area, List<Stay>>, patches: [Patch], count: Int) -> Bool {
  (every area, held in stays {
    every stay in held {
      stay.patch < patches.size and has_span(patches[stay.patch], area, stay.period)
    }
  })
    and every at, patch in patches {
      if at < count {
        (every span in patch.registry.spans { has_stay(stays, at, span) })
          and every span in patch.health.spans { has_stay(stays, at, span) }
      }
    }
}

spec fn is_lifetime(lifetime: Timeline<Bool>, stays: [Stay]) -> Bool {
  every day: Day {
    lifetime.is_set(day) == any stay in stays { stay.period.includes(day) }
  }
}

spec fn are_lifetimes(lifetimes: Map<Area, Timeline<Bool>>, stays: Map<Area, List<Stay>>) -> Bool {
  every area: Area {
    lifetimes.has(area) == stays.has(area)
      and if stays.has(area) { is_lifetime(lifetimes[area], stays[area]) }
  }
}

// Whether the return counts this stay's patch, and its source doesn't list that on this day.
spec fn is_unlisted(stay: Stay, filed: Return, patches: [Patch], day: Int) -> Bool {
  stay.patch < patches.size
    and stay.period.overlaps(filed.period)
    and not is_listed(patches[stay.patch], filed.area.side, day)
}

// Whether these are the stays in one area.
spec fn are_stays_in(area: Area, stays: [Stay], patches: [Patch]) -> Bool {
  (every stay in stays { stay.patch < patches.size }) and every at, patch in patches {
    every day: Day {
      is_in(patch, area, day)
        == any stay in stays { stay.patch == at and stay.period.includes(day) }
    }
  }
}

proof fn idle_days(filed: Return, lifetime: Timeline<Bool>, stays: [Stay], patches: [Patch]) {
  require are_stays_in(filed.area, stays, patches) and is_lifetime(lifetime, stays)
  claim every day: Day {
    is_idle(filed, patches, day) == (filed.period.includes(day) and not lifetime.is_set(day))
  }

  claim if every patch in patches { not ever_counts(filed, patch) } {
    lifetime.is_unset_in(filed.period)
  }

  claim every at, patch in patches {
    ever_counts(filed, patch)
      == any stay in stays { stay.patch == at and stay.period.overlaps(filed.period) }
  }

  prove every stay in stays {
    if stay.period.overlaps(filed.period) {
      is_in(patches[stay.patch], filed.area, max(stay.period.first, filed.period.first))
        and counts_patch(filed, patches[stay.patch], max(stay.period.first, filed.period.first))
    }
  }
}

proof fn covers_show_totals(
  covers: [periods.Span<Cover>],
  all: [Return],
  history: History,
  period: Period,
) {
  require coverage.are_right(covers, all, history, period) and all.size <= 1 << 48
  claim every span in covers {
    every day: Day {
      if span.period.includes(day) {
        every area: Area {
          (area_without_total(span.value, all) == area)
            == (history.holds(area, day) and not has_total(all, area, day))
        }
      }
    }
  }
}
