// The terms and lemmas by which `build` is proved.
part of places

// Whether each area has a number of its own, below their count.
spec fn is_numbering(numbers: Map<Area, Size>) -> Bool {
  every area, number in numbers {
    number < numbers.size and every other, same in numbers { same != number or other == area }
  }
}

spec fn are_joined(
  sets: graph.UnionFind,
  one: Area,
  other: Area,
  numbers: Map<Area, Size>,
) -> Bool {
  numbers.get(one) is some(a)
    and numbers.get(other) is some(b)
    and sets.smallest_in_set(a) == sets.smallest_in_set(b)
}

spec fn joins_all(sets: graph.UnionFind, sharing: [Area], numbers: Map<Area, Size>) -> Bool {
  every area in sharing { are_joined(sets, sharing[0], area, numbers) }
}

// Whether a group has all or none of each patch's areas.
spec fn parts_none(group: [Area], held: [List<Area>]) -> Bool {
  every sharing in held {
    every area in sharing { group.has(area) == group.has(sharing[0]) }
  }
}

// Whether any such group also has all or none of each set.
spec fn joins_no_more(sets: graph.UnionFind, held: [List<Area>], numbers: Map<Area, Size>) -> Bool {
  every group: List<Area> {
    if parts_none(group, held) {
      every one: Area {
        every other: Area {
          if are_joined(sets, one, other, numbers) { group.has(one) == group.has(other) }
        }
      }
    }
  }
}

// Whether areas that hold the same village have the same label.
spec fn keeps_together(labels: Map<Area, Size>, patches: [Patch], span: Period) -> Bool {
  every patch in patches {
    every one: Area {
      every other: Area {
        if is_in_during(patch, one, span) and is_in_during(patch, other, span) {
          labels.get(one) == labels.get(other)
        }
      }
    }
  }
}

// Whether any group that keeps such areas together also keeps those with the same label.
spec fn is_finest(labels: Map<Area, Size>, patches: [Patch], span: Period) -> Bool {
  every group: List<Area> {
    if shares_no_village(group, patches, span) {
      every one, a in labels {
        every other, b in labels {
          if a == b { group.has(one) == group.has(other) }
        }
      }
    }
  }
}

// Whether a place has just the areas with one label, and just their returns.
spec fn is_gathered(place: Place, labels: Map<Area, Size>, meeting: [Return]) -> Bool {
  place.areas.size > 0
    and labels.has(place.areas[0])
    and (every area: Area {
      place.areas.has(area) == (labels.get(area) == labels.get(place.areas[0]))
    })
    and place.returns == meeting.filter(filed => place.areas.has(filed.area))
}

spec fn has_its_gaps(place: Place, missing: [AreaGap]) -> Bool {
  every side: Side {
    place.lacks_births(side) == any area in place.areas { place_gaps.has_gap(missing, area, side) }
  }
}

proof fn filters_combine(areas: [Area], all: [Return], span: Period) {
  claim all.filter(filed => filed.period.overlaps(span)).filter(filed => areas.has(filed.area))
    == returns_of(areas, all, span)

  if all.size > 0 { filters_combine(areas, all[..all.size - 1], span) }
}

// Each return's births are added once, by the one place that has its area.
proof fn low_ends_add_up(places: [Place], all: [Return], side: Side, span: Period) {
  require are_apart(places)
  require every place in places { place.returns == returns_of(place.areas, all, span) }
  require every filed in all {
    span.contains(filed.period) and any place in places { place.areas.has(filed.area) }
  }

  claim places.sum(place => reported_inside(place.returns, side, span)) == reported(all, side)

  // Each return's births go to just one place.
  prove every filed in all {
    places.sum(place => share(place, filed.area, births_inside(filed, side, span)))
      == births_inside(filed, side, span)
  } by {
    // No area is in two places, so just one of the shares isn't 0.
    one_share(places, filed.area, births_inside(filed, side, span))
  }

  sum_by_rows_or_columns(
    places,
    all,
    (place, filed) => share(place, filed.area, births_inside(filed, side, span)),
    place => reported_inside(place.returns, side, span),
    filed => births_inside(filed, side, span),
  )
}

spec fn share(place: Place, area: Area, births: Int) -> Int {
  if place.areas.has(area) { births } else { 0 }
}

proof fn one_share(places: [Place], area: Area, births: Int) {
  require are_apart(places)
  claim places.sum(place => share(place, area, births))
    == if any place in places { place.areas.has(area) } { births } else { 0 }

  if places.size > 0 { one_share(places[..places.size - 1], area, births) }
}
