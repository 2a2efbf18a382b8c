// Finds the places that can be compared over a span of days.
//
// Two areas that hold the same village during the span are in one place, even if they hold it on
// different days, since a return can't say on which of its days its births fell.
import graph
import ./blocks { reported }
import ./counts { Area, Return, Side }
import ./gaps { Gap }
import ./inputs { Inputs }
import ./patches { Patch }
import ./periods { Period }
import ./place_gaps { AreaGap }
import ./ranges { Range, Ranges }
import ./terms { is_active, is_in_during, leaves_open, shares_no_village }

part proofs/places

pub data Place {
  span: Period,
  areas: List<Area>,
  // The areas' returns that meet the span, whole.
  returns: List<Return>,
  // All that's missing on the span's days, including blank totals.
  gaps: List<Gap>,
}

// A return that's partly in the span may have had all of its births there, or none of them.
pub fn Place.range(self, side: Side) -> Range {
  claim result.low == reported_inside(@returns, side, @span)
  claim (result.high is none) == @lacks_births(side)
  claim if result.high is some(high) { high == reported(@returns, side) }

  low = @returns.sum(filed => if filed.period.is_within(@span) {
    filed.births_for(side)
  } else {
    0
  })

  if @gaps.any(gap => gap.cause.concerns(side)) { return Range { low, high: none } }
  Range { low, high: @returns.sum(filed => filed.births_for(side)) }
}

// All the births that a source reported in those of these returns that are wholly in the span.
pub spec fn reported_inside(all: [Return], side: Side, span: Period) -> Int {
  all.sum(filed => births_inside(filed, side, span))
}

spec fn births_inside(filed: Return, side: Side, span: Period) -> Int {
  if filed.area.side == side and span.contains(filed.period) { filed.births else 0 } else { 0 }
}

pub spec fn Place.lacks_births(self, side: Side) -> Bool {
  any gap in @gaps { gap.cause.concerns(side) }
}

pub fn Place.ranges(self) -> Ranges {
  claim result.registry == @range(:registry) and result.health == @range(:health)

  Ranges { registry: @range(:registry), health: @range(:health) }
}

pub fn Place.missing(self) -> List<Gap> { gaps.merged(@gaps) }

// In order of name.
pub fn Place.area_names(self, side: Side) -> List<Text> {
  @areas.filter(area => area.side == side).map(area => area.name).sorted()
}

// The inputs have to have been read for this span.
pub fn build(inputs: Inputs, span: Period) -> List<Place> {
  // Each area with a village or a return on a day of the span is in exactly one place.
  claim every area: Area {
    is_active(area, inputs.returns, inputs.patches, span)
      == any place in result { place.areas.has(area) }
  }

  claim are_apart(result)

  // Two areas that hold the same village are in one place.
  claim every place in result { shares_no_village(place.areas, inputs.patches, span) }

  // Nothing else joins them: no place is empty, or could be cut without parting two such areas.
  claim every place in result {
    place.areas.size > 0 and every group: List<Area> {
      if shares_no_village(group, inputs.patches, span) {
        every area in place.areas { group.has(area) == group.has(place.areas[0]) }
      }
    }
  }

  // A place has just its areas' returns that meet the span, whole.
  claim every place in result {
    place.span == span and place.returns == returns_of(place.areas, inputs.returns, span)
  }

  // A source has no high end for the reasons that the rules give, and only then.
  claim every place in result {
    every side: Side {
      place.lacks_births(side) == any area in place.areas {
        leaves_open(area, side, inputs.returns, inputs.patches, span)
      }
    }
  }

  // Over a span that holds every return, the low ends add up to each source's total.
  claim if every filed in inputs.returns { span.contains(filed.period) } {
    every side: Side {
      result.sum(place => reported_inside(place.returns, side, span))
        == reported(inputs.returns, side)
    }
  }

  meeting = inputs.returns.filter(filed => filed.period.overlaps(span))
  place_of = label_areas(inputs.patches, meeting, span)
  places = gather(place_of, meeting, place_gaps.find(inputs, span), span)
  prove every place in places {
    place.returns == returns_of(place.areas, inputs.returns, span)
  } by {
    filters_combine(place.areas, inputs.returns, span)
  }

  prove if every filed in inputs.returns { span.contains(filed.period) } {
    every side: Side {
      places.sum(place => reported_inside(place.returns, side, span))
        == reported(inputs.returns, side)
    }
  } by {
    low_ends_add_up(places, inputs.returns, :registry, span)
    low_ends_add_up(places, inputs.returns, :health, span)
  }

  places
}

// Makes a place for each label, with its areas' returns and gaps.
fn gather(
  place_of: Map<Area, Size>,
  meeting: [Return],
  missing: [AreaGap],
  span: Period,
) -> List<Place> {
  claim every area: Area {
    place_of.has(area) == any place in result { place.areas.has(area) }
  }

  claim every place in result { is_gathered(place, place_of, meeting) and place.span == span }
  claim every j in 0..result.size {
    every i in 0..j {
      place_of.get(result[i].areas[0]) != place_of.get(result[j].areas[0])
    }
  }

  claim every place in result { has_its_gaps(place, missing) }

  returns_by_label = meeting.group_by(filed => place_of.get(filed.area))
  gaps_by_label = missing.group_by(found => place_of.get(found.area))
  groups = place_of.keys().group_by(area => place_of.get(area)).entry_list()
  var places = List<Place>()
  for at, group in groups {
    invariant places.size == at and every k in 0..at { places[k].areas == groups[k].value }
    invariant every place in places { is_gathered(place, place_of, meeting) and place.span == span }
    invariant every place in places { has_its_gaps(place, missing) }

    place = Place {
      span,
      areas: group.value,
      returns: returns_by_label.get(group.key) else [],
      gaps: (gaps_by_label.get(group.key) else []).map(found => found.gap),
    }

    prove every area: Area { place.areas.has(area) == (place_of.get(area) == group.key) }
    proof filter_same(
      meeting,
      filed => place_of.get(filed.area) == group.key,
      filed => place.areas.has(filed.area),
    )
    prove has_its_gaps(place, missing)
    places.push(place)
  }

  places
}

// Whether no area is in two places.
spec fn are_apart(places: [Place]) -> Bool {
  every j in 0..places.size {
    every i in 0..j {
      every area in places[i].areas { not places[j].areas.has(area) }
    }
  }
}

pub spec fn returns_of(areas: [Area], all: [Return], span: Period) -> [Return] {
  all.filter(filed => filed.period.overlaps(span) and areas.has(filed.area))
}

// Labels each area that holds a village or has one of these returns. Two get the same label if a
// chain of shared villages joins them.
fn label_areas(patches: [Patch], meeting: [Return], span: Period) -> Map<Area, Size> {
  claim every area: Area {
    result.has(area)
      == ((any patch in patches { is_in_during(patch, area, span) })
        or any filed in meeting { filed.area == area })
  }

  claim keeps_together(result, patches, span)
  claim is_finest(result, patches, span)

  held = patches.map(patch => patch.areas_in(span))
  numbers = number_areas(held, meeting)
  joined = join(held, numbers)
  labels = joined.labels(numbers.size)
  var label_of = Map<Area, Size>()
  for area, number in numbers { label_of[area] = labels[number] }

  prove every area, label in label_of {
    numbers.get(area) is some(number) and label == joined.smallest_in_set(number)
  }

  prove every at, patch in patches {
    every area: Area {
      if is_in_during(patch, area, span) {
        held[at].has(area) and label_of.get(area) == label_of.get(held[at][0])
      }
    }
  }

  prove every group: List<Area> {
    if shares_no_village(group, patches, span) { parts_none(group, held) }
  }

  label_of
}

// Numbers the areas from 0. `held` has those of each patch.
fn number_areas(held: [List<Area>], meeting: [Return]) -> Map<Area, Size> {
  claim every area: Area {
    result.has(area)
      == ((any sharing in held { sharing.has(area) })
        or any filed in meeting { filed.area == area })
  }

  claim is_numbering(result)

  var numbers = Map<Area, Size>()
  for sharing in held {
    for area in sharing { _ = numbers.get_or_insert(area, numbers.size) }
  }

  for filed in meeting { _ = numbers.get_or_insert(filed.area, numbers.size) }

  numbers
}

// Joins the numbers of each patch's areas.
fn join(held: [List<Area>], numbers: Map<Area, Size>) -> graph.UnionFind {
  proved require is_numbering(numbers)
  proved require every sharing in held {
    every area in sharing { numbers.has(area) }
  }

  claim every sharing in held { joins_all(result, sharing, numbers) }
  claim joins_no_more(result, held, numbers)

  var joined = graph.UnionFind.new()
  for at, sharing in held {
    for i, area in sharing {
      invariant every k in 0..at { joins_all(joined, held[k], numbers) }
      invariant joins_no_more(joined, held, numbers)
      invariant every k in 0..i { are_joined(joined, sharing[0], sharing[k], numbers) }

      _ = joined.union(numbers[sharing[0]], numbers[area])
    }
  }

  joined
}
