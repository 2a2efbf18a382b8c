// Finds the places that can be compared over a span of days.
//
// Two areas that hold the same village during the span are in one place, even if they hold it on
// different days, since a return can't say on which of its days its births fell.
import graph
import ./counts { Area, Return, Side }
import ./gaps { Gap }
import ./inputs { Inputs }
import ./periods { Period }
import ./ranges { Range, Ranges }
import ./span_gaps

pub data Place {
  span: Period,
  areas: List<Area>,
  // The areas' returns that meet the span, whole.
  returns: List<Return>,
  // All that's missing on the span's days, including blank totals.
  gaps: List<Gap>,
}

// A return that's partly in the span may have had all of its births there, or none of them.
pub fn Place.range(self, side: Side) -> Range {
  low = @returns.sum(filed => if filed.period.is_within(@span) {
    filed.births_for(side)
  } else {
    0
  })

  if @gaps.any(gap => gap.cause.concerns(side)) { return Range { low, high: none } }
  Range { low, high: @returns.sum(filed => filed.births_for(side)) }
}

pub fn Place.ranges(self) -> Ranges {
  Ranges { registry: @range(:registry), health: @range(:health) }
}

pub fn Place.missing(self) -> List<Gap> { gaps.merged(@gaps) }

// In order of name.
pub fn Place.area_names(self, side: Side) -> List<Text> {
  @areas.filter(area => area.side == side).map(area => area.name).sorted()
}

// The inputs have to have been read for this span.
pub fn build(inputs: Inputs, span: Period) -> List<Place> {
  meeting = inputs.returns.filter(filed => filed.period.overlaps(span))
  held = inputs.patches.map(patch => patch.areas_in(span))
  place_of = label_areas(areas_of(held, meeting), held)
  returns = meeting.group_by(filed => place_of[filed.area])
  missing = span_gaps.find(inputs, span).group_by(found => place_of[found.area])

  var places = List<Place>()
  for label, areas in place_of.keys().group_by(area => place_of[area]) {
    places.push(Place {
      span,
      areas,
      returns: returns.get(label) else [],
      gaps: (missing.get(label) else []).map(found => found.gap),
    })
  }

  places
}

// Each area that holds a village or has a return, once. `held` has the areas of each patch.
fn areas_of(held: [List<Area>], returns: [Return]) -> Set<Area> {
  var areas = Set<Area>()
  for each in held { areas.extend(each) }
  for filed in returns { areas.add(filed.area) }
  areas
}

// Gives two areas the same label if a chain of shared villages joins them.
fn label_areas(areas: Set<Area>, held: [List<Area>]) -> Map<Area, Size> {
  var numbers = Map<Area, Size>()
  for area in areas { numbers[area] = numbers.size }

  var joined = graph.UnionFind.new()
  for sharing in held {
    for area in sharing { _ = joined.union(numbers[sharing[0]], numbers[area]) }
  }

  labels = joined.labels(numbers.size)
  Map.of(areas.keys(), area => (area, labels[numbers[area]]))
}
