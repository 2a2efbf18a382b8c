// The model of a random world's places over a span, by the rules in README.md.
import random
import ../periods { Period }
import ./block_model { MissingDays, ModelGap, area_nouns, area_words, shortened }
import ./calendar { date, day_count, month_of }
import ./worlds { Row, Scale, World, area_name, village_count }

// Both ends are included.
pub data ModelSpan { first: Int, last: Int }

// A span may cut through the returns, hold them all or miss them all. Half are of whole months.
pub fn ModelSpan.new(seed: u64, scale: Scale) -> ModelSpan {
  var rng = random.new(~seed)
  (low, high) = if scale is :days { (scale.first - 2, scale.last + 2) } else { (0, day_count - 1) }
  (a, b) = (low + rng.below(high - low + 1), low + rng.below(high - low + 1))
  if scale is :months and rng.below(2) == 0 {
    return ModelSpan { first: month_of(min(a, b)).first, last: month_of(max(a, b)).last }
  }

  ModelSpan { first: min(a, b), last: max(a, b) }
}

pub fn ModelSpan.period(self) -> Period {
  Period { first: calendar.to_program(@first), last: calendar.to_program(@last) }
}

// FROM and TO. An end is given as its month if it may be and `uses_months` is true.
pub fn ModelSpan.operands(self, uses_months: Bool) -> Text {
  (opening, closing) = (month_of(@first), month_of(@last))
  from = if uses_months and @first == opening.first { opening.name } else { date(@first) }
  to = if uses_months and @last == closing.last { closing.name } else { date(@last) }
  "{from} {to}"
}

// Each area is a side and a number, and they're in order.
pub data ModelPlace {
  span: ModelSpan,
  areas: List<(Int, Int)>,
  rows: List<Row>,
  gaps: List<ModelGap>,
  // For each side, whether it has no high end.
  is_open: [Bool; 2],
}

// Each village in turn takes over all the groups that have any of its areas.
pub fn places(world: World, span: ModelSpan) -> List<ModelPlace> {
  meeting = world.rows.filter(row => row.first <= span.last and span.first <= row.last)
  var groups = Set.of(meeting.map(row => (row.side, row.area))).keys().map(area => Set.of([area]))
  for village in 0..village_count {
    var own = Set<(Int, Int)>()
    for side in 0..2 {
      for day in span.first..=span.last {
        if world.area_on[side][village][day] is some(area) { own.add((side, area)) }
      }
    }

    if own.is_empty() { continue }
    for group in groups.filter(each => each.has_any(own)) { own.add_all(group) }
    groups = groups.filter(each => not each.has_any(own)) + [own]
  }

  groups.map(group => {
    rows = meeting.filter(row => group.has((row.side, row.area)))
    place_of(world, span, group.keys().sorted(), rows)
  })
}

fn place_of(world: World, span: ModelSpan, areas: [(Int, Int)], rows: [Row]) -> ModelPlace {
  var lacking = MissingDays {}, is_open = [false, false]
  for row in rows {
    area = area_words(row.side, row.area)
    for day in world.days_without_villages(row).filter(each => span.first <= each <= span.last) {
      lacking.add("{area} has a return but no villages", day)
      is_open = [true, true]
    }
  }

  for day in span.first..=span.last {
    for (side, area) in areas {
      filed = rows.first_where(
        row => (row.side, row.area) == (side, area) and row.first <= day <= row.last
      )
      if filed is some(row) and row.births is none {
        lacking.add("{area_words(side, area)} has a blank return", day)
        is_open[side] = true
      }

      for village in 0..village_count {
        if world.area_on[side][village][day] != area { continue }
        if filed is none {
          lacking.add("{area_words(side, area)} has no return", day)
          is_open[side] = true
        }

        if world.area_on[1 - side][village][day] is none {
          lacking.add("no {area_nouns[1 - side]} lists {kept_with(world, span, village)}", day)
          is_open[1 - side] = true
        }
      }
    }
  }

  ModelPlace { span, areas, rows, gaps: lacking.list(), is_open }
}

// The villages that share a line with this one.
fn kept_with(world: World, span: ModelSpan, village: Int) -> Text {
  var first = span.first, last = span.last
  for row in world.rows {
    first = min(first, row.first)
    last = max(last, row.last)
  }

  shortened(block_model.kept_between(world, village, first, last))
}

pub fn ModelPlace.low(self, side: Int) -> Int {
  @rows
    .filter(row => row.side == side and @span.first <= row.first and row.last <= @span.last)
    .sum(row => row.births else 0)
}

pub fn ModelPlace.high(self, side: Int) -> Int? {
  if @is_open[side] { return none }
  @rows.filter(row => row.side == side).sum(row => row.births else panic("no row is blank"))
}

pub fn ModelPlace.least_shortfall(self) -> Int? {
  short = @low(1) - try @high(0)
  if short > 0 { short } else { none }
}

pub fn ModelPlace.status(self) -> Text {
  ends = [@low(0), @high(0) else return "incomplete", @low(1), @high(1) else return "incomplete"]
  if @least_shortfall() is not none { return "shortfall" }
  if ends[0] > ends[3] { return "surplus" }
  if ends.all(end => end == ends[0]) { "equal" } else { "unclear" }
}

// Each place with its rank, in the order that they're listed.
pub fn in_order(world: World, span: ModelSpan) -> List<(Int?, ModelPlace)> {
  by_name = places(world, span).sorted_by(place => place.areas[0])
  var listed = List<(Int?, ModelPlace)>()
  short = by_name.filter(place => place.status() == "shortfall")
  for at, place in short.sorted_by(each => (each.high(0) else 0) - each.low(1)) {
    listed.push((at + 1, place))
  }

  for place in by_name {
    if place.status() != "shortfall" { listed.push((none, place)) }
  }

  listed
}

// The places that are printed for a district, or for the whole country if it's none.
pub fn shown(world: World, span: ModelSpan, district: Int?) -> List<(Int?, ModelPlace)> {
  in_order(world, span).filter(((_, place)) => {
    if district is some(number) { place.areas.has((0, number)) } else { true }
  })
}

pub fn ModelPlace.names(self, side: Int) -> List<Text> {
  @areas.filter(area => area.0 == side).map(area => area_name(area.1))
}

pub fn ModelPlace.percent(self) -> Text? {
  tenths = (2000 * (try @least_shortfall()) + @low(1)) / (2 * @low(1))
  "{tenths / 10}.{tenths % 10}"
}

// The rows of `places`, except that each place's reasons are in order of their words.
pub fn place_rows(world: World, span: ModelSpan, district: Int? = none) -> List<List<Text>> {
  shown(world, span, district).map(((rank, place)) => {
    row: List<Text> = [
      cell(rank),
      place.status(),
      place.names(0).join(" | "),
      place.names(1).join(" | "),
      cell(place.low(0)),
      cell(place.high(0)),
      cell(place.low(1)),
      cell(place.high(1)),
      cell(place.least_shortfall()),
      place.percent() else "",
      place.gaps.map(gap => gap.words).sorted().join(" | "),
    ]
    row
  })
}

fn cell(number: Int?) -> Text { number.map(n => "{n}") else "" }
