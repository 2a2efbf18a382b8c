import random
import ./blocks
import ./inputs { Sheets }
import ./model/calendar { day_count }
import ./model/place_model { ModelSpan }
import ./model/worlds { Scale, World, number, row_of, village_count }
import ./samples { february, january, read_places, sample }

const both_months = january.joined(february)

fn outline(files: Sheets, span: Period) -> List<Text> {
  (_, all) = read_places(files, span)
  all.map(place => {
    "{place.area_names(:registry).join("+")}/{place.area_names(:health).join("+")}"
  })
}

test "a village joins the areas that hold it in the span, even on different days" {
  districts = "N,Ash,, N,Elm,,2024-01 S,Elm,2024-02, S,Fir,,"
  areas = "H,Ash,, H,Elm,,2024-01 J,Elm,2024-02, J,Fir,,"
  files = sample(districts, areas, "N,2024-01,1 N,2024-02,1")
  expect outline(files, both_months) == ["N+S/H+J"]
  expect outline(files, february) == ["N/H", "S/J"]
}

test "the tables count on days beyond the returns" {
  districts = "N,Ash,,2024-01 S,Ash,2024-02,"
  expect outline(sample(districts, "H,Ash,,", each("", "N,2024-01,1", "S,2024-02,1")), both_months)
    == ["N+S/H"]
}

test "an area with a return and no village in the span is a place by itself" {
  files = sample("N,Ash,,", "H,Ash,,2024-01 J,Ash,2024-02,", "", "H,2024-01,2024-02,9")
  expect outline(files, february) == ["N/J", "/H"]
}

test "an area with neither is in no place" {
  expect outline(sample("N,Ash,2024-02,", "", "N,2024-02,1"), january).is_empty()
}

fn reasons(files: Sheets, span: Period) -> List<Text> {
  (given, all) = read_places(files, span)
  all.flat_map(place => place.missing()).map(gap => gap.words(given.patches))
}

test "a return is missing even if the other source has none either" {
  expect reasons(sample("N,Ash,,", "H,Ash,,", "N,2024-01,1", "H,2024-01,2024-01,1"), both_months)
    == ["registry district N has no return for 2024-02", "health area H has no return for 2024-02"]
}

test "a village that neither table lists isn't missing" {
  files = sample("N,Ash,2024-02,", "H,Ash,2024-02,", "N,2024-02,1", "H,2024-02,2024-02,1")
  expect reasons(files, both_months).is_empty()
}

test "a return with no villages is judged on all of its days, and then cut to the span" {
  // Ash leaves the health service's table, and so leaves H's return with no villages.
  files = sample("N,Ash,,2024-01", "H,Ash,,2024-01", "N,2024-01,1", "H,2024-01,2024-03,9")
  expect reasons(files, january).is_empty()
  expect reasons(files, february) == ["health area H has a return but no villages for 2024-02"]
}

test "reasons that begin on one day are in a block's order, and a doubt isn't one" {
  files = sample(
    "N,Ash,, S,Elm,, S,Fir,, E,Oak,, W,Yew,,",
    "H,Ash,, H,Elm,, H,Ivy,, H,Oak,, K,Yew,,2024-01-15 H,Yew,2024-01-16,",
    "S,2024-01, W,2024-01,1",
    "H,2024-01,2024-01,5 K,2024-01-01,2024-01-15,",
  )

  given = inputs.read(files)
  block_reasons = blocks.build(given)[0].missing().map(gap => gap.words(given.patches))
  expect block_reasons.size == 7 and block_reasons[6].contains("may hold births of")
  expect reasons(files, january) == block_reasons[..6]
}

fn Place.numbered_areas(self) -> List<(Int, Int)> {
  @areas.map(area => (Int(area.side), number(area.name))).sorted()
}

test "the places, with their returns, reasons and ranges, match the model's" (seed: u64) {
  scale = each(Scale.all)
  (world, span) = (World(seed, scale), ModelSpan(seed, scale))
  (given, built) = read_places(world.sheets, span.period())
  expected = place_model.places(world, span)
  expect built.size == expected.size
  for model in expected {
    place = built.first_where(each => each.numbered_areas() == model.areas)
      else panic("a place is missing")
    expect place.returns.size == model.rows.size
    expect Set.of(place.returns.map(filed => row_of(filed))) == Set.of(model.rows)

    missing = place.missing()
    expect missing.map(gap => calendar.from_program(gap.period.first))
      == model.gaps.map(gap => gap.first)
    expect missing.map(gap => gap.words(given.patches)).sorted()
      == model.gaps.map(gap => gap.words).sorted()

    for side in Side.all {
      expect place.range(side) == Range { low: model.low(Int(side)), high: model.high(Int(side)) }
    }

    expect place.ranges().least_shortfall() == model.least_shortfall()
    expect place.ranges().status().name == model.status()
  }
}

// This goes by the harm, and not by the rules for the ends. Births are rare, so that a range which
// is wrong by a day's births doesn't hide behind its other returns.
test "wherever the births fell, a place's true total is in both ranges" (seed: u64) {
  scale = each(Scale.all)
  var rng = random.new(seed)
  odds = each(2, 40)
  births = List.filled_by(village_count, _ => {
    List.filled_by(day_count, _ => if rng.below(odds) == 0 { 1 + rng.below(9) } else { 0 })
  })

  (world, span) = (World.with_births(seed, scale, births), ModelSpan(seed, scale))
  (_, all) = read_places(world.sheets, span.period())
  for place in all {
    var total = 0
    for village in 0..village_count {
      for day in span.first..=span.last {
        if place.numbered_areas().any(((side, area)) => world.area_on[side][village][day] == area) {
          total += births[village][day]
        }
      }
    }

    for side in Side.all {
      range = place.range(side)
      expect range.low <= total and total <= (range.high else total)
    }
  }
}

// Here an area may also report births that its table gives to another, which left them out.
test "if no birth is lost, no place has a least shortfall or a surplus" (seed: u64) {
  scale = each(Scale.all)
  (world, span) = (World.without_losses(seed, scale), ModelSpan(seed, scale))
  (_, all) = read_places(world.sheets, span.period())
  for place in all {
    expect place.ranges().least_shortfall() is none and place.ranges().status() is not :surplus
  }
}

test "over a span that holds every return, the low ends add up to each source's total" (seed: u64) {
  scale = each(Scale.all)
  world = World(seed, scale)
  span = ModelSpan { first: scale.first - each(0, 9), last: scale.last }
  (_, all) = read_places(world.sheets, span.period())
  for side in Side.all {
    expect all.sum(place => place.range(side).low)
      == world.rows.sum(row => if row.side == Int(side) { row.births else 0 } else { 0 })
  }
}
