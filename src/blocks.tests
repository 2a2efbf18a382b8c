import random
import ./inputs { Sheets }
import ./model/calendar
import ./model/worlds { Row, Scale, World, number, rows_of }
import ./samples { sample }
import ./sheet_edits { with_each_changed }
import ./sheets { Sheet }

// Each block as its villages and their days, and then its two totals.
fn outline(files: Sheets) -> List<Text> {
  given = inputs.read(files)
  build(given).map(block => {
    parts = block.parts.map(part => {
      "{given.patches[part.patch].villages.join("+")} {part.period.words()}"
    })

    "{parts.join(", ")}: {block.births(:registry)} v {block.births(:health)}"
  })
}

test "no returns make no blocks" { expect outline(sample("N,Ash,,", "H,Ash,,")).is_empty() }

test "areas and periods that match are compared one to one" {
  expect outline(
    sample(
      "N,Ash,, S,Elm,,",
      "H,Ash,, J,Elm,,",
      "N,2024-01,1 N,2024-02,2 S,2024-01,3",
      "H,2024-01,2024-01,4 H,2024-02,2024-02,5 J,2024-01,2024-01,6",
    )
  ) == ["Ash 2024-01: 1 v 4", "Elm 2024-01: 3 v 6", "Ash 2024-02: 2 v 5"]
}

test "areas that overlap in a chain make one block" {
  expect outline(
    sample(
      "N,Ash,, N,Elm,, S,Oak,, S,Yew,,",
      "H,Ash,, J,Elm,, J,Oak,, K,Yew,,",
      "N,2024-01,1 S,2024-01,2",
      "H,2024-01,2024-01,10 J,2024-01,2024-01,20 K,2024-01,2024-01,30",
    )
  ) == ["Ash 2024-01, Elm 2024-01, Oak 2024-01, Yew 2024-01: 3 v 60"]
}

test "a block runs until both sources end a period on the same day" {
  expect outline(
    sample(
      "N,Ash,,",
      "H,Ash,,",
      "N,2024-01,1 N,2024-02,2 N,2024-03,4",
      "H,2024-01-01,2024-02-01,10 H,2024-02-02,2024-02-29,20 H,2024-03,2024-03,40",
    )
  ) == ["Ash 2024-01 to 2024-02: 3 v 30", "Ash 2024-03: 4 v 40"]
}

test "a village that moves in one source joins its two areas for just that period" {
  expect outline(
    sample(
      "N,Ash,, N,Elm,,2024-01-15 S,Elm,2024-01-16, S,Oak,,",
      "H,Ash,, H,Elm,,2024-01 J,Elm,2024-02, J,Oak,,",
      "N,2024-01,1 S,2024-01,2 N,2024-02,3 S,2024-02,4",
      "H,2024-01,2024-01,10 J,2024-01,2024-01,20 H,2024-02,2024-02,30 J,2024-02,2024-02,40",
    )
  )
    == [
      "Ash 2024-01, Elm 2024-01, Oak 2024-01: 3 v 30",
      "Ash 2024-02: 3 v 30",
      "Elm 2024-02, Oak 2024-02: 4 v 40",
    ]
}

test "a village that moves in both sources on one day joins nothing" {
  expect outline(
    sample(
      "N,Ash,, N,Elm,,2024-01-15 S,Elm,2024-01-16, S,Oak,,",
      "H,Ash,, H,Elm,,2024-01-15 J,Elm,2024-01-16, J,Oak,,",
      "N,2024-01,1 S,2024-01,2",
      "H,2024-01,2024-01,10 J,2024-01,2024-01,20",
    )
  )
    == [
      "Ash 2024-01, Elm 2024-01-01 to 2024-01-15: 1 v 10",
      "Elm 2024-01-16 to 2024-01-31, Oak 2024-01: 2 v 20",
    ]
}

fn Block.village_days(self, given: Inputs) -> List<(Int, Int)> {
  var days = List<(Int, Int)>()
  for part in @parts {
    for village in given.patches[part.patch].villages {
      for day in part.period.first..=part.period.last {
        days.push((number(village), calendar.from_program(day)))
      }
    }
  }

  days.sorted()
}

test "the blocks, their villages and their verdicts match the model's" (seed: u64) {
  world = World(seed, each(Scale.all))
  given = inputs.read(world.sheets)
  built = build(given)
  groups = world.groups()
  expect built.size == groups.size
  for group in groups {
    block = built.first_where(each => rows_of(each).has(group[0])) else panic("a row was lost")
    expect block.returns.size == group.size and group.all(row => rows_of(block).has(row))
    expect block.village_days(given) == world.counted_by(group).keys().sorted()
    expect world.excess(group) == match block.verdict() {
      :shortfall(births) => some(-births)
      :surplus(births) => some(births)
      :equal => some(0)
      :incomplete => none
    }
  }
}

// This goes by the harm, and not by the rule on doubt.
test "if no birth is lost, no block has a shortfall or a surplus" (seed: u64) {
  for block in build(inputs.read(World.without_losses(seed, each(Scale.all)).sheets)) {
    expect block.verdict() is :equal | :incomplete
  }
}

// This goes by the meaning of "smallest", and not by how the blocks are found.
test "no part of a block could be compared by itself" (seed: u64) {
  world = World(seed, each(Scale.all))
  for block in build(inputs.read(world.sheets)) {
    rows = rows_of(block)
    if rows.size > 8 { continue }  // Larger ones have too many subsets, and are left to the model.
    for subset in 1..(1 << rows.size) - 1 {
      var sides: List<List<Row>> = [[], []]
      for at, row in rows {
        if ((subset >> at) & 1) == 1 { sides[row.side].push(row) }
      }

      expect world.counted_by(sides[0]) != world.counted_by(sides[1])
    }
  }
}

test "the random worlds have blocks of every kind, and large ones that are complete" {
  scale = each(Scale.all)
  all = List
    .filled_by(100, seed => build(inputs.read(World(u64(seed), scale).sheets)))
    .flat_map(each => each)
  expect all.count(block => block.verdict() is :shortfall(_)) > 100
  expect all.count(block => block.verdict() is :surplus(_)) > 100
  expect all.count(block => block.verdict() is :equal) > 50
  expect all.count(block => block.verdict() is :incomplete and block.returns.size > 1) > 50
  expect all.count(block => block.verdict() is not :incomplete and block.returns.size > 5) > 50
}

test "the random worlds' files have blanks, months and long listings" {
  files = List.filled_by(30, seed => World(u64(seed), :months).sheets)
  for listing in [
    ",,\n", ",,2024-01\n", ",2024-02,\n", ",2024-02,2024-02\n", ",2024-02-01,2024-02-29\n",
  ] {
    expect files.any(each => each.registry_areas.text.contains(listing))
  }

  expect files.count(each => each.registry_counts.text.starts_with("district,month,")) > 10
  for period in [",2024-01,2024-03,", ",2024-01-26,2024-02-22,", ",2023-12-29,2024-01-04,"] {
    expect files.any(each => each.health_counts.text.contains(period))
  }
}

test "an area's number doesn't depend on which spelling comes first" {
  districts = each("n,Ash,, N,Elm,, S,Oak,,", "N,Elm,, n,Ash,, S,Oak,,")
  expect outline(sample(districts, "", "N,2024-01,1 S,2024-01,2"))
    == ["Ash+Elm 2024-01: 1 v 0", "Oak 2024-01: 2 v 0"]
}

// The same rows in another order, with some in lower case.
fn retyped(sheet: Sheet, edit rng: random.Rng) -> Sheet {
  lines = sheet.text.lines()
  var rows = lines[1..].map(row => if rng.below(2) == 0 { row.lower_ascii() } else { copy row })
  rng.shuffle(edit rows)
  Sheet { name: sheet.name, text: "{lines[0]}\n{rows.join("\n")}" }
}

test "the rows' order and case don't change the blocks or their numbers" (seed: u64) {
  files = World(seed, each(Scale.all)).sheets
  var rng = random.new(seed)
  other = with_each_changed(files, sheet => retyped(sheet, edit rng))
  expect build(inputs.read(other)).map(block => (rows_of(block), block.verdict()))
    == build(inputs.read(files)).map(block => (rows_of(block), block.verdict()))
}
