import ./inputs { Sheets }
import ./model/worlds { Scale, World, rows_of }
import ./samples { sample, sheet }

fn Clues.words(self) -> Text {
  match self {
    :late(clue) => clue.words()
    :boundary(clue) => clue.words()
    :both(late, boundary) => "{late.words()}, {boundary.words()}"
  }
}

fn leads_of(files: Sheets) -> Text {
  given = inputs.read(files)
  find(given, blocks.build(given))
    .map(lead => "{lead.shortfall} to {lead.surplus} (+{lead.births}): {lead.clues.words()}")
    .join("; ")
}

// The health service counts 10 in each month from January to March.
fn one_village(registry: Str) -> Text {
  health = "H,2024-01,2024-01,10 H,2024-02,2024-02,10 H,2024-03,2024-03,10"
  leads_of(sample("N,Ash,,", "H,Ash,,", registry, health))
}

test "a surplus just after a shortfall suggests late registration" {
  expect one_village("N,2024-01,5 N,2024-02,14 N,2024-03,10") == "0 to 1 (+4): it comes next in Ash"
}

test "a surplus that's earlier, further off or incomplete doesn't" {
  expect one_village("N,2024-01,14 N,2024-02,5 N,2024-03,10") == ""
  expect one_village("N,2024-01,5 N,2024-02,10 N,2024-03,14") == ""
  expect leads_of(sample("N,Ash,,", "H,Ash,,", "N,2024-01,5 N,2024-02,14", "H,2024-01,2024-01,10"))
    == ""
}

test "a surplus at the same time needs a border or a moved village" {
  registry = "N,2024-01,5 S,2024-01,14"
  health = "H,2024-01,2024-01,10 J,2024-01,2024-01,10"
  apart = sample("N,Ash,, S,Oak,,", "H,Ash,, J,Oak,,", registry, health)
  expect leads_of(apart) == ""
  expect leads_of(Sheets { ..apart, borders: sheet("borders.csv", "village,neighbor", "Oak,Ash") })
    == "0 to 1 (+4): Ash borders Oak"
  expect leads_of(
    sample("S,Ash,,2019-12 N,Ash,2020-01, S,Oak,,", "H,Ash,, J,Oak,,", registry, health)
  ) == "0 to 1 (+4): Ash is in registry district S at another time"
}

test "a village that moved before any return is named, and not one that's kept with it" {
  districts = "N,Ash,, S,Elm,,2019-12 N,Elm,2020-01, S,Oak,,"
  health = "H,2024-01,2024-01,10 J,2024-01,2024-01,10"
  expect leads_of(sample(districts, "H,Ash,, H,Elm,, J,Oak,,", "N,2024-01,5 S,2024-01,14", health))
    == "0 to 1 (+4): Elm is in registry district S at another time"
}

test "the leads match the model's" (seed: u64) {
  world = World(seed, each(Scale.all))
  given = inputs.read(world.sheets)
  all = blocks.build(given)
  groups = all.map(block => rows_of(block))
  excesses = groups.map(group => world.excess(group))

  var expected = List<(Int, Int, Bool)>()
  for short, here in groups {
    for over, there in groups {
      if not (excesses[short] is some(a) and a < 0 and excesses[over] is some(b) and b > 0) {
        continue
      }

      if world.is_beside(here, there) { expected.push((short, over, false)) }
      if world.follows(here, there) { expected.push((short, over, true)) }
    }
  }

  var found = List<(Int, Int, Bool)>()
  for lead in find(given, all) {
    if lead.clues.is_across_a_boundary() { found.push((lead.shortfall, lead.surplus, false)) }
    if lead.clues.is_late() { found.push((lead.shortfall, lead.surplus, true)) }
  }

  expect found.sorted() == expected
}
