// Small random countries, and a slow model of them that looks at one village and day at a time.
// The model is written from the spec, and calls none of the program's logic.
import random
import ./blocks { Block }
import ./inputs { Sheets }
import ./samples { sheet }

pub const day_count = 8
pub const village_count = 5
const area_count = 4

// Side 0 is the registry, and side 1 is the health service. Days count from 1 January 1970.
pub data Row { side: Int, area: Int, first: Int, last: Int, births: Int? }

pub data World {
  // `area_on[side][village][day]`, which is none if the village isn't listed.
  area_on: List<List<List<Int?>>>,
  rows: List<Row>,
  borders: List<(Int, Int)> = [],
}

// In half of the worlds nothing is missing, so that there are enough complete blocks.
pub fn World.new(seed: u64) -> World {
  var rng = random.new(seed)
  is_flawed = rng.below(2) == 0
  var world = World { area_on: [[], []], rows: [] }
  for village in 0..village_count {
    world.area_on[0].push(random_history(edit rng, is_flawed))
    is_alike = rng.below(3) > 0
    history = if is_alike { world.area_on[0][village] } else { random_history(edit rng, is_flawed) }
    world.area_on[1].push(history)
  }

  for side in 0..2 {
    for area in 0..area_count {
      var first = 0
      for last in 0..day_count {
        if last < day_count - 1 and rng.below(8) >= (if last % 2 == 1 { 7 } else { 1 }) { continue }
        births: Int? = if is_flawed and rng.below(15) == 0 { none } else { rng.below(4) }
        if not is_flawed or rng.below(15) > 0 {
          world.rows.push(Row { side, area, first, last, births })
        }

        first = last + 1
      }
    }
  }

  for _ in 0..rng.below(4) {
    (a, b) = (rng.below(village_count), rng.below(village_count))
    if world.lists(a) and world.lists(b) { world.borders.push((a, b)) }
  }

  rng.shuffle(edit world.rows)
  world
}

fn World.lists(self, village: Int) -> Bool {
  @area_on.any(side => side[village].any(area => area is not none))
}

fn random_history(edit rng: random.Rng, is_flawed: Bool) -> List<Int?> {
  var days = List<Int?>(), area: Int? = none
  for day in 0..day_count {
    if day == 0 or rng.below(8) == 0 {
      area = if is_flawed and rng.below(6) == 0 { none } else { rng.below(area_count) }
    }

    days.push(area)
  }

  days
}

fn date(day: Int) -> Text { "1970-01-0{day + 1}" }

fn World.areas_text(self, side: Int) -> Text {
  var lines = List<Text>()
  for village, days in @area_on[side] {
    for day, listed in days {
      if listed is some(area) { lines.push("{area},{village},{date(day)},{date(day)}") }
    }
  }

  lines.join(" ")
}

fn World.counts_text(self, side: Int) -> Text {
  lines = @rows.filter(row => row.side == side).map(row => {
    "{row.area},{date(row.first)},{date(row.last)},{row.births.map(n => "{n}") else ""}"
  })

  lines.join(" ")
}

pub fn World.sheets(self) -> Sheets {
  Sheets {
    registry_areas: sheet("registry-areas.csv", "area,village,from,to", @areas_text(0)),
    registry_counts: sheet("registry-counts.csv", "area,from,to,births", @counts_text(0)),
    health_areas: sheet("health-areas.csv", "area,village,from,to", @areas_text(1)),
    health_counts: sheet("health-counts.csv", "area,from,to,births", @counts_text(1)),
    borders: sheet(
      "borders.csv",
      "village,neighbor",
      @borders.map(((a, b)) => "{a},{b}").join(" "),
    ),
  }
}

pub fn number(name: Str) -> Int { name.to_int() else panic("a world's names are numbers") }

// A block that the program built, in the model's terms.
pub fn rows_of(block: Block) -> List<Row> {
  block.returns.map(filed => {
    Row {
      side: Int(filed.area.side),
      area: number(filed.area.name),
      first: filed.period.first,
      last: filed.period.last,
      births: filed.births,
    }
  })
}

// The villages and days that these rows count.
pub fn World.counted_by(self, rows: [Row]) -> Set<(Int, Int)> {
  var counted = Set<(Int, Int)>()
  for row in rows {
    for village in 0..village_count {
      for day in row.first..=row.last {
        if @area_on[row.side][village][day] == row.area { counted.add((village, day)) }
      }
    }
  }

  counted
}

// Each row in turn takes over all the groups that count any of the same villages and days.
pub fn World.groups(self) -> List<List<Row>> {
  var groups = List<List<Row>>()
  for row in @rows {
    counted = @counted_by([row])
    var joined: List<Row> = [row], others = List<List<Row>>()
    for group in groups {
      if @counted_by(group).has_any(counted) { joined.extend(group) } else { others.push(group) }
    }

    groups = others + [joined]
  }

  groups
}

// The registry's births less the health service's, or none if the group can't be compared.
pub fn World.excess(self, group: [Row]) -> Int? {
  registry = group.filter(row => row.side == 0)
  health = group.filter(row => row.side == 1)
  if @counted_by(registry) != @counted_by(health) { return none }
  if group.any(row => row.births is none or @is_unplaced(row)) { return none }
  registry.sum(row => row.births else 0) - health.sum(row => row.births else 0)
}

// Whether the row counts no village, or has a day with none that the table doesn't account for.
fn World.is_unplaced(self, row: Row) -> Bool {
  counted = @counted_by([row]).keys()
  for day in row.first..=row.last {
    if counted.any(((_, each)) => each == day) { continue }
    if counted.any(((village, _)) => @area_on[row.side][village][day] is none) { return true }
  }

  counted.is_empty()
}

pub fn World.follows(self, earlier: [Row], later: [Row]) -> Bool {
  next = @counted_by(later)
  @counted_by(earlier).any(((village, day)) => next.has((village, day + 1)))
}

pub fn World.is_beside(self, a: [Row], b: [Row]) -> Bool { @reaches(a, b) or @reaches(b, a) }

fn World.reaches(self, here: [Row], there: [Row]) -> Bool {
  beyond = @counted_by(there)
  @counted_by(here).any(((village, day)) => {
    @borders.any(((one, other)) => one == village and beyond.has((other, day)))
      or there.any(
        row => row.first <= day <= row.last and @area_on[row.side][village].has(row.area)
      )
  })
}
