// This folder is the slow model that the other tests compare the program with. It looks at one
// village and day at a time, and calls none of the program's logic, so that one slip can't change
// both.
//
//   worlds.tests       small random countries, their files, and what each of their rows counts
//   block_model.tests  a world's blocks, with their gaps and the surpluses next to them
//   place_model.tests  a world's places over a span
//   page_model.tests   the pages that `report`, `show` and `span` should print
//   calendar.tests     the model's own dates
import random
import ../blocks { Block }
import ../counts { Return }
import ../inputs { Sheets }
import ../samples { sample, sheet }
import ../sheets { Sheet }
import ./calendar { date, day_count, month_of, months }

pub const village_count = 5
pub const area_count = 4

// A world's returns cover eight days, in which anything may change on any day, or else they cover
// December to March, by months, quarters and weeks, with tables that reach further both ways.
pub table Scale | first: Int | last: Int {
  days          | 117        | 124
  months        | 30         | 151
}

// Side 0 is the registry, and side 1 is the health service.
pub data Row { side: Int, area: Int, first: Int, last: Int, births: Int? }

pub data World {
  // `area_on[side][village][day]`, which is none if the village isn't listed.
  area_on: List<List<List<Int?>>>,
  rows: List<Row>,
  borders: List<(Int, Int)> = [],
  sheets: Sheets = sample("", ""),
}

// In half of the worlds nothing is missing, so that there are enough complete blocks.
pub fn World.new(seed: u64, scale: Scale) -> World {
  var rng = random.new(seed)
  is_flawed = rng.below(2) == 0
  var world = World { area_on: [[], []], rows: [] }
  for village in 0..village_count {
    world.area_on[0].push(random_history(edit rng, scale, is_flawed))
    is_alike = rng.below(3) > 0
    history = if is_alike {
      world.area_on[0][village]
    } else {
      random_history(edit rng, scale, is_flawed)
    }

    world.area_on[1].push(history)
  }

  unit = if rng.below(4) == 0 { 1250 } else { 1 }
  for side in 0..2 {
    is_monthly = rng.below(4) < if side == 0 { 3 } else { 1 }
    for area in 0..area_count {
      var first = scale.first
      for last in random_ends(edit rng, scale, is_monthly) {
        births: Int? = if is_flawed and rng.below(15) == 0 { none } else { rng.below(4) * unit }
        if not is_flawed or rng.below(15) > 0 {
          world.rows.push(Row { side, area, first, last, births })
        }

        first = last + 1
      }
    }
  }

  for _ in 0..rng.below(4) {
    (a, b) = (rng.below(village_count), rng.below(village_count))
    if world.lists(a) and world.lists(b) { world.borders.push((a, b)) }
  }

  rng.shuffle(edit world.rows)
  world.sheets = world.written(edit rng)
  world
}

// A world in which no birth is lost: every village has one on each day that either table lists it,
// and both agencies know of it. An area that files also reports those of its villages' births that
// no other area does.
pub fn World.without_losses(seed: u64, scale: Scale) -> World {
  var world = World(seed, scale), rng = random.new(seed)
  var reported = List.filled_by(2, side => {
    world.counted_by(world.rows.filter(row => row.side == side and row.births is not none))
  })

  for at, row in copy world.rows {
    if row.births is none { continue }
    counted = world.counted_by([row])
    var births = counted.size
    for village in Set.of(counted.keys().map(((each, _)) => each)) {
      for day in row.first..=row.last {
        is_listed = world.area_on.any(side => side[village][day] is not none)
        if is_listed and reported[row.side].add((village, day)) { births += 1 }
      }
    }

    world.rows[at].births = births
  }

  world.sheets = world.written(edit rng)
  world
}

// A world in which each area that files counts just its table's part of `births[village][day]`.
pub fn World.with_births(seed: u64, scale: Scale, births: [List<Int>]) -> World {
  var world = World(seed, scale), rng = random.new(seed)
  for at, row in copy world.rows {
    if row.births is none { continue }
    world.rows[at].births =
      world.counted_by([row]).keys().sum(((village, day)) => births[village][day])
  }

  world.sheets = world.written(edit rng)
  world
}

fn World.lists(self, village: Int) -> Bool {
  @area_on.any(side => side[village].any(area => area is not none))
}

fn random_history(edit rng: random.Rng, scale: Scale, is_flawed: Bool) -> List<Int?> {
  (first, last) = if scale is :days { (scale.first, scale.last) } else { (0, day_count - 1) }
  var days = List.filled<Int?>(day_count, none), area: Int? = none
  for day in first..=last {
    if day == first or (rng.below(odds_against_a_move(day, scale)) == 0) {
      area = if is_flawed and rng.below(6) == 0 { none } else { rng.below(area_count) }
    }

    days[day] = area
  }

  days
}

// Most boundaries move as a month begins, and a slip is likeliest a day either side of that.
fn odds_against_a_move(day: Int, scale: Scale) -> Int {
  month = month_of(day)
  if scale is :days or day == month.first { return 8 }
  if day == month.first + 1 or day == month.last { 40 } else { 500 }
}

// The last day of each of an area's returns.
fn random_ends(edit rng: random.Rng, scale: Scale, is_monthly: Bool) -> List<Int> {
  rhythm = if is_monthly { 0 } else { rng.below(8) }
  var ends = List<Int>()
  for day in scale.first..scale.last {
    so_far = day - scale.first + 1
    ends_month = day == month_of(day).last
    is_end = match (scale, rhythm) {
      (:days, _) => rng.below(8) < if so_far % 2 == 0 { 7 } else { 1 }
      (_, 0..=2) => ends_month
      (_, 3) => day == months[1].last  // A quarter follows.
      (_, 4) => so_far % 28 == 0
      (_, 5) => so_far % 7 == 0
      else => rng.below(60) < if ends_month { 40 } else { 1 }
    }

    if is_end { ends.push(day) }
  }

  ends + [scale.last]
}

// The two sources' areas have the same names, which mustn't be mixed up.
pub fn area_name(area: Int) -> Text { "A{area}" }

pub fn village_name(village: Int) -> Text { "V{village}" }

pub fn number(name: Str) -> Int {
  name[1..].to_int() else panic("a world's names are numbered")
}

// Wherever the files allow several ways to say something, this picks one.
fn World.written(self, edit rng: random.Rng) -> Sheets {
  Sheets {
    registry_areas: @areas_sheet(0, "registry-areas.csv", edit rng),
    registry_counts: @counts_sheet(0, "registry-counts.csv", edit rng),
    health_areas: @areas_sheet(1, "health-areas.csv", edit rng),
    health_counts: @counts_sheet(1, "health-counts.csv", edit rng),
    borders: sheet(
      "borders.csv",
      "village,neighbor",
      @borders.map(((a, b)) => "{village_name(a)},{village_name(b)}").join(" "),
    ),
  }
}

fn World.areas_sheet(self, side: Int, name: Str, edit rng: random.Rng) -> Sheet {
  var lines = List<Text>()
  for village, days in @area_on[side] {
    for (start, end, area) in calendar.runs(days) {
      for (first, last) in random_listings(start, end, edit rng) {
        lines.push("{area_name(area)},{village_name(village)},{from_and_to(first, last, edit rng)}")
      }
    }
  }

  rng.shuffle(edit lines)
  sheet(name, "area,village,from,to", lines.join(" "))
}

// Rows that together list just these days.
fn random_listings(first: Int, last: Int, edit rng: random.Rng) -> List<(Int, Int)> {
  a = first + rng.below(last - first + 1)
  b = a + rng.below(last - a + 1)
  match rng.below(6) {
    0 => [(first, b), (a, last)]
    1 => [(first, last), (a, b)]
    2 if last - first < 8 => List.filled_by(last - first + 1, i => (first + i, first + i))
    2 | 3 => months
      .filter(month => month.first <= last and first <= month.last)
      .map(month => (max(first, month.first), min(last, month.last)))
    else => [(first, last)]
  }
}

fn from_and_to(first: Int, last: Int, edit rng: random.Rng) -> Text {
  (opening, closing) = (month_of(first), month_of(last))
  from = if first == opening.first and rng.below(3) > 0 { opening.name } else { date(first) }
  to = if last == closing.last and rng.below(3) > 0 { closing.name } else { date(last) }
  "{if first == 0 { "" } else { from }},{if last == day_count - 1 { "" } else { to }}"
}

fn World.counts_sheet(self, side: Int, name: Str, edit rng: random.Rng) -> Sheet {
  rows = @rows.filter(row => row.side == side)
  is_by_month = rows.all(
    row => months.any(month => (month.first, month.last) == (row.first, row.last))
  ) and rng.below(4) > 0
  var lines = List<Text>()
  for row in rows {
    period = if is_by_month {
      month_of(row.first).name
    } else {
      from_and_to(row.first, row.last, edit rng)
    }

    lines.push("{area_name(row.area)},{period},{row.births.map(n => "{n}") else ""}")
  }

  sheet(
    name,
    if is_by_month { "district,month,births" } else { "area,from,to,births" },
    lines.join(" "),
  )
}

// A block that the program built, in the model's terms.
pub fn rows_of(block: Block) -> List<Row> { block.returns.map(filed => row_of(filed)) }

pub fn row_of(filed: Return) -> Row {
  Row {
    side: Int(filed.area.side),
    area: number(filed.area.name),
    first: calendar.from_program(filed.period.first),
    last: calendar.from_program(filed.period.last),
    births: filed.births,
  }
}

// The villages and days that these rows count.
pub fn World.counted_by(self, rows: [Row]) -> Set<(Int, Int)> {
  var counted = Set<(Int, Int)>()
  for row in rows {
    for village in 0..village_count {
      for day in row.first..=row.last {
        if @area_on[row.side][village][day] == row.area { counted.add((village, day)) }
      }
    }
  }

  counted
}

// Each row in turn takes over all the groups that count any of the same villages and days.
pub fn World.groups(self) -> List<List<Row>> {
  var groups = List<List<Row>>()
  for row in @rows {
    counted = @counted_by([row])
    var joined: List<Row> = [row], others = List<List<Row>>()
    for group in groups {
      if @counted_by(group).has_any(counted) { joined.extend(group) } else { others.push(group) }
    }

    groups = others + [joined]
  }

  groups
}

// The registry's births less the health service's, or none if the group can't be compared.
pub fn World.excess(self, group: [Row]) -> Int? {
  registry = group.filter(row => row.side == 0)
  health = group.filter(row => row.side == 1)
  if @counted_by(registry) != @counted_by(health) { return none }
  if group.any(row => row.births is none or @days_without_villages(row).size > 0) { return none }
  if group.any(row => @unreported_days(row).size > 0 or @unlisted_days(row).size > 0) {
    return none
  }

  registry.sum(row => row.births else 0) - health.sum(row => row.births else 0)
}

// All of a row's days if it counts no village, or else those with none that the table doesn't
// account for.
pub fn World.days_without_villages(self, row: Row) -> List<Int> {
  counted = @counted_by([row]).keys()
  var days = List<Int>()
  for day in row.first..=row.last {
    if counted.any(((_, each)) => each == day) { continue }
    if counted.is_empty()
        or counted.any(((village, _)) => @area_on[row.side][village][day] is none) {
      days.push(day)
    }
  }

  days
}

// One kind of doubt: each day of a row on which a village that it counts is in another area, which
// has no total for that day. The area comes first.
pub fn World.unreported_days(self, row: Row) -> List<(Int, Int)> {
  var found = List<(Int, Int)>()
  for areas in @area_on[row.side] {
    if not areas[row.first..=row.last].has(row.area) { continue }
    for day in row.first..=row.last {
      other = areas[day] else continue
      if other != row.area and not @has_total(row.side, other, day) { found.push((other, day)) }
    }
  }

  found
}

// The other kind: each day of a row on which a village that it counts is only in the other source's
// table. The village comes first.
pub fn World.unlisted_days(self, row: Row) -> List<(Int, Int)> {
  var found = List<(Int, Int)>()
  for village, areas in @area_on[row.side] {
    if not areas[row.first..=row.last].has(row.area) { continue }
    for day in row.first..=row.last {
      if areas[day] is none and @area_on[1 - row.side][village][day] is not none {
        found.push((village, day))
      }
    }
  }

  found
}

fn World.has_total(self, side: Int, area: Int, day: Int) -> Bool {
  @rows.any(row => {
    row.side == side
      and row.area == area
      and row.first <= day <= row.last
      and row.births is not none
  })
}

pub fn World.follows(self, earlier: [Row], later: [Row]) -> Bool {
  next = @counted_by(later)
  @counted_by(earlier).any(((village, day)) => next.has((village, day + 1)))
}

pub fn World.is_beside(self, a: [Row], b: [Row]) -> Bool { @reaches(a, b) or @reaches(b, a) }

fn World.reaches(self, here: [Row], there: [Row]) -> Bool {
  beyond = @counted_by(there)
  @counted_by(here).any(((village, day)) => {
    @borders.any(((one, other)) => one == village and beyond.has((other, day)))
      or there.any(
        row => row.first <= day <= row.last and @area_on[row.side][village].has(row.area)
      )
  })
}
