// The model of a random world's blocks, by the rules in README.md and NOTES.md.
import ./calendar { date, day_count, month_of }
import ./worlds { Row, World, area_name, village_count, village_name }

pub const sources: List<Text> = ["registry", "health"]
pub const area_nouns: List<Text> = ["registry district", "health area"]

// `excess` is none if it's incomplete.
pub data ModelBlock { number: Int, rows: List<Row>, excess: Int? }

pub fn blocks(world: World) -> List<ModelBlock> {
  ordered =
    world.groups().map(rows => rows.sorted_by(row => order(row))).sorted_by(rows => order(rows[0]))
  List.filled_by(ordered.size, at => ModelBlock {
    number: at + 1,
    rows: ordered[at],
    excess: world.excess(ordered[at]),
  })
}

fn order(row: Row) -> (Int, Int, Int) { (row.first, row.side, row.area) }

pub fn ModelBlock.first(self) -> Int { @rows[0].first }

pub fn ModelBlock.last(self) -> Int {
  @rows.map(row => row.last).max() else panic("a block has rows")
}

pub fn ModelBlock.births(self, side: Int) -> Int {
  @rows.sum(row => if row.side == side { row.births else 0 } else { 0 })
}

pub fn ModelBlock.areas(self, side: Int) -> List<Text> {
  Set.of(@rows.filter(row => row.side == side).map(row => area_name(row.area))).keys().sorted()
}

pub fn ModelBlock.status(self) -> Text {
  excess = @excess else return "incomplete"
  if excess < 0 { "shortfall" } else if excess > 0 { "surplus" } else { "equal" }
}

// How many births a shortfall or a surplus is.
pub fn ModelBlock.difference(self) -> Int { (@excess else panic("the block is complete")).abs() }

pub fn ranked(all: [ModelBlock]) -> List<ModelBlock> {
  all
    .filter(block => block.status() == "shortfall")
    .sorted_by(block => (-block.difference(), block.number))
}

// The surpluses that are pointed out under a block, the largest first.
pub fn leads(
  world: World,
  all: [ModelBlock],
  block: ModelBlock,
  is_late: Bool,
) -> List<ModelBlock> {
  if block.status() != "shortfall" { return [] }
  all
    .filter(other => {
      other.status() == "surplus"
        and if is_late {
          world.follows(block.rows, other.rows)
        } else {
          world.is_beside(block.rows, other.rows)
        }
    })
    .sorted_by(other => (-other.difference(), other.number))
}

// A row's line in its file, after the headings.
pub fn line_of(world: World, row: Row) -> Int {
  2
    + (world.rows.filter(each => each.side == row.side).find(row)
      else panic("it's the world's row"))
}

pub fn period_words(first: Int, last: Int) -> Text {
  (opening, closing) = (month_of(first), month_of(last))
  is_months = first == opening.first and last == closing.last
  (from, to) = if is_months { (opening.name, closing.name) } else { (date(first), date(last)) }
  if from == to { from } else { "{from} to {to}" }
}

pub fn area_words(side: Int, area: Int) -> Text { "{area_nouns[side]} {area_name(area)}" }

pub fn shortened(names: [Text]) -> Text {
  if names.size > 4 {
    "{names[..4].join(", ")} and {names.size - 4} more"
  } else {
    names.join(", ")
  }
}

// A sentence about something that's missing, and the first day that it's about.
pub data ModelGap { first: Int, words: Text }

// The days on which each thing is missing.
pub data MissingDays { days: Map<Text, List<Int?>> = Map() }

pub fn MissingDays.add(edit self, what: Str, day: Int) {
  @days.get_or_insert_by(what, () => List.filled<Int?>(day_count, none))[day] = 1
}

pub fn MissingDays.list(self) -> List<ModelGap> {
  var found = List<ModelGap>()
  for what, days in @days {
    for (first, last, _) in calendar.runs(days) {
      found.push(ModelGap { first, words: "{what} for {period_words(first, last)}" })
    }
  }

  found.sorted_by(gap => gap.first)
}

// All that keeps a block from being compared.
pub fn missing(world: World, block: ModelBlock, is_full: Bool = false) -> List<ModelGap> {
  var lacking = MissingDays {}
  for row in block.rows {
    area = area_words(row.side, row.area)
    for day in world.days_without_villages(row) {
      lacking.add("{area} has a return but no villages", day)
    }

    for (other, day) in world.unreported_days(row) {
      lacking.add("{area} may hold births of {area_name(other)}, whose return is missing", day)
    }

    for (village, day) in world.unlisted_days(row) {
      lacking.add(unlisted_words(world, row.side, village, is_full), day)
    }

    if row.births is none {
      for day in row.first..=row.last { lacking.add("{area} has a blank return", day) }
    }
  }

  for side in 0..2 {
    own = world.counted_by(block.rows.filter(row => row.side == side))
    for (village, day) in world.counted_by(block.rows).difference(own) {
      if world.area_on[side][village][day] is some(area) {
        lacking.add("{area_words(side, area)} has no return", day)
      } else {
        lacking.add(unlisted_words(world, side, village, is_full), day)
      }
    }
  }

  lacking.list()
}

fn unlisted_words(world: World, side: Int, village: Int, is_full: Bool) -> Text {
  names = kept_with(world, village)
  "no {area_nouns[side]} lists {if is_full { names.join(", ") } else { shortened(names) }}"
}

// The returns that are missing for villages and days that neither source counts.
pub fn outside_blocks(world: World) -> List<ModelGap> {
  counted = world.counted_by(world.rows)
  first = world.rows.map(row => row.first).min() else return []
  last = world.rows.map(row => row.last).max() else return []
  var lacking = MissingDays {}
  for side in 0..2 {
    for village in 0..village_count {
      for day in first..=last {
        if not counted.has((village, day)) and world.area_on[side][village][day] is some(area) {
          lacking.add("{area_words(side, area)} has no return", day)
        }
      }
    }
  }

  lacking.list()
}

// The villages that both sources keep with this one, from the first return to the last.
fn kept_with(world: World, village: Int) -> List<Text> {
  first = world.rows.map(row => row.first).min() else panic("a row counts the village")
  last = world.rows.map(row => row.last).max() else panic("a row counts the village")
  kept_between(world, village, first, last)
}

pub fn kept_between(world: World, village: Int, first: Int, last: Int) -> List<Text> {
  List
    .filled_by(village_count, other => other)
    .filter(
      other => world.area_on.all(side => side[other][first..=last] == side[village][first..=last])
    )
    .map(other => village_name(other))
}

pub fn block_rows(world: World) -> List<List<Text>> {
  all = blocks(world)
  ranking = ranked(all).map(block => block.number)
  all.map(block => {
    row: List<Text> = [
      "{block.number}",
      date(block.first()),
      date(block.last()),
      block.status(),
      "{block.births(0)}",
      "{block.births(1)}",
      block.excess.map(excess => "{excess}") else "",
      ranking.find(block.number).map(at => "{at + 1}") else "",
      block.areas(0).join(" | "),
      block.areas(1).join(" | "),
      leads(world, all, block, is_late: true).map(lead => "{lead.number}").join(" | "),
      leads(world, all, block, is_late: false).map(lead => "{lead.number}").join(" | "),
      missing(world, block).map(gap => gap.words).sorted().join(" | "),
    ]
    row
  })
}

pub fn return_lines(world: World) -> Text {
  var text = "block,source,line,area,from,to,births\n"
  for block in blocks(world) {
    for row in block.rows {
      text.add("{block.number},{sources[row.side]},{line_of(world, row)},{area_name(row.area)},")
      text.add("{date(row.first)},{date(row.last)},{row.births.map(n => "{n}") else ""}\n")
    }
  }

  text
}
