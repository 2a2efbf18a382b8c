// The model of what `report`, `show` and `span` print for a random world, line by line.
import ./block_model { ModelBlock, ModelGap, area_words, period_words, shortened, sources }
import ./calendar { day_count }
import ./place_model { ModelPlace, ModelSpan }
import ./worlds { World, area_name, village_count, village_name }

// The expected lines. Where the rules leave a choice, this follows what was printed if it may.
type Page { printed: List<Text>, lines: List<Text> = [] }

fn Page.new(printed: Str) -> Page { Page { printed: printed.lines().map(line => copy line) } }

fn Page.text(self) -> Text { "{@lines.join("\n")}\n" }

fn Page.next(self) -> Text { @printed.get(@lines.size) else "" }

fn Page.add(edit self, line: Str) { @lines.push(line) }

fn Page.begin(edit self, title: Str) {
  @add("")
  @add(title)
}

fn Page.add_one_of(edit self, choices: [Text]) {
  @add(if choices.has(@next()) { @next() } else { "one of: {choices.join(" / ")}" })
}

// The padding of a table is left to the examples.
fn Page.add_row(edit self, cells: [Text]) {
  words = cells.join(" ")
  @add(if @next().words().list() == words.words().list() { @next() } else { words })
}

// Those that begin on the same day may come in any order.
fn Page.add_gaps(edit self, gaps: [ModelGap]) {
  start = @lines.size
  for gap in gaps {
    tied = gaps.filter(other => other.first == gap.first).map(other => "   {other.words}")
    @add_one_of(tied.filter(line => not @lines[start..].has(line)))
  }
}

pub fn report(world: World, printed: Str) -> Text {
  all = block_model.blocks(world)
  var page = Page(printed)
  page.add_row(["Blocks", "Registry", "Health"])
  for title in ["Shortfall", "Surplus", "Equal", "Incomplete", "Total"] {
    these = all.filter(block => title == "Total" or block.status() == title.lower_ascii())
    page.add_row([
      title,
      "{these.size}",
      these.sum(block => block.births(0)).with_commas(),
      these.sum(block => block.births(1)).with_commas(),
    ])
  }

  page.add_shortfalls(world, all)

  incomplete = all.filter(block => block.excess is none)
  if incomplete.size > 0 { page.begin("Incomplete blocks, not compared") }
  for block in incomplete {
    page.add("Block {block.number}: {whereabouts(block)}")
    page.add_gaps(block_model.missing(world, block))
  }

  outside = block_model.outside_blocks(world)
  if outside.size > 0 {
    page.begin("Missing where the other source has no return either")
  }

  page.add_gaps(outside)

  if all.size > 0 {
    page.begin("All blocks")
    page.add_row(["Block", "Period", "Registry", "Health", "Result", "Districts / health areas"])
  }

  for block in all {
    page.add_row([
      "{block.number}",
      period(block),
      block.births(0).with_commas(),
      block.births(1).with_commas(),
      outcome(block),
      "{areas(block, 0)} / {areas(block, 1)}",
    ])
  }

  page.text()
}

fn Page.add_shortfalls(edit self, world: World, all: [ModelBlock]) {
  ranking = block_model.ranked(all)
  @begin(
    if ranking.is_empty() {
      "No complete block has a shortfall."
    } else {
      "Shortfalls, largest first"
    }
  )
  late = ranking.map(block => block_model.leads(world, all, block, is_late: true))
  beside = ranking.map(block => block_model.leads(world, all, block, is_late: false))
  for at, block in ranking {
    short = block.difference()
    tenths = (2000 * short + block.births(1)) / (2 * block.births(1))
    size = "{short.with_commas()} birth{plural(short)} short ({tenths / 10}.{tenths % 10}%)"
    @add("{at + 1}. Block {block.number} is {size}: {totals(block)}")
    @add("   {whereabouts(block)}")

    for lead in late[at] + beside[at].filter(each => not late[at].has(each)) {
      (in_time, across) = (late_clues(world, block, lead), boundary_clues(world, block, lead))
      (question, endings) = if not beside[at].has(lead) {
        ("Late registration?", in_time.map(clue => ", and {clue}"))
      } else if not late[at].has(lead) {
        ("Across a boundary?", across.map(clue => ", and {clue}"))
      } else {
        (
          "Late registration, or across a boundary?",
          Set.of(in_time).keys().flat_map(one => across.map(other => ": {one}, and {other}")),
        )
      }

      others = List
        .filled_by(ranking.size, other => other)
        .count(other => other != at and (late[other].has(lead) or beside[other].has(lead)))
      sharing = if others == 0 {
        ""
      } else {
        " It's also next to {others} other shortfall{plural(others)}."
      }

      surplus = "Block {lead.number} has a surplus of {lead.difference().with_commas()}"
      @add_one_of(endings.map(ending => "   {question} {surplus}{ending}.{sharing}"))
    }
  }
}

// Each true reason to suspect late registration.
fn late_clues(world: World, short: ModelBlock, over: ModelBlock) -> List<Text> {
  next = world.counted_by(over.rows)
  world.counted_by(short.rows)
    .keys()
    .filter(((village, day)) => next.has((village, day + 1)))
    .map(((village, _)) => "it comes next in {village_name(village)}")
}

// Each border between the two blocks, or if there's none, each village that has crossed over.
fn boundary_clues(world: World, short: ModelBlock, over: ModelBlock) -> List<Text> {
  var borders = Set<Text>(), moves = Set<Text>()
  for (here, there) in [(short.rows, over.rows), (over.rows, short.rows)] {
    beyond = world.counted_by(there)
    for (village, day) in world.counted_by(here) {
      name = village_name(village)
      for other in 0..village_count {
        is_border = world.borders.has((village, other)) or world.borders.has((other, village))
        if is_border and beyond.has((other, day)) {
          borders.add("{name} borders {village_name(other)}")
        }
      }

      for row in there {
        if row.first <= day <= row.last and world.area_on[row.side][village].has(row.area) {
          moves.add("{name} is in {area_words(row.side, row.area)} at another time")
        }
      }
    }
  }

  if borders.is_empty() { moves.keys() } else { borders.keys() }
}

pub fn show(world: World, block: ModelBlock, printed: Str) -> Text {
  var page = Page(printed)
  page.add("Block {block.number}, {period(block)}: {outcome(block)} ({totals(block)})")

  missing = block_model.missing(world, block, is_full: true)
  if missing.size > 0 { page.begin("Missing") }
  page.add_gaps(missing)

  counted = world.counted_by(block.rows)
  var villages = Map<(Int, Int), List<Text>>()
  for village in 0..village_count {
    days =
      List.filled_by<Int?>(day_count, day => if counted.has((village, day)) { 1 } else { none })
    for (first, last, _) in calendar.runs(days) {
      villages.get_or_insert((first, last), []).push(village_name(village))
    }
  }

  if villages.size > 0 { page.begin("Villages") }
  for (first, last) in villages.keys().sorted() {
    page.add("   {period_words(first, last)}: {villages[(first, last)].join(", ")}")
  }

  page.begin("Returns")
  page.add_row(["Source", "Area", "Period", "Births", "Line"])
  for row in block.rows.sorted_by(each => (each.side, each.area, each.first)) {
    page.add_row([
      sources[row.side],
      area_name(row.area),
      period_words(row.first, row.last),
      row.births.map(count => count.with_commas()) else "blank",
      "{block_model.line_of(world, row)}",
    ])
  }

  page.text()
}

pub fn span(world: World, days: ModelSpan, printed: Str, district: Int? = none) -> Text {
  listed = place_model.in_order(world, days)
  var page = Page(printed)
  page.add("{period_words(days.first, days.last)}: {ranges(listed.map(each => each.1))}")
  for (rank, place) in place_model.shown(world, days, district) {
    var said = List<Text>()
    if rank is none { said.push(place.status()) }
    if place.least_shortfall() is some(least) and place.percent() is some(percent) {
      said.push("at least {least.with_commas()} short ({percent}%)")
    }

    names = [0, 1].map(side => {
      if place.names(side).is_empty() { "(none)" } else { shortened(place.names(side)) }
    })

    start = rank.map(number => "{number}. ") else ""
    page.add("{start}{names.join(" / ")}: {said.join(", ")}; {ranges([place])}")
    others = place.names(0).size - 1
    if district is some(own) and others > 0 {
      page.add(
        "   {area_name(own)} shares these figures with {others} other district{plural(others)}."
      )
    }

    page.add_gaps(place.gaps)
  }

  page.text()
}

// Each source's range in these places together.
fn ranges(places: [ModelPlace]) -> Text {
  [0, 1]
    .map(side => {
      low = places.sum(place => place.low(side))
      highs = places.filter_map(place => place.high(side))
      ending = if highs.size < places.size {
        " or more"
      } else if highs.sum() > low {
        " to {highs.sum().with_commas()}"
      } else {
        ""
      }

      "{sources[side]} {low.with_commas()}{ending}"
    })
    .join(", ")
}

fn plural(count: Int) -> Str {
  if count == 1 { "" } else { "s" }
}

fn period(block: ModelBlock) -> Text { period_words(block.first(), block.last()) }

fn areas(block: ModelBlock, side: Int) -> Text {
  if block.areas(side).is_empty() { "(none)" } else { shortened(block.areas(side)) }
}

fn whereabouts(block: ModelBlock) -> Text {
  "{period(block)}; registry: {areas(block, 0)}; health: {areas(block, 1)}"
}

fn totals(block: ModelBlock) -> Text {
  "registry {block.births(0).with_commas()}, health {block.births(1).with_commas()}"
}

fn outcome(block: ModelBlock) -> Text {
  if (block.excess else 0) == 0 { return block.status() }
  "{block.status()} of {block.difference().with_commas()}"
}
