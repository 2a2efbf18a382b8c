// The report that people read in a terminal.
import printf
import unicode
import ./blocks { Block }
import ./counts { Side }
import ./findings { Shortfall, Tally }
import ./gaps { Gap }
import ./inputs { Inputs }
import ./leads { Lead }
import ./outside_blocks
import ./periods { Period }
import ./places { Place }
import ./ranges { Ranges }
import ./standings { Selection }
import ./wording { Detail }

pub fn overview(given: Inputs, all: [Block]) -> Text {
  sections = [
    summary_table(all),
    shortfall_section(given, all),
    incomplete_section(given, all),
    outside_blocks_section(given),
    if all.is_empty() { "" } else { titled("All blocks", block_table(all)) },
  ]

  sections.filter(text => not text.is_empty()).join("\n")
}

fn shortfall_section(given: Inputs, all: [Block]) -> Text {
  ranking = findings.rank(all)
  if ranking.is_empty() { return "No complete block has a shortfall.\n" }

  found = leads.find(given, all)
  by_shortfall = found.group_by(lead => lead.shortfall)
  var sharers = Map<Size, Int>()
  for lead in found { sharers.increment(lead.surplus) }

  var text = "Shortfalls, largest first\n"
  for at, shortfall in ranking {
    text.add(shortfall_entry(at + 1, shortfall, all))
    nearby = by_shortfall.get(shortfall.block) else continue
    for lead in nearby { text.add(lead_entry(lead, sharers[lead.surplus] - 1)) }
  }

  text
}

// One surplus can't explain several shortfalls in full, so the reader is told when it's shared.
fn lead_entry(lead: Lead, other_shortfalls: Int) -> Text {
  surplus = "Block {lead.surplus + 1} has a surplus of {lead.births.with_commas()}"
  hint = match lead.clues {
    :late(clue) => "Late registration? {surplus}, and {clue.words()}"
    :boundary(clue) => "Across a boundary? {surplus}, and {clue.words()}"
    :both(late, boundary) =>
      "Late registration, or across a boundary? {surplus}: {late.words()}, and {boundary.words()}"
  }

  sharing = if other_shortfalls == 0 {
    ""
  } else {
    " It's also next to {other_shortfalls.with_noun("other shortfall")}."
  }

  line("   {hint}.{sharing}")
}

fn incomplete_section(given: Inputs, all: [Block]) -> Text {
  var text = ""
  for at, block in all {
    if block.verdict() is :incomplete {
      text.add(line("Block {at + 1}: {whereabouts(block)}") + gap_lines(block.missing(), given))
    }
  }

  titled("Incomplete blocks, not compared", text)
}

fn outside_blocks_section(given: Inputs) -> Text {
  titled(
    "Missing where the other source has no return either",
    gap_lines(outside_blocks.find(given), given),
  )
}

fn gap_lines(missing: [Gap], given: Inputs, detail: Detail = :brief) -> Text {
  missing.map(gap => line("   {gap.words(given.patches, detail)}")).join("")
}

// A section with nothing in it is left out.
fn titled(title: Str, body: Str) -> Text {
  if body.is_empty() { "" } else { "{title}\n{body}" }
}

// Everything about one block, so that its comparison can be checked by hand.
pub fn details(given: Inputs, all: [Block], at: Size) -> Text {
  require at < all.size

  block = all[at]
  sections = [
    "Block {at + 1}, {block.period().words()}: {outcome(block)} ({totals(block)})\n",
    titled("Missing", gap_lines(block.missing(), given, :full)),
    titled("Villages", village_lines(block, given)),
    titled("Returns", return_table(block)),
  ]

  sections.filter(text => not text.is_empty()).join("\n")
}

// One line for each period, with the villages that the block holds for just that time.
fn village_lines(block: Block, given: Inputs) -> Text {
  var text = ""
  by_period = block.parts
    .sorted_by(part => (part.period.first, part.period.last))
    .group_by(part => part.period)
  for period, parts in by_period {
    villages = parts.flat_map(part => given.patches[part.patch].villages).sorted()
    text.add(line("   {period.words()}: {villages.join(", ")}"))
  }

  text
}

fn return_table(block: Block) -> Text {
  var rows: List<List<Text>> = [["Source", "Area", "Period", "Births", "Line"]]
  for filed in block.returns.sorted_by(each => (Int(each.area.side), each.area.name[..])) {
    births = filed.births.map(count => count.with_commas()) else "blank"
    rows.push([filed.area.side.name, filed.area.name, filed.period.words(), births, "{filed.line}"])
  }

  unicode.format_table(rows, [:left, :left, :left, :right, :right])
}

// Names come from the files, so they mustn't be able to move the cursor or begin a line.
fn line(text: Str) -> Text { "{printf.replace_control_chars(text)}\n" }

fn summary_table(all: [Block]) -> Text {
  summary = findings.summarize(all)
  rows: List<List<Text>> = [
    ["", "Blocks", "Registry", "Health"],
    tally_row("Shortfall", summary.shortfall),
    tally_row("Surplus", summary.surplus),
    tally_row("Equal", summary.equal),
    tally_row("Incomplete", summary.incomplete),
    tally_row("Total", summary.total()),
  ]

  unicode.format_table(rows, [:left, :right, :right, :right])
}

fn tally_row(title: Str, tally: Tally) -> List<Text> {
  [title, tally.blocks.with_commas(), tally.registry.with_commas(), tally.health.with_commas()]
}

fn shortfall_entry(rank: Int, shortfall: Shortfall, all: [Block]) -> Text {
  block = all[shortfall.block]
  percent = wording.percent(shortfall.births, block.births(:health))
  size = "{shortfall.births.with_noun("birth")} short ({percent}%)"
  line("{rank}. Block {shortfall.block + 1} is {size}: {totals(block)}")
    + line("   {whereabouts(block)}")
}

fn totals(block: Block) -> Text {
  "registry {block.births(:registry).with_commas()}, health {block.births(:health).with_commas()}"
}

fn whereabouts(block: Block) -> Text {
  "{block.period().words()}; registry: {areas(block, :registry)}; health: {areas(block, :health)}"
}

fn areas(block: Block, side: Side) -> Text { area_list(block.area_names(side)) }

fn area_list(names: [Text]) -> Text {
  if names.is_empty() { "(none)" } else { wording.listed(names, :brief) }
}

fn outcome(block: Block) -> Text {
  match block.verdict() {
    :shortfall(births) => "shortfall of {births.with_commas()}"
    :surplus(births) => "surplus of {births.with_commas()}"
    :equal => "equal"
    :incomplete => "incomplete"
  }
}

fn block_table(all: [Block]) -> Text {
  var rows: List<List<Text>> = [
    ["Block", "Period", "Registry", "Health", "Result", "Districts / health areas"],
  ]
  for at, block in all {
    rows.push([
      "{at + 1}",
      block.period().words(),
      block.births(:registry).with_commas(),
      block.births(:health).with_commas(),
      outcome(block),
      "{areas(block, :registry)} / {areas(block, :health)}",
    ])
  }

  unicode.format_table(rows, [:right, :left, :right, :right])
}

// The sums of all the ranges, and then each place that's selected.
pub fn span_overview(given: Inputs, span: Period, all: [Place], selection: Selection) -> Text {
  compared = all.map(place => place.ranges())
  var text = line("{span.words()}: {ranges.total(compared).words()}")
  for standing in selection.standings() {
    place = all[standing.place]
    both = compared[standing.place]
    rank = standing.rank.map(number => "{number}. ") else ""
    names = "{area_list(place.area_names(:registry))} / {area_list(place.area_names(:health))}"
    text.add(line("{rank}{names}: {place_outcome(both)}; {both.words()}"))
    if selection is :district(own) { text.add(sharing_line(place, own.name)) }
    text.add(gap_lines(place.missing(), given))
  }

  text
}

// A district that has its place to itself gets no line.
fn sharing_line(place: Place, district: Str) -> Text {
  others = place.area_names(:registry).size - 1
  if others == 0 { return "" }
  line("   {district} shares these figures with {others.with_noun("other district")}.")
}

fn place_outcome(both: Ranges) -> Text {
  status = both.status()
  least = both.least_shortfall() else return status.name
  size = "at least {least.with_commas()} short ({wording.percent(least, both.health.low)}%)"
  if status is :shortfall { size } else { "{status.name}, {size}" }
}
