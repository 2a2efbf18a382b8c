// What `report` prints. The sections are in the order of the page.
import unicode
import ../blocks { Block }
import ../counts { Side }
import ../findings { Shortfall, Tally }
import ../inputs { Inputs }
import ../leads { Lead }
import ../outside_blocks
import ../wording
import ./common { area_list, gap_lines, line, outcome, page_of, titled, totals }

pub fn render(given: Inputs, all: [Block]) -> Text {
  page_of([
    summary_table(all),
    shortfall_section(given, all),
    incomplete_section(given, all),
    outside_blocks_section(given),
    if all.is_empty() { "" } else { titled("All blocks", block_table(all)) },
  ])
}

fn summary_table(all: [Block]) -> Text {
  summary = findings.summarize(all)
  rows: List<List<Text>> = [
    ["", "Blocks", "Registry", "Health"],
    tally_row("Shortfall", summary.shortfall),
    tally_row("Surplus", summary.surplus),
    tally_row("Equal", summary.equal),
    tally_row("Incomplete", summary.incomplete),
    tally_row("Total", summary.total()),
  ]

  unicode.format_table(rows, [:left, :right, :right, :right])
}

fn tally_row(title: Str, tally: Tally) -> List<Text> {
  [title, tally.blocks.with_commas(), tally.registry.with_commas(), tally.health.with_commas()]
}

fn shortfall_section(given: Inputs, all: [Block]) -> Text {
  ranking = findings.rank(all)
  if ranking.is_empty() { return "No complete block has a shortfall.\n" }

  found = leads.find(given, all)
  by_shortfall = found.group_by(lead => lead.shortfall)
  var sharers = Map<Size, Int>()
  for lead in found { sharers.increment(lead.surplus) }

  var text = "Shortfalls, largest first\n"
  for at, shortfall in ranking {
    text.add(shortfall_entry(at + 1, shortfall, all))
    nearby = by_shortfall.get(shortfall.block) else continue
    for lead in nearby { text.add(lead_entry(lead, sharers[lead.surplus] - 1)) }
  }

  text
}

fn shortfall_entry(rank: Int, shortfall: Shortfall, all: [Block]) -> Text {
  block = all[shortfall.block]
  percent = wording.percent(shortfall.births, block.births(:health))
  size = "{shortfall.births.with_noun("birth")} short ({percent}%)"
  line("{rank}. Block {shortfall.block + 1} is {size}: {totals(block)}")
    + line("   {whereabouts(block)}")
}

// One surplus can't explain several shortfalls in full, so the reader is told when it's shared.
fn lead_entry(lead: Lead, other_shortfalls: Int) -> Text {
  surplus = "Block {lead.surplus + 1} has a surplus of {lead.births.with_commas()}"
  hint = match lead.clues {
    :late(clue) => "Late registration? {surplus}, and {clue.words()}"
    :boundary(clue) => "Across a boundary? {surplus}, and {clue.words()}"
    :both(late, boundary) =>
      "Late registration, or across a boundary? {surplus}: {late.words()}, and {boundary.words()}"
  }

  sharing = if other_shortfalls == 0 {
    ""
  } else {
    " It's also next to {other_shortfalls.with_noun("other shortfall")}."
  }

  line("   {hint}.{sharing}")
}

fn incomplete_section(given: Inputs, all: [Block]) -> Text {
  var text = ""
  for at, block in all {
    if block.verdict() is :incomplete {
      text.add(line("Block {at + 1}: {whereabouts(block)}") + gap_lines(block.missing(), given))
    }
  }

  titled("Incomplete blocks, not compared", text)
}

fn outside_blocks_section(given: Inputs) -> Text {
  titled(
    "Missing where the other source has no return either",
    gap_lines(outside_blocks.find(given), given),
  )
}

fn block_table(all: [Block]) -> Text {
  var rows: List<List<Text>> = [
    ["Block", "Period", "Registry", "Health", "Result", "Districts / health areas"],
  ]
  for at, block in all {
    rows.push([
      "{at + 1}",
      block.period().words(),
      block.births(:registry).with_commas(),
      block.births(:health).with_commas(),
      outcome(block),
      "{areas(block, :registry)} / {areas(block, :health)}",
    ])
  }

  unicode.format_table(rows, [:right, :left, :right, :right])
}

fn whereabouts(block: Block) -> Text {
  "{block.period().words()}; registry: {areas(block, :registry)}; health: {areas(block, :health)}"
}

fn areas(block: Block, side: Side) -> Text { area_list(block.area_names(side)) }
