// The report that people read in a terminal.
import printf
import unicode
import ./blocks { Block }
import ./counts { Side }
import ./findings { Shortfall, Tally }
import ./gaps
import ./inputs { Inputs }

// A line names this many of a block's areas, and counts the rest.
const max_names = 4

pub fn overview(given: Inputs, all: [Block]) -> Text {
  var text = summary_table(all)

  ranking = findings.rank(all)
  text.add(
    if ranking.is_empty() {
      "\nNo complete block has a shortfall.\n"
    } else {
      "\nShortfalls, largest first\n"
    }
  )
  for at, shortfall in ranking { text.add(shortfall_entry(at + 1, shortfall, all)) }

  if all.any(block => block.verdict() is :incomplete) {
    text.add("\nIncomplete blocks, not compared\n")
  }

  for at, block in all {
    if block.verdict() is not :incomplete { continue }
    text.add(line("Block {at + 1}: {whereabouts(block)}"))
    for gap in block.missing() { text.add(line("   {gap.words(given.patches)}")) }
  }

  unreported = gaps.outside_blocks(given)
  if not unreported.is_empty() {
    text.add("\nMissing where the other source has no return either\n")
  }

  for gap in unreported { text.add(line("   {gap.words(given.patches)}")) }

  if not all.is_empty() { text.add("\nAll blocks\n{block_table(all)}") }
  text
}

// Names come from the files, so they mustn't be able to move the cursor or begin a line.
fn line(text: Str) -> Text { "{printf.replace_control_chars(text)}\n" }

fn summary_table(all: [Block]) -> Text {
  summary = findings.summarize(all)
  rows: List<List<Text>> = [
    ["", "Blocks", "Registry", "Health"],
    tally_row("Shortfall", summary.shortfall),
    tally_row("Surplus", summary.surplus),
    tally_row("Equal", summary.equal),
    tally_row("Incomplete", summary.incomplete),
    tally_row("Total", summary.total()),
  ]

  unicode.format_table(rows, [:left, :right, :right, :right])
}

fn tally_row(title: Str, tally: Tally) -> List<Text> {
  [title, tally.blocks.with_commas(), tally.registry.with_commas(), tally.health.with_commas()]
}

fn shortfall_entry(rank: Int, shortfall: Shortfall, all: [Block]) -> Text {
  block = all[shortfall.block]
  size = "{shortfall.births.with_noun("birth")} short ({percent(shortfall.births, block.births(:health))})"
  line("{rank}. Block {shortfall.block + 1} is {size}: {totals(block)}")
    + line("   {whereabouts(block)}")
}

fn percent(part: Int, whole: Int) -> Text {
  tenths =
    part.mul_div(1000, whole, :half_up) else panic("a shortfall is a part of the health total")
  "{tenths / 10}.{tenths % 10}%"
}

fn totals(block: Block) -> Text {
  "registry {block.births(:registry).with_commas()}, health {block.births(:health).with_commas()}"
}

fn whereabouts(block: Block) -> Text {
  "{block.period().words()}; registry: {areas(block, :registry)}; health: {areas(block, :health)}"
}

fn areas(block: Block, side: Side) -> Text {
  names = block.area_names(side)
  if names.is_empty() { return "(none)" }
  if names.size <= max_names { return names.join(", ") }
  "{names[..max_names].join(", ")} and {(names.size - max_names).with_commas()} more"
}

fn outcome(block: Block) -> Text {
  match block.verdict() {
    :shortfall(births) => "shortfall of {births.with_commas()}"
    :surplus(births) => "surplus of {births.with_commas()}"
    :equal => "equal"
    :incomplete => "incomplete"
  }
}

fn block_table(all: [Block]) -> Text {
  var rows: List<List<Text>> = [
    ["Block", "Period", "Registry", "Health", "Result", "Districts / health areas"],
  ]
  for at, block in all {
    rows.push([
      "{at + 1}",
      block.period().words(),
      block.births(:registry).with_commas(),
      block.births(:health).with_commas(),
      outcome(block),
      "{areas(block, :registry)} / {areas(block, :health)}",
    ])
  }

  unicode.format_table(rows, [:right, :left, :right, :right])
}
