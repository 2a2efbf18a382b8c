// What `show` prints: everything about one block, so that its comparison can be checked by hand.
import unicode
import ../blocks { Block }
import ../inputs { Inputs }
import ./common { gap_lines, line, outcome, page_of, titled, totals }

pub fn render(given: Inputs, all: [Block], at: Size) -> Text {
  require at < all.size

  block = all[at]
  page_of([
    "Block {at + 1}, {block.period().words()}: {outcome(block)} ({totals(block)})\n",
    titled("Missing", gap_lines(block.missing(), given, :full)),
    titled("Villages", village_lines(block, given)),
    titled("Returns", return_table(block)),
  ])
}

// One line for each period, with the villages that the block holds for just that time.
fn village_lines(block: Block, given: Inputs) -> Text {
  var text = ""
  by_period = block.parts
    .sorted_by(part => (part.period.first, part.period.last))
    .group_by(part => part.period)
  for period, parts in by_period {
    villages = parts.flat_map(part => given.patches[part.patch].villages).sorted()
    text.add(line("   {period.words()}: {villages.join(", ")}"))
  }

  text
}

fn return_table(block: Block) -> Text {
  var rows: List<List<Text>> = [["Source", "Area", "Period", "Births", "Line"]]
  for filed in block.returns.sorted_by(each => (Int(each.area.side), each.area.name[..])) {
    births = filed.births.map(count => count.with_commas()) else "blank"
    rows.push([filed.area.side.name, filed.area.name, filed.period.words(), births, "{filed.line}"])
  }

  unicode.format_table(rows, [:left, :left, :left, :right, :right])
}
