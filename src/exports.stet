// CSV for a spreadsheet or another program.
import csv
import printf
import ./blocks { Block }
import ./findings
import ./inputs { Inputs }
import ./leads { Lead }
import ./periods
import ./places { Place }
import ./standings { Standing }
import ./wording

// One row for each block. An incomplete one has no difference, so that nobody can sort by it.
pub fn block_rows(given: Inputs, all: [Block]) -> Text {
  var ranks = Map<Size, Int>()
  for at, shortfall in findings.rank(all) { ranks[shortfall.block] = at + 1 }
  nearby = leads.find(given, all).group_by(lead => lead.shortfall)

  var out = writer(
    "block,from,to,status,registry_births,health_births,difference,rank,registry_districts,health_areas,late_surplus_blocks,boundary_surplus_blocks,missing"
  )
  for at, block in all {
    (status, difference) = match block.verdict() {
      :shortfall(births) => ("shortfall", some(-births))
      :surplus(births) => ("surplus", some(births))
      :equal => ("equal", some(0))
      :incomplete => ("incomplete", none)
    }

    period = block.period()
    found: [Lead] = nearby.get(at) else []
    add_row(edit out, [
      "{at + 1}",
      "{periods.date(period.first)}",
      "{periods.date(period.last)}",
      status,
      "{block.births(:registry)}",
      "{block.births(:health)}",
      number_or_blank(difference),
      number_or_blank(ranks.get(at)),
      block.area_names(:registry).join(" | "),
      block.area_names(:health).join(" | "),
      surplus_blocks(found.filter(lead => lead.clues.is_late())),
      surplus_blocks(found.filter(lead => lead.clues.is_across_a_boundary())),
      block.missing().map(gap => gap.words(given.patches)).join(" | "),
    ])
  }

  out.take_text()
}

// One row for each row of the two counts files, with the block that it's in.
pub fn return_rows(all: [Block]) -> Text {
  var out = writer("block,source,line,area,from,to,births")
  for at, block in all {
    for filed in block.returns {
      add_row(edit out, [
        "{at + 1}",
        filed.area.side.name,
        "{filed.line}",
        filed.area.name,
        "{periods.date(filed.period.first)}",
        "{periods.date(filed.period.last)}",
        number_or_blank(filed.births),
      ])
    }
  }

  out.take_text()
}

// One row for each place that's listed.
pub fn place_rows(given: Inputs, all: [Place], listed: [Standing]) -> Text {
  var out = writer(
    "rank,status,registry_districts,health_areas,registry_low,registry_high,health_low,health_high,least_shortfall,least_percent,missing"
  )
  for standing in listed {
    place = all[standing.place]
    both = place.ranges()
    least = both.least_shortfall()
    add_row(edit out, [
      number_or_blank(standing.rank),
      both.status().name,
      place.area_names(:registry).join(" | "),
      place.area_names(:health).join(" | "),
      "{both.registry.low}",
      number_or_blank(both.registry.high),
      "{both.health.low}",
      number_or_blank(both.health.high),
      number_or_blank(least),
      least.map(births => wording.percent(births, both.health.low)) else "",
      place.missing().map(gap => gap.words(given.patches)).join(" | "),
    ])
  }

  out.take_text()
}

// This writer keeps a spreadsheet from running a name as a formula.
fn writer(headings: Str) -> csv.Writer {
  var out = csv.Writer.for_people(',', line_ending: :lf)
  out.write_row(headings.split(',').map(heading => copy heading))
  out
}

// Names come from the files, and the CSV may be printed on a terminal.
fn add_row(edit out: csv.Writer, cells: [Text]) {
  out.write_row(cells.map(cell => printf.replace_control_chars(cell)))
}

fn number_or_blank(number: Int?) -> Text { number.map(n => "{n}") else "" }

// The largest surplus comes first.
fn surplus_blocks(found: [Lead]) -> Text {
  found
    .sorted_by(lead => (-lead.births, lead.surplus))
    .map(lead => "{lead.surplus + 1}")
    .join(" | ")
}
