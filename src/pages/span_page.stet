// What `span` prints: the sums of all the ranges, and then each place that's selected.
import ../inputs { Inputs }
import ../periods { Period }
import ../places { Place }
import ../ranges { Ranges }
import ../standings { Selection }
import ../wording
import ./common { area_list, gap_lines, line }

pub fn render(given: Inputs, span: Period, all: [Place], selection: Selection) -> Text {
  compared = all.map(place => place.ranges())
  var text = line("{span.words()}: {ranges.total(compared).words()}")
  for standing in selection.standings() {
    place = all[standing.place]
    both = compared[standing.place]
    rank = standing.rank.map(number => "{number}. ") else ""
    names = "{area_list(place.area_names(:registry))} / {area_list(place.area_names(:health))}"
    text.add(line("{rank}{names}: {place_outcome(both)}; {both.words()}"))
    if selection is :district(own) { text.add(sharing_line(place, own.name)) }
    text.add(gap_lines(place.missing(), given))
  }

  text
}

fn place_outcome(both: Ranges) -> Text {
  status = both.status()
  least = both.least_shortfall() else return status.name
  size = "at least {least.with_commas()} short ({wording.percent(least, both.health.low)}%)"
  if status is :shortfall { size } else { "{status.name}, {size}" }
}

// A district that has its place to itself gets no line.
fn sharing_line(place: Place, district: Str) -> Text {
  others = place.area_names(:registry).size - 1
  if others == 0 { return "" }
  line("   {district} shares these figures with {others.with_noun("other district")}.")
}
