// Chooses a file's separator by its heading alone. The rows play no part.
import csv
import ./headings { Heading, Need }

const by_preference: List<csv.Separator> = [',', ';', '\t', '|']

// The first separator that gives the heading all that it needs. If none does, the file will be
// refused, and this is the first that comes closest, so that the refusal names what's really wrong.
pub fn choose(text: Str, needs_of: fn(Heading) -> List<Need>) -> csv.Separator {
  var best = fit_of(by_preference[0], text, needs_of)
  for separator in by_preference[1..] {
    fit = fit_of(separator, text, needs_of)
    if fit.is_better_than(best) { best = fit }
  }

  best.separator
}

// How well a heading meets its needs, if it's read with this separator.
data Fit {
  separator: csv.Separator,
  is_csv: Bool,
  unmet: Size,
  first_unmet: Size?,  // This is a position among the needs.
}

fn Fit.is_better_than(self, other: Fit) -> Bool {
  // Quoted names are only valid CSV with the file's own separator.
  if @is_csv != other.is_csv { return @is_csv }
  if @unmet != other.unmet { return @unmet < other.unmet }

  // A refusal names the first column that's lacking. A wrong separator can find some columns inside
  // a long name, but is less likely to find the first ones.
  @first_unmet is some(own) and other.first_unmet is some(theirs) and own > theirs
}

fn fit_of(separator: csv.Separator, text: Str, needs_of: fn(Heading) -> List<Need>) -> Fit {
  parsed = first_row(text, separator)
  heading = Heading(parsed else rough_first_row(text, separator))
  needs = needs_of(heading)
  Fit {
    separator,
    is_csv: parsed is not none,
    unmet: needs.count(need => not heading.meets(need)),
    first_unmet: needs.find_where(need => not heading.meets(need)),
  }
}

// This is none if the row isn't CSV with this separator.
fn first_row(text: Str, separator: csv.Separator) -> List<Text>? {
  var reader = csv.reader(text, separator)
  _ = reader.next() catch _ { return none }
  reader.row
}

// The first line's cells, if quotes meant nothing. A heading that isn't CSV with any separator
// still needs its own, which decides whether a quote in it is called a ditto mark.
fn rough_first_row(text: Str, separator: csv.Separator) -> List<Text> {
  (line, _) = text.trim_prefix("\u{feff}").trim_start().cut('\n')
  line.split(separator).map(cell => cell.replace("\"", ""))
}
