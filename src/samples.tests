// Small inputs for the tests. Each file is given as its rows, with spaces between them.
import ./inputs { Inputs, Sheets }
import ./periods { Period }
import ./places { Place }
import ./sheets { Sheet }

pub fn sheet(name: Str, headings: Str, rows: Str) -> Sheet {
  Sheet { name, text: "{headings}\n{rows.replace(" ", "\n")}" }
}

// Areas are "area,village,from,to". The registry's counts are "district,month,births", and the
// health service's are "area,from,to,births".
pub fn sample(districts: Str, areas: Str, registry: Str = "", health: Str = "") -> Sheets {
  Sheets {
    registry_areas: sheet("registry-areas.csv", "district,village,from,to", districts),
    registry_counts: sheet("registry-counts.csv", "district,month,births", registry),
    health_areas: sheet("health-areas.csv", "area,village,from,to", areas),
    health_counts: sheet("health-counts.csv", "area,from,to,births", health),
  }
}

pub const january = month("2024-01")
pub const february = month("2024-02")

fn month(name: Str) -> Period { periods.parse(name) else panic("that's a month") }

// Reads the files for a span, and builds its places.
pub fn read_places(files: Sheets, span: Period) -> (Inputs, List<Place>) {
  given = inputs.read(files, span)
  all = places.build(given, span)
  (given, all)
}
