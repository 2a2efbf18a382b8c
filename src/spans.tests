import ./inputs { Sheets }
import ./samples { sample }
import ./span_model { Days }
import ./worlds { Scale, World, number, row_of }

const january = Days { first: 61, last: 91 }
const february = Days { first: 92, last: 120 }
const both_months = Days { first: 61, last: 120 }

fn places_in(files: Sheets, span: Days) -> List<Place> {
  build(inputs.read(files, span.period()), span.period())
}

fn outline(files: Sheets, span: Days) -> List<Text> {
  places_in(files, span).map(place => {
    "{place.area_names(:registry).join("+")}/{place.area_names(:health).join("+")}"
  })
}

test "a village joins the areas that hold it in the span, even on different days" {
  districts = "N,Ash,, N,Elm,,2024-01 S,Elm,2024-02, S,Fir,,"
  areas = "H,Ash,, H,Elm,,2024-01 J,Elm,2024-02, J,Fir,,"
  files = sample(districts, areas, "N,2024-01,1 N,2024-02,1")
  expect outline(files, both_months) == ["N+S/H+J"]
  expect outline(files, february) == ["N/H", "S/J"]
}

test "the tables count on days beyond the returns" {
  districts = "N,Ash,,2024-01 S,Ash,2024-02,"
  expect outline(sample(districts, "H,Ash,,", each("", "N,2024-01,1", "S,2024-02,1")), both_months)
    == ["N+S/H"]
}

test "an area with a return and no village in the span is a place by itself" {
  files = sample("N,Ash,,", "H,Ash,,2024-01 J,Ash,2024-02,", "", "H,2024-01,2024-02,9")
  expect outline(files, february) == ["N/J", "/H"]
}

test "an area with neither is in no place" {
  expect outline(sample("N,Ash,2024-02,", "", "N,2024-02,1"), january).is_empty()
}

fn Place.numbered_areas(self) -> List<(Int, Int)> {
  @areas.map(area => (Int(area.side), number(area.name))).sorted()
}

test "the places and their returns match the model's" (seed: u64) {
  scale = each(Scale.all)
  (world, span) = (World(seed, scale), Days(seed, scale))
  built = places_in(world.sheets, span)
  regions = span_model.regions(world, span)
  expect built.size == regions.size
  for region in regions {
    place = built.first_where(each => each.numbered_areas() == region.areas)
      else panic("a place is missing")
    expect place.returns.size == region.rows.size
    expect Set.of(place.returns.map(filed => row_of(filed))) == Set.of(region.rows)
  }
}
