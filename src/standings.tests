import ./inputs { Sheets }
import ./samples { sample }
import ./span_model { Days }
import ./worlds { Scale, World, number }

const january = Days { first: 61, last: 91 }

// Each place as its rank and its areas.
fn listed(files: Sheets) -> List<Text> {
  all = spans.build(inputs.read(files, january.period()), january.period())
  rank(all).map(standing => {
    place = all[standing.place]
    names = place.area_names(:registry) + place.area_names(:health)
    "{standing.rank else 0} {names.join("+")}"
  })
}

test "an incomplete place isn't ranked, even if it's the shortest" {
  files = sample(
    "A,Ash,, B,Elm,, C,Fir,,",
    "H,Ash,,2024-01-20 J,Elm,, K,Fir,,",
    "A,2024-01,1 B,2024-01,1 C,2024-01,1",
    "H,2024-01-01,2024-01-20,900 J,2024-01,2024-01,2 K,2024-01,2024-01,3",
  )

  expect listed(files) == ["1 C+K", "2 B+J", "0 A+H"]
}

test "ties go by the first district, whatever its case" {
  files = sample(
    "North,Ash,, east,Elm,, West,Fir,, central,Oak,,",
    "H,Ash,, J,Elm,, K,Fir,, K,Oak,,",
    "North,2024-01,2 east,2024-01,2 West,2024-01,1 central,2024-01,1",
    "H,2024-01,2024-01,5 J,2024-01,2024-01,5 K,2024-01,2024-01,5",
  )

  expect listed(files) == ["1 West+central+K", "2 east+J", "3 North+H"]
}

test "the other places go by name too, and those without a district come last" {
  expect listed(sample("Z,Ash,, y,Elm,,", "B,Fir,, a,Oak,, C,Ash,,"))
    == ["0 y", "0 Z+C", "0 a", "0 B"]
}

test "the order and the ranks match the model's" (seed: u64) {
  scale = each(Scale.all)
  (world, span) = (World(seed, scale), Days(seed, scale))
  all = spans.build(inputs.read(world.sheets, span.period()), span.period())
  found = rank(all).map(standing => {
    areas = all[standing.place].areas.map(area => (Int(area.side), number(area.name)))
    (standing.rank, areas.sorted())
  })

  expect found == span_model.in_order(world, span).map(((at, region)) => (at, region.areas))
}
