import ./inputs { Sheets }
import ./model/place_model { ModelSpan }
import ./model/worlds { Scale, World, number }
import ./samples { january, read_places, sample }

// Each place as its rank and its areas.
fn listed(files: Sheets) -> List<Text> {
  (_, all) = read_places(files, january)
  rank(all).map(standing => outline(standing, all))
}

fn outline(standing: Standing, all: [Place]) -> Text {
  place = all[standing.place]
  names = place.area_names(:registry) + place.area_names(:health)
  "{standing.rank else 0} {names.join("+")}"
}

test "an incomplete place isn't ranked, even if it's the shortest" {
  files = sample(
    "A,Ash,, B,Elm,, C,Fir,,",
    "H,Ash,,2024-01-20 J,Elm,, K,Fir,,",
    "A,2024-01,1 B,2024-01,1 C,2024-01,1",
    "H,2024-01-01,2024-01-20,900 J,2024-01,2024-01,2 K,2024-01,2024-01,3",
  )

  expect listed(files) == ["1 C+K", "2 B+J", "0 A+H"]
}

test "ties go by the first district, whatever its case" {
  files = sample(
    "North,Ash,, east,Elm,, West,Fir,, central,Oak,,",
    "H,Ash,, J,Elm,, K,Fir,, K,Oak,,",
    "North,2024-01,2 east,2024-01,2 West,2024-01,1 central,2024-01,1",
    "H,2024-01,2024-01,5 J,2024-01,2024-01,5 K,2024-01,2024-01,5",
  )

  expect listed(files) == ["1 West+central+K", "2 east+J", "3 North+H"]
}

test "the other places go by name too, and those without a district come last" {
  expect listed(sample("Z,Ash,, y,Elm,,", "B,Fir,, a,Oak,, C,Ash,,"))
    == ["0 y", "0 Z+C", "0 a", "0 B"]
}

test "the order and the ranks match the model's" (seed: u64) {
  scale = each(Scale.all)
  (world, span) = (World(seed, scale), ModelSpan(seed, scale))
  (_, all) = read_places(world.sheets, span.period())
  found = rank(all).map(standing => {
    areas = all[standing.place].areas.map(area => (Int(area.side), number(area.name)))
    (standing.rank, areas.sorted())
  })

  expect found == place_model.in_order(world, span).map(((at, place)) => (at, place.areas))
}

fn looked_up(files: Sheets, name: Str) -> Text? {
  (_, all) = read_places(files, january)
  of_district(all, name).map(own => outline(own.standing, all))
}

test "a district has its whole place, and that place's rank in the country" {
  files = sample(
    "A,Ash,, B,Elm,, C,Fir,, D,Oak,,",
    "H,Ash,, J,Elm,, J,Fir,, K,Oak,,",
    "A,2024-01,1 B,2024-01,1 C,2024-01,1 D,2024-01,1",
    "H,2024-01,2024-01,9 J,2024-01,2024-01,3 K,2024-01,2024-01,1",
  )

  expect looked_up(files, "A") == "1 A+H"
  expect looked_up(files, each("B", "C")) == "2 B+C+J"
  expect looked_up(files, "D") == "0 D+K"
}

test "a district is found by its whole name, as names in the files are matched" {
  files = sample("Évry,Ash,, Évry-Sud,Elm,,", "Hill,Ash,, évry,Elm,,")
  expect looked_up(files, each("Évry", "éVRY", " Évry\u{a0}", "E\u{301}vry")) == "0 Évry+Hill"
  expect looked_up(files, each("Evry", "Év", "Sud", "Év ry", "Hill", "Ash", "", " ")) is none
}

test "a district needs a village or a return on a day of the span, and either will do" {
  files = sample(
    "Old,Ash,,2023-12 New,Elm,2024-02, Brief,Fir,2024-01-31,2024-01-31",
    "",
    "Old,2023-12,1 New,2024-02,1 Ghost,2024-01,",
  )

  expect looked_up(files, each("Old", "New")) is none
  expect looked_up(files, "Brief") == "0 Brief" and looked_up(files, "Ghost") == "0 Ghost"
}
