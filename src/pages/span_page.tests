import ../inputs { Sheets }
import ../model/page_model
import ../model/place_model { ModelSpan }
import ../model/worlds { Scale, World }
import ../samples { january, read_places, sample }

fn span_of(files: Sheets, span: Period) -> Text {
  (given, all) = read_places(files, span)
  render(given, span, all, :country(standings.rank(all)))
}

test "a span with no places has just its sums" {
  expect span_of(sample("N,Ash,2024-02,", "", "N,2024-02,1"), january)
    == "2024-01: registry 0, health 0\n"
}

test "a span may be the whole calendar" {
  files = sample("N,Ash,,", "H,Ash,2024-01,2024-01", "N,2024-01,1", "H,2024-01,2024-01,2")
  expect span_of(files, Period { first: periods.first_day, last: periods.last_day }) == """
    0000-01 to 9999-12: registry 1 or more, health 2 or more
    N / H: incomplete; registry 1 or more, health 2 or more
       registry district N has no return for 0000-01 to 2023-12
       no health area lists Ash for 0000-01 to 2023-12
       registry district N has no return for 2024-02 to 9999-12
       no health area lists Ash for 2024-02 to 9999-12

    """
}

test "a span gives the largest count exactly, and cuts a long list of areas short" {
  names = ["A", "B", "C", "D", "E", "F"]
  districts = names.map(name => "{name},{name},,").join(" ")
  areas = names.map(name => "H,{name},,").join(" ")
  registry = names.map(name => "{name},2024-01,0").join(" ")
  files = sample(districts, areas, registry, "H,2024-01,2024-01,9223372036854775807")
  expect span_of(files, january)
    .contains("\n1. A, B, C, D and 2 more / H: at least 9,223,372,036,854,775,807 short (100.0%);")
}

test "the name of a district that shares its place can't send the terminal a command" {
  name = "N\u{1b}[2J"
  (given, all) = read_places(sample("{name},Ash,, S,Elm,,", "H,Ash,, H,Elm,,"), january)
  own = standings.of_district(all, name) else panic("the sample has the district")
  expect render(given, january, all, :district(own))
    .contains("\n   N\u{fffd}[2J shares these figures with 1 other district.\n")
}

// These seeds are fixed, so that the rarer lines are compared with the model in every run.
test "the random worlds' spans have every kind of line, as the model has it" {
  scale = each(Scale.all)
  var reports = List<Text>()
  for seed in 0..400 {
    (world, span) = (World(u64(seed), scale), ModelSpan(u64(seed), scale))
    printed = span_of(world.sheets, span.period())
    expect printed == page_model.span(world, span, printed)
    reports.push(printed)
  }

  for words in [
    "\n2. ",
    ": incomplete;",
    ": incomplete, at least",
    ": surplus",
    ": equal",
    ": unclear",
    "(none) /",
    "/ (none)",
    "has a blank return",
    "has no return for",
    "no registry district lists",
    "no health area lists",
    "but no villages",
  ] {
    expect reports.count(text => text.contains(words)) >= 3
  }
}
