// `span` and `places` with `--district`, from the command line to what they print.
import server/scenarios { CommandResult, run_command, write_file }
import ../inputs { Sheets }
import ../main { output_of, with_files }
import ../model/page_model
import ../model/place_model { ModelSpan }
import ../model/worlds { Scale, World }
import ../samples { sample }
import ../sheets { Sheet }
import ./place_commands { place_headings, place_rows_in }

// A world's health areas have the same names as its districts.
test "both commands print the model's place for a district, or refuse it" (seed: u64)
    with scenarios {
  scale = each(Scale.all)
  (world, span) = (World(seed, scale), ModelSpan(seed, scale))
  with_files(world.sheets, () => {
    for district in 0..worlds.area_count {
      operands = "in {span.operands(false)} --district a{district}"
      rows = place_model.place_rows(world, span, district)
      if rows.is_empty() {
        for command in ["span", "places"] {
          outcome = run_command("{command} {operands}")
          expect outcome.exit_code == 2 and outcome.stdout == ""
          expect outcome.stderr.contains("\"a{district}\"")
        }
      } else {
        expect rows.size == 1 and place_rows_in(output_of("places {operands}")) == rows
        printed = output_of("span {operands}")
        expect printed == page_model.span(world, span, printed, district)
      }
    }
  })
}

// This goes by the harm, and not by the rule for which place is printed.
test "if no birth is lost, no district is told that it's short or over" (seed: u64) with scenarios {
  scale = each(Scale.all)
  operands = "in {ModelSpan(seed, scale).operands(false)}"
  with_files(World.without_losses(seed, scale).sheets, () => {
    for district in 0..worlds.area_count {
      outcome = run_command("span {operands} --district A{district}")
      expect outcome.exit_code == 0 or outcome.stderr.contains("no registry district called")
      expect not outcome.stdout.contains("short") and not outcome.stdout.contains("surplus")
    }
  })
}

// This goes by the harm. The random worlds have too few districts for a list to be cut short.
test "however many districts share a place, each is named and told of the rest" (pick: u8)
    with scenarios {
  count = each(1..=7)
  names = List.filled_by(count, at => "Dist{at}")
  own = names[Int(pick) % count]
  files = sample(
    names.map(name => "{name},{name},,").join(" "),
    names.map(name => "Hill,{name},,").join(" "),
    names.map(name => "{name},2024-01,10").join(" "),
    "Hill,2024-01,2024-01,100",
  )

  with_files(files, () => {
    printed = output_of("span in 2024-01 2024-01 --district {own.upper_ascii()}")
    expect printed.contains(own)
    expect printed.contains("with {count - 1} other district") == (count > 1)
  })
}

// West is both a district and another place's health area, and Old West ended in 2023.
const five_districts = Sheets {
  registry_areas: Sheet {
    name: "registry-areas.csv",
    text: """
      district,village,from,to
      North,Ash,,
      North,Elm,,
      North East,Yew,,
      East,Fir,,
      Old West,Oak,,2023-12
      West,Oak,2024-01,
      """,
  },
  registry_counts: Sheet {
    name: "registry-counts.csv",
    text: """
      district,month,births
      North,2024-01,25
      North,2024-02,35
      North,2024-03,30
      North,2024-04,33
      North East,2024-01,30
      North East,2024-02,34
      North East,2024-03,36
      East,2024-01,14
      East,2024-02,14
      East,2024-03,14
      Old West,2023-12,15
      West,2024-01,10
      West,2024-02,22
      West,2024-03,18
      """,
  },
  health_areas: samples.sheet(
    "health-areas.csv",
    "area,village,from,to",
    "Hill,Ash,, Lake,Elm,, West,Yew,, Vale,Fir,, Mere,Oak,,",
  ),
  health_counts: samples.sheet(
    "health-counts.csv",
    "area,from,to,births",
    "Hill,2024-01,2024-03,60 Lake,2024-01,2024-02,40 Lake,2024-03,2024-04,30"
      + " West,2024-01,2024-03,130 Vale,2024-01,2024-01,24 Vale,2024-02,2024-02,26"
      + " Mere,2023-12,2023-12,16 Mere,2024-01,2024-01,14 Mere,2024-02,2024-02,13"
      + " Mere,2024-03,2024-03,13",
  ),
}

test "a district's line follows the whole country's sums, and keeps its rank" with scenarios {
  with_files(five_districts, () => {
    sums = "2024-01 to 2024-03: registry 282, health 320 or more"
    expect output_of("span in 2024-01 2024-03 --district North") == """
      {sums}
      2. North / Hill, Lake: at least 10 short (10.0%); registry 90, health 100 to 130

      """
    expect output_of("span in 2024-01 2024-03 --district East") == """
      {sums}
      East / Vale: incomplete, at least 8 short (16.0%); registry 42, health 50 or more
         health area Vale has no return for 2024-03

      """
    expect output_of("span in 2024-01 2024-03 --district West") == """
      {sums}
      West / Mere: surplus; registry 50, health 40

      """
  })
}

test "a district's row follows the heading, and is spelled as in the files" with scenarios {
  with_files(five_districts, () => {
    expect output_of("places in 2024-01 2024-03 --district ' north east '") == """
      {place_headings}
      1,shortfall,North East,West,100,100,130,130,30,23.1,

      """
    expect output_of("places in 2024-01 2024-03 --district EAST") == """
      {place_headings}
      ,incomplete,East,Vale,42,42,50,,8,16.0,health area Vale has no return for 2024-03

      """
  })
}

test "a district that shares a health area isn't short of its neighbor's births" with scenarios {
  files = sample(
    "North,Ash,, South,Elm,,",
    "Hill,Ash,, Hill,Elm,,",
    "North,2024-01,50 South,2024-01,50",
    "Hill,2024-01,2024-01,100",
  )

  with_files(files, () => {
    district = each("North", "South")
    operands = "in 2024-01 2024-01 --district {district}"
    expect output_of("span {operands}") == """
      2024-01: registry 100, health 100
      North, South / Hill: equal; registry 100, health 100
         {district} shares these figures with 1 other district.

      """
    expect output_of("places {operands}") == """
      {place_headings}
      ,equal,North | South,Hill,100,100,100,100,,,

      """
  })
}

test "a shared place's row keeps its rank in the whole country" with scenarios {
  files = sample(
    "North,Ash,, South,Elm,, West,Oak,,",
    "Hill,Ash,, Hill,Elm,, Mere,Oak,,",
    "North,2024-01,50 South,2024-01,40 West,2024-01,5",
    "Hill,2024-01,2024-01,100 Mere,2024-01,2024-01,25",
  )

  with_files(files, () => {
    expect output_of("places in 2024-01 2024-01 --district south") == """
      {place_headings}
      2,shortfall,North | South,Hill,90,90,100,100,10,10.0,

      """
  })
}

test "a district that shares its place is named, as the files spell it, before any reasons"
    with scenarios {
  names = ["A", "B", "C", "D", "E", "Zed"]
  files = sample(
    names.map(name => "{name},{name},,").join(" "),
    names.map(name => "Hill,{name},,").join(" "),
    names.map(name => "{name},2024-01,10 {name},2024-02,10").join(" "),
    "Hill,2024-01,2024-01,150",
  )

  with_files(files, () => {
    expect output_of("span in 2024-01 2024-02 --district zed") == """
      2024-01 to 2024-02: registry 120, health 150 or more
      A, B, C, D and 2 more / Hill: incomplete, at least 30 short (20.0%); registry 120, health 150 or more
         Zed shares these figures with 5 other districts.
         health area Hill has no return for 2024-02

      """
  })
}

test "a name that's no district's during the span exits with 2" with scenarios {
  with_files(five_districts, () => {
    command = each("span", "places")
    for (name, shown) in [
      ("Hill", "Hill"),
      ("Old West", "Old West"),
      ("Nort", "Nort"),
      ("", ""),
      ("No\trth\u{1b}[2J", `No\x09rth\x1b[2J`),
    ] {
      expect run_command("{command} in 2024-01 2024-03 --district '{name}'") == CommandResult {
        exit_code: 2,
        stderr: "birth-totals: no registry district called \"{shown}\" has a village or a return for 2024-01 to 2024-03\n",
      }
    }
  })
}

test "the files are checked whole before a district is looked for" with scenarios {
  with_files(five_districts, () => {
    counts = five_districts.registry_counts.text
    write_file("in/registry-counts.csv", counts.replace("East,2024-02,14", "East,2024-02,many"))
    command = "{each("span", "places")} in 2024-01 2024-03 --district {each("North", "Nowhere")}"
    expect run_command(command) == CommandResult {
      exit_code: 1,
      stderr: "birth-totals: registry-counts.csv:10: births is \"many\", which isn't a count. Leave it blank for a missing return\n",
    }
  })
}

test "the other commands don't take a district" with scenarios {
  with_files(five_districts, () => {
    command = each("report in", "show in 1", "blocks in", "returns in")
    outcome = run_command("{command} --district North")
    expect outcome.exit_code == 2 and outcome.stdout == ""
    expect outcome.stderr.contains("unknown option --district")
  })
}
