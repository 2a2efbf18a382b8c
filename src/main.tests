// These tests run the real main on a simulated machine, which has the example or a random world in
// the folder "in".
import csv
import server/scenarios { CommandResult, run_command, write_file }
import ./inputs { Sheets }
import ./model/block_model
import ./model/page_model
import ./model/place_model { ModelSpan }
import ./model/worlds { Scale, World }
import ./samples { sample }
import ./sheet_edits { Grid, all_of, with_each_changed }
import ./sheets { Sheet }

const registry_areas: [u8] = embed "../example/registry-areas.csv"
const registry_counts: [u8] = embed "../example/registry-counts.csv"
const health_areas: [u8] = embed "../example/health-areas.csv"
const health_counts: [u8] = embed "../example/health-counts.csv"
const borders: [u8] = embed "../example/borders.csv"
const example_report: [u8] = embed "../test/example-report.txt"
const example_blocks: [u8] = embed "../test/example-blocks.csv"

const example: List<(Text, List<u8>)> = [
  ("in/registry-areas.csv", registry_areas),
  ("in/registry-counts.csv", registry_counts),
  ("in/health-areas.csv", health_areas),
  ("in/health-counts.csv", health_counts),
  ("in/borders.csv", borders),
]

fn with_example(scene: fn()) {
  scenarios.run(main, autostart: false, () => {
    for (path, contents) in example { write_file(path, contents) }
    scene()
  })
}

test "the example's report" with scenarios {
  with_example(() => {
    expect run_command("report in") == CommandResult { stdout: example_report.utf8_lossy() }
  })
}

test "the example's blocks and returns, as CSV" with scenarios {
  with_example(() => {
    expect run_command("blocks in") == CommandResult { stdout: example_blocks.utf8_lossy() }
    listed = run_command("returns in").stdout
    expect listed.lines().size == 1 + 23 + 14
    expect listed.contains("\n4,health,11,Mere Clinic,2024-01-29,2024-02-25,13\n")
  })
}

test "a block is shown by its number in the report" with scenarios {
  with_example(() => {
    expect run_command("show in 8").stdout.starts_with("Block 8, 2024-04 to 2024-06: equal (")
    expect run_command("show in 9") == CommandResult {
      exit_code: 2,
      stderr: "birth-totals: there's no block 9: the input has 8 blocks\n",
    }

    expect run_command("show in 0").exit_code == 2
  })
}

test "the order of the rows doesn't change the report" with scenarios {
  with_example(() => {
    for (path, contents) in example {
      text = contents.utf8_lossy()
      lines = text.lines()
      write_file(path, "{lines[0]}\n{lines[1..].reversed().join("\n")}")
    }

    expect run_command("report in") == CommandResult { stdout: example_report.utf8_lossy() }
  })
}

test "borders.csv may be left out" with scenarios {
  scenarios.run(main, autostart: false, () => {
    for (path, contents) in example[..4] { write_file(path, contents) }
    outcome = run_command("report in")
    expect outcome.exit_code == 0 and outcome.stdout.contains("Late registration?")
    expect not outcome.stdout.contains("Across a boundary?")
  })
}

test "a mistake in a file exits with 1, and a file that can't be read with 2" with scenarios {
  with_example(() => {
    write_file("in/health-counts.csv", "area,month,births\nHill Clinic,,3\n")
    expect run_command("report in") == CommandResult {
      exit_code: 1,
      stderr: "birth-totals: health-counts.csv:2: month is blank\n",
    }

    expect run_command("report out") == CommandResult {
      exit_code: 2,
      stderr: "birth-totals: out/registry-areas.csv: no such file or folder\n",
    }

    expect run_command("report").exit_code == 2
  })
}

test "a ditto mark exits with 1, and gives its file and line" with scenarios {
  with_example(() => {
    write_file(
      "in/registry-counts.csv",
      "district,month,births,note\nNorth,2024-01,10,by post\nNorth,2024-02,10,\"\nNorth,2024-03,10,\"\n",
    )
    expect run_command("report in") == CommandResult {
      exit_code: 1,
      stderr: "birth-totals: registry-counts.csv:3: a quote isn't closed on its line, and may be a ditto mark. Write out what it stands for\n",
    }
  })
}

test "a name's control characters are escaped in a refusal, even a tab" with scenarios {
  with_example(() => {
    write_file("in/borders.csv", "village,neighbor\nAshby,New\tTown\u{1b}[2J\n")
    expect run_command("report in") == CommandResult {
      exit_code: 1,
      stderr: `birth-totals: borders.csv:2: New\x09Town\x1b[2J is in neither source's table of areas`
        + "\n",
    }
  })
}

// Changes one byte of the example, or cuts a file short there.
test "a damaged file is reported on or refused" (file: u8, position: u16, new_byte: u8?)
    with scenarios {
  (path, contents) = example[Int(file) % example.size]
  var damaged = copy contents
  at = Int(position) % damaged.size
  if new_byte is some(byte) { damaged[at] = byte } else { damaged.truncate(at) }
  with_example(() => {
    write_file(path, damaged)
    outcome = run_command("report in")
    if damaged.utf8() is none {
      expect outcome.exit_code == 2 and outcome.stdout == ""
    } else if outcome.stdout == "" {
      expect outcome.exit_code == 1 and outcome.stderr.contains(".csv:")
    } else {
      expect outcome.exit_code == 0 and outcome.stderr == ""
    }
  })
}

fn with_world(world: World, scene: fn()) { with_files(world.sheets, scene) }

fn with_files(files: Sheets, scene: fn()) {
  scenarios.run(main, autostart: false, () => {
    for sheet in all_of(files) { write_file("in/{sheet.name}", sheet.text) }
    scene()
  })
}

fn output_of(command: Str) -> Text {
  outcome = run_command(command)
  expect outcome.exit_code == 0 and outcome.stderr == ""
  outcome.stdout
}

test "returns prints the model's rows" (seed: u64) with scenarios {
  world = World(seed, each(Scale.all))
  with_world(world, () => {
    expect output_of("returns in") == block_model.return_lines(world)
  })
}

test "blocks prints the model's rows" (seed: u64) with scenarios {
  world = World(seed, each(Scale.all))
  with_world(world, () => {
    var rows = csv.rows(output_of("blocks in"), ',')
    _ = rows.remove(0)

    // No rule orders two things that go missing on the same day.
    for edit row in rows {
      row[12] = row[12].split_text(" | ").map(each => copy each).sorted().join(" | ")
    }

    expect rows == block_model.block_rows(world)
  })
}

test "report prints the model's page" (seed: u64) with scenarios {
  world = World(seed, each(Scale.all))
  with_world(world, () => {
    printed = output_of("report in")
    expect printed == page_model.report(world, printed)
  })
}

test "show prints the model's page for each block, and for no other" (seed: u64) with scenarios {
  world = World(seed, each(Scale.all))
  all = block_model.blocks(world)
  with_world(world, () => {
    for block in all {
      printed = output_of("show in {block.number}")
      expect printed == page_model.details(world, block, printed)
    }

    expect run_command("show in {all.size + 1}").exit_code == 2
  })
}

// The rows after the heading, with each place's reasons in order of their words.
fn place_rows_in(printed: Str) -> List<List<Text>> {
  var rows = csv.rows(printed, ',')
  _ = rows.remove(0)
  for edit row in rows {
    row[10] = row[10].split_text(" | ").map(each => copy each).sorted().join(" | ")
  }

  rows
}

test "places prints the model's rows" (seed: u64, uses_months: Bool) with scenarios {
  scale = each(Scale.all)
  (world, span) = (World(seed, scale), ModelSpan(seed, scale))
  with_world(world, () => {
    printed = output_of("places in {span.operands(uses_months)}")
    expect place_rows_in(printed) == place_model.place_rows(world, span)
  })
}

test "span prints the model's page" (seed: u64, uses_months: Bool) with scenarios {
  scale = each(Scale.all)
  (world, span) = (World(seed, scale), ModelSpan(seed, scale))
  with_world(world, () => {
    printed = output_of("span in {span.operands(uses_months)}")
    expect printed == page_model.span(world, span, printed)
  })
}

// A world's health areas have the same names as its districts.
test "both commands print the model's place for a district, or refuse it" (seed: u64)
    with scenarios {
  scale = each(Scale.all)
  (world, span) = (World(seed, scale), ModelSpan(seed, scale))
  with_world(world, () => {
    for district in 0..worlds.area_count {
      operands = "in {span.operands(false)} --district a{district}"
      rows = place_model.place_rows(world, span, district)
      if rows.is_empty() {
        for command in ["span", "places"] {
          outcome = run_command("{command} {operands}")
          expect outcome.exit_code == 2 and outcome.stdout == ""
          expect outcome.stderr.contains("\"a{district}\"")
        }
      } else {
        expect rows.size == 1 and place_rows_in(output_of("places {operands}")) == rows
        printed = output_of("span {operands}")
        expect printed == page_model.span(world, span, printed, district)
      }
    }
  })
}

// This goes by the harm, and not by the rule for which place is printed.
test "if no birth is lost, no district is told that it's short or over" (seed: u64) with scenarios {
  scale = each(Scale.all)
  operands = "in {ModelSpan(seed, scale).operands(false)}"
  with_world(World.without_losses(seed, scale), () => {
    for district in 0..worlds.area_count {
      outcome = run_command("span {operands} --district A{district}")
      expect outcome.exit_code == 0 or outcome.stderr.contains("no registry district called")
      expect not outcome.stdout.contains("short") and not outcome.stdout.contains("surplus")
    }
  })
}

// This goes by the harm. The random worlds have too few districts for a list to be cut short.
test "however many districts share a place, each is named and told of the rest" (pick: u8)
    with scenarios {
  count = each(1..=7)
  names = List.filled_by(count, at => "Dist{at}")
  own = names[Int(pick) % count]
  files = sample(
    names.map(name => "{name},{name},,").join(" "),
    names.map(name => "Hill,{name},,").join(" "),
    names.map(name => "{name},2024-01,10").join(" "),
    "Hill,2024-01,2024-01,100",
  )

  with_files(files, () => {
    printed = output_of("span in 2024-01 2024-01 --district {own.upper_ascii()}")
    expect printed.contains(own)
    expect printed.contains("with {count - 1} other district") == (count > 1)
  })
}

const place_headings = "rank,status,registry_districts,health_areas,registry_low,registry_high,health_low,health_high,least_shortfall,least_percent,missing"

test "a move joins two places only if the span has days on both sides of it" with scenarios {
  files = sample(
    "North,Ash,, North,Elm,,2024-01 South,Elm,2024-02, South,Fir,,",
    "Hill,Ash,, Hill,Elm,,2024-01 Vale,Elm,2024-02, Vale,Fir,,",
    "North,2024-01,20 North,2024-02,10 North,2024-03,11 South,2024-01,10 South,2024-02,18 South,2024-03,17",
    "Hill,2024-01,2024-01,23 Hill,2024-02,2024-03,19 Vale,2024-01,2024-01,10 Vale,2024-02,2024-03,40",
  )

  with_files(files, () => {
    expect output_of("places in 2024-01 2024-03") == """
      {place_headings}
      1,shortfall,North | South,Hill | Vale,86,86,92,92,6,6.5,

      """
    expect output_of("places in 2024-02 2024-03") == """
      {place_headings}
      1,shortfall,South,Vale,35,35,40,40,5,12.5,
      ,surplus,North,Hill,21,21,19,19,,,

      """
  })
}

test "each kind of gap takes away the high ends that it should" with scenarios {
  files = sample(
    "Central,Ash,, East,Elm,, North,Fir,, South,Oak,, West,Yew,,",
    "Hill,Ash,, Lake,Elm,, Mere,Fir,, Mere,Ivy,2024-03, Vale,Oak,,2024-02 Dale,Yew,,",
    "Central,2024-02,5 East,2024-02,6 East,2024-03,6 North,2024-02,7 North,2024-03,7"
      + " South,2024-02,8 South,2024-03,8 West,2024-01, West,2024-02,9 West,2024-03,9",
    "Hill,2024-02,2024-03,30 Lake,2024-02,2024-02,16 Lake,2024-03,2024-05, Mere,2024-02,2024-03,25"
      + " Vale,2024-02,2024-02,20 Dale,2024-02,2024-03,19 Ghost,2024-02,2024-02,4",
  )

  with_files(files, () => {
    expect output_of("places in 2024-02 2024-03") == """
      {place_headings}
      1,shortfall,West,Dale,18,18,19,19,1,5.3,
      ,incomplete,Central,Hill,5,,30,30,,,registry district Central has no return for 2024-03
      ,incomplete,East,Lake,12,12,16,,4,25.0,health area Lake has a blank return for 2024-03
      ,incomplete,North,Mere,14,,25,25,,,no registry district lists Ivy for 2024-03
      ,incomplete,South,Vale,16,16,20,,4,20.0,no health area lists Oak for 2024-03
      ,incomplete,,Ghost,0,,4,,,,health area Ghost has a return but no villages for 2024-02

      """
  })
}

test "a span lists the ranked places, and then the others with their reasons" with scenarios {
  files = sample(
    "North,Ash,, North,Elm,, East,Fir,, West,Oak,,",
    "Hill,Ash,, Lake,Elm,, Vale,Fir,, Mere,Oak,,",
    "North,2024-01,25 North,2024-02,35 North,2024-03,30 North,2024-04,33 East,2024-01,14"
      + " East,2024-02,14 East,2024-03,14 West,2024-01,10 West,2024-02,22 West,2024-03,18",
    "Hill,2024-01,2024-03,60 Lake,2024-01,2024-02,40 Lake,2024-03,2024-04,30"
      + " Vale,2024-01,2024-01,24 Vale,2024-02,2024-02,26 Mere,2024-01,2024-01,14"
      + " Mere,2024-02,2024-02,13 Mere,2024-03,2024-03,13",
  )

  with_files(files, () => {
    expect output_of("span in 2024-01 2024-03") == """
      2024-01 to 2024-03: registry 182, health 190 or more
      1. North / Hill, Lake: at least 10 short (10.0%); registry 90, health 100 to 130
      East / Vale: incomplete, at least 8 short (16.0%); registry 42, health 50 or more
         health area Vale has no return for 2024-03
      West / Mere: surplus; registry 50, health 40

      """
  })
}

test "periods from the 26th to the 25th give a range, and equal shortfalls go by name"
    with scenarios {
  files = sample(
    "South,Ash,, North,Elm,, West,Fir,, Central,Oak,, East,Yew,,",
    "Hill,Ash,, Lake,Elm,, Vale,Fir,, Mere,Oak,, Dale,Yew,,",
    "South,2024-01,500 South,2024-02,500 North,2024-01,5 North,2024-02,6 West,2024-01,4"
      + " West,2024-02,5 Central,2024-01,10 Central,2024-02,10 East,2024-01,7 East,2024-02,13",
    "Hill,2023-12-26,2024-01-25,1100 Hill,2024-01-26,2024-02-25,1200"
      + " Hill,2024-02-26,2024-03-25,1150 Lake,2024-01,2024-02,16 Vale,2024-01,2024-02,14"
      + " Mere,2023-12-26,2024-01-25,18 Mere,2024-01-26,2024-02-25,20"
      + " Mere,2024-02-26,2024-03-25,19 Dale,2024-01,2024-01,10 Dale,2024-02,2024-02,10",
  )

  with_files(files, () => {
    expect output_of("span in 2024-01 2024-02") == """
      2024-01 to 2024-02: registry 1,060, health 1,270 to 3,557
      1. South / Hill: at least 200 short (16.7%); registry 1,000, health 1,200 to 3,450
      2. North / Lake: at least 5 short (31.3%); registry 11, health 16
      3. West / Vale: at least 5 short (35.7%); registry 9, health 14
      Central / Mere: unclear; registry 20, health 20 to 57
      East / Dale: equal; registry 20, health 20

      """
  })
}

test "a span may cut through a month, and doubt plays no part in it" with scenarios {
  files = sample(
    "North,Ash,,",
    "Mill,Ash,,2024-02 Hill,Ash,2024-03,",
    "North,2024-01,10 North,2024-02,10 North,2024-03,10 North,2024-04,12",
    "Hill,2024-01,2024-03,30 Hill,2024-04,2024-04,11",
  )

  with_files(files, () => {
    expect output_of("span in 2024-03 2024-04-15") == """
      2024-03-01 to 2024-04-15: registry 10 to 22, health 0 to 41
      North / Hill: unclear; registry 10 to 22, health 0 to 41

      """
  })
}

test "a span may reach beyond the returns" with scenarios {
  files = sample(
    "North,Ash,,2024-03 South,Ash,2024-04,",
    "Hill,Ash,,",
    "North,2024-01,20 North,2024-02,19",
    "Hill,2024-01,2024-01,24",
  )

  with_files(files, () => {
    expect output_of("span in 2024-01 2024-06") == """
      2024-01 to 2024-06: registry 39 or more, health 24 or more
      North, South / Hill: incomplete; registry 39 or more, health 24 or more
         health area Hill has no return for 2024-02 to 2024-06
         registry district North has no return for 2024-03
         registry district South has no return for 2024-04 to 2024-06

      """
  })
}

test "a bad span exits with 2, before any file is read" with scenarios {
  with_example(() => {
    start = "{each("span", "places")} {each("in", "out")}"
    refusal = "which isn't a date like 2024-03-31 or a month like 2024-03"
    for (operands, message) in [
      ("2024-03 2024-02", "FROM is after TO"),
      ("2024-03-02 2024-03-01", "FROM is after TO"),
      ("2024 2024-12", "FROM is \"2024\", {refusal}"),
      ("2024-01 2024-02-30", "TO is \"2024-02-30\", {refusal}"),
      ("2024-01 2024-13", "TO is \"2024-13\", {refusal}"),
    ] {
      expect run_command("{start} {operands}")
        == CommandResult { exit_code: 2, stderr: "birth-totals: {message}\n" }
    }

    expect run_command("{start} 2024-01").exit_code == 2
  })
}

test "a month as FROM or TO may hold the other's date" with scenarios {
  with_example(() => {
    expect output_of("places in 2024-03-15 2024-03") == output_of("places in 2024-03-15 2024-03-31")
    expect output_of("places in 2024-03 2024-03-01") == output_of("places in 2024-03-01 2024-03-01")
  })
}

// West is both a district and another place's health area, and Old West ended in 2023.
const five_districts = Sheets {
  registry_areas: Sheet {
    name: "registry-areas.csv",
    text: """
      district,village,from,to
      North,Ash,,
      North,Elm,,
      North East,Yew,,
      East,Fir,,
      Old West,Oak,,2023-12
      West,Oak,2024-01,
      """,
  },
  registry_counts: Sheet {
    name: "registry-counts.csv",
    text: """
      district,month,births
      North,2024-01,25
      North,2024-02,35
      North,2024-03,30
      North,2024-04,33
      North East,2024-01,30
      North East,2024-02,34
      North East,2024-03,36
      East,2024-01,14
      East,2024-02,14
      East,2024-03,14
      Old West,2023-12,15
      West,2024-01,10
      West,2024-02,22
      West,2024-03,18
      """,
  },
  health_areas: samples.sheet(
    "health-areas.csv",
    "area,village,from,to",
    "Hill,Ash,, Lake,Elm,, West,Yew,, Vale,Fir,, Mere,Oak,,",
  ),
  health_counts: samples.sheet(
    "health-counts.csv",
    "area,from,to,births",
    "Hill,2024-01,2024-03,60 Lake,2024-01,2024-02,40 Lake,2024-03,2024-04,30"
      + " West,2024-01,2024-03,130 Vale,2024-01,2024-01,24 Vale,2024-02,2024-02,26"
      + " Mere,2023-12,2023-12,16 Mere,2024-01,2024-01,14 Mere,2024-02,2024-02,13"
      + " Mere,2024-03,2024-03,13",
  ),
}

test "a district's line follows the whole country's sums, and keeps its rank" with scenarios {
  with_files(five_districts, () => {
    sums = "2024-01 to 2024-03: registry 282, health 320 or more"
    expect output_of("span in 2024-01 2024-03 --district North") == """
      {sums}
      2. North / Hill, Lake: at least 10 short (10.0%); registry 90, health 100 to 130

      """
    expect output_of("span in 2024-01 2024-03 --district East") == """
      {sums}
      East / Vale: incomplete, at least 8 short (16.0%); registry 42, health 50 or more
         health area Vale has no return for 2024-03

      """
    expect output_of("span in 2024-01 2024-03 --district West") == """
      {sums}
      West / Mere: surplus; registry 50, health 40

      """
  })
}

test "a district's row follows the heading, and is spelled as in the files" with scenarios {
  with_files(five_districts, () => {
    expect output_of("places in 2024-01 2024-03 --district ' north east '") == """
      {place_headings}
      1,shortfall,North East,West,100,100,130,130,30,23.1,

      """
    expect output_of("places in 2024-01 2024-03 --district EAST") == """
      {place_headings}
      ,incomplete,East,Vale,42,42,50,,8,16.0,health area Vale has no return for 2024-03

      """
  })
}

test "a district that shares a health area isn't short of its neighbor's births" with scenarios {
  files = sample(
    "North,Ash,, South,Elm,,",
    "Hill,Ash,, Hill,Elm,,",
    "North,2024-01,50 South,2024-01,50",
    "Hill,2024-01,2024-01,100",
  )

  with_files(files, () => {
    district = each("North", "South")
    operands = "in 2024-01 2024-01 --district {district}"
    expect output_of("span {operands}") == """
      2024-01: registry 100, health 100
      North, South / Hill: equal; registry 100, health 100
         {district} shares these figures with 1 other district.

      """
    expect output_of("places {operands}") == """
      {place_headings}
      ,equal,North | South,Hill,100,100,100,100,,,

      """
  })
}

test "a district that shares its place is named, as the files spell it, before any reasons"
    with scenarios {
  names = ["A", "B", "C", "D", "E", "Zed"]
  files = sample(
    names.map(name => "{name},{name},,").join(" "),
    names.map(name => "Hill,{name},,").join(" "),
    names.map(name => "{name},2024-01,10 {name},2024-02,10").join(" "),
    "Hill,2024-01,2024-01,150",
  )

  with_files(files, () => {
    expect output_of("span in 2024-01 2024-02 --district zed") == """
      2024-01 to 2024-02: registry 120, health 150 or more
      A, B, C, D and 2 more / Hill: incomplete, at least 30 short (20.0%); registry 120, health 150 or more
         Zed shares these figures with 5 other districts.
         health area Hill has no return for 2024-02

      """
  })
}

test "a name that's no district's during the span exits with 2" with scenarios {
  with_files(five_districts, () => {
    command = each("span", "places")
    for (name, shown) in [
      ("Hill", "Hill"),
      ("Old West", "Old West"),
      ("Nort", "Nort"),
      ("", ""),
      ("No\trth\u{1b}[2J", `No\x09rth\x1b[2J`),
    ] {
      expect run_command("{command} in 2024-01 2024-03 --district '{name}'") == CommandResult {
        exit_code: 2,
        stderr: "birth-totals: no registry district called \"{shown}\" has a village or a return for 2024-01 to 2024-03\n",
      }
    }
  })
}

test "the files are checked whole before a district is looked for" with scenarios {
  with_files(five_districts, () => {
    counts = five_districts.registry_counts.text
    write_file("in/registry-counts.csv", counts.replace("East,2024-02,14", "East,2024-02,many"))
    command = "{each("span", "places")} in 2024-01 2024-03 --district {each("North", "Nowhere")}"
    expect run_command(command) == CommandResult {
      exit_code: 1,
      stderr: "birth-totals: registry-counts.csv:10: births is \"many\", which isn't a count. Leave it blank for a missing return\n",
    }
  })
}

test "the other commands don't take a district" with scenarios {
  with_files(five_districts, () => {
    command = each("report in", "show in 1", "blocks in", "returns in")
    outcome = run_command("{command} --district North")
    expect outcome.exit_code == 2 and outcome.stdout == ""
    expect outcome.stderr.contains("unknown option --district")
  })
}

// Unicode's control characters, its line and paragraph separators, and its direction marks.
const control_ranges: List<(u32, u32)> = [
  (0, 0x1f),
  (0x7f, 0x9f),
  (0x61c, 0x61c),
  (0x200e, 0x200f),
  (0x2028, 0x202e),
  (0x2066, 0x2069),
]

fn is_control(c: Char) -> Bool { control_ranges.any(((low, high)) => low <= Int(c) <= high) }

// The same file, with a mark inside the name of every area and village.
fn marked(sheet: Sheet, mark: Char) -> Sheet {
  var grid = Grid(sheet)
  for edit row in grid.rows {
    for edit cell in row {
      if cell.get(0) is some('A' | 'V') { cell = "\"{cell[..1]}{mark}{cell[1..]}\"" }
    }
  }

  grid.sheet()
}

// What each command prints for a world with marked names, and last, a refusal that names an area.
fn marked_outputs(world: World, mark: Char) -> List<Text> {
  var outputs = List<Text>()
  with_files(with_each_changed(world.sheets, sheet => marked(sheet, mark)), () => {
    for command in [
      "blocks in",
      "returns in",
      "report in",
      "show in 1",
      "span in 2024-02 2024-03",
      "places in 2024-02 2024-03",
    ] {
      outputs.push(output_of(command))
    }

    twice = Sheet { name: "", text: "area,month,births\nA0,2024-01,1\nA0,2024-01,1" }
    write_file("in/health-counts.csv", marked(twice, mark).text)
    outputs.push(run_command("report in").stderr)
  })

  outputs
}

test "no command prints a name's control character, or breaks a line at one" (seed: u64, pick: u8)
    with scenarios {
  set_time_limit(120s)
  world = World(seed, :days)
  (low, high) = control_ranges[each(0..control_ranges.size)]
  mark = Char.of(low + u32(pick) % (high - low + 1)) else panic("the ranges hold characters")
  printed = marked_outputs(world, mark)
  replaced = marked_outputs(world, '\u{fffd}')
  for at, text in printed {
    expect text.char_list().filter(c => is_control(c))
      == List.filled(replaced[at].lines().size, Char('\n'))
  }

  expect printed[0] == replaced[0]
}
