// `span` and `places` for the whole country, from the command line to what they print.
import csv
import server/scenarios { CommandResult, run_command }
import ../main { output_of, with_example, with_files }
import ../model/page_model
import ../model/place_model { ModelSpan }
import ../model/worlds { Scale, World }
import ../samples { sample }

pub const place_headings = "rank,status,registry_districts,health_areas,registry_low,registry_high,health_low,health_high,least_shortfall,least_percent,missing"

// The rows after the heading, with each place's reasons in order of their words.
pub fn place_rows_in(printed: Str) -> List<List<Text>> {
  var rows = csv.rows(printed, ',')
  _ = rows.remove(0)
  for edit row in rows {
    row[10] = row[10].split_text(" | ").map(each => copy each).sorted().join(" | ")
  }

  rows
}

test "places prints the model's rows" (seed: u64, uses_months: Bool) with scenarios {
  scale = each(Scale.all)
  (world, span) = (World(seed, scale), ModelSpan(seed, scale))
  with_files(world.sheets, () => {
    printed = output_of("places in {span.operands(uses_months)}")
    expect place_rows_in(printed) == place_model.place_rows(world, span)
  })
}

test "span prints the model's page" (seed: u64, uses_months: Bool) with scenarios {
  scale = each(Scale.all)
  (world, span) = (World(seed, scale), ModelSpan(seed, scale))
  with_files(world.sheets, () => {
    printed = output_of("span in {span.operands(uses_months)}")
    expect printed == page_model.span(world, span, printed)
  })
}

test "a move joins two places only if the span has days on both sides of it" with scenarios {
  files = sample(
    "North,Ash,, North,Elm,,2024-01 South,Elm,2024-02, South,Fir,,",
    "Hill,Ash,, Hill,Elm,,2024-01 Vale,Elm,2024-02, Vale,Fir,,",
    "North,2024-01,20 North,2024-02,10 North,2024-03,11 South,2024-01,10 South,2024-02,18 South,2024-03,17",
    "Hill,2024-01,2024-01,23 Hill,2024-02,2024-03,19 Vale,2024-01,2024-01,10 Vale,2024-02,2024-03,40",
  )

  with_files(files, () => {
    expect output_of("places in 2024-01 2024-03") == """
      {place_headings}
      1,shortfall,North | South,Hill | Vale,86,86,92,92,6,6.5,

      """
    expect output_of("places in 2024-02 2024-03") == """
      {place_headings}
      1,shortfall,South,Vale,35,35,40,40,5,12.5,
      ,surplus,North,Hill,21,21,19,19,,,

      """
  })
}

test "each kind of gap takes away the high ends that it should" with scenarios {
  files = sample(
    "Central,Ash,, East,Elm,, North,Fir,, South,Oak,, West,Yew,,",
    "Hill,Ash,, Lake,Elm,, Mere,Fir,, Mere,Ivy,2024-03, Vale,Oak,,2024-02 Dale,Yew,,",
    "Central,2024-02,5 East,2024-02,6 East,2024-03,6 North,2024-02,7 North,2024-03,7"
      + " South,2024-02,8 South,2024-03,8 West,2024-01, West,2024-02,9 West,2024-03,9",
    "Hill,2024-02,2024-03,30 Lake,2024-02,2024-02,16 Lake,2024-03,2024-05, Mere,2024-02,2024-03,25"
      + " Vale,2024-02,2024-02,20 Dale,2024-02,2024-03,19 Ghost,2024-02,2024-02,4",
  )

  with_files(files, () => {
    expect output_of("places in 2024-02 2024-03") == """
      {place_headings}
      1,shortfall,West,Dale,18,18,19,19,1,5.3,
      ,incomplete,Central,Hill,5,,30,30,,,registry district Central has no return for 2024-03
      ,incomplete,East,Lake,12,12,16,,4,25.0,health area Lake has a blank return for 2024-03
      ,incomplete,North,Mere,14,,25,25,,,no registry district lists Ivy for 2024-03
      ,incomplete,South,Vale,16,16,20,,4,20.0,no health area lists Oak for 2024-03
      ,incomplete,,Ghost,0,,4,,,,health area Ghost has a return but no villages for 2024-02

      """
  })
}

test "a span lists the ranked places, and then the others with their reasons" with scenarios {
  files = sample(
    "North,Ash,, North,Elm,, East,Fir,, West,Oak,,",
    "Hill,Ash,, Lake,Elm,, Vale,Fir,, Mere,Oak,,",
    "North,2024-01,25 North,2024-02,35 North,2024-03,30 North,2024-04,33 East,2024-01,14"
      + " East,2024-02,14 East,2024-03,14 West,2024-01,10 West,2024-02,22 West,2024-03,18",
    "Hill,2024-01,2024-03,60 Lake,2024-01,2024-02,40 Lake,2024-03,2024-04,30"
      + " Vale,2024-01,2024-01,24 Vale,2024-02,2024-02,26 Mere,2024-01,2024-01,14"
      + " Mere,2024-02,2024-02,13 Mere,2024-03,2024-03,13",
  )

  with_files(files, () => {
    expect output_of("span in 2024-01 2024-03") == """
      2024-01 to 2024-03: registry 182, health 190 or more
      1. North / Hill, Lake: at least 10 short (10.0%); registry 90, health 100 to 130
      East / Vale: incomplete, at least 8 short (16.0%); registry 42, health 50 or more
         health area Vale has no return for 2024-03
      West / Mere: surplus; registry 50, health 40

      """
  })
}

test "periods from the 26th to the 25th give a range, and equal shortfalls go by name"
    with scenarios {
  files = sample(
    "South,Ash,, North,Elm,, West,Fir,, Central,Oak,, East,Yew,,",
    "Hill,Ash,, Lake,Elm,, Vale,Fir,, Mere,Oak,, Dale,Yew,,",
    "South,2024-01,500 South,2024-02,500 North,2024-01,5 North,2024-02,6 West,2024-01,4"
      + " West,2024-02,5 Central,2024-01,10 Central,2024-02,10 East,2024-01,7 East,2024-02,13",
    "Hill,2023-12-26,2024-01-25,1100 Hill,2024-01-26,2024-02-25,1200"
      + " Hill,2024-02-26,2024-03-25,1150 Lake,2024-01,2024-02,16 Vale,2024-01,2024-02,14"
      + " Mere,2023-12-26,2024-01-25,18 Mere,2024-01-26,2024-02-25,20"
      + " Mere,2024-02-26,2024-03-25,19 Dale,2024-01,2024-01,10 Dale,2024-02,2024-02,10",
  )

  with_files(files, () => {
    expect output_of("span in 2024-01 2024-02") == """
      2024-01 to 2024-02: registry 1,060, health 1,270 to 3,557
      1. South / Hill: at least 200 short (16.7%); registry 1,000, health 1,200 to 3,450
      2. North / Lake: at least 5 short (31.3%); registry 11, health 16
      3. West / Vale: at least 5 short (35.7%); registry 9, health 14
      Central / Mere: unclear; registry 20, health 20 to 57
      East / Dale: equal; registry 20, health 20

      """
  })
}

test "a span may cut through a month, and doubt plays no part in it" with scenarios {
  files = sample(
    "North,Ash,,",
    "Mill,Ash,,2024-02 Hill,Ash,2024-03,",
    "North,2024-01,10 North,2024-02,10 North,2024-03,10 North,2024-04,12",
    "Hill,2024-01,2024-03,30 Hill,2024-04,2024-04,11",
  )

  with_files(files, () => {
    expect output_of("span in 2024-03 2024-04-15") == """
      2024-03-01 to 2024-04-15: registry 10 to 22, health 0 to 41
      North / Hill: unclear; registry 10 to 22, health 0 to 41

      """
  })
}

test "a span may reach beyond the returns" with scenarios {
  files = sample(
    "North,Ash,,2024-03 South,Ash,2024-04,",
    "Hill,Ash,,",
    "North,2024-01,20 North,2024-02,19",
    "Hill,2024-01,2024-01,24",
  )

  with_files(files, () => {
    expect output_of("span in 2024-01 2024-06") == """
      2024-01 to 2024-06: registry 39 or more, health 24 or more
      North, South / Hill: incomplete; registry 39 or more, health 24 or more
         health area Hill has no return for 2024-02 to 2024-06
         registry district North has no return for 2024-03
         registry district South has no return for 2024-04 to 2024-06

      """
  })
}

test "a bad span exits with 2, before any file is read" with scenarios {
  with_example(() => {
    start = "{each("span", "places")} {each("in", "out")}"
    refusal = "which isn't a date like 2024-03-31 or a month like 2024-03"
    for (operands, message) in [
      ("2024-03 2024-02", "FROM is after TO"),
      ("2024-03-02 2024-03-01", "FROM is after TO"),
      ("2024 2024-12", "FROM is \"2024\", {refusal}"),
      ("2024-01 2024-02-30", "TO is \"2024-02-30\", {refusal}"),
      ("2024-01 2024-13", "TO is \"2024-13\", {refusal}"),
    ] {
      expect run_command("{start} {operands}")
        == CommandResult { exit_code: 2, stderr: "birth-totals: {message}\n" }
    }

    expect run_command("{start} 2024-01").exit_code == 2
  })
}

test "a month as FROM or TO may hold the other's date" with scenarios {
  with_example(() => {
    expect output_of("places in 2024-03-15 2024-03") == output_of("places in 2024-03-15 2024-03-31")
    expect output_of("places in 2024-03 2024-03-01") == output_of("places in 2024-03-01 2024-03-01")
  })
}
