import ./gaps { verdicts }
import ./samples { sample }

const renamed = "Mill,Ash,,2024-02 Hill,Ash,2024-03,"
const steady_quarter = "North,2024-01,10 North,2024-02,10 North,2024-03,10"

test "a renamed area's quarter isn't compared with the months since the rename" {
  expect verdicts(sample("North,Ash,,", renamed, steady_quarter, "Hill,2024-01,2024-03,30")) == [
    "health area Mill has no return for 2024-01",
    "health area Hill may hold births of Mill, whose return is missing for 2024-01 to 2024-02",
    "health area Mill has no return for 2024-02",
  ]
}

test "nor is the old name's quarter compared with the months before it" {
  expect verdicts(sample("North,Ash,,", renamed, steady_quarter, "Mill,2024-01,2024-03,30")) == [
    "health area Mill may hold births of Hill, whose return is missing for 2024-03",
    "health area Hill has no return for 2024-03",
  ]
}

test "an area that absorbs another is in doubt for the days that the other left blank" {
  files = sample(
    "North,Ash,, South,Elm,,",
    "{renamed} Hill,Elm,,",
    "{steady_quarter} South,2024-01,5 South,2024-02,5 South,2024-03,5",
    "Hill,2024-01,2024-03,35 Mill,2024-01,2024-01,10 Mill,2024-02,2024-02,",
  )

  expect verdicts(files) == [
    "0",
    "health area Hill may hold births of Mill, whose return is missing for 2024-02",
    "health area Mill has a blank return for 2024-02",
  ]
}

test "a registry district can be in doubt too" {
  districts = "North,Ash,,2024-01-15 South,Ash,2024-01-16,"
  halves = "Hill,2024-01-01,2024-01-15,9 Hill,2024-01-16,2024-01-31,11"
  expect verdicts(sample(districts, "Hill,Ash,,", "North,2024-01,20", halves)) == [
    "registry district North may hold births of South, whose return is missing for 2024-01-16 to 2024-01-31",
    "registry district South has no return for 2024-01-16 to 2024-01-31",
  ]
}

test "a move raises no doubt if the other area filed, even a 0" {
  health = "Hill,2024-01,2024-03,12 Mill,2024-01,2024-02,0"
  expect verdicts(sample("North,Ash,,", renamed, steady_quarter, health)) == ["+20", "-2"]
}

test "a move just before or just after a return's period raises no doubt" {
  expect verdicts(sample("North,Ash,,", renamed, steady_quarter, "Hill,2024-03,2024-03,13"))[2]
    == "-3"
  expect verdicts(sample("North,Ash,,", renamed, steady_quarter, "Mill,2024-01,2024-02,23"))[0]
    == "-3"
}

test "a doubt has one line for each unbroken run of days, however many villages moved" {
  areas = "Mill,Ash,,2024-01 Hill,Ash,2024-02, Hill,Elm,,2024-01 Mill,Elm,2024-02,2024-02"
    + " Hill,Elm,2024-03,2024-04 Mill,Elm,2024-05, Mill,Oak,,2024-01 Hill,Oak,2024-02,"
  expect verdicts(sample(areas, areas, "Hill,2024-01,1", "Hill,2024-01,2024-05,9"))[0]
      .split_text("; ")
      .filter(line => line.starts_with("health"))
      .join("; ")
    == "health area Hill may hold births of Mill, whose return is missing for 2024-01 to 2024-02; "
      + "health area Hill may hold births of Mill, whose return is missing for 2024-05"
}

const steady_south = "South,2024-01,10 South,2024-02,10 South,2024-03,10"

test "a quarter isn't compared if its table lists a village late, and the other's doesn't" {
  files = sample(
    "North,Ash,, South,Elm,,",
    "Hill,Ash,, Hill,Elm,2024-03,",
    "{steady_quarter} {steady_south}",
    "Hill,2024-01,2024-03,60",
  )

  expect verdicts(files) == [
    "no health area lists Elm for 2024-01 to 2024-02",
    "no health area lists Elm for 2024-01",
    "no health area lists Elm for 2024-02",
  ]
}

test "nor is a month if the registry's listing of a village ends early" {
  files = sample(
    "North,Ash,, North,Elm,,2024-01-15",
    "Hill,Ash,, Vale,Elm,,2024-01-25",
    "North,2024-01,30",
    "Hill,2024-01,2024-01,20 Vale,2024-01-01,2024-01-15,6 Vale,2024-01-16,2024-01-25,4",
  )

  expect verdicts(files)
    == List.filled<Text>(2, "no registry district lists Elm for 2024-01-16 to 2024-01-25")
}

test "days that neither table lists raise no doubt" {
  files = sample(
    "North,Ash,, South,Elm,2024-03,",
    "Hill,Ash,, Hill,Elm,2024-03,",
    "{steady_quarter} South,2024-03,10",
    "Hill,2024-01,2024-03,43",
  )

  expect verdicts(files) == ["-3"]
}

test "the unlisted days in doubt are joined with those that the block already gives" {
  files = sample(
    "North,Ash,, South,Elm,,2024-01 North,Elm,2024-02,",
    "Hill,Ash,, Hill,Elm,2024-03,",
    "{steady_quarter} South,2024-01,10",
    "Hill,2024-01,2024-03,60",
  )

  expect verdicts(files)[0] == "no health area lists Elm for 2024-01 to 2024-02"
}
