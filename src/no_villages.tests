import ./gaps { verdicts }
import ./samples { sample }

test "a return with no villages is kept, in an incomplete block of its own" {
  expect verdicts(sample("N,Ash,,2023-12", "", "N,2024-01,1 Unknown,2024-01,2")) == [
    "registry district N has a return but no villages for 2024-01",
    "registry district Unknown has a return but no villages for 2024-01",
  ]
}

test "a return that begins before the tables do isn't a shortfall" {
  files = sample("N,Ash,2024-01,", "H,Ash,2024-01,", "N,2024-01,10", "H,2023-12-25,2024-01-31,13")
  expect verdicts(files)
    == ["health area H has a return but no villages for 2023-12-25 to 2023-12-31"]
}

test "a district that's replaced in the middle of a month needs both returns, and no more" {
  districts = "Old,Ash,,2024-01-15 New,Ash,2024-01-16,"
  month = "H,2024-01,2024-01,9"
  expect verdicts(sample(districts, "H,Ash,,", "Old,2024-01,4 New,2024-01,4", month)) == ["-1"]
  expect verdicts(sample(districts, "H,Ash,,", "Old,2024-01,4", month)) == [
    "registry district New has no return for 2024-01-16 to 2024-01-31; "
      + "registry district Old may hold births of New, whose return is missing for 2024-01-16 to 2024-01-31",
  ]
}
