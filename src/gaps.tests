import ./blocks
import ./inputs { Sheets }
import ./samples { sample, sheet }

// Each block's verdict, or for an incomplete one, what's missing.
pub fn verdicts(files: Sheets) -> List<Text> {
  given = inputs.read(files)
  blocks.build(given).map(block => {
    match block.verdict() {
      :shortfall(births) => "-{births}"
      :surplus(births) => "+{births}"
      :equal => "0"
      :incomplete => block.missing().map(gap => gap.words(given.patches)).join("; ")
    }
  })
}

test "a complete block is short, over or equal, and a zero is a real count" {
  registry = "N,2024-01,0 N,2024-02,7 N,2024-03,5"
  health = "H,2024-01,2024-01,5 H,2024-02,2024-02,5 H,2024-03,2024-03,5"
  expect verdicts(sample("N,Ash,,", "H,Ash,,", registry, health)) == ["-5", "+2", "0"]
}

test "a blank or absent return makes its block incomplete" {
  quarter = "H,2024-01,2024-03,90"
  expect verdicts(sample("N,Ash,,", "H,Ash,,", "N,2024-01,1 N,2024-02, N,2024-03,1", quarter))
    == ["registry district N has a blank return for 2024-02"]
  expect verdicts(sample("N,Ash,, N,Elm,,", "H,Ash,, H,Elm,,", "N,2024-03,1", quarter))
    == ["registry district N has no return for 2024-01 to 2024-02"]
}

test "one uncounted day is enough" {
  expect verdicts(sample("N,Ash,,", "H,Ash,,", "N,2024-02,1", "H,2024-02-01,2024-02-28,9"))
    == ["health area H has no return for 2024-02-29"]
}

test "a village that only one source lists makes its block incomplete" {
  expect verdicts(
    sample("N,Ash,,", "H,Ash,, H,Elm,, H,Oak,,", "N,2024-01,1", "H,2024-01,2024-01,9")
  ) == ["no registry district lists Elm, Oak for 2024-01"]
}

test "a registry column called area doesn't hide a district's missing return" {
  files = Sheets {
    ..sample("", "H,Ash,, J,Elm,,", "", "H,2024-01,2024-01,10 J,2024-01,2024-01,50"),
    registry_areas: sheet("a.csv", "district,area,village,from,to", "N,Coast,Ash,, S,Coast,Elm,,"),
    registry_counts: sheet("c.csv", "district,area,month,births", "N,Coast,2024-01,10"),
  }

  expect verdicts(files) == ["0", "registry district S has no return for 2024-01"]
}
