import ../inputs { Sheets }
import ../model/page_model
import ../model/worlds { Scale, World }
import ../samples { sample }
import ./show_page

fn report_of(files: Sheets) -> Text {
  given = inputs.read(files)
  render(given, blocks.build(given))
}

test "with no returns, there's just a summary of zeros" {
  expect report_of(sample("N,Ash,,", "H,Ash,,"))
    .ends_with("Total            0         0       0\n\nNo complete block has a shortfall.\n")
}

test "the largest count is reported exactly" {
  files = sample("N,Ash,,", "H,Ash,,", "N,2024-01,0", "H,2024-01,2024-01,9223372036854775807")
  expect report_of(files).contains("is 9,223,372,036,854,775,807 births short (100.0%)")
}

test "a long list of areas is cut short" {
  names = ["A", "B", "C", "D", "E", "F"]
  districts = names.map(name => "{name},{name},,").join(" ")
  areas = names.map(name => "H,{name},,").join(" ")
  registry = names.map(name => "{name},2024-01,1").join(" ")
  expect report_of(sample(districts, areas, registry, "H,2024-01,2024-01,7"))
    .contains("   2024-01; registry: A, B, C, D and 2 more; health: H\n")
}

test "returns that both sources lack are listed" {
  expect report_of(sample("N,Ash,, S,Elm,,", "H,Ash,,", "N,2024-01,1", "H,2024-01,2024-01,1"))
    .contains("no return either\n   registry district S has no return for 2024-01\n")
}

test "a name can't send the terminal a command" {
  expect not report_of(sample("", "", "N\u{1b}[2J,2024-01,1")).contains("\u{1b}")
}

test "nor can it in a shortfall's lines, or in a block's details" {
  listed = "N\u{1b}[2J,Ash\u{1b}[2J,,"
  registry = "N\u{1b}[2J,2024-01,1 N\u{1b}[2J,2024-02,3"
  given = inputs.read(
    sample(listed, "H,Ash\u{1b}[2J,,", registry, "H,2024-01,2024-01,2 H,2024-02,2024-02,2")
  )
  all = blocks.build(given)
  expect render(given, all).contains("it comes next in Ash")
  expect not (render(given, all) + show_page.render(given, all, 0)).contains("\u{1b}")
}

test "a surplus that two shortfalls could claim says so" {
  files = sample(
    "N,Ash,, S,Elm,,",
    "H,Ash,, J,Elm,,2024-01 H,Elm,2024-02,",
    "N,2024-01,1 S,2024-01,1 N,2024-02,4 S,2024-02,4",
    "H,2024-01,2024-01,3 J,2024-01,2024-01,3 H,2024-02,2024-02,5",
  )

  expect report_of(files).contains(
    "Block 3 has a surplus of 3, and it comes next in Elm. It's also next to 1 other shortfall.\n"
  )
}

test "a surplus that's both late and across a boundary has one line" {
  files = sample(
    "North,Ash,,2024-01 South,Ash,2024-02, South,Elm,,",
    "Hill,Ash,, Vale,Elm,,",
    "North,2024-01,5 South,2024-01,10 South,2024-02,25",
    "Hill,2024-01,2024-01,15 Hill,2024-02,2024-02,10 Vale,2024-01,2024-02,20",
  )

  expect report_of(files).contains("""
    1. Block 1 is 10 births short (66.7%): registry 5, health 15
       2024-01; registry: North; health: Hill
       Late registration, or across a boundary? Block 2 has a surplus of 5: it comes next in Ash, and Ash is in registry district South at another time.

    All blocks
    """)
}

// This goes by the harm, and not by the model's lines. The seeds are fixed, since the case is rare.
test "no report names a surplus twice under one shortfall" {
  scale = each(Scale.all)
  for seed in 0..200 {
    var named = Set<Text>()
    for printed in report_of(World(u64(seed), scale).sheets).lines() {
      if not printed.starts_with("   ") { named = Set() }
      for before in printed.split_text(" has a surplus of").reversed()[1..] {
        expect named.add(before.words().last() else panic("a surplus has a block"))
      }
    }
  }
}

// These seeds are fixed, so that the rarer lines are compared with the model in every run.
test "the random worlds' reports have every kind of line, as the model has it" {
  scale = each(Scale.all)
  var reports = List<Text>()
  for seed in 0..200 {
    world = World(u64(seed), scale)
    printed = report_of(world.sheets)
    expect printed == page_model.report(world, printed)
    reports.push(printed)
  }

  for words in [
    "Late registration?",
    "Across a boundary?",
    "Late registration, or across a boundary?",
    "it comes next in",
    " borders ",
    "at another time",
    "next to 1 other shortfall.",
    "next to 2 other shortfalls.",
    "has a blank return",
    "has no return for",
    "no registry district lists",
    "no health area lists",
    "but no villages",
    "may hold births of",
    "no return either",
    "No complete block",
  ] {
    expect reports.count(text => text.contains(words)) >= 5
  }
}
