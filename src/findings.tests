import ./inputs
import ./samples { sample }

// Six months: short by 1, by 5 and by 1, then one with a blank, one equal and one over by 3.
fn half_year() -> List<Block> {
  registry = "N,2024-01,9 N,2024-02,5 N,2024-03,9 N,2024-04, N,2024-05,10 N,2024-06,13"
  health = List.filled_by(6, i => "H,2024-0{i + 1},2024-0{i + 1},10").join(" ")
  blocks.build(inputs.read(sample("N,Ash,,", "H,Ash,,", registry, health)))
}

test "shortfalls are ranked by size and then by date, without the incomplete block" {
  expect rank(half_year()).map(ranked => (ranked.block, ranked.births)) == [(1, 5), (0, 1), (2, 1)]
}

test "the summary counts each block under its verdict" {
  expect summarize(half_year()) == Summary {
    shortfall: Tally { blocks: 3, registry: 23, health: 30 },
    surplus: Tally { blocks: 1, registry: 13, health: 10 },
    equal: Tally { blocks: 1, registry: 10, health: 10 },
    incomplete: Tally { blocks: 1, registry: 0, health: 10 },
  }
}
