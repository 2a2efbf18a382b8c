// What the blocks show: their totals by verdict, and the shortfalls in order.
import ./blocks { Block }

// `block` is a position in the list of blocks.
pub data Shortfall { block: Size, births: Int }

// The largest shortfall comes first, and equal ones keep the blocks' order.
pub fn rank(all: [Block]) -> List<Shortfall> {
  // A block with a missing return is never ranked, and each shortfall is the exact difference.
  claim every ranked in result {
    ranked.block < all.size
      and is_short(all[ranked.block])
      and ranked.births == -all[ranked.block].excess()
  }

  claim every at in 0..all.size {
    if is_short(all[at]) { result.count(ranked => ranked.block == at) == 1 }
  }

  claim every i in 1..result.size { result[i - 1].births >= result[i].births }

  var shortfalls = List<Shortfall>()
  for at, block in all {
    if block.verdict() is :shortfall(births) { shortfalls.push(Shortfall { block: at, births }) }
  }

  shortfalls.sort_by(shortfall => -shortfall.births)
  shortfalls
}

pub spec fn is_short(block: Block) -> Bool { not block.lacks_a_return() and block.excess() < 0 }

pub data Tally { blocks: Int = 0, registry: Int = 0, health: Int = 0 }

fn Tally.add(edit self, block: Block) {
  @blocks += 1
  @registry += block.births(:registry)
  @health += block.births(:health)
}

pub data Summary {
  shortfall: Tally = Tally {},
  surplus: Tally = Tally {},
  equal: Tally = Tally {},
  incomplete: Tally = Tally {},
}

pub fn Summary.total(self) -> Tally {
  Tally {
    blocks: @shortfall.blocks + @surplus.blocks + @equal.blocks + @incomplete.blocks,
    registry: @shortfall.registry + @surplus.registry + @equal.registry + @incomplete.registry,
    health: @shortfall.health + @surplus.health + @equal.health + @incomplete.health,
  }
}

pub fn summarize(all: [Block]) -> Summary {
  claim result.total().blocks == all.size
  claim result.total().registry == all.sum(block => blocks.reported(block.returns, :registry))
  claim result.total().health == all.sum(block => blocks.reported(block.returns, :health))

  var summary = Summary {}
  for block in all {
    match block.verdict() {
      :shortfall(_) => summary.shortfall.add(block)
      :surplus(_) => summary.surplus.add(block)
      :equal => summary.equal.add(block)
      :incomplete => summary.incomplete.add(block)
    }
  }

  summary
}
