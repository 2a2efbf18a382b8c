// The terms and lemmas by which `build` is proved. `all` is every return, and `block_of` has the
// block of each.
part of blocks

// Whether these are just the returns that are labeled `b`.
spec fn is_group(group: [Return], b: Int, all: [Return], block_of: [Size]) -> Bool {
  all.size <= block_of.size
    and (every at, filed in all {
      if block_of[at] == b { group.has(filed) }
    })
    and every filed in group {
      any at in 0..all.size { block_of[at] == b and all[at] == filed }
    }
}

spec fn same_returns(blocks: [Block], before: [Block]) -> Bool {
  blocks.size == before.size and every b, block in blocks { block.returns == before[b].returns }
}

spec fn has_gap(blocks: [Block], b: Int) -> Bool {
  0 <= b < blocks.size and blocks[b].gaps.size > 0
}

spec fn keeps_gaps(blocks: [Block], before: [Block]) -> Bool {
  every b in 0..before.size {
    if has_gap(before, b) { has_gap(blocks, b) }
  }
}

// Whether two returns, one of each source, count the patch on the same day.
spec fn share(registry: Return, health: Return, patch: Patch) -> Bool {
  any day: Day {
    is_counted(registry, patch.registry, day) and is_counted(health, patch.health, day)
  }
}

spec fn keeps_together(labels: [Size], all: [Return], patches: [Patch]) -> Bool {
  labels.size == all.size and every patch in patches {
    every a in 0..all.size {
      every b in 0..all.size {
        if share(all[a], all[b], patch) { labels[a] == labels[b] }
      }
    }
  }
}

spec fn are_joined(sets: graph.UnionFind, a: Int, b: Int) -> Bool {
  sets.smallest_in_set(a) == sets.smallest_in_set(b)
}

spec fn keeps_joins(sets: graph.UnionFind, before: graph.UnionFind) -> Bool {
  every a: Size {
    every b: Size {
      if are_joined(before, a, b) { are_joined(sets, a, b) }
    }
  }
}

spec fn joins_all(sets: graph.UnionFind, all: [Return], patch: Patch) -> Bool {
  every a in 0..all.size {
    every b in 0..all.size {
      if share(all[a], all[b], patch) { are_joined(sets, a, b) }
    }
  }
}

// Whether the return counts the patch on a day when the other source doesn't.
spec fn counts_alone(filed: Return, all: [Return], patch: Patch) -> Bool {
  any day: Day {
    counts_patch(filed, patch, day)
      and has_count(all, :registry, patch, day) != has_count(all, :health, patch, day)
  }
}

spec fn lone_return(cell: Cell) -> Size? {
  match (cell.registry, cell.health) {
    (:counted(_), :counted(_)) => none
    (:counted(filed), _) | (_, :counted(filed)) => filed
    else => none
  }
}

spec fn marks_lone_counts(blocks: [Block], block_of: [Size], all: [Return], patch: Patch) -> Bool {
  block_of.size == all.size and every at, filed in all {
    if counts_alone(filed, all, patch) { has_gap(blocks, block_of[at]) }
  }
}

spec fn are_cells_of(cells: [Cell], all: [Return], patch: Patch) -> Bool {
  (every cell in cells { cell.is_right(all, patch) })
    and every filed in all { coverage.has_cells(cells, filed.period) }
}

proof fn shared_counts_have_cells(cells: [Cell], all: [Return], patch: Patch) {
  require are_cells_of(cells, all, patch)
  claim every a in 0..all.size {
    every b in 0..all.size {
      if share(all[a], all[b], patch) {
        any cell in cells {
          cell.registry is :counted(x) and x == a and cell.health is :counted(y) and y == b
        }
      }
    }
  }
}

proof fn lone_counts_have_cells(cells: [Cell], all: [Return], patch: Patch) {
  require are_cells_of(cells, all, patch)
  claim every at, filed in all {
    if counts_alone(filed, all, patch) {
      any cell in cells { lone_return(cell) is some(lone) and lone == at }
    }
  }

  prove every cell in cells {
    every day: Day {
      if cell.period.includes(day) { shows(cell, all, patch, day) }
    }
  } by {
    cell_shows(cell, all, patch, day)
  }
}

// What a cell says about one of its days, in the terms of the claims.
spec fn shows(cell: Cell, all: [Return], patch: Patch, day: Int) -> Bool {
  has_count(all, :registry, patch, day) == (cell.registry is :counted(_))
    and has_count(all, :health, patch, day) == (cell.health is :counted(_))
    and every at, filed in all {
      counts_patch(filed, patch, day) == (names(cell.registry, at) or names(cell.health, at))
    }
}

spec fn names(cover: coverage.Cover, at: Int) -> Bool { cover is :counted(named) and named == at }

proof fn cell_shows(cell: Cell, all: [Return], patch: Patch, day: Day) {
  require cell.is_right(all, patch) and cell.period.includes(day)
  claim shows(cell, all, patch, day)

  prove cell.registry.is_right(all, patch.registry, day)
    and cell.health.is_right(all, patch.health, day)
  prove if cell.registry is :counted(a) {
    all[a].area.side is :registry and counts_patch(all[a], patch, day)
  }

  prove if cell.health is :counted(b) {
    all[b].area.side is :health and counts_patch(all[b], patch, day)
  }
}

proof fn balanced_block(
  group: [Return],
  b: Int,
  all: [Return],
  block_of: [Size],
  patches: [Patch],
) {
  require is_group(group, b, all, block_of) and keeps_together(block_of, all, patches)
  require every patch in patches {
    every at, filed in all {
      if block_of[at] == b { not counts_alone(filed, all, patch) }
    }
  }

  claim is_balanced(group, patches)
}
