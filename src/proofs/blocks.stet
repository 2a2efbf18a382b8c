// The terms and lemmas by which `build` is proved. `all` is every return, and `block_of` has the
// block of each.
part of blocks

// Whether these are just the returns that are labeled `b`.
spec fn is_group(group: [Return], b: Int, all: [Return], block_of: [Size]) -> Bool {
  all.size <= block_of.size
    and (every at, filed in all {
      if block_of[at] == b { group.has(filed) }
    })
    and every filed in group {
      any at in 0..all.size { block_of[at] == b and all[at] == filed }
    }
}

spec fn same_returns(blocks: [Block], before: [Block]) -> Bool {
  blocks.size == before.size and every b, block in blocks { block.returns == before[b].returns }
}

spec fn has_gap(blocks: [Block], b: Int) -> Bool {
  0 <= b < blocks.size and blocks[b].gaps.size > 0
}

// Whether returns that overlap have the same label.
spec fn keeps_together(labels: [Size], all: [Return], patches: [Patch]) -> Bool {
  labels.size == all.size and every patch in patches {
    every a in 0..all.size {
      every b in 0..all.size {
        if overlap(all[a], all[b], patch) { labels[a] == labels[b] }
      }
    }
  }
}

// Whether any labels that keep overlapping returns together also keep these groups together.
spec fn is_finest(block_of: [Size], all: [Return], patches: [Patch]) -> Bool {
  block_of.size == all.size and every labels: List<Size> {
    if keeps_together(labels, all, patches) {
      every a in 0..all.size {
        every b in 0..all.size {
          if block_of[a] == block_of[b] { labels[a] == labels[b] }
        }
      }
    }
  }
}

// The same, for sets that are still being joined.
spec fn joins_no_more(sets: graph.UnionFind, all: [Return], patches: [Patch]) -> Bool {
  every labels: List<Size> {
    if keeps_together(labels, all, patches) {
      every a in 0..all.size {
        every b in 0..all.size {
          if are_joined(sets, a, b) { labels[a] == labels[b] }
        }
      }
    }
  }
}

// Whether no source has two returns that count the patch on one day.
spec fn is_counted_once(all: [Return], patch: Patch) -> Bool {
  every one in all {
    every other in all {
      if one.area.side == other.area.side and overlap(one, other, patch) { one == other }
    }
  }
}

spec fn are_joined(sets: graph.UnionFind, a: Int, b: Int) -> Bool {
  sets.smallest_in_set(a) == sets.smallest_in_set(b)
}

spec fn keeps_joins(sets: graph.UnionFind, before: graph.UnionFind) -> Bool {
  every a: Size {
    every b: Size {
      if are_joined(before, a, b) { are_joined(sets, a, b) }
    }
  }
}

spec fn joins_all(sets: graph.UnionFind, all: [Return], patch: Patch) -> Bool {
  every a in 0..all.size {
    every b in 0..all.size {
      if overlap(all[a], all[b], patch) { are_joined(sets, a, b) }
    }
  }
}

// Whether the return counts the patch on a day when the other source doesn't.
spec fn counts_alone(filed: Return, all: [Return], patch: Patch) -> Bool {
  any day: Day {
    counts_patch(filed, patch, day)
      and has_count(all, :registry, patch, day) != has_count(all, :health, patch, day)
  }
}

// The cell's return, if only one source has one.
spec fn lone_return(cell: Cell) -> Size? {
  match (cell.registry, cell.health) {
    (:counted(_), :counted(_)) => none
    (:counted(filed), _) | (_, :counted(filed)) => filed
    else => none
  }
}

spec fn is_lone_cell(cell: Cell, b: Int, block_of: [Size]) -> Bool {
  lone_return(cell) is some(at) and at < block_of.size and block_of[at] == b
}

spec fn has_lone_count(b: Int, block_of: [Size], all: [Return], patch: Patch) -> Bool {
  block_of.size == all.size
    and any at, filed in all { block_of[at] == b and counts_alone(filed, all, patch) }
}

spec fn are_cells_of(cells: [Cell], all: [Return], patch: Patch) -> Bool {
  (every cell in cells { cell.is_right(all, patch) })
    and every filed in all { coverage.has_cells(cells, filed.period) }
}

proof fn cells_show(cells: [Cell], all: [Return], patch: Patch) {
  require are_cells_of(cells, all, patch)
  claim every filed in all {
    every day: Day {
      if counts_patch(filed, patch, day) {
        any cell in cells { shows(cell, all, patch, day) }
      }
    }
  }

  prove every cell in cells {
    every day: Day {
      if cell.period.includes(day) { shows(cell, all, patch, day) }
    }
  } by {
    cell_shows(cell, all, patch, day)
  }
}

proof fn shared_counts_have_cells(cells: [Cell], all: [Return], patch: Patch) {
  require are_cells_of(cells, all, patch)
  claim is_counted_once(all, patch)
  claim every a in 0..all.size {
    every b in 0..all.size {
      if a != b and overlap(all[a], all[b], patch) {
        any cell in cells {
          (names(cell.registry, a) and names(cell.health, b))
            or (names(cell.registry, b) and names(cell.health, a))
        }
      }
    }
  }
}

proof fn lone_counts_have_cells(cells: [Cell], block_of: [Size], all: [Return], patch: Patch) {
  require are_cells_of(cells, all, patch) and block_of.size == all.size
  claim every b: Int {
    has_lone_count(b, block_of, all, patch) == any cell in cells { is_lone_cell(cell, b, block_of) }
  }

  cells_show(cells, all, patch)
}

// What a cell says about one of its days, in the terms of the claims.
spec fn shows(cell: Cell, all: [Return], patch: Patch, day: Int) -> Bool {
  has_count(all, :registry, patch, day) == (cell.registry is :counted(_))
    and has_count(all, :health, patch, day) == (cell.health is :counted(_))
    and every at, filed in all {
      counts_patch(filed, patch, day) == (names(cell.registry, at) or names(cell.health, at))
        and (if names(cell.registry, at) { filed.area.side is :registry })
        and (if names(cell.health, at) { filed.area.side is :health })
    }
}

spec fn names(cover: coverage.Cover, at: Int) -> Bool { cover is :counted(named) and named == at }

proof fn cell_shows(cell: Cell, all: [Return], patch: Patch, day: Day) {
  require cell.is_right(all, patch) and cell.period.includes(day)
  claim shows(cell, all, patch, day)

  prove if cell.registry is :counted(a) {
    all[a].area.side is :registry and counts_patch(all[a], patch, day)
  }

  prove if cell.health is :counted(b) {
    all[b].area.side is :health and counts_patch(all[b], patch, day)
  }
}

proof fn balanced_block(
  group: [Return],
  b: Int,
  all: [Return],
  block_of: [Size],
  patches: [Patch],
) {
  require is_group(group, b, all, block_of) and keeps_together(block_of, all, patches)
  claim is_balanced(group, patches)
    == every patch in patches { not has_lone_count(b, block_of, all, patch) }

  // Wherever the block counts a village, any other return that counts it then is in the block too.
  prove every patch in patches {
    every day: Day {
      every at, filed in all {
        if block_of[at] == b and counts_patch(filed, patch, day) {
          has_count(group, :registry, patch, day) == has_count(all, :registry, patch, day)
            and has_count(group, :health, patch, day) == has_count(all, :health, patch, day)
        }
      }
    }
  }
}

proof fn smallest_block(
  whole: [Return],
  b: Int,
  all: [Return],
  block_of: [Size],
  patches: [Patch],
) {
  require is_group(whole, b, all, block_of) and keeps_together(block_of, all, patches)
  require is_finest(block_of, all, patches) and all.size <= 1 << 48
  require every patch in patches { is_counted_once(all, patch) }
  claim is_closed(whole, all, patches) and is_indivisible(whole, patches)
  claim every group: List<Return> {
    if is_proper_part(group, whole) { not is_balanced(group, patches) }
  }

  prove every group: List<Return> {
    if is_proper_part(group, whole) {
      not is_closed(group, whole, patches) and not is_balanced(group, patches)
    }
  } by {
    no_closed_part(group, whole, b, all, block_of, patches)
    balanced_part_is_closed(group, whole, all, patches)
  }
}

// A closed part could be given a label of its own, which would be finer than the finest.
proof fn no_closed_part(
  group: [Return],
  whole: [Return],
  b: Int,
  all: [Return],
  block_of: [Size],
  patches: [Patch],
) {
  require is_group(whole, b, all, block_of) and keeps_together(block_of, all, patches)
  require is_finest(block_of, all, patches) and all.size <= 1 << 48
  require is_proper_part(group, whole)
  claim not is_closed(group, whole, patches)

  labels = range_list(0, all.size)
    .map(at => if block_of[at] == b and group.has(all[at]) { Size(1) } else { Size(0) })
  prove every at in 0..all.size {
    (labels[at] == 1) == (block_of[at] == b and group.has(all[at])) and 0 <= labels[at] <= 1
  }

  prove whole.has(group[0])
}

// A balanced part needs the other source's return for each village and day, and there's only one.
proof fn balanced_part_is_closed(
  group: [Return],
  whole: [Return],
  all: [Return],
  patches: [Patch],
) {
  require is_proper_part(group, whole) and every filed in whole { all.has(filed) }
  require every patch in patches { is_counted_once(all, patch) }
  claim if is_balanced(group, patches) { is_closed(group, whole, patches) }
}
