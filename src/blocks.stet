// Builds the smallest blocks of villages and days that divide no return.
//
// Two returns that count the same village on the same day can't be compared apart, so they have to
// be in one block. Nothing else joins returns, so no block could be smaller.
import graph
import ./counts { Return, Side }
import ./coverage { Cell, Cover, Coverage }
import ./doubts
import ./gaps { Cause, Gap }
import ./inputs { Inputs }
import ./no_villages
import ./patches { Patch }
import ./periods { Day, Period }
import ./terms {
  counts_patch, has_count, is_balanced, is_closed, is_complete, is_in_doubt, is_indivisible,
  is_proper_part, lacks_villages, overlap,
}

part proofs/blocks

// A patch, on a run of days when a block holds it. `patch` is a position in `Inputs.patches`.
pub data Part { patch: Size, period: Period }

// Since boundaries move, a block may hold a village for only some of its days.
pub data Block {
  returns: List<Return> = [],
  parts: List<Part> = [],
  // Where only one source has a row, or a row lacks villages or is in doubt. Blank totals are seen
  // in `returns`.
  gaps: List<Gap> = [],
}

// Each number is how many births the registry is below or above the health service.
pub type Verdict = shortfall(Int) | surplus(Int) | equal | incomplete

pub fn Block.births(self, side: Side) -> Int {
  claim result == reported(@returns, side)

  @returns.sum(filed => filed.births_for(side))
}

pub fn Block.verdict(self) -> Verdict {
  claim (result is :incomplete) == @lacks_a_return()
  claim match result {
    :shortfall(births) => births > 0 and @excess() == -births
    :surplus(births) => births > 0 and @excess() == births
    :equal => @excess() == 0
    :incomplete => true
  }

  if not @gaps.is_empty() or @returns.any(filed => filed.births is none) { return :incomplete }
  excess = @births(:registry) - @births(:health)
  if excess < 0 { :shortfall(-excess) } else if excess > 0 { :surplus(excess) } else { :equal }
}

pub spec fn Block.lacks_a_return(self) -> Bool {
  @gaps.size > 0 or any filed in @returns { filed.births is none }
}

pub spec fn Block.excess(self) -> Int {
  reported(@returns, :registry) - reported(@returns, :health)
}

// From the first day of any of the block's returns to the last.
pub fn Block.period(self) -> Period {
  var period = @returns[0].period
  for filed in @returns { period = period.joined(filed.period) }
  period
}

// A source's areas that have a row in this block, in order of name.
pub fn Block.area_names(self, side: Side) -> List<Text> {
  Set.of(@returns.filter(filed => filed.area.side == side).map(filed => filed.area.name))
    .keys()
    .sorted()
}

// All that keeps the block from being compared.
pub fn Block.missing(self) -> List<Gap> {
  blanks = @returns
    .filter(filed => filed.births is none)
    .map(filed => Gap { cause: :left_blank(filed.area), period: filed.period })
  gaps.merged(blanks + @gaps)
}

// The blocks are in order of their first days.
pub fn build(inputs: Inputs) -> List<Block> {
  // Each count is in exactly one block, whole, and the blocks hold nothing else.
  claim every filed: Return {
    result.sum(block => block.returns.count_of(filed)) == inputs.returns.count_of(filed)
  }

  // The blocks add up to each source's total.
  claim every side: Side {
    result.sum(block => reported(block.returns, side)) == reported(inputs.returns, side)
  }

  // A block is only compared if both sources count the same villages on the same days in it.
  claim every block in result {
    if not block.lacks_a_return() { is_balanced(block.returns, inputs.patches) }
  }

  // A block is marked incomplete if a return is missing, lacks villages or is in doubt, and
  // only then.
  claim every block in result {
    block.lacks_a_return() == not is_complete(block.returns, inputs.returns, inputs.patches)
  }

  // Two returns that count the same village on the same day are in the same block.
  claim every block in result { is_closed(block.returns, inputs.returns, inputs.patches) }

  // No block is empty, and wherever one was cut in two, both parts would count some village and
  // day.
  claim every block in result {
    block.returns.size > 0 and is_indivisible(block.returns, inputs.patches)
  }

  // No part of a block could be compared by itself.
  claim every block in result {
    every group: List<Return> {
      if is_proper_part(group, block.returns) { not is_balanced(group, inputs.patches) }
    }
  }

  coverage = Coverage.new(inputs.returns)
  (block_of, block_count) = label_returns(inputs, coverage)
  var blocks = gather(inputs.returns, block_of, block_count)
  add_cells(edit blocks, block_of, inputs.patches, coverage)
  add_gaps(edit blocks, block_of, no_villages.find(inputs))
  add_gaps(edit blocks, block_of, doubts.find(inputs, coverage))

  prove every b, block in blocks {
    has_gap(blocks, b)
      == (not is_balanced(block.returns, inputs.patches) or any filed in block.returns {
        lacks_villages(filed, inputs.patches) or is_in_doubt(filed, inputs.returns, inputs.patches)
      })
  } by {
    balanced_block(block.returns, b, inputs.returns, block_of, inputs.patches)
  }

  prove every b, block in blocks {
    is_closed(block.returns, inputs.returns, inputs.patches)
      and is_indivisible(block.returns, inputs.patches)
      and every group: List<Return> {
        if is_proper_part(group, block.returns) { not is_balanced(group, inputs.patches) }
      }
  } by {
    smallest_block(block.returns, b, inputs.returns, block_of, inputs.patches)
  }

  blocks
}

// All the births that a source reported in these returns.
pub spec fn reported(returns: [Return], side: Side) -> Int {
  returns.sum(filed => if filed.area.side == side { filed.births else 0 } else { 0 })
}

// Returns the block of each return, and the number of blocks.
fn label_returns(inputs: Inputs, coverage: Coverage) -> (List<Size>, Size) {
  proved require coverage.returns == inputs.returns
  claim result.0.size == inputs.returns.size
  claim keeps_together(result.0, inputs.returns, inputs.patches)
  claim is_finest(result.0, inputs.returns, inputs.patches)
  claim every b in 0..result.1 { result.0.has(b) }
  claim every patch in inputs.patches { is_counted_once(inputs.returns, patch) }

  var joined = graph.UnionFind.new()
  for at, patch in inputs.patches {
    invariant every k in 0..at { joins_all(joined, inputs.returns, inputs.patches[k]) }

    // The sets never grow larger than the overlaps force them to.
    invariant joins_no_more(joined, inputs.returns, inputs.patches)

    spec before = joined
    cells = coverage.cells(patch)
    for i, cell in cells {
      invariant keeps_joins(joined, before)
      invariant joins_no_more(joined, inputs.returns, inputs.patches)
      invariant every k in 0..i {
        if cells[k].registry is :counted(a) and cells[k].health is :counted(b) {
          are_joined(joined, a, b)
        }
      }

      if cell.registry is :counted(a) and cell.health is :counted(b) {
        // Only returns that overlap are ever joined.
        proof cell_shows(cell, inputs.returns, patch, cell.period.first)
        prove overlap(inputs.returns[a], inputs.returns[b], patch)
        _ = joined.union(a, b)
      }
    }

    proof shared_counts_have_cells(cells, inputs.returns, patch)
  }

  renumber(joined.labels(inputs.returns.size))
}

// Numbers the labels from 0, in the order in which they first appear, and counts them.
fn renumber(labels: [Size]) -> (List<Size>, Size) {
  claim result.0.size == labels.size and every b in 0..result.1 { result.0.has(b) }
  claim every a in 0..labels.size {
    every b in 0..labels.size { (result.0[a] == result.0[b]) == (labels[a] == labels[b]) }
  }

  var numbers = Map<Size, Size>(), renumbered = List<Size>()
  for at, label in labels {
    invariant renumbered.size == at and every b in 0..numbers.size { renumbered.has(b) }
    invariant every k in 0..at {
      numbers.get(labels[k]) == renumbered[k] and renumbered[k] < numbers.size
    }

    invariant every k, number in numbers {
      number < numbers.size and every other, same in numbers { same != number or other == k }
    }

    renumbered.push(numbers.get_or_insert(label, numbers.size))
  }

  (renumbered, numbers.size)
}

// Puts each return in its block.
fn gather(all: [Return], block_of: [Size], block_count: Size) -> List<Block> {
  proved require block_of.size == all.size
  claim every filed: Return {
    result.sum(block => block.returns.count_of(filed)) == all.count_of(filed)
  }

  claim every side: Side {
    result.sum(block => reported(block.returns, side)) == reported(all, side)
  }

  claim result.size == block_count
  claim every b, block in result {
    is_group(block.returns, b, all, block_of) and block.gaps.size == 0
  }

  var blocks = List.filled(block_count, Block {})
  for at, filed in all {
    invariant every b, block in blocks {
      is_group(block.returns, b, all[..at], block_of) and block.gaps.size == 0
    }

    blocks[block_of[at]].returns.push(filed)
  }

  blocks
}

// Gives each block its parts, and a gap wherever only one source counts one.
fn add_cells(edit blocks: List<Block>, block_of: [Size], patches: [Patch], coverage: Coverage) {
  proved require block_of.size == coverage.returns.size
  claim same_returns(blocks, old blocks)
  claim every b in 0..blocks.size {
    has_gap(blocks, b)
      == (has_gap(old blocks, b)
        or any patch in patches { has_lone_count(b, block_of, coverage.returns, patch) })
  }

  for at, patch in patches {
    invariant same_returns(blocks, old blocks)

    spec before = blocks
    cells = coverage.cells(patch)
    for i, cell in cells {
      invariant every b in 0..blocks.size {
        has_gap(blocks, b)
          == (has_gap(before, b) or any k in 0..i { is_lone_cell(cells[k], b, block_of) })
      }

      if any_return(cell) is some(filed) { blocks[block_of[filed]].add_cell(at, cell) }
    }

    proof lone_counts_have_cells(cells, block_of, coverage.returns, patch)
  }
}

// Each gap comes with the position of a return, and goes to that return's block.
fn add_gaps(edit blocks: List<Block>, block_of: [Size], found: [(Size, Gap)]) {
  claim same_returns(blocks, old blocks)
  claim every b in 0..blocks.size {
    has_gap(blocks, b)
      == (has_gap(old blocks, b) or any at in 0..block_of.size {
        block_of[at] == b and any each in found { each.0 == at }
      })
  }

  for (filed, gap) in found { blocks[block_of[filed]].gaps.push(gap) }
}

fn any_return(cell: Cell) -> Size? {
  match (cell.registry, cell.health) {
    (:counted(filed), _) | (_, :counted(filed)) => filed
    else => none
  }
}

// Why a source doesn't count a patch, or none if it does.
fn cause_of(cover: Cover, side: Side, patch: Size) -> Cause? {
  match cover {
    :counted(_) => none
    :no_return(area) => :no_return(area)
    :no_area => :no_area(side, patch)
  }
}

// A patch's cells have to be added in order of time.
fn Block.add_cell(edit self, patch: Size, cell: Cell) {
  period = cell.period
  if cause_of(cell.registry, :registry, patch) is some(cause) { @gaps.push(Gap { cause, period }) }

  if cause_of(cell.health, :health, patch) is some(cause) { @gaps.push(Gap { cause, period }) }

  if edit @parts.last() is some(part)
      and part.patch == patch
      and part.period.last + 1 == period.first {
    part.period = part.period.joined(period)
  } else {
    @parts.push(Part { patch, period })
  }
}
