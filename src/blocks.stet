// Builds the smallest blocks of place and time that divide no return.
//
// Two returns that count the same village on the same day can't be compared apart, so they have to
// be in one block. Nothing else joins returns, so no block could be smaller.
import graph
import ./counts { Return, Side }
import ./coverage { Cell, Coverage }
import ./gaps { Gap }
import ./inputs { Inputs }
import ./periods { Period }

// Some of a block's place and time. `patch` is a position in `Inputs.patches`.
pub data Part { patch: Size, period: Period }

// Since boundaries move, a block may hold a village for only some of its days.
pub data Block {
  returns: List<Return> = [],
  parts: List<Part> = [],
  // Where only one source has a row. Blank totals are seen in `returns`.
  gaps: List<Gap> = [],
}

// Each number is how many births the registry is below or above the health service.
pub type Verdict = shortfall(Int) | surplus(Int) | equal | incomplete

pub fn Block.births(self, side: Side) -> Int {
  claim result == reported(@returns, side)

  @returns.sum(filed => filed.births_for(side))
}

pub fn Block.verdict(self) -> Verdict {
  claim (result is :incomplete) == @lacks_a_return()
  claim match result {
    :shortfall(births) => births > 0 and @excess() == -births
    :surplus(births) => births > 0 and @excess() == births
    :equal => @excess() == 0
    :incomplete => true
  }

  if not @gaps.is_empty() or @returns.any(filed => filed.births is none) { return :incomplete }
  excess = @births(:registry) - @births(:health)
  if excess < 0 { :shortfall(-excess) } else if excess > 0 { :surplus(excess) } else { :equal }
}

pub spec fn Block.lacks_a_return(self) -> Bool {
  @gaps.size > 0 or any filed in @returns { filed.births is none }
}

pub spec fn Block.excess(self) -> Int {
  reported(@returns, :registry) - reported(@returns, :health)
}

// From the first day of any of the block's returns to the last.
pub fn Block.period(self) -> Period {
  var period = @returns[0].period
  for filed in @returns { period = period.joined(filed.period) }
  period
}

// A source's areas that have a row in this block, in order of name.
pub fn Block.area_names(self, side: Side) -> List<Text> {
  Set.of(@returns.filter(filed => filed.area.side == side).map(filed => filed.area.name))
    .keys()
    .sorted()
}

// All that keeps the block from being compared.
pub fn Block.missing(self) -> List<Gap> {
  blanks = @returns
    .filter(filed => filed.births is none)
    .map(filed => Gap { cause: :left_blank(filed.area), period: filed.period })
  gaps.merged(blanks + @gaps)
}

// The blocks are in order of their first days.
pub fn build(inputs: Inputs) -> List<Block> {
  // Each count is in exactly one block, whole, and the blocks hold nothing else.
  claim every filed: Return {
    result.sum(block => block.returns.count_of(filed)) == inputs.returns.count_of(filed)
  }

  // The blocks add up to each source's total.
  claim every side: Side {
    result.sum(block => reported(block.returns, side)) == reported(inputs.returns, side)
  }

  coverage = Coverage.new(inputs.returns)
  (block_of, block_count) = label_returns(inputs, coverage)
  var blocks = List.filled(block_count, Block {})
  for at, filed in inputs.returns { blocks[block_of[at]].returns.push(filed) }

  for at, patch in inputs.patches {
    for cell in coverage.cells(patch) {
      if any_return(cell) is some(filed) { blocks[block_of[filed]].add_cell(at, cell) }
    }
  }

  for (filed, gap) in gaps.unplaced(inputs) { blocks[block_of[filed]].gaps.push(gap) }

  blocks
}

// All the births that a source reported in these returns.
pub spec fn reported(returns: [Return], side: Side) -> Int {
  returns.sum(filed => if filed.area.side == side { filed.births else 0 } else { 0 })
}

// Returns the block of each return, and the number of blocks.
fn label_returns(inputs: Inputs, coverage: Coverage) -> (List<Size>, Size) {
  var joined = graph.UnionFind.new()
  for patch in inputs.patches {
    for cell in coverage.cells(patch) {
      if cell.registry is :counted(a) and cell.health is :counted(b) { _ = joined.union(a, b) }
    }
  }

  var numbers = Map<Size, Size>()
  block_of =
    joined.labels(inputs.returns.size).map(root => numbers.get_or_insert(root, numbers.size))
  (block_of, numbers.size)
}

fn any_return(cell: Cell) -> Size? {
  match (cell.registry, cell.health) {
    (:counted(filed), _) | (_, :counted(filed)) => filed
    else => none
  }
}

// A patch's cells have to be added in order of time.
fn Block.add_cell(edit self, patch: Size, cell: Cell) {
  period = cell.period
  if gaps.cause_of(cell.registry, :registry, patch) is some(cause) {
    @gaps.push(Gap { cause, period })
  }

  if gaps.cause_of(cell.health, :health, patch) is some(cause) { @gaps.push(Gap { cause, period }) }

  if edit @parts.last() is some(part)
      and part.patch == patch
      and part.period.last + 1 == period.first {
    part.period = part.period.joined(period)
  } else {
    @parts.push(Part { patch, period })
  }
}
