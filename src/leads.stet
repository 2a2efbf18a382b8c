// Finds the surpluses next to each shortfall, which may hold its missing births. They're only
// pointed out: no birth is ever moved from one block to another.
import ./blocks { Block, Verdict }
import ./counts { Area }
import ./findings
import ./inputs { Inputs }
import ./periods { Entry, Timeline }

// The second block takes over this village on the day after the first leaves off.
pub data LateClue { village: Text }

pub fn LateClue.words(self) -> Text { "it comes next in {@village}" }

pub type BoundaryClue =
  // On some day, each block holds one of these villages.
  | touches(village: Text, neighbor: Text)
  // On some day, one block holds the village, and the other an area that it's in at another time.
  | moved(village: Text, area: Area)

pub fn BoundaryClue.words(self) -> Text {
  match self {
    :touches(village, neighbor) => "{village} borders {neighbor}"
    :moved(village, area) => "{village} is in {area.words()} at another time"
  }
}

// Why two blocks are neighbors. They have at most one clue of each kind.
pub type Clues = late(LateClue) | boundary(BoundaryClue) | both(LateClue, BoundaryClue)

pub fn Clues.is_late(self) -> Bool { self is not :boundary(_) }

pub fn Clues.is_across_a_boundary(self) -> Bool { self is not :late(_) }

// `shortfall` and `surplus` are positions in the list of blocks, and `births` is the whole surplus.
pub data Lead { shortfall: Size, surplus: Size, births: Int, clues: Clues }

// Late registrations come first, and then the larger surpluses.
pub fn find(given: Inputs, all: [Block]) -> List<Lead> {
  claim every lead in result {
    lead.shortfall < all.size and findings.is_short(all[lead.shortfall])
  }

  claim every lead in result {
    lead.surplus < all.size
      and not all[lead.surplus].lacks_a_return()
      and all[lead.surplus].excess() == lead.births
      and lead.births > 0
  }

  // No surplus is listed twice under one shortfall.
  claim are_distinct(result)

  verdicts = all.map(block => block.verdict())
  var leads = List<Lead>()
  known = neighbors(given, all, verdicts).clues
  for pair, clues in known {
    invariant are_distinct(leads)
    invariant every lead in leads {
      not _rest.has(Pair { from: lead.shortfall, to: lead.surplus })
    }

    if verdicts[pair.from] is :shortfall(_) and verdicts[pair.to] is :surplus(births) {
      leads.push(Lead { shortfall: pair.from, surplus: pair.to, births, clues })
    }
  }

  leads.sort_by(lead => (not lead.clues.is_late(), -lead.births, lead.surplus))
  leads
}

spec fn are_distinct(leads: [Lead]) -> Bool {
  every j in 0..leads.size {
    every i in 0..j {
      leads[i].shortfall != leads[j].shortfall or leads[i].surplus != leads[j].surplus
    }
  }
}

// Two positions in the list of blocks.
data Pair { from: Size, to: Size }

// For each two blocks, the first clue of each kind is kept.
type Neighbors { verdicts: [Verdict], clues: Map<Pair, Clues> = Map() }

// A large country has millions of other neighbors, which aren't worth keeping.
fn Neighbors.could_be_a_lead(self, pair: Pair) -> Bool {
  @verdicts[pair.from] is :shortfall(_) and @verdicts[pair.to] is :surplus(_)
}

fn Neighbors.add_late(edit self, pair: Pair, clue: LateClue) {
  if not @could_be_a_lead(pair) { return }
  match @clues.get(pair) {
    none => @clues[pair] = :late(clue)
    some(:boundary(boundary)) => @clues[pair] = :both(clue, boundary)
    some(:late(_) | :both(_, _)) => {}
  }
}

fn Neighbors.add_boundary(edit self, pair: Pair, clue: BoundaryClue) {
  if not @could_be_a_lead(pair) { return }
  match @clues.get(pair) {
    none => @clues[pair] = :boundary(clue)
    some(:late(late)) => @clues[pair] = :both(late, clue)
    some(:boundary(_) | :both(_, _)) => {}
  }
}

// Adds each two blocks that these timelines have on the same day.
fn Neighbors.add_side_by_side(
  edit self,
  here: Timeline<Size>,
  there: Timeline<Size>,
  clue: BoundaryClue,
) {
  for entry in here.entries {
    for piece in there.cut(entry.period) {
      other = piece.value else continue
      @add_boundary(Pair { from: entry.value, to: other }, clue)
      @add_boundary(Pair { from: other, to: entry.value }, clue)
    }
  }
}

fn neighbors(given: Inputs, all: [Block], verdicts: [Verdict]) -> Neighbors {
  by_patch = blocks_by_patch(all, given.patches.size)
  by_area = blocks_by_area(all)
  var found = Neighbors { verdicts }

  // A real border is better evidence than a past boundary, so these go first.
  for border in given.borders {
    clue = BoundaryClue.touches(border.one.name, border.other.name)
    found.add_side_by_side(by_patch[border.one.patch], by_patch[border.other.patch], clue)
  }

  for at, patch in given.patches {
    clue = LateClue { village: patch.villages[0] }
    entries = by_patch[at].entries
    for i in 1..entries.size {
      if entries[i - 1].period.last + 1 == entries[i].period.first {
        found.add_late(Pair { from: entries[i - 1].value, to: entries[i].value }, clue)
      }
    }
  }

  for member in given.memberships {
    there = by_area.get(member.area) else continue
    found.add_side_by_side(by_patch[member.patch], there, :moved(member.village, member.area))
  }

  found
}

// The block that holds each patch on each day.
fn blocks_by_patch(all: [Block], patch_count: Size) -> List<Timeline<Size>> {
  var entries = List.filled(patch_count, List<Entry<Size>>())
  for at, block in all {
    for part in block.parts {
      entries[part.patch].push(Entry { period: part.period, value: at })
    }
  }

  entries.map(each => Timeline.of(each))
}

// The block that holds each area's return for each day.
fn blocks_by_area(all: [Block]) -> Map<Area, Timeline<Size>> {
  var entries = Map<Area, List<Entry<Size>>>()
  for at, block in all {
    for filed in block.returns {
      entries.get_or_insert(filed.area, []).push(Entry { period: filed.period, value: at })
    }
  }

  Map.of_pairs(entries.map((area, each) => (area, Timeline.of(each))))
}
