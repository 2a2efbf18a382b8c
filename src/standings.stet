// The order in which places are listed, and their ranks.
import unicode
import ./spans { Place }

// `place` is a position in the list of places, and the first rank is 1.
pub data Standing { place: Size, rank: Int? }

// The largest least shortfall comes first. Ties go by name, and then so do the places with no rank.
pub fn rank(all: [Place]) -> List<Standing> {
  shortfalls = all.map(place => ranked_shortfall(place))
  names = all.map(place => first_name(place))
  order = List.filled_by(all.size, at => at).sorted_by(at => (-(shortfalls[at] else 0), names[at]))
  List.filled_by(order.size, i => Standing {
    place: order[i],
    rank: if shortfalls[order[i]] is none { none } else { i + 1 },
  })
}

// An incomplete place may have a least shortfall too, but isn't ranked by it.
fn ranked_shortfall(place: Place) -> Int? {
  both = place.ranges()
  if both.status() is :shortfall { both.least_shortfall() } else { none }
}

// The first district's name, whatever its case. A health area's comes after every district's.
fn first_name(place: Place) -> (Int, Text) {
  place.areas.map(area => (Int(area.side), unicode.name_key(area.name))).min()
    else panic("a place has an area")
}
