// The order in which places are listed, and their ranks.
import unicode
import ./blocks
import ./counts { Area }
import ./places { Place }

// `place` is a position in the list of places, and the first rank is 1.
pub data Standing { place: Size, rank: Int? }

// The largest least shortfall comes first. Ties go by name, and then so do the places with no rank.
pub fn rank(all: [Place]) -> List<Standing> {
  // Each place is listed once.
  claim result.size == all.size and every at in 0..all.size {
    any standing in result { standing.place == at }
  }

  // Just the complete places that are sure to be short are ranked, so an incomplete one never is.
  claim every i, standing in result {
    standing.place < all.size
      and if is_short(all[standing.place]) { standing.rank == i + 1 } else { standing.rank is none }
  }

  // They come first, and the largest least shortfall first of all.
  claim every i in 1..result.size {
    if result[i].rank is not none {
      result[i - 1].rank is not none
        and margin(all[result[i - 1].place]) >= margin(all[result[i].place])
    }
  }

  shortfalls = all.map(place => ranked_shortfall(place))
  names = all.map(place => first_name(place))
  order = List.filled_by(all.size, at => at).sorted_by(at => (-(shortfalls[at] else 0), names[at]))
  List.filled_by(order.size, i => Standing {
    place: order[i],
    rank: if shortfalls[order[i]] is none { none } else { i + 1 },
  })
}

// A district as the files spell it, and the standing that its place has in the whole country.
pub data District { name: Text, standing: Standing }

// The place is kept whole, since a health area's total may hold other districts' births too, which
// would pass for a shortfall.
pub fn of_district(all: [Place], name: Str) -> District? {
  // It's found just if some place has a registry district of that name.
  claim (result is not none) == any place in all { has_district(place, name) }

  // The place is the district's, and its rank is the one in the whole country's list.
  claim if result is some(own) {
    rank(all).has(own.standing) and has_district(all[own.standing.place], name)
  }

  // A registrar is given a rank just if their place is complete, and sure to be short.
  claim if result is some(own) {
    (own.standing.rank is not none) == is_short(all[own.standing.place])
  }

  key = unicode.name_key(name)
  for standing in rank(all) {
    area = all[standing.place].areas.first_where(each => is_district(each, key)) else continue
    return District { name: area.name, standing }
  }

  none
}

// The places to print. They're ranked in the whole country, whichever are asked for.
pub type Selection = country(List<Standing>) | district(District)

pub fn Selection.standings(self) -> List<Standing> {
  match self {
    :country(all) => all
    :district(own) => [own.standing]
  }
}

fn is_district(area: Area, key: Str) -> Bool {
  area.side is :registry and unicode.name_key(area.name) == key
}

spec fn has_district(place: Place, name: Str) -> Bool {
  any area in place.areas {
    area.side is :registry and unicode.name_key(area.name) == unicode.name_key(name)
  }
}

spec fn is_short(place: Place) -> Bool {
  not place.lacks_births(:registry) and not place.lacks_births(:health) and margin(place) > 0
}

// The health service's low end, less all that the registry reported.
spec fn margin(place: Place) -> Int {
  places.reported_inside(place.returns, :health, place.span)
    - blocks.reported(place.returns, :registry)
}

// An incomplete place may have a least shortfall too, but isn't ranked by it.
fn ranked_shortfall(place: Place) -> Int? {
  claim if is_short(place) {
    result is some(births) and births == margin(place)
  } else {
    result is none
  }

  both = place.ranges()
  if both.status() is :shortfall { both.least_shortfall() } else { none }
}

// The first district's name, whatever its case. A health area's comes after every district's.
fn first_name(place: Place) -> (Int, Text) {
  place.areas.map(area => (Int(area.side), unicode.name_key(area.name))).min()
    else panic("a place has an area")
}
