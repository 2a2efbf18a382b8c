// Groups the villages that no count can tell apart.
import ./counts { Area, Side }
import ./histories { History, Stay, is_of }
import ./periods { Day, Period }
import ./terms { is_in_during }

// Villages that both agencies keep together from the first return to the last, or further if a span
// reaches further. They're handled as one, so the work grows with the boundaries and not with the
// villages. The histories have just those days.
pub type Patch {
  pub readonly villages: List<Text>,
  pub readonly registry: History,
  pub readonly health: History,
}
  claim is_of(:registry, @registry) and is_of(:health, @health)

pub fn Patch.history(self, side: Side) -> read History {
  match side {
    :registry => @registry
    :health => @health
  }
}

// The areas of either source that hold the patch on some day of a period. One may be there twice.
pub fn Patch.areas_in(self, period: Period) -> List<Area> {
  claim every area: Area { result.has(area) == is_in_during(self, area, period) }

  (@registry.entries + @health.entries)
    .filter(stay => stay.period.overlaps(period))
    .map(stay => stay.value)
}

// The patches, and the villages in each, are in order of name.
pub fn build(
  registry: Map<Text, History>,
  health: Map<Text, History>,
  window: Period,
) -> List<Patch> {
  proved require every _, history in registry { is_of(:registry, history) }
  proved require every _, history in health { is_of(:health, history) }

  // Each village of either table is in a patch, which has its areas for each day of the window.
  claim every village: Text {
    (registry.has(village) or health.has(village))
      == any patch in result { patch.villages.has(village) }
  }

  claim every patch in result {
    patch.villages.size > 0 and every village in patch.villages {
      is_history_of(village, patch.registry, registry, window)
        and is_history_of(village, patch.health, health, window)
    }
  }

  var found = List<Patch>()
  groups = kept_together(registry, health, window)
  for histories, members in groups {
    prove is_history_of(members[0], histories.0, registry, window)
      and is_history_of(members[0], histories.1, health, window)
    prove every stay in histories.0.entries { histories.0.holds(stay.value, stay.period.first) }
    prove every stay in histories.1.entries { histories.1.holds(stay.value, stay.period.first) }
    found.push(Patch { villages: members, registry: histories.0, health: histories.1 })
  }

  found
}

// The villages that have each pair of histories.
fn kept_together(
  registry: Map<Text, History>,
  health: Map<Text, History>,
  window: Period,
) -> Map<(History, History), List<Text>> {
  claim every village: Text {
    (registry.has(village) or health.has(village))
      == any _, members in result { members.has(village) }
  }

  claim every histories, members in result {
    members.size > 0 and every village in members {
      is_history_of(village, histories.0, registry, window)
        and is_history_of(village, histories.1, health, window)
    }
  }

  villages = Set.of(registry.keys() + health.keys()).keys().sorted()
  prove every village: Text {
    (registry.has(village) or health.has(village)) == villages.has(village)
  }

  var groups = Map<(History, History), List<Text>>()
  for at, village in villages {
    invariant every k in 0..at {
      any _, members in groups { members.has(villages[k]) }
    }

    invariant every histories, members in groups {
      members.size > 0 and every each in members {
        villages.has(each)
          and is_history_of(each, histories.0, registry, window)
          and is_history_of(each, histories.1, health, window)
      }
    }

    histories = (history_in(registry, village, window), history_in(health, village, window))
    groups.get_or_insert(histories, []).push(village)
  }

  groups
}

fn history_in(table: Map<Text, History>, village: Text, window: Period) -> History {
  claim is_history_of(village, result, table, window)

  if table.get(village) is some(own) { own.within(window) } else { History.new() }
}

// Whether a history has the village in just the areas that the table does, on the window's days.
spec fn is_history_of(
  village: Text,
  history: History,
  table: Map<Text, History>,
  window: Period,
) -> Bool {
  every area: Area {
    every day: Day {
      history.holds(area, day)
        == (window.includes(day) and table.get(village) is some(own) and own.holds(area, day))
    }
  }
}

// A village that's in an area at some time, even outside the window. `patch` is its patch's
// position.
pub data Membership { village: Text, patch: Size, area: Area }

// For each patch and each area that any of its villages is ever in, the first such village.
pub fn memberships(
  all: [Patch],
  registry: Map<Text, History>,
  health: Map<Text, History>,
) -> List<Membership> {
  var found = List<Membership>()
  for at, patch in all {
    var seen = Set<Area>()
    for village in patch.villages {
      for stay in stays_in(registry, village) + stays_in(health, village) {
        if seen.add(stay.value) {
          found.push(Membership { village, patch: at, area: stay.value })
        }
      }
    }
  }

  found
}

fn stays_in(table: Map<Text, History>, village: Text) -> List<Stay> {
  table.get(village)?.entries else []
}
