fn compared(registry: (Int, Int?), health: (Int, Int?)) -> (Status, Int?) {
  both = Ranges {
    registry: Range { low: registry.0, high: registry.1 },
    health: Range { low: health.0, high: health.1 },
  }

  (both.status(), both.least_shortfall())
}

test "ranges that don't meet are a shortfall or a surplus" {
  expect compared((3, 5), (6, 9)) == (:shortfall, 1)
  expect compared((6, 9), (3, 5)) == (:surplus, none)
}

test "ranges that meet are unclear, unless they're one number" {
  expect compared((3, 5), (5, 9)) == (:unclear, none)
  expect compared((5, 9), (3, 5)) == (:unclear, none)
  expect compared((3, 5), (3, 5)) == (:unclear, none)
  expect compared((5, 5), (5, 6)) == (:unclear, none)
  expect compared((5, 5), (5, 5)) == (:equal, none)
  expect compared((0, 0), (0, 0)) == (:equal, none)
}

test "an incomplete place has a least shortfall only if the registry has a high end" {
  expect compared((3, 5), (9, none)) == (:incomplete, 4)
  expect compared((3, none), (9, 9)) == (:incomplete, none)
  expect compared((9, none), (3, 3)) == (:incomplete, none)
}
