const rows = ArrayField { label: 0, size: 16 }
const name = ArrayField { label: 1, size: 4 }

test "holds add up, and end at the object's own bounds" {
  var holds = Holds.new()
  outer = holds.add(none, rows, 4, 24)
  (offset, reach) = each(
    (8, Reach.only(8, 12)),
    (2, Reach.only(4, 6)),
    (18, Reach.only(18, 20)),
    (20, Reach.only(0, 0)),
    (Int.min_value(), Reach.only(0, 0)),
    (Int.max_value(), Reach.only(0, 0)),
  )

  inner = holds.add(outer, name, offset, 24)
  expect holds.reach(inner) == reach and holds.reach(outer) == :only(4, 20)

  overhanging = holds.add(none, rows, 20, 24)
  expect holds.reach(overhanging) == :only(20, 24)
}

test "a field that covers the whole object reaches as much as no hold" {
  var holds = Holds.new()
  hold = holds.add(none, rows, each(0, -4), 12)
  expect holds.reach(hold) == holds.reach(none)
}

test "neither repeating a hold nor wandering off makes more of them" {
  var holds = Holds.new()
  for step in -1000..1000 {
    _ = holds.add(none, name, 0, 8)
    _ = holds.add(none, name, 8 * step, 8)
  }

  expect holds.all.size == 3
}
