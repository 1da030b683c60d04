import ./fixtures { at, box, racked, small }

test "the small rack's totals" {
  current = Plan.of(small()).layout
  expect total_weight(current) == 25_000 and total_heat(current) == 340

  // That's (20 × 3 + 3 × 7.5 + 1 × 0.5 + 1 × 7.5) / 25.
  expect center_of_weight(current) == 3.62
  expect center_of_weight(racked([])) is none
}

test "hot devices are neighbors only if both are hot and they touch" {
  units = [1, 2, 3, 5]
  heats = [150, 150, 149, 400]
  current = racked(List.filled_by(4, i => at(Device { ..box(i), heat: heats[i] }, units[i])))
  expect hot_neighbors(current).map(((lower, upper)) => (lower.device.id, upper.device.id))
    == [(0, 1)]
}
