import ./fixtures { at, box, racked }

// The units that the devices are at, in the order of their ids.
fn units_of(current: Layout) -> List<Int> {
  current.mounted.keys().sorted().map(id => Int(current.mounted[id].spot.unit))
}

test "in a full rack, the others shuffle along and stay in order" {
  full = racked(
    [at(box(1, height: 4), 1), at(box(2), 5), at(box(3, height: 2), 6), at(box(4), 8)],
    units: 8,
  )
  expect units_of(move(full, 4, Spot { unit: 1 })) == [2, 6, 7, 1]
  expect units_of(move(full, 1, Spot { unit: 5 })) == [5, 1, 2, 4]
}

test "devices that aren't in the way stay where they are" {
  sparse = racked([at(box(1), 1), at(box(2), 6), at(box(3), 11)])
  expect units_of(move(sparse, 3, Spot { unit: 6 })) == [1, 7, 6]
}

test "a refusal says why" {
  current =
    racked([at(box(1, height: 2), 1), at(box(2), 3, is_bolted: true), at(box(3), 4)], units: 4)
  expect move(current, 2, Spot { unit: 4 }) fails Refusal.bolted
  expect move(current, 3, Spot { unit: 3 }) fails Refusal.blocked_by("Box 2")
  expect move(current, 1, Spot { unit: 4 }) fails Refusal.does_not_fit
  expect move(current, 3, Spot { unit: 1 }) fails Refusal.no_room
}

test "a nudge hops over a bolted device, and stops at the end of the rack" {
  current = racked([at(box(1), 1), at(box(2, height: 2), 2, is_bolted: true)])
  expect units_of(nudge(current, 1, true)) == [4, 2]
  expect nudge(current, 1, false) fails Refusal.no_room
}

test "a device goes round to the rear when the front is full" {
  current = racked([at(box(1, depth: 200), 1)], units: 1)
  expect nearest_free(current, box(2, depth: 200), Spot { unit: 9 })
    == Spot { unit: 1, face: :rear }
  expect nearest_free(current, box(2), Spot { unit: 1 }) is none
}
