import json
import ./fixtures {
  at, box, chained, circuit, double_bolted, drawing, placed, small, stacked, strip, ups,
}
import ./layout { Mounted }
import ./project

fn unit_of(saved: Project, id: Id) -> Int? { saved.placements.get(id).map(it => Int(it.spot.unit)) }

test "a new device takes the lowest free spot, or waits on the floor until there is one" {
  var saved = apply(placed([at(box(1, height: 10), 1)]), :put_device(box(2, height: 2)))
  saved = apply(saved, :put_device(box(3)))
  expect unit_of(saved, 2) == 11 and unit_of(saved, 3) is none
  expect unit_of(apply(saved, :remove_device(2)), 3) == 11
}

test "a smaller rack moves a loose device, but is refused for a bolted one" {
  saved = placed([at(box(1), 12)])
  expect unit_of(apply(saved, :set_rack(Rack { units: 6 })), 1) == 6
  expect apply(apply(saved, :bolt(1, true)), :set_rack(Rack { units: 6 })) fails Refused { .. }
}

test "a bolted device that grows pushes a loose one aside" {
  saved =
    apply(placed([at(box(1), 2), at(box(2), 1, is_bolted: true)]), :put_device(box(2, height: 3)))
  expect unit_of(saved, 1) == 4 and unit_of(saved, 2) == 1
}

test "nothing is left pointing at what has gone" {
  expect apply(small(), :remove_device(2)).links.is_empty()
  expect apply(small(), :remove_circuit(1)) fails Refused { .. }
  expect apply(small(), :add_link(Link { id: 9, from: 1, to: 1, kind: :usb })) fails Refused { .. }
  expect apply(small(), :add_link(Link { id: 9, from: 1, to: 7, kind: :usb })) fails Refused { .. }
}

test "cables that are alike are counted together, and go one at a time" {
  var saved = apply(small(), :add_cables(Bundle { id: 9, kind: :power, length: 1800, count: 3 }))
  expect saved.cables.map(it => Int(it.count)) == [1, 5]
  saved = apply(apply(saved, :remove_cable(2)), :remove_cable(1))
  expect saved.cables.map(it => Int(it.count)) == [4]
}

test "a cord moves to another strip only if that can take it as things are" {
  var saved = apply(settle(small()), :replug(2, 0, 3))
  expect saved.placements[2].strips == [3]
  saved = apply(saved, :put_circuit(Circuit { id: 2, name: "Weak", limit: 349 }))
  expect apply(saved, :replug(2, 0, 4)) fails Refused { .. }
}

test "a cord can be moved to make way for a device that has no power" {
  loads = [at(drawing(1, 200), 1), at(drawing(2, 150, cords: 2), 2), at(drawing(3, 300), 3)]
  strips = [at(strip(8, 1), 8), at(strip(9, 2), 9)]
  var saved = placed(loads[..] + strips, circuits: [circuit(1, 400), circuit(2, 400)])
  saved.placements[1].strips = [8]
  saved.placements[2].strips = [9, 8]
  expect Plan.of(saved).wishes().get(3) is none

  // Box 3 then takes the power that was kept for box 2's second cord, which joins its first.
  after = apply(saved, :replug(1, 0, 9))
  expect [1, 2, 3].map(id => after.placements[id].strips) == [[9], [9, 9], [8]]
}

test "a project reads back from its file, unless its records disagree" {
  var saved = settle(small())
  expect project.from_json(json.encode(saved)) == saved
  saved.devices.push(box(1))
  expect project.from_json(json.encode(saved)) is none
  expect project.from_json("\{}") is none
}

test "two devices that were saved bolted in one spot stay so when a third is moved" {
  saved = apply(double_bolted(), :move(3, Spot { unit: 8 }))
  expect [1, 2, 3].map(id => unit_of(saved, id) else 0) == [3, 3, 8]
  expect saved.is_bolted(1) and saved.is_bolted(2)
}

test "of two devices that are bolted in one spot, the one that's unbolted steps aside" {
  (freed, other) = each((1, 2), (2, 1))
  saved = apply(double_bolted(), :bolt(freed, false))
  expect unit_of(saved, freed) == 2 and not saved.is_bolted(freed)
  expect Plan.of(saved).layout.mounted.get(other) == at(box(other), 3, is_bolted: true)
}

test "an edit is refused if it would give one bolted device's place to another" {
  items = [at(box(1), 3), at(box(2, height: 2), 3), at(box(3), 4)]
  saved = placed(items.map(item => Mounted { ..item, is_bolted: true }))
  expect apply(saved, :remove_device(1)) fails Refused {
    reason: "Box 3 would have to move, and it's bolted down. Unbolt it first.",
  }
}

test "an arrangement can't move or unbolt a bolted device" {
  saved = placed([at(box(1), 3, is_bolted: true)])
  wanted = placed([each(at(box(1), 5, is_bolted: true), at(box(1), 3))])
  expect apply(saved, :arrange(wanted.placements)) fails Refused { .. }
}

test "a new device doesn't inherit the bolts of one that a file no longer lists" {
  saved = Project { ..placed([at(box(1), 3, is_bolted: true)]), devices: [] }
  expect apply(saved, :put_device(box(1))).placements[1] == Placement { spot: Spot { unit: 1 } }
}

test "a device can be added to a file that has the highest id that's allowed" {
  saved = placed([at(box(1_000_000_000_000), 1)])
  expect project.from_json(json.encode(saved)) == saved
  expect apply(saved, :put_device(box(saved.unused_id()))).devices.size == 2
}

test "a file is turned down if it has any chain but a strip behind a UPS" {
  text = json.encode(stacked([ups(1, 1, 1000), chained(2, 1), strip(3, 1), box(4)], [1000]))
  expect project.from_json(text) is not none

  (right, wrong) = each(
    (`"ups":1`, `"ups":2`),
    (`"ups":1`, `"ups":3`),
    (`"ups":1`, `"ups":4`),
    (`"ups":1`, `"ups":5`),
    (`"ups":1`, `"ups":1,"circuit":1`),
    (`"ups":1,`, ""),
    (`"rating":1800,"has_battery":false`, `"rating":1800,"has_battery":true`),
  )
  expect project.from_json(text.replace(right, wrong)) is none
}
