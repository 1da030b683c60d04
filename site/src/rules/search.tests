import ./fixtures {
  at, box, built_homelab, circuit, drawing, edited, fixed, placed, stacked, strip, ups,
}
import ./gear { Bundle, Draw, Link, Rack }
import ./outcomes { proposed, searched, tasks }

fn weighing(id: Id, kilograms: Int) -> Device { Device { ..box(id), weight: kilograms * 1000 } }

fn unit_of(planned: Plan, id: Id) -> Int { planned.layout.mounted[id].spot.unit }

test "heavy gear sinks, around what's bolted" {
  planned = searched(placed([
    at(weighing(1, 5), 1),
    at(weighing(2, 1), 2, is_bolted: true),
    at(weighing(3, 30), 12),
  ]))
  expect [1, 2, 3].map(id => unit_of(planned, id)) == [3, 2, 1]
}

test "a light device stays up within reach of the cable that's owned" {
  saved = Project {
    ..placed([at(weighing(1, 2), 1), at(weighing(2, 2), 12, is_bolted: true)]),
    links: [Link { id: 1, from: 1, to: 2, kind: :usb }],
    cables: [Bundle { id: 1, kind: :usb, length: 700 }],
  }

  planned = searched(saved)
  expect unit_of(planned, 1) == 10 and planned.wiring.missing() == 0
}

test "hot devices get a gap" {
  (a, b) = (Device { ..weighing(1, 12), heat: 300 }, Device { ..weighing(2, 10), heat: 300 })
  planned = searched(placed([at(a, 1), at(b, 2)]))
  expect [1, 2].map(id => unit_of(planned, id)) == [1, 3]
}

test "loads that only fit one way are all powered" {
  watts = [300, 300, 200, 200, 200]
  loads = List.filled_by(5, i => at(drawing(i, watts[i]), i + 1, is_bolted: true))
  saved = placed(loads + [at(strip(8, 1), 8), at(strip(9, 2), 9)], circuits: [
    circuit(1, 600), circuit(2, 600),
  ])
  expect Plan.of(saved).power.feeds.size == 4

  supplied = searched(saved).power
  expect [1, 2].map(id => supplied.circuit_load(id)) == [600, 600]
}

test "room is made for a device on the floor by mounting others back to back" {
  var saved = placed([at(box(1, depth: 200), 1), at(box(2, depth: 200), 3)])
  saved.rack = Rack { units: 3 }
  saved.devices.push(box(3, height: 2))
  expect searched(saved).layout.mounted.size == 3
}

test "an empty rack has nothing to improve" {
  expect searched(placed([])).layout.mounted.is_empty()
}

test "a device that can face either way faces the front, unless the rear gains something" {
  expect searched(placed([at(weighing(1, 2), 5, face: :rear)])).layout.mounted[1].spot
    == Spot { unit: 1 }
}

fn gently(saved: Project, steps: Size = 600) -> Project {
  proposed(saved, steps: steps, is_gentle: true)
}

fn units_of(saved: Project) -> List<Int> {
  saved.devices.map(it => Int(saved.placements.get(it.id)?.spot.unit else 0))
}

// It's marked as built, and then is given a 2U shelf that there may be no room for.
fn with_a_shelf(items: [Mounted], units: gear.Units) -> Project {
  edited(placed(items), [
    :set_rack(Rack { units }),
    :mark_built,
    :put_device(fixed(box(9), "Shelf", kilograms: 5, height: 2)),
  ])
}

test "what was moved by hand goes back to its marked place, unless it's bolted where it is" {
  saved = edited(built_homelab(), [:move(2, Spot { unit: 4 }), :move(4, Spot { unit: 11 })])
  expect tasks(gently(saved)) == []
  expect units_of(gently(edited(saved, [:bolt(4, true)]))) == [1, 2, 4, 11]
}

test "a gram less to lift outweighs any cable to buy or weight to lower" {
  (near, far) = (Device { ..box(1), weight: 2001 }, Device { ..box(2), weight: 2000 })
  items = [at(near, 2), at(far, 4), at(weighing(3, 400), 6), at(weighing(4, 3), 7, is_bolted: true)]
  var saved = with_a_shelf(items, 7)
  saved.links = [Link { id: 1, from: 1, to: 4, kind: :usb }]
  saved.cables = [Bundle { id: 1, kind: :usb, length: 740 }]

  // Moving box 1 to U5 would bring it within its cable's reach, and leave the shelf the floor.
  expect units_of(gently(saved)) == [2, 1, 6, 7, 3]
}

test "a built device counts as at least a kilogram" {
  grams = each(1999, 2001)
  light = [2, 3].map(id => at(Device { ..box(id), weight: 1 }, id + 4))
  wall = [4, 8].map(unit => at(box(10 + unit), unit, is_bolted: true))

  // Only U1–3 and U5–7 could take a 3U device, and U9 and U10 are free.
  var saved = placed([at(Device { ..box(1), weight: grams }, 2)] + light + wall)
  saved =
    edited(saved, [:set_rack(Rack { units: 10 }), :mark_built, :put_device(box(9, height: 3))])
  expect gently(saved).placements[9].spot.unit == if grams < 2000 { 1 } else { 5 }
}

test "an installed cord gives up its outlet to a device that asks for a UPS, and no other moves" {
  rack = stacked(
    [ups(1, 1, 1000, outlets: 2), drawing(2, 50), drawing(3, 50), fixed(strip(4, 1), "PDU")],
    [1440],
  )
  needy = Device { ..box(9), role: :draws(Draw { watts: 50, wants_battery: true }) }
  saved = gently(edited(rack, [:mark_built, :put_device(needy)]))
  expect saved.placements[9].strips == [1] and units_of(saved) == [1, 2, 3, 4, 5]
  expect [2, 3].map(id => saved.placements[id].strips).sorted() == [[1], [4]]
}

test "installed cords stay on one circuit, though moving one would even the load" {
  items = [at(drawing(1, 400), 1), at(drawing(2, 400), 2), at(strip(3, 1), 3)]
  saved = edited(placed(items, circuits: [circuit(1, 1000), circuit(2, 1000)]), [
    :mark_built,
    :put_device(strip(4, 2)),
  ])
  expect [1, 2].map(id => Plan.of(gently(saved)).power.circuit_load(id)) == [800, 0]
  expect [1, 2].map(id => searched(saved).power.circuit_load(id)) == [400, 400]
}

test "second cords are plugged in, and on another circuit, before what's built is spared" {
  items = [at(drawing(1, 100, cords: 2), 1), at(strip(2, 1, outlets: each(1, 2)), 2)]
  saved = edited(placed(items, circuits: [circuit(1, 1000), circuit(2, 1000)]), [
    :mark_built,
    :put_device(strip(3, 2)),
    :replug(1, 0, 2),
  ])
  expect gently(saved).placements[1].strips.sorted() == [2, 3]
}

// Tries every way to mount the devices on the front rails, around the units that are `taken`.
fn fewest_grams(devices: [Device], marked: Map<Id, Int>, taken: [Bool]) -> Int? {
  device = devices.first() else return 0
  var fewest: Int? = none
  for unit in 1..=taken.size - device.height + 1 {
    if taken[unit - 1..unit - 1 + device.height].has(true) { continue }
    var fuller = taken.list()
    fuller[unit - 1..unit - 1 + device.height].fill(true)
    others = fewest_grams(devices[1..], marked, fuller) else continue
    own = if (marked.get(device.id) else unit) == unit { 0 } else { max(1000, Int(device.weight)) }
    fewest = min(fewest else own + others, own + others)
  }

  fewest
}

test "in small racks, no other way to make room lifts less" {
  var rng = random.new(each(0..25))
  var items = List<Mounted>(), unit = 1
  for id in 0..5 {
    device = fixed(
      box(id),
      "Box {id}",
      kilograms: rng.below(9),
      height: if rng.chance(0.3) { 2 } else { 1 },
    )
    items.push(at(device, unit))
    unit += device.height + Int(id % 2 == 0)
  }

  var saved = Project { ..placed(items), rack: Rack { units: unit - 1 } }
  saved = edited(saved, [
    :mark_built,
    :put_device(fixed(box(9), "New", kilograms: 20, height: rng.between(2, 3))),
  ])
  after = gently(saved, steps: 3000)
  lifted = items.filter(it => after.placements[it.device.id].spot != it.spot)
  marked = Map.of(items, it => (it.device.id, Int(it.spot.unit)))
  expect after.placements.has(9)
  expect lifted.sum(it => max(1000, Int(it.device.weight)))
    == fewest_grams(saved.devices, marked, List.filled(unit - 1, false))
}
