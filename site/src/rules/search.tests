import ./fixtures { at, box, circuit, drawing, placed, strip }
import ./gear { Bundle, Link, Rack }

fn proposed(saved: Project) -> Plan {
  var search = Search(saved, 1, 600)
  while not search.is_done() { search.step() }
  search.best_plan()
}

fn weighing(id: Id, kilograms: Int) -> Device { Device { ..box(id), weight: kilograms * 1000 } }

fn unit_of(planned: Plan, id: Id) -> Int { planned.layout.mounted[id].spot.unit }

test "heavy gear sinks, around what's bolted" {
  planned = proposed(placed([
    at(weighing(1, 5), 1),
    at(weighing(2, 1), 2, is_bolted: true),
    at(weighing(3, 30), 12),
  ]))
  expect [1, 2, 3].map(id => unit_of(planned, id)) == [3, 2, 1]
}

test "a light device stays up within reach of the cable that's owned" {
  saved = Project {
    ..placed([at(weighing(1, 2), 1), at(weighing(2, 2), 12, is_bolted: true)]),
    links: [Link { id: 1, from: 1, to: 2, kind: :usb }],
    cables: [Bundle { id: 1, kind: :usb, length: 700 }],
  }

  planned = proposed(saved)
  expect unit_of(planned, 1) == 10 and planned.wiring.missing() == 0
}

test "hot devices get a gap" {
  (a, b) = (Device { ..weighing(1, 12), heat: 300 }, Device { ..weighing(2, 10), heat: 300 })
  planned = proposed(placed([at(a, 1), at(b, 2)]))
  expect [1, 2].map(id => unit_of(planned, id)) == [1, 3]
}

test "loads that only fit one way are all powered" {
  watts = [300, 300, 200, 200, 200]
  loads = List.filled_by(5, i => at(drawing(i, watts[i]), i + 1, is_bolted: true))
  saved = placed(loads + [at(strip(8, 1), 8), at(strip(9, 2), 9)], circuits: [
    circuit(1, 600), circuit(2, 600),
  ])
  expect Plan.of(saved).power.feeds.size == 4

  supplied = proposed(saved).power
  expect [1, 2].map(id => supplied.circuit_load(id)) == [600, 600]
}

test "room is made for a device on the floor by mounting others back to back" {
  var saved = placed([at(box(1, depth: 200), 1), at(box(2, depth: 200), 3)])
  saved.rack = Rack { units: 3 }
  saved.devices.push(box(3, height: 2))
  expect proposed(saved).layout.mounted.size == 3
}

test "an empty rack has nothing to improve" {
  expect proposed(placed([])).layout.mounted.is_empty()
}

test "a device that can face either way faces the front, unless the rear gains something" {
  expect proposed(placed([at(weighing(1, 2), 5, face: :rear)])).layout.mounted[1].spot
    == Spot { unit: 1 }
}
