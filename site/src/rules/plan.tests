import ./fixtures { at, box, circuit, drawing, placed, small, stacked, strip, ups }
import ./outcomes { loads }

test "every link and cord of a small rack has the run that was worked out by hand" {
  planned = Plan.of(small())
  runs = planned.wiring.runs.map(
    run => (run.need.from.item.device.id, run.need.to.item.device.id, run.length)
  )
  expect runs == [(1, 2, 2201), (1, 4, 1601), (1, 3, 1512), (2, 4, 1200)]
  expect planned.wiring.runs.map(run => run.cable is none) == [true, false, false, true]
  expect loads(small()) == [300, 350]
}

test "a plan that's saved comes back the same" {
  planned = Plan.of(small())
  expect Plan.of(Project { ..small(), placements: planned.placements() }) == planned
}

test "of two devices saved in one spot, the bolted one stays" {
  planned = Plan.of(placed([at(box(1), 1), at(box(2), 1, is_bolted: true)]))
  expect planned.layout.mounted.keys() == [2]
}

test "a wish for a strip is granted unless it would overload the circuit" {
  items = [at(drawing(1, 300), 1), at(drawing(2, 200), 2), at(strip(3, 1), 3), at(strip(4, 2), 4)]
  var saved = placed(items, circuits: [circuit(1, 1000), circuit(2, 500)])
  saved.placements[1].strips = [4]
  saved.placements[2].strips = [4]
  expect loads(saved) == [0, 500]
  saved.circuits[1].limit = 499
  expect loads(saved) == [200, 300]
}

test "a second cord doesn't take the last outlet from a device that has none" {
  items = [at(drawing(1, 300, cords: 2), 1), at(drawing(2, 10), 2), at(strip(3, 1, outlets: 2), 3)]
  planned = Plan.of(placed(items, circuits: [circuit(1, 1000)]))
  expect [1, 2].map(id => planned.power.cords_plugged(id)) == [1, 1]
}

test "a device on the floor gets no cable, and a strip there feeds nothing" {
  var saved = small()
  saved.placements.retain((id, _) => id is 1 | 3)
  planned = Plan.of(saved)
  expect planned.wiring.runs.map(run => run.need.to.item.device.id) == [3, 3]
  expect loads(saved) == [300, 0]
}

test "UPSes are plugged in as they were entered, whatever their ids, places and bolts" {
  heats = [(9, 60), (5, 41), (7, 40)]
  var saved = stacked(heats.map(((id, heat)) => gear.Device { ..ups(id, 1, 1000), heat }), [100])
  saved.placements[9].spot.unit = 12
  saved.placements[5].is_bolted = true
  expect Plan.of(saved).power.strips.map(it => it.id) == [7, 9] and loads(saved) == [100]

  // One that isn't mounted takes nothing.
  _ = saved.placements.swap_remove(9)
  expect Plan.of(saved).power.strips.map(it => it.id) == [5, 7] and loads(saved) == [81]
}
