// Small, crowded projects such as a file could hold, with devices that overlap or stick out. The
// claims would allow code that refused every edit or plugged in nothing, and these tests don't.
import ./audit
import ./changes { Change }
import ./fixtures { at, box, circuit, drawing, placed }
import ./gear { Bundle, Cords, Device, Face, Link, Rack }
import ./layout { Spot }
import ./measure { System }
import ./outcomes { searched }
import ./paperwork
import ./plan { Plan }
import ./project { Placement, Project }
import ./settling

pub type Few = Int where 1 <= it <= 3
pub type Unit = Int where 1 <= it <= 7

pub type Sort =
  | load(hundreds: Few, cords: Cords)
  | strip(circuit: Cords, outlets: Few)
  | ups(circuit: Cords, outlets: Few, own_hundreds: Few?)

pub data Sketch {
  sort: Sort,
  height: Cords,
  depth: Few,
  unit: Unit,
  is_rear: Bool,
  is_bolted: Bool,
}

pub type Sketches = List<Sketch> where it.size <= 8

fn device_for(id: Int, sketch: Sketch) -> Device {
  device = match sketch.sort {
    :load(hundreds, cords) => drawing(id, hundreds * 100, cords: cords)
    :strip(wall, outlets) => fixtures.strip(id, wall, outlets: outlets, rating: 400)
    :ups(wall, outlets, own) =>
      fixtures.ups(id, wall, 400, outlets: outlets, own_draw: own.map(it => it * 100))
  }

  Device { ..device, height: sketch.height, depth: sketch.depth * 175, heat: sketch.depth * 150 }
}

pub fn odd_rack(sketches: [Sketch]) -> Project {
  items = List.filled_by(sketches.size, id => {
    it = sketches[id]
    at(
      device_for(id, it),
      it.unit,
      face: if it.is_rear { :rear } else { :front },
      is_bolted: it.is_bolted,
    )
  })

  var saved = placed(items, circuits: [circuit(1, 600), circuit(2, 300)])
  saved.rack = Rack { units: 6 }
  saved.cables = [Bundle { id: 1, kind: :power, length: 1000, count: 2 }]
  for id in 1..items.size {
    saved.links.push(Link { id, from: id, to: id / 2, kind: :usb })
  }

  saved
}

// What the page shows of a project, which leaves out a device that's bolted where it doesn't fit.
fn shown(saved: Project) -> Project { Project { ..saved, placements: Plan.of(saved).placements() } }

// The loose devices that are left out of a project's plan, though the audit finds a spot for them.
pub fn left_out_needlessly(saved: Project) -> Set<Text> {
  before = shown(saved)
  var names = Set<Text>()
  for device in saved.loose_devices().filter(it => not before.placements.has(it.id)) {
    for unit in 1..=6 {
      for face in [Face.front, :rear] {
        var tried = copy before
        tried.placements[device.id] = Placement { spot: Spot { unit, face } }
        if audit.crowded_units(tried).is_empty() { names.add(device.name) }
      }
    }
  }

  names
}

test "an edit that needs no bolted device to move is never refused" (sketches: Sketches) {
  saved = odd_rack(sketches)
  var edits: List<Change> = [
    :set_system(:imperial),
    :put_device(box(99)),
    :put_circuit(circuit(1, 100)),
    :remove_cable(1),
    :arrange(searched(saved, steps: 10).placements()),
  ]

  mounted = shown(saved).placements
  for id, placement in saved.placements {
    if not placement.is_bolted { edits.push(:remove_device(id)) }
    if placement.is_bolted != mounted.has(id) { edits.push(:bolt(id, not placement.is_bolted)) }
  }

  for change in edits {
    expect audit.faults(shown(changes.apply(saved, change))) == []
  }
}

test "a loose device can be moved to any free spot, and is on the floor only if none is" (
  sketches: Sketches,
) {
  saved = settling.settle(odd_rack(sketches))
  before = shown(saved)
  for device in saved.loose_devices() {
    for unit in 1..=6 {
      for face in [Face.front, :rear] {
        var tried = copy before
        tried.placements[device.id] = Placement { spot: Spot { unit, face } }
        if not audit.crowded_units(tried).is_empty() { continue }

        expect before.placements.has(device.id)
        after = shown(changes.apply(saved, :move(device.id, Spot { unit, face })))
        expect tried.placements.all((id, it) => after.placements.get(id)?.spot == it.spot)
      }
    }
  }
}

test "a proposal comes back from being saved just as it was shown" (sketches: Sketches, seed: u8) {
  saved = odd_rack(sketches)
  best = searched(saved, seed: seed, steps: 30)
  after = Plan.of(changes.apply(saved, :arrange(best.placements())))
  expect best.placements().all((id, it) => after.placements().get(id) == it)
}

test "so does one that spares what's built, whatever rack the record is of" (
  marked: Sketches,
  sketches: Sketches,
  seed: u8,
) {
  saved = Project {
    ..odd_rack(sketches),
    built: changes.apply(odd_rack(marked), :mark_built).built,
  }

  best = searched(saved, seed: seed, steps: 30, is_gentle: true)
  after = changes.apply(saved, :arrange(best.placements()))
  expect best.placements().all((id, it) => Plan.of(after).placements().get(id) == it)
  expect audit.faults(shown(after)) == []
}

test "a cord is left unplugged only if no strip could take it" (sketches: Sketches) {
  saved = shown(settling.settle(odd_rack(sketches)))
  strips = saved.devices.filter(it => it.role is :supplies(_))
  for id, _ in saved.placements {
    for strip in strips {
      var tried = copy saved
      tried.placements[id].strips.push(strip.id)
      expect audit.overloads(tried) + audit.strip_faults(tried) != []
    }
  }
}

test "a strip has power just when the audit finds that it should" (sketches: Sketches) {
  saved = settling.settle(odd_rack(sketches))
  expect Plan.of(saved).power.strips.map(it => it.id)
    == audit.live_strips(shown(saved)).map(it => it.id).sorted()
}

data Load { hundreds: Few, cords: Cords, first: Cords, second: Cords }

// Four devices on two small strips, whose ids are 1 and 2. Most such racks are short of power.
fn short_of_power(loads: [Load; 4], outlets: Few) -> Project {
  strips = [1, 2].map(id => at(fixtures.strip(id, id, outlets: outlets + 1), id))
  fed = List.filled_by(
    4,
    i => at(drawing(3 + i, loads[i].hundreds * 100, cords: loads[i].cords), 3 + i),
  )
  var saved = placed(strips[..] + fed, circuits: [circuit(1, 400), circuit(2, 500)])
  for i, load in loads { saved.placements[3 + i].strips = [load.first, load.second] }
  settling.settle(saved)
}

test "a cord is moved if the strip can take it, and nothing loses its power" (
  loads: [Load; 4],
  outlets: Few,
) {
  saved = short_of_power(loads, outlets)
  for id, placement in saved.placements {
    for cord, strip in placement.strips {
      var tried = copy saved
      tried.placements[id].strips[cord] = 3 - strip
      moved = some(changes.apply(saved, :replug(id, cord, 3 - strip))) catch _ { none }
      expect (moved is not none) == (audit.overloads(tried) + audit.strip_faults(tried) == [])

      after = moved else continue
      expect audit.faults(after) == [] and after.placements[id].strips.get(cord) == 3 - strip
      expect tried.placements.all(
        (other, it) => after.placements[other].strips.starts_with(it.strips.first_items(1))
      )
    }
  }
}

test "buying what's on the shopping list leaves nothing to buy" (
  sketches: Sketches,
  system: System,
) {
  var saved = settling.settle(odd_rack(sketches))
  for line in paperwork.shopping_list(paperwork.entries(Plan.of(saved), system, none)) {
    bought = Bundle {
      id: saved.unused_id(),
      kind: line.kind,
      length: line.length,
      count: line.codes.size,
    }

    saved = changes.apply(saved, :add_cables(bought))
  }

  expect Plan.of(saved).wiring.missing() == 0 and audit.faults(shown(saved)) == []
}
