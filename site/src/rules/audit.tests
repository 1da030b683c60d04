// Checks a project against the specification's three rules, slowly and plainly. On purpose, it
// shares no arithmetic with the code that it checks.
import ./fixtures { at, box, circuit, drawing, placed }
import ./gear { Device, Id }
import ./plan { Plan }
import ./project { Project }

pub fn faults(saved: Project) -> List<Text> {
  crowded_units(saved) + overloads(saved) + strip_faults(saved) + cable_faults(saved)
}

pub fn crowded_units(saved: Project) -> List<Text> {
  var found = List<Text>()
  for unit in 1..=120 {
    here = saved.devices.filter(device => {
      spot = saved.placements.get(device.id)?.spot else return false
      spot.face != :post and spot.unit <= unit < spot.unit + device.height
    })

    if here.is_empty() { continue }

    faces = Set.of(here.map(device => saved.placements[device.id].spot.face))
    depth = here.sum(device => Int(device.depth)) + (here.size - 1) * saved.rack.clearance
    if faces.size < here.size or depth > saved.rack.depth or unit > saved.rack.units {
      found.push("U{unit} is crowded")
    }
  }

  found
}

fn own_draw(device: Device) -> Int {
  :supplies(supply) = device.role else return 0
  if supply.has_battery { supply.own_draw else device.heat } else { 0 }
}

fn ups_of(saved: Project, strip: Id) -> Id? { saved.device(strip)?.supply()?.ups }

// The strips and UPSes that have power. Each is taken in the order that it was entered.
pub fn live_strips(saved: Project) -> List<Device> {
  mounted = saved.devices.filter(it => saved.placements.has(it.id))
  var found = List<Device>()
  for device in mounted {
    :supplies(supply) = device.role else continue
    if supply.ups is not none { continue }
    wall = saved.circuits.first_where(it => it.id == supply.circuit) else continue
    taken = found.filter(it => it.supply()?.circuit == wall.id).sum(own_draw)
    if taken + own_draw(device) <= wall.limit { found.push(device) }
  }

  found + found.flat_map(ups => {
    mounted
      .filter(it => it.supply()?.ups == ups.id)
      .first_items(ups.supply()?.outlets else 0)
      .list()
  })
}

pub fn overloads(saved: Project) -> List<Text> {
  saved.circuits.filter_map(circuit => {
    fed = saved.devices.filter(device => {
      strips = saved.placements.get(device.id)?.strips else return false
      strips.any(id => saved.device(ups_of(saved, id) else id)?.supply()?.circuit == circuit.id)
    })

    idle = live_strips(saved).filter(it => it.supply()?.circuit == circuit.id).sum(own_draw)
    if idle + fed.sum(device => Int(device.watts())) > circuit.limit {
      some("{circuit.name} is overloaded")
    } else {
      none
    }
  })
}

pub fn strip_faults(saved: Project) -> List<Text> {
  var found = List<Text>()
  for strip in saved.devices {
    :supplies(supply) = strip.role else continue
    var cords: Int = live_strips(saved).count(it => it.supply()?.ups == strip.id), watts = 0
    for device in saved.devices {
      outlets = saved.placements.get(device.id)?.strips else []
      cords += outlets.count(id => id == strip.id)
      is_through = outlets.any(id => id == strip.id or ups_of(saved, id) == strip.id)
      if is_through and device.role is :draws(draw) { watts += draw.watts }
    }

    if cords > supply.outlets { found.push("{strip.name} has too few outlets") }
    if watts > supply.rating { found.push("{strip.name} is over its rating") }
    if cords > 0 and not saved.placements.has(strip.id) {
      found.push("{strip.name} isn't mounted")
    } else if cords > 0 and not live_strips(saved).has(strip) {
      found.push("{strip.name} has no power")
    }
  }

  for device in saved.devices {
    plugged = saved.placements.get(device.id)?.strips.size else 0
    cords = if device.role is :draws(draw) { Int(draw.cords) } else { 0 }
    if plugged > cords { found.push("{device.name} has too few cords") }
  }

  found
}

fn cable_faults(saved: Project) -> List<Text> {
  var found = List<Text>(), left = saved.cables.map(bundle => Int(bundle.count))
  var wanted = saved.links
    .filter(link => saved.placements.has(link.from) and saved.placements.has(link.to))
    .map(link => (link.from, link.to, link.kind))
  for id, placement in saved.placements {
    for strip in placement.strips { wanted.push((id, strip, :power)) }
  }

  for run in Plan.of(saved).wiring.runs {
    (from, to, kind) = (run.need.from.item.device.id, run.need.to.item.device.id, run.need.kind)
    if wanted.find((from, to, kind)) is some(at) {
      wanted.remove(at)
    } else {
      found.push("a run isn't needed")
    }

    bundle = run.cable?.bundle else continue
    left[bundle] -= 1
    if left[bundle] < 0 { found.push("a cable is used twice") }
    if saved.cables[bundle].kind != kind { found.push("a cable is of the wrong kind") }
    if saved.cables[bundle].length * 1000 < microns_needed(saved, from, to, kind == :power) {
      found.push("a cable is too short")
    }
  }

  found + wanted.map(_ => Text("a connection has no run"))
}

data Plug { device: Device, face: gear.Face, is_on_back: Bool, height: Int, setback: Int }

fn plug(saved: Project, id: Id, is_inlet: Bool) -> Plug {
  device = saved.device(id) else panic("a run names a device that isn't listed")
  spot = saved.placements[id].spot
  is_on_back = is_inlet or device.ports == :back
  var setback: Int = if spot.face == :front { 0 } else { saved.rack.depth }
  if is_on_back and spot.face == :front { setback += device.depth }
  if is_on_back and spot.face == :rear { setback -= device.depth }

  Plug {
    device,
    face: spot.face,
    is_on_back,
    height: spot.unit * 44_450 + device.height * 22_225,
    setback,
  }
}

fn microns_needed(saved: Project, from: Id, to: Id, is_cord: Bool) -> Int {
  (a, b) = (plug(saved, from, is_cord), plug(saved, to, false))
  rise = (a.height - b.height).abs()
  var total = rise + ((a.setback - b.setback).abs() + saved.rack.spare) * 1000
  is_direct = a.face == b.face
    and rise == (a.device.height + b.device.height) * 22_225
    and [a, b].all(end => end.face != :post and not end.is_on_back and not end.device.slides)
  for end in [a, b] {
    if end.device.slides { total += (end.device.travel else end.device.depth) * 1000 }
    if end.face == :post { total += end.device.height * 22_225 }
  }

  if not is_direct and [a, b].any(end => end.face != :post) { total += 450_000 }

  total
}

test "the audit passes a strip that's just full, and notices each way to overfill it" {
  pdu = fixtures.strip(3, 1, outlets: 3)
  items = [at(drawing(1, 1500, cords: 2), 1), at(drawing(2, 500), 2), at(pdu, 3), at(box(4), 4)]
  var saved = placed(items, circuits: [circuit(1, 5000)])
  saved.placements[1].strips = [3, 3]
  saved.placements[2].strips = [3]
  expect faults(saved) == []

  saved.devices[1] = drawing(2, 501)
  saved.placements[4].strips = [3]
  _ = saved.placements.swap_remove(3)
  expect strip_faults(saved) == [
    "Box 3 has too few outlets",
    "Box 3 is over its rating",
    "Box 3 isn't mounted",
    "Box 4 has too few cords",
  ]
}
