// Checks a project against the specification's three rules, slowly and plainly. On purpose, it
// shares no arithmetic with the code that it checks.
import ./gear { Device, Id }
import ./plan { Plan }
import ./project { Project }

pub fn faults(saved: Project) -> List<Text> {
  crowded_units(saved) + overloads(saved) + cable_faults(saved)
}

fn crowded_units(saved: Project) -> List<Text> {
  var found = List<Text>()
  for unit in 1..=120 {
    here = saved.devices.filter(device => {
      spot = saved.placements.get(device.id)?.spot else return false
      spot.face != :post and spot.unit <= unit < spot.unit + device.height
    })

    if here.is_empty() { continue }

    faces = Set.of(here.map(device => saved.placements[device.id].spot.face))
    depth = here.sum(device => Int(device.depth)) + (here.size - 1) * saved.rack.clearance
    if faces.size < here.size or depth > saved.rack.depth or unit > saved.rack.units {
      found.push("U{unit} is crowded")
    }
  }

  found
}

fn overloads(saved: Project) -> List<Text> {
  saved.circuits.filter_map(circuit => {
    fed = saved.devices.filter(device => {
      strips = saved.placements.get(device.id)?.strips else return false
      strips.any(id => saved.device(id)?.supply()?.circuit == circuit.id)
    })

    if fed.sum(device => Int(device.watts())) > circuit.limit {
      some("{circuit.name} is overloaded")
    } else {
      none
    }
  })
}

fn cable_faults(saved: Project) -> List<Text> {
  var found = List<Text>(), left = saved.cables.map(bundle => Int(bundle.count))
  var wanted = saved.links
    .filter(link => saved.placements.has(link.from) and saved.placements.has(link.to))
    .map(link => (link.from, link.to, link.kind))
  for id, placement in saved.placements {
    for strip in placement.strips { wanted.push((id, strip, :power)) }
  }

  for run in Plan.of(saved).wiring.runs {
    (from, to, kind) = (run.need.from.item.device.id, run.need.to.item.device.id, run.need.kind)
    if wanted.find((from, to, kind)) is some(at) {
      wanted.remove(at)
    } else {
      found.push("a run isn't needed")
    }

    bundle = run.cable?.bundle else continue
    left[bundle] -= 1
    if left[bundle] < 0 { found.push("a cable is used twice") }
    if saved.cables[bundle].kind != kind { found.push("a cable is of the wrong kind") }
    if saved.cables[bundle].length * 1000 < microns_needed(saved, from, to, kind == :power) {
      found.push("a cable is too short")
    }
  }

  found + wanted.map(_ => Text("a connection has no run"))
}

data Plug { device: Device, face: gear.Face, is_on_back: Bool, height: Int, setback: Int }

fn plug(saved: Project, id: Id, is_inlet: Bool) -> Plug {
  device = saved.device(id) else panic("a run names a device that isn't listed")
  spot = saved.placements[id].spot
  is_on_back = is_inlet or device.ports == :back
  var setback: Int = if spot.face == :front { 0 } else { saved.rack.depth }
  if is_on_back and spot.face == :front { setback += device.depth }
  if is_on_back and spot.face == :rear { setback -= device.depth }

  Plug {
    device,
    face: spot.face,
    is_on_back,
    height: spot.unit * 44_450 + device.height * 22_225,
    setback,
  }
}

fn microns_needed(saved: Project, from: Id, to: Id, is_cord: Bool) -> Int {
  (a, b) = (plug(saved, from, is_cord), plug(saved, to, false))
  rise = (a.height - b.height).abs()
  var total = rise + ((a.setback - b.setback).abs() + saved.rack.spare) * 1000
  is_direct = a.face == b.face
    and rise == (a.device.height + b.device.height) * 22_225
    and [a, b].all(end => end.face != :post and not end.is_on_back and not end.device.slides)
  for end in [a, b] {
    if end.device.slides { total += end.device.depth * 1000 }
    if not is_direct {
      total += if end.face == :post { end.device.height * 22_225 } else { 225_000 }
    }
  }

  total
}
