// Every way in which a person can change a project: `apply` makes an edit, and `correct` corrects a
// row of cables.
import ./built { Built, Installed, Tie }
import ./gear { Bundle, CableKind, CableLength, Circuit, Color, Count, Device, Id, Link, Rack }
import ./layout { Layout, Spot }
import ./measure { System }
import ./moves
import ./paperwork { Entry }
import ./plan { Plan }
import ./plugging
import ./project { Placement, Project, stays_put }
import ./settling { recorded, settle }

part correcting
part promises
part marking

// An edit. A `put` replaces the record that has the same id, or else adds one.
pub type Change =
  | set_rack(Rack)
  | set_system(System)
  | put_device(Device)
  | remove_device(Id)
  | add_link(Link)
  | remove_link(Id)
  | add_cables(Bundle)
  | remove_cable(bundle: Id)
  | put_circuit(Circuit)
  | remove_circuit(Id)
  | move(device: Id, to: Spot)
  | nudge(device: Id, is_up: Bool)
  | bolt(device: Id, is_bolted: Bool)
  | replug(device: Id, cord: Size, strip: Id)
  | arrange(Map<Id, Placement>)
  | mark_built
  | forget_built

// `reason` is a sentence for the person to read.
pub data Refused { reason: Text }

const gone = Refused { reason: "That device is no longer in the rack." }

pub fn apply(before: Project, change: Change) -> Project fails Refused {
  claim if succeeds { keeps_promises(before, result, change) }

  // A project with a flaw would be turned down whole when the page next opened.
  claim if succeeds { result.flaw() is none }

  // A bolted device that the page showed is still shown, in the same place.
  claim if succeeds {
    every id, was in plan.layout_of(before).mounted {
      if was.is_bolted and not frees(change, id) {
        plan.layout_of(result).mounted.get(id) is some(now)
          and now.is_bolted
          and now.spot == was.spot
      }
    }
  }

  planned = Plan.of(before)

  // A plan chooses strips where the project names none, and a change mustn't reshuffle those.
  var after = recorded(before, planned)
  make(edit after, change, planned)
  check_flaws(after)
  settled = settle(after)
  prove keeps_bolted(before, settled, change)
  check_bolts(planned.layout, settled)
  settled
}

// `planned` is the plan that the person was looking at.
fn make(edit after: Project, change: Change, planned: Plan) fails Refused {
  claim if succeeds { keeps_promises(old after, after, change) }
  claim if succeeds {
    every device in old after.devices {
      frees(change, device.id) or any kept in after.devices { kept.id == device.id }
    }
  }

  match change {
    :set_rack(rack) => after.rack = rack
    :set_system(system) => after.system = system
    :put_device(device) => put(edit after.devices, device, it => it.id)
    :remove_device(id) => {
      after.devices.retain(device => device.id != id)
      after.links.retain(link => link.from != id and link.to != id)
    }
    :add_link(link) => after.links.push(link)
    :remove_link(id) => after.links.retain(link => link.id != id)
    :add_cables(bundle) => add_cables(edit after.cables, bundle)
    :remove_cable(id) => remove_cable(edit after.cables, id)
    :put_circuit(circuit) => put(edit after.circuits, circuit, it => it.id)
    :remove_circuit(id) => after.circuits.retain(circuit => circuit.id != id)
    :move(id, spot) => rearrange(edit after, id, current => moves.move(current, id, spot))
    :nudge(id, is_up) => rearrange(edit after, id, current => moves.nudge(current, id, is_up))
    :bolt(id, is_bolted) => {
      if not after.placements.has(id) { fail gone }
      after.placements[id].is_bolted = is_bolted
    }
    :replug(id, cord, strip) => replug(edit after, id, cord, strip)
    :arrange(placements) => arrange(edit after, placements)
    :mark_built => mark_built(edit after, planned)
    :forget_built => after.built = none
  }
}

fn check_flaws(after: Project) fails Refused {
  if after.flaw() is some(reason) { fail Refused { reason } }
}

fn must_unbolt(device: Device) -> Refused {
  Refused { reason: "{device.name} would have to move, and it's bolted down. Unbolt it first." }
}

// Refuses a project in which a device that was in the rack is bolted where it no longer fits.
fn check_bolts(before: Layout, after: Project) fails Refused {
  claim succeeds == every id, _ in before.mounted {
    not after.is_bolted(id) or plan.layout_of(after).mounted.has(id)
  }

  current = plan.layout_of(after)
  for id, item in before.mounted {
    if after.is_bolted(id) and not current.mounted.has(id) { fail must_unbolt(item.device) }
  }
}

fn put<T: Copy + Owned>(edit items: List<T>, item: T, id_of: fn(T) -> Id) {
  if items.find_where(it => id_of(it) == id_of(item)) is some(at) {
    items[at] = item
  } else {
    items.push(item)
  }
}

fn add_cables(edit cables: List<Bundle>, added: Bundle) fails Refused {
  at = cables.find_where(it => it.sort() == added.sort()) else return cables.push(added)
  cables[at].count = together(cables[at], added)
}

fn together(a: Bundle, b: Bundle) -> Count fails Refused {
  Count.of(a.count + b.count) else fail Refused { reason: "There can be at most 999 of one cable." }
}

fn remove_cable(edit cables: List<Bundle>, bundle: Id) {
  at = cables.find_where(it => it.id == bundle) else return
  if cables[at].count > 1 { cables[at].count -= 1 } else { cables.remove(at) }
}

fn rearrange(edit saved: Project, id: Id, move: fn(Layout) -> Layout fails moves.Refusal)
    fails Refused {
  planned = Plan.of(saved)
  item = planned.layout.mounted.get(id) else fail gone
  moved = move(planned.layout) catch refusal {
    fail Refused { reason: explain(item.device.name, refusal) }
  }

  saved = recorded(saved, Plan.around(saved, moved, planned.wishes()))
}

fn arrange(edit saved: Project, placements: Map<Id, Placement>) fails Refused {
  claim identical(saved.devices, old saved.devices)
  claim every device in saved.devices {
    stays_put(old saved.placements, saved.placements, device.id)
  }

  for device in saved.devices {
    held = saved.placements.get(device.id) else continue
    wanted = placements.get(device.id) else continue
    if held.is_bolted and not (wanted.is_bolted and wanted.spot == held.spot) {
      fail must_unbolt(device)
    }
  }

  saved = saved.with_placements(placements)
}

fn explain(name: Str, refusal: moves.Refusal) -> Text {
  match refusal {
    :bolted => "{name} is bolted down. Unbolt it to move it."
    :does_not_fit => "{name} can't be mounted there."
    :blocked_by(other) => "{other} is bolted in the way."
    :no_room => "There's no room to move {name} there."
  }
}

// Moves one cord, if its new strip can take it as things are. That may leave room for a device that
// had no power, which then comes before any second cord.
fn replug(edit saved: Project, id: Id, cord: Size, strip: Id) fails Refused {
  planned = Plan.of(saved)
  var wanted = planned.wishes()
  if cord >= (wanted.get(id)?.size else 0) { fail gone }
  wanted[id][cord] = strip
  if not plugging.can_grant(saved, planned.layout, wanted) {
    fail Refused {
      reason: "That strip has no free outlet, or it or what feeds it would be overloaded.",
    }
  }

  saved.placements[id].strips = wanted[id]
}
