// All that's saved: the gear, where it was last put, and what has been built.
import json { Json }
import ./built { Built }
import ./gear { Bundle, Circuit, Device, Id, Link, Rack, Source }
import ./layout { Spot }
import ./measure { System }

// `strips` has the strip that each of the device's cords goes to. A placement is only a wish, which
// a plan grants if the rules allow it.
pub data Placement is Json { spot: Spot, is_bolted: Bool = false, strips: List<Id> = [] }

pub data Project is Json {
  rack: Rack,
  devices: List<Device> = [],
  links: List<Link> = [],
  cables: List<Bundle> = [],
  circuits: List<Circuit> = [],
  placements: Map<Id, Placement> = Map(),
  system: System = :metric,
  built: Built? = none,
}

pub fn Project.device(self, id: Id) -> Device? { @devices.first_where(device => device.id == id) }

pub fn Project.circuit(self, id: Id) -> Circuit? {
  @circuits.first_where(circuit => circuit.id == id)
}

pub fn Project.name_of(self, source: Source) -> Text? {
  match source {
    :circuit(id) => @circuit(id)?.name
    :ups(id) => @device(id)?.name
  }
}

pub fn Project.is_bolted(self, id: Id) -> Bool { @placements.get(id)?.is_bolted else false }

// The strips that each device's cords were last in.
pub fn Project.wishes(self) -> Map<Id, List<Id>> {
  Map.of_pairs(@placements.map((id, it) => (id, it.strips)))
}

pub fn Project.loose_devices(self) -> List<Device> {
  @devices.filter(device => not @is_bolted(device.id))
}

// If the device was bolted down before, it still is, and in the same spot.
pub spec fn stays_put(before: Map<Id, Placement>, after: Map<Id, Placement>, id: Id) -> Bool {
  was = before.get(id) else return true
  not was.is_bolted or (after.get(id) is some(now) and now.is_bolted and now.spot == was.spot)
}

// A bolted device that `placements` leaves out keeps its spot, though not its strips. A plan
// leaves such a device out if a file has it bolted where it doesn't fit, and that mustn't unbolt
// it.
pub fn Project.with_placements(self, placements: Map<Id, Placement>) -> Project {
  claim identical(result, Project { ..self, placements: result.placements })
  claim every id, placement in placements { result.placements.get(id) == placement }
  claim every device in @devices {
    placements.has(device.id) or stays_put(@placements, result.placements, device.id)
  }

  var merged = placements
  for at, device in @devices {
    invariant every id, _ in merged { placements.has(id) or stays_put(@placements, merged, id) }
    invariant every done in @devices[..at] { merged.has(done.id) or not @is_bolted(done.id) }

    held = @placements.get(device.id) else continue
    if held.is_bolted and not merged.has(device.id) {
      merged[device.id] = Placement { ..held, strips: [] }
    }
  }

  Project { ..copy self, placements: merged }
}

// Only a file that was written by hand gets near this.
const highest_id = 1_000_000_000_000

fn Project.id_lists(self) -> List<List<Id>> {
  [
    @devices.map(it => it.id),
    @links.map(it => it.id),
    @cables.map(it => it.id),
    @circuits.map(it => it.id),
  ]
}

// What's built keeps its id after it's removed, or the next thing entered would be taken for it.
pub fn Project.unused_id(self) -> Id {
  claim result <= highest_id and every ids in @id_lists() { not ids.has(result) }
  claim if @built is some(record) { not record.ids().has(result) }

  // Nor is it that of a circuit or a UPS that a built strip was marked on.
  claim if @built is some(record) {
    every _, item in record.mounted {
      if item.device.supply() is some(supply) { supply.circuit != result and supply.ups != result }
    }
  }

  used = @id_lists().flatten() + (@built?.ids() else [])
  var id = min(used.max() else 0, highest_id - 1) + 1
  while used.has(id) { id -= 1 }
  id
}

pub fn Project.unused_name(self, stem: Str) -> Text {
  var name: Text = stem, number = 1
  while @devices.any(device => device.name == name) {
    number += 1
    name = "{stem} {number}"
  }

  name
}

// Says what's wrong, if the records don't agree with one another.
pub fn Project.flaw(self) -> Text? {
  for ids in @id_lists() {
    if Set.of(ids).size < ids.size or ids.any(id => id > highest_id) {
      return "An id is repeated or too large."
    }
  }

  if @built is some(record) and max(record.highest_data, record.highest_power) > highest_id {
    return "A cable's code is too large."
  }

  for link in @links {
    if link.from == link.to { return "Choose two different devices." }
    if link.kind == :power {
      return "Power cords are planned for you, and aren't connections."
    }

    if @device(link.from) is none or @device(link.to) is none {
      return "A connection needs a device at each end."
    }
  }

  if @circuits.any(circuit => circuit.name.is_blank()) { return "A circuit needs a name." }
  for device in @devices {
    if device.name.is_blank() { return "A device needs a name." }
    if @devices.count(other => other.name == device.name) > 1 {
      return "Two devices would be called {device.name}, and their labels would be mixed up."
    }

    if device.mounting == :post and device.supply() is none {
      return "Only a power strip can stand on the post."
    }

    source = device.source() else continue
    match source {
      :circuit(id) if @circuit(id) is none =>
        return "{device.name} would have no circuit. Plug it into another one first."
      :ups(_) if device.is_ups() => return "A UPS has to be plugged straight into a circuit."
      :ups(id) if @device(id)?.is_ups() != true =>
        return "{device.name} would have no UPS. Plug it into something else first."
      else => {}
    }
  }

  none
}

pub fn from_json(text: Str) -> Project? {
  saved = try json.try_decode<Project>(text)
  if saved.flaw() is none { saved } else { none }
}
