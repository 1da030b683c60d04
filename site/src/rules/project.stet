// All that's saved: the gear, and where it was last put.
import json { Json }
import ./gear { Bundle, Circuit, Device, Id, Link, Rack }
import ./layout { Spot }
import ./measure { System }

// `strips` has the strip that each of the device's cords goes to. A placement is only a wish, which
// a plan grants if the rules allow it.
pub data Placement is Json { spot: Spot, is_bolted: Bool = false, strips: List<Id> = [] }

pub data Project is Json {
  rack: Rack,
  devices: List<Device> = [],
  links: List<Link> = [],
  cables: List<Bundle> = [],
  circuits: List<Circuit> = [],
  placements: Map<Id, Placement> = Map(),
  system: System = :metric,
}

pub fn Project.device(self, id: Id) -> Device? { @devices.first_where(device => device.id == id) }

pub fn Project.circuit(self, id: Id) -> Circuit? {
  @circuits.first_where(circuit => circuit.id == id)
}

pub fn Project.is_bolted(self, id: Id) -> Bool { @placements.get(id)?.is_bolted else false }
