// Racks with two UPSes, three strips that may be plugged into them, and too little power.
import ./audit
import ./changes
import ./fixtures { chained, drawing, stacked, strip, ups }
import ./gear { Cords, Device, Id }
import ./odd_racks { Few }
import ./outcomes { proposed }
import ./plan { Plan }
import ./project { Project }
import ./settling
import ./wording

// The UPSes' ids are 1 and 2, the strips' are 3 to 5, and the loads' are 6 to 9.
type Outlet = Int where 1 <= it <= 5
type Turn = Int where 0 <= it <= 8
data Battery { circuit: Cords, outlets: Few, own_hundreds: Few }
data Pdu { source: Cords, is_on_the_wall: Bool, outlets: Few }
data Load { hundreds: Few, cords: Cords, first: Outlet, second: Outlet }

// `turns` gives the order in which they were entered.
data Chains {
  batteries: [Battery; 2],
  pdus: [Pdu; 3],
  loads: [Load; 4],
  turns: [Turn; 9],
  left_out: Outlet?,
}

fn rack_of(chains: Chains) -> Project {
  var devices = List<Device>()
  for i, it in chains.batteries {
    devices.push(ups(1 + i, it.circuit, 400, outlets: it.outlets, own_draw: it.own_hundreds * 100))
  }

  for i, it in chains.pdus {
    devices.push(
      if it.is_on_the_wall {
        strip(3 + i, it.source, outlets: it.outlets)
      } else {
        chained(3 + i, it.source, outlets: it.outlets, rating: 300)
      }
    )
  }

  for i, it in chains.loads {
    devices.push(drawing(6 + i, it.hundreds * 100, cords: it.cords))
  }

  if chains.left_out is some(id) { devices[id - 1].depth = 900 }

  var saved = stacked(devices, [800, 300])
  saved.devices.sort_by(device => chains.turns[device.id - 1])
  for i, it in chains.loads { saved.placements[6 + i].strips = [it.first, it.second] }
  settling.settle(saved)
}

fn is_sound(saved: Project) -> Bool { audit.overloads(saved) + audit.strip_faults(saved) == [] }

test "no chain is overloaded or broken, as it's entered or proposed" (chains: Chains, seed: u8) {
  saved = rack_of(chains)
  expect audit.faults(saved) == []

  after = proposed(saved, seed: seed, steps: 10)
  expect audit.faults(after) == [] and after.devices == saved.devices
}

test "a strip has power just when its chain is whole, and is warned of if not" (chains: Chains) {
  saved = rack_of(chains)
  planned = Plan.of(saved)
  for device in saved.devices.filter(it => it.id <= 5 and it.id != chains.left_out) {
    has_power = audit.live_strips(saved).has(device)
    expect (planned.power.strip(device.id) is not none) == has_power
    expect (wording.power_warning(planned, device) is none) == has_power
  }
}

test "a cord is left out of a chain, or refused by it, only if it can't be carried" (
  chains: Chains,
) {
  saved = rack_of(chains)
  for id in 6..=9 {
    for outlet in 1..=5 {
      var added = copy saved
      added.placements[id].strips.push(outlet)
      expect not is_sound(added)

      for cord in 0..saved.placements[id].strips.size {
        var moved = copy saved
        moved.placements[id].strips[cord] = outlet
        after = some(changes.apply(saved, :replug(id, cord, outlet))) catch _ { none }
        expect (after is not none) == is_sound(moved)
      }
    }
  }
}
