// Moving a device, while the loose ones that are in its way step aside.
import ./gear { Device, Face, Id, Units }
import ./layout { Layout, Mounted, Spot, keeps_bolts }

pub type Refusal = bolted | does_not_fit | blocked_by(name: Text) | no_room

// Returns the free spot that's nearest to `wish`, on the same face if that has one. Of two that
// are as near, it takes the one on the side of the unit `toward`.
pub fn nearest_free(current: Layout, device: Device, wish: Spot, toward: Units = 1) -> Spot? {
  step = if toward > wish.unit { 1 } else { -1 }
  for face in [wish.face, Face.front, Face.rear, Face.post] {
    if not gear.allows(device.mounting, face) { continue }
    for distance in 0..max(current.rack.units, wish.unit) {
      for offset in [distance * step, -distance * step] {
        spot = Spot { unit: Units.of(wish.unit + offset) else continue, face }
        if current.has_room(Mounted { device, spot }) { return spot }
      }
    }
  }

  none
}

// Mounts each device that isn't in the rack yet as low as it will go, if there's room for it.
pub fn mount_low(edit current: Layout, devices: [Device]) {
  claim every id, item in old current.mounted { current.mounted.get(id) == item }
  claim every id, _ in current.mounted {
    (old current.mounted).has(id) or any device in devices { device.id == id }
  }

  for device in devices {
    if current.mounted.has(device.id) { continue }
    spot = nearest_free(current, device, Spot { unit: 1 }) else continue
    _ = current.mount(Mounted { device, spot })
  }
}

pub spec fn has_same_devices(before: Layout, after: Layout) -> Bool {
  (every id, _ in before.mounted { after.mounted.has(id) })
    and (every id, _ in after.mounted { before.mounted.has(id) })
}

pub fn move(current: Layout, id: Id, spot: Spot) -> Layout fails Refusal {
  require current.mounted.has(id)
  claim if succeeds {
    result.mounted.get(id)?.spot == spot and result.rack == current.rack
  }

  claim if succeeds { keeps_bolts(current, result) }
  claim if succeeds { has_same_devices(current, result) }

  lifted = current.mounted[id]
  if lifted.is_bolted { fail Refusal.bolted }

  landed = Mounted { ..lifted, spot }
  var fixed = current.only_bolted()
  if not fixed.mount(landed) { fail why_not(fixed, landed) }

  // Shuffling along toward the gap that's left keeps the devices in order. Where that can't work,
  // as between bolted ones, just those that are in the way go to find room elsewhere.
  loose = current.mounted.values().filter(item => not fixed.mounted.has(item.device.id))
  direction = if spot.unit > lifted.spot.unit { -1 } else { 1 }
  toward_gap = loose.sorted_by(item => item.spot.unit * direction)
  if refill(fixed, toward_gap, lifted.spot.unit) is some(shuffled) { return shuffled }

  displaced_last = loose.sorted_by(item => layout.collide(current.rack, item, landed))
  refill(fixed, displaced_last, lifted.spot.unit) else fail Refusal.no_room
}

// Moves a device to the next place up or down where it can go.
pub fn nudge(current: Layout, id: Id, is_up: Bool) -> Layout fails Refusal {
  require current.mounted.has(id)
  claim if succeeds {
    keeps_bolts(current, result) and has_same_devices(current, result)
  }

  lifted = current.mounted[id]
  if lifted.is_bolted { fail Refusal.bolted }
  for distance in 1..current.rack.units {
    unit = Units.of(lifted.spot.unit + if is_up { distance } else { -distance }) else break
    return move(current, id, Spot { ..lifted.spot, unit }) catch _ { continue }
  }

  fail Refusal.no_room
}

fn why_not(fixed: Layout, landed: Mounted) -> Refusal {
  if not layout.is_inside(fixed.rack, landed) { return :does_not_fit }
  for _, item in fixed.mounted {
    if layout.collide(fixed.rack, item, landed) { return :blocked_by(item.device.name) }
  }

  :no_room
}

// Puts each item back as near to where it was as it can. Returns none if one is left over.
fn refill(fixed: Layout, items: [Mounted], toward: Units) -> Layout? {
  claim if result is some(filled) { filled.rack == fixed.rack }
  claim if result is some(filled) {
    every id, item in fixed.mounted { filled.mounted.get(id) == item }
  }

  claim if result is some(filled) {
    every item in items { filled.mounted.has(item.device.id) }
  }

  claim if result is some(filled) {
    every id, _ in filled.mounted {
      fixed.mounted.has(id) or any item in items { item.device.id == id }
    }
  }

  var filled = fixed
  for item in items {
    spot = try nearest_free(filled, item.device, item.spot, toward: toward)
    if not filled.mount(Mounted { ..item, spot }) { return none }
  }

  filled
}
