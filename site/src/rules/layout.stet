// Where the devices are in the rack, and the rule that keeps them out of each other's way.
import json { Json }
import ./gear { Device, Face, Id, Rack, Units }

// `unit` is the lowest unit that a device takes. Units count from 1 at the floor.
pub data Spot is Json { unit: Units, face: Face = :front }

pub data Mounted is Json { device: Device, spot: Spot, is_bolted: Bool = false }

pub fn Mounted.top(self) -> Int { @spot.unit + @device.height - 1 }

pub fn is_inside(rack: Rack, item: Mounted) -> Bool {
  item.top() <= rack.units
    and item.device.depth <= rack.depth
    and gear.allows(item.device.mounting, item.spot.face)
}

pub fn collide(rack: Rack, a: Mounted, b: Mounted) -> Bool {
  if a.top() < b.spot.unit or b.top() < a.spot.unit { return false }
  if a.spot.face == b.spot.face { return true }
  if a.spot.face == :post or b.spot.face == :post { return false }
  a.device.depth + b.device.depth + rack.clearance > rack.depth
}

// Whether one sits directly on top of the other.
pub fn are_stacked(a: Mounted, b: Mounted) -> Bool {
  a.top() + 1 == b.spot.unit or b.top() + 1 == a.spot.unit
}

pub type Layout { pub readonly rack: Rack, pub readonly mounted: Map<Id, Mounted> }
  claim every id, item in @mounted { item.device.id == id and is_inside(@rack, item) }
  claim every i, a in @mounted {
    every j, b in @mounted { i == j or not collide(@rack, a, b) }
  }

pub fn Layout.new(rack: Rack) -> Layout { Layout { rack, mounted: Map() } }

pub fn Layout.has_room(self, item: Mounted) -> Bool {
  is_inside(@rack, item) and @mounted.all((_, other) => not collide(@rack, item, other))
}

// Returns false if there's no room, or if the device is in the rack already.
pub fn Layout.mount(edit self, item: Mounted) -> Bool {
  claim result == (not (old @mounted).has(item.device.id) and (old self).has_room(item))
  claim if result { @mounted.get(item.device.id) == item } else { identical(self, old self) }
  claim every id: Id {
    id == item.device.id or @mounted.get(id) == (old @mounted).get(id)
  }

  claim @rack == old @rack

  if @mounted.has(item.device.id) or not @has_room(item) { return false }
  @mounted[item.device.id] = item
  true
}

pub spec fn keeps_bolts(before: Layout, after: Layout) -> Bool {
  every id, item in before.mounted { not item.is_bolted or after.mounted.get(id) == item }
}

pub fn Layout.only_bolted(self) -> Layout {
  claim keeps_bolts(self, result) and result.rack == @rack

  Layout { rack: @rack, mounted: @mounted.filter((_, item) => item.is_bolted) }
}

spec fn takes_unit(item: Mounted, unit: Int) -> Bool {
  item.spot.face != :post and item.spot.unit <= unit < item.spot.unit + item.device.height
}

// The rule in the specification's own terms, which doesn't lean on `collide`.
pub proof fn sharing_a_unit_needs_the_depth(layout: Layout, unit: Int) {
  claim every i, a in layout.mounted {
    every j, b in layout.mounted {
      if i != j and takes_unit(a, unit) and takes_unit(b, unit) {
        a.spot.face != b.spot.face
          and a.device.depth + b.device.depth + layout.rack.clearance <= layout.rack.depth
      }
    }
  }

  claim every _, item in layout.mounted {
    if takes_unit(item, unit) {
      1 <= unit <= layout.rack.units and item.device.depth <= layout.rack.depth
    }
  }
}

// The rule above lets off what's on the post, so nothing may be put there that belongs on the
// rails.
pub proof fn each_is_mounted_as_entered(layout: Layout) {
  claim every _, item in layout.mounted {
    match item.spot.face {
      :front => item.device.mounting is :front | :either
      :rear => item.device.mounting is :rear | :either
      :post => item.device.mounting == :post
    }
  }

  claim every _, item in layout.mounted {
    item.spot.unit + item.device.height - 1 <= layout.rack.units
      and item.device.depth <= layout.rack.depth
  }
}
