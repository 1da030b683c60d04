// Short ways to write gear in the rules' tests.
import ./gear { Depth, Device, Face, Id, Rack, Units }
import ./layout { Layout, Mounted, Spot }

pub fn box(id: Id, height: Units = 1, depth: Depth = 600) -> Device {
  Device { id, name: "Box {id}", height, depth, mounting: :either }
}

pub fn at(device: Device, unit: Units, face: Face = :front, is_bolted: Bool = false) -> Mounted {
  Mounted { device, spot: Spot { unit, face }, is_bolted }
}

pub fn racked(items: [Mounted], units: Units = 12) -> Layout {
  var filled = Layout(Rack { units })
  for item in items {
    if not filled.mount(item) { panic("a test's device doesn't fit") }
  }

  filled
}
