// Typical gear, for a new device's form to start from.
import ./gear { Device, Draw, Look, Supply }

pub table Preset | title: Str | look: Look | height: gear.Units | depth: gear.Depth
    | weight: gear.Grams | watts: gear.Watts {
  thin_server | "1U server"     | :server  | 1 | 650 | 13_000 | 200
  server      | "2U server"     | :server  | 2 | 700 | 24_000 | 350
  storage     | "Storage box"   | :storage | 4 | 550 | 25_000 | 180
  switch      | "Switch"        | :network | 1 | 260 | 3500   | 40
  router      | "Router"        | :network | 1 | 280 | 3500   | 30
  patch       | "Patch panel"   | :patch   | 1 | 90  | 900    | 0
  shelf       | "Shelf"         | :shelf   | 2 | 300 | 3000   | 20
  ups         | "UPS"           | :battery | 2 | 480 | 25_000 | 45
  pdu         | "Rack PDU"      | :strip   | 1 | 110 | 1800   | 0
  upright     | "Upright strip" | :strip   | 8 | 50  | 1000   | 0
}

// Its id and its circuit are left for the form to fill in.
pub fn Preset.device(self) -> Device {
  Device {
    id: 0,
    name: @title,
    look: @look,
    height: @height,
    depth: @depth,
    weight: @weight,
    heat: @watts,
    mounting: match self {
      :pdu => :rear
      :upright => :post
      :switch | :router | :shelf => :either
      else => :front
    },
    slides: @look is :server | :storage,
    ports: if @look is :network | :patch | :strip { :faceplate } else { :back },
    role: match @look {
      :patch => :passive
      :battery => :supplies(Supply(:circuit(0), outlets: 6, rating: 1000, has_battery: true))
      :strip => :supplies(Supply(:circuit(0), outlets: 8, rating: 1800))
      else => :draws(Draw { watts: @watts })
    },
  }
}
