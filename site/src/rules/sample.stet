// The projects that a person can start from.
import ./gear {
  Bundle, CableKind, CableLength, Circuit, Color, Cords, Count, Device, Draw, Link, Rack, Role,
  Supply, Watts,
}
import ./layout { Spot }
import ./project { Placement, Project }

pub fn blank() -> Project {
  Project { rack: Rack {}, circuits: [Circuit { id: 1, name: "Wall outlet", limit: 1440 }] }
}

// A rack that grew a box at a time, with its heaviest gear wherever there was room.
pub fn basement() -> Project {
  Project {
    rack: Rack { units: 20 },
    devices: Gear.all.map(it => it.device()),
    links: List.filled_by(links.size, id => Link {
      id,
      from: Int(links[id].0),
      to: Int(links[id].1),
      kind: links[id].2,
    }),
    cables: List.filled_by(cables.size, id => {
      (kind, length, color, count) = cables[id]
      Bundle { id, kind, length, color, count }
    }),
    circuits: [
      Circuit { id: 1, name: "Workshop", limit: 1440 },
      Circuit { id: 2, name: "Laundry room", limit: 1000 },
    ],
    placements: Map.of(Gear.all, it => (Int(it), it.placement())),
  }
}

table Gear | title: Str | look: gear.Look | height: gear.Units | depth: gear.Depth
    | weight: gear.Grams | heat: Watts | unit: gear.Units {
  ups     | "UPS"          | :battery | 2 | 480 | 28_000 | 45  | 1
  router  | "Router"       | :network | 1 | 280 | 3900   | 35  | 4
  modem   | "Modem shelf"  | :shelf   | 2 | 250 | 2200   | 15  | 5
  switch  | "PoE switch"   | :network | 1 | 290 | 4500   | 60  | 8
  host    | "VM host"      | :server  | 2 | 700 | 24_000 | 340 | 9
  builder | "Build server" | :server  | 1 | 640 | 13_000 | 210 | 11
  disks   | "Disk shelf"   | :storage | 2 | 520 | 21_000 | 130 | 13
  nas     | "NAS"          | :storage | 4 | 560 | 27_000 | 180 | 15
  patch   | "Patch panel"  | :patch   | 1 | 90  | 900    | 0   | 20
  pdu     | "Rear PDU"     | :strip   | 1 | 110 | 1800   | 0   | 4
  post    | "Post strip"   | :strip   | 8 | 50  | 1100   | 0   | 10
}

fn draws(watts: Watts, cords: Cords = 1) -> Role { :draws(Draw { watts, cords }) }

fn Gear.role(self) -> Role {
  match self {
    :ups => :supplies(Supply(:circuit(1), outlets: 4, rating: 1000, has_battery: true))
    :pdu => :supplies(Supply(:circuit(2), outlets: 8, rating: 1800))
    :post => :supplies(Supply(:circuit(1), outlets: 6, rating: 1800))
    :patch => :passive
    :host => draws(@heat, cords: 2)
    // Most of what the switch draws leaves the rack over its cables.
    :switch => draws(170)
    :disks | :nas => :draws(Draw { watts: @heat, wants_battery: true })
    :router | :modem | :builder => draws(@heat)
  }
}

fn Gear.device(self) -> Device {
  Device {
    id: Int(self),
    name: @title,
    look: @look,
    height: @height,
    depth: @depth,
    weight: @weight,
    heat: @heat,
    mounting: match self {
      :pdu => :rear
      :post => :post
      :router | :modem => :either
      else => :front
    },
    slides: self is :host | :builder | :nas,
    ports: if @look is :network | :patch | :strip { :faceplate } else { :back },
    role: @role(),
  }
}

fn Gear.placement(self) -> Placement {
  face: gear.Face = match self {
    :pdu => :rear
    :post => :post
    else => :front
  }

  Placement { spot: Spot { unit: @unit, face }, is_bolted: self is :ups | :patch }
}

const links: List<(Gear, Gear, CableKind)> = [
  (:modem, :router, :ethernet), (:router, :switch, :ethernet),
  (:switch, :patch, :ethernet), (:switch, :patch, :ethernet), (:switch, :patch, :ethernet),
  (:host, :switch, :ethernet), (:builder, :switch, :ethernet), (:nas, :switch, :ethernet),
  (:host, :nas, :dac), (:nas, :disks, :sas), (:ups, :nas, :usb),
]

const cables: List<(CableKind, CableLength, Color, Count)> = [
  (:ethernet, 250, :white, 4), (:ethernet, 1000, :red, 1), (:ethernet, 1500, :green, 1),
  (:ethernet, 3000, :blue, 2), (:dac, 3000, :gray, 1), (:sas, 1500, :purple, 1),
  (:usb, 1500, :white, 1), (:power, 1200, :black, 2), (:power, 1500, :black, 2),
  (:power, 1800, :black, 4),
]
