// Short ways to write gear and racks in tests. A device starts as a `box`, `drawing`, `strip`,
// `chained` or `ups`, and a project as `placed` or `stacked`.
import ./changes { Change }
import ./gear {
  Bundle, Circuit, Cords, Count, Depth, Device, Draw, Face, Id, Link, Rack, Supply, Units, Watts,
}
import ./layout { Layout, Mounted, Spot }
import ./project { Placement, Project }

pub fn box(id: Id, height: Units = 1, depth: Depth = 600) -> Device {
  Device { id, name: "Box {id}", height, depth, mounting: :either }
}

pub fn drawing(id: Id, watts: Watts, cords: Cords = 1) -> Device {
  Device { ..box(id), role: :draws(Draw { watts, cords }) }
}

pub fn strip(id: Id, circuit: Id, outlets: Count = 8, rating: Watts = 2000) -> Device {
  Device { ..box(id), look: :strip, role: :supplies(Supply { circuit, outlets, rating }) }
}

pub fn chained(id: Id, behind: Id, outlets: Count = 8, rating: Watts = 1800) -> Device {
  Device { ..box(id), look: :strip, role: :supplies(Supply { ups: behind, outlets, rating }) }
}

// It gives off 45 W.
pub fn ups(
  id: Id,
  circuit: Id,
  rating: Watts,
  outlets: Count = 8,
  own_draw: Watts? = none,
) -> Device {
  supply = Supply { circuit, outlets, rating, has_battery: true, own_draw }
  Device { ..box(id), name: "UPS {id}", look: :battery, heat: 45, role: :supplies(supply) }
}

// Makes any of those a named device that's 40 cm deep, and is fixed on the front rails.
pub fn fixed(device: Device, name: Text, kilograms: Int = 2, height: Units = 1) -> Device {
  Device { ..device, name, height, depth: 400, weight: kilograms * 1000, mounting: :front }
}

pub fn at(device: Device, unit: Units, face: Face = :front, is_bolted: Bool = false) -> Mounted {
  Mounted { device, spot: Spot { unit, face }, is_bolted }
}

pub fn racked(items: [Mounted], units: Units = 12) -> Layout {
  var filled = Layout(Rack { units })
  for item in items {
    if not filled.mount(item) { panic("a test's device doesn't fit") }
  }

  filled
}

pub fn circuit(id: Id, limit: Watts) -> Circuit { Circuit { id, name: "Circuit {id}", limit } }

pub fn placed(items: [Mounted], circuits: List<Circuit> = []) -> Project {
  Project {
    rack: Rack { units: 12 },
    devices: items.map(item => item.device),
    circuits,
    placements: Map.of(
      items,
      it => (it.device.id, Placement { spot: it.spot, is_bolted: it.is_bolted }),
    ),
  }
}

// The devices go up the front rails from U1, with no gaps. There's a circuit for each of the
// `limits`, and their ids count from 1.
pub fn stacked(devices: [Device], limits: [Watts], cables: List<Bundle> = []) -> Project {
  items =
    List.filled_by(devices.size, i => at(devices[i], 1 + devices[..i].sum(it => Int(it.height))))
  circuits = List.filled_by(limits.size, i => circuit(i + 1, limits[i]))
  Project { ..placed(items, circuits: circuits), cables }
}

// With these, no cord is to buy.
pub const twelve_cords: List<Bundle> = [Bundle { id: 1, kind: :power, length: 2000, count: 12 }]

// A rack that's small enough to work out by hand. Its cables need these lengths, rounded up, in mm:
//
//     Server to Switch    450 across + 201 up + 700 along + 700 slide + 150 spare = 2201
//     Server to Strip A   450 across + 112 up + 100 along + 700 slide + 150 spare = 1512
//     Server to Strip B   450 across + 201 up + 100 along + 700 slide + 150 spare = 1601
//     Switch to Strip B   450 across +   0 up + 600 along +   0 slide + 150 spare = 1200
pub fn small() -> Project {
  server = Device {
    ..drawing(1, 300, cords: 2),
    name: "Server",
    height: 2,
    depth: 700,
    weight: 20_000,
    heat: 300,
    slides: true,
    mounting: :front,
  }

  switch = Device {
    ..drawing(2, 50),
    name: "Switch",
    depth: 200,
    weight: 3000,
    heat: 40,
    ports: :faceplate,
  }

  strip_a = Device { ..strip(3, 1), name: "Strip A", depth: 100, weight: 1000, ports: :faceplate }
  strip_b = Device { ..strip(4, 2), name: "Strip B", depth: 100, weight: 1000, ports: :faceplate }
  items = [at(server, 3), at(switch, 8), at(strip_a, 1, face: :rear), at(strip_b, 8, face: :rear)]
  Project {
    ..placed(items, circuits: [circuit(1, 1000), circuit(2, 500)]),
    links: [Link { id: 1, from: 1, to: 2, kind: :ethernet }],
    cables: [
      Bundle { id: 1, kind: :ethernet, length: 2100, color: :blue },
      Bundle { id: 2, kind: :power, length: 1800, count: 2 },
    ],
  }
}

// Only a file that was written by hand has this: boxes 1 and 2 are both bolted at U3.
pub fn double_bolted() -> Project {
  heavy = Device { ..box(3), weight: 9000 }
  placed([at(box(1), 3, is_bolted: true), at(box(2), 3, is_bolted: true), at(heavy, 6)])
}

// Its cables need these lengths, and it owns all but the one for D2:
//
//     D1 Server to Switch 756    D2 NAS to Switch 689
//     P1 Server 667    P2 NAS 734    P3 Switch 823
pub fn homelab() -> Project {
  items = [
    at(fixed(strip(1, 1, rating: 1800), "PDU"), 1),
    at(fixed(drawing(2, 100), "Server", kilograms: 20, height: 2), 2),
    at(fixed(drawing(3, 50), "NAS", kilograms: 10), 4),
    at(fixed(drawing(4, 20), "Switch", kilograms: 3), 6),
  ]

  Project {
    ..placed(items, circuits: [circuit(1, 1440)]),
    links: [
      Link { id: 5, from: 2, to: 4, kind: :ethernet },
      Link { id: 6, from: 3, to: 4, kind: :ethernet },
    ],
    cables: [
      Bundle { id: 1, kind: :ethernet, length: 800, color: :red },
      Bundle { id: 2, kind: :power, length: 1500, count: 3 },
    ],
  }
}

pub fn built_homelab() -> Project { edited(homelab(), [:mark_built]) }

// The same gear with no gap, so that the Switch is at U5. Its only cables are twelve cords.
pub fn packed_homelab() -> Project {
  Project { ..stacked(homelab().devices, [1440], cables: twelve_cords), links: homelab().links }
}

pub fn edited(start: Project, edits: [Change]) -> Project {
  var saved = copy start
  for change in edits {
    saved = changes.apply(saved, change) catch refused { panic("{refused.reason}") }
  }

  saved
}

// Turns any generated number into one of the items. A negative one counts back from the last.
pub fn picked<T: Copy + Owned>(items: [T], pick: Int) -> T? {
  if items.is_empty() { none } else { items[pick.floor_mod(items.size)] }
}
