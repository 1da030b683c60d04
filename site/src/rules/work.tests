// Examples of the work to do. The two work_random files check it against models of the basement.
import ./changes { Change }
import ./fixtures {
  at, box, built_homelab, chained, circuit, drawing, edited, fixed, homelab, packed_homelab, placed,
  small, stacked, strip, twelve_cords, ups,
}
import ./gear { Bundle, Device, Id, Link, Rack }
import ./layout { Spot }
import ./outcomes { steps, tasks }
import ./presets
import ./project { Project }

fn after(edits: [Change]) -> Project { edited(built_homelab(), edits) }

test "the first steps describe things as they were marked, and the last as they're planned" {
  core = Device { ..homelab().devices[3], name: "Core", weight: 4000, ports: :faceplate }
  saved = after([:remove_link(6), :put_device(core), :move(4, Spot { unit: 12 })])
  expect steps(saved).map(it => "{it.task}: {it.detail}") == [
    "Unplug D1: 0.8 m red Ethernet cable, from Server (U2–3, plug at rear) to Switch (U6, plug at rear)",
    "Unplug D2: 1 m black Ethernet cable, from NAS (U4, plug at rear) to Switch (U6, plug at rear)",
    "Unplug P3: 1.5 m black power cord, from Switch (U6, plug at rear) to PDU (U1, plug at rear)",
    "Take out Switch from U6 front: 3 kg",
    "Mount Core at U12 front: 4 kg",
    "Run D1: Buy 1.5 m Ethernet cable, from Server (U2–3, plug at rear) to Core (U12, plug at front)",
    "Run P3: 1.5 m black power cord, from Core (U12, plug at rear) to PDU (U1, plug at rear)",
  ]
}

test "a cord is unplugged from its device's back, wherever the ports are" {
  saved = edited(small(), [:mark_built, :remove_device(2)])
  expect steps(saved)[..2].map(it => it.detail) == [
    "3 m black Ethernet cable, from Server (U3–4, plug at rear) to Switch (U8, plug at front)",
    "1.5 m black power cord, from Switch (U8, plug at rear) to Strip B (U8, plug at rear)",
  ]
}

test "devices come out from the top down, and go in from the floor up" {
  saved = edited(placed([at(box(1), 5), at(box(2), 1), at(box(3), 9)]), [
    :mark_built,
    :move(1, Spot { unit: 12 }),
    :move(2, Spot { unit: 1, face: :rear }),
    :move(3, Spot { unit: 3 }),
  ])
  expect tasks(saved) == [
    "Take out Box 3 from U9 front",
    "Take out Box 1 from U5 front",
    "Take out Box 2 from U1 front",
    "Mount Box 2 at U1 rear",
    "Mount Box 3 at U3 front",
    "Mount Box 1 at U12 front",
  ]
}

test "a device that grows has moved, and one that's left out isn't mounted again" {
  switch = homelab().devices[3]
  expect tasks(after([:put_device(Device { ..switch, height: 2 })])) == [
    "Unplug D1",
    "Unplug D2",
    "Unplug P3",
    "Take out Switch from U6 front",
    "Mount Switch at U6–7 front",
    "Run D1",
    "Run D2",
    "Run P3",
  ]
  expect tasks(after([:set_rack(Rack { units: 4 })]))
    == ["Unplug D1", "Unplug D2", "Unplug P3", "Take out Switch from U6 front"]
}

test "moving a strip unplugs every cord in it" {
  expect tasks(after([:move(1, Spot { unit: 5 })])) == [
    "Unplug P1",
    "Unplug P2",
    "Unplug P3",
    "Take out PDU from U1 front",
    "Mount PDU at U5 front",
    "Run P1",
    "Run P2",
    "Run P3",
  ]
}

test "codes are in the order of their numbers" {
  links = List.filled_by(11, id => Link { id, from: 1, to: 2, kind: :usb })
  saved = Project { ..placed([at(box(1), 1), at(box(2), 2)]), links }
  expect tasks(edited(saved, [:mark_built, :remove_link(9), :remove_link(1)]))
    == ["Unplug D2", "Unplug D10"]
}

test "a change that's reversed leaves no work, and nor does one that moves nothing" {
  red = Bundle { ..homelab().cables[0], id: 20 }
  edits: List<Change> = each(
    [:move(4, Spot { unit: 12 }), :move(4, Spot { unit: 6 })],
    [:remove_cable(1), :add_cables(red)],
    [:put_device(fixed(box(9), "Disks", kilograms: 30)), :remove_device(9)],
    [:bolt(2, true), :set_system(:imperial), :add_cables(Bundle { ..red, length: 760 })],
    [:put_device(Device { ..homelab().devices[2], name: "Vault", depth: 380, weight: 9000 })],
  )
  expect tasks(after(edits)) == []
}

test "a device that's removed with its cord leaves the other cords alone" {
  expect tasks(after([:remove_device(2), :remove_cable(2)]))
    == ["Unplug D1", "Unplug P1", "Take out Server from U2–3 front"]
}

test "a device that an edit left out goes back to its marked place when that's reversed" {
  switch = homelab().devices[3]
  expect tasks(after([:put_device(Device { ..switch, depth: 900 }), :put_device(switch)])) == []
  expect tasks(after([:set_rack(Rack { units: 4 }), :set_rack(homelab().rack)])) == []
}

test "a cord that an edit unplugged goes back to its marked strip when that's reversed" {
  nas = fixed(drawing(3, 50), "NAS", kilograms: 10)
  paired = fixed(drawing(3, 50, cords: 2), "NAS", kilograms: 10)
  saved = after([
    :put_device(fixed(strip(9, 1), "PDU B")),
    :put_device(paired),
    :replug(3, each(0, 1), 9),
    :mark_built,
  ])
  harmed = each(fixed(drawing(3, 5000), "NAS", kilograms: 10), nas, Device { ..paired, depth: 900 })
  expect tasks(edited(saved, [:put_device(harmed)])).any(it => it.starts_with("Unplug P"))
  expect tasks(edited(saved, [:put_device(harmed), :put_device(paired)])) == []
}

fn battery_on(wall: Id) -> Device { fixed(ups(1, wall, 1000, outlets: 6), "UPS", kilograms: 20) }

const pdu_on_battery = fixed(chained(2, 1), "PDU")

// The UPS and the PDU are on circuit 1, and the NAS is in the PDU.
fn built_with_a_ups() -> Project {
  devices = [battery_on(1), fixed(strip(2, 1), "PDU"), fixed(drawing(3, 50), "NAS", kilograms: 10)]
  edited(stacked(devices, [1440, 1440], cables: twelve_cords), [:replug(3, 0, 2), :mark_built])
}

test "a strip that changes its source is unplugged before all other steps, and plugged in after" {
  saved = edited(built_with_a_ups(), [:put_device(pdu_on_battery), :move(3, Spot { unit: 6 })])
  expect tasks(saved) == [
    "Unplug PDU",
    "Unplug P1",
    "Take out NAS from U3 front",
    "Mount NAS at U6 front",
    "Run P1",
    "Plug PDU into UPS",
  ]
  expect tasks(edited(saved, [:mark_built, :put_device(battery_on(2))]))
    == ["Unplug UPS", "Plug UPS into Circuit 2"]
}

test "it's unplugged under its marked name, and from its marked source even if that was removed" {
  on_battery = edited(built_with_a_ups(), [:put_device(pdu_on_battery), :mark_built])
  (edits, expected): (List<Change>, Text) = each(
    (
      [:put_device(fixed(strip(2, 1), "Strip")), :remove_device(1)],
      "Unplug PDU: Its own cord, from UPS",
    ),
    ([:put_device(battery_on(2))], "Unplug UPS: Its own cord, from Circuit 1"),
    (
      [:put_device(battery_on(2)), :remove_circuit(1)],
      "Unplug UPS: Its own cord, from wherever it's plugged in",
    ),
  )
  first = steps(edited(on_battery, edits))[0]
  expect "{first.task}: {first.detail}" == expected
}

test "one that the plan leaves without power is only unplugged" {
  expect tasks(edited(built_with_a_ups(), [
    :put_circuit(circuit(2, 44)), :put_device(battery_on(2)),
  ])) == ["Unplug UPS"]
  expect tasks(edited(built_with_a_ups(), [:put_device(Device { ..battery_on(2), depth: 900 })]))
    == ["Unplug UPS", "Take out UPS from U1 front"]
}

test "a new circuit isn't taken for a removed one that a strip was marked on" {
  var saved = after([
    :put_circuit(circuit(8, 200)),
    :put_device(fixed(strip(1, 8), "PDU")),
    :mark_built,
    :put_device(fixed(strip(1, 1), "PDU")),
    :remove_circuit(8),
  ])
  garage = gear.Circuit { id: saved.unused_id(), name: "Garage", limit: 1440 }
  saved = edited(saved, [:put_circuit(garage), :put_device(fixed(strip(1, garage.id), "PDU"))])
  expect tasks(saved) == ["Unplug PDU", "Plug PDU into Garage"]
}

// Marked with the NAS at U4 and the Switch at U5, which a shallower rack then leaves out.
fn with_two_left_out() -> Project {
  var saved = packed_homelab()
  for edit device in saved.devices[2..] { device.depth = 700 }
  edited(saved, [:mark_built, :set_rack(Rack { units: 12, depth: 600 })])
}

test "of two devices that come back together, the one whose place is free gets it" {
  panel = Device { ..presets.Preset.patch.device(), id: 20 }
  saved = edited(with_two_left_out(), [:put_device(panel), :set_rack(Rack { units: 12 })])
  expect tasks(saved) == [
    "Unplug D2",
    "Unplug P2",
    "Take out NAS from U4 front",
    "Mount Patch panel at U4 front",
    "Mount NAS at U6 front",
    "Run D2",
    "Run P2",
  ]
}

test "and one that has grown meanwhile doesn't take the other's" {
  nas = Device { ..with_two_left_out().devices[2], height: 2 }
  saved = edited(with_two_left_out(), [:put_device(nas), :set_rack(Rack { units: 12 })])
  expect tasks(saved) == [
    "Unplug D2",
    "Unplug P2",
    "Take out NAS from U4 front",
    "Mount NAS at U6–7 front",
    "Run D2",
    "Run P2",
  ]
}
