import ./fixtures { at, box, built_homelab, drawing, edited, fixed, placed, small, stacked, strip }
import ./gear { Device, Rack }
import ./project { Project }
import ./wording

fn to_buy(saved: Project, system: System) -> List<Text> {
  shopping_list(entries(Plan.of(saved), system, saved.built))
    .map(it => "{wording.purchase(it, system)}: {it.codes.join(" ")}")
}

test "each cable has a code, and is owned or is to be bought" {
  listed = entries(Plan.of(small()), :metric, none)
  expect listed.map(it => "{it.code} {wording.cable(it, :metric)}") == [
    "D1 Buy 3 m Ethernet cable",
    "P1 1.8 m black power cord",
    "P2 1.8 m black power cord",
    "P3 Buy 1.5 m power cord",
  ]
}

test "the shopping list counts cables that are alike, in lengths that shops sell" {
  owning_none = Project { ..small(), cables: [] }
  expect to_buy(owning_none, :metric)
    == ["1 × 3 m Ethernet cable: D1", "1 × 1.5 m power cord: P3", "2 × 2 m power cord: P1 P2"]
  expect to_buy(owning_none, :imperial)
    == ["1 × 10 ft Ethernet cable: D1", "2 × 5 ft power cord: P1 P3", "1 × 7 ft power cord: P2"]
}

// It needs 450 across + 1601 up + 2000 along + 4000 slide + 2000 spare = 10,051 mm.
test "a length to buy that's beyond the common ones is rounded up when it's printed" {
  lower = Device { ..box(1, depth: 2000), slides: true }
  upper = Device { ..lower, id: 2, ports: :faceplate }
  saved = Project {
    ..placed([at(lower, 1), at(upper, 37)]),
    rack: Rack { units: 42, depth: 2000, spare: 2000 },
    links: [Link { id: 1, from: 1, to: 2, kind: :fiber }],
  }

  expect to_buy(saved, :metric) == ["1 × 10.06 m fiber cable: D1"]
  expect wording.cable(entries(Plan.of(saved), :metric, none)[0], :metric)
    == "Buy 10.06 m fiber cable"
}

fn codes(saved: Project) -> List<Text> {
  entries(Plan.of(saved), saved.system, saved.built)
    .map(it => "{it.code} {it.need.from.item.device.name}–{it.need.to.item.device.name}")
}

fn connected(saved: Project, from: Id, to: Id) -> Project {
  edited(saved, [:add_link(Link { id: saved.unused_id(), from, to, kind: :ethernet })])
}

test "new connections are numbered after the marked ones, in the usual order" {
  saved = connected(connected(built_homelab(), 2, 3), 1, 4)
  expect codes(saved)[..4]
    == ["D1 Server–Switch", "D2 NAS–Switch", "D3 PDU–Switch", "D4 Server–NAS"]
  expect codes(edited(saved, [:mark_built])) == codes(saved)
  expect codes(edited(saved, [:forget_built]))[..4]
    == ["D1 PDU–Switch", "D2 Server–NAS", "D3 Server–Switch", "D4 NAS–Switch"]
}

test "a connection that's removed and entered again is new, even the last one entered" {
  var saved = edited(connected(built_homelab(), 2, 3), [:mark_built])
  saved = connected(edited(saved, [:remove_link(saved.links[2].id)]), 2, 3)
  expect codes(saved)[..3] == ["D1 Server–Switch", "D2 NAS–Switch", "D4 Server–NAS"]
}

test "of two connections that are alike, the one that's left keeps its own code" {
  saved = edited(connected(built_homelab(), 2, 4), [:mark_built, :remove_link(5)])
  expect codes(saved)[..2] == ["D2 NAS–Switch", "D3 Server–Switch"]
}

test "a code isn't given again, however many records ago its cable went" {
  var saved = edited(built_homelab(), [:remove_device(4), :mark_built, :mark_built])
  saved = connected(edited(saved, [:put_device(fixed(drawing(9, 60), "Mini PC"))]), 2, 3)
  expect codes(saved) == ["D3 Server–NAS", "P1 Server–PDU", "P2 NAS–PDU", "P4 Mini PC–PDU"]
}

test "a cord in another strip is a new cord, and is the old one if it goes back" {
  saved = edited(built_homelab(), [:put_device(fixed(strip(9, 1), "PDU B")), :replug(3, 0, 9)])
  expect codes(saved)[2..] == ["P1 Server–PDU", "P3 Switch–PDU", "P4 NAS–PDU B"]
  expect codes(edited(saved, [:replug(3, 0, 1)])) == codes(built_homelab())
}

test "a device's two cords go by their strips, and in one strip the lower code stays" {
  saved = edited(
    stacked([drawing(1, 100, cords: 2), fixed(strip(2, 1), "A"), fixed(strip(3, 1), "B")], [1000]),
    [
      :replug(1, 1, 3),
      :mark_built,
    ],
  )
  expect codes(saved) == ["P1 Box 1–A", "P2 Box 1–B"]
  expect codes(edited(saved, [:replug(1, 0, 3), :replug(1, 1, 2)])) == codes(saved)

  together = edited(saved, [:replug(1, 0, 3), :mark_built])
  expect codes(together) == ["P2 Box 1–B", "P3 Box 1–B"]
  expect codes(edited(together, [:replug(1, each(0, 1), 2)])) == ["P2 Box 1–B", "P4 Box 1–A"]
}
