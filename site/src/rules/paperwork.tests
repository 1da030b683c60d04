import ./fixtures { at, box, placed, small }
import ./gear { Device, Rack }
import ./project { Project }
import ./wording

fn to_buy(saved: Project, system: System) -> List<Text> {
  shopping_list(entries(Plan.of(saved), system))
    .map(it => "{wording.purchase(it, system)}: {it.codes.join(" ")}")
}

test "each cable has a code, and is owned or is to be bought" {
  listed = entries(Plan.of(small()), :metric)
  expect listed.map(it => "{it.code} {wording.cable(it, :metric)}") == [
    "D1 Buy 3 m Ethernet cable",
    "P1 1.8 m black power cord",
    "P2 1.8 m black power cord",
    "P3 Buy 1.5 m power cord",
  ]
}

test "the shopping list counts cables that are alike, in lengths that shops sell" {
  owning_none = Project { ..small(), cables: [] }
  expect to_buy(owning_none, :metric)
    == ["1 × 3 m Ethernet cable: D1", "1 × 1.5 m power cord: P3", "2 × 2 m power cord: P1 P2"]
  expect to_buy(owning_none, :imperial)
    == ["1 × 10 ft Ethernet cable: D1", "2 × 5 ft power cord: P1 P3", "1 × 7 ft power cord: P2"]
}

// It needs 450 across + 1601 up + 2000 along + 4000 slide + 2000 spare = 10,051 mm.
test "a length to buy that's beyond the common ones is rounded up when it's printed" {
  lower = Device { ..box(1, depth: 2000), slides: true }
  upper = Device { ..lower, id: 2, ports: :faceplate }
  saved = Project {
    ..placed([at(lower, 1), at(upper, 37)]),
    rack: Rack { units: 42, depth: 2000, spare: 2000 },
    links: [Link { id: 1, from: 1, to: 2, kind: :fiber }],
  }

  expect to_buy(saved, :metric) == ["1 × 10.06 m fiber cable: D1"]
  expect wording.cable(entries(Plan.of(saved), :metric)[0], :metric) == "Buy 10.06 m fiber cable"
}
