import json
import ./fixtures { built_homelab, edited, homelab, small }
import ./gear { Bundle }
import ./measure { System }
import ./project { Project }
import ./wording

fn owned(saved: Project) -> List<Text> {
  saved.cables.map(it => "{it.count} × {wording.bundle(it, saved.system)}")
}

test "marking records each place and cable, and what was to buy becomes owned" {
  saved = built_homelab()
  record = saved.built else panic("nothing was recorded")
  expect record.mounted.values().map(it => wording.position(it))
    == ["U1 front", "U2–3 front", "U4 front", "U6 front"]
  expect record.cables.map((tie, it) => "{code(tie.kind, it.number)} {it.length} {it.color.name}")
    == ["D1 800 red", "D2 1000 black", "P1 1500 black", "P2 1500 black", "P3 1500 black"]
  expect owned(saved) == [
    "1 × 0.8 m red Ethernet cable",
    "3 × 1.5 m black power cord",
    "1 × 1 m black Ethernet cable",
  ]

  expect edited(saved, [:mark_built]) == saved
  expect edited(saved, [:forget_built]) == Project { ..saved, built: none }
}

test "a cable that's bought by the foot is counted with one that's typed in" {
  typed = Bundle { id: 9, kind: :power, length: measure.Unit.ft.to_base(7.0) else 1 }
  saved =
    edited(Project { ..small(), cables: [], system: :imperial }, [:mark_built, :add_cables(typed)])
  expect owned(saved)
    == ["1 × 10 ft black Ethernet cable", "2 × 5 ft black power cord", "2 × 7 ft black power cord"]
}

test "a length to buy is saved as it's listed" (system: System, needed: CableLength) {
  unit = measure.unit_for(system, :cable)
  length = system.length_to_buy(needed)
  expect system.as_listed(length)
    == unit.to_base(unit.number(length, rounds_up: true).to_float() else 0.0)
}

test "what's entered next never gets the id of something built that was removed" {
  saved = edited(built_homelab(), [:remove_device(4), :remove_cable(7)])
  expect saved.links.is_empty() and saved.unused_id() == 7
}

test "a record reads back from its file, unless it disagrees with itself" {
  text = json.encode(built_homelab())
  expect project.from_json(text) == built_homelab()

  (right, wrong) = each(
    (`"number":2`, `"number":1`),
    (`"number":1`, `"number":0`),
    (`"highest_power":3`, `"highest_power":2`),
    (`"highest_data":2`, `"highest_data":1000000000001`),
    (`"from":3,"to":1`, `"from":9,"to":1`),
    (`{"device":{"id":4`, `{"device":{"id":5`),
  )
  expect project.from_json(text.replace(right, wrong)) is none
}
