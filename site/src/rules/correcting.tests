// In `built_homelab`, bundle 1 is D1's red cable, 2 is the three cords, and 7 is D2's black cable.
import ./fixtures { built_homelab, edited, homelab }
import ./wording
import ./work

fn rows(saved: Project) -> List<Text> {
  saved.cables.map(it => "{it.count} × {wording.bundle(it, :metric)}")
}

// Each step, without the two ends of its cable.
fn steps(saved: Project) -> List<Text> {
  record = saved.built else panic("nothing is built")
  planned = Plan.of(saved)
  left = work.left_to_do(record, planned.layout, paperwork.entries(planned, :metric, record))
  wording.steps(left, record, :metric).map(it => "{it.task}: {it.detail.cut(',').0}")
}

test "a corrected cable stays installed, and another kind of that length and color is left alone" {
  saved =
    edited(built_homelab(), [:correct_cables(7, 1500, :black), :correct_cables(2, 1800, :gray)])
  expect rows(saved) == [
    "1 × 0.8 m red Ethernet cable",
    "3 × 1.8 m gray power cord",
    "1 × 1.5 m black Ethernet cable",
  ]
  expect steps(saved) == []
}

test "a cable that turns out to be too short is replaced, and is unplugged as what it is" {
  expect steps(edited(built_homelab(), [:correct_cables(7, 689, :blue)])) == []
  expect steps(edited(built_homelab(), [:correct_cables(7, 688, :blue)]))
    == ["Unplug D2: 0.69 m blue Ethernet cable", "Run D2: Buy 1 m Ethernet cable"]
}

test "a cable that's no longer needed is corrected too" {
  expect steps(edited(built_homelab(), [:remove_link(6), :correct_cables(7, 2000, :blue)]))
    == ["Unplug D2: 2 m blue Ethernet cable"]
}

test "two rows that come out alike become one, of up to 999" {
  blue = Bundle { id: 9, kind: :ethernet, length: 2000, color: :blue, count: 998 }
  saved = edited(built_homelab(), [:add_cables(blue), :correct_cables(7, 2000, :blue)])
  expect rows(saved)[2..] == ["999 × 2 m blue Ethernet cable"] and steps(saved) == []
  expect apply(saved, :correct_cables(1, 2000, :blue)) fails Refused {
    reason: "There can be at most 999 of one cable.",
  }

  expect apply(saved, :correct_cables(7, 2000, :blue)) == saved
}

test "a row that has gone can't be corrected" {
  expect apply(homelab(), :correct_cables(7, 2000, :blue)) fails Refused { .. }
}

test "a correction doesn't even mount a device that there's room for" {
  saved = Project { ..homelab(), placements: Map() }
  after = apply(saved, :correct_cables(1, 2000, :blue))
  expect after == Project { ..saved, cables: after.cables }
}
