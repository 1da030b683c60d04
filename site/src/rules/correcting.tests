// In `built_homelab`, bundle 1 is D1's red cable, 2 is the three cords, and 7 is D2's black cable.
import json
import ./fixtures { built_homelab, edited, homelab }
import ./outcomes { steps }
import ./project
import ./wording

fn rows(saved: Project) -> List<Text> {
  saved.cables.map(it => "{it.count} × {wording.bundle(it, :metric)}")
}

// Each step, without the two ends of its cable.
fn in_short(saved: Project) -> List<Text> {
  steps(saved).map(it => "{it.task}: {it.detail.cut(',').0}")
}

test "a corrected cable stays installed, and another kind of that length and color is left alone" {
  saved = correct(correct(built_homelab(), 7, 1500, :black), 2, 1800, :gray)
  expect rows(saved) == [
    "1 × 0.8 m red Ethernet cable",
    "3 × 1.8 m gray power cord",
    "1 × 1.5 m black Ethernet cable",
  ]
  expect in_short(saved) == []
}

test "a cable that turns out to be too short is replaced, and is unplugged as what it is" {
  expect in_short(correct(built_homelab(), 7, 689, :blue)) == []
  expect in_short(correct(built_homelab(), 7, 688, :blue))
    == ["Unplug D2: 0.69 m blue Ethernet cable", "Run D2: Buy 1 m Ethernet cable"]
}

test "a cable that's no longer needed is corrected too" {
  expect in_short(correct(edited(built_homelab(), [:remove_link(6)]), 7, 2000, :blue))
    == ["Unplug D2: 2 m blue Ethernet cable"]
}

test "two rows that come out alike become one, of up to 999" {
  blue = Bundle { id: 9, kind: :ethernet, length: 2000, color: :blue, count: 998 }
  saved = correct(edited(built_homelab(), [:add_cables(blue)]), 7, 2000, :blue)
  expect rows(saved)[2..] == ["999 × 2 m blue Ethernet cable"] and in_short(saved) == []
  expect correct(saved, 1, 2000, :blue) fails Refused {
    reason: "There can be at most 999 of one cable.",
  }

  expect correct(saved, 7, 2000, :blue) == saved
}

test "a row that has gone can't be corrected" {
  expect correct(homelab(), 7, 2000, :blue) fails Refused { .. }
}

test "a correction doesn't even mount a device that there's room for" {
  saved = Project { ..homelab(), placements: Map() }
  after = correct(saved, 1, 2000, :blue)
  expect after == Project { ..saved, cables: after.cables }
}

test "a cable that was taken off the list isn't corrected with those that are left" {
  saved = correct(edited(built_homelab(), [:remove_cable(2)]), 2, 1800, :gray)
  expect in_short(saved) == ["Unplug P3: 1.5 m black power cord", "Run P3: Buy 1 m power cord"]
  expect in_short(edited(saved, [:add_cables(Bundle { id: 9, kind: :power, length: 1500 })])) == []
}

test "the cable that's left is the one in use, even if a lower code had one like it" {
  alike = correct(built_homelab(), 7, 800, :red)
  saved = correct(edited(alike, [:remove_link(5), :remove_cable(7)]), 7, 2000, :blue)
  expect in_short(saved) == ["Unplug D1: 0.8 m red Ethernet cable"]
}

test "a corrected cable isn't lost to a lower code that had one like it" {
  before = edited(built_homelab(), [:remove_cable(1)])
  saved = correct(before, 7, 800, :red)
  expect in_short(saved)
    == ["Unplug D1: 0.8 m red Ethernet cable", "Run D1: Buy 1 m Ethernet cable"]
  expect project.from_json(json.encode(saved)) == saved

  // D1's own is still installed if it's entered again.
  expect in_short(edited(saved, [:add_cables(homelab().cables[0])])) == []
  expect in_short(correct(saved, 7, 1000, :black)) == in_short(before)
}

test "saving a row as it is changes nothing, even if too few are owned" {
  saved = edited(built_homelab(), [:remove_cable(2)])
  expect correct(saved, 2, 1500, :black) == saved
}

test "of two rows that a file has alike, only the one that's corrected changes" {
  var saved = built_homelab()
  saved.cables[1].count = 2
  saved.cables.push(Bundle { id: 9, kind: :power, length: 1500 })
  saved = correct(saved, 9, 1800, :gray)
  expect saved.cables.filter(it => it.kind == :power).map(it => (Int(it.count), it.color))
    == [(2, :black), (1, :gray)]
  expect in_short(saved) == []
}

test "a record from before there were corrections opens as it was" {
  older = json.encode(built_homelab()).replace(`,"is_last_in_line":false`, "")
  expect older != json.encode(built_homelab()) and project.from_json(older) == built_homelab()
}

type Few = Int where 0 <= it <= 2

// With so few sorts of cord, rows often meet. The shortest reaches for P1 and P2, but not for P3.
fn cord(sort: Few) -> Bundle {
  Bundle { id: 10 + sort, kind: :power, length: 750 + 100 * sort }
}

// Which length of cord each of P1, P2 and P3 still has installed, if any.
fn kept(saved: Project) -> List<Int?> {
  record = saved.built else panic("nothing is built")
  paperwork.entries(Plan.of(saved), :metric, record)[2..]
    .map(it => if it.keeps_its_cable(record) { some(it.length) } else { none })
}

test "whatever has come off the list, a correction costs no cord a cable that still reaches" (
  rounds: List<(Few, Few, Few?, Few?)>,
) {
  cables = [cord(0), cord(1), cord(2)].list()
  var saved = edited(Project { ..homelab(), cables }, [:mark_built])
  for (from, to, gained, lost) in rounds.first_items(8) {
    if gained is some(sort) {
      saved = apply(saved, :add_cables(Bundle { ..cord(sort), id: saved.unused_id() }))
    }

    if lost is some(sort)
        and saved.cables.first_where(it => it.sort() == cord(sort).sort()) is some(row) {
      saved = apply(saved, :remove_cable(row.id))
    }

    row = saved.cables.first_where(it => it.sort() == cord(from).sort()) else continue
    before = kept(saved)
    saved = correct(saved, row.id, cord(to).length, :black)
    for at, needed in [667, 734, 823] {
      had = before[at] else continue
      length = if had == row.length { cord(to).length } else { had }
      expect kept(saved)[at] == if length >= needed { some(length) } else { none }
    }
  }
}
