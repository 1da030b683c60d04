// Examples of which strip a cord gets. plugging_random_edits.tests tries the same rules at random.
import ./changes { Change }
import ./fixtures { circuit, drawing, edited, fixed, stacked, strip, twelve_cords }
import ./gear { Count, Device, Rack, Watts }
import ./layout { Spot }
import ./outcomes { first_sentences, loads, tasks, warned }
import ./paperwork
import ./plan { Plan }
import ./presets { Preset }
import ./project { Placement }

fn host(id: Id, name: Text, watts: Watts) -> Device { fixed(drawing(id, watts, cords: 2), name) }

fn adding(preset: Preset) -> Change { :put_device(Device { ..preset.device(), id: 20 }) }

test "a new device goes where there are watts to spare, and takes none from second cords" {
  strips = [fixed(strip(1, 1, outlets: 4), "PDU A"), fixed(strip(2, 2), "PDU B")]
  var saved = stacked(
    strips[..] + [1, 2, 3].map(n => host(2 + n, "Host {n}", 300)),
    [1440, 900],
    cables: twelve_cords,
  )
  for id in 3..=5 { saved.placements[id].strips = [1, 2] }
  saved = edited(saved, [:mark_built, adding(:server)])
  expect saved.placements[20].strips == [1] and loads(saved) == [1250, 900]
  expect tasks(saved) == ["Mount 2U server at U6–7 front", "Run P7"]
}

// The host is in PDU A, and in PDU B's only outlet.
fn built_host(outlets_of_a: Count, more: [Device]) -> Project {
  strips = [
    fixed(strip(1, 1, outlets: outlets_of_a), "PDU A"),
    fixed(strip(2, 2, outlets: 1), "PDU B"),
  ]
  var saved =
    stacked(strips[..] + more + [host(4, "Host", 200)], [1440, 1440], cables: twelve_cords)
  saved.placements[4].strips = [1, 2]
  edited(saved, [:mark_built])
}

test "a new device takes no second cord's outlet while another is free" {
  saved = edited(built_host(8, [fixed(strip(3, 2), "PDU C")]), [adding(:switch)])
  expect saved.placements[20].strips is [1] | [3]
  expect tasks(saved) == ["Mount Switch at U5 front", "Run P3"]
}

test "if none is free, its first cord comes before a second one" {
  saved = edited(built_host(1, []), [adding(:switch)])
  expect saved.placements[20].strips == [2] and saved.placements[4].strips == [1]
  expect first_sentences(warned(saved)) == ["The second cord of Host is unplugged"]
}

test "a device that an edit pushes to another place keeps its outlet" {
  var saved = stacked(
    [
      fixed(strip(1, 1, outlets: 1), "PDU"),
      fixed(drawing(2, 50), "NAS"),
      fixed(drawing(3, 100), "Server"),
    ],
    [1440],
    cables: twelve_cords,
  )
  saved.placements[2].strips = [1]
  saved = edited(saved, [:put_device(Device { ..saved.devices[0], height: 2 })])
  expect saved.placements[2].spot.unit == 4 and saved.placements[2].strips == [1]
}

// The host is in PDU A and PDU B, and the strip `replaced` is then swapped for PDU C.
fn with_a_new_strip(replaced: Id, edits: [Change]) -> Project {
  devices = [fixed(strip(1, 1), "PDU A"), fixed(strip(2, 2), "PDU B"), host(3, "Host", 200)]
  pdu_c = Device { ..strip(20, replaced), name: "PDU C", depth: 110, mounting: :rear }
  edited(
    stacked(devices, [1440, 1440], cables: twelve_cords),
    edits + [:put_device(pdu_c), :remove_device(replaced)],
  )
}

test "when a strip is replaced, one cord stays, and the other goes on a different circuit" {
  (replaced, kept) = each((1, 2), (2, 1))
  edits: List<Change> = each([], [:mark_built])
  saved = with_a_new_strip(replaced, edits)
  expect saved.placements[3].strips == [kept, 20]
  expect loads(saved) == [200, 200] and warned(saved) == []
}

test "so only the freed cord is run again" {
  saved = with_a_new_strip(1, [:mark_built])
  listed = paperwork.entries(Plan.of(saved), :metric, saved.built)
  expect listed.map(it => "{it.code} {it.need.to.item.device.name}") == ["P2 PDU B", "P3 PDU C"]
  expect tasks(saved)
    == ["Unplug P1", "Take out PDU A from U1 front", "Mount PDU C at U1 rear", "Run P3"]
}

test "a freed cord goes on a different circuit, even if both were marked in the other strip" {
  devices = [
    fixed(strip(1, 1), "PDU A"), fixed(strip(2, 2), "PDU B"), fixed(strip(3, 1), "PDU C"),
    host(4, "Host", 200),
  ]
  var saved = stacked(devices, [1440, 1440], cables: twelve_cords)
  saved.placements[4].strips = [2, 2]
  saved = edited(saved, [:mark_built, :replug(4, each(0, 1), 1), :remove_device(1)])
  expect saved.placements[4].strips == [2, 3]
}

test "of two cords that get power again together, the one whose strip is free goes back to it" {
  strips = [1, 2, 3].map(id => fixed(strip(id, 1, outlets: 1), "PDU {["A", "B", "C"][id - 1]}"))
  fed = [fixed(drawing(4, 100), "Server"), fixed(drawing(5, 50), "NAS")]
  saved = edited(stacked(strips[..] + fed, [1440], cables: twelve_cords), [
    :mark_built,
    :put_circuit(circuit(1, 14)),
    :remove_device(1),
    :put_circuit(circuit(1, 1440)),
  ])
  expect saved.placements[4].strips == [3] and saved.placements[5].strips == [2]
  expect tasks(saved) == ["Unplug P1", "Take out PDU A from U1 front", "Run P3"]
}

// Strips 1 to 4 have an outlet each. Host 5 is in 1 and 2, and the server is in 3. Both are left
// out while the `edits` are made.
fn after_a_return(more: [Device], edits: [Change]) -> Project {
  strips = [1, 2, 3, 4].map(id => fixed(strip(id, 1, outlets: 1), "PDU {id}"))
  deep =
    [host(5, "Host", 50), fixed(drawing(6, 100), "Server")].map(it => Device { ..it, depth: 700 })
  var saved = stacked(strips[..] + deep + more, [1440], cables: twelve_cords)
  saved.placements[5].strips = [1, 2]
  saved.placements[6].strips = [3]
  saved = edited(saved, [:mark_built, :set_rack(Rack { units: 12, depth: 600 })])
  edited(saved, edits + [:set_rack(Rack { units: 12 })])
}

test "a second cord goes back to its strip too, if a first cord has somewhere else to go" {
  saved = after_a_return([], [:remove_device(3)])
  expect saved.placements[5].strips == [1, 2] and saved.placements[6].strips == [4]
}

test "if it hasn't, that second cord gives way, and not one that's plugged in" {
  saved = after_a_return(
    [fixed(strip(7, 1, outlets: 1), "PDU 7"), host(8, "Other", 20)],
    [:remove_device(3)],
  )
  expect saved.placements[8].strips == [4, 7]
  expect saved.placements[5].strips == [1] and saved.placements[6].strips == [2]
}

test "a device that a file has bolted where it doesn't fit has no hold on an outlet" {
  fed = [fixed(drawing(2, 50), "NAS"), fixed(drawing(3, 100), "Server")]
  strips = [fixed(strip(1, 1, outlets: 1), "PDU A"), fixed(strip(4, 1), "PDU B")]
  var saved = stacked(fed[..] + strips, [1440], cables: twelve_cords)
  for id in [2, 3] {
    saved.placements[id] = Placement { spot: Spot { unit: 1 }, is_bolted: true, strips: [1] }
  }

  saved = edited(saved, [:bolt(3, false)])
  expect saved.placements[2].strips == [1] and saved.placements[3].strips == [4]
}
