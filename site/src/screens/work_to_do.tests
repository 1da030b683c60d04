// What the page lists as work when a built rack's devices are edited in their forms.
import test_tabs { BrowserTab, css }
import ../browsing { connections, go_to, mark, open_with, piece, set_field, tasks, warnings }
import ../rules/fixtures { circuit, edited, fixed, packed_homelab, strip }
import ../rules/project { Project }

with test_tabs

fn open_and_mark(saved: Project) -> BrowserTab {
  tab = open_with(saved)
  mark(tab)
  tab
}

test "a device that's left out when the rack is marked again comes back with new codes" {
  set_time_limit(120s)
  tab = open_and_mark(packed_homelab())
  set_field(tab, "NAS", "Depth (cm)", "90")
  expect connections(tab).ends_with("NAS | Switch, One end isn't in the rack")
  expect tasks(tab) == ["Unplug D2", "Unplug P2", "Take out NAS from U4 front"]

  mark(tab)
  set_field(tab, "NAS", "Depth (cm)", "40")
  expect tasks(tab) == ["Mount NAS at U4 front", "Run D3", "Run P4"]
}

test "a device that an edit pushed aside stays there when that's typed back, until it's undone" {
  set_time_limit(120s)
  tab = open_and_mark(packed_homelab())
  for height in ["3", "2"] {
    set_field(tab, "Server", "Height (U)", height)
    go_to(tab, "Layout")
    expect [3, 4].map(id => piece(tab, id)) == ["NAS, U6 front", "Switch, U5 front"]
  }

  expect tasks(tab) == [
    "Unplug D2",
    "Unplug P2",
    "Take out NAS from U4 front",
    "Mount NAS at U6 front",
    "Run D2",
    "Run P2",
  ]

  for _ in 0..2 { tab.click("Undo") }
  expect tasks(tab) == [] and tab.is_visible("The rack is built as planned.")
}

test "raising one draw can unplug another device, and lowering it again leaves no work" {
  set_time_limit(120s)
  tab = open_and_mark(packed_homelab())
  set_field(tab, "Server", "Peak draw (W)", "1400")
  go_to(tab, "Layout")
  expect tab.texts(css(".load")) == ["1,420 of 1,440 W"] and warnings(tab) == ["NAS has no power"]
  expect tasks(tab) == ["Unplug P2"]

  set_field(tab, "Server", "Peak draw (W)", "100")
  go_to(tab, "Layout")
  expect tab.texts(css(".load")) == ["170 of 1,440 W"] and warnings(tab) == []
  expect tasks(tab) == []
}

test "a device that becomes a strip loses its cord, and has no step for its own" {
  set_time_limit(120s)
  tab = open_and_mark(packed_homelab())
  set_field(tab, "Switch", "Power supply", "Feeds others")
  expect tasks(tab) == ["Unplug P3"]
}

test "strips' own cords go in the order entered, and one that's then removed is only taken out" {
  set_time_limit(120s)
  pdu_b = fixed(strip(9, 1, rating: 1800), "PDU B")
  tab = open_and_mark(edited(packed_homelab(), [
    :put_circuit(circuit(2, 1440)),
    :put_device(pdu_b),
  ]))
  for name in ["PDU B", "PDU"] { set_field(tab, name, "Plugged into", "Circuit 2") }
  expect tasks(tab)
    == ["Unplug PDU", "Unplug PDU B", "Plug PDU into Circuit 2", "Plug PDU B into Circuit 2"]

  go_to(tab, "Devices")
  tab.click("Remove PDU B")
  expect tasks(tab) == ["Unplug PDU", "Take out PDU B from U6 front", "Plug PDU into Circuit 2"]
}
