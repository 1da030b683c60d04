// Marking a rack as built, and the work, labels and proposals that the page then gives.
import test_tabs { BrowserTab, css, open_tab }
import ../browsing {
  add_cables, cables, cells, choose, connect, connections, each_way_back, go_to, labels, open_with,
  piece, propose, saved_in, set_field, tasks, to_buy,
}
import ../rules/changes
import ../rules/fixtures {
  box, built_homelab, drawing, edited, fixed, homelab, stacked, strip, twelve_cords,
}
import ../rules/gear { Device, Rack }

with test_tabs

test "marking leaves nothing to buy, and it and forgetting can both be undone" {
  tab = open_with(homelab())
  expect to_buy(tab) == ["1 × 1 m Ethernet cable for D2"] and tab.is_disabled("Forget what's built")
  tab.click("Mark as built")
  expect to_buy(tab) == [] and saved_in(tab) == built_homelab()
  tab.click("Forget what's built")
  expect to_buy(tab) == [] and saved_in(tab).built is none

  tab.click("Undo")
  expect saved_in(tab) == built_homelab()
  tab.click("Undo")
  expect to_buy(tab) == ["1 × 1 m Ethernet cable for D2"] and saved_in(tab).built is none
  expect cells(tab, "Devices to mount").starts_with("U1 front | PDU | 2 kg | U2–3 front | Server")
}

test "Cables counts those that are installed, which are never more than are owned" {
  tab = open_with(built_homelab())
  add_cables(tab, "0.7", "blue")
  tab.click("One more 0.8 m red Ethernet cable")
  tab.click("One fewer 1.5 m black power cord")
  expect tab.texts(css("thead th"))[3..7] == ["Owned", "Installed", "In use", "Spare"]
  expect cables(tab)
    == "Ethernet | blue | 0.7 m | 1 | 0 | 0 | 1 | Ethernet | red | 0.8 m | 2 | 1 | 1 | 1 | "
      + "Ethernet | black | 1 m | 1 | 1 | 1 | 0 | Power | black | 1.5 m | 2 | 2 | 2 | 0"
}

test "an installed cable isn't swapped to save a purchase, until the record is forgotten" {
  tab = open_with(built_homelab())
  add_cables(tab, "0.7", "blue")
  connect(tab, "PDU", "Switch")
  expect connections(tab)
    == "Server | Switch, 0.76 m | 0.8 m red D1 | NAS | Switch, 0.69 m | 1 m black D2 | "
      + "PDU | Switch, 0.83 m | Buy 1 m D3"
  expect to_buy(tab) == ["1 × 1 m Ethernet cable for D3"]

  tab.click("Forget what's built")
  expect to_buy(tab) == []
  expect connections(tab)
    == "Server | Switch, 0.76 m | 0.8 m red D2 | NAS | Switch, 0.69 m | 0.7 m blue D3 | "
      + "PDU | Switch, 0.83 m | 1 m black D1"
}

fn add_device(tab: BrowserTab, name: Str, units: Int, kilograms: Int, watts: Int? = none) {
  go_to(tab, "Devices")
  tab.click("Add a device")
  tab.click("Switch…")
  tab.type("Name", name)
  tab.type("Height (U)", "{units}")
  tab.type("Depth (cm)", "40")
  tab.type("Weight (kg)", "{kilograms}")
  tab.type("Mounting", "Front rails")
  tab.type("Ports and outlets", "On its back")
  if watts is some(draw) {
    tab.type("Peak draw (W)", "{draw}")
  } else {
    tab.type("Power supply", "Needs none")
  }

  tab.click("Save")
}

test "a device that takes a removed one's place gets its cables, but never its codes" {
  set_time_limit(120s)
  tab = open_with(built_homelab())
  go_to(tab, "Devices")
  tab.click("Remove NAS")
  add_device(tab, "Mini PC", 1, 2, watts: 60)
  connect(tab, "Mini PC", "Switch")
  expect tasks(tab) == [
    "Unplug D2",
    "Unplug P2",
    "Take out NAS from U4 front",
    "Mount Mini PC at U4 front",
    "Run D3",
    "Run P4",
  ]
  expect tab.texts(css(".steps span"))[2..] == [
    "10 kg",
    "2 kg",
    "1 m black Ethernet cable, from Mini PC (U4, plug at rear) to Switch (U6, plug at rear)",
    "1.5 m black power cord, from Mini PC (U4, plug at rear) to PDU (U1, plug at rear)",
  ]
  expect tab.is_visible("Work to do") and not tab.is_visible("Mounting order")

  tab.click("Mark as built")
  expect tab.is_visible("The rack is built as planned.")
  go_to(tab, "Devices")
  tab.click("Remove Mini PC")
  go_to(tab, "Labels and shopping")
  tab.click("Mark as built")
  connect(tab, "Server", "Switch")
  expect tasks(tab) == ["Run D4"]
}

test "a rack that's just marked has no work or labels, after a reload or from a file too" {
  set_time_limit(120s)
  var tab = open_with(homelab())
  expect labels(tab).size == 5 and not tab.is_visible("All labels")
  tab.click("Mark as built")
  tab = each_way_back(tab)
  expect cables(tab).contains("Ethernet | black | 1 m | 1 | 1 | 1 | 0")
  expect connections(tab).ends_with("NAS | Switch, 0.69 m | 1 m black D2")
  expect to_buy(tab) == [] and tasks(tab) == [] and labels(tab) == []
  expect tab.is_visible("The rack is built as planned.")
  expect tab.is_visible("No label is new or has changed, so there are none to print.")
  tab.click("All labels")
  expect labels(tab) == ["D1", "D2", "P1", "P2", "P3"]
}

test "a new connection is the only work, and has the only labels" {
  tab = open_with(built_homelab())
  add_cables(tab, "0.7", "blue")
  connect(tab, "Server", "NAS")
  expect connections(tab)
    == "Server | Switch, 0.76 m | 0.8 m red D1 | NAS | Switch, 0.69 m | 1 m black D2 | "
      + "Server | NAS, 0.67 m | 0.7 m blue D3"
  expect tasks(tab) == ["Run D3"] and labels(tab) == ["D3"]
}

test "a device that moves takes its cables out and back, and moving it back leaves no work" {
  tab = open_with(built_homelab())
  choose(tab, 4)
  for _ in 6..12 { tab.click("Move up") }
  expect to_buy(tab) == ["1 × 1.5 m Ethernet cable for D1"] and labels(tab) == ["D1", "D2", "P3"]
  expect tasks(tab).join(", ")
    == "Unplug D1, Unplug D2, Unplug P3, Take out Switch from U6 front, "
      + "Mount Switch at U12 front, Run D1, Run D2, Run P3"
  expect tab.texts(css(".steps span"))[0].starts_with("0.8 m red Ethernet cable")
  expect connections(tab)
    == "Server | Switch, 1.03 m | Buy 1.5 m D1 | NAS | Switch, 0.96 m | 1 m black D2"

  // It's spare in the plan, and is in the rack until that step is done.
  expect cables(tab).starts_with("Ethernet | red | 0.8 m | 1 | 1 | 0 | 1")

  go_to(tab, "Layout")
  for _ in 6..12 { tab.click("Move down") }
  expect connections(tab).starts_with("Server | Switch, 0.76 m | 0.8 m red D1")
  expect tasks(tab) == [] and labels(tab) == []
}

test "a new name needs labels but no work, and a cord fewer is the highest code's loss" {
  tab = open_with(built_homelab())
  go_to(tab, "Devices")
  tab.click("Edit Switch")
  tab.type("Name", "Core")
  tab.click("Save")
  expect tasks(tab) == [] and labels(tab) == ["D1", "D2", "P3"]

  go_to(tab, "Cables")
  tab.click("One fewer 1.5 m black power cord")
  expect to_buy(tab) == ["1 × 1 m power cord for P3"] and tasks(tab) == ["Unplug P3", "Run P3"]
}

test "labels follow their cable and their words, and not the units of measure" {
  nas = homelab().devices[2]
  (change, expected): (changes.Change, List<Text>) = each(
    (:remove_cable(2), ["P3"]),
    (:put_device(Device { ..nas, depth: 100, ports: :faceplate }), ["D2"]),
    (:put_device(Device { ..nas, weight: 1 }), []),
    (:set_system(:imperial), []),
  )
  expect labels(open_with(edited(built_homelab(), [change]))) == expected
}

test "a strip on another circuit is work, until it's changed back or marked" {
  set_time_limit(120s)
  loads = [
    fixed(drawing(2, 100), "Server", kilograms: 20),
    fixed(drawing(3, 50), "NAS", kilograms: 10),
    fixed(drawing(4, 20), "Switch", kilograms: 3),
  ]
  var saved = stacked([fixed(strip(1, 1), "PDU")] + loads, [200, 1440], cables: twelve_cords)
  (saved.circuits[0].name, saved.circuits[1].name) = ("Lights", "Garage")
  tab = open_with(edited(saved, [:mark_built]))
  set_field(tab, "PDU", "Plugged into", "Garage")
  expect tasks(tab) == ["Unplug PDU", "Plug PDU into Garage"]
  expect to_buy(tab) == [] and labels(tab) == []
  set_field(tab, "PDU", "Plugged into", "Lights")
  expect tasks(tab) == [] and tab.is_visible("The rack is built as planned.")

  set_field(tab, "PDU", "Plugged into", "Garage")
  set_field(tab, "Server", "Peak draw (W)", "1000")
  tab.reload()
  expect tab.texts(css(".load")) == ["0 of 200 W", "1,070 of 1,440 W"]
  expect tasks(tab) == ["Unplug PDU", "Plug PDU into Garage"]
  expect not tab.is_visible("The rack is built as planned.")

  tab.click("Mark as built")
  expect tasks(tab) == []
  set_field(tab, "Garage", "Name", "Shed", screen: "Power")
  set_field(tab, "Shed", "Limit (W)", "1200", screen: "Power")
  expect tasks(tab) == []
}

const gently = "Disturb as little as possible"

test "a proposal leaves what's built alone, unless it's told that it needn't" {
  set_time_limit(120s)
  expect not open_with(homelab()).is_visible(gently)
  tab = open_with(edited(built_homelab(), [:put_device(fixed(box(9), "Disks", kilograms: 30))]))
  expect tab.is_checked(gently)
  propose(tab)
  expect tasks(tab) == ["Mount Disks at U5 front"]

  go_to(tab, "Layout")
  tab.click(gently)
  propose(tab)
  expect piece(tab, 9) == "Disks, U1 front"
}

test "a proposal makes room by lifting the least" {
  set_time_limit(120s)
  shelf = fixed(box(9), "Shelf", kilograms: 5, height: 2)
  tab = open_with(edited(built_homelab(), [:set_rack(Rack { units: 7 }), :put_device(shelf)]))
  expect tab.is_visible("There's no room for Shelf.")
  propose(tab)
  expect tasks(tab).filter(it => it.ends_with("front"))
    == ["Take out Switch from U6 front", "Mount Switch at U5 front", "Mount Shelf at U6–7 front"]
}

test "a cord in another strip is new work, and a proposal puts it back" {
  set_time_limit(120s)
  tab = open_with(edited(built_homelab(), [:put_device(fixed(strip(9, 1), "PDU B"))]))
  choose(tab, 3)
  tab.type("Cord 1", "PDU B (Circuit 1)")
  expect to_buy(tab) == [] and tasks(tab) == ["Unplug P2", "Mount PDU B at U5 front", "Run P4"]
  expect tab.texts(css(".steps span"))[2]
    == "1.5 m black power cord, from NAS (U4, plug at rear) to PDU B (U5, plug at rear)"

  propose(tab)
  expect tab.texts(css(".cable-row strong")) == ["D2 to Switch", "P2 to PDU"]
  expect tasks(tab) == ["Mount PDU B at U5 front"]
}

test "the work and the changed labels are printed, and the controls aren't" {
  tab = open_with(edited(built_homelab(), [:remove_cable(2)]))
  go_to(tab, "Labels and shopping")
  controls = ["What's built", "Mark as built", "All labels"]
  expect controls.all(it => tab.is_visible(it))
  tab.set_printing(true)
  expect not controls.any(it => tab.is_visible(it))
  expect tab.texts(css(".steps strong, .code")) == ["P3", "P3", "Unplug P3", "Run P3"]
}

test "two tabs share the record, and marking in both buys each cable once" {
  set_time_limit(120s)
  (first, second) = (open_with(homelab()), open_tab("/"))
  for tab in [first, second] { go_to(tab, "Labels and shopping") }
  first.click("Mark as built")
  expect second.is_visible("The rack is built as planned.")
  second.click("Mark as built")
  expect saved_in(second) == built_homelab()
}
