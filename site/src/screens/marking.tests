// The page's side of what's built. These all start from `homelab`.
import test_tabs { BrowserTab, css, open_tab }
import ../browsing { cells, choose, go_to, open_with, saved_in }
import ../rules/fixtures { built_homelab, homelab }

with test_tabs

fn to_buy(tab: BrowserTab) -> List<Text> {
  go_to(tab, "Labels and shopping")
  tab.texts(css(".purchases li"))
}

test "marking leaves nothing to buy, and it and forgetting can both be undone" {
  tab = open_with(homelab())
  expect to_buy(tab) == ["1 × 1 m Ethernet cable for D2"] and tab.is_disabled("Forget what's built")
  tab.click("Mark as built")
  expect to_buy(tab) == [] and saved_in(tab) == built_homelab()
  tab.click("Forget what's built")
  expect to_buy(tab) == [] and saved_in(tab).built is none

  tab.click("Undo")
  expect saved_in(tab) == built_homelab()
  tab.click("Undo")
  expect to_buy(tab) == ["1 × 1 m Ethernet cable for D2"] and saved_in(tab).built is none
  expect cells(tab, "Devices to mount").starts_with("U1 front | PDU | 2 kg | U2–3 front | Server")
}

fn add_blue_cable(tab: BrowserTab) {
  go_to(tab, "Cables")
  tab.type("Length (m)", "0.7")
  tab.type("Color", "blue")
  tab.click("Add cables")
}

fn connect(tab: BrowserTab, from: Str, to: Str) {
  go_to(tab, "Connections")
  tab.type("From device", from)
  tab.type("To device", to)
  tab.click("Connect")
}

fn connections(tab: BrowserTab) -> Text {
  go_to(tab, "Connections")
  cells(tab, "Your connections").replace(" | Ethernet | ", ", ").replace(" Ethernet cable | ", " ")
}

fn cables(tab: BrowserTab) -> Text {
  go_to(tab, "Cables")
  cells(tab, "Your cables")
}

test "Cables counts those that are installed, which are never more than are owned" {
  tab = open_with(built_homelab())
  add_blue_cable(tab)
  tab.click("One more 0.8 m red Ethernet cable")
  tab.click("One fewer 1.5 m black power cord")
  expect tab.texts(css("thead th"))[3..7] == ["Owned", "Installed", "In use", "Spare"]
  expect cables(tab)
    == "Ethernet | blue | 0.7 m | 1 | 0 | 0 | 1 | Ethernet | red | 0.8 m | 2 | 1 | 1 | 1 | "
      + "Ethernet | black | 1 m | 1 | 1 | 1 | 0 | Power | black | 1.5 m | 2 | 2 | 2 | 0"
}

test "an installed cable isn't swapped to save a purchase, until the record is forgotten" {
  tab = open_with(built_homelab())
  add_blue_cable(tab)
  connect(tab, "PDU", "Switch")
  expect connections(tab)
    == "Server | Switch, 0.76 m | 0.8 m red D1 | NAS | Switch, 0.69 m | 1 m black D2 | "
      + "PDU | Switch, 0.83 m | Buy 1 m D3"
  expect to_buy(tab) == ["1 × 1 m Ethernet cable for D3"]

  tab.click("Forget what's built")
  expect to_buy(tab) == []
  expect connections(tab)
    == "Server | Switch, 0.76 m | 0.8 m red D2 | NAS | Switch, 0.69 m | 0.7 m blue D3 | "
      + "PDU | Switch, 0.83 m | 1 m black D1"
}

fn tasks(tab: BrowserTab) -> List<Text> {
  go_to(tab, "Labels and shopping")
  tab.texts(css(".steps strong"))
}

fn add_device(tab: BrowserTab, name: Str, units: Int, kilograms: Int, watts: Int? = none) {
  go_to(tab, "Devices")
  tab.click("Add a device")
  tab.click("Switch…")
  tab.type("Name", name)
  tab.type("Height (U)", "{units}")
  tab.type("Depth (cm)", "40")
  tab.type("Weight (kg)", "{kilograms}")
  tab.type("Mounting", "Front rails")
  tab.type("Ports and outlets", "On its back")
  if watts is some(draw) {
    tab.type("Peak draw (W)", "{draw}")
  } else {
    tab.type("Power supply", "Needs none")
  }

  tab.click("Save")
}

test "a device that takes a removed one's place gets its cables, but never its codes" {
  tab = open_with(built_homelab())
  go_to(tab, "Devices")
  tab.click("Remove NAS")
  add_device(tab, "Mini PC", 1, 2, watts: 60)
  connect(tab, "Mini PC", "Switch")
  expect tasks(tab) == [
    "Unplug D2",
    "Unplug P2",
    "Take out NAS from U4 front",
    "Mount Mini PC at U4 front",
    "Run D3",
    "Run P4",
  ]
  expect tab.texts(css(".steps span"))[2..] == [
    "10 kg",
    "2 kg",
    "1 m black Ethernet cable, from Mini PC (U4, plug at rear) to Switch (U6, plug at rear)",
    "1.5 m black power cord, from Mini PC (U4, plug at rear) to PDU (U1, plug at rear)",
  ]
  expect tab.is_visible("Work to do") and not tab.is_visible("Mounting order")

  tab.click("Mark as built")
  expect tab.is_visible("The rack is built as planned.")
  go_to(tab, "Devices")
  tab.click("Remove Mini PC")
  go_to(tab, "Labels and shopping")
  tab.click("Mark as built")
  connect(tab, "Server", "Switch")
  expect tasks(tab) == ["Run D4"]
}
