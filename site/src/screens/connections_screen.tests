import test_tabs
import ../browsing { cells, connect, go_to, open_with }
import ../rules/fixtures { placed, small }

with test_tabs

test "two connections that are alike don't share the one cable" {
  tab = open_with(small())
  go_to(tab, "Connections")
  expect cells(tab, "Your connections")
    == "Server | Switch | Ethernet | 2.21 m | Buy 3 m Ethernet cable | D1"
  tab.click("Remove Server to Switch")
  connect(tab, "Switch", "Strip B")
  connect(tab, "Switch", "Strip B")

  // Each needs 450 mm across, 800 from front to back and 150 to spare.
  expect cells(tab, "Your connections")
    == "Switch | Strip B | Ethernet | 1.4 m | 2.1 m blue Ethernet cable | D1 | "
      + "Switch | Strip B | Ethernet | 1.4 m | Buy 1.5 m Ethernet cable | D2"
}

test "a connection needs two different devices" {
  tab = open_with(small())
  go_to(tab, "Connections")
  tab.click("Connect")
  connect(tab, "Switch", "Switch")
  expect tab.is_visible("Choose two different devices.") and tab.is_disabled("Undo")
}

test "with no devices, it says what to do first" {
  tab = open_with(placed([]))
  go_to(tab, "Connections")
  expect tab.is_visible("Add two devices first, and then connect them here.")
}
