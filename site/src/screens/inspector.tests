import test_tabs { css, wait }
import ../browsing { choose, open_with, piece }
import ../rules/fixtures { small }

with test_tabs

test "a chosen device lists its cables, and where their length goes" {
  tab = open_with(small())
  choose(tab, 1)
  expect tab.texts(css(".facts")) == ["U3–4 front · 70 cm deep · 20 kg · 300 W of heat"]
  expect tab.texts(css(".cable-row strong")) == ["D1 to Switch", "P1 to Strip A", "P2 to Strip B"]
  expect tab.texts(css(".cable-row span"))
    == ["Buy 3 m Ethernet cable", "1.8 m black power cord", "1.8 m black power cord"]
  expect tab.texts(css(".cable-row small"))[0]
    == "Needs 2.21 m: 45 cm across, 20.1 cm vertical, 70 cm front to back, 70 cm to slide out, 15 cm spare"
}

test "a proposal leaves a bolted device where it is, until it's unbolted" {
  tab = open_with(small())
  choose(tab, 1)
  tab.click("Move up")
  tab.click("Bolt down")
  expect tab.is_disabled("Move down")
  tab.click("Propose a layout")
  wait(2s)
  expect piece(tab, 1) == "Server, U4–5 front, bolted"
  tab.click("Unbolt")
  tab.click("Propose a layout")
  wait(2s)
  expect piece(tab, 1) == "Server, U1–2 front"
}

test "a device that's bolted in the middle of a search is bolted where it's shown" {
  tab = open_with(small())
  choose(tab, 1)
  tab.click("Propose a layout")
  wait(100ms)
  expect piece(tab, 1) == "Server, U1–2 front" and tab.is_visible("Stop searching")
  tab.click("Bolt down")
  wait(2s)
  expect piece(tab, 1) == "Server, U1–2 front, bolted"
}

test "a device that goes round to the rear pushes aside what's there" {
  tab = open_with(small())
  choose(tab, 2)
  tab.click("To rear")
  expect piece(tab, 2) == "Switch, U8 rear" and piece(tab, 4) == "Strip B, U7 rear"
}

test "a cord can be moved to another strip, but not to overload its circuit" {
  var saved = small()
  tab = open_with(saved)
  choose(tab, 2)
  tab.type("Cord 1", "Strip A (Circuit 1)")
  expect tab.texts(css(".load")) == ["350 of 1,000 W", "300 of 500 W"]

  saved.circuits[1].limit = 349
  saved.placements[2].strips = [3]
  weak = open_with(saved)
  choose(weak, 2)
  weak.type("Cord 1", "Strip B (Circuit 2)")
  expect weak.texts(css(".load")) == ["350 of 1,000 W", "300 of 349 W"]
    and weak.value("Cord 1") == "3"
  expect weak.has_text(css(".toast"), "overloaded")
}
