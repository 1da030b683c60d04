import test_tabs { css, wait }
import ../browsing { choose, go_to, open_with, saved_in, set_field, warnings }
import ../rules/fixtures { box, chained, drawing, small, stacked, strip, ups }
import ../rules/gear { Device, Draw }
import ../rules/project { Project }

with test_tabs

test "each strip lists what it feeds" {
  tab = open_with(small())
  go_to(tab, "Power")
  expect tab.texts(css(".usage"))
    == ["1 of 8 outlets · 300 of 2,000 W", "2 of 8 outlets · 350 of 2,000 W"]
  expect tab.texts(css(".strip .badge")) == ["Server, 300 W", "Server, 300 W", "Switch, 50 W"]
}

test "a load that no circuit can carry is unplugged, until there's a circuit that can" {
  tab = open_with(small())
  go_to(tab, "Power")
  set_field(tab, "Circuit 1", "Limit (W)", "299", screen: "Power")
  set_field(tab, "Circuit 2", "Limit (W)", "299", screen: "Power")
  expect tab.texts(css(".load")) == ["0 of 299 W", "50 of 299 W"]
  expect tab.has_text(css(".alert"), "Server has no power.")

  tab.click("Add a circuit")
  tab.type("Name", "Garage")
  tab.type("Limit (W)", "1,440")
  tab.click("Save")
  tab.click("Add a strip")
  tab.click("Upright strip…")
  tab.type("Plugged into", "Garage")
  tab.click("Save")
  expect tab.texts(css(".load")) == ["0 of 299 W", "50 of 299 W", "300 of 1,440 W"]
  expect tab.texts(css(".alert")) == ["Both cords of Server are on one circuit."]
}

test "a circuit can be removed only once its strips have gone" {
  tab = open_with(small())
  go_to(tab, "Power")
  tab.click("Remove Circuit 1")
  expect tab.is_visible("Strip A would have no circuit. Plug it into another one first.")
  tab.click("Remove Strip A")
  tab.click("Remove Circuit 1")
  expect tab.texts(css(".load")) == ["350 of 500 W"]
}

test "a device that should be on a UPS is warned of, until a proposal puts it on one" {
  tab = open_with(small())
  go_to(tab, "Devices")
  for (device, box) in [("Switch", "Proposals should put it on a UPS"), ("Strip A", "It's a UPS")] {
    tab.click("Edit {device}")
    tab.click(box)
    tab.click("Save")
  }

  go_to(tab, "Power")
  expect tab.texts(css(".alert")) == ["Switch isn't on a UPS."]

  // With this limit, an even load alone would keep the switch off the UPS.
  set_field(tab, "Circuit 1", "Limit (W)", "350", screen: "Power")
  go_to(tab, "Layout")
  tab.click("Propose a layout")
  wait(2s)
  expect tab.texts(css(".load")) == ["350 of 350 W", "300 of 500 W"]
    and tab.count(css(".alert")) == 0
}

test "what a UPS uses itself counts on its circuit, but not against its rating" {
  tab = open_with(stacked([ups(1, 1, 1500), drawing(2, 1000)], [1000]))
  go_to(tab, "Power")
  expect tab.texts(css(".load")) == ["45 of 1,000 W"] and warnings(tab) == ["Box 2 has no power"]

  set_field(tab, "Box 2", "Peak draw (W)", "955")
  go_to(tab, "Power")
  expect tab.texts(css(".load")) == ["1,000 of 1,000 W"] and warnings(tab) == []
  expect tab.texts(css(".usage")) == ["1 of 8 outlets · 955 of 1,500 W"]
  expect tab.texts(css(".own-draw")) == ["Own draw: 45 W"]

  set_field(tab, "UPS 1", "Own draw (W)", "0")
  go_to(tab, "Power")
  expect tab.texts(css(".load")) == ["955 of 1,000 W"]
  expect tab.texts(css(".own-draw")) == ["Own draw: 0 W"]

  set_field(tab, "UPS 1", "Heat (W)", "30")
  go_to(tab, "Power")
  expect tab.texts(css(".load")) == ["955 of 1,000 W"]
  set_field(tab, "UPS 1", "Own draw (W)", "")
  go_to(tab, "Power")
  expect tab.texts(css(".load")) == ["985 of 1,000 W"]
}

test "a new UPS draws its 45 W of heat, until it's no longer a UPS" {
  tab = open_with(stacked([], [1000]))
  go_to(tab, "Power")
  tab.click("Add a strip")
  if each(false, true) {
    tab.click("UPS…")
  } else {
    tab.click("Rack PDU…")
    tab.type("Name", "UPS")
    tab.click("It's a UPS")
  }

  expect tab.value("Heat (W)") == "45" and tab.value("Own draw (W)") == ""
  tab.click("Save")
  expect tab.texts(css(".load")) == ["45 of 1,000 W"]

  tab.click("Edit UPS")
  tab.type("Own draw (W)", "60")
  tab.click("It's a UPS")
  tab.click("Save")
  expect tab.texts(css(".load")) == ["0 of 1,000 W"] and tab.count(css(".own-draw")) == 0
}

test "a UPS that its circuit can't carry is unplugged, and feeds nothing" {
  tab = open_with(stacked([ups(1, 1, 1000, own_draw: 120), strip(2, 1), drawing(3, 60)], [100]))
  go_to(tab, "Power")
  expect warnings(tab) == ["UPS 1 is unplugged, and feeds nothing"]
  expect tab.texts(css(".load")) == ["60 of 100 W"]
  expect tab.texts(css(".usage"))
    == ["It's unplugged, so it feeds nothing.", "1 of 8 outlets · 60 of 2,000 W"]

  set_field(tab, "Box 2", "Plugged into", "UPS 1")
  go_to(tab, "Power")
  expect warnings(tab) == [
    "UPS 1 is unplugged, and feeds nothing",
    "Box 2 is unplugged, and feeds nothing",
    "Box 3 has no power",
  ]
  expect tab.texts(css(".load")) == ["0 of 100 W"] and tab.count(css(".strip .badge")) == 0
}

test "what's on a strip behind a UPS is on that UPS, and is held to its rating" {
  wanting = Device { ..box(3), role: :draws(Draw { watts: 700, wants_battery: true }) }
  battery = ups(1, 1, 1000, outlets: 1, own_draw: 45)
  tab = open_with(stacked([battery, strip(2, 1), wanting], [1800]))
  set_field(tab, "Box 2", "Plugged into", "UPS 1")
  go_to(tab, "Devices")
  tab.click("Add a device")
  tab.click("1U server…")
  tab.type("Name", "Box 4")
  tab.type("Peak draw (W)", "400")
  tab.click("Save")
  go_to(tab, "Power")
  expect warnings(tab) == ["Box 4 has no power"] and tab.texts(css(".load")) == ["745 of 1,800 W"]
  expect tab.texts(css(".usage"))
    == ["1 of 1 outlet · 700 of 1,000 W", "1 of 8 outlets · 700 of 2,000 W"]

  set_field(tab, "Box 4", "Peak draw (W)", "300")
  go_to(tab, "Power")
  for _ in ["as edited", "as proposed"] {
    expect warnings(tab) == [] and tab.texts(css(".load")) == ["1,045 of 1,800 W"]
    expect tab.texts(css(".usage"))
      == ["1 of 1 outlet · 1,000 of 1,000 W", "2 of 8 outlets · 1,000 of 2,000 W"]
    go_to(tab, "Layout")
    tab.click("Propose a layout")
    wait(2s)
    go_to(tab, "Power")
  }
}

test "a strip takes its UPS's last outlet from a device, and keeps the cords that it had" {
  battery = ups(1, 1, 1000, outlets: 1)
  tab = open_with(stacked([battery, strip(2, 1), drawing(3, 700), drawing(4, 400)], [1800]))
  set_field(tab, "Box 2", "Plugged into", "UPS 1")
  go_to(tab, "Power")
  expect warnings(tab) == ["Box 3 has no power"] and tab.texts(css(".load")) == ["445 of 1,800 W"]
}

fn two_pdus() -> Project {
  battery = ups(1, 1, 1000, outlets: 2, own_draw: 45)
  (a, b) = (Device { ..chained(2, 1), name: "PDU A" }, Device { ..chained(3, 1), name: "PDU B" })
  stacked([battery, a, b, drawing(4, 600, cords: 2)], [1440])
}

test "two cords count once on the UPS that both reach, and move if a strip loses its outlet" {
  tab = open_with(two_pdus())
  choose(tab, 4)
  tab.type("Cord 2", "PDU B (Circuit 1)")
  go_to(tab, "Power")
  expect tab.texts(css(".load")) == ["645 of 1,440 W"]
  expect tab.texts(css(".usage")) == [
    "2 of 2 outlets · 600 of 1,000 W",
    "1 of 8 outlets · 600 of 1,800 W",
    "1 of 8 outlets · 600 of 1,800 W",
  ]

  set_field(tab, "UPS 1", "Outlets", "1")
  go_to(tab, "Power")
  expect tab.texts(css(".load")) == ["645 of 1,440 W"]
  expect tab.texts(css(".usage")) == [
    "1 of 1 outlet · 600 of 1,000 W",
    "2 of 8 outlets · 600 of 1,800 W",
    "It's unplugged, so it feeds nothing.",
  ]
  expect tab.texts(css(".alert")) == [
    "PDU B is unplugged, and feeds nothing. Its UPS is out of outlets.",
    "Both cords of Box 4 are on one circuit.",
  ]
}

test "a UPS can't be removed, or made anything else, while a strip names it" {
  tab = open_with(two_pdus())
  go_to(tab, "Power")
  match each("remove", "untick", "One cord", "Needs none") {
    "remove" => tab.click("Remove UPS 1")
    way => {
      tab.click("Edit UPS 1")
      if way == "untick" { tab.click("It's a UPS") } else { tab.type("Power supply", way) }
      tab.click("Save")
    }
  }

  expect tab.is_visible("PDU A would have no UPS. Plug it into something else first.")
  expect saved_in(tab).devices == two_pdus().devices
}

test "a strip is shown under its UPS, and can go back to a circuit that has the UPS's id" {
  var saved = stacked([chained(3, 1), strip(2, 2), ups(1, 2, 1000), drawing(4, 60)], [1000, 500])
  saved.placements[4].strips = [3]
  tab = open_with(saved)
  go_to(tab, "Power")
  expect tab.texts(css(".card strong")) == ["Circuit 1", "Circuit 2", "Box 2", "UPS 1", "Box 3"]
  expect tab.texts(css(".chained span.muted")) == ["on UPS 1"]
  expect tab.texts(css(".load")) == ["0 of 1,000 W", "105 of 500 W"]

  set_field(tab, "Box 3", "Outlets", "4")
  go_to(tab, "Power")
  expect tab.texts(css(".load")) == ["0 of 1,000 W", "105 of 500 W"]
  set_field(tab, "Box 3", "Plugged into", "Circuit 1")
  go_to(tab, "Power")
  expect tab.texts(css(".load")) == ["60 of 1,000 W", "45 of 500 W"]
}

test "only a strip is offered a UPS, and one that's behind a UPS can't become one" {
  tab = open_with(two_pdus())
  go_to(tab, "Power")
  tab.click("Add a strip")
  tab.click("UPS…")
  expect tab.texts(css("optgroup option")) == ["Circuit 1"]
  tab.click("Cancel")

  tab.click("Edit PDU A")
  expect tab.texts(css("optgroup option")) == ["Circuit 1", "UPS 1"]
  tab.click("It's a UPS")
  tab.click("Save")
  expect tab.is_visible("A UPS has to be plugged straight into a circuit.")
}
