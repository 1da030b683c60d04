import test_tabs { css, open_tab, wait }
import ./browsing { go_to, labels, mark, open_with, piece, saved_in, to_buy }
import ./rules/fixtures { double_bolted, packed_homelab, small }
import ./rules/sample

with test_tabs

test "the summary has the figures that were worked out by hand" {
  tab = open_with(small())
  expect tab.texts(css("#to-buy dd")) == ["2", "2 of 4 owned"]
  expect tab.texts(css("#weight dd")) == ["3.6U up", "25 kg in all"]
  expect tab.texts(css("#heat dd")) == ["340 W", "1,160 BTU/h"]
  expect tab.texts(css(".load")) == ["300 of 1,000 W", "350 of 500 W"]
}

test "README.md's example goes from the sample to labels and a shopping list" {
  set_time_limit(120s)
  tab = open_tab("/")
  expect tab.texts(css("#to-buy dd"))[0] == "7" and tab.texts(css("#weight dd"))[0] == "9.3U up"
  expect tab.count(css(".alert")) == 2
  tab.click("Propose a layout")
  wait(3s)
  expect tab.is_visible("Here's a new layout, with 1 cable to buy.")
  expect [0, 8].map(id => piece(tab, id))
    == ["UPS, U1–2 front, bolted", "Patch panel, U20 front, bolted"]

  // Which connection gets the new cable, and where the NAS goes, are up to the search.
  expect to_buy(tab).map(it => Text(it.cut_text(" for ").0)) == ["1 × 3 m Ethernet cable"]
  expect labels(tab).size == 19 and tab.texts(css(".flag strong"))[0] == "D1 UPS"
  expect tab.texts(css(".here"))[0] == "U1–2, plug at rear"
  expect tab.texts(css(".there"))[0].starts_with("to NAS, U")
}

test "a proposal lowers the server and saves a cable, is kept, and is one step to undo" {
  tab = open_with(small())
  tab.double_click("Propose a layout")
  wait(2s)
  expect piece(tab, 1) == "Server, U1–2 front"
  expect tab.texts(css("#to-buy dd")) == ["1", "3 of 4 owned"]
  expect tab.is_visible("Here's a new layout, with 1 cable to buy.")

  tab.click("Undo")
  expect piece(tab, 1) == "Server, U3–4 front" and tab.is_disabled("Undo")
  tab.press("ctrl+shift+z")
  tab.reload()
  expect piece(tab, 1) == "Server, U1–2 front"
}

test "a search that's stopped keeps the best that it had" {
  tab = open_with(small())
  tab.click("Propose a layout")
  tab.click("Stop searching")
  wait(100ms)
  expect tab.is_visible("Propose a layout") and not tab.is_disabled("Undo")
}

test "a search doesn't overwrite what another tab saves meanwhile" {
  tab = open_tab("/")
  tab.click("Propose a layout")
  _ = open_with(small())
  wait(3s)
  expect tab.is_visible("The search stopped, because the rack was changed.")
  expect piece(tab, 1) == "Server, U3–4 front" and tab.is_disabled("Undo")
}

test "a proposal, or a change on top of one, keeps the bolts of a device that doesn't fit" {
  tab = open_with(double_bolted())
  tab.set_frame_rate(4)
  tab.click("Propose a layout")
  if each(false, true) {
    tab.click("More")
    expect tab.is_visible("Stop searching")
    tab.click("Feet and pounds")
  }

  wait(10s)
  expect piece(tab, 3) == "Box 3, U1 front"
  expect saved_in(tab).placements.get(2) == double_bolted().placements[2]
}

test "a correction during a search stops it, and saves none of its moves" {
  set_time_limit(120s)
  tab = open_with(sample.basement())
  tab.set_frame_rate(1)
  weight = tab.texts(css("#weight dd"))
  tab.click("Propose a layout")
  expect tab.texts(css("#weight dd")) != weight
  go_to(tab, "Cables")
  tab.click("Edit 1.8 m black power cord")
  tab.type(css("dialog select"), "gray")
  tab.click("Save")
  wait(2s)
  expect tab.is_visible("The search stopped, because the rack was changed.")
  expect tab.is_visible("Edit 1.8 m gray power cord")
  expect saved_in(tab).placements == sample.basement().placements
  go_to(tab, "Layout")
  expect tab.texts(css("#weight dd")) == weight
}

test "a proposal that finds nothing better saves nothing, and its box is ticked after a reload" {
  set_time_limit(120s)
  tab = open_with(packed_homelab())
  mark(tab)
  marked = saved_in(tab)
  browsing.propose(tab)
  expect tab.is_visible("No better layout was found.") and saved_in(tab) == marked
  expect [1, 2, 3, 4].map(id => piece(tab, id))
    == ["PDU, U1 front", "Server, U2–3 front", "NAS, U4 front", "Switch, U5 front"]

  // The marking is all that there is to undo.
  tab.click("Undo")
  expect saved_in(tab) == packed_homelab() and tab.is_disabled("Undo")
  tab.click("Redo")

  box = "Disturb as little as possible"
  tab.click(box)
  expect not tab.is_checked(box)
  tab.reload()
  expect tab.is_checked(box)
}
