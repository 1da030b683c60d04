import json
import test_tabs { open_tab }
import ./browsing { choose, open_with, piece }
import ./rules/fixtures { small }

test "two tabs build on each other's changes, and neither can undo the other's" with test_tabs {
  (first, second) = (open_with(small()), open_tab("/"))
  choose(first, 1)
  choose(second, 2)
  first.click("Move up")
  expect not first.is_disabled("Undo")
  second.click("Move up")
  expect piece(first, 1) == "Server, U4–5 front" and piece(first, 2) == "Switch, U9 front"
  expect first.is_disabled("Undo")
}

// A test can't kill its browser, but `:unsent` is the one area that's put back after a crash.
test "a change is saved where it outlasts a killed browser" with test_tabs {
  tab = open_with(small())
  choose(tab, 1)
  tab.click("Move up")
  kept = project.from_json(tab.stored(:unsent, "rack") else "")
  expect kept.map(it => Int(it.placements[1].spot.unit)) == 4
}

test "a rack that an earlier version saved opens, and changes to it are kept" with test_tabs {
  tab = open_tab("/")
  tab.store(:local, "rack", json.encode(small()))
  tab.reload()
  choose(tab, 1)
  tab.click("Move up")
  tab.reload()
  expect piece(tab, 1) == "Server, U4–5 front"
}
