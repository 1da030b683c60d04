import test_tabs { css }
import ../browsing { cells, go_to, open_with }
import ../rules/fixtures { small }

with test_tabs

test "cables that are added and taken away are counted, and are used if they reach" {
  tab = open_with(small())
  go_to(tab, "Cables")
  expect cells(tab, "Your cables")
    == "Ethernet | blue | 2.1 m | 1 | 0 | 1 | Power | black | 1.8 m | 2 | 2 | 0"

  tab.type("Length (m)", "2.25")
  tab.type("Color", "red")
  tab.type("How many", "3")
  tab.click("Add cables")
  tab.click("One more 1.8 m black power cord")
  tab.click("One fewer 2.1 m blue Ethernet cable")
  expect cells(tab, "Your cables")
    == "Ethernet | red | 2.25 m | 3 | 1 | 2 | Power | black | 1.8 m | 3 | 3 | 0"
  go_to(tab, "Layout")
  expect tab.texts(css("#to-buy dd")) == ["0", "4 of 4 owned"]
}

test "a length that was good and has been spoiled isn't added" {
  tab = open_with(small())
  go_to(tab, "Cables")
  for spoiled in ["", "0", "2 ft"] {
    tab.type("Length (m)", "2")
    tab.type("Length (m)", spoiled)
    tab.click("Add cables")
    expect tab.is_disabled("Undo")
  }
}
