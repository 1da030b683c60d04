import test_tabs { css, open_tab }
import ../browsing { cells, go_to, open_with, piece }
import ../rules/fixtures { double_bolted, drawing, placed, small, stacked, ups }

with test_tabs

test "a device that's added is listed, and goes in at the bottom" {
  tab = open_with(placed([]))
  go_to(tab, "Devices")
  expect tab.is_visible("There are no devices yet.")
  tab.click("Add a device")
  tab.click("2U server…")
  tab.type("Heat (W)", "330")
  tab.click("Save")
  expect cells(tab, "Your devices")
    == "2U server slides | U1–2 front | 2U | 70 cm | 24 kg | 350 W | 330 W"
}

test "a device that's removed takes its cables with it, and Undo brings them back" {
  tab = open_with(small())
  go_to(tab, "Devices")
  tab.double_click("Remove Server")
  go_to(tab, "Layout")
  expect tab.texts(css("#to-buy dd")) == ["0", "1 of 1 owned"]
  tab.click("Undo")
  expect tab.texts(css("#to-buy dd")) == ["2", "2 of 4 owned"]
}

test "a smaller rack moves what it can, and says what no longer fits" {
  tab = open_with(small())
  go_to(tab, "Devices")
  tab.click("Change the rack")
  tab.type("Height (U)", "6")
  tab.type("Depth (cm) From the front rails to the rear rails.", "60")
  tab.click("Save")
  expect cells(tab, "Your devices").starts_with("Server slides | No room")
  go_to(tab, "Layout")
  expect tab.is_visible("Server is deeper than the rack.") and piece(tab, 2) == "Switch, U6 front"
}

test "a second switch is given a name of its own, and can't take the first one's" {
  tab = open_with(small())
  go_to(tab, "Devices")
  tab.click("Add a device")
  tab.click("Switch…")
  expect tab.value("Name") == "Switch 2"
  tab.type("Name", "Switch")
  tab.click("Save")
  expect tab.has_text(css("dialog .alert"), "Two devices would be called Switch")
}

test "a device that's bolted where it doesn't fit is named, and waits until it's unbolted" {
  tab = open_with(double_bolted())
  warning = "Box 2 is bolted where it doesn't fit. Unbolt it under Devices."
  browsing.choose(tab, 3)
  tab.click("Move up")
  expect piece(tab, 3) == "Box 3, U7 front" and tab.is_visible(warning)
  go_to(tab, "Devices")
  tab.click("Unbolt Box 2")
  go_to(tab, "Layout")
  expect piece(tab, 1) == "Box 1, U3 front, bolted" and piece(tab, 2) == "Box 2, U2 front"
  expect not tab.is_visible(warning)
}

test "the sample's UPS shows its own draw" {
  tab = open_tab("/")
  go_to(tab, "Devices")
  expect cells(tab, "Your devices")
    .starts_with("UPS bolted | U1–2 front | 2U | 48 cm | 28 kg | 45 W | 45 W | ")
}

test "an own draw that's entered is shown in place of the heat, and is sorted by" {
  tab = open_with(stacked([ups(1, 1, 1000, own_draw: 70), drawing(2, 60)], [1000]))
  go_to(tab, "Devices")
  tab.click(css("th button", text: "Draw"))
  expect cells(tab, "Your devices")
    == "Box 2 | U2 front | 1U | 60 cm | 0 kg | 60 W | 0 W | "
      + "UPS 1 | U1 front | 1U | 60 cm | 0 kg | 70 W | 45 W"
}
