// Correcting a row under Cables. These all start from `built_homelab`.
import test_tabs { BrowserTab, css }
import ../browsing {
  add_cables, cables, choose, connections, each_way_back, from_menu, go_to, labels, open_with,
  saved_in, tasks, to_buy,
}
import ../rules/fixtures { built_homelab }
import ../rules/gear { Bundle }
import ../rules/project

with test_tabs

const black = "1 m black Ethernet cable"
const red = "0.8 m red Ethernet cable"

fn correct(tab: BrowserTab, row: Str, length: Str? = none, color: Str? = none) {
  go_to(tab, "Cables")
  tab.click("Edit {row}")
  if length is some(typed) { tab.type(css("dialog input"), typed) }
  if color is some(chosen) { tab.type(css("dialog select"), chosen) }
  tab.click("Save")
}

fn has_no_work(tab: BrowserTab) -> Bool {
  to_buy(tab) == [] and labels(tab) == [] and tab.is_visible("The rack is built as planned.")
}

test "a corrected cable is still installed, after a reload or from a file too" {
  set_time_limit(120s)
  var tab = open_with(built_homelab())
  correct(tab, black, length: "2", color: "blue")
  tab = each_way_back(tab)
  expect cables(tab)
    == "Ethernet | red | 0.8 m | 1 | 1 | 1 | 0 | Ethernet | blue | 2 m | 1 | 1 | 1 | 0 | "
      + "Power | black | 1.5 m | 3 | 3 | 3 | 0"
  expect connections(tab).ends_with("NAS | Switch, 0.69 m | 2 m blue D2") and has_no_work(tab)
}

test "one Undo takes a correction back" {
  tab = open_with(built_homelab())
  correct(tab, black, length: "2", color: "blue")
  tab.click("Undo")
  expect cables(tab).contains("Ethernet | black | 1 m | 1 | 1 | 1 | 0")
  expect connections(tab).ends_with("NAS | Switch, 0.69 m | 1 m black D2") and has_no_work(tab)
  expect saved_in(tab) == built_homelab() and tab.is_disabled("Undo")
}

test "every cable in the row is corrected, on its labels too" {
  tab = open_with(built_homelab())
  correct(tab, "1.5 m black power cord", length: "1.8", color: "gray")
  expect cables(tab).ends_with("Power | gray | 1.8 m | 3 | 3 | 3 | 0") and has_no_work(tab)
  tab.click("All labels")
  expect labels(tab)[2..] == ["P1", "P2", "P3"]
  expect tab.texts(css("figcaption"))[2..] == List.filled(3, Text("1.8 m gray power cord"))
}

test "a row that's corrected to be like another joins it" {
  tab = open_with(built_homelab())
  add_cables(tab, "2", "blue", count: 2)
  correct(tab, black, length: "2", color: "blue")
  expect tab.is_focused("Edit 2 m blue Ethernet cable")
  expect cables(tab)
    == "Ethernet | red | 0.8 m | 1 | 1 | 1 | 0 | Ethernet | blue | 2 m | 3 | 1 | 1 | 2 | "
      + "Power | black | 1.5 m | 3 | 3 | 3 | 0"
  expect has_no_work(tab)
}

test "a cable that turns out to reach is used again, and both its steps say what it is" {
  set_time_limit(120s)
  tab = open_with(built_homelab())
  choose(tab, 4)
  for _ in 6..12 { tab.click("Move up") }
  expect to_buy(tab) == ["1 × 1.5 m Ethernet cable for D1"]

  correct(tab, red, length: "1.2")
  expect connections(tab).starts_with("Server | Switch, 1.03 m | 1.2 m red D1")
  expect to_buy(tab) == []
  expect tasks(tab).join(", ")
    == "Unplug D1, Unplug D2, Unplug P3, Take out Switch from U6 front, "
      + "Mount Switch at U12 front, Run D1, Run D2, Run P3"
  details = tab.texts(css(".steps span"))
  expect [0, 5].all(at => details[at].starts_with("1.2 m red Ethernet cable, from Server"))
}

test "corrected cables are only matched afresh once the record is forgotten" {
  set_time_limit(120s)
  tab = open_with(built_homelab())
  correct(tab, black, length: "0.78")
  expect connections(tab)
    == "Server | Switch, 0.76 m | 0.8 m red D1 | NAS | Switch, 0.69 m | 0.78 m black D2"
  expect has_no_work(tab)

  tab.click("Forget what's built")
  expect connections(tab)
    == "Server | Switch, 0.76 m | 0.78 m black D1 | NAS | Switch, 0.69 m | 0.8 m red D2"
  correct(tab, red, color: "green")
  expect connections(tab).ends_with("NAS | Switch, 0.69 m | 0.8 m green D2")
  expect saved_in(tab).built is none
}

test "a length that's left alone in feet keeps its exact value" {
  tab = open_with(built_homelab())
  from_menu(tab, "Feet and pounds")
  correct(tab, "2.6 ft red Ethernet cable", color: "green")
  from_menu(tab, "Meters and kilograms")
  expect cables(tab).starts_with("Ethernet | green | 0.8 m | 1 | 1 | 1 | 0") and has_no_work(tab)

  from_menu(tab, "Save to a file")
  expect project.from_json(tab.downloads()[0].body.utf8_lossy())?.cables.first()
    == Bundle { id: 1, kind: :ethernet, length: 800, color: :green }
}

test "an empty length or 0 can't be saved, and Cancel leaves the row as it was" {
  tab = open_with(built_homelab())
  correct(tab, black, length: each("", "0"), color: "blue")
  tab.click("Cancel")
  expect saved_in(tab) == built_homelab() and tab.is_disabled("Undo")

  tab.click("Edit {black}")
  expect (tab.value(css("dialog input")), tab.value(css("dialog select"))) == ("1", "black")
  tab.click("Save")
  expect not tab.is_visible("Cancel") and tab.is_disabled("Undo")
}

test "a correction that would make more than 999 is refused, with the reason" {
  tab = open_with(built_homelab())
  add_cables(tab, "2", "blue", count: 999)
  correct(tab, black, length: "2", color: "blue")
  expect tab.texts(css("dialog .alert")) == ["There can be at most 999 of one cable."]
  tab.click("Cancel")
  expect cables(tab)
    .contains("Ethernet | black | 1 m | 1 | 1 | 1 | 0 | Ethernet | blue | 2 m | 999 | 0 | 0 | 999")
}
