import test_tabs { css, open_tab }
import ../browsing { go_to, open_with, piece, saved_in }
import ../rules/fixtures { small }
import ../rules/odd_racks { Sketches, left_out_needlessly, odd_rack }

with test_tabs

test "the sample gives way to an empty rack without a question" {
  tab = open_tab("/")
  tab.click("Start your own")
  expect tab.count(css(".piece")) == 0 and tab.is_disabled("Propose a layout")
  expect tab.texts(css("#weight dd")) == ["–", "0 kg in all"]
}

test "a rack of one's own is replaced only after a question, and Undo brings it back" {
  tab = open_with(small())
  for answer in ["Cancel", "Replace"] {
    expect piece(tab, 1) == "Server, U3–4 front"
    tab.click("More")
    tab.click("Start an empty rack")
    tab.click(answer)
  }

  expect tab.count(css(".piece")) == 0
  tab.click("Undo")
  expect piece(tab, 1) == "Server, U3–4 front"
}

test "a saved file opens in another browser, and any other file is turned down" {
  tab = open_with(small())
  tab.click("More")
  tab.click("Save to a file")

  other = open_tab("/", browser: "laptop")
  other.add_file("notes.json", "application/json", "[1, 2]".bytes)
  other.type(css("input[type=file]"), "notes.json")
  expect other.is_visible("That isn't a rack that this page saved.") and other.is_disabled("Undo")
  other.add_file("rack.json", "application/json", tab.downloads()[0].body)
  other.type(css("input[type=file]"), "rack.json")
  expect piece(other, 1) == "Server, U3–4 front"
}

test "in feet and pounds, the shopping list has lengths that are sold by the foot" {
  tab = open_with(small())
  tab.click("More")
  tab.click("Feet and pounds")
  expect tab.texts(css("#weight dd"))[1] == "55.1 lb in all"
  go_to(tab, "Labels and shopping")
  expect tab.texts(css(".purchases strong")) == ["1 × 10 ft Ethernet cable", "1 × 5 ft power cord"]
}

test "saved text that can't be read is owned up to" {
  tab = open_tab("/")
  tab.store(each(:unsent, :local), "rack", "nonsense")
  tab.reload()
  expect tab.has_text(css(".alert.danger"), "can't be read")
}

test "saved text that can't be read can be rescued before a change replaces it" {
  tab = open_tab("/")
  tab.store(each(:unsent, :local), "rack", "a rack from a newer version")
  tab.reload()
  tab.click("Save that one to a file")
  expect tab.downloads().map(file => file.text()) == ["a rack from a newer version"]
}

test "someone who has chosen feet and pounds starts their own rack in them" {
  tab = open_tab("/")
  tab.click("More")
  tab.click("Feet and pounds")
  tab.click("Start your own")
  tab.click("Replace")
  expect tab.texts(css("#weight dd")) == ["–", "0 lb in all"]
}

test "no way of starting afresh changes the units" {
  system = each(System.metric, System.imperial)
  tab = open_with(Project { ..small(), system })
  for steps in [["More", "Load the sample rack"], ["More", "Start an empty rack"]] {
    for step in steps { tab.click(step) }
    if tab.is_visible("Replace") { tab.click("Replace") }
    expect saved_in(tab).system == system and saved_in(tab).devices != small().devices
  }
}

test "a device that a file lists without a place, or above the top, is mounted" {
  tab = open_tab("/")
  start = `{"rack": {"units": 1}, "devices": [{"id": 1, "name": "Router"}], "placements": `
  text = start + each(`[]}`, `[[1, {"spot": {"unit": 7}}]]}`)
  tab.add_file("typed.json", "application/json", text.bytes)
  tab.type(css("input[type=file]"), "typed.json")
  expect tab.texts(css(".alert")) == [] and piece(tab, 1) == "Router, U1 front"
}

test "whatever a file holds, it opens with every loose device mounted that can be" (
  sketches: Sketches,
) {
  set_time_limit(120s)
  tab = open_tab("/")
  tab.add_file("odd.json", "application/json", json.encode(odd_rack(sketches)).bytes)
  tab.type(css("input[type=file]"), "odd.json")
  expect saved_in(tab).devices == odd_rack(sketches).devices
  expect left_out_needlessly(saved_in(tab)).is_empty()
}
