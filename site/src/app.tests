import test_tabs { BrowserTab, css, open_tab }
import ./browsing { go_to, open_with }
import ./rules/audit
import ./rules/fixtures { built_homelab, edited, small }
import ./rules/project
import ./rules/sample
import ./rules/settling

with test_tabs

test "every screen fits a phone" {
  tab = open_tab("/")
  tab.resize(390, 800)
  for screen in Screen.all {
    go_to(tab, screen.title)
    expect not tab.overflows_horizontally(css("html"))
  }
}

// Whether any of the `parts` reaches past the left or the right edge of the `frame`.
fn sticks_out(tab: BrowserTab, parts: Str, frame: Str) -> Bool {
  outer = tab.bounding_box(css(frame))
  tab.bounding_boxes(css(parts))
    .any(box => box.x < outer.x or box.x + box.width > outer.x + outer.width)
}

// A table scrolls inside its own box, so the page can fit the window while its buttons are hidden.
fn hides_something(tab: BrowserTab, screen: Screen) -> Bool {
  go_to(tab, screen.title)
  if sticks_out(tab, "button, select, main input", "html") { return true }
  tab.is_visible(css("table"))
    and (sticks_out(tab, "tbody :is(th, td, button)", "div:has(> table)")
      or tab.overflows_horizontally(css("tbody :is(th, td)")))
}

// 769 px is the narrowest window in which a table's rows don't become cards.
test "every control and every cell is in view, with no scrolling to the side" {
  set_time_limit(120s)
  var saved = sample.basement()
  saved.devices[4].name = each("VM host", "PowerEdge_R730xd_proxmox_node_02 (the loud one)")
  tab = open_with(saved)
  for width in [390, 769, 1024, 1280, 1400, 1920] {
    tab.resize(width, 900)
    hiding = Screen.all.filter(screen => hides_something(tab, screen))
    expect hiding.map(screen => "{screen.title} at {width} px") == []
  }
}

test "a rack that's built, and has work left, is all in view too" {
  set_time_limit(120s)
  var saved = edited(sample.basement(), [:mark_built, :remove_device(5)])
  saved.devices[3].name = long_name
  tab = open_with(edited(saved, [:nudge(3, false)]))
  for width in [390, 769, 1400] {
    tab.resize(width, 900)
    hiding = [Screen.layout, :cables, :paperwork].filter(screen => hides_something(tab, screen))
    expect hiding.map(screen => "{screen.title} at {width} px") == []
    expect tab.is_visible("Work to do") and not tab.overflows_horizontally(css("html"))
  }
}

const long_name = "APC_AP7900B_switched_rack_PDU_left_hand_side_01"

test "a refusal that has a long name in it can be read on a phone" {
  var saved = small()
  saved.devices[1].name = long_name
  tab = open_with(saved)
  tab.resize(390, 800)
  go_to(tab, "Devices")
  tab.click("Edit Server")
  tab.type("Name", long_name)
  tab.click("Save")
  expect not tab.overflows_horizontally(css("dialog .alert"))
}

// Whether something that has popped up is past the side of the window, or scrolls to the side.
fn spills(tab: BrowserTab, popup: Str) -> Bool {
  tab.overflows_horizontally(css(popup)) or sticks_out(tab, popup, "html")
}

test "each dialog, menu and notice, and a device's details, fit the window" {
  set_time_limit(120s)
  var saved = small()
  saved.devices[0].name = "{long_name}_server"
  saved.devices[2].name = long_name
  saved.circuits[0].name = "{long_name}_circuit"
  tab = open_with(saved)
  tab.resize(each(390, 769, 1400), 900)
  browsing.choose(tab, 1)
  expect not spills(tab, ".inspector")

  var spilled = List<Text>()
  for (screen, button, popup) in [
    ("Devices", "More", "[role=menu]"),
    ("Devices", "Add a device", "[role=menu]"),
    ("Devices", "Change the rack", "dialog"),
    ("Devices", "Edit {long_name}", "dialog"),
    ("Cables", "Edit 2.1 m blue Ethernet cable", "dialog"),
    ("Power", "Edit {long_name}_circuit", "dialog"),
    ("Power", "Remove {long_name}_circuit", ".toast"),
  ] {
    go_to(tab, screen)
    tab.click(button)
    if button == "Edit {long_name}" {
      tab.type("Name", "{long_name}_server")
      tab.click("Save")
    }

    if spills(tab, popup) { spilled.push(button) }
    tab.press("escape")
  }

  expect spilled == []
}

test "random use of any screen breaks neither the page nor the rules" {
  set_time_limit(5m)
  tab = open_with(settling.settle(small()))
  go_to(tab, Screen.all[each(0..6)].title)
  tab.run_random_steps(40)
  expect project.from_json(tab.stored(:unsent, "rack") else "").map(saved => audit.faults(saved))
    == []
}

test "nor does random use of a rack that's built" {
  set_time_limit(5m)
  tab = open_with(built_homelab())
  go_to(tab, each(Screen.layout, Screen.cables, Screen.paperwork).title)
  tab.run_random_steps(40)
  expect audit.faults(browsing.saved_in(tab)) == []
}
