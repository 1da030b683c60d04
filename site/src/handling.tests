import json
import test_tabs { BrowserTab, css, open_blank_tab, open_tab, wait }
import ./browsing { open_with, piece, saved_in }
import ./drawing/geometry { margin, unit_height }
import ./rules/fixtures { at, box, placed, small }
import ./rules/gear { Device }
import ./rules/project { Project }
import ./rules/sample

with test_tabs

// The middle of a unit of the small rack, which has 12.
fn level(unit: Int) -> F64 { F64(margin + (12 - unit) * unit_height + unit_height / 2) }

fn lift(tab: BrowserTab, from: Int, to: Int) {
  tab.point_at(css("#view-front"), 240.0, level(from))
  tab.pointer_down()
  tab.point_at(css("#view-front"), 240.0, level(to))
}

test "a drag shows what it would cost, and is saved as one step when it's dropped" {
  tab = open_with(small())
  lift(tab, 3, 6)
  tab.point_at(css("#view-front"), 240.0, level(12))
  expect tab.texts(css("#weight dd"))[0] == "10.0U up" and tab.is_disabled("Undo")
  tab.pointer_up()
  expect piece(tab, 1) == "Server, U11–12 front"
  tab.click("Undo")
  expect piece(tab, 1) == "Server, U3–4 front" and tab.is_disabled("Undo")
}

test "Escape puts back the device that's held, and the one that it pushed" {
  tab = open_with(small())
  lift(tab, 8, 3)
  expect piece(tab, 1) == "Server, U4–5 front"
  tab.press("escape")
  tab.pointer_up()
  expect piece(tab, 1) == "Server, U3–4 front" and piece(tab, 2) == "Switch, U8 front"
  expect tab.is_disabled("Undo")
}

test "a bolted device can't be dragged or pushed" {
  var saved = small()
  saved.placements[1].is_bolted = true
  tab = open_with(saved)
  lift(tab, 8, 3)
  expect tab.count(css("#view-front .refused")) == 1
  tab.pointer_up()
  expect tab.is_visible("Server is bolted in the way.")
  lift(tab, 3, 10)
  tab.pointer_up()
  expect tab.is_visible("Server is bolted down. Unbolt it to move it.")
  expect piece(tab, 1) == "Server, U3–4 front, bolted" and piece(tab, 2) == "Switch, U8 front"
}

test "a finger drags a device that it has tapped" {
  open_with(small()).close()
  tab = open_blank_tab()
  tab.add_touch_screen()
  tab.resize(390, 800)
  tab.visit("/")
  tab.tap(css("#view-front [data-device='2']"))
  tab.finger_down(css("#view-front"), 240.0, level(8))
  for unit in 9..=11 { tab.finger_move(css("#view-front"), 240.0, level(unit)) }
  tab.finger_up()
  expect piece(tab, 2) == "Switch, U11 front"
}

test "the arrow keys move the device that has the focus" {
  tab = open_with(small())
  tab.press_in(css("#view-front [data-device='2']"), "up")
  tab.press("up")
  tab.press("up")
  tab.press("down")
  expect piece(tab, 2) == "Switch, U10 front"
}

// A mouse moves in the window, and doesn't follow a drawing that jumps.
fn point_in_window(tab: BrowserTab, x: F64, y: F64) {
  whole = tab.bounding_box(css("html"))
  tab.point_at(css("html"), x - whole.x, y - whole.y)
}

fn scroll(tab: BrowserTab, pixels: F64) {
  tab.scroll_by(css("html"), 0.0, pixels)
  wait(500ms)
}

fn sample_at_the_bottom(width: Int) -> BrowserTab {
  tab = open_tab("/")
  tab.resize(width, 1000)
  scroll(tab, 5000.0)
  tab
}

const router = "#view-front [data-device='1']"

test "a click that slips only chooses the device, at the bottom of a narrow window too" {
  set_time_limit(120s)
  tab = sample_at_the_bottom(each(960, 800))
  before = tab.bounding_box(css("{router} .chassis"))
  (x, y) = (before.x + 40.0, before.y + before.height / 2.0)
  point_in_window(tab, x, y)
  tab.pointer_down()
  point_in_window(tab, x + 1.0, y)
  tab.pointer_up()
  expect piece(tab, 1) == "Router, U4 front" and tab.is_disabled("Undo")
  expect tab.texts(css(".inspector h2")) == ["Router"]
  expect tab.bounding_box(css("{router} .chassis")) == before
}

test "and a drag there goes as far as the pointer does" {
  set_time_limit(120s)
  tab = sample_at_the_bottom(each(960, 800))
  before = tab.bounding_box(css("{router} .chassis"))
  (x, y) = (before.x + 40.0, before.y + before.height / 2.0)
  point_in_window(tab, x, y)
  tab.pointer_down()
  point_in_window(tab, x, y - 3.0 * before.height)
  tab.pointer_up()
  moved =
    sample.basement().placements.filter((id, it) => saved_in(tab).placements[id].spot != it.spot)
  expect piece(tab, 1) == "Router, U7 front" and moved.keys() == [1]
}

// Lifting box 2 by two units ends a warning, and makes the weight's center a longer figure.
fn hot_pair() -> Project {
  placed([1, 2].map(id => at(Device { ..box(id), heat: 200, weight: 9000 }, 8 + id)))
}

// Presses just inside a device's top edge, and lets go 2 px to the right, and `units` and 2 px
// higher. Returns whether the drawing kept still meanwhile.
fn keeps_still(tab: BrowserTab, view: Str, id: Int, units: Int) -> Bool {
  drawing = tab.bounding_box(css("#view-{view}"))
  panel = tab.bounding_box(css("#view-{view} [data-device='{id}'] .chassis"))
  rise = drawing.width / F64(geometry.width) * F64(units * unit_height)
  point_in_window(tab, panel.x + 20.0, panel.y + 2.0)
  tab.pointer_down()
  pressed = tab.bounding_box(css("#view-{view}"))
  point_in_window(tab, panel.x + 22.0, panel.y - rise)
  moved = tab.bounding_box(css("#view-{view}"))
  tab.pointer_up()
  pressed == drawing and moved == drawing
}

test "the drawing stays under the pointer, at every width and however it's scrolled" {
  set_time_limit(5m)
  tab = open_with(hot_pair())
  (view, pixels) = each(("front", -5000.0), ("rear", 5000.0))
  units = each(0, 2)
  var faults = List<Text>()

  // At 320 px the longer figure wraps. Each window is too short for the page.
  for (width, height) in [
    (320, 1300), (390, 1300), (700, 1900), (701, 720), (1000, 760), (1001, 400),
    (1920, 560),
  ] {
    tab.resize(width, height)
    scroll(tab, pixels)
    if not keeps_still(tab, view, 2, units) { faults.push("it jumped at {width} px") }
    if piece(tab, 2) != "Box 2, U{10 + units} front" {
      faults.push("{piece(tab, 2)} at {width} px")
    }

    tab.store(:unsent, "rack", json.encode(hot_pair()))
    tab.press("escape")
  }

  expect faults == []
}

// The notice makes the page taller than the window, and the side panel is taller than the drawings.
test "it stays there under a notice too, where the side panel sets the page's height" {
  set_time_limit(120s)
  tab = open_tab("/")
  tab.store(:unsent, "rack", "torn")
  tab.reload()
  tab.resize(1001, 900)
  browsing.choose(tab, 3)
  scroll(tab, 5000.0)
  expect keeps_still(tab, "front", 2, 0)
}

test "a click moves nothing while the page is still scrolling, though a drag can be scrolled" {
  set_time_limit(120s)
  tab = open_tab("/")
  tab.resize(1400, 700)
  panel = tab.bounding_box(css("#view-front [data-device='3'] .chassis"))
  (x, y) = (panel.x + 20.0, panel.y + panel.height / 2.0)
  (slip, expected) = each((2.0, "PoE switch, U8 front"), (20.0, "PoE switch, U7 front"))
  point_in_window(tab, x, y)
  tab.pointer_down()
  point_in_window(tab, x + slip, y)
  tab.scroll_by(css("#view-front [data-device='3']"), 0.0, panel.height)
  wait(500ms)
  point_in_window(tab, x + 1.0, y)
  tab.pointer_up()
  expect piece(tab, 3) == expected
}
