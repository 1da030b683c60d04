// Forms that stay open while another tab changes the rack.
import json
import test_tabs { css, open_tab }
import ../browsing { go_to, open_with, saved_in }
import ../rules/changes { Change }
import ../rules/fixtures { box, circuit, edited, small }
import ../rules/gear { Device, Rack }
import ../rules/measure { System }
import ../rules/project { Project }

with test_tabs

test "a device's form doesn't put back the draw that another tab has raised" {
  (first, second) = (open_with(small()), open_tab("/"))
  for tab in [first, second] {
    go_to(tab, "Devices")
    tab.click("Edit Server")
  }

  second.type("Peak draw (W)", "450")
  second.click("Save")
  first.type("Name", "Big box")
  first.press("enter")
  expect saved_in(first).devices[0].watts() == 450
}

table Form | screen: Str | button: Str {
  device   | "Devices"   | "Edit Switch"
  circuit  | "Power"     | "Edit Circuit 7"
  rack     | "Devices"   | "Change the rack"
  cables   | "Cables"    | "Edit 1.8 m black power cord"
}

fn before() -> Project { edited(small(), [:put_circuit(circuit(7, 100))]) }

fn after(change: Change) -> Project { edited(before(), [change]) }

// Each of these is a rack that another tab saves, and the form whose record that touches.
fn meanwhile() -> List<(Project, Form?)> {
  [
    (after(:put_device(Device { ..small().devices[1], weight: 5000 })), :device),
    (after(:put_device(box(2))), :device),
    (after(:remove_device(2)), :device),
    (after(:put_circuit(circuit(7, 50))), :circuit),
    (after(:remove_circuit(7)), :circuit),
    (after(:set_rack(Rack { units: 20 })), :rack),
    (changes.correct(before(), 2, 1800, :gray), :cables),
    (after(:remove_cable(2)), :cables),
    (changes.correct(before(), 1, 3000, :blue), none),
    (after(:nudge(2, true)), none),
  ]
}

test "no form writes over another tab's change, and a change to something else doesn't stop it" {
  set_time_limit(120s)
  form = Form.all[each(0..4)]
  tab = open_tab("/")
  go_to(tab, form.screen)
  for (theirs, touched) in meanwhile() {
    tab.store(:unsent, "rack", json.encode(before()))
    tab.click(form.button)
    tab.store(:unsent, "rack", json.encode(theirs))
    tab.press_in(css("dialog .fields:first-of-type > label:first-child input"), "enter")
    expect saved_in(tab) == theirs
    expect tab.texts(css("dialog .alert")).any(it => it.contains("another tab"))
      == (touched == form)
    expect tab.is_visible("Cancel") == (touched == form)
    if touched == form { tab.click("Cancel") }
  }
}

test "70 cm doesn't become 70 inches when another tab switches units" {
  tab = open_with(small())
  go_to(tab, "Devices")
  tab.click("Edit Server")
  tab.store(:unsent, "rack", json.encode(Project { ..small(), system: :imperial }))
  expect not tab.is_visible("Depth (in)") and tab.value("Depth (cm)") == "70"
}

test "a switch of units in another tab changes nothing that an open form says" {
  form = Form.all[each(0..4)]
  tab = open_tab("/")
  go_to(tab, form.screen)
  for (from, to) in [(System.metric, System.imperial), (:imperial, :metric)] {
    tab.store(:unsent, "rack", json.encode(after(:set_system(from))))
    tab.click(if from == :imperial { form.button.replace("1.8 m", "5.9 ft") } else { form.button })
    said = tab.texts(css("dialog label"))
    tab.store(:unsent, "rack", json.encode(after(:set_system(to))))
    expect not said.is_empty() and tab.texts(css("dialog label")) == said
    tab.click("Cancel")
  }
}
