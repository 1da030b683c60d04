import test_tabs { css }
import ../browsing { go_to, open_with }
import ../rules/fixtures { small }

with test_tabs

test "every length and weight that's out of range stops its form, and gives the range" {
  set_time_limit(120s)
  (screen, button, field, range) = each(
    ("Devices", "Edit Server", "Depth (cm)", "0.1 to 200"),
    ("Devices", "Edit Server", "Rail travel (cm)", "0.1 to 200"),
    ("Devices", "Edit Server", "Weight (kg)", "0 to 500"),
    (
      "Devices",
      "Change the rack",
      "Depth (cm) From the front rails to the rear rails.",
      "0.1 to 200",
    ),
    ("Cables", "Add cables", "Length (m)", "0.01 to 152.4"),
    ("Cables", "Edit 1.8 m black power cord", "Length (m)", "0.01 to 152.4"),
  )
  tab = open_with(small())
  go_to(tab, screen)
  tab.click(button)
  for wrong in ["501", "-1"] {
    tab.type(field, wrong)
    tab.press_in(field, "enter")
    expect tab.attribute(field, "title") == "Enter a number from {range}."
    expect tab.count(css("dialog .alert")) == 0
  }

  tab.type(field, "75")
  tab.press_in(field, "enter")
  expect not tab.is_disabled("Undo")
}
