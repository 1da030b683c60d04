// Forms that stay open while another tab changes the rack.
import test_tabs { open_tab }
import ../browsing { go_to, open_with, saved_in }
import ../rules/fixtures { small }

with test_tabs

test "a device's form doesn't put back the draw that another tab has raised" {
  (first, second) = (open_with(small()), open_tab("/"))
  for tab in [first, second] {
    go_to(tab, "Devices")
    tab.click("Edit Server")
  }

  second.type("Peak draw (W)", "450")
  second.click("Save")
  first.type("Name", "Big box")
  first.press("enter")
  expect saved_in(first).devices[0].watts() == 450
}
