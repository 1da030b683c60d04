import test_tabs { css }
import ../browsing { cells, go_to, open_with }
import ../rules/fixtures { small }
import ../rules/project { Project }

with test_tabs

test "the shopping list names the labels that each purchase is for, and can be copied" {
  tab = open_with(small())
  go_to(tab, "Labels and shopping")
  expect tab.texts(css(".purchases li"))
    == ["1 × 3 m Ethernet cable for D1", "1 × 1.5 m power cord for P3"]
  tab.click("Copy the list")
  expect tab.copied() == "1 × 3 m Ethernet cable\n1 × 1.5 m power cord"
}

test "each end of each cable has a label, and devices are mounted from the floor up" {
  tab = open_with(small())
  go_to(tab, "Labels and shopping")
  expect tab.texts(css(".flag strong")).join(", ")
    == "D1 Server, D1 Switch, P1 Server, P1 Strip A, P2 Server, P2 Strip B, P3 Switch, P3 Strip B"
  expect tab.texts(css(".here"))[..2] == ["U3–4 front", "U8 front"]
  expect tab.texts(css(".there"))[..2] == ["to Switch, U8 front", "to Server, U3–4 front"]
  expect cells(tab, "Devices to mount")
    == "U1 rear | Strip A | 1 kg | U3–4 front | Server | Fit its rails first | 20 kg | "
      + "U8 front | Switch | 3 kg | U8 rear | Strip B | 1 kg"
}

test "an empty shopping list doesn't hide a device that has no power" {
  tab = open_with(Project { ..small(), devices: small().devices[..1], links: [] })
  go_to(tab, "Labels and shopping")
  expect tab.is_disabled("Copy the list") and tab.is_visible("There are no cables to label yet.")
  expect tab.has_text(css(".alert.warning"), "Server has no power.")
}
