// The page's side of what's built. These all start from `homelab`.
import test_tabs { BrowserTab, css, open_tab }
import ../browsing { cells, go_to, open_with, saved_in }
import ../rules/fixtures { built_homelab, homelab }

with test_tabs

fn to_buy(tab: BrowserTab) -> List<Text> {
  go_to(tab, "Labels and shopping")
  tab.texts(css(".purchases li"))
}

test "marking leaves nothing to buy, and it and forgetting can both be undone" {
  tab = open_with(homelab())
  expect to_buy(tab) == ["1 × 1 m Ethernet cable for D2"] and tab.is_disabled("Forget what's built")
  tab.click("Mark as built")
  expect to_buy(tab) == [] and saved_in(tab) == built_homelab()
  tab.click("Forget what's built")
  expect to_buy(tab) == [] and saved_in(tab).built is none

  tab.click("Undo")
  expect saved_in(tab) == built_homelab()
  tab.click("Undo")
  expect to_buy(tab) == ["1 × 1 m Ethernet cable for D2"] and saved_in(tab).built is none
  expect cells(tab, "Devices to mount").starts_with("U1 front | PDU | 2 kg | U2–3 front | Server")
}
