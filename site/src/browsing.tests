// What the page's tests share.
import json
import test_tabs { BrowserTab, css, open_tab, role }
import ./rules/project { Project }

pub fn open_with(saved: Project) -> BrowserTab {
  tab = open_tab("/")
  tab.store(:unsent, "rack", json.encode(saved))
  tab.reload()
  tab
}

pub fn saved_in(tab: BrowserTab) -> Project {
  project.from_json(tab.stored(:unsent, "rack") else "") else panic("no rack is saved")
}

// What the rear view, which has every device, says about one of them.
pub fn piece(tab: BrowserTab, id: Int) -> Text {
  tab.attribute(css("#view-rear [data-device='{id}']"), "aria-label") else ""
}

pub fn choose(tab: BrowserTab, id: Int) {
  tab.press_in(css("#view-rear [data-device='{id}']"), "enter")
}

pub fn go_to(tab: BrowserTab, screen: Str) { tab.click(role(:tab, screen)) }

// The cells of a table that have any text, with a bar between them.
pub fn cells(tab: BrowserTab, table: Str) -> Text {
  tab.texts(css("[aria-label='{table}'] tbody :is(th, td)"))
    .filter(text => not text.is_blank())
    .join(" | ")
}
