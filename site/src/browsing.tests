// What the page's tests share: ways to open it, to use it and to read it.
import json
import test_tabs { BrowserTab, css, open_tab, role, wait }
import ./rules/outcomes { first_sentences }
import ./rules/project { Project }

pub fn open_with(saved: Project) -> BrowserTab {
  tab = open_tab("/")
  tab.store(:unsent, "rack", json.encode(saved))
  tab.reload()
  tab
}

pub fn saved_in(tab: BrowserTab) -> Project {
  project.from_json(tab.stored(:unsent, "rack") else "") else panic("no rack is saved")
}

pub fn choose(tab: BrowserTab, id: Int) {
  tab.press_in(css("#view-rear [data-device='{id}']"), "enter")
}

pub fn go_to(tab: BrowserTab, screen: Str) { tab.click(role(:tab, screen)) }

pub fn from_menu(tab: BrowserTab, item: Str) {
  tab.click("More")
  tab.click(item)
}

pub fn set_field(tab: BrowserTab, subject: Str, field: Str, text: Str, screen: Str = "Devices") {
  go_to(tab, screen)
  tab.click("Edit {subject}")
  tab.type(field, text)
  tab.click("Save")
}

pub fn connect(tab: BrowserTab, from: Str, to: Str) {
  go_to(tab, "Connections")
  tab.type("From device", from)
  tab.type("To device", to)
  tab.click("Connect")
}

pub fn add_cables(tab: BrowserTab, meters: Str, color: Str, count: Int = 1) {
  go_to(tab, "Cables")
  tab.type("Length (m)", meters)
  tab.type("Color", color)
  tab.type("How many", "{count}")
  tab.click("Add cables")
}

pub fn mark(tab: BrowserTab) {
  go_to(tab, "Labels and shopping")
  tab.click("Mark as built")
}

// It waits for long enough for a small rack.
pub fn propose(tab: BrowserTab) {
  go_to(tab, "Layout")
  tab.click("Propose a layout")
  wait(2s)
  expect tab.is_visible("Propose a layout")
}

// The test goes on in three ways: at once, after a reload, and from a file in another browser.
pub fn each_way_back(tab: BrowserTab) -> BrowserTab {
  match each("at once", "reloaded", "from a file") {
    "reloaded" => tab.reload()
    "from a file" => {
      from_menu(tab, "Save to a file")
      other = open_tab("/", browser: "laptop")
      other.add_file("rack.json", "application/json", tab.downloads()[0].body)
      other.type(css("input[type=file]"), "rack.json")
      return other
    }
    else => {}
  }

  tab
}

// What the rear view, which has every device, says about one of them.
pub fn piece(tab: BrowserTab, id: Int) -> Text {
  tab.attribute(css("#view-rear [data-device='{id}']"), "aria-label") else ""
}

// The first sentence of each warning on the screen that's showing.
pub fn warnings(tab: BrowserTab) -> List<Text> { first_sentences(tab.texts(css(".alert"))) }

// The cells of a table that have any text, with a bar between them.
pub fn cells(tab: BrowserTab, table: Str) -> Text {
  tab.texts(css("[aria-label='{table}'] tbody :is(th, td)"))
    .filter(text => not text.is_blank())
    .join(" | ")
}

pub fn connections(tab: BrowserTab) -> Text {
  go_to(tab, "Connections")
  cells(tab, "Your connections").replace(" | Ethernet | ", ", ").replace(" Ethernet cable | ", " ")
}

pub fn cables(tab: BrowserTab) -> Text {
  go_to(tab, "Cables")
  cells(tab, "Your cables")
}

pub fn to_buy(tab: BrowserTab) -> List<Text> {
  go_to(tab, "Labels and shopping")
  tab.texts(css(".purchases li"))
}

// The code of each pair of labels that's shown.
pub fn labels(tab: BrowserTab) -> List<Text> {
  go_to(tab, "Labels and shopping")
  tab.texts(css("figure > .flag:last-child .code"))
}

pub fn tasks(tab: BrowserTab) -> List<Text> {
  go_to(tab, "Labels and shopping")
  tab.texts(css(".steps strong"))
}
