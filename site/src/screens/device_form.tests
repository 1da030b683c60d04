import test_tabs { BrowserTab, css }
import ../browsing { choose, go_to, open_with, piece, saved_in, set_field }
import ../rules/fixtures { at, box, packed_homelab, placed, small }
import ../rules/gear { Bundle, Device, Link }
import ../rules/project { Project }

with test_tabs

fn editing_server(saved: Project) -> BrowserTab {
  tab = open_with(saved)
  choose(tab, 1)
  tab.click("Edit Server")
  tab
}

test "an edit reaches the drawing, the cables and the circuits" {
  tab = editing_server(small())
  tab.type("Name", " Big box ")
  tab.type("Height (U)", "4")
  tab.type("Depth (cm)", "65.5")
  tab.type("Weight (kg)", "31")
  tab.type("Peak draw (W)", "420")
  tab.click("It slides out on rails")
  tab.click("Save")
  expect piece(tab, 1) == "Big box, U3–6 front"
  expect tab.texts(css(".facts")) == ["U3–6 front · 65.5 cm deep · 31 kg · 420 W of heat"]
  expect tab.texts(css(".load")) == ["420 of 1,000 W", "470 of 500 W"]
  expect tab.texts(css(".cable-row span"))[0] == "2.1 m blue Ethernet cable"
}

test "a bad entry keeps the form open, and Cancel changes nothing" {
  tab = editing_server(small())
  (field, text) = each(
    ("Name", "  "),
    ("Height (U)", "0"),
    ("Depth (cm)", "deep"),
    ("Depth (cm)", "201"),
    ("Rail travel (cm)", "0"),
    ("Rail travel (cm)", "201"),
    ("Rail travel (cm)", "far"),
    ("Weight (kg)", "-1"),
    ("Peak draw (W)", ""),
    ("Heat (W)", "warm"),
  )
  tab.type(field, text)
  tab.click("Save")
  tab.click("Cancel")
  expect tab.is_disabled("Undo")
}

test "a bolted device can't be made too big for its place" {
  var saved = small()
  saved.placements[1].is_bolted = true
  tab = editing_server(saved)
  tab.type("Depth (cm)", "90")
  tab.click("Save")
  expect tab.is_visible("Server would have to move, and it's bolted down. Unbolt it first.")
}

test "saving a form in other units doesn't round what wasn't touched" {
  tab = editing_server(Project { ..small(), system: :imperial })
  expect tab.value("Depth (in)") == "27.6" and tab.value("Weight (lb)") == "44.1"
  tab.click("Save")
  expect not tab.is_visible("Cancel")
  expect project.from_json(tab.stored(:unsent, "rack") else "")?.devices == small().devices
}

test "a name that would print just like another device's is refused" {
  var saved = small()
  saved.devices[1].name = "B\u{fc}ro 1"
  tab = editing_server(saved)
  tab.type("Name", each("B\u{fc}ro  1", "Bu\u{308}ro 1"))
  tab.click("Save")
  expect tab.texts(css("dialog .alert")).any(it => it.starts_with("Two devices would be called"))
}

test "a cable's slack is how far the rails travel, or else the device's depth" {
  server = Device { ..box(1, depth: 400), name: "Server", slides: true }
  tab = open_with(Project {
    ..placed([at(server, 1), at(box(2, depth: 400), 3)]),
    links: [Link { id: 1, from: 1, to: 2, kind: :ethernet }],
    cables: [Bundle { id: 1, kind: :ethernet, length: 1200 }],
  })

  for (travel, needed, slack, to_buy) in [
    ("70", "1.39 m", "70 cm", "1 × 1.5 m Ethernet cable"),
    ("", "1.09 m", "40 cm", ""),
    ("20", "0.89 m", "20 cm", ""),
  ] {
    go_to(tab, "Layout")
    choose(tab, 1)
    tab.click("Edit Server")
    tab.type("Rail travel (cm)", travel)
    tab.click("Save")
    expect tab.texts(css(".cable-row small"))
      == ["Needs {needed}: 45 cm across, 8.9 cm vertical, {slack} to slide out, 15 cm spare"]
    go_to(tab, "Labels and shopping")
    expect tab.texts(css(".purchases strong")).join(", ") == to_buy
  }
}

test "a travel is typed in the person's units, and adds nothing to a device that's fixed" {
  tab = editing_server(Project { ..small(), system: :imperial })
  tab.type("Rail travel (in)", "30")
  tab.click("Save")
  expect saved_in(tab).devices[0].travel == 762
  expect tab.texts(css(".cable-row small"))[0].contains("30 in to slide out")

  tab.click("Edit Server")
  expect tab.value("Rail travel (in)") == "30"
  tab.click("It slides out on rails")
  expect not tab.is_visible("Rail travel (in)")
  tab.click("Save")
  expect not tab.texts(css(".cable-row small"))[0].contains("to slide out")
}

test "only a strip can stand on the post, and two of 8U don't both fit there" {
  set_time_limit(120s)
  tab = open_with(packed_homelab())
  set_field(tab, "NAS", "Mounting", "Upright on the rear post")
  expect tab.texts(css("dialog .alert")) == ["Only a power strip can stand on the post."]
  tab.click("Cancel")
  expect tab.is_disabled("Undo")

  for _ in 0..2 {
    tab.click("Add a device")
    tab.click("Upright strip…")
    tab.click("Save")
  }

  go_to(tab, "Layout")
  expect tab.texts(css(".alert")) == ["There's no room for Upright strip 2."]
}
