import json
import test_tabs { css, open_tab }
import ./browsing { cables, choose, go_to, open_with, piece }
import ./rules/fixtures { packed_homelab, small }

test "two tabs build on each other's changes, and neither can undo the other's" with test_tabs {
  (first, second) = (open_with(small()), open_tab("/"))
  choose(first, 1)
  choose(second, 2)
  first.click("Move up")
  expect not first.is_disabled("Undo")
  second.click("Move up")
  expect piece(first, 1) == "Server, U4–5 front" and piece(first, 2) == "Switch, U9 front"
  expect first.is_disabled("Undo")
}

test "Undo goes back 200 steps, and no further" with test_tabs {
  set_time_limit(5m)
  tab = open_with(packed_homelab())
  go_to(tab, "Cables")
  for _ in 0..201 { tab.click("One more 2 m black power cord") }
  expect cables(tab) == "Power | black | 2 m | 213 | 3 | 210"

  for _ in 0..200 { tab.click("Undo") }
  expect cables(tab) == "Power | black | 2 m | 13 | 3 | 10" and tab.is_disabled("Undo")
}

// A test can't kill its browser, but `:unsent` is the one area that's put back after a crash.
test "a change is saved where it outlasts a killed browser" with test_tabs {
  tab = open_with(small())
  choose(tab, 1)
  tab.click("Move up")
  kept = project.from_json(tab.stored(:unsent, "rack") else "")
  expect kept.map(it => Int(it.placements[1].spot.unit)) == 4
}

test "a rack that an earlier version saved opens, and changes to it are kept" with test_tabs {
  tab = open_tab("/")
  tab.store(:local, "rack", json.encode(small()))
  tab.reload()
  choose(tab, 1)
  tab.click("Move up")
  tab.reload()
  expect piece(tab, 1) == "Server, U4–5 front"
}

// A rack as the page saved it before it knew of own draws, chains or rail travel.
const overloaded_rack = `{"rack":{"units":12,"depth":800,"clearance":100,"spare":150},"devices":[`
  + `{"id":1,"name":"UPS","look":"battery","height":1,"depth":600,"weight":0,"heat":45,`
  + `"mounting":"either","slides":false,"ports":"back",`
  + `"role":{"supplies":{"circuit":1,"outlets":8,"rating":1500,"has_battery":true}}},`
  + `{"id":2,"name":"Server","look":"server","height":1,"depth":600,"weight":0,"heat":0,`
  + `"mounting":"either","slides":true,"ports":"back",`
  + `"role":{"draws":{"watts":1000,"cords":1,"wants_battery":false}}},`
  + `{"id":3,"name":"PDU","look":"strip","height":1,"depth":600,"weight":0,"heat":0,`
  + `"mounting":"either","slides":false,"ports":"back",`
  + `"role":{"supplies":{"circuit":2,"outlets":8,"rating":1800,"has_battery":false}}}],`
  + `"links":[],"cables":[],`
  + `"circuits":[{"id":1,"name":"Wall","limit":1000},{"id":2,"name":"Lamp","limit":100}],`
  + `"placements":[[1,{"spot":{"unit":1,"face":"front"},"is_bolted":true,"strips":[]}],`
  + `[2,{"spot":{"unit":5,"face":"front"},"is_bolted":false,"strips":[1]}],`
  + `[3,{"spot":{"unit":9,"face":"rear"},"is_bolted":false,"strips":[]}]],"system":"metric"}`

test "an older rack opens as it was, but for the server that overloaded its circuit"
    with test_tabs {
  tab = open_tab("/")
  if each(false, true) {
    tab.add_file("rack.json", "application/json", overloaded_rack.bytes)
    tab.type(css("input[type=file]"), "rack.json")
  } else {
    tab.store(each(:unsent, :local), "rack", overloaded_rack)
    tab.reload()
  }

  expect [1, 2, 3].map(id => piece(tab, id))
    == ["UPS, U1 front, bolted", "Server, U5 front", "PDU, U9 rear"]
  expect tab.texts(css(".load")) == ["45 of 1,000 W", "0 of 100 W"]
  expect tab.has_text(css(".alert"), "Server has no power.")

  go_to(tab, "Labels and shopping")
  expect tab.is_disabled("Forget what's built") and tab.is_visible("Mounting order")

  go_to(tab, "Power")
  expect [1, 2].map(n => tab.texts(css(".card:nth-child({n}) strong")))
    == [["Wall", "UPS"], ["Lamp", "PDU"]]

  go_to(tab, "Devices")
  for (device, field) in [("UPS", "Own draw (W)"), ("Server", "Rail travel (cm)")] {
    tab.click("Edit {device}")
    expect tab.value(field) == ""
    tab.click("Cancel")
  }
}
