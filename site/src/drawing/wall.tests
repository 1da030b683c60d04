import test_tabs { BrowserTab, css }
import ../browsing { choose, open_with, piece }
import ../rules/fixtures { small }

with test_tabs

test "each view names every device, with the near ones on top" {
  tab = open_with(small())
  expect tab.texts(css("#view-front .name")) == ["Strip A", "Strip B", "Server", "Switch"]
  expect tab.texts(css("#view-rear .name")) == ["Server", "Switch", "Strip A", "Strip B"]
  expect piece(tab, 1) == "Server, U3–4 front" and piece(tab, 4) == "Strip B, U8 rear"
}

test "a device is drawn beside the numbers of the units that it takes" {
  tab = open_with(small())
  server = tab.bounding_box(css("#view-front [data-device='1'] .chassis"))
  beside = [2, 3, 4, 5].filter(unit => {
    number = tab.bounding_box(css("#view-front text.unit:nth-of-type({unit * 2})", text: "{unit}"))
    server.y <= number.y <= server.y + server.height
  })

  expect beside == [3, 4]
}

// The devices that a cable's plugs are drawn on, in one view.
fn plugged_into(tab: BrowserTab, view: Str, code: Str) -> List<Int> {
  plugs = "#view-{view} [data-cable='cable-{code}'] .plug"
  List.filled_by(tab.count(css(plugs)), at => at + 1).flat_map(number => {
    plug = tab.bounding_box(css("{plugs}:nth-of-type({number})"))
    [1, 2, 3].filter(id => {
      panel = tab.bounding_box(css("#view-{view} [data-device='{id}'] .chassis"))
      panel.y < plug.y < panel.y + panel.height and panel.x < plug.x < panel.x + panel.width
    })
  })
}

test "a cable is plugged in on the side where its ports are, and is dashed if it isn't owned" {
  tab = open_with(small())
  expect plugged_into(tab, "front", "D1") == [2] and plugged_into(tab, "rear", "D1") == [1]
  expect plugged_into(tab, "front", "P1") == [] and plugged_into(tab, "rear", "P1") == [1, 3]
  dashed = ["D1", "P1", "P2", "P3"].map(
    code => tab.count(css("#view-rear .to-buy[data-cable='cable-{code}']"))
  )
  expect dashed == [1, 0, 0, 1]
}

test "the side view draws depths to scale, from the rails that each device is on" {
  tab = open_with(small())
  bodies = [1, 2, 4].map(id => tab.bounding_box(css("#view-side [data-device='{id}']")))
  (server, switch, strip) = (bodies[0], bodies[1], bodies[2])
  expect (switch.width * 700.0 / server.width / 10.0).round() == 20.0 and switch.x == server.x
  expect (strip.x - (server.x + server.width)).abs() < 2.0 and strip.y == switch.y

  // The weight is centered 3.62 units up, and the server reaches from 2 to 4.
  balance = tab.bounding_box(css("#view-side .balance"))
  expect ((balance.y + balance.height / 2.0 - server.y) / server.height * 10.0).round() == 2.0
}

test "a strip that's mounted behind a device doesn't hide its plugs" {
  var saved = small()
  saved.rack.clearance = 0
  saved.placements[3].spot.unit = 4
  expect plugged_into(open_with(saved), "rear", "D1") == [1]
}

test "choosing a device fades the cables that aren't its own" {
  tab = open_with(small())
  choose(tab, 1)
  expect tab.attribute(css("#view-rear .faded"), "data-cable") == "cable-P3"
  tab.press("escape")
  expect tab.count(css(".faded")) == 0
}
