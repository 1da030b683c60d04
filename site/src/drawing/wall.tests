import test_tabs { css }
import ../browsing { open_with, piece }
import ../rules/fixtures { small }

with test_tabs

test "each view names every device, with the near ones on top" {
  tab = open_with(small())
  expect tab.texts(css("#view-front .name")) == ["Strip A", "Strip B", "Server", "Switch"]
  expect tab.texts(css("#view-rear .name")) == ["Server", "Switch", "Strip A", "Strip B"]
  expect piece(tab, 1) == "Server, U3–4 front" and piece(tab, 4) == "Strip B, U8 rear"
}

test "a device is drawn beside the numbers of the units that it takes" {
  tab = open_with(small())
  server = tab.bounding_box(css("#view-front [data-device='1'] .chassis"))
  beside = [2, 3, 4, 5].filter(unit => {
    number = tab.bounding_box(css("#view-front text.unit:nth-of-type({unit * 2})", text: "{unit}"))
    server.y <= number.y <= server.y + server.height
  })

  expect beside == [3, 4]
}
