import test_tabs { css }
import ../browsing { open_with }
import ../rules/fixtures { chained, drawing, small, stacked, ups }
import ../rules/gear { Bundle }

test "each circuit's bar is as full as the circuit, and has the color of its cords" with test_tabs {
  var saved = small()
  saved.cables[1].count = 3  // A cord that has to be bought would be amber.
  tab = open_with(saved)
  meters = [".circuit:nth-of-type(1)", ".circuit:nth-of-type(2)"]
  fills = meters.map(meter => tab.attribute(css("{meter} .fill"), "style") else "")
  expect fills[0].contains(" 30%") and fills[1].contains(" 70%")

  bars = meters.map(meter => tab.attribute(css("{meter} .track"), "style"))
  cords = [1, 2, 3].map(n => tab.attribute(css("#view-rear [data-cable='cable-P{n}']"), "style"))
  expect bars[0] != bars[1] and cords == [bars[0], bars[1], bars[1]]
}

test "a cord in a strip that's behind a UPS has the color of that UPS's circuit" with test_tabs {
  var saved = stacked([ups(1, 2, 1000, outlets: 1), chained(2, 1), drawing(3, 60)], [1000, 500])
  saved.cables.push(Bundle { id: 1, kind: :power, length: 3000 })
  tab = open_with(saved)
  expect tab.attribute(css("#view-rear [data-cable='cable-P1']"), "style")
    == tab.attribute(css(".circuit:nth-of-type(2) .track"), "style")
}
