import ./fixtures { at, box, chained, circuit, drawing, placed, small, stacked, strip, ups }
import ./outcomes { first_sentences, warned }
import ./project { Project }

expect warned(small()) == []

test "each device that's left out is named, with the reason" {
  saved = Project { ..placed([]), devices: [box(1, depth: 801), box(2, height: 13), box(3)] }
  expect warned(saved) == [
    "Box 1 is deeper than the rack.",
    "Box 2 is taller than the rack.",
    "There's no room for Box 3.",
  ]
}

test "missing power and missing backups are named" {
  loads = [at(drawing(1, 900), 1), at(drawing(2, 60, cords: 2), 2), at(drawing(3, 50, cords: 2), 3)]
  saved = placed(loads.list() + [at(strip(4, 1, outlets: 3), 4)], circuits: [circuit(1, 500)])
  expect first_sentences(warned(saved)) == [
    "Box 1 has no power",
    "Both cords of Box 2 are on one circuit",
    "The second cord of Box 3 is unplugged",
  ]
}

test "a hot device at the rear doesn't sit on a shallow one at the front" {
  (lower, upper) =
    (Device { ..box(1, depth: 250), heat: 200 }, Device { ..box(2, depth: 250), heat: 200 })
  expect warned(placed([at(lower, 1), at(upper, 2)]))
    == ["Box 2 sits right on Box 1, and both run hot."]
  expect warned(placed([at(lower, 1), at(upper, 2, face: :rear)])) == []
}

test "a strip whose UPS is left out, or has no power, says which" {
  var saved = stacked([chained(1, 2), ups(2, 1, 1000)], [44])
  expect warned(saved) == [
    "Box 1 is unplugged, and feeds nothing. Its UPS has no power.",
    "UPS 2 is unplugged, and feeds nothing. Its circuit can't carry its own draw.",
  ]

  saved.devices[1].depth = 801
  expect warned(saved) == [
    "UPS 2 is deeper than the rack.",
    "Box 1 is unplugged, and feeds nothing. Its UPS isn't in the rack.",
  ]
}
