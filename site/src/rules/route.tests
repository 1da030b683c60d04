import ./fixtures { at, box }
import ./gear { Device }

fn back(item: Mounted) -> End { End { item, panel: :back } }

fn face(item: Mounted) -> End { End { item, panel: :faceplate } }

test "a cable from a sliding server's back to a switch's faceplate" {
  server = at(Device { ..box(1, height: 2, depth: 700), slides: true }, 3)
  path = between(Rack {}, back(server), face(at(box(2, depth: 200), 10)))

  // Their middles are 6.5 units apart, which is 288.9 mm.
  expect path == Route { across: 450, vertical: 289, lengthwise: 700, slide: 700, spare: 150 }
  expect path.length() == 2289
}

test "the back of a device on the rear rails points into the rack" {
  (front, rear) = (at(box(1, depth: 300), 1), at(box(2, depth: 200), 1, face: :rear))
  expect between(Rack {}, back(front), back(rear)).lengthwise == 300
  expect between(Rack {}, face(front), face(rear)).lengthwise == 800
}

test "only fixed neighbors with their ports side by side are joined directly" {
  panel = face(at(box(1), 5))
  expect between(Rack {}, panel, face(at(box(2), 4))).length() == 45 + 150
  expect between(Rack {}, panel, face(at(box(2), 3))).length() == 450 + 89 + 150
  expect not is_direct(panel, back(at(box(2), 4)))
  expect not is_direct(panel, face(at(box(2), 4, face: :rear)))
  expect not is_direct(panel, face(at(Device { ..box(2), slides: true }, 4)))
}

test "a cord reaches any outlet of an upright strip" {
  strip = at(Device { ..box(2, height: 20, depth: 50), mounting: :post }, 1, face: :post)
  path = between(Rack { units: 24 }, back(at(box(1, height: 2), 10)), face(strip))
  expect path
    == Route { across: 450, along_strip: 445, vertical: 0, lengthwise: 200, slide: 0, spare: 150 }
}

test "a cable between two upright strips doesn't cross the rack" {
  upright = Device { ..box(1, height: 4, depth: 50), mounting: :post }
  path = between(Rack {}, face(at(upright, 1, face: :post)), face(at(upright, 5, face: :post)))
  expect path.across == 0 and path.length() == 89 + 89 + 178 + 150
}

test "a route is the same both ways" (rack: Rack, from: End, to: End) {
  expect between(rack, from, to) == between(rack, to, from)
}
