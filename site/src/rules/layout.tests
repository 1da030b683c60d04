import ./fixtures { at, box, racked }

test "a unit on one face holds one device" {
  var layout = racked([at(box(1, height: 2, depth: 100), 3)])
  expect not layout.mount(at(box(2, depth: 100), 4))
  expect not layout.mount(at(box(2, height: 2, depth: 100), 2))
  expect layout.mount(at(box(2), 5)) and layout.mount(at(box(3, height: 2), 1))
}

test "two devices share a unit back to back only if the clearance is left between them" {
  var layout = racked([at(box(1, depth: 400), 1)])
  expect not layout.mount(at(box(2, depth: 301), 1, face: :rear))
  expect layout.mount(at(box(2, depth: 300), 1, face: :rear))
}

test "a device stays inside the rack, on a face that it's made for, and is mounted once" {
  var layout = racked([])
  expect not layout.mount(at(box(1, height: 2), 12))
  expect not layout.mount(at(box(1, depth: 801), 1))
  expect not layout.mount(at(Device { ..box(1), mounting: :front }, 1, face: :rear))
  expect not layout.mount(at(box(1), 1, face: :post))
  expect layout.mount(at(box(1, height: 2, depth: 800), 11))
  expect not layout.mount(at(box(1), 1))
}

test "strips on the post take no rack unit, but can't overlap each other" {
  upright = Device { ..box(2, height: 6, depth: 50), mounting: :post }
  var layout = racked([at(box(1, depth: 800), 2)])
  expect layout.mount(at(upright, 1, face: :post))
  expect not layout.mount(at(Device { ..upright, id: 3 }, 6, face: :post))
  expect layout.mount(at(Device { ..upright, id: 3 }, 7, face: :post))
}
