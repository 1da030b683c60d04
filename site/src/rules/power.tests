fn on_circuit(id: Id, circuit: Id, rating: Watts) -> Strip {
  Strip { id, root_circuit: circuit, supply: Supply { circuit, outlets: 3, rating } }
}

const left = on_circuit(10, 1, 1000)
const also_left = on_circuit(11, 1, 100)
const right = on_circuit(12, 2, 1000)
const unwired = on_circuit(13, 9, 1000)

fn basement() -> Power {
  Power(
    [Circuit { id: 1, name: "Left", limit: 500 }, Circuit { id: 2, name: "Right", limit: 300 }],
    [left, also_left, right, unwired],
  )
}

test "a circuit fills to its limit across its strips, and no further" {
  var power = basement()
  expect power.plug(1, 450, left)
  expect not power.plug(2, 51, also_left)
  expect power.plug(2, 50, also_left)
  expect power.circuits.map(circuit => power.percent_used(circuit)) == [100, 0]
}

test "a strip is held to its rating and its outlets, and needs a circuit" {
  var power = basement()
  expect not power.plug(1, 101, also_left) and power.plug(1, 100, also_left)
  expect power.plug(2, 1, right) and power.plug(2, 1, right) and power.plug(3, 1, right)
  expect not power.plug(4, 1, right)
  expect not power.plug(4, 1, unwired)
}

test "a device with two cords counts in full on both circuits" {
  var power = basement()
  expect power.plug(1, 301, left) and not power.plug(1, 301, right)
  expect power.plug(2, 100, left) and power.plug(2, 100, right)
  expect (power.circuit_load(1), power.circuit_load(2)) == (401, 100)
  expect not power.feeds[2].doubles_up()
}

test "two cords on one circuit count once, and there's no third" {
  var power = basement()
  expect power.plug(1, 400, left) and power.plug(1, 400, left) and not power.plug(1, 400, left)
  expect power.circuit_load(1) == 400 and power.outlets_used(left.id) == 2
  expect power.feeds[1].doubles_up()
}
