expect System.metric.show(:cable, 1500) == "1.5 m"
expect System.metric.show(:cable, 1050) == "1.05 m"
expect System.metric.show(:size, 800) == "80 cm"
expect System.metric.show(:weight, 24_540) == "24.5 kg"
expect System.imperial.show(:cable, 1829) == "6 ft"
expect System.imperial.show(:size, 800) == "31.5 in"
expect System.imperial.show(:weight, 10_000) == "22 lb"
expect Unit.inch.to_base(23.5) == 597

test "a length that's needed is rounded up, so that a short cable never looks long enough" {
  expect System.metric.show(:cable, 1001, rounds_up: true) == "1.01 m"
  expect System.metric.show(:cable, 1000, rounds_up: true) == "1 m"
}

test "a cable to buy is the next size up" {
  expect [1000, 1001, 12_000].map(it => System.metric.length_to_buy(it)) == [1000, 1500, 12_000]
  expect imperial_lengths.map(it => Unit.ft.number(it)).join(" ") == "1 2 3 5 7 10 15 25 50"
}

test "what's typed reads back the same" (unit: Unit, tenths: u16) {
  amount = F64(tenths) / 10.0
  expect unit.number(unit.to_base(amount) else -1).to_float() == amount
}
