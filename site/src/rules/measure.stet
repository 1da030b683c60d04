// Lengths and weights as a person reads and types them.
import json { Json }

pub table System | label: Str {
  metric         | "Meters and kilograms"
  imperial       | "Feet and pounds"
}

pub System is Json

// `thousandths` is the unit's size in thousandths of a millimeter, or of a gram for a weight.
pub table Unit | thousandths: Int | places: Int {
  cm           | 10_000           | 1
  m            | 1_000_000        | 2
  kg           | 1_000_000        | 1
  inch         | 25_400           | 1
  ft           | 304_800          | 1
  lb           | 453_592          | 1
}

pub type Quantity = size | cable | weight

pub table unit_for(system: System, quantity: Quantity) -> Unit {
  :metric   | :size   => :cm
  :metric   | :cable  => :m
  :metric   | :weight => :kg
  :imperial | :size   => :inch
  :imperial | :cable  => :ft
  :imperial | :weight => :lb
}

pub fn Unit.symbol(self) -> Str {
  if self == :inch { "in" } else { @name }
}

// Converts a number of this unit to the nearest millimeter or gram.
pub fn Unit.to_base(self, amount: F64) -> Int? {
  (amount * F64(@thousandths) / 1000.0).round().to_int()
}

// Writes millimeters or grams as a number of this unit, with no zeros at the end.
pub fn Unit.number(self, base: Int, rounds_up: Bool = false) -> Text {
  scale = Int(10).pow(@places)
  exact = base * 1000 * scale
  steps = (exact + if rounds_up { @thousandths - 1 } else { @thousandths / 2 }) / @thousandths
  if steps % scale == 0 { return "{steps / scale}" }

  fraction = (steps % scale).zero_pad(@places)
  "{steps / scale}.{fraction.strip_suffix("0") else fraction}"
}

pub fn System.show(self, quantity: Quantity, base: Int, rounds_up: Bool = false) -> Text {
  unit = unit_for(self, quantity)
  "{unit.number(base, rounds_up: rounds_up)} {unit.symbol()}"
}

// A length to buy as it would be saved if it were typed in from the shopping list.
pub fn System.as_listed(self, length: Int) -> Int {
  claim length < 0 or result >= length

  unit = unit_for(self, :cable)
  scale = Int(10).pow(unit.places)
  steps = (length * 1000 * scale).ceil_div(unit.thousandths)
  (steps * unit.thousandths + 500 * scale) / (1000 * scale)
}

const metric_lengths = [250, 500, 1000, 1500, 2000, 3000, 5000, 7500, 10_000]

// These are 1, 2, 3, 5, 7, 10, 15, 25 and 50 feet.
const imperial_lengths = [304, 609, 914, 1524, 2133, 3048, 4572, 7620, 15_240]

// Returns the shortest of the lengths that shops sell that's long enough.
pub fn System.length_to_buy(self, needed: Int) -> Int {
  claim result >= needed

  sold = if self == :metric { metric_lengths } else { imperial_lengths }
  sold.first_where(length => length >= needed) else needed
}
