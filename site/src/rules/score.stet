// What's good and bad about a plan, beyond the rules that every plan keeps.
import ./built { Built }
import ./gear { Device, Watts }
import ./layout { Layout, Mounted }
import ./plan { Plan }
import ./power { Power }
import ./route

// Two devices that each give off this much are better with a gap between them.
pub const hot: Watts = 150

// Each fault is priced by how many kilograms it would be worth lifting one unit higher to avoid it.
table Fault                | price: F64 {
  device_on_floor          | 1_000_000.0
  device_without_power     | 100_000.0
  second_cord_unplugged    | 2000.0
  off_battery              | 1000.0
  cords_on_one_circuit     | 500.0
  cable_to_buy             | 100.0
  hot_neighbors            | 60.0
  turned_to_rear           | 15.0
  percent_between_circuits | 3.0
  meter_of_cable           | 1.0
}

pub fn on_floor(devices: [Device], current: Layout) -> List<Device> {
  devices.filter(device => not current.mounted.has(device.id))
}

pub fn total_weight(current: Layout) -> Int {
  current.mounted.values().sum(item => Int(item.device.weight))
}

pub fn total_heat(current: Layout) -> Int {
  current.mounted.values().sum(item => Int(item.device.heat))
}

// The sum of each device's kilograms times the height of its middle in units.
fn moment(current: Layout) -> F64 {
  F64(current.mounted.values().sum(item => item.device.weight * route.middle(item))) / 2000.0
}

// How many units above the bottom of the rack its load is centered.
pub fn center_of_weight(current: Layout) -> F64? {
  grams = total_weight(current)
  if grams == 0 { none } else { moment(current) * 1000.0 / F64(grams) }
}

// The stretch of the rack's depth that a device on the rails takes, measured from the front.
spec fn stretch(rack: gear.Rack, item: Mounted) -> (Int, Int) {
  from = if item.spot.face == :front { 0 } else { rack.depth - item.device.depth }
  (from, from + item.device.depth)
}

// Whether some of the upper one is directly over the lower one, with no unit between them.
spec fn rests_on(rack: gear.Rack, upper: Mounted, lower: Mounted) -> Bool {
  (a, b) = (stretch(rack, upper), stretch(rack, lower))
  upper.spot.unit == lower.spot.unit + lower.device.height
    and (upper.spot.face == :post) == (lower.spot.face == :post)
    and max(a.0, b.0) < min(a.1, b.1)
}

// The pairs of hot devices that touch, each with the lower one first.
pub fn hot_neighbors(current: Layout) -> List<(Mounted, Mounted)> {
  claim every pair in result {
    min(pair.0.device.heat, pair.1.device.heat) >= hot and rests_on(current.rack, pair.1, pair.0)
  }

  claim every _, lower in current.mounted {
    every _, upper in current.mounted {
      if min(lower.device.heat, upper.device.heat) >= hot and rests_on(current.rack, upper, lower) {
        result.has((lower, upper))
      }
    }
  }

  items = current.mounted.values().filter(item => item.device.heat >= hot)
  items.flat_map(lower => {
    items
      .filter(
        upper => lower.top() + 1 == upper.spot.unit and overlap_in_depth(current.rack, lower, upper)
      )
      .map(upper => (lower, upper))
  })
}

fn overlap_in_depth(rack: gear.Rack, a: Mounted, b: Mounted) -> Bool {
  if a.spot.face == b.spot.face { return true }
  a.spot.face != :post and b.spot.face != :post and a.device.depth + b.device.depth > rack.depth
}

// Whether a device that should be on a UPS is plugged in without one.
pub fn lacks_battery(supplied: Power, device: Device) -> Bool {
  feed = supplied.feeds.get(device.id) else return false
  device.role is :draws(draw)
    and draw.wants_battery
    and not feed.strips().any(strip => strip.is_on_battery())
}

fn imbalance(supplied: Power) -> Int {
  wired = supplied.circuits.filter(
    circuit => supplied.strips.any(strip => strip.root_circuit == circuit.id)
  )
  shares = wired.map(circuit => supplied.percent_used(circuit))
  (shares.max() else 0) - (shares.min() else 0)
}

// The faults of mounting, power, second cords and UPSes.
fn essential_cost(planned: Plan, device_count: Int) -> F64 {
  var total = F64(device_count - planned.layout.mounted.size) * Fault.device_on_floor.price
  for id, item in planned.layout.mounted {
    if lacks_battery(planned.power, item.device) { total += Fault.off_battery.price }
    plugged = planned.power.cords_plugged(id)
    if plugged < item.device.cords() {
      total += if plugged == 0 {
        Fault.device_without_power.price
      } else {
        Fault.second_cord_unplugged.price
      }
    }
  }

  doubled = planned.power.feeds.count((_, feed) => feed.doubles_up())
  total + F64(doubled) * Fault.cords_on_one_circuit.price
}

fn other_cost(planned: Plan) -> F64 {
  turned = planned.layout.mounted.count(
    (_, item) => item.device.mounting == :either and item.spot.face == :rear
  )
  meters = F64(planned.wiring.runs.sum(run => run.length)) / 1000.0
  moment(planned.layout)
    + F64(imbalance(planned.power)) * Fault.percent_between_circuits.price
    + F64(planned.wiring.missing()) * Fault.cable_to_buy.price
    + F64(hot_neighbors(planned.layout).size) * Fault.hot_neighbors.price
    + F64(turned) * Fault.turned_to_rear.price
    + meters * Fault.meter_of_cable.price
}

// The weight of the built devices that aren't in their marked places, each of at least 1 kg.
fn grams_moved(record: Built, devices: [Device], current: Layout) -> Int {
  devices
    .filter(device => record.mounted.has(device.id) and not record.stays(device.id, current))
    .sum(device => max(Int(device.weight), 1000))
}

fn cords_moved(record: Built, planned: Plan) -> Int {
  record.cables.count((tie, _) => tie.kind == :power) - planned.wiring.runs.count(
    run => run.need.kind == :power and record.cables.has(run.need.tie())
  )
}

// A lower cost is a better plan. Each part only counts between plans that tie on those before it.
pub data Cost { essentials: F64 = 0.0, grams_moved: Int = 0, cords_moved: Int = 0, rest: F64 }

// `spared` is the record to disturb as little as possible. Without one, any fault can be traded
// against any other.
pub fn cost(planned: Plan, devices: [Device], spared: Built?) -> Cost {
  (essentials, rest) = (essential_cost(planned, devices.size), other_cost(planned))
  record = spared else return Cost { rest: essentials + rest }
  Cost {
    essentials,
    grams_moved: grams_moved(record, devices, planned.layout),
    cords_moved: cords_moved(record, planned),
    rest,
  }
}

// How much worse it is than another, by the first part in which they differ, and so below 0 just if
// it's better. The prices here only set how readily a search goes through worse plans.
pub fn Cost.excess_over(self, other: Cost) -> F64 {
  if @essentials != other.essentials { return @essentials - other.essentials }
  if @grams_moved != other.grams_moved { return F64(@grams_moved - other.grams_moved) / 100.0 }
  if @cords_moved != other.cords_moved { return F64(@cords_moved - other.cords_moved) * 30.0 }
  @rest - other.rest
}

pub fn Cost.beats(self, other: Cost) -> Bool { @excess_over(other) < 0.0 }
