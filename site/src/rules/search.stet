// Looks for a better plan by simulated annealing: it tries small random changes, and at first it
// also keeps some that are worse, so as not to get stuck. Each try is a Plan, so none can break a
// rule. It runs a step at a time, which lets the page draw in between.
import random
import ./built { Built }
import ./gear { Device, Face, Id }
import ./layout { Layout, Mounted, Spot, keeps_bolts }
import ./moves
import ./plan { Plan }
import ./project { Project }
import ./score { Cost }
import ./settling

// These are in the units of `Cost.excess_over`.
const first_temperature = 120.0
const last_temperature = 0.5

data Scored { plan: Plan, cost: Cost }

pub type Search {
  saved: Project,
  spared: Built?,
  start: Scored,
  current: Scored,
  best: Scored,
  rng: random.Rng,
  pub readonly steps: Size,
  pub readonly steps_taken: Int = 0,
}
  claim respects(@start.plan.layout, @current.plan.layout)
  claim respects(@start.plan.layout, @best.plan.layout)

// What's bolted down is where it was, and nothing has been taken out of the rack.
spec fn respects(before: Layout, after: Layout) -> Bool {
  keeps_bolts(before, after) and (every id, _ in before.mounted { after.mounted.has(id) })
}

// If it `is_gentle`, it disturbs what's built as little as it can.
pub fn Search.new(take saved: Project, seed: Int, steps: Size, is_gentle: Bool = false) -> Search {
  claim identical(result.start.plan.layout, plan.layout_of(old saved))

  planned = Plan.of(saved)

  // A device that's bolted where it doesn't fit isn't the search's to place.
  saved.devices =
    saved.devices.filter(it => planned.layout.mounted.has(it.id) or not saved.is_bolted(it.id))

  spared = if is_gentle { saved.built } else { none }
  start = scored(saved, spared, planned)
  var best = start
  densest_first = saved.devices.sorted_by(device => -device.weight / device.height)
  hardest_first = saved.devices.sorted_by(device => (-device.height, -device.depth))
  for order in [densest_first, hardest_first] {
    invariant respects(start.plan.layout, best.plan.layout)

    packed = repack(start.plan.layout, order) else continue
    candidate = scored(saved, spared, Plan.around(saved, packed, Map()))
    if candidate.cost.beats(best.cost) { best = candidate }
  }

  if spared is some(record) {
    current = put_back(planned.layout, record, saved.devices, []) else planned.layout
    candidate = scored(saved, spared, Plan.around(saved, current, record.strips()))
    if candidate.cost.beats(best.cost) { best = candidate }
  }

  Search { saved, spared, start, current: best, best, rng: random.new(seed), steps }
}

fn scored(saved: Project, spared: Built?, take planned: Plan) -> Scored {
  Scored { cost: score.cost(planned, saved.devices, spared), plan: planned }
}

// Fills the rack from the bottom, around what's bolted. Returns none if that loses a device.
fn repack(start: Layout, order: [Device]) -> Layout? {
  claim if result is some(packed) { respects(start, packed) }

  var packed = start.only_bolted()
  moves.mount_low(edit packed, order)
  if start.mounted.all((id, _) => packed.mounted.has(id)) { packed } else { none }
}

pub fn Search.best_plan(self) -> read Plan {
  claim respects(@start.plan.layout, result.layout)

  @best.plan
}

pub fn Search.has_improved(self) -> Bool { @best.cost.beats(@start.cost) }

pub fn Search.is_done(self) -> Bool { @steps_taken >= @steps }

pub fn Search.step(edit self) {
  claim identical(@start, old @start)

  if @is_done() { return }
  progress = F64(@steps_taken) / F64(@steps)
  temperature = first_temperature * (last_temperature / first_temperature).pow(progress)
  @steps_taken += 1

  // The last quarter polishes the best plan, in case the search has wandered away from it.
  if @steps_taken == @steps * 3 / 4 { @current = @best }

  tried = if @spared is some(record) and @rng.chance(0.5) {
    gentle_neighbor(@saved, record, @current.plan, edit @rng)
  } else {
    neighbor(@saved, @current.plan, edit @rng)
  }

  candidate = scored(@saved, @spared, tried else return)
  if candidate.cost.beats(@best.cost) { @best = candidate }
  if @rng.float() < (-candidate.cost.excess_over(@current.cost) / temperature).exp() {
    @current = candidate
  }
}

fn neighbor(saved: Project, planned: Plan, edit rng: random.Rng) -> Plan? {
  claim if result is some(changed) { respects(planned.layout, changed.layout) }

  if rng.chance(0.25) {
    return Plan.around(saved, planned.layout, try replugged(planned, edit rng))
  }

  var moved = try if rng.chance(0.25) {
    with_two_swapped(planned.layout, edit rng)
  } else {
    with_one_moved(planned.layout, edit rng)
  }

  moves.mount_low(edit moved, saved.devices)
  Plan.around(saved, moved, planned.wishes())
}

// Random changes would seldom find their way back to what's built, so these head for it.
fn gentle_neighbor(saved: Project, record: Built, planned: Plan, edit rng: random.Rng) -> Plan? {
  claim if result is some(changed) { respects(planned.layout, changed.layout) }

  var wishes = planned.wishes()
  if rng.chance(0.8) {
    return Plan.around(
      saved,
      try with_one_set_down(saved, record, planned.layout, edit rng),
      wishes,
    )
  }

  for id, strips in record.strips() {
    if rng.chance(0.5) { wishes[id] = strips }
  }

  Plan.around(saved, planned.layout, wishes)
}

// Sets down anywhere a device that's new, moved or left out. Most others that are out of place stay
// where they are, since it may take several moves to make room.
fn with_one_set_down(
  saved: Project,
  record: Built,
  current: Layout,
  edit rng: random.Rng,
) -> Layout? {
  claim if result is some(moved) { respects(current, moved) }

  strays = saved.loose_devices().filter(it => not record.stays(it.id, current))
  device = try rng.choice(strays.filter(it => it.height <= current.rack.units))
  face = try rng.choice(Face.all.filter(it => gear.allows(device.mounting, it)))
  spot = Spot { unit: rng.between(1, current.rack.units - device.height + 1), face }
  var first: List<Mounted> = [Mounted { device, spot }]
  share = rng.float()
  for stray in strays {
    if current.mounted.get(stray.id) is some(item) and rng.chance(share) { first.push(item) }
  }

  put_back(current, record, saved.devices, first)
}

// Mounts what fits of `first`, then each built device whose marked place is still free, and then
// the rest as near as can be to where they are. Returns none if that loses a device.
fn put_back(current: Layout, record: Built, devices: [Device], first: [Mounted]) -> Layout? {
  claim if result is some(packed) { respects(current, packed) }

  var packed = current.only_bolted()
  for item in first { _ = packed.mount(item) }
  settling.mount_as_marked(edit packed, record, devices)

  for item in current.mounted.values().sorted_by(it => -it.device.height) {
    invariant keeps_bolts(current, packed)

    if packed.mounted.has(item.device.id) { continue }
    spot = try moves.nearest_free(packed, item.device, item.spot)
    _ = packed.mount(Mounted { ..item, spot })
  }

  moves.mount_low(edit packed, devices)
  if current.mounted.all((id, _) => packed.mounted.has(id)) { packed } else { none }
}

// Sends one cord to another strip, or has two cords trade strips.
fn replugged(planned: Plan, edit rng: random.Rng) -> Map<Id, List<Id>>? {
  var wishes = planned.wishes()
  cords = wishes.map((id, strips) => List.filled_by(strips.size, cord => (id, cord))).flatten()
  (device, cord) = try rng.choice(cords)
  if rng.chance(0.5) {
    wishes[device][cord] = (try rng.choice(planned.power.strips)).id
  } else {
    (other, other_cord) = try rng.choice(cords)
    strip = wishes[device][cord]
    wishes[device][cord] = wishes[other][other_cord]
    wishes[other][other_cord] = strip
  }

  wishes
}

fn with_one_moved(current: Layout, edit rng: random.Rng) -> Layout? {
  claim if result is some(moved) { respects(current, moved) }

  item = try rng.choice(current.mounted.values().filter(it => not it.is_bolted))
  spot = try random_spot(current, item, edit rng)
  moves.move(current, item.device.id, spot) catch _ { return none }
}

fn with_two_swapped(current: Layout, edit rng: random.Rng) -> Layout? {
  claim if result is some(moved) { respects(current, moved) }

  loose = current.mounted.values().filter(it => not it.is_bolted)
  (a, b) = (try rng.choice(loose), try rng.choice(loose))
  halfway = moves.move(current, a.device.id, b.spot) catch _ { return none }
  moves.move(halfway, b.device.id, a.spot) catch _ { return none }
}

// Half of the moves are short, since most good ones are.
fn random_spot(current: Layout, item: Mounted, edit rng: random.Rng) -> Spot? {
  face = try rng.choice(Face.all.filter(it => gear.allows(item.device.mounting, it)))
  highest = current.rack.units - item.device.height + 1
  reach = if rng.chance(0.5) { 2 } else { current.rack.units }
  unit = rng.between(max(1, item.spot.unit - reach), min(highest, item.spot.unit + reach))
  spot = Spot { unit, face }
  if spot == item.spot { none } else { spot }
}
