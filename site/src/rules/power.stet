// Which strip each device is plugged into, and the rule that nothing is overloaded.
import ./gear { Circuit, Id, Supply, Watts }

pub data Strip { id: Id, supply: Supply, own_draw: Watts = 0 }

// A device's draw, and the strips that its one or two cords go to. Either cord may have to carry
// all of it, so the whole draw counts once on each strip and on each circuit that it touches.
pub data Feed { watts: Watts, first: Strip, second: Strip? = none }

pub fn Feed.strips(self) -> List<Strip> {
  if @second is some(second) { [@first, second] } else { [@first] }
}

fn Feed.watts_on_circuit(self, circuit: Id) -> Int {
  claim every strip in @strips() { strip.supply.circuit != circuit or result == @watts }

  if @first.supply.circuit == circuit or @second?.supply.circuit == circuit { @watts } else { 0 }
}

fn Feed.cords_in(self, strip: Id) -> Int {
  (if @first.id == strip { 1 } else { 0 }) + (if @second?.id == strip { 1 } else { 0 })
}

fn Feed.watts_on_strip(self, strip: Id) -> Int {
  if @cords_in(strip) > 0 { @watts } else { 0 }
}

// Whether one tripped breaker would cut both of its cords.
pub fn Feed.doubles_up(self) -> Bool { @second?.supply.circuit == @first.supply.circuit }

fn own_draws(strips: [Strip], circuit: Id) -> Int {
  strips.sum(strip => if strip.supply.circuit == circuit { strip.own_draw } else { 0 })
}

fn fed_load(feeds: Map<Id, Feed>, circuit: Id) -> Int {
  feeds.values().sum(feed => feed.watts_on_circuit(circuit))
}

pub fn strip_load(feeds: Map<Id, Feed>, strip: Id) -> Int {
  feeds.values().sum(feed => feed.watts_on_strip(strip))
}

pub fn outlets_used(feeds: Map<Id, Feed>, strip: Id) -> Int {
  feeds.values().sum(feed => feed.cords_in(strip))
}

// `strips` has just those that are plugged in. `feeds` is keyed by the id of the device that's fed.
pub type Power {
  pub readonly circuits: List<Circuit>,
  pub readonly strips: List<Strip>,
  pub readonly feeds: Map<Id, Feed>,
}
  claim every circuit in @circuits {
    own_draws(@strips, circuit.id) + fed_load(@feeds, circuit.id) <= circuit.limit
  }
  claim every strip in @strips { strip_load(@feeds, strip.id) <= strip.supply.rating }
  claim every strip in @strips { outlets_used(@feeds, strip.id) <= strip.supply.outlets }
  // No load escapes those limits by being on a strip or a circuit that isn't listed.
  claim every strip in @strips { @circuits.any(circuit => circuit.id == strip.supply.circuit) }
  claim every _, feed in @feeds { @strips.has(feed.first) }
  claim every _, feed in @feeds {
    if feed.second is some(second) { @strips.has(second) }
  }

// Plugs in the strips in the order given, apart from any that its circuit can't carry.
pub fn Power.new(take circuits: List<Circuit>, offered: [Strip]) -> Power {
  claim result.circuits == circuits and result.feeds.is_empty()
  claim every strip in result.strips { offered.has(strip) }

  var strips = List<Strip>()
  for strip in offered {
    load = own_draws(strips, strip.supply.circuit) + strip.own_draw
    if circuits.any(it => it.id == strip.supply.circuit)
        and can_carry(circuits, strip.supply.circuit, load) {
      strips.push(strip)
    }
  }

  Power { circuits, strips: strips.sorted_by(strip => strip.id), feeds: Map() }
}

fn can_carry(circuits: [Circuit], circuit: Id, load: Int) -> Bool {
  circuits.all(it => it.id != circuit or load <= it.limit)
}

pub fn Power.strip(self, id: Id) -> Strip? { @strips.first_where(strip => strip.id == id) }

pub fn Power.circuit_load(self, circuit: Id) -> Int {
  own_draws(@strips, circuit) + fed_load(@feeds, circuit)
}

// Plugs in a device's next cord. Returns false, and changes nothing, if that would break a limit.
pub fn Power.plug(edit self, device: Id, watts: Watts, strip: Strip) -> Bool {
  claim @circuits == old @circuits and @strips == old @strips
  claim if not result { identical(self, old self) }
  claim if result {
    @feeds.get(device) is some(fed) and fed.watts == watts and (fed.second else fed.first) == strip
  }

  claim if result {
    (@feeds[device].second is none) == not (old @feeds).has(device)
  }

  claim every id: Id { id == device or @feeds.get(id) == (old @feeds).get(id) }

  var feed = Feed { watts, first: strip }
  var added_to_circuit: Int = watts, added_to_strip: Int = watts
  if @feeds.get(device) is some(before) {
    if before.second is not none or before.watts != watts { return false }
    feed = Feed { ..before, second: strip }
    added_to_circuit -= before.watts_on_circuit(strip.supply.circuit)
    added_to_strip -= before.watts_on_strip(strip.id)
  }

  if not @can_take(strip, added_to_strip, added_to_circuit) { return false }
  @feeds[device] = feed
  true
}

fn Power.can_take(self, strip: Strip, added_to_strip: Int, added_to_circuit: Int) -> Bool {
  on_circuit = @circuit_load(strip.supply.circuit) + added_to_circuit
  on_strip = strip_load(@feeds, strip.id) + added_to_strip
  cords = outlets_used(@feeds, strip.id) + 1

  @strips.has(strip)
    and can_carry(@circuits, strip.supply.circuit, on_circuit)
    and @strips.all(
      it => it.id != strip.id or (on_strip <= it.supply.rating and cords <= it.supply.outlets)
    )
}

// How full a circuit is, as a whole percentage that's rounded up.
pub fn Power.percent_used(self, circuit: Circuit) -> Int {
  if circuit.limit == 0 { return 0 }
  (@circuit_load(circuit.id) * 100).ceil_div(circuit.limit)
}

// The draw that a circuit really has when the devices in `on_second` are running on their second
// cords, and the rest on their first.
spec fn real_draw(feed: Feed, circuit: Id, on_second: [Feed]) -> Int {
  strip = if on_second.has(feed) { feed.second else feed.first } else { feed.first }
  if strip.supply.circuit == circuit { feed.watts } else { 0 }
}

// Whichever cords fail, the load that moves to the others trips no breaker.
pub proof fn failing_over_trips_nothing(supplied: Power, circuit: Circuit, on_second: [Feed]) {
  require supplied.circuits.has(circuit)
  claim own_draws(supplied.strips, circuit.id)
      + supplied.feeds.values().sum(feed => real_draw(feed, circuit.id, on_second))
    <= circuit.limit
}
