// Which strip each device is plugged into, and the rule that nothing is overloaded.
import ./gear { Circuit, Id, Source, Supply, Watts }

// `root_circuit` is the one that its power comes from, whether directly or through its UPS.
pub data Strip { id: Id, supply: Supply, root_circuit: Id, own_draw: Watts = 0 }

fn Strip.is_behind(self, ups: Id) -> Bool { @supply.source() == :ups(ups) }

fn Strip.is_chained(self) -> Bool { @supply.source() is :ups(_) }

// Whether what's plugged into it loads the strip `id`, which may be itself or its UPS.
fn Strip.draws_through(self, id: Id) -> Bool { @id == id or @is_behind(id) }

pub fn Strip.own_draw_on(self, circuit: Id) -> Int {
  if @root_circuit == circuit { @own_draw } else { 0 }
}

pub fn Strip.is_on_battery(self) -> Bool { @supply.has_battery or @is_chained() }

// A device's draw, and the strips that its one or two cords go to. Either cord may have to carry
// all of it, so the whole draw counts once on each strip, UPS and circuit that it reaches.
pub data Feed { watts: Watts, first: Strip, second: Strip? = none }

pub fn Feed.strips(self) -> List<Strip> {
  if @second is some(second) { [@first, second] } else { [@first] }
}

pub fn Feed.watts_on_circuit(self, circuit: Id) -> Int {
  claim every strip in @strips() { strip.root_circuit != circuit or result == @watts }

  if @first.root_circuit == circuit or @second?.root_circuit == circuit { @watts } else { 0 }
}

fn Feed.cords_in(self, strip: Id) -> Int {
  (if @first.id == strip { 1 } else { 0 }) + (if @second?.id == strip { 1 } else { 0 })
}

fn Feed.watts_on_strip(self, strip: Id) -> Int {
  is_through =
    @first.draws_through(strip) or (@second is some(second) and second.draws_through(strip))
  if is_through { @watts } else { 0 }
}

// Whether one tripped breaker would cut both of its cords.
pub fn Feed.doubles_up(self) -> Bool { @second?.root_circuit == @first.root_circuit }

pub fn strip_load(feeds: Map<Id, Feed>, strip: Id) -> Int {
  feeds.values().sum(feed => feed.watts_on_strip(strip))
}

fn strips_behind(strips: [Strip], ups: Id) -> Int { strips.count(strip => strip.is_behind(ups)) }

fn outlets_used(strips: [Strip], feeds: Map<Id, Feed>, strip: Id) -> Int {
  strips_behind(strips, strip) + feeds.values().sum(feed => feed.cords_in(strip))
}

// `strips` has just those that are plugged in. `feeds` is keyed by the id of the device that's fed.
pub type Power {
  pub readonly circuits: List<Circuit>,
  pub readonly strips: List<Strip>,
  pub readonly feeds: Map<Id, Feed>,
}
  claim every circuit in @circuits {
    @strips.sum(ups => ups.own_draw_on(circuit.id))
        + @feeds.values().sum(feed => feed.watts_on_circuit(circuit.id))
      <= circuit.limit
  }
  claim every strip in @strips { strip_load(@feeds, strip.id) <= strip.supply.rating }
  claim every strip in @strips {
    outlets_used(@strips, @feeds, strip.id) <= strip.supply.outlets
  }
  // No load escapes those limits by being on a strip or a circuit that isn't listed.
  claim every strip in @strips { has_source(@circuits, @strips, strip) }
  claim every _, feed in @feeds { @strips.has(feed.first) }
  claim every _, feed in @feeds {
    if feed.second is some(second) { @strips.has(second) }
  }

// A strip is on a circuit, or else isn't a UPS and is behind one of `strips` that's on a circuit.
fn has_source(circuits: [Circuit], strips: [Strip], strip: Strip) -> Bool {
  if not circuits.any(circuit => circuit.id == strip.root_circuit) { return false }
  wall = Source.circuit(strip.root_circuit)
  :ups(ups) = strip.supply.source() else return strip.supply.source() == wall
  not strip.supply.has_battery
    and strips.any(it => it.id == ups and it.supply.has_battery and it.supply.source() == wall)
}

// Plugs in each strip that can be, in the order given, except that those behind a UPS come last.
pub fn Power.new(take circuits: List<Circuit>, offered: [Strip]) -> Power {
  claim result.circuits == circuits and result.feeds.is_empty()
  claim every strip in result.strips { offered.has(strip) }

  var strips = List<Strip>()
  for strip in offered.sorted_by(it => it.is_chained()) {
    invariant every it in strips { offered.has(it) and has_source(circuits, strips, it) }
    invariant every it in strips { strips_behind(strips, it.id) <= it.supply.outlets }
    invariant every it in circuits { strips.sum(ups => ups.own_draw_on(it.id)) <= it.limit }

    if can_join(circuits, strips, strip) { strips.push(strip) }
  }

  Power { circuits, strips: strips.sorted_by(strip => strip.id), feeds: Map() }
}

fn can_join(circuits: [Circuit], strips: [Strip], strip: Strip) -> Bool {
  own_draws = strips.sum(ups => ups.own_draw_on(strip.root_circuit)) + strip.own_draw
  has_source(circuits, strips, strip)
    and can_carry(circuits, strip.root_circuit, own_draws)
    and strips.all(it => it.id != strip.id)
    and strips.all(
      it => not strip.is_behind(it.id) or strips_behind(strips, it.id) < it.supply.outlets
    )
}

fn can_carry(circuits: [Circuit], circuit: Id, load: Int) -> Bool {
  circuits.all(it => it.id != circuit or load <= it.limit)
}

pub fn Power.strip(self, id: Id) -> Strip? { @strips.first_where(strip => strip.id == id) }

pub fn Power.circuit_load(self, circuit: Id) -> Int {
  @strips.sum(ups => ups.own_draw_on(circuit))
    + @feeds.values().sum(feed => feed.watts_on_circuit(circuit))
}

pub fn Power.cords_plugged(self, device: Id) -> Int {
  feed = @feeds.get(device) else return 0
  if feed.second is none { 1 } else { 2 }
}

pub fn Power.outlets_used(self, strip: Id) -> Int { outlets_used(@strips, @feeds, strip) }

// Plugs in a device's next cord. Returns false, and changes nothing, if that would break a limit.
pub fn Power.plug(edit self, device: Id, watts: Watts, strip: Strip) -> Bool {
  claim @circuits == old @circuits and @strips == old @strips
  claim if not result { identical(self, old self) }
  claim if result {
    @feeds.get(device) is some(fed) and fed.watts == watts and (fed.second else fed.first) == strip
  }

  claim if result {
    (@feeds[device].second is none) == not (old @feeds).has(device)
  }

  claim every id: Id { id == device or @feeds.get(id) == (old @feeds).get(id) }

  var feed = Feed { watts, first: strip }
  before = @feeds.get(device)
  if before is some(fed) {
    if fed.second is not none or fed.watts != watts { return false }
    feed = Feed { ..fed, second: strip }
  }

  if not @can_take(strip, watts, before) { return false }
  @feeds[device] = feed
  true
}

// It makes new feeds. If any code changed a Feed in place, the page would copy each one wherever
// loads are added up, and a search would take a fifth longer.
pub fn Power.without_second_cords(self) -> Power {
  var feeds = copy @feeds
  for _, edit feed in feeds { feed = Feed { ..feed, second: none } }
  Power { ..copy self, feeds }
}

// A second cord adds nothing wherever the first, which is in `before`, is counted already.
pub fn Power.can_take(self, strip: Strip, watts: Watts, before: Feed?) -> Bool {
  added = watts - (before?.watts_on_circuit(strip.root_circuit) else 0)
  @strips.has(strip)
    and can_carry(@circuits, strip.root_circuit, @circuit_load(strip.root_circuit) + added)
    and @strips.all(it => it.id != strip.id or @outlets_used(it.id) < it.supply.outlets)
    and @strips.all(it => {
      not strip.draws_through(it.id)
        or strip_load(@feeds, it.id) + watts - (before?.watts_on_strip(it.id) else 0)
          <= it.supply.rating
    })
}

// How full a circuit is, as a whole percentage that's rounded up.
pub fn Power.percent_used(self, circuit: Circuit) -> Int {
  if circuit.limit == 0 { return 0 }
  (@circuit_load(circuit.id) * 100).ceil_div(circuit.limit)
}

// The draw that a circuit really has when the devices in `on_second` are running on their second
// cords, and the rest on their first.
spec fn real_draw(feed: Feed, circuit: Id, on_second: [Feed]) -> Int {
  strip = if on_second.has(feed) { feed.second else feed.first } else { feed.first }
  if strip.root_circuit == circuit { feed.watts } else { 0 }
}

// Whichever cords fail, the load that moves to the others trips no breaker.
pub proof fn failing_over_trips_nothing(supplied: Power, circuit: Circuit, on_second: [Feed]) {
  require supplied.circuits.has(circuit)
  claim supplied.strips.sum(ups => ups.own_draw_on(circuit.id))
      + supplied.feeds.values().sum(feed => real_draw(feed, circuit.id, on_second))
    <= circuit.limit
}
