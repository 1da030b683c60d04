// Choosing a strip for each power cord. Power turns down any choice that would break a limit.
import ./built { Built, Tie }
import ./gear { Id, Source, Watts }
import ./layout { Layout }
import ./power { Power, Strip }
import ./project { Project }

// For each device, the strips that it would like its cords to go to.
pub type Wishes = Map<Id, List<Id>>

// Whether the loads, cords and strips are those of the devices that are really in the rack.
pub spec fn is_for(supplied: Power, current: Layout) -> Bool {
  (every strip in supplied.strips { is_racked(current, strip) })
    and (every id, feed in supplied.feeds {
      current.mounted.has(id)
        and current.mounted[id].device.watts() == feed.watts
        and (if feed.second is none { 1 } else { 2 }) <= current.mounted[id].device.cords()
    })
}

spec fn is_racked(current: Layout, strip: Strip) -> Bool {
  current.mounted.has(strip.id)
    and current.mounted[strip.id].device.supply() == strip.supply
    and current.mounted[strip.id].device.own_draw() == strip.own_draw
}

// A mounted device that draws power. `had` has its entry in the Wishes: the strips that its cords
// were in, or that a move or a search has just chosen for them.
data Load { id: Id, watts: Watts, cords: Int, had: [Id] }

// What each step keeps true: it changes only cords, and each is a device's own, at its own watts.
spec fn only_feeds(before: Power, after: Power, loads: [Load]) -> Bool {
  after.circuits == before.circuits
    and after.strips == before.strips
    and (are_fed_as_entered(after, loads) or not are_fed_as_entered(before, loads))
}

spec fn are_fed_as_entered(supplied: Power, loads: [Load]) -> Bool {
  every id, feed in supplied.feeds {
    any load in loads {
      load.id == id and load.watts == feed.watts and 1 + Int(feed.second is not none) <= load.cords
    }
  }
}

// The steps are numbered as in README.md, under "Which strip a cord gets". A device's first cord is
// whichever gets power first, so if that one loses its strip, the other takes its place.
pub fn plug_in(saved: Project, current: Layout, wishes: Wishes) -> Power {
  claim result.circuits == saved.circuits and is_for(result, current)

  loads = largest_first(current, wishes)
  var supplied = Power(saved.circuits, strips_of(saved, current))

  // 1. A cord that has a strip keeps it.
  keep_first_cords(edit supplied, loads)
  keep_other_cords(edit supplied, loads)

  // 2. A cord that needs a strip goes back to its marked one.
  send_first_cords_back(edit supplied, loads, saved.built)
  send_second_cords_back(edit supplied, loads, saved.built)

  // 3. The other first cords take the room that's left.
  place_first_cords(edit supplied, loads, saved.built)

  // 4. If one finds none, second cords give way to it. Those that still fit keep their strips.
  if with_way_made(supplied, loads, saved.built, :every_second_cord) is some(roomier) {
    supplied = roomier
    keep_other_cords(edit supplied, loads)
  }

  // 5. The other second cords take the room that's left.
  place_second_cords(edit supplied, loads, saved.built)
  supplied
}

fn keep_first_cords(edit supplied: Power, loads: [Load]) {
  claim only_feeds(old supplied, supplied, loads)

  for load in loads {
    plug_into_one(edit supplied, load, live_strips(supplied, load.had.first_items(1)))
  }
}

// Each device tries the strips that it had, apart from the one that its first cord is now in.
fn keep_other_cords(edit supplied: Power, loads: [Load]) {
  claim only_feeds(old supplied, supplied, loads)

  for load in loads {
    if not lacks_a_cord(supplied, load) { continue }
    var others = load.had.list()
    if others.find_where(id => id == first_strip(supplied, load)?.id) is some(at) {
      others.remove(at)
    }

    plug_into_one(edit supplied, load, live_strips(supplied, others))
  }
}

fn send_first_cords_back(edit supplied: Power, loads: [Load], record: Built?) {
  claim only_feeds(old supplied, supplied, loads)

  for load in loads {
    if not lacks_power(supplied, load) { continue }
    plug_into_one(edit supplied, load, marked_strips(supplied, load, record))
  }
}

// Each goes back, unless a first cord would then be short of that room in step 3.
fn send_second_cords_back(edit supplied: Power, loads: [Load], record: Built?) {
  claim only_feeds(old supplied, supplied, loads)

  for load in loads {
    if not lacks_its_second(supplied, load) { continue }
    marked = marked_strips_for_second(supplied, load, record)
    if marked.is_empty() { continue }
    var sent_back = copy supplied
    plug_into_one(edit sent_back, load, marked)

    var after_step_3 = copy sent_back
    place_first_cords(edit after_step_3, loads, record)
    if with_way_made(after_step_3, loads, record, :those_sent_back) is none { supplied = sent_back }
  }
}

fn place_first_cords(edit supplied: Power, loads: [Load], record: Built?) {
  claim only_feeds(old supplied, supplied, loads)

  for load in loads {
    if not lacks_power(supplied, load) { continue }
    plug_into_one(edit supplied, load, best_strips(supplied, load, record))
  }
}

// Which second cords give way: all of them in step 4, and in step 2 just those that it sent back.
type Yielding = every_second_cord | those_sent_back

// Unplugs those second cords, and lets the devices with no power try again. Returns none unless one
// of them gains by it.
fn with_way_made(supplied: Power, loads: [Load], record: Built?, yielding: Yielding) -> Power? {
  claim if result is some(changed) { only_feeds(supplied, changed, loads) }

  if not loads.any(load => lacks_power(supplied, load)) { return none }
  var roomier = supplied.without_second_cords()
  if yielding == :those_sent_back { keep_other_cords(edit roomier, loads) }
  place_first_cords(edit roomier, loads, record)
  if roomier.feeds.size > supplied.feeds.size { roomier } else { none }
}

// Where a second cord would like to go, with the best first.
type Preference = marked_strip | another_circuit | anywhere

// Every second cord tries one preference before any tries the next.
fn place_second_cords(edit supplied: Power, loads: [Load], record: Built?) {
  claim only_feeds(old supplied, supplied, loads)

  for preference in Preference.all {
    for load in loads {
      invariant only_feeds(old supplied, supplied, loads)

      if not lacks_its_second(supplied, load) { continue }
      strips = match preference {
        :marked_strip => marked_strips_for_second(supplied, load, record)
        :another_circuit => on_another_circuit(supplied, load, best_strips(supplied, load, record))
        :anywhere => best_strips(supplied, load, record)
      }

      plug_into_one(edit supplied, load, strips)
    }
  }
}

// Plugs a device's next cord into the first of the strips that can take it, if any can.
fn plug_into_one(edit supplied: Power, load: Load, strips: [Strip]) {
  if not lacks_a_cord(supplied, load) { return }
  for strip in strips {
    invariant identical(supplied, old supplied)

    if supplied.plug(load.id, load.watts, strip) { return }
  }
}

fn lacks_a_cord(supplied: Power, load: Load) -> Bool {
  supplied.cords_plugged(load.id) < load.cords
}

fn lacks_power(supplied: Power, load: Load) -> Bool { not supplied.feeds.has(load.id) }

fn lacks_its_second(supplied: Power, load: Load) -> Bool {
  load.cords == 2 and supplied.cords_plugged(load.id) == 1
}

fn first_strip(supplied: Power, load: Load) -> Strip? { supplied.feeds.get(load.id)?.first }

fn live_strips(supplied: Power, ids: [Id]) -> List<Strip> {
  ids.filter_map(id => supplied.strip(id))
}

// Those of the `strips` that aren't on the circuit of a device's first cord.
fn on_another_circuit(supplied: Power, load: Load, strips: [Strip]) -> List<Strip> {
  shunned = first_strip(supplied, load)?.root_circuit
  strips.filter(strip => strip.root_circuit != shunned)
}

// Whether a device's next cord was marked in a strip.
fn was_marked_in(supplied: Power, load: Load, strip: Id, record: Built?) -> Bool {
  which = Int(first_strip(supplied, load)?.id == strip)
  record?.cables.has(Tie { kind: :power, from: load.id, to: strip, which }) == true
}

// The strips that a device's next cord was marked in, and that can take it.
fn marked_strips(supplied: Power, load: Load, record: Built?) -> List<Strip> {
  fed = supplied.feeds.get(load.id)
  supplied.strips.filter(strip => {
    was_marked_in(supplied, load, strip.id, record) and supplied.can_take(strip, load.watts, fed)
  })
}

// If a device had strips for both cords, the one that's out has only just been freed. That one
// would rather be on another circuit than in its marked strip.
fn marked_strips_for_second(supplied: Power, load: Load, record: Built?) -> List<Strip> {
  was_just_freed = load.had.size >= 2
  marked = marked_strips(supplied, load, record)
  if was_just_freed { on_another_circuit(supplied, load, marked) } else { marked }
}

// The strips that can take a device's next cord. The one that it was marked in is best, and after
// that the emptiest circuit.
fn best_strips(supplied: Power, load: Load, record: Built?) -> List<Strip> {
  fed = supplied.feeds.get(load.id)
  supplied.strips.filter(strip => supplied.can_take(strip, load.watts, fed)).sorted_by(strip => {
    circuit = supplied.circuits.first_where(it => it.id == strip.root_circuit)
    is_new = not was_marked_in(supplied, load, strip.id, record)
    (is_new, circuit.map(it => supplied.percent_used(it)) else 100)
  })
}

// The mounted devices that draw power. Those that draw the most choose first.
fn largest_first(current: Layout, wishes: Wishes) -> List<Load> {
  claim every load in result {
    current.mounted.get(load.id) is some(item)
      and (item.device.watts(), item.device.cords()) == (load.watts, load.cords)
  }

  var loads = List<Load>()
  for id, item in current.mounted {
    :draws(draw) = item.device.role else continue
    loads.push(Load { id, watts: draw.watts, cords: draw.cords, had: wishes.get(id) else [] })
  }

  loads.sort_by(it => (-it.watts, it.id))
  loads
}

// The mounted strips in the order that they were entered, apart from any whose UPS is left out.
fn strips_of(saved: Project, current: Layout) -> List<Strip> {
  claim every strip in result { is_racked(current, strip) }

  var strips = List<Strip>()
  for entered in saved.devices {
    item = current.mounted.get(entered.id) else continue
    supply = item.device.supply() else continue
    root_circuit = circuit_under(supply.source(), current) else continue
    strips.push(Strip { id: entered.id, supply, root_circuit, own_draw: item.device.own_draw() })
  }

  strips
}

// A UPS only leads to a circuit if it's in the rack.
fn circuit_under(source: Source, current: Layout) -> Id? {
  on_the_wall = if source is :ups(id) {
    try current.mounted.get(id)?.device.source()
  } else {
    source
  }

  if on_the_wall is :circuit(id) { id } else { none }
}

// Whether all of these cords can go where they wish at once, with no others plugged in.
pub fn can_grant(saved: Project, current: Layout, wishes: Wishes) -> Bool {
  var supplied = Power(saved.circuits, strips_of(saved, current))
  for id, strips in wishes {
    watts = current.mounted[id].device.watts()
    for wished in strips {
      strip = supplied.strip(wished) else return false
      if not supplied.plug(id, watts, strip) { return false }
    }
  }

  true
}
