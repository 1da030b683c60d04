// Choosing a strip for each power cord. Power turns down any choice that would break a limit.
import ./built { Built, Tie }
import ./gear { Device, Id }
import ./layout { Layout }
import ./power { Power, Strip }
import ./project { Project }

// For each device, the strips that it would like its cords to go to.
pub type Wishes = Map<Id, List<Id>>

// Whether the loads, cords and strips are those of the devices that are really in the rack.
pub spec fn is_for(supplied: Power, current: Layout) -> Bool {
  (every strip in supplied.strips { is_racked(current, strip) })
    and (every id, feed in supplied.feeds {
      current.mounted.has(id)
        and current.mounted[id].device.watts() == feed.watts
        and (if feed.second is none { 1 } else { 2 }) <= current.mounted[id].device.cords()
    })
}

spec fn is_racked(current: Layout, strip: Strip) -> Bool {
  current.mounted.has(strip.id)
    and current.mounted[strip.id].device.supply() == strip.supply
    and current.mounted[strip.id].device.own_draw() == strip.own_draw
}

// Which cords a round plugs in, and which strips it tries. A device's first cord is whichever gets
// power first, so if it loses its strip, the other takes its place.
type Round =
  | first_stays
  | other_stays
  | first_goes_back
  | second_goes_back
  | first_anywhere
  | second_on_another_circuit
  | second_anywhere

// Cords that have a strip keep it, those that can go back to their marked strips do, and the rest
// take what room is left. Only a first cord that finds none comes before second cords, so that a
// backup never has the only outlet that another device could have had.
pub fn plug_in(saved: Project, current: Layout, wishes: Wishes) -> Power {
  claim result.circuits == saved.circuits and is_for(result, current)

  var supplied = Power(saved.circuits, strips_of(saved, current))
  play(edit supplied, saved, current, wishes, [:first_stays, :other_stays, :first_goes_back])
  send_second_cords_back(edit supplied, saved, current, wishes)
  play(edit supplied, saved, current, wishes, [:first_anywhere])

  var bare = supplied.without_second_cords()
  play(edit bare, saved, current, wishes, [:first_anywhere])
  if bare.feeds.size > supplied.feeds.size {
    supplied = bare
    play(edit supplied, saved, current, wishes, [:other_stays])
  }

  play(edit supplied, saved, current, wishes, [
    :second_goes_back, :second_on_another_circuit, :second_anywhere,
  ])
  supplied
}

// Each goes back to its marked strip, unless a first cord would then be short of that room.
fn send_second_cords_back(edit supplied: Power, saved: Project, current: Layout, wishes: Wishes) {
  proved require is_for(supplied, current)
  claim is_for(supplied, current) and supplied.circuits == old supplied.circuits

  for device in waiting(supplied, current) {
    marked = choices(:second_goes_back, supplied, device, wishes, saved.built)
    if marked.is_empty() or not lacks_a_cord(supplied, device) { continue }
    var tried = copy supplied
    plug_into_one(edit tried, current, device.id, marked)

    var filled = copy tried
    play(edit filled, saved, current, wishes, [:first_anywhere])
    var roomier = filled.without_second_cords()
    play(edit roomier, saved, current, wishes, [:other_stays, :first_anywhere])
    if roomier.feeds.size == filled.feeds.size { supplied = tried }
  }
}

fn play(edit supplied: Power, saved: Project, current: Layout, wishes: Wishes, rounds: [Round]) {
  proved require is_for(supplied, current)
  claim is_for(supplied, current) and supplied.circuits == old supplied.circuits

  devices = waiting(supplied, current)
  for round in rounds {
    for device in devices {
      if not lacks_a_cord(supplied, device) { continue }
      tried = choices(round, supplied, device, wishes, saved.built)
      plug_into_one(edit supplied, current, device.id, tried)
    }
  }
}

// The devices that lack a cord, in the order that they choose: those that draw the most are first.
fn waiting(supplied: Power, current: Layout) -> List<Device> {
  current.mounted.values()
    .filter(item => lacks_a_cord(supplied, item.device))
    .map(item => item.device)
    .sorted_by(it => (-it.watts(), it.id))
}

fn choices(
  round: Round,
  supplied: Power,
  device: Device,
  wishes: Wishes,
  record: Built?,
) -> List<Strip> {
  wished: [Id] = wishes.get(device.id) else []
  match (round, supplied.feeds.get(device.id)?.first) {
    (:first_stays, none) => wished.first_items(1).filter_map(id => supplied.strip(id))
    (:other_stays, first) => apart_from(wished, first).filter_map(id => supplied.strip(id))
    (:first_goes_back, none) => marked_strips(supplied, device, record)
    // One that has just lost its strip would rather be on another circuit.
    (:second_goes_back, some(first)) => marked_strips(supplied, device, record)
      .filter(it => wished.size < 2 or it.circuit != first.circuit)
    (:first_anywhere, none) | (:second_anywhere, some(_)) => best_first(supplied, device, record)
    (:second_on_another_circuit, some(first)) =>
      best_first(supplied, device, record).filter(it => it.circuit != first.circuit)
    else => []
  }
}

// Leaves out one of a device's strips, if its `first` cord is in it.
fn apart_from(strips: [Id], first: Strip?) -> List<Id> {
  var others = strips.list()
  if strips.find_where(id => id == first?.id) is some(at) { others.remove(at) }
  others
}

// Whether all of these cords can go where they wish at once, with no others plugged in.
pub fn can_grant(saved: Project, current: Layout, wishes: Wishes) -> Bool {
  var supplied = Power(saved.circuits, strips_of(saved, current))
  for id, strips in wishes {
    watts = current.mounted[id].device.watts()
    for cord in 0..strips.size {
      strip = wished_strip(supplied, wishes, id, cord) else return false
      if not supplied.plug(id, watts, strip) { return false }
    }
  }

  true
}

fn lacks_a_cord(supplied: Power, device: Device) -> Bool {
  cords_plugged(supplied, device.id) < device.cords()
}

// Plugs a cord into the first of the strips that can take it, if any can.
fn plug_into_one(edit supplied: Power, current: Layout, device: Id, choices: [Strip]) {
  proved require is_for(supplied, current)
  proved require cords_plugged(supplied, device)
    < (current.mounted.get(device)?.device.cords() else 0)
  claim is_for(supplied, current) and supplied.circuits == old supplied.circuits

  watts = current.mounted[device].device.watts()
  for strip in choices {
    invariant identical(supplied, old supplied)

    if supplied.plug(device, watts, strip) { return }
  }
}

pub fn cords_plugged(supplied: Power, device: Id) -> Int {
  feed = supplied.feeds.get(device) else return 0
  if feed.second is none { 1 } else { 2 }
}

// The mounted strips in the order that they were entered, apart from any whose UPS is left out.
fn strips_of(saved: Project, current: Layout) -> List<Strip> {
  claim every strip in result { is_racked(current, strip) }

  var strips = List<Strip>()
  for entered in saved.devices {
    item = current.mounted.get(entered.id) else continue
    supply = item.device.supply() else continue
    on_the_wall = if supply.ups is some(ups) {
      current.mounted.get(ups)?.device.supply()
    } else {
      supply
    }

    circuit = on_the_wall?.circuit else continue
    strips.push(Strip { id: entered.id, supply, circuit, own_draw: item.device.own_draw() })
  }

  strips
}

fn wished_strip(supplied: Power, wishes: Wishes, device: Id, cord: Int) -> Strip? {
  supplied.strip(try (try wishes.get(device)).get(cord))
}

// Whether a device's next cord was marked in a strip.
fn was_marked_in(supplied: Power, device: Id, strip: Id, record: Built?) -> Bool {
  which = Int(supplied.feeds.get(device)?.first.id == strip)
  record?.cables.has(Tie { kind: :power, from: device, to: strip, which }) == true
}

fn marked_strips(supplied: Power, device: Device, record: Built?) -> List<Strip> {
  fed = supplied.feeds.get(device.id)
  supplied.strips.filter(strip => {
    was_marked_in(supplied, device.id, strip.id, record)
      and supplied.can_take(strip, device.watts(), fed)
  })
}

// The strips that can take a device's next cord. The one that it was marked in is best, and after
// that the emptiest circuit.
fn best_first(supplied: Power, device: Device, record: Built?) -> List<Strip> {
  fed = supplied.feeds.get(device.id)
  supplied.strips
    .filter(strip => supplied.can_take(strip, device.watts(), fed))
    .sorted_by(strip => {
      circuit = supplied.circuits.first_where(it => it.id == strip.circuit)
      is_new = not was_marked_in(supplied, device.id, strip.id, record)
      (is_new, circuit.map(it => supplied.percent_used(it)) else 100)
    })
}
