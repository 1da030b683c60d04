// Choosing a strip for each power cord. Power turns down any choice that would break a limit.
import ./built { Built, Tie }
import ./gear { Device, Id }
import ./layout { Layout }
import ./power { Power, Strip }
import ./project { Project }

// For each device, the strips that it would like its cords to go to.
pub type Wishes = Map<Id, List<Id>>

// Whether the loads, cords and strips are those of the devices that are really in the rack.
pub spec fn is_for(supplied: Power, current: Layout) -> Bool {
  (every strip in supplied.strips { is_racked(current, strip) })
    and (every id, feed in supplied.feeds {
      current.mounted.has(id)
        and current.mounted[id].device.watts() == feed.watts
        and (if feed.second is none { 1 } else { 2 }) <= current.mounted[id].device.cords()
    })
}

spec fn is_racked(current: Layout, strip: Strip) -> Bool {
  current.mounted.has(strip.id)
    and current.mounted[strip.id].device.supply() == strip.supply
    and current.mounted[strip.id].device.own_draw() == strip.own_draw
}

// Every device gets its first cord before any gets a second, so that a backup never takes the only
// outlet that another device could have had.
pub fn plug_in(saved: Project, current: Layout, wishes: Wishes) -> Power {
  claim result.circuits == saved.circuits and is_for(result, current)

  var supplied = Power(saved.circuits, strips_of(saved, current))
  hungriest_first =
    current.mounted.values().map(item => item.device).sorted_by(it => (-it.watts(), it.id))
  for cord in 0..2 {
    for device in hungriest_first {
      if is_next_cord(supplied, device, cord)
          and wished_strip(supplied, wishes, device.id, cord) is some(strip) {
        plug_into_one(edit supplied, current, device.id, [strip])
      }
    }

    for device in hungriest_first {
      if not is_next_cord(supplied, device, cord) { continue }
      choices = best_first(supplied, device.id, saved.built)
      plug_into_one(edit supplied, current, device.id, choices)
    }
  }

  supplied
}

// Whether all of these cords can go where they wish at once, with no others plugged in.
pub fn can_grant(saved: Project, current: Layout, wishes: Wishes) -> Bool {
  var supplied = Power(saved.circuits, strips_of(saved, current))
  for id, strips in wishes {
    watts = current.mounted[id].device.watts()
    for cord in 0..strips.size {
      strip = wished_strip(supplied, wishes, id, cord) else return false
      if not supplied.plug(id, watts, strip) { return false }
    }
  }

  true
}

fn is_next_cord(supplied: Power, device: Device, cord: Int) -> Bool {
  cord < device.cords() and cords_plugged(supplied, device.id) == cord
}

// Plugs a cord into the first of the strips that can take it, if any can.
fn plug_into_one(edit supplied: Power, current: Layout, device: Id, choices: [Strip]) {
  proved require is_for(supplied, current)
  proved require cords_plugged(supplied, device)
    < (current.mounted.get(device)?.device.cords() else 0)
  claim is_for(supplied, current) and supplied.circuits == old supplied.circuits

  watts = current.mounted[device].device.watts()
  for strip in choices {
    invariant identical(supplied, old supplied)

    if supplied.plug(device, watts, strip) { return }
  }
}

pub fn cords_plugged(supplied: Power, device: Id) -> Int {
  feed = supplied.feeds.get(device) else return 0
  if feed.second is none { 1 } else { 2 }
}

// The mounted strips in the order that they were entered, apart from any whose UPS is left out.
fn strips_of(saved: Project, current: Layout) -> List<Strip> {
  claim every strip in result { is_racked(current, strip) }

  var strips = List<Strip>()
  for entered in saved.devices {
    item = current.mounted.get(entered.id) else continue
    supply = item.device.supply() else continue
    on_the_wall = if supply.ups is some(ups) {
      current.mounted.get(ups)?.device.supply()
    } else {
      supply
    }

    circuit = on_the_wall?.circuit else continue
    strips.push(Strip { id: entered.id, supply, circuit, own_draw: item.device.own_draw() })
  }

  strips
}

fn wished_strip(supplied: Power, wishes: Wishes, device: Id, cord: Int) -> Strip? {
  supplied.strip(try (try wishes.get(device)).get(cord))
}

// A cord is best in the strip that it's installed in, and failing that a second cord is best on
// another circuit. After that, the emptiest circuit comes first.
fn best_first(supplied: Power, device: Id, record: Built?) -> List<Strip> {
  first = supplied.feeds.get(device)?.first
  supplied.strips.sorted_by(strip => {
    circuit = supplied.circuits.first_where(it => it.id == strip.circuit)
    tie = Tie { kind: :power, from: device, to: strip.id, which: Int(first?.id == strip.id) }
    is_new = record?.cables.has(tie) != true
    (is_new, first?.circuit == strip.circuit, circuit.map(it => supplied.percent_used(it)) else 100)
  })
}
