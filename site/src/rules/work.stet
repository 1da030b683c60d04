// The work that turns the rack that's built into the one that's planned.
import ./built { Built, Tie }
import ./gear { Device, Id }
import ./layout { Layout, Mounted }
import ./paperwork { Entry }
import ./plan { Plan }
import ./power { Strip }

// The six lists are done in this order. The first three are from the record, and the rest from the
// plan.
pub data Work {
  unplug_strips: List<Device>,
  unplug: List<Tie>,
  take_out: List<Mounted>,
  mount: List<Mounted>,
  run: List<Entry>,
  plug_in_strips: List<Device>,
}

// `devices` has those that the plan leaves out too. `listed` has the plan's cables, in the order of
// their codes.
pub fn left_to_do(record: Built, devices: [Device], planned: Plan, listed: [Entry]) -> Work {
  spec current = planned.layout

  // What isn't taken out is where the plan has it, and the rest of the plan is mounted. As a
  // layout's devices are clear of each other, none is mounted in a place that's still taken.
  claim every id, was in record.mounted {
    result.take_out.has(was) != is_same_place(was, current.mounted.get(id))
  }

  claim every id, now in current.mounted {
    result.mount.has(now) != is_same_place(now, record.mounted.get(id))
  }

  claim every was in result.take_out { record.mounted.get(was.device.id) == was }
  claim every now in result.mount { current.mounted.get(now.device.id) == now }

  // A cable is left plugged in just if the plan has that very cable there, and neither end moves.
  claim every tie, _ in record.cables {
    result.unplug.has(tie) != any entry in listed {
      entry.need.tie() == tie and is_undisturbed(record, current, entry)
    }
  }

  claim every tie in result.unplug { record.cables.has(tie) }
  claim result.run == listed.filter(entry => not is_undisturbed(record, current, entry))

  // No device is pulled out while a cable is still in it.
  claim every tie, _ in record.cables {
    every was in result.take_out {
      result.unplug.has(tie) or (was.device.id != tie.from and was.device.id != tie.to)
    }
  }

  // A strip's own cord is pulled just if its source has changed, and goes back in if it has power.
  spec changed = devices.filter(it => has_new_source(record, it))
  claim result.unplug_strips == changed.map(it => record.mounted[it.id].device)
  claim result.plug_in_strips
    == changed.filter(it => any strip in planned.power.strips { strip.id == it.id })

  in_place =
    Set.of(listed.filter(it => is_in_place(record, planned.layout, it)).map(it => it.need.tie()))
  astray = devices.filter(it => record.has_elsewhere(it))
  Work {
    unplug_strips: astray.map(it => record.mounted[it.id].device),
    unplug: record.cables.keys()
      .filter(tie => not in_place.has(tie))
      .sorted_by(tie => (tie.kind == :power, record.cables[tie].number)),
    take_out: record.mounted.values()
      .filter(item => not record.stays(item.device.id, planned.layout))
      .sorted_by(item => (-item.top(), Int(item.spot.face))),
    mount: planned.layout.mounted.values()
      .filter(item => not record.stays(item.device.id, planned.layout))
      .sorted_by(item => (item.spot.unit, Int(item.spot.face))),
    run: listed.filter(entry => not is_in_place(record, planned.layout, entry)),
    plug_in_strips: astray.filter(it => planned.power.strip(it.id) is not none),
  }
}

spec fn has_new_source(record: Built, device: Device) -> Bool {
  record.mounted.get(device.id)?.device.role is some(:supplies(was))
    and device.role is :supplies(now)
    and not (was.circuit == now.circuit and was.ups == now.ups)
}

// The circuit that a strip is really on, whether directly or through its UPS.
spec fn marked_circuit(record: Built, strip: Id) -> Id? {
  supply = try record.mounted.get(strip)?.device.supply()
  if supply.ups is some(ups) {
    record.mounted.get(ups)?.device.supply()?.circuit
  } else {
    supply.circuit
  }
}

// The page never counts a built strip's load on another circuit without giving a step.
pub proof fn no_load_moves_unseen(record: Built, devices: [Device], planned: Plan, strip: Strip) {
  require every _, item in planned.layout.mounted { devices.has(item.device) }
  require planned.power.strips.has(strip)
  require marked_circuit(record, strip.id) is some(real) and real != strip.root_circuit
  claim any device in devices { has_new_source(record, device) }
}

spec fn is_same_place(item: Mounted, other: Mounted?) -> Bool {
  other is some(it)
    and (it.spot.face, it.spot.unit, it.top()) == (item.spot.face, item.spot.unit, item.top())
}

spec fn is_undisturbed(record: Built, current: Layout, entry: Entry) -> Bool {
  was = record.cables.get(entry.need.tie()) else return false
  now = entry.owned else return false
  (from, to) = (entry.need.from.item.device.id, entry.need.to.item.device.id)
  (entry.need.kind, was.length, was.color) == (now.kind, now.length, now.color)
    and is_same_place(record.mounted[from], current.mounted.get(from))
    and is_same_place(record.mounted[to], current.mounted.get(to))
}

fn is_in_place(record: Built, current: Layout, entry: Entry) -> Bool {
  tie = entry.need.tie()
  entry.keeps_its_cable(record)
    and record.stays(tie.from, current)
    and record.stays(tie.to, current)
}
