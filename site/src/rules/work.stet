// The work that turns the rack that's built into the one that's planned.
import ./built { Built, Tie }
import ./layout { Layout, Mounted }
import ./paperwork { Entry }

// The four lists are done in this order. The first two are from the record, and the rest from the
// plan.
pub data Work { unplug: List<Tie>, take_out: List<Mounted>, mount: List<Mounted>, run: List<Entry> }

// `listed` has the cables of the plan whose layout is `current`, in the order of their codes.
pub fn left_to_do(record: Built, current: Layout, listed: [Entry]) -> Work {
  // What isn't taken out is where the plan has it, and the rest of the plan is mounted. As a
  // layout's devices are clear of each other, none is mounted in a place that's still taken.
  claim every id, was in record.mounted {
    result.take_out.has(was) != is_same_place(was, current.mounted.get(id))
  }

  claim every id, now in current.mounted {
    result.mount.has(now) != is_same_place(now, record.mounted.get(id))
  }

  claim every was in result.take_out { record.mounted.get(was.device.id) == was }
  claim every now in result.mount { current.mounted.get(now.device.id) == now }

  // A cable is left plugged in just if the plan has that very cable there, and neither end moves.
  claim every tie, _ in record.cables {
    result.unplug.has(tie) != any entry in listed {
      entry.need.tie() == tie and is_undisturbed(record, current, entry)
    }
  }

  claim every tie in result.unplug { record.cables.has(tie) }
  claim result.run == listed.filter(entry => not is_undisturbed(record, current, entry))

  // No device is pulled out while a cable is still in it.
  claim every tie, _ in record.cables {
    every was in result.take_out {
      result.unplug.has(tie) or (was.device.id != tie.from and was.device.id != tie.to)
    }
  }

  in_place = Set.of(listed.filter(it => is_in_place(record, current, it)).map(it => it.need.tie()))
  Work {
    unplug: record.cables.keys()
      .filter(tie => not in_place.has(tie))
      .sorted_by(tie => (tie.kind == :power, record.cables[tie].number)),
    take_out: record.mounted.values()
      .filter(item => not record.stays(item.device.id, current))
      .sorted_by(item => (-item.top(), Int(item.spot.face))),
    mount: current.mounted.values()
      .filter(item => not record.stays(item.device.id, current))
      .sorted_by(item => (item.spot.unit, Int(item.spot.face))),
    run: listed.filter(entry => not is_in_place(record, current, entry)),
  }
}

spec fn is_same_place(item: Mounted, other: Mounted?) -> Bool {
  other is some(it)
    and (it.spot.face, it.spot.unit, it.top()) == (item.spot.face, item.spot.unit, item.top())
}

spec fn is_undisturbed(record: Built, current: Layout, entry: Entry) -> Bool {
  was = record.cables.get(entry.need.tie()) else return false
  now = entry.owned else return false
  (from, to) = (entry.need.from.item.device.id, entry.need.to.item.device.id)
  (was.length, was.color) == (now.length, now.color)
    and is_same_place(record.mounted[from], current.mounted.get(from))
    and is_same_place(record.mounted[to], current.mounted.get(to))
}

fn is_in_place(record: Built, current: Layout, entry: Entry) -> Bool {
  tie = entry.need.tie()
  entry.keeps_its_cable(record)
    and record.stays(tie.from, current)
    and record.stays(tie.to, current)
}
