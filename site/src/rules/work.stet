// The work that turns the rack that's built into the one that's planned.
import ./built { Built, Tie }
import ./layout { Layout, Mounted }
import ./paperwork { Entry }

// The four lists are done in this order. The first two are from the record, and the rest from the
// plan.
pub data Work { unplug: List<Tie>, take_out: List<Mounted>, mount: List<Mounted>, run: List<Entry> }

// `listed` has the cables of the plan whose layout is `current`, in the order of their codes.
pub fn left_to_do(record: Built, current: Layout, listed: [Entry]) -> Work {
  in_place = Set.of(listed.filter(it => is_in_place(record, current, it)).map(it => it.need.tie()))
  Work {
    unplug: record.cables.keys()
      .filter(tie => not in_place.has(tie))
      .sorted_by(tie => (tie.kind == :power, record.cables[tie].number)),
    take_out: record.mounted.values()
      .filter(item => not record.stays(item.device.id, current))
      .sorted_by(item => (-item.top(), Int(item.spot.face))),
    mount: current.mounted.values()
      .filter(item => not record.stays(item.device.id, current))
      .sorted_by(item => (item.spot.unit, Int(item.spot.face))),
    run: listed.filter(entry => not is_in_place(record, current, entry)),
  }
}

fn is_in_place(record: Built, current: Layout, entry: Entry) -> Bool {
  tie = entry.need.tie()
  entry.keeps_its_cable(record)
    and record.stays(tie.from, current)
    and record.stays(tie.to, current)
}
