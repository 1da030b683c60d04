// Correcting the length or color of cables that are on the list.
part of changes

// If that makes the bundle like another, it takes the other in.
fn correct_cables(edit saved: Project, id: Id, length: CableLength, color: Color, planned: Plan)
    fails Refused {
  at = saved.cables.find_where(it => it.id == id)
    else fail Refused { reason: "Those cables are no longer on the list." }
  now = Bundle { ..saved.cables[at], length, color }
  if now != saved.cables[at] and edit saved.built is some(record) {
    record.correct(now, sources(record, planned.wiring))
  }

  saved.cables[at] = now
  twin = saved.cables.find_where(it => it.id != id and it.is_like(now)) else return
  saved.cables[at].count = together(now, saved.cables[twin])
  saved.cables.remove(twin)
}

// The bundle that each installed cable is from, unless it has been taken off the list. Those that
// the plan leaves where they are come first, and the others go by rank while any are left.
fn sources(record: Built, wired: Wiring) -> Map<Tie, Id> {
  var found = Map<Tie, Id>()
  for run in wired.runs {
    cable = record.cables.get(run.need.tie()) else continue
    bundle = wired.bundle_for(run) else continue
    if cable.is_like(bundle) { found[run.need.tie()] = bundle.id }
  }

  for tie in record.cables.keys().sorted_by(it => record.cables[it].rank()) {
    if found.has(tie) { continue }
    bundle = wired.stock.first_where(it => {
      it.kind == tie.kind
        and record.cables[tie].is_like(it)
        and found.count((_, id) => id == it.id) < it.count
    }) else continue

    found[tie] = bundle.id
  }

  found
}
