// Correcting the length or color of cables that are on the list.
part of changes

// If that makes the bundle like another, it takes the other in.
fn correct_cables(edit saved: Project, id: Id, length: CableLength, color: Color, planned: Plan)
    fails Refused {
  proved require planned.wiring.stock == saved.cables
  claim identical(saved, Project { ..old saved, cables: saved.cables, built: saved.built })
  claim if succeeds {
    counts_cables(old saved.cables, saved.cables, :correct_cables(id, length, color))
      and only_corrects(old saved, saved, id, length, color)
      and every kind: CableKind {
        of_kind(saved.cables, kind) == of_kind(old saved.cables, kind)
      }
  }

  // Each connection or cord that kept one of these cables is on record with the corrected one. Only
  // a file that was written by hand starts with two rows alike, and that's left to a test.
  spec are_unlike = (old saved.cables).all_distinct(it => (it.kind, it.length, it.color))
  claim if succeeds and are_unlike and old saved.built is some(was) and saved.built is some(now) {
    every run in planned.wiring.runs {
      if planned.wiring.has_installed(run, was.cables)
          and run.cable?.bundle == (old saved.cables).find_where(it => it.id == id) {
        now.cables.get(run.need.tie()) is some(cable)
          and (cable.length, cable.color) == (length, color)
      }
    }
  }

  at = saved.cables.find_where(it => it.id == id)
    else fail Refused { reason: "Those cables are no longer on the list." }
  now = Bundle { ..saved.cables[at], length, color }
  if now != saved.cables[at] and edit saved.built is some(record) {
    record.correct(at, now, sources(record, planned.wiring))
  }

  saved.cables[at] = now
  twin = saved.cables.find_where(it => it.id != id and it.is_like(now)) else return
  saved.cables[at].count = together(now, saved.cables[twin])
  saved.cables.remove(twin)
}

// The position of the bundle that each installed cable is from, unless it has been taken off the
// list. Those that the plan leaves where they are come first, and the others go by rank.
fn sources(record: Built, wired: Wiring) -> Map<Tie, Int> {
  claim every tie, at in result {
    wired.stock.get(at) is some(bundle)
      and bundle.kind == tie.kind
      and record.cables.get(tie) is some(cable)
      and cable.is_like(bundle)
  }

  claim every run in wired.runs {
    if wired.has_installed(run, record.cables) { result.has(run.need.tie()) }
  }

  var found = Map<Tie, Int>(), left = wired.stock.map(it => Int(it.count))
  for done, run in wired.runs {
    invariant every it in wired.runs[..done] {
      if wired.has_installed(it, record.cables) { found.has(it.need.tie()) }
    }

    cable = record.cables.get(run.need.tie()) else continue
    at = run.cable?.bundle else continue
    if not cable.is_like(wired.stock[at]) { continue }
    found[run.need.tie()] = at
    left[at] -= 1
  }

  for tie in record.cables.keys().sorted_by(it => record.cables[it].rank()) {
    for at, bundle in wired.stock {
      is_alike = bundle.kind == tie.kind and record.cables[tie].is_like(bundle)
      if found.has(tie) or not is_alike or left[at] == 0 { continue }
      found[tie] = at
      left[at] -= 1
    }
  }

  found
}
