// Correcting the length or color of cables that are on the list.
part of changes

// A correction isn't an edit, since it has no bearing on places or strips. It finds no room for any
// device, and leaves them all as they're saved.
pub fn correct(before: Project, id: Id, length: CableLength, color: Color) -> Project
    fails Refused {
  claim if succeeds {
    identical(result, Project { ..before, cables: result.cables, built: result.built })
      and identical(plan.layout_of(result), plan.layout_of(before))
      and result.flaw() is none
  }

  claim if succeeds {
    corrects_the_row(before.cables, result.cables, id, length, color)
      and only_corrects(before, result, id, length, color)
      and every kind: CableKind { of_kind(result.cables, kind) == of_kind(before.cables, kind) }
  }

  // Each connection or cord that kept one of these cables is on record with the corrected one. Only
  // a file that was written by hand starts with two rows alike, and that's left to a test.
  spec are_unlike = before.cables.all_distinct(it => (it.kind, it.length, it.color))
  spec wired = Plan.of(before).wiring
  claim if succeeds and are_unlike and before.built is some(was) and result.built is some(now) {
    every run in wired.runs {
      if wired.has_installed(run, was.cables)
          and run.cable?.bundle == before.cables.find_where(it => it.id == id) {
        now.cables.get(run.need.tie()) is some(cable)
          and (cable.length, cable.color) == (length, color)
      }
    }
  }

  planned = Plan.of(before)
  at = before.cables.find_where(it => it.id == id)
    else fail Refused { reason: "Those cables are no longer on the list." }
  now = Bundle { ..before.cables[at], length, color }
  var after = before
  if now != before.cables[at] and edit after.built is some(record) {
    record.correct(at, now.sort(), planned.wiring.share_out(record.cables))
  }

  // If that makes the row like another, it takes the other in.
  after.cables[at] = now
  if after.cables.find_where(it => it.id != id and it.sort() == now.sort()) is some(twin) {
    after.cables[at].count = together(now, after.cables[twin])
    after.cables.remove(twin)
  }

  check_flaws(after)
  after
}
