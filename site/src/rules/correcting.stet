// Correcting the length or color of cables that are on the list.
part of changes

// If that makes the bundle like another, it takes the other in.
fn correct_cables(edit saved: Project, id: Id, length: CableLength, color: Color) fails Refused {
  at = saved.cables.find_where(it => it.id == id)
    else fail Refused { reason: "Those cables are no longer on the list." }
  was = saved.cables[at]
  now = Bundle { ..was, length, color }
  if edit saved.built is some(record) {
    own = record.cables.filter((tie, it) => tie.kind == was.kind and it.is_like(was))
    record.describe(own.keys(), length, color)
  }

  saved.cables[at] = now
  twin = saved.cables.find_where(it => it.id != id and it.is_like(now)) else return
  saved.cables[at].count = together(now, saved.cables[twin])
  saved.cables.remove(twin)
}
