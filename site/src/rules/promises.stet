// What an edit or a correction promises about the things that a person has listed.
part of changes

spec fn keeps_promises(before: Project, after: Project, change: Change) -> Bool {
  is_carried_out(after, change)
    and loses_nothing(before, after, change)
    and counts_cables(before.cables, after.cables, change)
    and keeps_codes(before.built, after.built, change)
    and keeps_bolted(before, after, change)
}

// Whether every record is still there, apart from those that the change itself is about.
spec fn loses_nothing(before: Project, after: Project, change: Change) -> Bool {
  (every device in before.devices {
    after.devices.has(device)
      or change == :remove_device(device.id)
      or (change is :put_device(put) and put.id == device.id)
  })
    and (every link in before.links {
      after.links.has(link)
        or change == :remove_link(link.id)
        or (change is :remove_device(id) and (id == link.from or id == link.to))
    })
    and (every circuit in before.circuits {
      after.circuits.has(circuit)
        or change == :remove_circuit(circuit.id)
        or (change is :put_circuit(put) and put.id == circuit.id)
    })
    and (after.rack == before.rack or change is :set_rack(_))
    and (identical(after.built, before.built) or change is :mark_built | :forget_built)
}

// What was entered is saved just as it was entered, and what was removed has gone.
spec fn is_carried_out(after: Project, change: Change) -> Bool {
  match change {
    :set_rack(rack) => after.rack == rack
    :put_device(device) => after.devices.has(device)
    :add_link(link) => after.links.has(link)
    :put_circuit(circuit) => after.circuits.has(circuit)
    :remove_device(id) => every device in after.devices { device.id != id }
    :remove_link(id) => every link in after.links { link.id != id }
    :remove_circuit(id) => every circuit in after.circuits { circuit.id != id }
    :mark_built => after.built is not none
    :forget_built => after.built is none
    else => true
  }
}

// Short of forgetting, a record only gives a code to what had it, or else one that never was
// marked.
spec fn keeps_codes(before: Built?, after: Built?, change: Change) -> Bool {
  was = before else return true
  now = after else return change == :forget_built
  now.highest_data >= was.highest_data
    and now.highest_power >= was.highest_power
    and every tie, cable in now.cables { was.allows(tie, cable.number) }
}

// A bolted device stays put in what's saved, even if it doesn't fit there.
spec fn keeps_bolted(before: Project, after: Project, change: Change) -> Bool {
  every device in before.devices {
    frees(change, device.id) or stays_put(before.placements, after.placements, device.id)
  }
}

// Whether the person asked for this very device to be unbolted or taken out.
spec fn frees(change: Change, id: Id) -> Bool {
  match change {
    :remove_device(device) | :bolt(device, false) => device == id
    else => false
  }
}

// How many cables of one kind, length and color there are.
spec fn owned(cables: [Bundle], like: Bundle) -> Int { cables.sum(it => count_if_alike(it, like)) }

spec fn count_if_alike(bundle: Bundle, like: Bundle) -> Int {
  is_alike =
    bundle.kind == like.kind and bundle.length == like.length and bundle.color == like.color
  if is_alike { bundle.count } else { 0 }
}

// The cable box gains just the cables that are added, and loses just the one that's taken away.
spec fn counts_cables(before: [Bundle], after: [Bundle], change: Change) -> Bool {
  match change {
    :add_cables(added) => every like: Bundle {
      owned(after, like) == owned(before, like) + count_if_alike(added, like)
    }
    :remove_cable(id) => every like: Bundle {
      owned(after, like)
          + min(1, before.first_where(it => it.id == id).map(it => count_if_alike(it, like)) else 0)
        == owned(before, like)
    }
    // `mark_built` says which cables these are.
    :mark_built => every like: Bundle { owned(after, like) >= owned(before, like) }
    else => after == before
  }
}

// The cables of the row `id` become as many of the new length and color, and no others change.
spec fn corrects_the_row(
  before: [Bundle],
  after: [Bundle],
  id: Id,
  length: CableLength,
  color: Color,
) -> Bool {
  row = before.first_where(it => it.id == id) else return false
  every like: Bundle {
    owned(after, like) + count_if_alike(row, like)
      == owned(before, like) + count_if_alike(Bundle { ..row, length, color }, like)
  }
}

// The record has the same devices, cables and codes. Only a cable like those in the row may read
// differently, and then it's as corrected.
spec fn only_corrects(before: Project, after: Project, id: Id, length: Int, color: Color) -> Bool {
  was = before.built else return after.built is none
  now = after.built else return false
  row = before.cables.first_where(it => it.id == id) else return false
  now.has_the_codes_of(was) and every tie, cable in was.cables {
    (now.cables[tie].length, now.cables[tie].color) == (cable.length, cable.color)
      or ((tie.kind, cable.length, cable.color) == (row.kind, row.length, row.color)
        and (now.cables[tie].length, now.cables[tie].color) == (length, color))
  }
}

spec fn of_kind(cables: [Bundle], kind: CableKind) -> Int {
  cables.sum(it => if it.kind == kind { it.count } else { 0 })
}
