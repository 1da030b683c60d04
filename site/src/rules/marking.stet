// Marking a plan as built.
part of changes

// The cables on the shopping list become owned, and each is recorded where it was listed.
fn mark_built(edit saved: Project, planned: Plan) fails Refused {
  listed = paperwork.entries(planned, saved.system, saved.built)
  for entry in listed {
    if entry.owned is not none { continue }
    cable = installed(entry, saved.system)
    (length, color) = (cable.length, cable.color)
    id = saved.unused_id()
    add_cables(edit saved.cables, Bundle { id, kind: entry.need.kind, length, color })
  }

  cables = Map.of(listed, entry => (entry.need.tie(), installed(entry, saved.system)))
  saved.built = Built(planned.layout, cables, saved.built)
}

fn installed(entry: Entry, system: System) -> Installed {
  bundle = entry.owned else return Installed {
    number: entry.number,
    length: system.as_listed(entry.length),
    color: :black,
  }

  Installed { number: entry.number, length: bundle.length, color: bundle.color }
}
