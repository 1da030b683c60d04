// Marking a plan as built.
part of changes

// The cables on the shopping list become owned, and each is recorded where it was listed.
fn mark_built(edit saved: Project, planned: Plan) fails Refused {
  spec wanted = paperwork.entries(planned, old saved.system, old saved.built)
  claim identical(saved, Project { ..old saved, cables: saved.cables, built: saved.built })
  claim if succeeds {
    saved.built is some(record)
      and identical(record.mounted, planned.layout.mounted)
      and (every it in wanted { record.cables.has(it.need.tie()) })
      and every tie, cable in record.cables {
        any it in wanted { is_record_of(it, tie, cable, saved.system) }
      }
  }

  claim if succeeds { keeps_codes(old saved.built, saved.built, :mark_built) }
  claim if succeeds {
    every like: Bundle {
      owned(saved.cables, like)
        == owned(old saved.cables, like) + wanted.count(it => buys(it, like, saved.system))
    }
  }

  listed = paperwork.entries(planned, saved.system, saved.built)
  var cables = Map<Tie, Installed>()
  for at, entry in listed {
    invariant identical(saved, Project { ..old saved, cables: saved.cables })
    invariant every like: Bundle {
      owned(saved.cables, like)
        == owned(old saved.cables, like) + listed[..at].count(it => buys(it, like, saved.system))
    }

    invariant every tie, cable in cables {
      any it in listed[..at] { is_record_of(it, tie, cable, saved.system) }
    }

    invariant every it in listed[..at] { cables.has(it.need.tie()) }

    cable = installed(entry, saved.system)
    cables[entry.need.tie()] = cable
    if entry.owned is not none { continue }
    (length, color) = (cable.length, cable.color)
    id = saved.unused_id()
    add_cables(edit saved.cables, Bundle { id, kind: entry.need.kind, length, color })
  }

  saved.built = Built(planned.layout, cables, saved.built)
}

spec fn is_record_of(entry: Entry, tie: Tie, cable: Installed, system: System) -> Bool {
  tie == entry.need.tie()
    and cable.number == entry.number
    and if entry.owned is some(bundle) {
      cable.length == bundle.length and cable.color == bundle.color
    } else {
      cable.length == system.as_listed(entry.length) and cable.color == :black
    }
}

spec fn buys(entry: Entry, like: Bundle, system: System) -> Bool {
  entry.owned is none
    and like.kind == entry.need.kind
    and like.length == system.as_listed(entry.length)
    and like.color == :black
}

fn installed(entry: Entry, system: System) -> Installed {
  bundle = entry.owned else return Installed {
    number: entry.number,
    length: system.as_listed(entry.length),
    color: :black,
  }

  Installed { number: entry.number, length: bundle.length, color: bundle.color }
}
