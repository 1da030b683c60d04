// Finding room for the devices that have none, after an edit or as a file opens.
import ./built { Built }
import ./gear { Device, Rack }
import ./layout { Layout, Mounted }
import ./moves
import ./plan { Plan }
import ./project { Project, stays_put }

// Finds room for the devices that have none, and records the plan that results. A loose device
// that has lost its spot takes the nearest one that's free, but a bolted one is never moved. One
// that's built and was left out goes by its marked place, and those that can have theirs go first.
pub fn settle(saved: Project) -> Project {
  claim identical(result, Project { ..saved, placements: result.placements })
  claim every device in saved.devices { stays_put(saved.placements, result.placements, device.id) }

  // Nor does a loose device move if it has its spot.
  claim every id, item in plan.layout_of(saved).mounted { plan.is_at(result.placements, id, item) }

  // One that was left out gets its marked place, unless something with as good a right is there.
  claim every device in saved.devices {
    if marked_place(saved, device) is some(home) {
      plan.is_at(result.placements, device.id, home) or is_spoken_for(saved, result, home)
    }
  }

  loose = saved.loose_devices()
  var current = with_marked_places(saved)
  spec start = current
  for device in loose {
    invariant every id, item in start.mounted { current.mounted.get(id) == item }
    invariant honors_bolts(saved, current)

    if current.mounted.has(device.id) { continue }
    marked = saved.built?.mounted.get(device.id)?.spot
    wish = saved.placements.get(device.id)?.spot else marked else continue
    spot = moves.nearest_free(current, device, wish) else continue
    _ = current.mount(Mounted { device, spot })
  }

  moves.mount_low(edit current, loose)
  settled = recorded(saved, Plan.around(saved, current, saved.wishes()))
  prove every id, item in start.mounted { plan.is_at(settled.placements, id, item) }
  prove every device in saved.devices {
    if marked_place(saved, device) is some(home) {
      if start.mounted.has(device.id) {
        plan.is_at(settled.placements, device.id, home)
      } else {
        is_spoken_for(saved, settled, home)
      }
    }
  }

  settled
}

// The project's layout, with each built device that was left out in its marked place if that's
// free.
fn with_marked_places(saved: Project) -> Layout {
  spec start = plan.layout_of(saved)
  claim honors_bolts(saved, result)
  claim every id, item in start.mounted { result.mounted.get(id) == item }
  claim every id, item in result.mounted {
    start.mounted.get(id) == item
      or (saved.devices.has(item.device) and marked_place(saved, item.device) == item)
  }

  claim every device in saved.devices {
    if marked_place(saved, device) is some(home) { is_mounted_or_blocked(saved.rack, result, home) }
  }

  var current = plan.layout_of(saved)
  record = saved.built else return current
  mount_as_marked(edit current, record, saved.devices.filter(it => not saved.placements.has(it.id)))
  current
}

// Mounts each of the `devices` in its marked place, if that's free and it's as tall as it was.
pub fn mount_as_marked(edit current: Layout, record: Built, devices: [Device]) {
  claim current.rack == old current.rack
  claim every id, item in old current.mounted { current.mounted.get(id) == item }
  claim every id, item in current.mounted {
    (old current.mounted).get(id) == item
      or (devices.has(item.device) and as_marked(current.rack, record, item.device) == item)
  }

  claim every device in devices {
    if as_marked(current.rack, record, device) is some(home) {
      is_mounted_or_blocked(current.rack, current, home)
    }
  }

  for at, device in devices {
    invariant every done in devices[..at] {
      if as_marked(current.rack, record, done) is some(home) {
        is_mounted_or_blocked(current.rack, current, home)
      }
    }

    was = record.mounted.get(device.id) else continue
    if was.device.height == device.height { _ = current.mount(Mounted { device, spot: was.spot }) }
  }
}

spec fn is_mounted_or_blocked(rack: Rack, current: Layout, home: Mounted) -> Bool {
  current.mounted.has(home.device.id)
    or any _, item in current.mounted { layout.collide(rack, home, item) }
}

// Where a built device would be just as it was marked, if it could be.
spec fn as_marked(rack: Rack, record: Built, device: Device) -> Mounted? {
  was = try record.mounted.get(device.id)
  home = Mounted { device, spot: was.spot }
  if was.device.height == device.height and layout.is_inside(rack, home) { home } else { none }
}

// The same, of a device that's left out.
spec fn marked_place(saved: Project, device: Device) -> Mounted? {
  if saved.placements.has(device.id) {
    none
  } else {
    as_marked(saved.rack, try saved.built, device)
  }
}

// Whether a device is in the way that never left its spot, or that's back in its own marked place.
spec fn is_spoken_for(before: Project, after: Project, home: Mounted) -> Bool {
  (any _, item in plan.layout_of(before).mounted { layout.collide(before.rack, home, item) })
    or any other in before.devices {
      marked_place(before, other) is some(item)
        and plan.is_at(after.placements, other.id, item)
        and layout.collide(before.rack, home, item)
    }
}

// Whether each bolted device that a layout has is where the project says.
spec fn honors_bolts(saved: Project, current: Layout) -> Bool {
  every id, item in current.mounted {
    not saved.is_bolted(id) or plan.is_at(saved.placements, id, item)
  }
}

// Saves a plan's places and strips in a project.
pub fn recorded(saved: Project, planned: Plan) -> Project {
  proved require honors_bolts(saved, planned.layout)
  claim identical(result, Project { ..saved, placements: result.placements })
  claim every device in saved.devices { stays_put(saved.placements, result.placements, device.id) }
  claim every id, item in planned.layout.mounted { plan.is_at(result.placements, id, item) }

  saved.with_placements(planned.placements())
}
