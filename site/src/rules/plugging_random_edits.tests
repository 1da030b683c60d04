// Edits racks that are short of outlets and watts at random, and has the audit judge what each edit
// did to the cords.
import ./audit
import ./changes { Change }
import ./fixtures { chained, circuit, drawing, picked, stacked, strip, ups }
import ./gear { Cords, Device, Id, Rack }
import ./odd_racks { Few }
import ./project { Project }
import ./settling

type Pick = Int where 0 <= it <= 7

// The strips' ids are 1 to 4. The first is a UPS, and the last is behind it.
type Outlet = Int where 1 <= it <= 4
data Load { hundreds: Few, is_single: Bool, first: Outlet, second: Outlet, is_deep: Bool }

type Step =
  | mark
  | add_load(hundreds: Few, Cords)
  | replace_strip(Pick, circuit: Cords, outlets: Few)
  | remove(Pick)
  | grow(Pick)
  | replug(Pick, Cords, Pick)
  // Each of these two makes another edit while the limit or the depth is lower, and then restores
  // it.
  | brown_out(circuit: Cords, removed: Pick)
  | leave_out(removed: Pick)

data Story { outlets: [Few; 4], loads: [Load; 4], is_marked: Bool, steps: [Step; 4] }

fn rack_of(story: Story) -> Project {
  var devices: List<Device> = [
    ups(1, 1, 500, outlets: story.outlets[0] + 1),
    strip(2, 2, outlets: story.outlets[1]),
    strip(3, 2, outlets: story.outlets[2]),
    chained(4, 1, outlets: story.outlets[3]),
  ]
  for i, it in story.loads {
    device = drawing(5 + i, it.hundreds * 100, cords: if it.is_single { 1 } else { 2 })
    devices.push(Device { ..device, depth: if it.is_deep { 700 } else { 600 } })
  }

  var saved = stacked(devices, [800, 800])
  saved.rack.units = 20
  for i, it in story.loads { saved.placements[5 + i].strips = [it.first, it.second] }
  fixtures.edited(settling.settle(saved), if story.is_marked { [:mark_built] } else { [] })
}

fn changes_for(saved: Project, step: Step) -> List<Change>? {
  id = saved.unused_id()
  (loads, strips) = (saved.devices.filter(it => it.cords() > 0), audit.live_strips(saved))
  match step {
    :mark => [:mark_built]
    :add_load(hundreds, cords) => [:put_device(drawing(id, hundreds * 100, cords: cords))]
    :replace_strip(pick, wall, outlets) => [
      :put_device(strip(id, wall, outlets: outlets)),
      :remove_device((try picked(strips, pick)).id),
    ]
    :remove(pick) => [:remove_device((try picked(saved.devices, pick)).id)]
    :grow(pick) => [:put_device(Device { ..try picked(saved.devices, pick), height: 2 })]
    :replug(pick, cord, to) => [
      :replug((try picked(loads, pick)).id, cord - 1, (try picked(strips, to)).id),
    ]
    :brown_out(wall, pick) => [
      :put_circuit(circuit(wall, 50)),
      :remove_device((try picked(strips, pick)).id),
      :put_circuit(circuit(wall, 800)),
    ]
    :leave_out(pick) => [
      :set_rack(Rack { ..saved.rack, depth: 650 }),
      :remove_device((try picked(strips, pick)).id),
      :set_rack(saved.rack),
    ]
  }
}

// Each device's strips. One that has no power has no entry.
type Plugs = Map<Id, List<Id>>

// `unharmed` has the cords of `before` that still have their strips.
data Edit { before: Plugs, unharmed: Plugs, now: Plugs, after: Project }

fn plugs_of(saved: Project) -> Plugs {
  Map.of_pairs(saved.placements.map((id, it) => (id, it.strips))).filter((_, it) => it.size > 0)
}

fn fits(saved: Project, plugs: Plugs) -> Bool {
  var tried = copy saved
  for id, edit it in tried.placements { it.strips = plugs.get(id) else [] }
  audit.overloads(tried) + audit.strip_faults(tried) == []
}

fn plus(take plugs: Plugs, device: Id, outlet: Id) -> Plugs {
  plugs.get_or_insert(device, []).push(outlet)
  plugs
}

// The cords that are in both.
fn shared(a: Plugs, b: Plugs) -> Plugs {
  var both = Plugs()
  for (id, outlet) in missing(a, Plugs()) {
    if (both.get(id) else []).count(it => it == outlet)
        < (b.get(id) else []).count(it => it == outlet) {
      both = plus(both, id, outlet)
    }
  }

  both
}

// The cords of `wanted` that aren't in `plugs`, each as its device and its strip.
fn missing(wanted: Plugs, plugs: Plugs) -> List<(Id, Id)> {
  var found = List<(Id, Id)>()
  for id, outlets in wanted {
    var left: List<Id> = plugs.get(id) else []
    for outlet in outlets {
      if left.find(outlet) is some(at) { left.remove(at) } else { found.push((id, outlet)) }
    }
  }

  found
}

// An edit after which the unharmed cords don't all fit together is left out, as some have to go.
fn edits_in(story: Story) -> List<Edit> {
  var saved = rack_of(story), edits = List<Edit>()
  for step in story.steps {
    for change in changes_for(saved, step) else [] {
      var before = plugs_of(saved)
      saved = changes.apply(saved, change) catch _ { continue }
      if change is :replug(id, cord, outlet) { before[id][cord] = outlet }

      var unharmed = Plugs()
      for (id, outlet) in missing(before, Plugs()) {
        is_there = saved.placements.has(id) and saved.placements.has(outlet)
        if is_there and fits(saved, plus(Plugs(), id, outlet)) {
          unharmed = plus(unharmed, id, outlet)
        }
      }

      if fits(saved, unharmed) {
        edits.push(Edit { before, unharmed, now: plugs_of(saved), after: saved })
      }
    }
  }

  edits
}

// The first cords that an edit gave to devices that have none in `plugs`.
fn new_firsts(it: Edit, plugs: Plugs) -> List<(Id, Id)> {
  it.now.filter((id, _) => not plugs.has(id)).map((id, outlets) => (id, outlets[0]))
}

// Whether some of these `firsts` fit beside the `plugs`, and leave no strip with room for the rest.
fn leaves_no_room(saved: Project, plugs: Plugs, firsts: [(Id, Id)]) -> Bool {
  is_stuck = not firsts.is_empty()
    and firsts.all(
      first => audit.live_strips(saved).all(it => not fits(saved, plus(plugs, first.0, it.id)))
    )
  is_stuck or firsts.any(first => {
    fuller = plus(plugs, first.0, first.1)
    fits(saved, fuller) and leaves_no_room(saved, fuller, firsts.filter(it => it != first))
  })
}

test "a cord gives up its strip only if it's a second, and in the way of a first that has no room" (
  story: Story,
) {
  set_time_limit(120s)
  for it in edits_in(story) {
    firsts = new_firsts(it, it.unharmed)
    var in_place = shared(it.unharmed, it.now)
    expect it.unharmed.all((id, _) => in_place.has(id))

    for (id, outlet) in firsts { in_place = plus(in_place, id, outlet) }
    for (id, outlet) in missing(it.unharmed, it.now) {
      expect leaves_no_room(it.after, it.unharmed, firsts)
      expect not fits(it.after, plus(in_place, id, outlet))
    }
  }
}

fn circuit_of(saved: Project, outlet: Id) -> Id? {
  supply = try saved.device(outlet)?.supply()
  if supply.ups is some(id) { circuit_of(saved, id) } else { supply.circuit }
}

test "of two cords, the one that has its strip stays, and the freed one shuns its circuit" (
  story: Story,
) {
  set_time_limit(120s)
  for it in edits_in(story) {
    for id, outlets in it.unharmed {
      if outlets.size == 2 or it.before[id].size == 1 { continue }
      (kept, now) = (outlets[0], it.now.get(id) else [])
      expect now.has(kept)

      wall = circuit_of(it.after, kept)
      if now.any(outlet => circuit_of(it.after, outlet) != wall) { continue }
      for other in audit.live_strips(it.after) {
        var tried = copy it.now
        tried[id] = [kept, other.id]
        expect circuit_of(it.after, other.id) == wall or not fits(it.after, tried)
      }
    }
  }
}

// Whether plugging these devices in one by one, each where there's room, can leave one with none.
fn can_run_short(saved: Project, plugs: Plugs, devices: [Id]) -> Bool {
  devices.any(id => {
    ways = audit.live_strips(saved).map(it => plus(plugs, id, it.id)).filter(it => fits(saved, it))
    ways.is_empty() or ways.any(way => can_run_short(saved, way, devices.filter(it => it != id)))
  })
}

test "a cord that needs a strip goes back to its marked one, if the others that do leave room" (
  story: Story,
) {
  set_time_limit(120s)
  for it in edits_in(story) {
    marked = it.after.built?.strips() else continue
    var back = copy it.unharmed
    for (id, outlet) in missing(shared(it.now, marked), it.unharmed) {
      back = plus(back, id, outlet)
    }

    for (id, outlet) in missing(marked, back) {
      is_there = it.after.placements.has(id) and it.after.placements.has(outlet)
      if not is_there or not fits(it.after, plus(back, id, outlet)) { continue }

      // A second cord may give way to a first, and a freed one would rather be on another circuit.
      expect back.has(id)
      is_freed = it.before.get(id)?.size == 2
      expect (is_freed and circuit_of(it.after, outlet) == circuit_of(it.after, back[id][0]))
        or can_run_short(
          it.after,
          plus(back, id, outlet),
          new_firsts(it, back).map(first => first.0),
        )
    }
  }
}

test "if one second cord has to give way to a first, another still goes back to its strip" {
  (light, heavy) = (
    Load { hundreds: 2, is_single: false, first: 1, second: 1, is_deep: true },
    Load { hundreds: 3, is_single: false, first: 4, second: 3, is_deep: true },
  )
  story = Story {
    outlets: [2, 2, 1, 1],
    loads: [light, light, heavy, light],
    is_marked: true,
    steps: [:mark, :mark, :mark, :leave_out(1)],
  }

  // Box 6 has lost its strip, and needs the UPS's watts that box 7's second cord had.
  now = edits_in(story).last()?.now else Plugs()
  expect [5, 6, 7].map(id => now.get(id) else []) == [[1, 1], [4], [3]]
}
