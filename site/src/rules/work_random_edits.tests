// Changes a rack at random and marks it now and then, while a plain model of the basement keeps its
// own account of what's there. The model never reads the record.
import json
import ./audit
import ./built
import ./changes { Change }
import ./fixtures { drawing, homelab, picked, strip }
import ./gear { Bundle, CableKind, Color, Cords, Device, Draw, Id, Link, Rack }
import ./layout { Mounted, Spot }
import ./paperwork { Entry }
import ./plan { Plan }
import ./project { Project }
import ./work

// Counts back from the latest, since it's their ids that could be given out again.
type Pick = Int where -8 <= it <= -1
type Unit = Int where 1 <= it <= 8

type Step =
  | mark
  | move(Pick, Unit, is_rear: Bool)
  | add_load(Cords)
  | add_strip
  | resize(Pick, Cords, Cords)
  | remove(Pick)
  | connect(Pick, Pick)
  | disconnect(Pick)
  | replug(Pick, Cords, Pick)
  | gain_cable(is_power: Bool, Cords, is_red: Bool)
  | lose_cable(Pick)
  | correct(Pick, Cords, is_red: Bool)
  | rack(Unit, Cords)

// `serial` goes in a new device's name, which tells it from any other that there has been. A
// correction isn't an edit, and is left to `correction_for`.
fn change_for(saved: Project, step: Step, serial: Int) -> Change? {
  id = saved.unused_id()
  match step {
    :mark => :mark_built
    :move(pick, unit, is_rear) => :move((try picked(saved.devices, pick)).id, Spot {
      unit,
      face: if is_rear { :rear } else { :front },
    })
    :add_load(cords) =>
      :put_device(Device { ..drawing(id, 50, cords: cords), name: "Load {serial}", depth: 300 })
    :add_strip => :put_device(Device { ..strip(id, 1), name: "Strip {serial}", depth: 100 })
    :resize(pick, height, cords) => {
      device = try picked(saved.devices.filter(it => it.cords() > 0), pick)
      :put_device(Device { ..device, height, role: :draws(Draw { watts: 50, cords }) })
    }
    :remove(pick) => :remove_device((try picked(saved.devices, pick)).id)
    :connect(from, to) => :add_link(Link {
      id,
      from: (try picked(saved.devices, from)).id,
      to: (try picked(saved.devices, to)).id,
      kind: :ethernet,
    })
    :disconnect(pick) => :remove_link((try picked(saved.links, pick)).id)
    :replug(pick, cord, to) => :replug(
      (try picked(saved.devices.filter(it => it.cords() > 0), pick)).id,
      cord - 1,
      (try picked(saved.devices.filter(it => it.cords() == 0), to)).id,
    )
    :gain_cable(is_power, size, is_red) => :add_cables(Bundle {
      id,
      kind: if is_power { :power } else { :ethernet },
      length: 600 + 200 * size,
      color: if is_red { :red } else { :black },
    })
    :lose_cable(pick) => :remove_cable((try picked(saved.cables, pick)).id)
    :correct(_, _, _) => none
    :rack(units, spare) => :set_rack(Rack { units: units + 2, spare: 150 * spare })
  }
}

// A row of cables as it is, and as it's to be corrected.
fn correction_for(saved: Project, step: Step) -> (Bundle, Bundle)? {
  :correct(pick, size, is_red) = step else return none
  row = try picked(saved.cables, pick)
  (row, Bundle { ..row, length: 600 + 200 * size, color: if is_red { :red } else { :black } })
}

data Sort { kind: CableKind, length: Int, color: Color }

// `serial` says when a connection was entered, and is 0 for a cord.
data Job { from: Text, to: Text, serial: Int }
data Laid { job: Job, sort: Sort }

// Devices go by their names, and cables by their codes.
data Basement { places: Map<Text, Set<(gear.Face, Int)>> = Map(), cables: Map<Text, Laid> = Map() }

fn place(item: Mounted) -> Set<(gear.Face, Int)> {
  Set.of(List.filled_by(item.device.height, up => (item.spot.face, item.spot.unit + up)))
}

fn sort_of(bundle: Bundle) -> Sort {
  Sort { kind: bundle.kind, length: bundle.length, color: bundle.color }
}

fn laid(entry: Entry, serials: Map<Id, Int>) -> Laid {
  need = entry.need
  serial = if need.kind == :power { 0 } else { serials[need.which] }
  Laid {
    job: Job { from: need.from.item.device.name, to: need.to.item.device.name, serial },
    sort: Sort { kind: need.kind, length: entry.length, color: entry.owned?.color else :black },
  }
}

fn as_planned(planned: Plan, listed: [Entry], serials: Map<Id, Int>) -> Basement {
  Basement {
    places: Map.of(planned.layout.mounted.values(), item => (item.device.name, place(item))),
    cables: Map.of(listed, entry => (entry.code, laid(entry, serials))),
  }
}

// Goes shopping and does the work, and says which step couldn't be done if one couldn't.
fn do_the_work(
  edit basement: Basement,
  saved: Project,
  listed: [Entry],
  serials: Map<Id, Int>,
) -> Text? {
  record = saved.built else return "nothing is built"
  left = work.left_to_do(record, saved.devices, Plan.of(saved), listed)
  bought = listed.filter(it => it.owned is none).map(it => laid(it, serials).sort)
  for tie in left.unplug {
    code = built.code(tie.kind, record.cables[tie].number)
    if basement.cables.swap_remove(code) is none { return "{code} isn't there to unplug" }
  }

  for item in left.take_out {
    name = item.device.name
    if basement.places.swap_remove(name) != place(item) { return "{name} isn't there" }
    if basement.cables.any((_, it) => it.job.from == name or it.job.to == name) {
      return "{name} is still plugged in"
    }
  }

  for item in left.mount {
    is_taken = basement.places.any((_, units) => units.any(unit => place(item).has(unit)))
    if is_taken or basement.places.has(item.device.name) { return "{item.device.name} can't go in" }
    basement.places[item.device.name] = place(item)
  }

  for entry in left.run {
    cable = laid(entry, serials)
    if basement.cables.has(entry.code) { return "{entry.code} is there already" }
    basement.cables[entry.code] = cable
    owned = saved.cables.filter(it => sort_of(it) == cable.sort).sum(it => Int(it.count))
    if basement.cables.count((_, it) => it.sort == cable.sort)
        > owned + bought.count(it => it == cable.sort) {
      return "the cable for {entry.code} is taken"
    }
  }

  none
}

// The `late` codes had their cables taken off the list before a correction made others like them.
fn turn(code: Str, late: Set<Text>) -> (Bool, Int) { (late.has(code), code[1..].to_int() else 0) }

// The codes whose installed cables are still wanted, owned and long enough.
fn should_stay(basement: Basement, late: Set<Text>, saved: Project, listed: [Entry]) -> List<Text> {
  var left = Map.of(saved.cables, it => (sort_of(it), Int(it.count))), codes = List<Text>()
  for entry in listed.sorted_by(it => turn(it.code, late)) {
    sort = basement.cables.get(entry.code)?.sort else continue
    if sort.length < entry.needed or (left.get(sort) else 0) == 0 { continue }
    left[sort] -= 1
    codes.push(entry.code)
  }

  codes
}

fn entries_of(saved: Project) -> List<Entry> {
  paperwork.entries(Plan.of(saved), :metric, saved.built)
}

// Nothing is unplugged or run. The cables of one `row` just turn out to be of another sort.
fn correct(edit basement: Basement, edit late: Set<Text>, before: Project, row: Sort, now: Sort) {
  if now == row { return }
  staying = should_stay(basement, late, before, entries_of(before))
  owned = before.cables.flat_map(bundle => {
    basement.cables.keys()
      .filter(code => basement.cables[code].sort == sort_of(bundle))
      .sorted_by(code => (not staying.has(code), turn(code, late)))
      .first_items(bundle.count)
      .list()
  })

  for code, edit cable in basement.cables {
    if cable.sort == row and owned.has(code) { cable.sort = now }
    if cable.sort != now { continue }
    if owned.has(code) { _ = late.swap_remove(code) } else { late.add(code) }
  }
}

test "the work turns what's built into the plan, cables stay, and no code changes its meaning" (
  rounds: List<(Step, Step, Step)>,
) {
  set_time_limit(120s)
  var saved = homelab(), serials = Map.of(saved.links, link => (link.id, -link.id))
  var basement = Basement {}, meanings = Map<Text, Job>(), late = Set<Text>()
  steps = rounds.first_items(8).flat_map(round => [round.0, round.1, round.2].list())
  for serial, step in [Step.mark] + steps {
    before = copy saved
    correction = correction_for(before, step)
    if correction is some((_, now)) {
      saved = changes.correct(before, now.id, now.length, now.color) catch _ { continue }
    } else {
      change = change_for(before, step, serial) else continue
      saved = changes.apply(before, change) catch _ { continue }
      if change is :add_link(link) { serials[link.id] = serial }
    }

    planned = Plan.of(saved)
    listed = paperwork.entries(planned, :metric, saved.built)
    wanted = as_planned(planned, listed, serials)
    expect audit.faults(saved) == []
    expect wanted.cables.all((code, it) => (meanings.get(code) else it.job) == it.job)
    if correction is some((row, now)) {
      correct(edit basement, edit late, before, sort_of(row), sort_of(now))

      // Each code is on the same connection or cord, whose ends are where they were.
      expect listed.map(it => (it.code, it.need))
        == entries_of(before).map(it => (it.code, it.need))
      expect planned.placements() == Plan.of(before).placements()
    }

    if step == :mark {
      late = Set()
      basement = as_planned(Plan.of(before), entries_of(before), serials)
      for code, it in basement.cables { meanings[code] = it.job }
      expect basement == wanted and planned.wiring.missing() == 0
      expect project.from_json(json.encode(saved)) == saved
    }

    // Of each marked connection's or cord's codes, as many are kept as could be.
    for _, it in basement.cables {
      (was, now) = (
        basement.cables.filter((_, other) => other.job == it.job),
        wanted.cables.filter((_, other) => other.job == it.job),
      )
      expect was.count((code, _) => now.has(code)) == min(was.size, now.size)
    }

    expect should_stay(basement, late, saved, listed)
      .all(code => wanted.cables[code] == basement.cables[code])

    var rebuilt = copy basement
    expect do_the_work(edit rebuilt, saved, listed, serials) is none
    expect rebuilt == wanted
  }
}
