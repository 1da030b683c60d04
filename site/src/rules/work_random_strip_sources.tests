// Changes at random what strips are plugged into, while a plain model of the basement follows the
// steps' own words. It goes by names, and never reads the record.
import ./audit
import ./changes { Change }
import ./fixtures { chained, picked, stacked, strip, twelve_cords, ups }
import ./gear { Device, Supply }
import ./layout { Spot }
import ./outcomes { tasks }
import ./project { Project }

type Pick = Int where 0 <= it <= 2

type Step =
  | mark
  | to_circuit(strip: Pick, Pick)
  | to_ups(strip: Pick, Pick)
  | to_new_circuit(strip: Pick, is_weak: Bool)
  | to_new_ups(strip: Pick, is_left_out: Bool)
  | remove_unused
  | move(strip: Pick)
  | deepen(strip: Pick, is_left_out: Bool)

fn fed(saved: Project, pick: Pick, wall: Int? = none, battery: Int? = none) -> Change? {
  device = try picked(saved.devices, pick)
  supply = Supply { ..try device.supply(), circuit: wall, ups: battery }
  :put_device(Device { ..device, role: :supplies(supply) })
}

fn depth_for(is_left_out: Bool) -> gear.Depth {
  if is_left_out { 900 } else { 400 }
}

// `serial` goes in each new name, which tells it from any other that there has been.
fn changes_for(saved: Project, step: Step, serial: Int) -> List<Change>? {
  id = saved.unused_id()
  match step {
    :mark => [:mark_built]
    :to_circuit(pick, to) => [try fed(saved, pick, wall: (try picked(saved.circuits, to)).id)]
    :to_ups(pick, to) => [
      try fed(saved, pick, battery: (try picked(saved.devices.filter(it => it.is_ups()), to)).id),
    ]
    :to_new_circuit(pick, is_weak) => [
      :put_circuit(gear.Circuit {
        id,
        name: "Wall {serial}",
        limit: if is_weak { 10 } else { 500 },
      }),
      try fed(saved, pick, wall: id),
    ]
    :to_new_ups(pick, is_left_out) => [
      :put_device(Device {
        ..ups(id, saved.circuits[0].id, 500, outlets: 1),
        name: "Battery {serial}",
        depth: depth_for(is_left_out),
      }),
      try fed(saved, pick, battery: id),
    ]
    // Those that a strip names are refused.
    :remove_unused => saved.devices[3..].map(it => Change.remove_device(it.id))
      + saved.circuits.map(it => Change.remove_circuit(it.id))
    :move(pick) => [:move((try picked(saved.devices, pick)).id, Spot { unit: 12 })]
    :deepen(pick, is_left_out) => [
      :put_device(Device { ..try picked(saved.devices, pick), depth: depth_for(is_left_out) }),
    ]
  }
}

fn source_of(saved: Project, device: Device) -> Text {
  supply = device.supply() else panic("they're all strips")
  name = if supply.ups is some(id) {
    saved.device(id)?.name
  } else {
    saved.circuits.first_where(it => it.id == supply.circuit)?.name
  }

  name else panic("a source that's in use can't be removed")
}

test "the steps move just the strips' own cords that were changed, first out and last in" (
  rounds: List<(Step, Step, Bool)>,
) {
  set_time_limit(120s)
  var saved =
    stacked([strip(1, 1), chained(2, 3), ups(3, 2, 500)], [500, 500], cables: twelve_cords)
  var basement = Map<Text, Text>()
  steps = rounds.first_items(8)
    .flat_map(round => [round.0, if round.2 { Step.mark } else { :remove_unused }, round.1].list())
  for serial, step in [Step.mark] + steps {
    for change in changes_for(saved, step, serial) else [] {
      saved = changes.apply(saved, change) catch _ { continue }
    }

    if step == :mark {
      mounted = saved.devices.filter(it => saved.placements.has(it.id))
      basement = Map.of(mounted, it => (it.name, source_of(saved, it)))
    }

    astray = saved.devices.filter(
      it => basement.get(it.name) is some(source) and source != source_of(saved, it)
    )
    first = astray.map(it => "Unplug {it.name}")
    last = astray
      .filter(it => audit.live_strips(saved).has(it))
      .map(it => "Plug {it.name} into {source_of(saved, it)}")
    listed = tasks(saved)
    lifts = listed.filter(it => it.starts_with("Take out") or it.starts_with("Mount"))
    expect listed == first + lifts + last
  }
}
