import json
import ./audit
import ./changes { Change }
import ./outcomes { proposed }
import ./plan { Plan }
import ./score

test "a proposal for the sample lowers its weight, and leaves just one cable to buy" {
  saved = proposed(basement(), seed: each(1, 2, 3), steps: 4000)
  (before, after) = (Plan.of(basement()), Plan.of(saved))
  expect audit.faults(saved) == []
  expect before.layout.mounted.size == 11 and before.wiring.missing() > 3

  // Three servers on rails each need over 1.5 m to reach the switch, and two cables are that long.
  expect after.wiring.missing() == 1
  expect (score.center_of_weight(after.layout) else 99.0) < 7.0
}

type Pick = Int where 0 <= it <= 10
type Small = Int where 1 <= it <= 20

// Changes that are likely to name the sample's own gear, and to crowd or overload it.
type Step =
  | move(Pick, Small, gear.Face)
  | nudge(Pick, Bool)
  | bolt(Pick)
  | resize(Pick, Small, Small)
  | travel(Pick, Small)
  | draw(Pick, Small, Cords)
  | replug(Pick, Cords, Pick)
  | weaken_strip(Pick, Small, Small)
  | limit(Cords, Small)
  | rack(Small, Small)
  | lose_cable(Pick)
  | propose(u8)

fn change_for(saved: Project, step: Step) -> Change {
  match step {
    :move(id, unit, face) => :move(id, Spot { unit, face })
    :nudge(id, is_up) => :nudge(id, is_up)
    :bolt(id) => :bolt(id, true)
    :resize(id, height, depth) =>
      :put_device(Device { ..saved.devices[id], height: 1 + height % 5, depth: depth * 45 })
    :travel(id, tenths) =>
      :put_device(Device { ..saved.devices[id], slides: true, travel: tenths * 100 })
    :draw(id, watts, cords) =>
      :put_device(Device { ..saved.devices[id], role: draws(watts * 50, cords: cords) })
    :replug(id, cord, strip) => :replug(id, cord - 1, strip)
    :weaken_strip(pick, outlets, watts) => {
      id = Int([Gear.ups, :pdu, :post][pick % 3])
      supply = Supply { circuit: 1 + pick % 2, outlets, rating: watts * 40 }
      :put_device(Device { ..saved.devices[id], role: :supplies(supply) })
    }
    :limit(id, watts) => :put_circuit(Circuit { id, name: "Changed", limit: watts * 70 })
    :rack(units, depth) => :set_rack(Rack { units: 18 + units, depth: 450 + depth * 30 })
    :lose_cable(id) => :remove_cable(id)
    :propose(seed) => :arrange(proposed(saved, seed: seed, steps: 10).placements)
  }
}

test "whatever is done to the sample, the rules hold and what's bolted stays" (steps: List<Step>) {
  set_time_limit(120s)
  var saved = basement()
  for step in steps.first_items(8) {
    after = changes.apply(saved, change_for(saved, step)) catch _ { continue }
    expect audit.faults(after) == []
    expect saved.placements.all(
      (id, it) => not it.is_bolted or after.placements.get(id)?.spot == it.spot
    )
    expect Plan.of(after).placements() == after.placements
    expect project.from_json(json.encode(after)) == after
    saved = after
  }
}
