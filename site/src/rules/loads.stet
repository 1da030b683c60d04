// The rule on loads, in terms of what a person entered for each device. On purpose, it counts cords
// and watts without any of the functions that the code counts them with.
part of plan

spec fn entered_watts(current: Layout, device: Id) -> Int {
  if current.mounted.get(device)?.device.role is some(:draws(draw)) { draw.watts } else { 0 }
}

spec fn entered_supply(current: Layout, strip: Id) -> gear.Supply? {
  if current.mounted.get(strip)?.device.role is some(:supplies(supply)) { supply } else { none }
}

spec fn entered_ups(current: Layout, strip: Id) -> Id? { entered_supply(current, strip)?.ups }

// The circuit that a strip is on, whether directly or through its UPS.
spec fn entered_circuit(current: Layout, strip: Id) -> Id? {
  entered_supply(current, entered_ups(current, strip) else strip)?.circuit
}

spec fn entered_own_draw(current: Layout, strip: Id, circuit: Id) -> Int {
  device = current.mounted.get(strip)?.device else return 0
  :supplies(supply) = device.role else return 0
  if supply.has_battery and supply.circuit == circuit {
    supply.own_draw else device.heat
  } else {
    0
  }
}

// Whether the power for a cord in `outlet` flows through `strip`.
spec fn flows_through(current: Layout, outlet: Id, strip: Id) -> Bool {
  outlet == strip or entered_ups(current, outlet) == strip
}

spec fn draw_on_strip(current: Layout, device: Id, feed: Feed, strip: Id) -> Int {
  is_on = flows_through(current, feed.first.id, strip)
    or (feed.second is some(second) and flows_through(current, second.id, strip))
  if is_on { entered_watts(current, device) } else { 0 }
}

spec fn draw_on_circuit(current: Layout, device: Id, feed: Feed, circuit: Id) -> Int {
  is_on = entered_circuit(current, feed.first.id) == circuit
    or (feed.second is some(second) and entered_circuit(current, second.id) == circuit)
  if is_on { entered_watts(current, device) } else { 0 }
}

spec fn is_plugged_in(planned: Plan, strip: Id) -> Bool {
  any it in planned.power.strips { it.id == strip }
}

spec fn is_on_the_wall(planned: Plan, strip: Id) -> Bool {
  supply = entered_supply(planned.layout, strip) else return false
  supply.ups is none and any circuit in planned.power.circuits { supply.circuit == circuit.id }
}

// Each cord is in a strip that's plugged in. Each of those is mounted, and is either on a circuit,
// or else isn't a UPS and is on one that's mounted, plugged in and on a circuit.
pub proof fn all_power_comes_from_a_circuit(planned: Plan) {
  claim every _, feed in planned.power.feeds {
    is_plugged_in(planned, feed.first.id)
      and is_plugged_in(planned, (feed.second else feed.first).id)
  }

  claim every strip in planned.power.strips {
    if entered_ups(planned.layout, strip.id) is some(ups) {
      entered_supply(planned.layout, strip.id)?.has_battery == false
        and entered_supply(planned.layout, ups)?.has_battery == true
        and is_plugged_in(planned, ups)
        and is_on_the_wall(planned, ups)
    } else {
      is_on_the_wall(planned, strip.id)
    }
  }
}

pub proof fn every_cord_has_an_outlet(planned: Plan, strip: Id, supply: gear.Supply) {
  require planned.layout.mounted.get(strip)?.device.role == gear.Role.supplies(supply)

  spec feeds = planned.power.feeds.values()
  spec chained = planned.power.strips.count(it => entered_ups(planned.layout, it.id) == strip)
  claim chained
      + feeds.count(it => it.first.id == strip)
      + feeds.count(it => it.second?.id == strip)
    <= supply.outlets

  prove every it in planned.power.strips { entered_ups(planned.layout, it.id) == it.supply.ups }
  prove chained == planned.power.strips.count(it => it.supply.ups == strip)
  if planned.power.strips.first_where(it => it.id == strip) is some(listed) {
    prove listed.supply == supply
  } else {
    prove every it in planned.power.strips { it.supply.ups != strip }
    prove every it in feeds { it.first.id != strip and it.second?.id != strip }
  }
}

// This holds even if every device whose cords reach the strip or UPS draws all its power there.
pub proof fn no_strip_is_overloaded(planned: Plan, strip: Id, supply: gear.Supply) {
  require planned.layout.mounted.get(strip)?.device.role == gear.Role.supplies(supply)

  spec fed = planned.power.feeds.entry_list()
  spec load = fed.sum(it => draw_on_strip(planned.layout, it.key, it.value, strip))
  claim load <= supply.rating

  prove every it in fed { entered_watts(planned.layout, it.key) == it.value.watts }
  prove every it in planned.power.strips { entered_ups(planned.layout, it.id) == it.supply.ups }
  prove load == power.strip_load(planned.power.feeds, strip)
  if planned.power.strips.first_where(it => it.id == strip) is some(listed) {
    prove listed.supply == supply
  }
}

pub proof fn no_circuit_is_overloaded(planned: Plan, circuit: gear.Circuit) {
  require planned.power.circuits.has(circuit)

  spec fed = planned.power.feeds.entry_list()
  spec load = fed.sum(it => draw_on_circuit(planned.layout, it.key, it.value, circuit.id))
  spec own = planned.power.strips.sum(it => entered_own_draw(planned.layout, it.id, circuit.id))
  claim own + load <= circuit.limit

  prove every it in fed { entered_watts(planned.layout, it.key) == it.value.watts }
  prove every it in fed {
    entered_circuit(planned.layout, it.value.first.id) == it.value.first.root_circuit
  }

  prove every it in fed {
    if it.value.second is some(strip) {
      entered_circuit(planned.layout, strip.id) == strip.root_circuit
    }
  }

  prove every it in planned.power.strips {
    entered_own_draw(planned.layout, it.id, circuit.id)
      == if it.root_circuit == circuit.id { it.own_draw } else { 0 }
  }

  prove own == planned.power.strips.sum(it => it.own_draw_on(circuit.id))
  prove load == planned.power.feeds.values().sum(it => it.watts_on_circuit(circuit.id))
}
