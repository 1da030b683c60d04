import icons { Icon }
import ../rules/gear { Circuit, Device }
import ../rules/power
import ../rules/presets { Preset }
import ../rules/wording
import ../store
import ./devices_screen { AddMenu, DeviceButtons }
import ./dialogs
import ./inputs { EditButton, RemoveButton }
import ./summary { CircuitMeter }

pub view PowerScreen() {
  <section class="sheet">
    <header>
      <hgroup>
        <h2>"Power"</h2>
        <p>
          "A device with two cords counts in full on both of its circuits, since either may have to carry it alone."
        </p>
      </hgroup>
      <button on.click={dialogs.open(:circuit(none))}>
        <Icon name={icons.zap}/>"Add a circuit"
      </button>
      <AddMenu title="Add a strip" choices={[Preset.pdu, Preset.upright, Preset.ups]}/>
    </header>
    for device in store.saved.devices {
      if wording.power_warning(store.planned, device) is some(warning) {
        <p class="alert warning">{warning}</p>
      }
    }
    if store.saved.circuits.is_empty() { <p class="empty">"There are no circuits yet."</p> }
    <div class="circuits">
      for circuit in store.saved.circuits { <CircuitCard circuit={circuit}/> }
    </div>
  </section>
}

view CircuitCard(circuit: Circuit) {
  live strips = store.saved.devices.filter(device => device.source() == :circuit(circuit.id))

  <section class="card stack">
    <div class="line">
      <div><CircuitMeter circuit={circuit}/></div>
      <EditButton subject={circuit.name} on.press={dialogs.open(:circuit(circuit))}/>
      <RemoveButton subject={circuit.name} on.press={store.change(:remove_circuit(circuit.id))}/>
    </div>
    if @strips.is_empty() {
      <p class="muted">"No strip is plugged into this circuit."</p>
    }
    for strip in @strips {
      <StripLine strip={strip}/>
      for chained in store.saved.devices {
        if chained.source() == :ups(strip.id) { <StripLine strip={chained}/> }
      }
    }
  </section>
}

view StripLine(strip: Device) {
  supply = strip.supply() else return
  feeds = store.planned.power.feeds
  cords = store.entries.filter(entry => entry.need.kind == :power and entry.touches(strip.id))

  <div class="line strip" class.chained={supply.source() is :ups(_)}>
    <div>
      <strong>{strip.name}</strong>
      if supply.source() is :ups(id) and store.saved.device(id) is some(ups) {
        <span class="muted">" on {ups.name}"</span>
      }
      <p class="usage muted">
        if store.planned.power.strip(strip.id) is not none {
          "{store.planned.power.outlets_used(strip.id)} of {supply.outlets.with_noun("outlet", "outlets")} · "
          "{power.strip_load(feeds, strip.id).with_commas()} of {supply.rating.with_commas()} W"
        } else if store.planned.layout.mounted.has(strip.id) {
          "It's unplugged, so it feeds nothing."
        } else {
          "It isn't in the rack, so it feeds nothing."
        }
      </p>
      if supply.has_battery {
        <p class="own-draw muted">"Own draw: {strip.own_draw().with_commas()} W"</p>
      }
      for cord in cords {
        <span class="badge">
          "{cord.need.from.item.device.name}, {cord.need.from.item.device.watts()} W"
        </span>
      }
    </div>
    <DeviceButtons device={strip}/>
  </div>
}
