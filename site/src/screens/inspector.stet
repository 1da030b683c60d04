// The chosen device: what can be done with it, and each of its cables.
import icons { Icon }
import ../drawing/colors
import ../handling
import ../rules/gear { Device, Face }
import ../rules/layout { Mounted, Spot }
import ../rules/paperwork { Entry }
import ../rules/wording
import ../store
import ./dialogs
import ./inputs { EditButton }

pub view Inspector(item: Mounted) {
  device = item.device

  <section class="inspector card stack" aria-label="Chosen device">
    <header>
      <h2>{device.name}</h2>
      <EditButton subject={device.name} on.press={dialogs.open(:device(device))}/>
      <button class="ghost icon small" aria-label="Close" on.click={handling.choose(none)}>
        <Icon name={icons.x}/>
      </button>
    </header>
    <p class="facts muted">
      "{wording.position(item)} · {store.system.show(:size, device.depth)} deep · "
      "{store.system.show(:weight, device.weight)} · {device.heat} W of heat"
    </p>
    <Controls item={item}/>
    <Plugs device={device}/>
    for entry in store.entries {
      if entry.touches(device.id) { <CableRow entry={entry} device={device}/> }
    }
  </section>
}

view Controls(item: Mounted) {
  id = item.device.id
  other: Face = if item.spot.face == :front { :rear } else { :front }

  <div class="row controls">
    <button on.click={store.change(:bolt(id, not item.is_bolted))}>
      <Icon name={icons.bolt}/>
      if item.is_bolted { "Unbolt" } else { "Bolt down" }
    </button>
    <button
      class="icon"
      aria-label="Move up"
      data-tip="Move up"
      disabled={item.is_bolted}
      on.click={store.change(:nudge(id, true))}
    >
      <Icon name={icons.arrow_up}/>
    </button>
    <button
      class="icon"
      aria-label="Move down"
      data-tip="Move down"
      disabled={item.is_bolted}
      on.click={store.change(:nudge(id, false))}
    >
      <Icon name={icons.arrow_down}/>
    </button>
    if item.device.mounting == :either {
      <button
        disabled={item.is_bolted}
        on.click={store.change(:move(id, Spot { ..item.spot, face: other }))}
      >
        "To {other.name}"
      </button>
    }
  </div>
}

view Plugs(device: Device) {
  feed = store.planned.power.feeds.get(device.id) else return

  for cord, strip in feed.strips() key cord {
    <label class="plug">
      "Cord {cord + 1}"
      <select value={strip.id} on.change={store.change(:replug(device.id, cord, value))}>
        for choice in store.planned.power.strips key choice.id {
          <option value="{choice.id}">
            "{store.saved.device(choice.id)?.name else ""} ({store.saved.circuit(choice.root_circuit)?.name else ""})"
          </option>
        }
      </select>
    </label>
  }
}

view CableRow(entry: Entry, device: Device) {
  far_end = if entry.need.from.item.device.id == device.id {
    entry.need.to
  } else {
    entry.need.from
  }

  <div
    class="cable-row"
    class.to-buy={entry.owned is none}
    style.border-color={colors.of_cable(entry, store.planned.power)}
  >
    <strong>"{entry.code} to {far_end.item.device.name}"</strong>
    <span>{wording.cable(entry, store.system)}</span>
    <small class="muted">{wording.path(entry, store.planned.layout.rack, store.system)}</small>
  </div>
}
