import fields
import icons { Icon }
import extra/data_table { column }
import widgets/menus
import ../rules/gear { Device, Id }
import ../rules/presets { Preset }
import ../rules/wording
import ../store
import ./dialogs
import ./inputs { EditButton, RemoveButton }

data Row {
  id: Id,
  name: Text,
  place: Int?,
  height: Int,
  depth: Int,
  weight: Int,
  draw: Int,
  heat: Int,
}

Row is fields.Fields

// A UPS draws power for itself, though it has no cord in the plan.
fn draw_of(device: Device) -> Int { device.watts() + device.own_draw() }

fn row_for(device: Device) -> Row {
  Row {
    id: device.id,
    name: device.name,
    place: store.planned.layout.mounted.get(device.id).map(item => item.top()),
    height: device.height,
    depth: device.depth,
    weight: device.weight,
    draw: draw_of(device),
    heat: device.heat,
  }
}

pub view DevicesScreen() {
  live rack = store.saved.rack
  live rows = store.saved.devices.map(device => row_for(device))
  live columns = [
    column("name", "Device", cell_class: "wrap"),
    column("place", "Place"),
    column("height", "Height"),
    column("depth", "Depth"),
    column("weight", "Weight"),
    column("draw", "Draw"),
    column("heat", "Heat"),
    data_table.actions_column("Actions", width: 96),
  ]
  live table = data_table.table(@rows, row => "{row.id}", @columns, is_paged: false)

  <section class="sheet">
    <header>
      <hgroup>
        <h2>"Devices"</h2>
        <p>
          "Everything that goes in your {@rack.units}U rack, which is {store.system.show(:size, @rack.depth)} deep."
        </p>
      </hgroup>
      <button on.click={dialogs.open(:rack(@rack))}>
        <Icon name={icons.ruler}/>"Change the rack"
      </button>
      <AddMenu title="Add a device" choices={Preset.all}/>
    </header>
    <data_table.Table table={@table} label="Your devices" empty="There are no devices yet.">
      view cell(row, field) {
        if store.saved.device(row.id) is some(device) { <Cell device={device} field={field}/> }
      }
    </data_table.Table>
  </section>
}

view Cell(device: Device, field: Str) {
  match field {
    "name" => {
      <strong>{device.name}</strong>
      if store.saved.is_bolted(device.id) { " " <span class="badge warning">"bolted"</span> }
      if device.slides { " " <span class="badge">"slides"</span> }
    }
    "place" => <Place device={device}/>
    "height" => "{device.height}U"
    "depth" => "{store.system.show(:size, device.depth)}"
    "weight" => "{store.system.show(:weight, device.weight)}"
    "draw" => "{draw_of(device)} W"
    "heat" => "{device.heat} W"
    else => <DeviceButtons device={device}/>
  }
}

// A device that isn't in the rack can't be chosen in the drawing, so it's unbolted here.
view Place(device: Device) {
  if store.planned.layout.mounted.get(device.id) is some(item) {
    "{wording.position(item)}"
  } else if store.saved.is_bolted(device.id) {
    <button
      class="small"
      aria-label="Unbolt {device.name}"
      on.click={store.change(:bolt(device.id, false))}
    >
      "Unbolt"
    </button>
  } else {
    "No room"
  }
}

pub view DeviceButtons(device: Device) {
  <span class="button-pair">
    <EditButton subject={device.name} on.press={dialogs.open(:device(device))}/>
    <RemoveButton subject={device.name} on.press={store.change(:remove_device(device.id))}/>
  </span>
}

pub view AddMenu(title: Str, choices: [Preset]) {
  <menus.Menu class="primary">
    view label() { <Icon name={icons.plus}/> {title} }
    for preset in choices {
      <menus.MenuItem on.click={dialogs.open(:new_device(preset.device()))}>
        "{preset.title}…"
      </menus.MenuItem>
    }
  </menus.Menu>
}
