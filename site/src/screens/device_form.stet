import unicode
import ../rules/gear {
  Count, Device, Draw, Look, Mounting, Panel, Role, Source, Supply, Units, Watts,
}
import ../rules/presets { Preset }
import ../store
import ./inputs { FormDialog, MeasureField }

table Powering | label: Str {
  one_cord     | "One cord"
  two_cords    | "Redundant pair"
  supplies     | "Feeds others"
  passive      | "Needs none"
}

fn powering_of(role: Role) -> Powering {
  match role {
    :passive => :passive
    :supplies(_) => :supplies
    :draws(draw) => if draw.cords == 2 { :two_cords } else { :one_cord }
  }
}

// Spacing, and how an accent was typed, don't show on a label, so they mustn't tell names apart.
fn as_printed(name: Str) -> Text { unicode.nfc(unicode.trim(name)).words().list().join(" ") }

// For a device that `is_new`, `start` is only a suggestion, and it gets its id when it's saved.
pub view DeviceForm(start: Device, is_new: Bool, on.close) {
  var name: Text = if is_new { store.saved.unused_name(start.name) } else { start.name }
  var look = start.look
  var height: Units? = start.height
  var depth: Int? = start.depth
  var weight: Int? = start.weight
  var mounting = start.mounting
  var ports = start.ports
  var slides = start.slides
  var travel: Int? = start.travel
  var powering = powering_of(start.role)
  var watts: Watts? = start.watts()
  var heat: Watts? = if start.heat == start.watts() { none } else { start.heat }
  var source: Source? = if start.source() is some(it) and not is_new {
    it
  } else {
    store.saved.circuits.first().map(it => Source.circuit(it.id))
  }

  var outlets: Count? = start.supply()?.outlets else 8
  var rating: Watts? = start.supply()?.rating else 1800
  var has_battery = start.supply()?.has_battery else false
  var own_draw: Watts? = start.supply()?.own_draw
  var wants_battery = start.role is :draws(draw) and draw.wants_battery
  var problem: Text? = none

  // A UPS is offered no other. One that's chosen already stays, so that Save can say what's wrong.
  live ups_choices = store.saved.devices.filter(it => {
    it.is_ups() and (is_new or it.id != start.id) and (not @has_battery or @source == :ups(it.id))
  })

  // A new UPS with no heat would seem to draw nothing, whichever preset it started from.
  fn suggest_heat() {
    if is_new and @has_battery and @heat is none { @heat = Preset.ups.watts }
  }

  fn role() -> Role? {
    match @powering {
      :passive => :passive
      :one_cord => :draws(Draw { watts: try @watts, wants_battery: @wants_battery })
      :two_cords => :draws(Draw { watts: try @watts, cords: 2, wants_battery: @wants_battery })
      :supplies => :supplies(
        Supply(
          try @source,
          try @outlets,
          try @rating,
          has_battery: @has_battery,
          own_draw: @own_draw,
        )
      )
    }
  }

  fn entered() -> Device? {
    device = Device {
      id: if is_new { store.saved.unused_id() } else { start.id },
      name: as_printed(@name),
      look: @look,
      height: try @height,
      depth: try @depth,
      weight: try @weight,
      mounting: @mounting,
      slides: @slides,
      travel: @travel,
      ports: @ports,
      role: try role(),
    }

    Device { ..device, heat: @heat else device.watts() }
  }

  fn save() {
    @problem = if entered() is some(device) {
      store.attempt(:put_device(device))
    } else {
      "Fill in every field."
    }

    if @problem is none { on.close() }
  }

  <FormDialog
    title={if is_new { "New device" } else { "Change {start.name}" }}
    problem={@problem}
    is_outdated={not is_new and store.saved.device(start.id) != start}
    on.save={save()}
    on.close={on.close()}
  >
    <div class="fields">
      <label>"Name" <input required autofocus value={edit @name}/></label>
      <label>
        "Drawn as"
        <select value={edit @look}>
          for it in Look.all { <option value={it.name}>{it.label}</option> }
        </select>
      </label>
    </div>
    <div class="fields">
      <label>"Height (U)" <input inputmode="numeric" required value={edit @height}/></label>
      <MeasureField label="Depth" quantity={:size} value={edit @depth} most={gear.most_depth}/>
      <MeasureField
        label="Weight"
        quantity={:weight}
        value={edit @weight}
        least={0}
        most={gear.most_grams}
      />
    </div>
    <MountingFields mounting={edit @mounting} ports={edit @ports} slides={edit @slides}/>
    if @slides {
      <MeasureField
        label="Rail travel"
        quantity={:size}
        value={edit @travel}
        most={gear.most_depth}
        if_empty="Same as its depth"
      />
    }
    <div class="fields">
      <label>
        "Power supply"
        <select value={edit @powering}>
          for it in Powering.all { <option value={it.name}>{it.label}</option> }
        </select>
      </label>
      if @powering is :one_cord | :two_cords {
        <label>"Peak draw (W)" <input inputmode="numeric" required value={edit @watts}/></label>
      }
      <label>
        "Heat (W)"
        <input
          inputmode="numeric"
          placeholder={if @powering == :supplies { "0" } else { "Same as its draw" }}
          value={edit @heat}
        />
      </label>
    </div>
    if @powering == :supplies {
      <div class="fields">
        <SourceField source={edit @source} choices={@ups_choices}/>
        <label>"Outlets" <input inputmode="numeric" required value={edit @outlets}/></label>
        <label>"Rated for (W)" <input inputmode="numeric" required value={edit @rating}/></label>
      </div>
      <label>
        <input type="checkbox" checked={edit @has_battery} on.change={suggest_heat()}/>"It's a UPS"
      </label>
      if @has_battery {
        <label>
          "Own draw (W)"
          <input inputmode="numeric" placeholder="Same as its heat" value={edit @own_draw}/>
        </label>
      }
    } else if @powering != :passive {
      <label>
        <input type="checkbox" checked={edit @wants_battery}/>"Proposals should put it on a UPS"
      </label>
    }
  </FormDialog>
}

view MountingFields(edit mounting: Mounting, edit ports: Panel, edit slides: Bool) {
  <div class="fields">
    <label>
      "Mounting"
      <select value={edit @mounting}>
        for it in Mounting.all { <option value={it.name}>{it.label}</option> }
      </select>
    </label>
    <label>
      "Ports and outlets"
      <select value={edit @ports}>
        for it in Panel.all { <option value={it.name}>{it.label}</option> }
      </select>
    </label>
  </div>
  <label><input type="checkbox" checked={edit @slides}/>"It slides out on rails"</label>
}

// A circuit and a device may have the same id, so a UPS's option is marked.
fn option_for(source: Source) -> Text {
  match source {
    :circuit(id) => "{id}"
    :ups(id) => "ups {id}"
  }
}

fn source_for(option: Str) -> Source? {
  if option.strip_prefix("ups ") is some(id) {
    :ups(try id.to_int())
  } else {
    :circuit(try option.to_int())
  }
}

view SourceField(edit source: Source?, choices: List<Device>) {
  live chosen: Text = @source.map(it => option_for(it)) else ""

  <label>
    "Plugged into"
    <select required value={@chosen} on.change={@source = source_for(value)}>
      if store.saved.circuits.is_empty() { <option value="">"Add a circuit under Power"</option> }
      <optgroup label="Circuits">
        for it in store.saved.circuits {
          <option value={option_for(:circuit(it.id))}>{it.name}</option>
        }
      </optgroup>
      if not choices.is_empty() {
        <optgroup label="UPSes">
          for it in choices {
            <option value={option_for(:ups(it.id))}>{it.name}</option>
          }
        </optgroup>
      }
    </select>
  </label>
}
