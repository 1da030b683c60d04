// The rack as it's seen from the front or from the rear.
import ../handling
import ../rules/gear { Rack }
import ../rules/layout { Layout, Mounted }
import ../rules/paperwork { Entry }
import ../rules/plan { Plan }
import ../rules/wording
import ../store
import ./colors
import ./faceplate { Faceplate }
import ./geometry { Side, bay_width, margin, post_width, unit_height }
import ./paths { Line }

pub view Elevation(planned: Plan, entries: List<Entry>, side: Side) {
  live rack = planned.layout.rack

  // What's mounted on the near rails is drawn last, so that it hides what's behind it.
  live far_to_near = planned.layout.mounted.values()
    .filter(item => side == :rear or item.spot.face != :post)
    .sorted_by(item => (item.spot.face == side.face, item.device.id))

  <svg
    id="view-{side.name}"
    viewBox="0 0 {geometry.width} {geometry.height(@rack)}"
    class.draggable={handling.chosen?.is_bolted == false}
    role="group"
    aria-label="{side.title} view"
    on.pointermove={handling.drag_to(event, geometry.units_up(@rack, event.y / event.height))}
  >
    <Frame rack={@rack} left={side.bay_left}/>
    for item in @far_to_near key item.device.id {
      <Piece current={planned.layout} side={side} item={item}/>
    }
    for line in paths.lines(planned.layout, side, entries) key line.entry.code {
      <Cable line={line} color={colors.of_cable(line.entry, planned.power)}/>
    }
    if handling.drag is some(drag)
        and drag.is_refused
        and (side == :rear or drag.target.face != :post) {
      wished = geometry.outline_of(@rack, side, Mounted { ..drag.item, spot: drag.target })
      <rect class="refused" x={wished.x} y={wished.y} width={wished.width} height={wished.height}/>
    }
  </svg>
}

view Cable(line: Line, color: Literal) {
  <g
    class="cable"
    class.faded={handling.chosen is some(item) and not line.entry.touches(item.device.id)}
    class.to-buy={line.entry.owned is none}
    data-cable="cable-{line.entry.code}"
    style.color={color}
  >
    <path class="shadow" d={line.path}/>
    <path class="jacket" d={line.path}/>
    for at, plug in line.plugs key at {
      <rect class="plug" x={plug.x - 4.5} y={plug.y - 4.5} width="9" height="9" rx="2"/>
    }
  </g>
}

view Frame(rack: Rack, left: Int) {
  <g aria-hidden="true" on.pointerdown={handling.choose(none)}>
    <rect
      class="steel"
      x={left - post_width}
      y="4"
      width={bay_width + 2 * post_width}
      height={geometry.height(rack) - 8}
      rx="4"
    />
    <rect class="bay" x={left} y={margin} width={bay_width} height={rack.units * unit_height}/>
    for unit in 1..=rack.units {
      top = geometry.top_of_unit(rack, unit)
      <path class="rule" d="M{left - post_width} {top}h{bay_width + 2 * post_width}"/>
      for x in [left - post_width / 2, left + bay_width + post_width / 2] {
        <text class="unit" x={x} y={top + 15}>"{unit}"</text>
      }
    }
  </g>
}

view Piece(current: Layout, side: Side, item: Mounted) {
  live is_chosen = handling.chosen?.device.id == item.device.id

  fn grab(press: PointerEvent) {
    // A finger scrolls the page, until it has tapped a device to choose it.
    if press.button != 0 or (press.touch and not @is_chosen) { return }
    handling.grab(item, press, press.y / max(press.height, 1.0) * F64(item.device.height))
  }

  outline = geometry.outline_of(current.rack, side, item)

  <g
    class="piece"
    class.bolted={item.is_bolted}
    data-device={item.device.id}
    role="button"
    tabindex="0"
    aria-pressed={@is_chosen}
    aria-label="{item.device.name}, {wording.position(item)}{if item.is_bolted { ", bolted" } else { "" }}"
    style.translate="{outline.x}px {outline.y}px"
    on.pointerdown={grab(event)}
    on.pointermove={}
    on.pointerup={handling.release(event.id)}
    on.pointercancel={handling.cancel()}
    on.click={handling.choose(item.device.id)}
    on.keydown.enter={handling.choose(item.device.id)}
    on.keydown.space.prevent={handling.choose(item.device.id)}
    on.keydown.up.prevent={store.change(:nudge(item.device.id, true))}
    on.keydown.down.prevent={store.change(:nudge(item.device.id, false))}
  >
    <Faceplate
      item={item}
      outline={outline}
      is_back={geometry.shows_back(side, item)}
      name_level={geometry.eye_level(current, side, item)}
    />
    <rect class="ring" x="1" y="1" width={outline.width - 2} height={outline.height - 2} rx="2"/>
  </g>
}
