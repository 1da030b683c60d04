// The rack as it's seen from the front or from the rear.
import ../rules/gear { Rack }
import ../rules/layout { Mounted }
import ../rules/paperwork { Entry }
import ../rules/plan { Plan }
import ../rules/wording
import ./colors
import ./faceplate { Faceplate }
import ./geometry { Side, bay_width, margin, post_width, unit_height }
import ./paths { Line }

pub view Elevation(planned: Plan, entries: List<Entry>, side: Side) {
  live rack = planned.layout.rack

  // What's mounted on the near rails is drawn last, so that it hides what's behind it.
  live far_to_near = planned.layout.mounted.values()
    .filter(item => side == :rear or item.spot.face != :post)
    .sorted_by(item => (item.spot.face == side.face, item.device.id))

  <svg
    id="view-{side.name}"
    viewBox="0 0 {geometry.width} {geometry.height(@rack)}"
    role="group"
    aria-label="{side.title} view"
  >
    <Frame rack={@rack} left={side.bay_left}/>
    for item in @far_to_near key item.device.id {
      <Piece rack={@rack} side={side} item={item}/>
    }
    for line in paths.lines(@rack, side, entries) key line.entry.code {
      <Cable line={line} color={colors.of_cable(line.entry, planned.power.circuits)}/>
    }
  </svg>
}

view Cable(line: Line, color: Literal) {
  <g
    class="cable"
    class.to-buy={line.entry.owned is none}
    data-cable="cable-{line.entry.code}"
    style.color={color}
  >
    <path class="shadow" d={line.path}/>
    <path class="jacket" d={line.path}/>
    for at, plug in line.plugs key at {
      <rect class="plug" x={plug.x - 4.5} y={plug.y - 4.5} width="9" height="9" rx="2"/>
    }
  </g>
}

view Frame(rack: Rack, left: Int) {
  <g aria-hidden="true">
    <rect
      class="steel"
      x={left - post_width}
      y="4"
      width={bay_width + 2 * post_width}
      height={geometry.height(rack) - 8}
      rx="4"
    />
    <rect class="bay" x={left} y={margin} width={bay_width} height={rack.units * unit_height}/>
    for unit in 1..=rack.units {
      top = geometry.top_of_unit(rack, unit)
      <path class="rule" d="M{left - post_width} {top}h{bay_width + 2 * post_width}"/>
      for x in [left - post_width / 2, left + bay_width + post_width / 2] {
        <text class="unit" x={x} y={top + 15}>"{unit}"</text>
      }
    }
  </g>
}

view Piece(rack: Rack, side: Side, item: Mounted) {
  outline = geometry.outline_of(rack, side, item)

  <g
    class="piece"
    class.bolted={item.is_bolted}
    data-device={item.device.id}
    role="img"
    aria-label="{item.device.name}, {wording.position(item)}{if item.is_bolted { ", bolted" } else { "" }}"
    style.translate="{outline.x}px {outline.y}px"
  >
    <Faceplate
      item={item}
      outline={outline}
      is_back={item.spot.face != side.face and item.spot.face != :post}
    />
  </g>
}
