// The rack cut through from the side, which shows depths and where the weight is centered.
import ../handling
import ../rules/gear { Rack }
import ../rules/layout { Layout, Mounted }
import ../rules/score
import ./geometry { margin, unit_height }

const width = 150
const front_rail = 12
const span = 126

pub view Section(current: Layout) {
  height = geometry.height(current.rack)

  <svg
    id="view-side"
    viewBox="0 0 {width} {height}"
    role="img"
    aria-label="The depth of each device, with the front of the rack on the left"
  >
    <rect
      x={front_rail - 5}
      y="4"
      width={span + 10}
      height={height - 8}
      rx="4"
      fill="#30353d"
      stroke="#4a515c"
    />
    <rect x={front_rail} y={margin} width={span} height={height - 2 * margin} fill="#0c0e11"/>
    for item in current.mounted.values().sorted_by(it => it.device.id) key item.device.id {
      if item.spot.face != :post { <Body rack={current.rack} item={item}/> }
    }
    if score.center_of_weight(current) is some(units) {
      <g class="balance" style.translate="0px {F64(height - margin) - units * F64(unit_height)}px">
        <path d="M0 0h{width}" stroke-dasharray="3 3"/>
        <path d="M0 -5l8 5l-8 5zM{width} -5l-8 5l8 5z"/>
      </g>
    }
  </svg>
}

view Body(rack: Rack, item: Mounted) {
  length = max(2, item.device.depth * span / rack.depth)
  x = if item.spot.face == :front { front_rail } else { front_rail + span - length }

  <rect
    class="body"
    class.hot={item.device.heat >= score.hot}
    class.chosen={handling.chosen?.device.id == item.device.id}
    data-device={item.device.id}
    style.translate="{x}px {geometry.top_of_unit(rack, item.top()) + 1}px"
    width={length}
    height={item.device.height * unit_height - 2}
    rx="2"
  />
}
