// What a device looks like. Each of these views draws from its own top left corner.
import ../rules/layout { Mounted }
import ../rules/score
import ./geometry { Outline, unit_height }

const letter_width = 8

// The textures that the style sheet fills panels with. Draw this once on the page.
pub view Textures() {
  <svg class="textures" aria-hidden="true">
    <defs>
      <pattern id="vents" width="5" height="5" patternUnits="userSpaceOnUse">
        <circle cx="2.5" cy="2.5" r="1.4" fill="#0b0d10"/>
      </pattern>
      <pattern id="bays" x="10" width="70" height={unit_height} patternUnits="userSpaceOnUse">
        <rect x="1" y="4" width="68" height="28" rx="2" fill="#171b21" stroke="#515a66"/>
        <path d="M7 12h38M7 18h38M7 24h38" stroke="#363d47"/>
        <rect x="51" y="9" width="7" height="18" rx="1" fill="#8c3b3b"/>
        <circle cx="63.5" cy="10" r="1.4" fill="#60a5fa"/>
      </pattern>
      <pattern id="jacks" x="10" width="14" height={unit_height} patternUnits="userSpaceOnUse">
        <path d="M2 13h10v8h-3v2h-4v-2h-3z" fill="#090b0e" stroke="#6b7480" stroke-width="0.6"/>
      </pattern>
      <pattern id="outlets" width="26" height={unit_height} patternUnits="userSpaceOnUse">
        <rect x="4" y="10" width="18" height="16" rx="4" fill="#4a505a"/>
        <path d="M10 14v5M16 14v5M13 21v2.5" stroke="#0b0d10" stroke-width="1.8"/>
      </pattern>
      <pattern id="louvers" width="6" height="6" patternUnits="userSpaceOnUse">
        <rect width="2.5" height="6" fill="#0b0d10"/>
      </pattern>
    </defs>
  </svg>
}

pub view Faceplate(item: Mounted, outline: Outline, is_back: Bool, name_level: Int) {
  inset = if item.spot.face == :post { 0 } else { 10 }

  <g class="look-{item.device.look.name}" class.back={is_back}>
    <rect
      class="chassis"
      x="0.5"
      y="0.5"
      width={outline.width - 1}
      height={outline.height - 1}
      rx="2"
    />
    if item.device.look == :shelf and item.spot.face != :post {
      <Shelf outline={outline}/>
    } else {
      <rect
        class="texture"
        x={inset}
        y="4"
        width={outline.width - 2 * inset}
        height={outline.height - 8}
      />
    }
    if item.device.heat >= score.hot {
      <rect class="heat" x="1" y="1" width={outline.width - 2} height="2.5"/>
    }
    <Tape
      name={item.device.name}
      outline={outline}
      level={name_level}
      is_upright={item.spot.face == :post}
    />
    if item.is_bolted { <Bolts outline={outline}/> }
  </g>
}

view Shelf(outline: Outline) {
  tall = min(outline.height - 9, unit_height + 14)

  <rect
    x="24"
    y={outline.height - 4 - tall}
    width={outline.width - 48}
    height={tall}
    rx="6"
    fill="#9aa3ad"
  />
  for light in 0..4 {
    <circle cx={38 + light * 8} cy={outline.height - 11} r="1.6" fill="#15803d"/>
  }
  <rect y={outline.height - 4} width={outline.width} height="4" fill="#59616c"/>
}

// The device's name, as if from a label maker.
view Tape(name: Str, outline: Outline, level: Int, is_upright: Bool) {
  shown = geometry.shortened(name, if is_upright { outline.height / letter_width - 2 } else { 17 })
  length = shown.char_count() * letter_width + 12

  <g transform="translate({outline.width / 2} {level}) rotate({if is_upright { -90 } else { 0 }})">
    <rect class="tape" x={-length / 2} y="-9.5" width={length} height="19" rx="1.5"/>
    <text class="name" y="4.5">{shown}</text>
  </g>
}

view Bolts(outline: Outline) {
  for x in [6, outline.width - 6] {
    for y in [7, outline.height - 7] {
      <circle class="bolt" cx={x} cy={y} r="4.2"/>
      <path class="slot" d="M{x - 2} {y}h4M{x} {y - 2}v4"/>
    }
  }
}
