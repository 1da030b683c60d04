// Where things go in the drawings, in the drawings' own pixels.
import ../rules/gear { Face, Rack }
import ../rules/layout { Layout, Mounted }

pub const unit_height = 36
pub const margin = 16
pub const bay_width = 300
pub const post_width = 20
pub const upright_width = 26
pub const width = 464

// The side that the rack is seen from. Each is the other's mirror image.
pub table Side | title: Str | face: Face | bay_left: Int {
  front        | "Front"    | :front     | 92
  rear         | "Rear"     | :rear      | 72
}

pub fn height(rack: Rack) -> Int { rack.units * unit_height + 2 * margin }

pub fn top_of_unit(rack: Rack, unit: Int) -> Int { margin + (rack.units - unit) * unit_height }

// How many units above the bottom of the rack a point is, given how far down the drawing it is.
pub fn units_up(rack: Rack, share_down: F64) -> F64 {
  F64(rack.units) - (share_down * F64(height(rack)) - F64(margin)) / F64(unit_height)
}

pub data Outline { x: Int, y: Int, width: Int, height: Int }

pub fn outline_of(rack: Rack, side: Side, item: Mounted) -> Outline {
  is_upright = item.spot.face == :post
  Outline {
    x: if is_upright { width - upright_width - 2 } else { side.bay_left },
    y: top_of_unit(rack, item.top()),
    width: if is_upright { upright_width } else { bay_width },
    height: item.device.height * unit_height,
  }
}

// How far below a device's top its name and its plugs go. That's its middle, unless a device on the
// near rails covers part of it, and then it's the highest unit that's still in view.
pub fn eye_level(current: Layout, side: Side, item: Mounted) -> Int {
  near = current.mounted.values().filter(other => other.spot.face == side.face)
  is_covered = List.filled_by(
    item.device.height,
    down => near.any(other => other.spot.unit <= item.top() - down <= other.top()),
  )
  if shows_back(side, item) and is_covered.has(true) and is_covered.find(false) is some(down) {
    return down * unit_height + unit_height / 2
  }

  item.device.height * unit_height / 2
}

pub fn shows_back(side: Side, item: Mounted) -> Bool {
  item.spot.face != side.face and item.spot.face != :post
}

// Cuts a name down to the number of characters that there's room for.
pub fn shortened(name: Str, room: Int) -> Text {
  if name.char_count() <= room { return name }

  var kept = ""
  for letter in name.chars {
    if kept.char_count() >= room - 1 { break }
    kept.push_char(letter)
  }

  "{kept}…"
}

expect shortened("Büroserver", 10) == "Büroserver"
expect shortened("Büroserver", 5) == "Büro…"
