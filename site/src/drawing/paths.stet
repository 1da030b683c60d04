// The lines that stand for cables in the front and rear views. Data goes up one side of the rack,
// and power up the other.
import ../rules/layout { Layout }
import ../rules/paperwork { Entry }
import ../rules/route { End }
import ./geometry { Side, bay_width, post_width }

// How much of a panel its plugs spread over, and how wide a side's bundle of cables can get.
const plug_room = 64.0
const lane_room = 34.0

pub data Point { x: F64, y: F64 }

// `plugs` has the ends that can be seen from this side.
pub data Line { entry: Entry, path: Text, plugs: List<Point> }

// A cable is drawn in each view that shows one of its ends. An end that faces the other way
// disappears behind the post, at the height of its device.
pub fn lines(current: Layout, side: Side, entries: [Entry]) -> List<Line> {
  shown = entries.filter(entry => faces(entry.need.from, side) or faces(entry.need.to, side))
  var drawn = List<Line>()
  for is_power in [true, false] {
    bundle = shown.filter(entry => (entry.need.kind == :power) == is_power)
    channel = Channel {
      current,
      side,
      bundle,
      outward: if is_power == (side == :rear) { 1.0 } else { -1.0 },
    }

    for at in 0..bundle.size { drawn.push(channel.line(at)) }
  }

  drawn
}

fn faces(end: End, side: Side) -> Bool { end.facing() == side.face }

// The cables that run along one side of the rack. `outward` is 1 on the right and -1 on the left.
type Channel { current: read Layout, side: Side, bundle: List<Entry>, outward: F64 }

fn Channel.x(self, beyond_bay: F64) -> F64 {
  F64(@side.bay_left + bay_width / 2) + @outward * (F64(bay_width / 2) + beyond_bay)
}

fn Channel.line(self, at: Size) -> Line {
  entry = @bundle[at]
  (from, to) = (@lead(at, entry.need.from), @lead(at, entry.need.to))
  plugs = [from, to].filter(lead => lead.size > 1).map(lead => lead[0])
  if route.is_direct(entry.need.from, entry.need.to) {
    return Line { entry, path: rounded(plugs), plugs }
  }

  lane = @x(F64(post_width + 7) + F64(at) * min(5.0, lane_room / F64(@bundle.size)))
  along = [from, to].map(lead => Point { x: lane, y: lead[lead.size - 1].y })
  Line { entry, path: rounded(from + along + to.reversed()), plugs }
}

// The start of a cable: its plug and the bend below that, or just where it goes behind the post.
fn Channel.lead(self, at: Size, end: End) -> List<Point> {
  id = end.item.device.id
  slot = F64(@bundle[..at].count(entry => entry.touches(id)))
  slots = F64(@bundle.count(entry => entry.touches(id)))
  outline = geometry.outline_of(@current.rack, @side, end.item)
  middle = F64(outline.y + geometry.eye_level(@current, @side, end.item))
  spread = slot - (slots - 1.0) / 2.0
  if not faces(end, @side) {
    return [Point { x: @x(F64(post_width)), y: middle + spread * min(4.0, 20.0 / slots) }]
  }

  if end.item.spot.face == :post {
    plug = Point { x: F64(outline.x), y: middle + spread * min(18.0, F64(outline.height) / slots) }
    return [plug, Point { ..plug, x: plug.x - 2.0 }]
  }

  x = @x(-18.0 - slot * min(14.0, plug_room / slots))
  [Point { x, y: middle }, Point { x, y: middle + 9.0 + slot * min(2.5, 9.0 / slots) }]
}

// An SVG path through the points, with its corners rounded off.
fn rounded(points: [Point]) -> Text {
  var path = "M{points[0].text()}"
  for at in 1..points.size - 1 {
    corner = points[at]
    path += "L{corner.toward(points[at - 1]).text()}Q{corner.text()} {corner.toward(points[at + 1]).text()}"
  }

  "{path}L{points[points.size - 1].text()}"
}

fn Point.toward(self, other: Point) -> Point {
  distance = (other.x - @x).abs() + (other.y - @y).abs()
  share = min(0.5, 7.0 / max(distance, 1.0))
  Point { x: @x + (other.x - @x) * share, y: @y + (other.y - @y) * share }
}

fn Point.text(self) -> Text { "{@x.to_fixed(1)} {@y.to_fixed(1)}" }
