// The path that a cable takes, and how long it has to be.
//
// A cable leaves its port, runs across to a side of the rack, up or down and forward or back along
// that side, and across again to the other port.
import ./gear { Face, Panel, Rack }
import ./layout { Mounted }

// The opening between the rails of a 19-inch rack. It's enough for any two ports by the better
// side, and for any one port and the post.
const width = 450

// A rack unit is 44.45 mm high.
const half_unit_in_microns = 22_225

pub data End { item: Mounted, panel: Panel }

pub data Route {
  across: Int,
  along_strip: Int = 0,
  vertical: Int,
  lengthwise: Int,
  slide: Int,
  spare: Int,
}

pub fn Route.length(self) -> Int {
  @across + @along_strip + @vertical + @lengthwise + @slide + @spare
}

// How far the middle of a device is above the bottom of the rack, in halves of a unit.
pub fn middle(item: Mounted) -> Int { 2 * (item.spot.unit - 1) + item.device.height }

// How far behind the front rails a cable is plugged in.
pub fn End.setback(self, rack: Rack) -> Int {
  behind_faceplate = if @panel == :back { @item.device.depth } else { 0 }
  match @item.spot.face {
    :front => behind_faceplate
    :rear => rack.depth - behind_faceplate
    :post => rack.depth
  }
}

// The side of the rack that a socket faces. An upright strip's are reached from the rear.
pub fn End.facing(self) -> Face {
  match (@item.spot.face, @panel) {
    (:front, :faceplate) | (:rear, :back) => :front
    else => :rear
  }
}

fn End.travel(self) -> Int {
  if @item.device.slides { @item.device.travel else @item.device.depth } else { 0 }
}

// An upright strip's outlets run half its length from its middle.
fn End.along_strip(self) -> Int {
  if @item.spot.face == :post { millimeters(@item.device.height) } else { 0 }
}

fn millimeters(half_units: Int) -> Int { (half_units * half_unit_in_microns).ceil_div(1000) }

// Neighbors that stay put and have their ports side by side, as a switch and a patch panel do, are
// joined directly.
pub fn is_direct(from: End, to: End) -> Bool {
  from.panel == :faceplate
    and to.panel == :faceplate
    and from.item.spot.face == to.item.spot.face
    and from.item.spot.face != :post
    and not from.item.device.slides
    and not to.item.device.slides
    and layout.are_stacked(from.item, to.item)
}

pub fn between(rack: Rack, from: End, to: End) -> Route {
  stays_on_post = from.item.spot.face == :post and to.item.spot.face == :post
  Route {
    across: if stays_on_post or is_direct(from, to) { 0 } else { width },
    along_strip: from.along_strip() + to.along_strip(),
    vertical: millimeters((middle(from.item) - middle(to.item)).abs()),
    lengthwise: (from.setback(rack) - to.setback(rack)).abs(),
    slide: from.travel() + to.travel(),
    spare: rack.spare,
  }
}

spec fn can_slide(end: End, pulled: Int) -> Bool {
  pulled == 0
    or (end.item.device.slides
      and 0 <= pulled <= (end.item.device.travel else end.item.device.depth))
}

// Where a plug is once its device has been pulled out, worked out without `setback`.
spec fn plug_position(rack: Rack, end: End, pulled: Int) -> Int {
  match (end.item.spot.face, end.panel) {
    (:front, :faceplate) => -pulled
    (:front, :back) => end.item.device.depth - pulled
    (:rear, :faceplate) => rack.depth + pulled
    (:rear, :back) => rack.depth - end.item.device.depth + pulled
    (:post, _) => rack.depth
  }
}

// However far either device is slid out, the cable still covers its path with its spare left over.
pub proof fn sliding_pulls_no_plug(rack: Rack, from: End, to: End, from_out: Int, to_out: Int) {
  require can_slide(from, from_out) and can_slide(to, to_out)

  spec path = between(rack, from, to)
  spec apart = plug_position(rack, from, from_out) - plug_position(rack, to, to_out)
  claim path.length()
    >= path.across + path.along_strip + path.vertical + max(apart, -apart) + rack.spare
}

// The rest of the path, against the real sizes of a rack: 44.45 mm a unit, and 450 mm wide inside.
pub proof fn covers_the_rise_and_the_width(rack: Rack, from: End, to: End) {
  spec path = between(rack, from, to)
  spec rise = (from.item.spot.unit + from.item.top()) - (to.item.spot.unit + to.item.top())
  claim path.vertical * 200 >= max(rise, -rise) * 4445
  claim if (from.item.spot.face != :post or to.item.spot.face != :post)
      and not is_direct(from, to) {
    path.across == 450
  }
}

// Two devices that stay put on the same rails, one right on the other, with both plugs on that
// face.
spec fn are_side_by_side(from: End, to: End) -> Bool {
  (a, b) = (from.item, to.item)
  (a.spot.face, b.spot.face) is (:front, :front) | (:rear, :rear)
    and (from.panel, to.panel, a.device.slides, b.device.slides)
      is (:faceplate, :faceplate, false, false)
    and (a.spot.unit + a.device.height == b.spot.unit
      or b.spot.unit + b.device.height == a.spot.unit)
}

// From the middle of a panel to the side of the rack, or of an upright strip to its farthest
// outlet.
spec fn microns_to_side(end: End) -> Int {
  if end.item.spot.face == :post { end.item.device.height * 44_450 / 2 } else { 225_000 }
}

// Unlike the claims above, this doesn't take `is_direct` on trust, or leave out upright strips.
pub proof fn only_neighbors_skip_the_sides(rack: Rack, from: End, to: End) {
  spec path = between(rack, from, to)
  claim are_side_by_side(from, to)
    or (path.across + path.along_strip) * 1000 >= microns_to_side(from) + microns_to_side(to)
}

// Where a socket really is: `aside` millimeters from the post's side of the rack, `up` microns
// above the floor, and `pulled` millimeters out on its rails.
pub spec data Socket { end: End, aside: Int, up: Int, pulled: Int }

// A port may be anywhere across its panel, and an outlet anywhere along an upright strip.
spec fn is_possible(socket: Socket) -> Bool {
  item = socket.end.item
  (bottom, top) =
    ((item.spot.unit - 1) * 44_450, (item.spot.unit - 1 + item.device.height) * 44_450)
  can_slide(socket.end, socket.pulled)
    and if item.spot.face == :post {
      socket.aside == 0 and bottom <= socket.up <= top
    } else {
      0 <= socket.aside <= 450 and 2 * socket.up == bottom + top
    }
}

// Wherever its sockets are, a cable that's run down the better side has all its spare left over.
pub proof fn reaches_every_socket(rack: Rack, a: Socket, b: Socket) {
  require is_possible(a) and is_possible(b) and not are_side_by_side(a.end, b.end)

  spec sideways = min(a.aside + b.aside, (450 - a.aside) + (450 - b.aside))
  spec apart = plug_position(rack, a.end, a.pulled) - plug_position(rack, b.end, b.pulled)
  claim between(rack, a.end, b.end).length() * 1000
    >= (sideways + max(apart, -apart) + rack.spare) * 1000 + max(a.up - b.up, b.up - a.up)
}
