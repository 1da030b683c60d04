// The path that a cable takes, and how long it has to be.
//
// A cable leaves its port, runs across to a side of the rack, up or down and forward or back along
// that side, and across again to the other port.
import ./gear { Face, Panel, Rack }
import ./layout { Mounted }

// The opening between the rails of a 19-inch rack. It's enough for any two ports by the better
// side, and for any one port and the post.
const width = 450

// A rack unit is 44.45 mm high.
const half_unit_in_microns = 22_225

pub data End { item: Mounted, panel: Panel }

pub data Route {
  across: Int,
  along_strip: Int = 0,
  vertical: Int,
  lengthwise: Int,
  slide: Int,
  spare: Int,
}

pub fn Route.length(self) -> Int {
  @across + @along_strip + @vertical + @lengthwise + @slide + @spare
}

// How far the middle of a device is above the bottom of the rack, in halves of a unit.
pub fn middle(item: Mounted) -> Int { 2 * (item.spot.unit - 1) + item.device.height }

// How far behind the front rails a cable is plugged in.
pub fn End.setback(self, rack: Rack) -> Int {
  behind_faceplate = if @panel == :back { @item.device.depth } else { 0 }
  match @item.spot.face {
    :front => behind_faceplate
    :rear => rack.depth - behind_faceplate
    :post => rack.depth
  }
}

// The side of the rack that a socket faces. An upright strip's are reached from the rear.
pub fn End.facing(self) -> Face {
  match (@item.spot.face, @panel) {
    (:front, :faceplate) | (:rear, :back) => :front
    else => :rear
  }
}

fn End.travel(self) -> Int {
  if @item.device.slides { @item.device.travel else @item.device.depth } else { 0 }
}

// An upright strip's outlets run half its length from its middle.
fn End.along_strip(self) -> Int {
  if @item.spot.face == :post { millimeters(@item.device.height) } else { 0 }
}

fn millimeters(half_units: Int) -> Int { (half_units * half_unit_in_microns).ceil_div(1000) }

// Neighbors that stay put and have their ports side by side, as a switch and a patch panel do, are
// joined directly.
pub fn is_direct(from: End, to: End) -> Bool {
  from.panel == :faceplate
    and to.panel == :faceplate
    and from.item.spot.face == to.item.spot.face
    and from.item.spot.face != :post
    and not from.item.device.slides
    and not to.item.device.slides
    and layout.are_stacked(from.item, to.item)
}

pub fn between(rack: Rack, from: End, to: End) -> Route {
  stays_on_post = from.item.spot.face == :post and to.item.spot.face == :post
  Route {
    across: if stays_on_post or is_direct(from, to) { 0 } else { width },
    along_strip: from.along_strip() + to.along_strip(),
    vertical: millimeters((middle(from.item) - middle(to.item)).abs()),
    lengthwise: (from.setback(rack) - to.setback(rack)).abs(),
    slide: from.travel() + to.travel(),
    spare: rack.spare,
  }
}

// The rest of this file checks `between` against the real sizes of a rack: 44.45 mm a unit, and
// 450 mm wide inside. On purpose, it uses none of the functions above to say where things are.

// Where a socket really is: `aside` millimeters from the post's side of the rack, `up` microns
// above the floor, and `pulled` millimeters out on its rails.
pub spec data Socket { end: End, aside: Int, up: Int, pulled: Int }

// A port may be anywhere across its panel, and an outlet anywhere along an upright strip.
spec fn is_possible(socket: Socket) -> Bool {
  item = socket.end.item
  (bottom, top) =
    ((item.spot.unit - 1) * 44_450, (item.spot.unit - 1 + item.device.height) * 44_450)
  can_slide(socket.end, socket.pulled)
    and if item.spot.face == :post {
      socket.aside == 0 and bottom <= socket.up <= top
    } else {
      0 <= socket.aside <= 450 and 2 * socket.up == bottom + top
    }
}

spec fn can_slide(end: End, pulled: Int) -> Bool {
  pulled == 0
    or (end.item.device.slides
      and 0 <= pulled <= (end.item.device.travel else end.item.device.depth))
}

// Where a plug is once its device has been pulled out, worked out without `setback`.
spec fn plug_position(rack: Rack, end: End, pulled: Int) -> Int {
  match (end.item.spot.face, end.panel) {
    (:front, :faceplate) => -pulled
    (:front, :back) => end.item.device.depth - pulled
    (:rear, :faceplate) => rack.depth + pulled
    (:rear, :back) => rack.depth - end.item.device.depth + pulled
    (:post, _) => rack.depth
  }
}

// How high the middle of a socket's device is, in microns.
spec fn middle_of(socket: Socket) -> Int {
  (socket.end.item.spot.unit - 1) * 44_450 + socket.end.item.device.height * 22_225
}

spec fn distance(a: Int, b: Int) -> Int { max(a - b, b - a) }

// Two devices that stay put on the same rails, one right on the other, with both plugs on that
// face.
spec fn are_side_by_side(from: End, to: End) -> Bool {
  (a, b) = (from.item, to.item)
  (a.spot.face, b.spot.face) is (:front, :front) | (:rear, :rear)
    and (from.panel, to.panel, a.device.slides, b.device.slides)
      is (:faceplate, :faceplate, false, false)
    and (a.spot.unit + a.device.height == b.spot.unit
      or b.spot.unit + b.device.height == a.spot.unit)
}

// Wherever its sockets are, and however far either device is slid out, a cable that's run down the
// better side has all its spare left over. Direct neighbors' ports are taken to line up.
pub proof fn reaches_every_socket(rack: Rack, a: Socket, b: Socket) {
  require is_possible(a) and is_possible(b)

  spec path = between(rack, a.end, b.end)
  spec are_neighbors = are_side_by_side(a.end, b.end)
  spec by_a_side = min(a.aside + b.aside, (450 - a.aside) + (450 - b.aside))
  spec sideways = if are_neighbors { 0 } else { by_a_side }
  spec apart = distance(plug_position(rack, a.end, a.pulled), plug_position(rack, b.end, b.pulled))
  claim path.length() * 1000 >= (sideways + apart + rack.spare) * 1000 + distance(a.up, b.up)

  // The page shows each leg too, so none may make up for another that's short.
  spec are_on_the_post = a.end.item.spot.face == :post and b.end.item.spot.face == :post
  claim path.across == if are_neighbors or are_on_the_post { 0 } else { 450 }
  claim path.along_strip * 1000 >= distance(a.up, middle_of(a)) + distance(b.up, middle_of(b))
  claim path.vertical * 1000 >= distance(middle_of(a), middle_of(b))
  claim path.length() >= path.across + path.along_strip + path.vertical + apart + rack.spare
}
