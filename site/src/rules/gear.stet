// The things that a person lists. Lengths are in millimeters and weights are in grams.
import json { Json }

// These are far beyond any home rack, and are here to catch a slip of the hand.
pub const most_depth = 2000
pub const most_cable_length = 152_400
pub const most_grams = 500_000

pub type Id = Int
pub type Units = Int where 1 <= it <= 60, "Enter a whole number from 1 to 60."
pub type Depth = Int where 1 <= it <= most_depth
pub type Allowance = Int where 0 <= it <= most_depth
pub type CableLength = Int where 1 <= it <= most_cable_length
pub type Grams = Int where 0 <= it <= most_grams
pub type Watts = Int where 0 <= it <= 50_000, "Enter a whole number from 0 to 50,000."
pub type Count = Int where 1 <= it <= 999, "Enter a whole number from 1 to 999."
pub type Cords = Int where 1 <= it <= 2

pub data Rack is Json {
  units: Units = 18,
  // From the front rails to the rear rails.
  depth: Depth = 800,
  // The room for plugs and air between two devices that are mounted back to back.
  clearance: Allowance = 100,
  // What every cable needs beyond its path, for bends and plugs.
  spare: Allowance = 150,
}

// A strip on the post stands upright beside the rails, and takes no rack unit.
pub type Face = front | rear | post
pub Face is Json

pub table Mounting | label: Str {
  front            | "Front rails"
  either           | "Front or rear rails"
  rear             | "Rear rails"
  post             | "Upright on the rear post"
}

pub Mounting is Json

pub table allows(mounting: Mounting, face: Face) -> Bool {
  :front or :either | :front => true
  :rear or :either  | :rear  => true
  :post             | :post  => true
  _                 | _      => false
}

// A side of the device itself, whichever way round it's mounted.
pub table Panel | label: Str {
  faceplate     | "On its faceplate"
  back          | "On its back"
}

pub Panel is Json

// This only decides how a device is drawn.
pub table Look | label: Str {
  server       | "Server"
  storage      | "Drive bays"
  network      | "Switch or router"
  patch        | "Patch panel"
  shelf        | "Shelf"
  battery      | "UPS"
  strip        | "Power strip"
}

pub Look is Json

pub data Draw is Json { watts: Watts, cords: Cords = 1, wants_battery: Bool = false }

// What a strip's own cord is plugged into.
pub type Source = circuit(Id) | ups(Id)

pub fn Source.id(self) -> Id {
  match self {
    :circuit(id) | :ups(id) => id
  }
}

// `circuit` and `ups` are how its Source is saved. Code goes through `new` and `source`.
pub data Supply is Json {
  circuit: Id? = none,
  ups: Id? = none,
  outlets: Count,
  rating: Watts,
  has_battery: Bool = false,
  // This only counts for a UPS. Left empty, it's the device's heat.
  own_draw: Watts? = none,
} where (circuit is none) != (ups is none)

pub fn Supply.new(
  source: Source,
  outlets: Count,
  rating: Watts,
  has_battery: Bool = false,
  own_draw: Watts? = none,
) -> Supply {
  claim result.source() == source

  match source {
    :circuit(circuit) => Supply { circuit, outlets, rating, has_battery, own_draw }
    :ups(ups) => Supply { ups, outlets, rating, has_battery, own_draw }
  }
}

pub fn Supply.source(self) -> Source {
  if @ups is some(id) { :ups(id) } else { :circuit(@circuit else panic("it has one of the two")) }
}

// A power strip or a UPS is a device that supplies power. The code calls both of them strips.
pub type Role = passive | draws(Draw) | supplies(Supply)
pub Role is Json

pub data Device is Json {
  key id: Id,
  name: Text,
  look: Look = :server,
  height: Units = 1,
  depth: Depth = 300,
  weight: Grams = 0,
  heat: Watts = 0,
  mounting: Mounting = :front,
  slides: Bool = false,
  // How far it comes out, if it slides. Left empty, that's its depth.
  travel: Depth? = none,
  // Where its data ports and outlets are. Its own power cords always go in at the back.
  ports: Panel = :back,
  role: Role = :passive,
}

pub fn Device.watts(self) -> Watts {
  if @role is :draws(draw) { draw.watts } else { 0 }
}

pub fn Device.cords(self) -> Int {
  if @role is :draws(draw) { draw.cords } else { 0 }
}

pub fn Device.supply(self) -> Supply? {
  if @role is :supplies(supply) { supply } else { none }
}

pub fn Device.source(self) -> Source? { @supply()?.source() }

pub fn Device.is_ups(self) -> Bool { @supply()?.has_battery else false }

// What a UPS takes from its circuit for itself, even when it feeds nothing.
pub fn Device.own_draw(self) -> Watts {
  if @is_ups() { @supply()?.own_draw else @heat } else { 0 }
}

pub table CableKind | label: Str | noun: Str {
  ethernet          | "Ethernet" | "Ethernet cable"
  dac               | "SFP+ DAC" | "DAC cable"
  fiber             | "Fiber"    | "fiber cable"
  sas               | "SAS"      | "SAS cable"
  usb               | "USB"      | "USB cable"
  video             | "Video"    | "video cable"
  coax              | "Coax"     | "coax cable"
  power             | "Power"    | "power cord"
}

pub CableKind is Json

pub type Color = black | gray | white | blue | green | yellow | orange | red | purple
pub Color is Json

// Cables of one sort are alike, and can stand in for each other.
pub data CableSort { kind: CableKind, length: CableLength, color: Color }

// Some cables of one sort that the person owns. It's a row of the list under Cables.
pub data Bundle is Json {
  key id: Id,
  kind: CableKind,
  length: CableLength,
  color: Color = :black,
  count: Count = 1,
}

pub fn Bundle.sort(self) -> CableSort { CableSort { kind: @kind, length: @length, color: @color } }

// A data connection between two devices.
pub data Link is Json { key id: Id, from: Id, to: Id, kind: CableKind }

pub data Circuit is Json { key id: Id, name: Text, limit: Watts }
