// How a plan is put into words.
import ./built { Built, Tie }
import ./gear { Bundle, CableSort, Device, Rack, Source }
import ./layout { Mounted }
import ./measure { System }
import ./paperwork { Entry, Purchase }
import ./plan { Plan }
import ./project { Project }
import ./route { End }
import ./score
import ./work { Work }

fn units(item: Mounted) -> Text {
  if item.device.height == 1 { "U{item.spot.unit}" } else { "U{item.spot.unit}–{item.top()}" }
}

// Where a device is mounted.
pub fn position(item: Mounted) -> Text { "{units(item)} {item.spot.face.name}" }

// Where one end of a cable is plugged in.
pub fn socket(end: End) -> Text {
  if end.item.spot.face == :post { return position(end.item) }
  "{units(end.item)}, plug at {end.facing().name}"
}

fn described(sort: CableSort, system: System) -> Text {
  "{system.show(:cable, sort.length)} {sort.color.name} {sort.kind.noun}"
}

pub fn bundle(owned: Bundle, system: System) -> Text { described(owned.sort(), system) }

pub fn cable(entry: Entry, system: System) -> Text {
  if entry.owned is some(owned) { return bundle(owned, system) }
  "Buy {system.show(:cable, entry.length, rounds_up: true)} {entry.need.kind.noun}"
}

// Says how long a cable has to be, and where that length goes.
pub fn path(entry: Entry, rack: Rack, system: System) -> Text {
  taken = route.between(rack, entry.need.from, entry.need.to)
  legs = [
    (taken.across, "across"), (taken.along_strip, "along the strip"), (taken.vertical, "vertical"),
    (taken.lengthwise, "front to back"), (taken.slide, "to slide out"), (taken.spare, "spare"),
  ]
  parts = legs.filter(leg => leg.0 > 0).map(leg => "{system.show(:size, leg.0)} {leg.1}")
  "Needs {system.show(:cable, entry.needed, rounds_up: true)}: {parts.join(", ")}"
}

pub fn purchase(wanted: Purchase, system: System) -> Text {
  "{wanted.codes.size} × {system.show(:cable, wanted.length, rounds_up: true)} {wanted.kind.noun}"
}

// Whether a cable's pair of labels is new, or its words or its cable have changed.
pub fn needs_labels(entry: Entry, record: Built) -> Bool {
  if not entry.keeps_its_cable(record) { return true }
  (from, to) = record.ends(entry.need.tie())
  not reads_alike(from, entry.need.from) or not reads_alike(to, entry.need.to)
}

fn reads_alike(a: End, b: End) -> Bool {
  a.item.device.name == b.item.device.name and socket(a) == socket(b)
}

// One step of the work, such as "Mount NAS at U4 front" and "10 kg".
pub data Step { task: Text, detail: Text }

pub fn steps(left: Work, record: Built, saved: Project) -> List<Step> {
  system = saved.system
  left.unplug_strips.map(strip => unplugging_strip(strip, record, saved))
    + left.unplug.map(tie => unplugging(tie, record, system))
    + left.take_out.map(item => lifting("Take out {item.device.name} from", item, system))
    + left.mount.map(item => lifting("Mount {item.device.name} at", item, system))
    + left.run.map(entry => running(entry, system))
    + left.plug_in_strips.map(strip => plugging_in_strip(strip, saved))
}

// A UPS goes by its marked name. The record has no circuits, so one that has been removed has none.
fn unplugging_strip(strip: Device, record: Built, saved: Project) -> Step {
  source = strip.source() else panic("it was marked as a strip")
  marked_ups = if source is :ups(id) { record.mounted.get(id) } else { none }
  name = marked_ups?.device.name else saved.name_of(source) else "wherever it's plugged in"
  Step { task: "Unplug {strip.name}", detail: "Its own cord, from {name}" }
}

fn plugging_in_strip(strip: Device, saved: Project) -> Step {
  source = strip.source() else panic("only a strip has its own cord")
  name = saved.name_of(source) else panic("a strip that has power has a source")
  Step { task: "Plug {strip.name} into {name}", detail: "Its own cord" }
}

fn lifting(task: Str, item: Mounted, system: System) -> Step {
  Step { task: "{task} {position(item)}", detail: system.show(:weight, item.device.weight) }
}

fn unplugging(tie: Tie, record: Built, system: System) -> Step {
  was = record.cables[tie]
  (from, to) = record.ends(tie)
  Step {
    task: "Unplug {built.code(tie.kind, was.number)}",
    detail: "{described(was.sort_on(tie), system)}, from {plug(from)} to {plug(to)}",
  }
}

fn running(entry: Entry, system: System) -> Step {
  Step {
    task: "Run {entry.code}",
    detail: "{cable(entry, system)}, from {plug(entry.need.from)} to {plug(entry.need.to)}",
  }
}

fn plug(end: End) -> Text { "{end.item.device.name} ({socket(end)})" }

// What a plan leaves undone, and what's unwise about it, with the worst first.
pub fn warnings(planned: Plan, saved: Project) -> List<Text> {
  rack = planned.layout.rack
  homeless = score.on_floor(saved.devices, planned.layout).map(device => {
    if device.depth > rack.depth { return "{device.name} is deeper than the rack." }
    if device.height > rack.units { return "{device.name} is taller than the rack." }
    if saved.is_bolted(device.id) {
      return "{device.name} is bolted where it doesn't fit. Unbolt it under Devices."
    }

    "There's no room for {device.name}."
  })

  stuffy = score.hot_neighbors(planned.layout).map(((lower, upper)) => {
    "{upper.device.name} sits right on {lower.device.name}, and both run hot."
  })

  homeless + saved.devices.filter_map(device => power_warning(planned, device)) + stuffy
}

pub fn power_warning(planned: Plan, device: Device) -> Text? {
  if not planned.layout.mounted.has(device.id) { return none }
  if device.source() is some(source) and planned.power.strip(device.id) is none {
    return "{device.name} is unplugged, and feeds nothing. {why_unplugged(planned, source)}"
  }

  if device.cords() == 0 { return none }

  why = "No strip has both an outlet and the watts to spare."
  feed = planned.power.feeds.get(device.id) else return "{device.name} has no power. {why}"
  if planned.power.cords_plugged(device.id) < device.cords() {
    return "The second cord of {device.name} is unplugged. {why}"
  }

  if score.lacks_battery(planned.power, device) { return "{device.name} isn't on a UPS." }
  if feed.doubles_up() { "Both cords of {device.name} are on one circuit." } else { none }
}

fn why_unplugged(planned: Plan, source: Source) -> Str {
  :ups(ups) = source else return "Its circuit can't carry its own draw."
  if not planned.layout.mounted.has(ups) { return "Its UPS isn't in the rack." }
  if planned.power.strip(ups) is none {
    "Its UPS has no power."
  } else {
    "Its UPS is out of outlets."
  }
}
