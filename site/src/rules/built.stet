// The record of what's really in the rack, from when a person last marked a plan as built.
import json { Json }
import ./gear { CableKind, CableLength, CableSort, Color, Device, Id }
import ./layout { Layout, Mounted }
import ./route { End }

// What makes a connection or a cord the same one from plan to plan, wherever its devices are.
// `which` is a connection's id. For a cord it's 0, or 1 for a device's second in the same strip.
pub data Tie is Json { kind: CableKind, from: Id, to: Id, which: Int }

// `number` is that of its code. It names no bundle, since cables that are alike can stand in for
// each other, and one that's taken off the list and entered again is in a new bundle.
pub data Installed is Json {
  number: Int,
  length: CableLength,
  color: Color,
  // It was off the list when a correction made others like it. Say that D1's red cable is taken off
  // the list, and D2's black one is then corrected to red. Two red ones are on record, and one is
  // owned. By its lower code D1 would get that one, which is really on D2, so D1 goes last in line.
  is_last_in_line: Bool = false,
}

// If fewer are owned than are installed, those of the lowest rank count as the owned ones.
pub fn Installed.rank(self) -> (Bool, Int) { (@is_last_in_line, @number) }

// The kind of an installed cable is that of the connection or cord that it's on.
pub fn Installed.sort_on(self, tie: Tie) -> CableSort {
  CableSort { kind: tie.kind, length: @length, color: @color }
}

// The highest numbers are those of any record so far, so they may be of cables that have gone.
pub type Built {
  pub readonly mounted: Map<Id, Mounted> = Map(),
  pub readonly cables: Map<Tie, Installed> = Map(),
  pub readonly highest_data: Int = 0,
  pub readonly highest_power: Int = 0,
}
  claim every id, item in @mounted { item.device.id == id }
  claim every tie, _ in @cables { @mounted.has(tie.from) and @mounted.has(tie.to) }
  claim @highest_data >= 0 and @highest_power >= 0
  claim every tie, cable in @cables {
    1 <= cable.number <= if tie.kind == :power { @highest_power } else { @highest_data }
  }
  // No two cables have one code.
  // allow(slow-guard): a full rack has a few hundred cables.
  claim every a, first in @cables {
    every b, second in @cables {
      a == b or (a.kind == :power) != (b.kind == :power) or first.number != second.number
    }
  }

pub Built is Json

spec fn has_distinct_codes(cables: Map<Tie, Installed>) -> Bool {
  every a, first in cables {
    every b, second in cables {
      a == b or (a.kind == :power) != (b.kind == :power) or first.number != second.number
    }
  }
}

// Whether a cable's number is the one that it's marked with, or else one that never was marked.
pub spec fn Built.allows(self, tie: Tie, number: Int) -> Bool {
  @cables.get(tie)?.number == number or number > @highest(tie.kind)
}

// Takes the place of the `earlier` record, of which only the highest numbers are kept.
pub fn Built.new(current: Layout, take cables: Map<Tie, Installed>, earlier: Built?) -> Built {
  proved require every tie, cable in cables {
    cable.number >= 1 and current.mounted.has(tie.from) and current.mounted.has(tie.to)
  }

  proved require has_distinct_codes(cables)
  claim identical(result.mounted, current.mounted) and identical(result.cables, old cables)
  claim if earlier is some(record) {
    result.highest_data >= record.highest_data and result.highest_power >= record.highest_power
  }

  var highest_data = earlier?.highest_data else 0, highest_power = earlier?.highest_power else 0
  for tie, cable in cables {
    if tie.kind == :power {
      highest_power = max(highest_power, cable.number)
    } else {
      highest_data = max(highest_data, cable.number)
    }
  }

  Built { mounted: current.mounted, cables, highest_data, highest_power }
}

pub fn Built.nothing() -> Built { Built {} }

pub fn Built.highest(self, kind: CableKind) -> Int {
  if kind == :power { @highest_power } else { @highest_data }
}

// What a cable's labels call it, such as D3 for data or P1 for power.
pub fn code(kind: CableKind, number: Int) -> Text {
  if kind == :power { "P{number}" } else { "D{number}" }
}

// The ids of the devices, connections and circuits that it names, some of which may have been
// removed since.
pub fn Built.ids(self) -> List<Id> {
  @mounted.keys()
    + @cables.keys().filter(tie => tie.kind != :power).map(tie => tie.which)
    + @mounted.values().filter_map(item => item.device.source()?.id())
}

// Whether the two have the same devices, and the same codes on the same connections and cords.
pub spec fn Built.has_the_codes_of(self, other: Built) -> Bool {
  identical(@mounted, other.mounted)
    and (@highest_data, @highest_power) == (other.highest_data, other.highest_power)
    and every tie: Tie { @cables.get(tie)?.number == other.cables.get(tie)?.number }
}

// Makes the cables from the bundle `at` the `corrected` sort. `bundles` has the position of the
// bundle of each cable that's still on the list.
pub fn Built.correct(edit self, at: Int, corrected: CableSort, bundles: Map<Tie, Int>) {
  claim @has_the_codes_of(old self)
  claim every tie, was in old @cables {
    if bundles.get(tie) == at {
      (@cables[tie].length, @cables[tie].color) == (corrected.length, corrected.color)
    } else {
      (@cables[tie].length, @cables[tie].color) == (was.length, was.color)
    }
  }

  for tie, edit cable in @cables {
    if bundles.get(tie) == at {
      (cable.length, cable.color) = (corrected.length, corrected.color)
    }

    if cable.sort_on(tie) == corrected { cable.is_last_in_line = not bundles.has(tie) }
  }
}

// Whether a device is built, and has the same units and rails in a layout.
pub fn Built.stays(self, id: Id, current: Layout) -> Bool {
  was = @mounted.get(id) else return false
  now = current.mounted.get(id) else return false
  was.spot == now.spot and was.device.height == now.device.height
}

// Whether a strip is built, and was marked as plugged into some other circuit or UPS.
pub fn Built.has_elsewhere(self, strip: Device) -> Bool {
  was = @mounted.get(strip.id)?.device.source() else return false
  strip.source() is some(now) and now != was
}

// The two ends of an installed cable, as they were marked.
pub fn Built.ends(self, tie: Tie) -> (End, End) {
  require @cables.has(tie)

  (from, to) = (@mounted[tie.from], @mounted[tie.to])
  panel = if tie.kind == :power { gear.Panel.back } else { from.device.ports }
  (End { item: from, panel }, End { item: to, panel: to.device.ports })
}

// The strips that each device's cords were marked in.
pub fn Built.strips(self) -> Map<Id, List<Id>> {
  var strips = Map<Id, List<Id>>()
  for tie, _ in @cables {
    if tie.kind == :power { strips.get_or_insert(tie.from, []).push(tie.to) }
  }

  strips
}
