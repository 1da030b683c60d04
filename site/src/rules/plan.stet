// A plan is a layout with its power and its cables. It's all that the page ever draws or prints.
import ./gear { Id, Link }
import ./layout { Layout, Mounted }
import ./plugging { Wishes }
import ./power { Feed, Power }
import ./project { Placement, Project }
import ./route { End }
import ./wiring { Need, Wiring }

part loads

// Each part keeps its own rule. These claims say that the three are about the same rack.
pub type Plan {
  pub readonly layout: Layout,
  pub readonly power: Power,
  pub readonly wiring: Wiring,
  pub readonly links: List<Link>,
}
  claim plugging.is_for(@power, @layout)
  claim @wiring.rack == @layout.rack
  claim every run in @wiring.runs { is_in(@layout, run.need) }
  // Each connection between mounted devices has exactly one run, and so has each cord that's
  // plugged in. There are no other runs.
  claim every need: Need {
    @wiring.runs.count(run => run.need == need)
      == links_along(@layout, @links, need) + cords_along(@layout, @power, need)
  }

// A connection goes from the panel that has one device's ports to the one that has the other's.
spec fn links_along(current: Layout, links: [Link], need: Need) -> Int {
  links.count(link => {
    need.kind == link.kind
      and need.which == link.id
      and is_ports(current, link.from, need.from)
      and is_ports(current, link.to, need.to)
  })
}

spec fn cords_along(current: Layout, supplied: Power, need: Need) -> Int {
  supplied.feeds.entry_list().sum(fed => own_cords_along(current, fed.key, fed.value, need))
}

spec fn own_cords_along(current: Layout, device: Id, feed: Feed, need: Need) -> Int {
  Int(is_cord(current, device, feed.first.id, need) and need.which == 0) + Int(
    feed.second is some(strip)
      and is_cord(current, device, strip.id, need)
      and need.which == Int(strip.id == feed.first.id)
  )
}

// A cord goes from a device's back to the panel that has its strip's outlets.
spec fn is_cord(current: Layout, device: Id, strip: Id, need: Need) -> Bool {
  need.kind == :power
    and current.mounted.get(device) == need.from.item
    and need.from.panel == :back
    and is_ports(current, strip, need.to)
}

spec fn is_ports(current: Layout, device: Id, end: End) -> Bool {
  current.mounted.get(device) == end.item and end.panel == end.item.device.ports
}

spec fn is_in(current: Layout, need: Need) -> Bool {
  current.mounted.get(need.from.item.device.id) == need.from.item
    and current.mounted.get(need.to.item.device.id) == need.to.item
}

pub spec fn is_at(placements: Map<Id, Placement>, id: Id, item: Mounted) -> Bool {
  placements.get(id) is some(it) and it.spot == item.spot and it.is_bolted == item.is_bolted
}

// Where a project has its devices. One whose spot breaks a rule is left on the floor.
pub fn layout_of(saved: Project) -> Layout {
  claim result.rack == saved.rack
  claim every id, item in result.mounted {
    saved.devices.has(item.device) and is_at(saved.placements, id, item)
  }

  var current = Layout(saved.rack)
  for is_bolted in [true, false] {
    for device in saved.devices {
      if saved.placements.get(device.id) is some(placement) and placement.is_bolted == is_bolted {
        _ = current.mount(Mounted { device, spot: placement.spot, is_bolted })
      }
    }
  }

  current
}

// The plan that a project was saved with.
pub fn Plan.of(saved: Project) -> Plan {
  claim identical(result.layout, layout_of(saved))
  claim result.layout.rack == saved.rack
  claim result.power.circuits == saved.circuits and result.wiring.stock == saved.cables
  claim result.links == saved.links
  claim if saved.built is some(record) { result.wiring.leaves_installed(record.cables) }
  claim every _, item in result.layout.mounted { saved.devices.has(item.device) }

  Plan.around(saved, layout_of(saved), saved.wishes())
}

// Powers and cables a layout from what the project owns.
pub fn Plan.around(saved: Project, take current: Layout, wishes: Wishes) -> Plan {
  claim identical(result.layout, current)
  claim result.power.circuits == saved.circuits and result.wiring.stock == saved.cables
  claim result.links == saved.links
  claim if saved.built is some(record) { result.wiring.leaves_installed(record.cables) }

  supplied = plugging.plug_in(saved, current, wishes)
  needs = data_needs(current, saved.links) + power_needs(current, supplied)
  Plan {
    wiring: Wiring(current.rack, saved.cables, needs, saved.built?.cables else Map()),
    power: supplied,
    layout: current,
    links: saved.links,
  }
}

fn ports_of(current: Layout, id: Id) -> End? {
  item = try current.mounted.get(id)
  End { item, panel: item.device.ports }
}

fn data_needs(current: Layout, links: [Link]) -> List<Need> {
  claim every need: Need {
    result.count(it => it == need) == links_along(current, links, need)
  }

  claim every need in result { is_in(current, need) }

  links.filter_map(link => Need {
    kind: link.kind,
    from: try ports_of(current, link.from),
    to: try ports_of(current, link.to),
    which: link.id,
  })
}

fn power_needs(current: Layout, supplied: Power) -> List<Need> {
  claim every need: Need {
    result.count(it => it == need) == cords_along(current, supplied, need)
  }

  claim every need in result { is_in(current, need) }

  var needs = List<Need>()
  fed = supplied.feeds.entry_list()
  for at, entry in fed {
    invariant every need: Need {
      needs.count(it => it == need)
        == fed[..at].sum(it => own_cords_along(current, it.key, it.value, need))
    }

    (id, feed) = (entry.key, entry.value)
    needs.push(cord(current, id, feed.first.id, 0))
    if feed.second is some(strip) {
      needs.push(cord(current, id, strip.id, Int(strip.id == feed.first.id)))
    }
  }

  needs
}

fn cord(current: Layout, device: Id, strip: Id, which: Int) -> Need {
  outlets = ports_of(current, strip) else panic("only strips in the rack are used")
  Need {
    kind: :power,
    from: End { item: current.mounted[device], panel: :back },
    to: outlets,
    which,
  }
}

pub fn Plan.wishes(self) -> Wishes {
  Map.of_pairs(@power.feeds.map((id, feed) => (id, feed.strips().map(strip => strip.id))))
}

// What to save so that `Plan.of` gives this plan again.
pub fn Plan.placements(self) -> Map<Id, Placement> {
  claim every id, item in @layout.mounted { is_at(result, id, item) }
  claim every id, _ in result { @layout.mounted.has(id) }

  plugged = @wishes()
  Map.of_pairs(@layout.mounted.map((id, item) => {
    (id, Placement { spot: item.spot, is_bolted: item.is_bolted, strips: plugged.get(id) else [] })
  }))
}
