// A plan is a layout with its power and its cables. It's all that the page ever draws or prints.
import ./gear { Id, Link }
import ./layout { Layout, Mounted }
import ./plugging { Wishes }
import ./power { Power }
import ./project { Placement, Project }
import ./route { End }
import ./wiring { Need, Wiring }

// Each part keeps its own rule. These claims say that the three are about the same rack.
pub type Plan {
  pub readonly layout: Layout,
  pub readonly power: Power,
  pub readonly wiring: Wiring,
}
  claim plugging.is_for(@power, @layout)
  claim @wiring.rack == @layout.rack
  claim every run in @wiring.runs { is_in(@layout, run.need) }

spec fn is_in(current: Layout, need: Need) -> Bool {
  current.mounted.get(need.from.item.device.id) == need.from.item
    and current.mounted.get(need.to.item.device.id) == need.to.item
}

pub spec fn is_at(placements: Map<Id, Placement>, id: Id, item: Mounted) -> Bool {
  placements.get(id) is some(it) and it.spot == item.spot and it.is_bolted == item.is_bolted
}

// Where a project has its devices. One whose spot breaks a rule is left on the floor.
pub fn layout_of(saved: Project) -> Layout {
  claim result.rack == saved.rack
  claim every id, item in result.mounted {
    saved.devices.has(item.device) and is_at(saved.placements, id, item)
  }

  var current = Layout(saved.rack)
  for is_bolted in [true, false] {
    for device in saved.devices {
      if saved.placements.get(device.id) is some(placement) and placement.is_bolted == is_bolted {
        _ = current.mount(Mounted { device, spot: placement.spot, is_bolted })
      }
    }
  }

  current
}

// The plan that a project was saved with.
pub fn Plan.of(saved: Project) -> Plan {
  claim identical(result.layout, layout_of(saved))
  claim result.layout.rack == saved.rack
  claim result.power.circuits == saved.circuits and result.wiring.stock == saved.cables
  claim every _, item in result.layout.mounted { saved.devices.has(item.device) }

  wishes = Map.of_pairs(saved.placements.map((id, it) => (id, it.strips)))
  Plan.around(saved, layout_of(saved), wishes)
}

// Powers and cables a layout from what the project owns.
pub fn Plan.around(saved: Project, take current: Layout, wishes: Wishes) -> Plan {
  claim identical(result.layout, current)
  claim result.power.circuits == saved.circuits and result.wiring.stock == saved.cables

  supplied = plugging.plug_in(current, saved.circuits, wishes)
  needs = data_needs(current, saved.links) + power_needs(current, supplied)
  Plan { wiring: Wiring(current.rack, saved.cables, needs), power: supplied, layout: current }
}

fn ports_of(current: Layout, id: Id) -> End? {
  item = try current.mounted.get(id)
  End { item, panel: item.device.ports }
}

fn data_needs(current: Layout, links: [Link]) -> List<Need> {
  claim every need in result { is_in(current, need) }

  links.filter_map(link => Need {
    kind: link.kind,
    from: try ports_of(current, link.from),
    to: try ports_of(current, link.to),
  })
}

fn power_needs(current: Layout, supplied: Power) -> List<Need> {
  claim every need in result { is_in(current, need) }

  var needs = List<Need>()
  for id, feed in supplied.feeds {
    for strip in feed.strips() {
      outlets = ports_of(current, strip.id) else panic("only strips in the rack are used")
      needs.push(Need {
        kind: :power,
        from: End { item: current.mounted[id], panel: :back },
        to: outlets,
      })
    }
  }

  needs
}

pub fn Plan.wishes(self) -> Wishes {
  Map.of_pairs(@power.feeds.map((id, feed) => (id, feed.strips().map(strip => strip.id))))
}

// What to save so that `Plan.of` gives this plan again.
pub fn Plan.placements(self) -> Map<Id, Placement> {
  claim every id, item in @layout.mounted { is_at(result, id, item) }
  claim every id, _ in result { @layout.mounted.has(id) }

  plugged = @wishes()
  Map.of_pairs(@layout.mounted.map((id, item) => {
    (id, Placement { spot: item.spot, is_bolted: item.is_bolted, strips: plugged.get(id) else [] })
  }))
}
