// The lists that a plan ends with: its cables, their labels and what to buy.
import ./gear { Bundle, CableKind, Id, Link }
import ./measure { System }
import ./plan { Plan }
import ./wiring { Need }

// One cable of the plan. `code` is what its labels say, such as D3 for data or P1 for power.
// `length` is that of the `owned` cable, or else that of the one to buy.
pub data Entry { key code: Text, need: Need, needed: Int, owned: Bundle?, length: Int }

pub fn Entry.touches(self, device: Id) -> Bool {
  @need.from.item.device.id == device or @need.to.item.device.id == device
}

pub fn Entry.serves(self, link: Link) -> Bool {
  (@need.from.item.device.id, @need.to.item.device.id, @need.kind)
    == (link.from, link.to, link.kind)
}

// The codes go by the devices and not by their places, so moving one doesn't renumber its cables.
pub fn entries(planned: Plan, system: System) -> List<Entry> {
  claim result.size == planned.wiring.runs.size
  claim every entry in result { entry.length >= entry.need.length(planned.layout.rack) }

  runs = planned.wiring.runs.sorted_by(run => order_of(run.need))
  data_count = runs.count(run => run.need.kind != :power)
  var listed = List<Entry>()
  for at, run in runs {
    owned = planned.wiring.bundle_for(run)
    listed.push(Entry {
      code: if at < data_count { "D{at + 1}" } else { "P{at + 1 - data_count}" },
      need: run.need,
      needed: run.length,
      length: if owned is some(bundle) { bundle.length } else { system.length_to_buy(run.length) },
      owned,
    })
  }

  listed
}

fn order_of(need: Need) -> (Bool, Id, Id, Int) {
  (need.kind == :power, need.from.item.device.id, need.to.item.device.id, Int(need.kind))
}

// There's one cable to buy for each of the `codes`.
pub data Purchase { kind: CableKind, length: Int, codes: List<Text> }

pub fn shopping_list(listed: [Entry]) -> List<Purchase> {
  listed
    .filter(entry => entry.owned is none)
    .group_by(entry => (entry.need.kind, entry.length))
    .map((sort, alike) => Purchase {
      kind: sort.0,
      length: sort.1,
      codes: alike.map(it => it.code),
    })
    .sorted_by(purchase => (Int(purchase.kind), purchase.length))
}
