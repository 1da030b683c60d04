// The lists that a plan ends with: its cables, their labels and what to buy.
import ./built { Built, Installed, Tie }
import ./gear { Bundle, CableKind, Id, Link }
import ./layout { Layout }
import ./measure { System }
import ./plan { Plan }
import ./wiring { Cable, Need, Run }

// One cable of the plan. `code` is what its labels say, such as D3 for data or P1 for power,
// and `number` is the number in it. `owned` is the bundle that its `cable` comes from. With none,
// `length` is that of the one to buy.
pub data Entry {
  key code: Text,
  number: Int,
  need: Need,
  needed: Int,
  cable: Cable?,
  owned: Bundle?,
  length: Int,
}

pub fn Entry.touches(self, device: Id) -> Bool {
  @need.from.item.device.id == device or @need.to.item.device.id == device
}

pub fn Entry.serves(self, link: Link) -> Bool {
  @need.tie() == Tie { kind: link.kind, from: link.from, to: link.to, which: link.id }
}

// Whether it has the cable that was installed for it.
pub fn Entry.keeps_its_cable(self, record: Built) -> Bool {
  cable = record.cables.get(@need.tie()) else return false
  @owned?.sort() == cable.sort_on(@need.tie())
}

// Whether an entry describes the very cable that its run was given, or else one to buy.
spec fn names_its_cable(stock: [Bundle], entry: Entry) -> Bool {
  cable = entry.cable else return entry.owned is none
  bundle = stock.get(cable.bundle) else return false
  entry.owned == bundle and entry.length == bundle.length and entry.need.kind == bundle.kind
}

// The codes go by the devices and not by their places, so moving one doesn't renumber its cables.
// Those in the `record` keep their codes, and the rest are numbered after its highest.
pub fn entries(planned: Plan, system: System, record: Built?) -> List<Entry> {
  claim result.size == planned.wiring.runs.size
  claim every entry in result { entry.length >= entry.need.length(planned.layout.rack) }

  // Each run has one entry, with that run's ends and that run's cable.
  claim is_permutation(result.map(entry => run_of(entry)), planned.wiring.runs)
  claim every entry in result { names_its_cable(planned.wiring.stock, entry) }
  claim result.all_distinct(entry => entry.code)
  claim every entry in result { entry.can_be_recorded(planned.layout) }

  // A marked code is only ever on its own connection or cord, which keeps it.
  claim every entry in result {
    entry.code == built.code(entry.need.kind, entry.number)
      and (record else Built.nothing()).allows(entry.need.tie(), entry.number)
  }

  claim every entry in result {
    if record?.cables.get(entry.need.tie()) is some(cable) {
      any it in result {
        it.need.tie() == entry.need.tie() and it.number == cable.number
      }
    }
  }

  // Nobody is sent to the cable box for more of a cable than it has.
  claim every at, bundle in planned.wiring.stock {
    result.count(entry => entry.cable?.bundle == at) <= bundle.count
  }

  claim result.count(entry => entry.owned is none) == planned.wiring.missing()

  marked = record else Built.nothing()
  runs = planned.wiring.runs.sorted_by(run => order_of(run.need, marked))
  var listed = List<Entry>(), numbering = Numbering(marked)
  for at, run in runs {
    invariant listed.size == at
    invariant listed.map(entry => run_of(entry)) == runs[..at]
    invariant every it in listed { it.code == built.code(it.need.kind, it.number) }
    invariant every it in listed { it.can_be_recorded(planned.layout) }
    invariant numbering.follows(marked)
    invariant every it in listed { numbering.has_given(marked, it.need.tie(), it.number) }
    invariant listed.all_distinct(it => it.code)
    invariant every tie, cable in marked.cables {
      numbering.unused.has(tie)
        or any it in listed { it.need.tie() == tie and it.number == cable.number }
    }

    invariant every bundle: Int {
      listed.count(it => it.cable?.bundle == bundle)
        == runs[..at].count(it => it.cable?.bundle == bundle)
    }

    owned = planned.wiring.bundle_for(run)
    number = numbering.next(run.need.tie())
    listed.push(Entry {
      code: built.code(run.need.kind, number),
      number,
      need: run.need,
      needed: run.length,
      cable: run.cable,
      length: if owned is some(bundle) { bundle.length } else { system.length_to_buy(run.length) },
      owned,
    })
  }

  listed
}

pub spec fn Entry.can_be_recorded(self, current: Layout) -> Bool {
  @number >= 1 and current.mounted.has(@need.tie().from) and current.mounted.has(@need.tie().to)
}

spec fn run_of(entry: Entry) -> Run {
  Run { need: entry.need, length: entry.needed, cable: entry.cable }
}

// Those that are marked come in the order of their codes, and ahead of the new ones.
fn order_of(need: Need, marked: Built) -> (Bool, Int, Id, Id, Int) {
  tie = need.tie()
  number = marked.cables.get(tie)?.number else marked.highest(tie.kind) + 1
  (tie.kind == :power, number, tie.from, tie.to, Int(tie.kind))
}

// Hands out the numbers for codes, and none of them twice.
type Numbering { unused: Map<Tie, Installed>, last_data: Int, last_power: Int }

fn Numbering.new(marked: Built) -> Numbering {
  Numbering {
    unused: marked.cables,
    last_data: marked.highest_data,
    last_power: marked.highest_power,
  }
}

spec fn Numbering.follows(self, marked: Built) -> Bool {
  @last_data >= marked.highest_data
    and @last_power >= marked.highest_power
    and every tie, cable in @unused { marked.cables.get(tie) == cable }
}

spec fn Numbering.has_given(self, marked: Built, tie: Tie, number: Int) -> Bool {
  last = if tie.kind == :power { @last_power } else { @last_data }
  not @unused.has(tie)
    and (marked.cables.get(tie)?.number == number or marked.highest(tie.kind) < number <= last)
}

fn Numbering.next(edit self, tie: Tie) -> Int {
  if @unused.swap_remove(tie) is some(cable) { return cable.number }
  edit last = if tie.kind == :power { @last_power } else { @last_data }
  last += 1
  last
}

// There's one cable to buy for each of the `codes`.
pub data Purchase { kind: CableKind, length: Int, codes: List<Text> }

spec fn is_bought_by(entry: Entry, purchase: Purchase) -> Bool {
  entry.owned is none and entry.need.kind == purchase.kind and entry.length == purchase.length
}

pub fn shopping_list(listed: [Entry]) -> List<Purchase> {
  // Each cable to buy is on exactly one line, and a line has just the codes of its kind and length.
  claim every entry in listed {
    if entry.owned is none {
      any purchase in result { is_bought_by(entry, purchase) }
    }
  }

  claim result.all_distinct(purchase => (purchase.kind, purchase.length))
  claim every purchase in result {
    purchase.codes.size > 0
      and purchase.codes == listed.filter(entry => is_bought_by(entry, purchase)).map(it => it.code)
  }

  // Nobody comes home with a cable too many, or one too few.
  claim result.sum(purchase => purchase.codes.size) == listed.count(entry => entry.owned is none)

  wanted = listed.filter(entry => entry.owned is none)
  groups = wanted.group_by(entry => (entry.need.kind, entry.length))
  purchases = groups.map((sort, alike) => Purchase {
    kind: sort.0,
    length: sort.1,
    codes: alike.map(it => it.code),
  })

  prove every purchase in purchases {
    purchase.codes == listed.filter(entry => is_bought_by(entry, purchase)).map(it => it.code)
  } by {
    group_is_bought_by(listed, purchase)
  }

  // The groups' sizes add up to the number of cables that are wanted.
  proof sum_by_groups(wanted, entry => (entry.need.kind, entry.length), groups, _ => 1)
  prove purchases.sum(it => it.codes.size) == groups.entry_list().sum(group => group.value.size)
  proof sum_same(groups.entry_list(), group => group.value.size, group => group.value.sum(_ => 1))
  purchases.sorted_by(purchase => (Int(purchase.kind), purchase.length))
}

proof fn group_is_bought_by(listed: [Entry], purchase: Purchase) {
  claim identical(
    listed
      .filter(entry => entry.owned is none)
      .filter(entry => (entry.need.kind, entry.length) == (purchase.kind, purchase.length)),
    listed.filter(entry => is_bought_by(entry, purchase)),
  )
}
