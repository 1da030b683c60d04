// Matching the cables that a person owns to the connections that need one.
import ./built { Installed, Tie }
import ./gear { Bundle, CableKind, Rack }
import ./route { End }

// A power cord goes `from` a device `to` its strip. `which` is as in a Tie.
pub data Need { kind: CableKind, from: End, to: End, which: Int = 0 }

pub fn Need.tie(self) -> Tie {
  Tie { kind: @kind, from: @from.item.device.id, to: @to.item.device.id, which: @which }
}

pub fn Need.length(self, rack: Rack) -> Int { route.between(rack, @from, @to).length() }

// One actual cable: its bundle's position in the stock, and which of that bundle it is, from 0.
pub data Cable { bundle: Size, number: Int }

// A connection with no cable has to have one bought.
pub data Run { need: Need, length: Int, cable: Cable? }

pub type Wiring {
  pub readonly rack: Rack,
  pub readonly stock: List<Bundle>,
  pub readonly used: List<Int>,
  pub readonly runs: List<Run>,
}
  claim @used.size == @stock.size
  claim every i in 0..@stock.size { 0 <= @used[i] <= @stock[i].count }
  claim every i in 0..@stock.size { @used[i] == @runs.count(run => run.cable?.bundle == i) }
  claim every run in @runs { run.length == run.need.length(@rack) }
  // Each cable is one that's owned, is of the right kind, and is long enough for its path.
  claim every run in @runs {
    if run.cable is some(cable) {
      cable.bundle < @stock.size
        and 0 <= cable.number < @used[cable.bundle]
        and @stock[cable.bundle].kind == run.need.kind
        and @stock[cable.bundle].length >= run.length
    }
  }
  // No cable is used twice.
  claim every later in 0..@runs.size {
    every earlier in 0..later {
      @runs[later].cable is none or @runs[earlier].cable != @runs[later].cable
    }
  }
  // Nothing is bought while a cable that would do is left over.
  claim every run in @runs {
    every i in 0..@stock.size {
      if run.cable is none and @stock[i].kind == run.need.kind and @stock[i].length >= run.length {
        @used[i] == @stock[i].count
      }
    }
  }

// The `installed` cables stay where they are, with the lowest codes first if there aren't enough.
// Of the other connections, the longest choose first, and each takes the shortest cable that will
// do. That leaves the fewest to buy, and makes them the short, cheap ones.
pub fn Wiring.new(
  rack: Rack,
  take stock: List<Bundle>,
  needs: [Need],
  installed: Map<Tie, Installed> = Map(),
) -> Wiring {
  claim result.rack == rack and result.stock == stock
  claim is_permutation(result.runs.map(run => run.need), needs)
  claim every need: Need {
    result.runs.count(run => run.need == need) == needs.count(it => it == need)
  }

  var wiring = Wiring { rack, used: List.filled(stock.size, 0), stock, runs: [] }
  var rest = List<Need>()
  for need in needs.sorted_by(need => installed.get(need.tie())?.number else 0) {
    if wiring.installed_bundle(need, installed) is some(bundle) {
      wiring.connect(need, bundle)
    } else {
      rest.push(need)
    }
  }

  for need in rest.sorted_by(need => -need.length(rack)) {
    wiring.connect(need, wiring.shortest_spare(need.kind, need.length(rack)))
  }

  wiring
}

fn Wiring.connect(edit self, need: Need, source: Size?) {
  var cable: Cable? = none
  if source is some(bundle) {
    cable = Cable { bundle, number: @used[bundle] }
    @used[bundle] += 1
  }

  @runs.push(Run { need, length: need.length(@rack), cable })
}

// The bundle that a connection's installed cable is from, if one is left and it's long enough.
fn Wiring.installed_bundle(self, need: Need, installed: Map<Tie, Installed>) -> Size? {
  cable = try installed.get(need.tie())
  length = need.length(@rack)
  for bundle in 0..@stock.size {
    if cable.is_like(@stock[bundle]) and @would_do(bundle, need.kind, length) { return bundle }
  }

  none
}

fn Wiring.would_do(self, bundle: Size, kind: CableKind, length: Int) -> Bool {
  @stock[bundle].kind == kind
    and @stock[bundle].length >= length
    and @used[bundle] < @stock[bundle].count
}

fn Wiring.shortest_spare(self, kind: CableKind, length: Int) -> Size? {
  claim if result is some(bundle) {
    bundle < @stock.size and @would_do(bundle, kind, length)
  } else {
    every bundle in 0..@stock.size { not @would_do(bundle, kind, length) }
  }

  var shortest: Size? = none
  for bundle in 0..@stock.size {
    if not @would_do(bundle, kind, length) { continue }
    if shortest is some(best) and @stock[best].length <= @stock[bundle].length { continue }
    shortest = bundle
  }

  shortest
}

pub fn Wiring.bundle_for(self, run: Run) -> Bundle? { @stock[(try run.cable).bundle] }

pub fn Wiring.missing(self) -> Int { @runs.count(run => run.cable is none) }
