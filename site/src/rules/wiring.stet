// Matching the cables that a person owns to the connections that need one.
import ./built { Installed, Tie }
import ./gear { Bundle, CableKind, Rack }
import ./route { End }

// A power cord goes `from` a device `to` its strip. `which` is as in a Tie.
pub data Need { kind: CableKind, from: End, to: End, which: Int = 0 }

pub fn Need.tie(self) -> Tie {
  Tie { kind: @kind, from: @from.item.device.id, to: @to.item.device.id, which: @which }
}

pub fn Need.length(self, rack: Rack) -> Int { route.between(rack, @from, @to).length() }

// One actual cable: its bundle's position in the stock, and which of that bundle it is, from 0.
pub data Cable { bundle: Size, number: Int }

// A connection with no cable has to have one bought.
pub data Run { need: Need, length: Int, cable: Cable? }

pub type Wiring {
  pub readonly rack: Rack,
  pub readonly stock: List<Bundle>,
  pub readonly used: List<Int>,
  pub readonly runs: List<Run>,
}
  claim @used.size == @stock.size
  claim every i in 0..@stock.size { 0 <= @used[i] <= @stock[i].count }
  claim every i in 0..@stock.size { @used[i] == @runs.count(run => run.cable?.bundle == i) }
  claim every run in @runs { run.length == run.need.length(@rack) }
  // Each cable is one that's owned, is of the right kind, and is long enough for its path.
  claim every run in @runs {
    if run.cable is some(cable) {
      cable.bundle < @stock.size
        and 0 <= cable.number < @used[cable.bundle]
        and @stock[cable.bundle].kind == run.need.kind
        and @stock[cable.bundle].length >= run.length
    }
  }
  // No cable is used twice.
  claim every later in 0..@runs.size {
    every earlier in 0..later {
      @runs[later].cable is none or @runs[earlier].cable != @runs[later].cable
    }
  }
  // Nothing is bought while a cable that would do is left over.
  claim every run in @runs {
    every i in 0..@stock.size {
      if run.cable is none and @stock[i].kind == run.need.kind and @stock[i].length >= run.length {
        @used[i] == @stock[i].count
      }
    }
  }

// The `installed` cables stay where they are, with the lowest ranks first if there aren't enough.
// Of the other connections, the longest choose first, and each takes the shortest cable that will
// do. That leaves the fewest to buy, and makes them the short, cheap ones.
pub fn Wiring.new(
  rack: Rack,
  take stock: List<Bundle>,
  needs: [Need],
  installed: Map<Tie, Installed> = Map(),
) -> Wiring {
  claim result.rack == rack and result.stock == stock
  claim is_permutation(result.runs.map(run => run.need), needs)
  claim every need: Need {
    result.runs.count(run => run.need == need) == needs.count(it => it == need)
  }

  claim result.leaves_installed(installed)

  var wiring = Wiring { rack, used: List.filled(stock.size, 0), stock, runs: [] }
  var rest = List<Need>()
  by_rank = needs.sorted_by(need => rank_of(need, installed))
  for at, need in by_rank {
    invariant wiring.rack == rack and wiring.stock == old stock
    invariant is_permutation(wiring.runs.map(run => run.need) + rest, by_rank[..at])
    invariant every other: Need {
      wiring.runs.count(run => run.need == other) + rest.count(it => it == other)
        == by_rank[..at].count(it => it == other)
    }

    invariant every run in wiring.runs { wiring.has_installed(run, installed) }
    invariant every run in wiring.runs {
      every later in at..by_rank.size {
        rank_of(run.need, installed) <= rank_of(by_rank[later], installed)
      }
    }

    invariant every it in rest { wiring.cannot_keep(it, installed) }

    if wiring.installed_bundle(need, installed) is some(bundle) {
      wiring.connect(need, bundle)
    } else {
      rest.push(need)
    }
  }

  spec kept = wiring.runs
  longest_first = rest.sorted_by(need => -need.length(rack))
  for at, need in longest_first {
    invariant wiring.rack == rack and wiring.stock == old stock
    invariant wiring.runs.map(run => run.need) == kept.map(run => run.need) + longest_first[..at]
    invariant every other: Need {
      wiring.runs.count(run => run.need == other)
        == kept.count(run => run.need == other) + longest_first[..at].count(it => it == other)
    }

    invariant every it in longest_first { wiring.cannot_keep(it, installed) }
    invariant wiring.leaves_installed(installed)

    wiring.connect(need, wiring.shortest_spare(need.kind, need.length(rack)))
  }

  wiring
}

fn rank_of(need: Need, installed: Map<Tie, Installed>) -> (Bool, Int) {
  installed.get(need.tie())?.rank() else (false, 0)
}

// Each connection has the cable that was installed on it, unless it can't.
pub spec fn Wiring.leaves_installed(self, installed: Map<Tie, Installed>) -> Bool {
  every run in @runs {
    @has_installed(run, installed) or @cannot_keep(run.need, installed)
  }
}

pub spec fn Wiring.has_installed(self, run: Run, installed: Map<Tie, Installed>) -> Bool {
  was = installed.get(run.need.tie()) else return false
  now = @stock.get(run.cable?.bundle else -1) else return false
  now.length == was.length and now.color == was.color
}

// It had none, or that's too short, or each that's owned like it stays installed with a lower
// rank.
spec fn Wiring.cannot_keep(self, need: Need, installed: Map<Tie, Installed>) -> Bool {
  was = installed.get(need.tie()) else return true
  was.length < need.length(@rack) or every at, bundle in @stock {
    if (bundle.kind, bundle.length, bundle.color) == (need.kind, was.length, was.color) {
      @used[at] == bundle.count and every run in @runs {
        if run.cable?.bundle == at {
          @has_installed(run, installed) and rank_of(run.need, installed) <= was.rank()
        }
      }
    }
  }
}

fn Wiring.connect(edit self, need: Need, chosen: Size?) {
  proved require if chosen is some(bundle) {
    bundle < @stock.size and @would_do(bundle, need.kind, need.length(@rack))
  } else {
    every bundle in 0..@stock.size { not @would_do(bundle, need.kind, need.length(@rack)) }
  }

  var cable: Cable? = none
  if chosen is some(bundle) {
    cable = Cable { bundle, number: @used[bundle] }
    @used[bundle] += 1
  }

  @runs.push(Run { need, length: need.length(@rack), cable })
}

// The bundle that a connection's installed cable is from, if one is left and it's long enough.
fn Wiring.installed_bundle(self, need: Need, installed: Map<Tie, Installed>) -> Size? {
  sort = (try installed.get(need.tie())).sort_on(need.tie())
  length = need.length(@rack)
  for bundle in 0..@stock.size {
    if @stock[bundle].sort() == sort and @would_do(bundle, need.kind, length) { return bundle }
  }

  none
}

fn Wiring.would_do(self, bundle: Size, kind: CableKind, length: Int) -> Bool {
  @stock[bundle].kind == kind
    and @stock[bundle].length >= length
    and @used[bundle] < @stock[bundle].count
}

fn Wiring.shortest_spare(self, kind: CableKind, length: Int) -> Size? {
  claim if result is some(bundle) {
    bundle < @stock.size and @would_do(bundle, kind, length)
  } else {
    every bundle in 0..@stock.size { not @would_do(bundle, kind, length) }
  }

  var shortest: Size? = none
  for bundle in 0..@stock.size {
    if not @would_do(bundle, kind, length) { continue }
    if shortest is some(best) and @stock[best].length <= @stock[bundle].length { continue }
    shortest = bundle
  }

  shortest
}

// Shares out the owned cables among the `installed` ones, and gives the position of each one's
// bundle. Those that these runs leave where they are come first, and the others go by rank. One
// that gets none has been taken off the list.
pub fn Wiring.share_out(self, installed: Map<Tie, Installed>) -> Map<Tie, Int> {
  claim every tie, at in result {
    @stock.get(at) is some(bundle)
      and installed.get(tie) is some(cable)
      and (bundle.kind, bundle.length, bundle.color) == (tie.kind, cable.length, cable.color)
  }

  claim every run in @runs {
    if @has_installed(run, installed) { result.has(run.need.tie()) }
  }

  var found = Map<Tie, Int>(), left = @stock.map(it => Int(it.count))
  for done, run in @runs {
    invariant every it in @runs[..done] {
      if @has_installed(it, installed) { found.has(it.need.tie()) }
    }

    tie = run.need.tie()
    at = run.cable?.bundle else continue
    if installed.get(tie)?.sort_on(tie) != @stock[at].sort() { continue }
    found[tie] = at
    left[at] -= 1
  }

  others = installed.keys().filter(tie => not found.has(tie))
  for tie in others.sorted_by(it => installed[it].rank()) {
    sort = installed[tie].sort_on(tie)
    for at, bundle in @stock {
      if bundle.sort() != sort or left[at] == 0 { continue }
      found[tie] = at
      left[at] -= 1
      break
    }
  }

  found
}

// How many of each bundle are in the rack, whether or not these runs still want them there.
pub fn Wiring.installed_counts(self, installed: Map<Tie, Installed>) -> List<Int> {
  var counts = List.filled(@stock.size, 0)
  for _, at in @share_out(installed) { counts[at] += 1 }
  counts
}

pub fn Wiring.bundle_for(self, run: Run) -> Bundle? { @stock[(try run.cable).bundle] }

pub fn Wiring.missing(self) -> Int { @runs.count(run => run.cable is none) }
