import ./fixtures { at, box }
import ./gear { CableLength, Count }

// It needs 600 mm, and 44.45 more for each unit of the rise.
fn rising(units: Int, kind: CableKind = :ethernet) -> Need {
  Need {
    kind,
    from: End { item: at(box(1), 1), panel: :back },
    to: End { item: at(box(2), 1 + units), panel: :back },
  }
}

fn ethernet(length: CableLength, count: Count = 1) -> Bundle {
  Bundle { id: length, kind: :ethernet, length, count }
}

// The length that each run needs and the length that it's given, or 0 if it has to be bought.
fn matched(stock: List<Bundle>, needs: [Need]) -> List<(Int, Int)> {
  wiring = Wiring(Rack {}, stock, needs)
  wiring.runs.map(run => (run.length, Int(wiring.bundle_for(run)?.length else 0)))
}

test "a cable that's a millimeter short, or of another kind, isn't used" {
  expect matched([ethernet(1489)], [rising(20)]) == [(1489, 1489)]
  expect matched([ethernet(1488)], [rising(20)]) == [(1489, 0)]
  expect matched([ethernet(5000)], [rising(20, kind: :usb)]) == [(1489, 0)]
}

test "a bundle runs out, and it's the shortest connection that's left to buy" {
  needs = [rising(2), rising(20), rising(10)]
  expect matched([ethernet(2000, count: 2)], needs) == [(1489, 2000), (1045, 2000), (689, 0)]
}

test "the shortest cable that will do is taken" {
  expect matched([ethernet(5000), ethernet(700), ethernet(1000)], [rising(2)]) == [(689, 700)]
}

type Rise = Int where 1 <= it <= 30

// Tries every way to hand out the cables. Returns the fewest to buy, and their least total length.
fn least_to_buy(needed: [Int], lengths: [Int]) -> (Int, Int) {
  first = needed.first() else return (0, 0)
  (count, total) = least_to_buy(needed[1..], lengths)
  var best = (count + 1, total + first)
  for i, length in lengths {
    if length < first { continue }
    rest = least_to_buy(needed[1..], lengths[..i].list() + lengths[i + 1..].list())
    if rest < best { best = rest }
  }

  best
}

test "with bundles of two kinds, no other matching buys fewer" (
  rises: List<(Rise, Bool)>,
  bundles: List<(Rise, Bool, Bool)>,
) {
  needs = rises.first_items(6)
    .map(((rise, is_usb)) => rising(rise, kind: if is_usb { :usb } else { :ethernet }))
  stock = bundles.first_items(3).map(((rise, is_usb, is_pair)) => Bundle {
    ..ethernet(600 + 45 * rise, count: if is_pair { 2 } else { 1 }),
    kind: if is_usb { :usb } else { :ethernet },
  })

  fewest = [CableKind.usb, :ethernet].sum(
    kind => least_to_buy(
      needs.filter(it => it.kind == kind).map(it => it.length(Rack {})),
      stock.filter(it => it.kind == kind).flat_map(it => List.filled(it.count, Int(it.length))),
    ).0
  )

  expect Wiring(Rack {}, stock, needs).missing() == fewest
}

test "no other matching buys fewer cables, or less cable" (rises: List<Rise>, cables: List<Rise>) {
  needs = rises.first_items(5).map(rise => rising(rise))
  lengths = cables.first_items(5).map(rise => 600 + 45 * rise)
  wiring = Wiring(Rack {}, lengths.map(length => ethernet(length)), needs)
  bought = wiring.runs.filter(run => run.cable is none).sum(run => run.length)
  expect (wiring.missing(), bought)
    == least_to_buy(needs.map(need => need.length(Rack {})), lengths)
}

fn black(number: Int, length: CableLength) -> Installed {
  Installed { number, length, color: :black }
}

// The length of the cable that each of the `needs` is given, in their order.
fn given(stock: List<Bundle>, needs: [(Need, Installed?)]) -> List<Int> {
  told_apart = List.filled_by(needs.size, which => Need { ..needs[which].0, which })
  installed = Map.of_pairs(told_apart.filter_map(need => (need.tie(), try needs[need.which].1)))
  wiring = Wiring(Rack {}, stock, told_apart, installed: installed)
  wiring.runs
    .sorted_by(run => run.need.which)
    .map(run => Int(wiring.bundle_for(run)?.length else 0))
}

test "an installed cable stays, though a swap would save a purchase" {
  stock = [ethernet(700), ethernet(2000)]
  expect given(stock, [(rising(2), black(1, 2000)), (rising(20), none)]) == [2000, 0]
  expect given(stock, [(rising(2), none), (rising(20), none)]) == [700, 2000]
}

test "an installed cable that's a millimeter short is freed for another connection" {
  length = each(1488, 1489)
  expect given([ethernet(length)], [(rising(20), black(1, length)), (rising(2), none)])
    == if length == 1489 { [1489, 0] } else { [0, 1488] }
}

test "if fewer are owned than installed, the lowest codes keep theirs, from any bundle that's alike" {
  needs = [
    (rising(9), some(black(10, 2000))), (rising(1), black(9, 2000)), (rising(2), black(2, 2000)),
  ]
  expect given([ethernet(2000, count: 2)], needs) == [0, 2000, 2000]
  expect given([ethernet(2000), ethernet(1500), ethernet(2000)], needs) == [1500, 2000, 2000]
}

test "a cable of another color or kind isn't taken for the installed one" {
  other = each(Bundle { ..ethernet(2000), color: :red }, Bundle { ..ethernet(2000), kind: :usb })
  expect given([other, ethernet(700)], [(rising(2), black(1, 2000))]) == [700]
}
