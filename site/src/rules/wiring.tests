import ./fixtures { at, box }
import ./gear { CableLength, Count }

// It needs 600 mm, and 44.45 more for each unit of the rise.
fn rising(units: Int, kind: CableKind = :ethernet) -> Need {
  Need {
    kind,
    from: End { item: at(box(1), 1), panel: :back },
    to: End { item: at(box(2), 1 + units), panel: :back },
  }
}

fn ethernet(length: CableLength, count: Count = 1) -> Bundle {
  Bundle { id: length, kind: :ethernet, length, count }
}

// The length that each run needs and the length that it's given, or 0 if it has to be bought.
fn matched(stock: List<Bundle>, needs: [Need]) -> List<(Int, Int)> {
  wiring = Wiring(Rack {}, stock, needs)
  wiring.runs.map(run => (run.length, Int(wiring.bundle_for(run)?.length else 0)))
}

test "a cable that's a millimeter short, or of another kind, isn't used" {
  expect matched([ethernet(1489)], [rising(20)]) == [(1489, 1489)]
  expect matched([ethernet(1488)], [rising(20)]) == [(1489, 0)]
  expect matched([ethernet(5000)], [rising(20, kind: :usb)]) == [(1489, 0)]
}

test "a bundle runs out, and it's the shortest connection that's left to buy" {
  needs = [rising(2), rising(20), rising(10)]
  expect matched([ethernet(2000, count: 2)], needs) == [(1489, 2000), (1045, 2000), (689, 0)]
}

test "the shortest cable that will do is taken" {
  expect matched([ethernet(5000), ethernet(700), ethernet(1000)], [rising(2)]) == [(689, 700)]
}

type Rise = Int where 1 <= it <= 30

// Tries every way to hand out the cables. Returns the fewest to buy, and their least total length.
fn least_to_buy(needed: [Int], lengths: [Int]) -> (Int, Int) {
  first = needed.first() else return (0, 0)
  (count, total) = least_to_buy(needed[1..], lengths)
  var best = (count + 1, total + first)
  for i, length in lengths {
    if length < first { continue }
    rest = least_to_buy(needed[1..], lengths[..i].list() + lengths[i + 1..].list())
    if rest < best { best = rest }
  }

  best
}

test "with bundles of two kinds, no other matching buys fewer" (
  rises: List<(Rise, Bool)>,
  bundles: List<(Rise, Bool, Bool)>,
) {
  needs = rises.first_items(6)
    .map(((rise, is_usb)) => rising(rise, kind: if is_usb { :usb } else { :ethernet }))
  stock = bundles.first_items(3).map(((rise, is_usb, is_pair)) => Bundle {
    ..ethernet(600 + 45 * rise, count: if is_pair { 2 } else { 1 }),
    kind: if is_usb { :usb } else { :ethernet },
  })

  fewest = [CableKind.usb, :ethernet].sum(
    kind => least_to_buy(
      needs.filter(it => it.kind == kind).map(it => it.length(Rack {})),
      stock.filter(it => it.kind == kind).flat_map(it => List.filled(it.count, Int(it.length))),
    ).0
  )

  expect Wiring(Rack {}, stock, needs).missing() == fewest
}

test "no other matching buys fewer cables, or less cable" (rises: List<Rise>, cables: List<Rise>) {
  needs = rises.first_items(5).map(rise => rising(rise))
  lengths = cables.first_items(5).map(rise => 600 + 45 * rise)
  wiring = Wiring(Rack {}, lengths.map(length => ethernet(length)), needs)
  bought = wiring.runs.filter(run => run.cable is none).sum(run => run.length)
  expect (wiring.missing(), bought)
    == least_to_buy(needs.map(need => need.length(Rack {})), lengths)
}
