import ./samples { SmallFlow, SmallPriority }

fn shares_of(water: Flow, asks: [(Priority, Flow)]) -> List<Flow> {
  share(water, asks.map(((priority, units)) => Ask { priority, units }))
}

test shares_of {
  5, []                               => []
  90, [(2, 60), (1, 60)]              => [30, 60]
  90, [(1, 30), (99, 25), (99, 45)]   => [30, 22, 38]
  500, [(1, 30), (99, 25)]            => [30, 25]
  1, [(5, 0), (6, 1), (5, 1), (5, 1)] => [0, 0, 1, 0]
}

test "the largest flows are shared exactly" {
  expect shares_of(9_000_000_001, [(99, 6_000_000_000), (99, 4_000_000_000)])
    == [5_400_000_001, 3_600_000_000]
}

// NOTES.md allows for this, under "Who goes short".
test "rounding can give a request less of more water" {
  asks: [(Priority, Flow)] = [(1, 1), (1, 1), (1, 3), (1, 3)]
  expect shares_of(2, asks) == [1, 1, 0, 0] and shares_of(3, asks) == [1, 0, 1, 1]
}

data SmallAsk { rank: SmallPriority, units: SmallFlow }

fn SmallAsk.ask(self) -> Ask { Ask { priority: @rank.priority, units: @units } }

// The rule for sharing, as README.md words it.
fn model(water: Int, asks: [Ask]) -> List<Flow> {
  var shares = List.filled(asks.size, Flow(0))
  for priority in 1..=99 {
    wanted = asks.filter(ask => ask.priority == priority).sum(ask => ask.units)
    if wanted == 0 { continue }
    left = min(water - shares.sum(), wanted)
    for i, ask in asks {
      if ask.priority == priority { shares[i] = ask.units * left / wanted }
    }

    for i, ask in asks {
      if ask.priority == priority and shares[i] < ask.units and shares.sum() < water {
        shares[i] += 1
      }
    }
  }

  shares
}

test "water is shared as a plain model shares it" (water: u8, wanted: List<SmallAsk>) {
  asks = wanted.map(small => small.ask())
  expect share(water, asks) == model(water, asks)
}

test "leaving out the juniors changes nobody's share" (
  water: u8,
  wanted: List<SmallAsk>,
  last: SmallPriority,
) {
  asks = wanted.map(small => small.ask())
  var kept = List<Flow>()
  for i, units in share(water, asks) {
    if asks[i].priority <= last.priority { kept.push(units) }
  }

  expect share(water, asks.filter(ask => ask.priority <= last.priority)) == kept
}
