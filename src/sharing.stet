// Divides one hour's water among the requests that leave the gate in it.
part proofs/sharing

import ./requests { Priority, most_junior }
import ./river { Flow }

pub data Ask { priority: Priority, units: Flow }

// What's asked for at this priority and all those senior to it.
pub spec fn asked(asks: [Ask], priority: Int) -> Int {
  asks.sum(ask => if ask.priority <= priority { ask.units } else { 0 })
}

fn total_down_to(asks: [Ask], priority: Int) -> Int {
  claim result == asked(asks, priority)

  var total = 0
  for ask in asks {
    if ask.priority <= priority { total += ask.units }
  }

  total
}

// The priority at which the water runs out, which has only `left` for the `wanted` that it asks.
data Shortage { priority: Priority, left: Int, wanted: Int } where 0 <= left < wanted

fn find_shortage(water: Flow, asks: [Ask]) -> Shortage? {
  claim (result is none) == (asked(asks, 99) <= water)
  claim if result is some(found) {
    found.left == water - asked(asks, found.priority - 1)
      and found.wanted == asked(asks, found.priority) - asked(asks, found.priority - 1)
  }

  if total_down_to(asks, most_junior) <= water { return none }

  var met = 0, short = most_junior
  while short - met > 1 {
    // The water runs out after `met`, and no later than `short`.
    invariant asked(asks, met) <= water < asked(asks, short)

    middle = (met + short) / 2
    if total_down_to(asks, middle) <= water { met = middle } else { short = middle }
  }

  senior = total_down_to(asks, met)
  Shortage { priority: short, left: water - senior, wanted: total_down_to(asks, short) - senior }
}

spec fn Shortage.least_share(self, ask: Ask) -> Int {
  if ask.priority == @priority { return ask.units * @left / @wanted }
  if ask.priority < @priority { ask.units } else { 0 }
}

fn Shortage.rounded_share(self, ask: Ask) -> Flow {
  claim result == @least_share(ask)

  if ask.priority < @priority { return ask.units }
  if ask.priority > @priority { return 0 }
  ask.units.mul_div(@left, @wanted, :floor) else panic("a share is less than the whole")
}

// Whether rounding down leaves this short, though some of the water is for its priority.
fn Shortage.rounds(self, ask: Ask) -> Bool { ask.priority == @priority and ask.units > 0 }

// Returns a share for each of `asks`, which are in line order.
pub fn share(water: Flow, asks: [Ask]) -> List<Flow> {
  claim result.size == asks.size and every i in 0..asks.size { result[i] <= asks[i].units }

  // No unit is given twice, and none is kept from a request that's short.
  claim result.sum() == min(water, asked(asks, 99))

  // A priority is met if there's enough for it and its seniors, and gets nothing that they need.
  claim every i in 0..asks.size {
    if asked(asks, asks[i].priority) <= water { result[i] == asks[i].units }
  }

  claim every i in 0..asks.size {
    if asked(asks, asks[i].priority - 1) > water { result[i] == 0 }
  }

  // Otherwise its requests share what the seniors leave, in proportion, to within a unit.
  claim every i in 0..asks.size {
    (senior, with_peers) = (asked(asks, asks[i].priority - 1), asked(asks, asks[i].priority))
    if senior <= water < with_peers {
      0 <= result[i] - asks[i].units * (water - senior) / (with_peers - senior) <= 1
    }
  }

  prove every p: Int {
    every q: Int {
      if p <= q { asked(asks, p) <= asked(asks, q) }
    }
  }

  shortage = find_shortage(water, asks) else return asks.map(ask => ask.units)
  var shares = asks.map(ask => shortage.rounded_share(ask))
  var spare = water - shares.sum()
  proof rounding_loses_little(shortage, asks)
  prove shares.sum() == asks.sum(ask => shortage.least_share(ask))
  for i, ask in asks {
    invariant 0 <= spare <= asks[i..].count(later => shortage.rounds(later))
    invariant shares.size == asks.size and shares.sum() + spare == water
    invariant every j in 0..asks.size {
      extra = shares[j] - shortage.least_share(asks[j])
      extra == 0 or (extra == 1 and j < i and shortage.rounds(asks[j]))
    }

    if spare > 0 and shortage.rounds(ask) {
      shares[i] += 1
      spare -= 1
    }
  }

  shares
}
