import ./samples { SmallFlow, SmallLimits, at, sample_limits }

// Returns the hour, flow and correction of each write that takes these orders to `wanted`.
fn writes(orders: [(Int, Setting)], wanted: [Setting]) -> List<(Int, Int, Int)> {
  pending = Schedule {
    from: at(0),
    opening_flow: 10,
    orders: Map.of(orders, ((hour, setting)) => (at(hour), setting)),
  }

  var filing = Filing.new(sample_limits, pending, pending.hourly(wanted.size), wanted)
  var written = List<(Int, Int, Int)>()
  while filing.next_order() is some(order) {
    written.push((order.hour.since(at(0)), order.setting.flow, order.setting.correction))
  }

  written
}

fn plain(flows: [Flow]) -> List<Setting> { flows.map(flow => Setting { flow }) }

test "the order that closes the gate is written before the one that opens it" {
  expect writes([], plain([30, 30, 30, 10])) == [(3, 10, 0), (0, 30, 0)]
}

test "a peak is built from its sides" {
  expect writes([], plain([30, 50, 30, 10]))
    == [(1, 10, 0), (0, 30, 0), (2, 10, 0), (1, 30, 0), (3, 10, 0), (2, 30, 0), (1, 50, 0)]
}

test "a correction that moves is taken out before it's put back" {
  correction = Setting { flow: 15, correction: 5 }
  expect writes([(1, correction), (2, Setting { flow: 10 })], [correction] + plain([10, 10]))
    == [(1, 10, 0), (0, 15, 5)]
}

data Wish { flow: SmallFlow, planned: SmallFlow? }

// Follows the wishes as closely as the limits allow. An hour with no wish has no order.
fn safe_schedule(limits: Limits, wishes: [Wish?]) -> Schedule {
  var flow = limits.minimum_flow, orders = Map<Hour, Setting>()
  for hour, maybe in wishes {
    wish = maybe else continue
    flow = wish.flow
      .clamp(flow - limits.max_hourly_change, flow + limits.max_hourly_change)
      .clamp(limits.minimum_flow, limits.maximum_flow)
    orders[at(hour)] = Setting {
      flow,
      correction: flow - (wish.planned.map(units => Flow(units)) else flow),
    }
  }

  Schedule { from: at(0), opening_flow: limits.minimum_flow, orders }
}

test "any safe schedule becomes any other, and is safe after every write" (
  small: SmallLimits,
  wishes: List<(Wish?, Wish?)>,
) {
  limits = small.limits()
  var pending = safe_schedule(limits, wishes.map(pair => pair.0))
  filed = pending.hourly(wishes.size)
  wanted = safe_schedule(limits, wishes.map(pair => pair.1)).hourly(wishes.size)
  most_corrected = max(filed.sum(hour => hour.correction), wanted.sum(hour => hour.correction))

  var filing = Filing.new(limits, pending, filed, wanted)
  while filing.next_order() is some(order) {
    pending.orders[order.hour] = order.setting
    var previous = pending.opening_flow
    for setting in pending.hourly(wishes.size) {
      expect limits.minimum_flow <= setting.flow <= limits.maximum_flow
      expect (setting.flow - previous).abs() <= limits.max_hourly_change
      previous = setting.flow
    }

    expect pending.orders.values().sum(setting => setting.correction) <= most_corrected
  }

  expect pending.hourly(wishes.size) == wanted
}
