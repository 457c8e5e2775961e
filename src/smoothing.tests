import ./samples { SmallFlow, SmallLimits, sample_limits }

fn smooth_from(previous: Flow, demand: [Flow], limits: Limits = sample_limits) -> List<Flow> {
  smooth(demand, Reach { limits, low: previous, high: previous, count: demand.size })
}

test "the gate opens ahead of a request and closes after it" {
  expect smooth_from(10, [10, 10, 10, 60, 10, 10, 10]) == [10, 20, 40, 60, 40, 20, 10]
}

test "the gate doesn't close fully between requests that are close together" {
  expect smooth_from(50, [50, 10, 50, 10, 10]) == [50, 30, 50, 30, 10]
}

test "a request that's too soon or too large gets what the gate can reach" {
  expect smooth_from(10, [90, 90, 10, 10, 10, 10]) == [30, 50, 30, 10, 10, 10]
  expect smooth_from(90, [500, 10, 10, 10, 10, 10]) == [100, 80, 60, 40, 20, 10]
}

test "no water is wasted: each hour has just what some hour needs of it" (
  small: SmallLimits,
  wanted: List<SmallFlow>,
) {
  limits = small.limits()

  // The idle hours on each side leave time for any ramp.
  idle = List.filled(30, limits.minimum_flow)
  demand = idle + wanted.map(flow => Flow(flow + limits.minimum_flow)) + idle

  for i, flow in smooth_from(limits.minimum_flow, demand, limits) {
    var needed = 0
    for j, other in demand {
      needed =
        max(needed, min(other, limits.maximum_flow) - limits.max_hourly_change * (i - j).abs())
    }

    expect flow == needed
  }
}
