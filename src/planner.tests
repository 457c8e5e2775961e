import ./ledger
import ./requests { Release }
import ./samples { SmallFlow, SmallLimits, SmallPriority, at, sample_limits }

// Plans for requests that all have the same priority.
fn unranked_settings(
  limits: Limits,
  demand: [Flow],
  previous: Setting,
  was_needed: Flow,
  due: Int,
) -> List<Setting> {
  from = at(0)
  releases = List.filled_by(demand.size, i => Release {
    from: from.plus(i),
    until: from.plus(i + 1),
    flow: demand[i] - limits.minimum_flow,
  })

  Planner { limits, demand, ranking: Ranking { releases, from }, previous, was_needed }.settings(
    due
  )
}

// Returns the flow and the correction in the first four hours.
fn outline(wanted: [Flow], previous: Setting, due: Int) -> List<(Int, Int)> {
  demand = wanted + List.filled(8, Flow(10))
  unranked_settings(sample_limits, demand, previous, was_needed: 10, due)[..4]
    .map(each_hour => (Int(each_hour.flow), Int(each_hour.correction)))
}

const idle = Setting { flow: 10 }

test "a shortfall is made up as soon as there's room" {
  expect outline([30, 30], idle, 25) == [(30, 0), (42, 12), (23, 13), (10, 0)]
}

test "an overrun comes out of the next request, but never out of the minimum flow" {
  expect outline([10, 25], idle, -6) == [(10, 0), (19, -6), (10, 0), (10, 0)]
  expect outline([10, 25], idle, -99) == [(10, 0), (10, -15), (10, 0), (10, 0)]
}

test "closing the gate after a correction counts toward it" {
  expect outline([], Setting { flow: 50, correction: 40 }, 20)
    == [(30, 20), (10, 0), (10, 0), (10, 0)]
}

test "if a correction turns out not to be owed, what passes as the gate closes is taken back" {
  expect outline([10, 10, 30, 30], Setting { flow: 50, correction: 40 }, 0)
    == [(30, 20), (10, 0), (10, -20), (30, 0)]
}

test "an urgent request makes use of a gate that's open for a correction" {
  expect outline([70], Setting { flow: 50, correction: 40 }, 0)
    == [(70, 0), (50, 0), (30, 0), (10, 0)]
}

test "a gate that was held back for too long serves the request before it releases the rest" {
  held_back = Setting { flow: 10, correction: -40 }
  expect outline([70], held_back, -100) == [(30, -40), (10, -40), (10, -20), (10, 0)]
  expect outline([70], held_back, -70) == [(30, -40), (35, -15), (15, -15), (10, 0)]
}

// The least flow in each hour that serves all of `demand` and closes the gate from `previous`.
fn least_flows(limits: Limits, previous: Int, demand: [Int]) -> List<Int> {
  List.filled_by(demand.size, i => {
    var flow = max(limits.minimum_flow, previous - limits.max_hourly_change * (i + 1))
    for j, other in demand {
      flow = max(flow, other - limits.max_hourly_change * (i - j).abs())
    }

    flow
  })
}

test "an overrun is taken from the earliest requested hours, and from their ramps" (
  small: SmallLimits,
  opening: SmallFlow,
  wanted: [SmallFlow?; 6],
  overrun: u8,
) {
  limits = small.limits()
  previous = Setting { flow: small.minimum + min(opening, small.headroom) }
  demand =
    wanted.map(flow => Flow(small.minimum + (flow else 0))) + List.filled(25, limits.minimum_flow)

  // The model takes one unit at a time from the first hour that still has a request.
  var kept = List.filled_by(demand.size, i => {
    min(demand[i], min(previous.flow + small.change * (i + 1), limits.maximum_flow))
  })

  total = least_flows(limits, previous.flow, kept).sum() - overrun
  while least_flows(limits, previous.flow, kept).sum() > total {
    first = kept.find_where(flow => flow > small.minimum) else break
    kept[first] -= 1
  }

  model = least_flows(limits, previous.flow, kept)
  plan = unranked_settings(limits, demand, previous, was_needed: previous.flow, due: -Int(overrun))
  expect plan.sum(setting => setting.flow) == max(total, model.sum())
  for i, setting in plan { expect model[i] <= setting.flow <= model[i] + 1 }
}

test "an overrun is taken from the most junior priority first, and then from its earliest hours" (
  small: SmallLimits,
  opening: SmallFlow,
  wanted: [[(SmallPriority, SmallFlow)?; 2]; 6],
  overrun: u8,
) {
  limits = small.limits()
  previous = Setting { flow: small.minimum + min(opening, small.headroom) }
  var releases = List<Release>(), demand = List.filled(31, limits.minimum_flow)
  for hour, asks in wanted {
    for (rank, flow) in asks.filter_map(ask => ask) {
      releases.push(Release { from: at(hour), until: at(hour + 1), flow, priority: rank.priority })
      demand[hour] += flow
    }
  }

  // The model takes one unit at a time from the first request in that order that has any left.
  var kept = copy demand
  total = least_within_reach(limits, previous.flow, kept).sum() - overrun
  for release in releases.sorted_by(asked => (-asked.priority, asked.from.number)) {
    for _ in 0..release.flow {
      if least_within_reach(limits, previous.flow, kept).sum() <= total { break }
      kept[release.from.since(at(0))] -= 1
    }
  }

  model = least_within_reach(limits, previous.flow, kept)
  ranking = Ranking { releases, from: at(0) }
  planner = Planner { limits, demand, ranking, previous, was_needed: previous.flow }
  plan = planner.settings(due: -Int(overrun))
  expect plan.sum(setting => setting.flow) == max(total, model.sum())
  for i, setting in plan { expect model[i] <= setting.flow <= model[i] + 1 }
}

fn least_within_reach(limits: Limits, previous: Int, demand: [Flow]) -> List<Int> {
  least_flows(limits, previous, List.filled_by(demand.size, i => {
    min(demand[i], min(previous + limits.max_hourly_change * (i + 1), limits.maximum_flow))
  }))
}

data Mishap { wanted: SmallFlow, is_missed: Bool }

test "planning again every hour delivers the first plan's water exactly, whatever is missed" (
  small: SmallLimits,
  mishaps: List<Mishap>,
) {
  limits = small.limits()
  quiet = List.filled(mishaps.size * 5 + 80, limits.minimum_flow)
  demand = mishaps.map(mishap => Flow(limits.minimum_flow + mishap.wanted)) + quiet
  var setting = Setting { flow: limits.minimum_flow }, entries = List<ledger.Entry>()
  var total_released = 0
  first_plan = unranked_settings(limits, demand, setting, was_needed: setting.flow, due: 0)

  for hour in 0..demand.size - 25 {
    was_needed = smoothing.least_after(limits, demand[..hour])
    setting = unranked_settings(
      limits,
      demand[hour..],
      setting,
      was_needed,
      ledger.account(entries).owed,
    )[0]
    is_missed = hour < mishaps.size and mishaps[hour].is_missed
    released: Flow = if is_missed { 0 } else { setting.flow }
    total_released += released
    entries.push(ledger.Entry { hour: at(hour), setting, verdict: :believed(released) })
  }

  // A gate with no room above the minimum flow can't make anything up, so that all stays owed.
  missed = mishaps.count(mishap => mishap.is_missed)
  still_owed = if small.headroom == 0 { missed * limits.minimum_flow } else { 0 }
  expect ledger.account(entries).owed == still_owed
  expect total_released + still_owed == first_plan[..entries.size].sum(planned => planned.flow)
}
