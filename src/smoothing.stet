// Smooths the wanted flows into ones that the gate may follow.
part proofs/smoothing

import ./hours { HourCount }
import ./river { Flow, Limits }

// The flows that the gate can get to in each of the next `count` hours, if it falls from `low` or
// rises from `high`, and has to be back at the minimum flow in the last of them.
pub data Reach { limits: Limits, low: Flow, high: Flow, count: HourCount } where low <= high

pub fn Reach.lowest(self, hour: HourCount) -> Flow {
  @bounded(hour, @low - @limits.max_hourly_change * (hour + 1))
}

pub fn Reach.highest(self, hour: HourCount) -> Flow {
  @bounded(hour, @high + @limits.max_hourly_change * (hour + 1))
}

fn Reach.bounded(self, hour: HourCount, flow: Int) -> Flow {
  closing = @limits.minimum_flow + @limits.max_hourly_change * (@count - 1 - hour)
  min(flow, closing).clamp(@limits.minimum_flow, @limits.maximum_flow)
}

pub fn Reach.nearest(self, hour: HourCount, flow: Flow) -> Flow {
  max(@lowest(hour), min(flow, @highest(hour)))
}

pub spec fn Reach.contains(self, flows: [Flow]) -> Bool {
  flows.size == @count and every i in 0..flows.size { @lowest(i) <= flows[i] <= @highest(i) }
}

// Whether each hour gets as much of its demand as is within reach.
pub spec fn Reach.covers(self, flows: [Flow], demand: [Flow]) -> Bool {
  flows.size == demand.size
    and every i in 0..flows.size { @nearest(i, demand[i]) <= flows[i] <= @highest(i) }
}

// Whether this hour needs all of `flow` for its own demand, or to ramp to or from another hour's.
pub spec fn is_demanded(limits: Limits, demand: [Flow], hour: Int, flow: Int) -> Bool {
  any other in 0..demand.size {
    flow + limits.max_hourly_change * (hour - other).abs()
      <= min(demand[other], limits.maximum_flow)
  }
}

// Whether each hour has just what it takes to close the gate, or to meet demand that's within
// reach.
pub spec fn Reach.wastes_none(self, flows: [Flow], demand: [Flow]) -> Bool {
  every i in 0..flows.size {
    flows[i] <= @lowest(i) or any j in 0..demand.size {
      flows[i] + @limits.max_hourly_change * (i - j).abs() <= min(demand[j], @highest(j))
    }
  }
}

// Returns the least flow that the gate can have in the last of these hours, if it met their demand.
pub fn least_after(limits: Limits, demand: [Flow]) -> Flow {
  claim result == 0 or is_demanded(limits, demand, demand.size - 1, result)

  var least: Flow = 0
  for flow in demand {
    least = max(min(flow, limits.maximum_flow), least - limits.max_hourly_change)
  }

  least
}

// Opens the gate ahead of each rise and closes it after each fall, so that smoothing never takes
// water from a request that's within reach.
pub fn smooth(demand: [Flow], reach: Reach) -> List<Flow> {
  claim reach.limits.allow(result)
  claim reach.covers(result, demand)
  claim reach.wastes_none(result, demand)

  step = reach.limits.max_hourly_change
  var flows = List.filled_by(demand.size, i => reach.nearest(i, demand[i]))
  for i in 1..flows.size {
    invariant reach.covers(flows, demand) and reach.wastes_none(flows, demand)
    invariant every j in 1..i { flows[j] >= flows[j - 1] - step }

    flows[i] = max(flows[i], flows[i - 1] - step)
  }

  for i in reverse 1..flows.size {
    invariant reach.covers(flows, demand) and reach.wastes_none(flows, demand)
    invariant every j in 1..flows.size { flows[j] >= flows[j - 1] - step }
    invariant every j in i..flows.size { flows[j - 1] >= flows[j] - step }

    flows[i - 1] = max(flows[i - 1], flows[i] - step)
  }

  flows
}
