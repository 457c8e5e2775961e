// Adds an exact amount of water to the smoothed demand, or takes it out, as early as the limits
// allow.
part proofs/corrections

import ./river { Flow, Limits, max_units }
import ./smoothing { Reach }

// To add water, picture a line that starts at `level` and falls as fast as the gate may close, and
// raise each hour's demand to that line. A negative level takes water out by the mirror image, a
// line that rises. It's the demand that's cut, and not the flows, so its ramps shrink with it. The
// `senior` part of it is never cut.
fn amended_demand(demand: [Flow], senior: [Flow], limits: Limits, level: Int) -> List<Flow> {
  List.filled_by(demand.size, hour => {
    line = (level.abs() - limits.max_hourly_change * hour).clamp(0, max_units)
    if level >= 0 {
      max(demand[hour], line)
    } else {
      min(demand[hour], max(senior[hour], max_units - line))
    }
  })
}

// A higher level never has less in any hour, and level 0 is just the smoothed demand.
fn flows_at(demand: [Flow], senior: [Flow], reach: Reach, level: Int) -> List<Flow> {
  proved require demand.size == senior.size == reach.count
  proved require every i in 0..demand.size { senior[i] <= demand[i] }

  spec amended = amended_demand(demand, senior, reach.limits, level)
  claim reach.limits.allow(result) and reach.contains(result)
  claim reach.covers(result, amended) and reach.wastes_none(result, amended)
  claim if level == 0 { result == smoothing.smooth(demand, reach) }

  spec furthest = max_units + reach.limits.max_hourly_change * demand.size
  claim if level >= furthest {
    every i in 0..result.size { result[i] == reach.highest(i) }
  }

  claim if level <= -furthest { result == smoothing.smooth(senior, reach) }
  claim reach.covers(result, senior)

  smoothing.smooth(amended_demand(demand, senior, reach.limits, level), reach)
}

// Whether the gate is only open for demand that's met, or to ramp to or from it, give or take a
// unit.
pub spec fn serve_demand(flows: [Flow], demand: [Flow], reach: Reach) -> Bool {
  flows.size == demand.size and every i in 0..flows.size {
    flows[i] <= reach.lowest(i) or any j in 0..flows.size {
      met = min(demand[j], flows[j])
      met > reach.limits.minimum_flow
        and flows[i] + reach.limits.max_hourly_change * (i - j).abs() <= min(demand[j], met + 1)
    }
  }
}

// Smooths the demand and adds `amount`, which takes water out if it's negative. None is taken from
// the `senior` part of the demand.
pub fn amend(demand: [Flow], senior: [Flow], reach: Reach, amount: Int) -> List<Flow> {
  proved require demand.size == senior.size == reach.count
  proved require every i in 0..demand.size { senior[i] <= demand[i] }

  spec base = smoothing.smooth(demand, reach)
  claim reach.limits.allow(result)
  claim reach.contains(result) and reach.covers(result, senior)
  claim min(amount, 0) <= result.sum() - base.sum() <= max(amount, 0)

  // Adding water takes none from any hour.
  claim if amount >= 0 {
    every i in 0..result.size { result[i] >= base[i] }
  }

  // Taking water out leaves no ramp for demand that's been cut.
  claim if amount < 0 { serve_demand(result, demand, reach) }

  // It moves less than the whole amount only if there's no room for another unit in any hour.
  claim if result.sum() - base.sum() < amount {
    every i in 0..result.size { result[i] == reach.highest(i) }
  }

  claim if result.sum() - base.sum() > amount { result == smoothing.smooth(senior, reach) }

  // This level takes every hour as far as it can go.
  furthest = max_units + reach.limits.max_hourly_change * demand.size
  is_adding = amount >= 0
  var low = if is_adding { 0 } else { -furthest }, high = if is_adding { furthest } else { 0 }
  var lower = flows_at(demand, senior, reach, low), upper = flows_at(demand, senior, reach, high)
  total = amount + if is_adding { lower.sum() } else { upper.sum() }
  proof smoothing.are_least(
    reach,
    lower,
    amended_demand(demand, senior, reach.limits, low),
    upper,
    0,
  )
  if total <= lower.sum() { return lower }
  if total >= upper.sum() { return upper }

  while high - low > 1 {
    invariant low < high and if is_adding { low >= 0 } else { high <= 0 }
    invariant lower == flows_at(demand, senior, reach, low)
      and upper == flows_at(demand, senior, reach, high)
    invariant lower.sum() <= total < upper.sum()

    middle = low + (high - low) / 2
    flows = flows_at(demand, senior, reach, middle)
    if flows.sum() <= total {
      (low, lower) = (middle, flows)
    } else {
      (high, upper) = (middle, flows)
    }
  }

  proof smoothing.are_least(
    reach,
    lower,
    amended_demand(demand, senior, reach.limits, low),
    upper,
    0,
  )
  proof smoothing.are_least(
    reach,
    upper,
    amended_demand(demand, senior, reach.limits, high),
    lower,
    1,
  )
  proof if is_adding { smoothing.are_least(reach, base, demand, lower, 0) }
  flows = top_up(reach.limits, lower, upper, total)
  proof if not is_adding {
    cut_serves_demand(
      reach,
      demand,
      amended_demand(demand, senior, reach.limits, high),
      upper,
      flows,
    )
  }

  flows
}

// Gets to `total` by raising some hours from `lower` to `upper`, which is at most one unit more.
// Each ramp is raised from its foot, since it would otherwise be too steep: first the hours that
// the gate doesn't close from at full speed, in order, and then the rest, backward. A later run has
// to put the odd units that are left in the same hours, or it would change the plan.
fn top_up(limits: Limits, lower: [Flow], upper: [Flow], total: Int) -> List<Flow> {
  proved require limits.allow(lower) and limits.allow(upper) and lower.size == upper.size
  proved require every i in 0..lower.size { lower[i] <= upper[i] <= lower[i] + 1 }
  proved require lower.sum() <= total <= upper.sum()

  claim limits.allow(result) and result.size == lower.size and result.sum() == total
  claim every i in 0..result.size { lower[i] <= result[i] <= upper[i] }

  var flows = copy lower, left = total - lower.sum()
  for i in 1..flows.size {
    // In this order, the flows are within the limits wherever the units run out.
    invariant limits.allow(flows)
    invariant left >= 0 and flows.sum() + left == total
    invariant every j in 0..flows.size { lower[j] <= flows[j] <= upper[j] }
    invariant every j in 1..i {
      left == 0
        or lower[j] <= lower[j - 1] - limits.max_hourly_change
        or flows[j - 1] == upper[j - 1]
    }

    if left > 0 and lower[i] > lower[i - 1] - limits.max_hourly_change {
      left -= upper[i - 1] - flows[i - 1]
      flows[i - 1] = upper[i - 1]
    }
  }

  for i in reverse 0..flows.size {
    invariant left >= 0 and flows.sum() + left == total

    // While units are left, the first pass has raised every hour that it could.
    invariant every j in 1..flows.size {
      left == 0
        or lower[j] <= lower[j - 1] - limits.max_hourly_change
        or flows[j - 1] == upper[j - 1]
    }

    invariant every j in i..flows.size { left == 0 or flows[j] == upper[j] }

    if left > 0 {
      left -= upper[i] - flows[i]
      flows[i] = upper[i]
    }
  }

  flows
}
