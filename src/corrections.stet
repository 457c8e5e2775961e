// Adds an exact amount of water to smooth flows, or takes it out, as early as the limits allow.
import ./hours { HourCount }
import ./river { Flow, max_units }
import ./smoothing { Reach }

// To add water, picture a line that starts at some level and falls as fast as the gate may close.
// Each hour is raised to that line, or as near as it can reach, so a higher level adds more and the
// flows stay smooth. Taking water out is the mirror image.
data Amendment { base: [Flow], reach: Reach, is_adding: Bool } where base.size == reach.count

type Level = Int where it >= -max_units

fn Amendment.flow(self, hour: HourCount, level: Level) -> Flow {
  line = level - @reach.limits.max_hourly_change * hour
  if @is_adding {
    max(@base[hour], min(line, @reach.highest(hour)))
  } else {
    min(@base[hour], max(-line, @reach.lowest(hour)))
  }
}

fn Amendment.flows(self, level: Level) -> List<Flow> {
  claim @moved(result) >= 0

  List.filled_by(@base.size, hour => @flow(hour, level))
}

fn Amendment.moved(self, flows: [Flow]) -> Int {
  if @is_adding { flows.sum() - @base.sum() } else { @base.sum() - flows.sum() }
}

// Adds `amount` to the flows, which takes water out if it's negative.
pub fn amend(base: [Flow], reach: Reach, amount: Int) -> List<Flow> {
  proved require reach.limits.allow(base) and reach.contains(base)

  claim reach.limits.allow(result)
  claim reach.contains(result)
  claim min(amount, 0) <= result.sum() - base.sum() <= max(amount, 0)

  // Adding water takes none from any hour.
  claim if amount >= 0 {
    every i in 0..result.size { result[i] >= base[i] }
  }

  // It moves less than the whole amount only if there's no room for another unit in any hour.
  claim result.sum() - base.sum() == amount or every i in 0..result.size {
    result[i] == if amount >= 0 { reach.highest(i) } else { reach.lowest(i) }
  }

  amendment = Amendment { base, reach, is_adding: amount >= 0 }
  units = amount.abs()

  // The low level changes nothing, and the high one takes every hour as far as it can go.
  var low: Level = -max_units
  var high: Level = max_units + reach.limits.max_hourly_change * base.size
  if amendment.moved(amendment.flows(high)) <= units { return amendment.flows(high) }

  prove amendment.flows(low) == base
  while high - low > 1 {
    // The amount stays between what the two levels move.
    invariant amendment.moved(amendment.flows(low)) <= units
    invariant amendment.moved(amendment.flows(high)) > units

    middle = low + (high - low) / 2
    if amendment.moved(amendment.flows(middle)) <= units { low = middle } else { high = middle }
  }

  amendment.top_up(low, units)
}

// Moves exactly `units`, which is more than `level` moves and less than the next level does. The
// odd units go to the later hours, where they flatten the line. Earlier, they'd make it too steep.
fn Amendment.top_up(self, level: Level, units: Int) -> List<Flow> {
  proved require @reach.limits.allow(@base) and @reach.contains(@base)
  proved require level < Int.max_value()
  proved require @moved(@flows(level)) <= units < @moved(@flows(level + 1))

  claim @reach.limits.allow(result)
  claim @reach.contains(result)
  claim result.sum() - @base.sum() == if @is_adding { units } else { -units }
  claim if @is_adding {
    every i in 0..result.size { result[i] >= @base[i] }
  }

  var flows = @flows(level), left = units - @moved(flows), hour = flows.size
  while left > 0 and hour > 0 {
    invariant flows.size == @base.size and 0 <= hour <= flows.size
    invariant every i in 0..flows.size {
      flows[i] == @flow(i, if i < hour { level } else { level + 1 })
    }

    invariant flows.sum() - @base.sum() == if @is_adding { units - left } else { left - units }

    hour -= 1
    flow = @flow(hour, level + 1)
    left -= (flow - flows[hour]).abs()
    flows[hour] = flow
  }

  prove if hour == 0 { flows == @flows(level + 1) }
  flows
}
