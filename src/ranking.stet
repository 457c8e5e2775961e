// Takes an overrun from the most junior priority first.
part proofs/ranking

import ./corrections
import ./hours { Hour }
import ./requests { Cutoff, Priority, Release, most_junior }
import ./river { Flow, Limits }
import ./schedule { Setting }
import ./smoothing { Reach, smooth }

// A cut that doesn't come out even may leave odd units on a request's closing ramp. Once the gate
// is on that ramp the request is over, so a new plan would give them to the juniors that were left
// out. For the filed plan to stand, the first of them counts as demand at that request's priority,
// and the rest are its ramp.
pub data OddUnit { position: Size, flow: Flow, priority: Priority }

// What competes for the pending hours, which begin at `from`.
pub data Ranking { releases: [Release], from: Hour, odd_unit: OddUnit? = none }

// `begun` has the settings up to `from`, back to the first request, and `filed` has those after.
pub fn Ranking.new(
  limits: Limits,
  releases: [Release],
  from: Hour,
  begun: [Setting],
  filed: [Setting],
) -> Ranking {
  Ranking { releases, from, odd_unit: filed_odd_unit(limits, releases, from, begun, filed) }
}

pub spec fn priorities_differ(releases: [Release]) -> Bool {
  opaque

  any senior in releases {
    any junior in releases { senior.priority < junior.priority }
  }
}

fn filed_odd_unit(
  limits: Limits,
  releases: [Release],
  from: Hour,
  begun: [Setting],
  filed: [Setting],
) -> OddUnit? {
  claim if result is some(odd) {
    begun.last() is some(latest)
      and latest.correction < 0
      and odd.position < filed.size
      and odd.flow == filed[odd.position].flow
      and odd.flow == latest.flow - limits.max_hourly_change * (odd.position + 1) + 1
  }

  claim result is none or priorities_differ(releases)

  previous = try begun.last()
  if previous.correction >= 0 { return none }
  position = try one_above_closing(limits, previous.flow, filed)

  // The ramp is that of the most senior priority that would have had the gate further open by now,
  // but for being held back. If it has no juniors, the units stay where they are anyway.
  last = try releases.max_by(release => release.priority)
  for priority in 1..last.priority {
    if not releases.any(release => release.priority == priority) { continue }
    past = demand_down_to(releases, limits, from.plus(-begun.size), begun.size, priority)
    held_back: List<Flow> =
      List.filled_by(begun.size, i => if begun[i].correction < 0 { past[i] } else { 0 })
    if smoothing.least_after(limits, held_back) > previous.flow {
      return OddUnit { position, flow: filed[position].flow, priority }
    }
  }

  none
}

// Finds the first hour that's just a unit above where closing at full speed would take the gate.
fn one_above_closing(limits: Limits, previous: Flow, filed: [Setting]) -> Size? {
  for i, setting in filed {
    if setting.flow == previous - limits.max_hourly_change * (i + 1) + 1 { return i }
  }

  none
}

fn demand_down_to(
  releases: [Release],
  limits: Limits,
  from: Hour,
  count: Size,
  cutoff: Cutoff,
) -> List<Flow> {
  claim result.size == count and every i in 0..count {
    result[i] == limits.minimum_flow + requests.requested_down_to(releases, from.number + i, cutoff)
  }

  requests.demand(releases, limits.minimum_flow, from, count, cutoff) catch _ {
    panic("the whole demand has been found to fit")
  }
}

// The flow that this priority and its seniors want in a pending hour.
pub spec fn Ranking.wanted(self, limits: Limits, position: Int, cutoff: Int) -> Int {
  limits.minimum_flow + requests.requested_down_to(@releases, @from.number + position, cutoff)
}

// Whether any odd unit is on the ramp down from where the gate is.
pub spec fn Ranking.suits(self, reach: Reach) -> Bool {
  if @odd_unit is some(odd) {
    odd.flow == reach.low - reach.limits.max_hourly_change * (odd.position + 1) + 1
  } else {
    true
  }
}

spec fn Ranking.is_demand(self, flows: [Flow], reach: Reach, cutoff: Int) -> Bool {
  flows.size == reach.count and every i in 0..flows.size {
    kept = if @odd_unit is some(odd) and odd.priority <= cutoff and odd.position == i {
      odd.flow
    } else {
      0
    }

    flows[i] == max(@wanted(reach.limits, i, cutoff), kept)
  }
}

// The demand if every request that's junior to `cutoff` is left out.
fn Ranking.demand(self, reach: Reach, cutoff: Cutoff) -> List<Flow> {
  claim @is_demand(result, reach, cutoff)

  var flows = demand_down_to(@releases, reach.limits, @from, reach.count, cutoff)
  if @odd_unit is some(odd) and odd.priority <= cutoff {
    flows[odd.position] = max(flows[odd.position], odd.flow)
  }

  flows
}

// Returns the most senior priority that can't be met out of `total` units, ramps and all, or else
// the last.
fn Ranking.priority_to_cut(self, reach: Reach, total: Int) -> Priority {
  claim result == 1 or smooth(@demand(reach, result - 1), reach).sum() <= total
  claim result == most_junior or total < smooth(@demand(reach, result), reach).sum()

  var met: Cutoff = 0, short: Cutoff = most_junior
  while short - met > 1 {
    middle = (met + short) / 2
    if smooth(@demand(reach, middle), reach).sum() <= total { met = middle } else { short = middle }
  }

  short
}

// Whether this priority or a senior one gets less than the gate could pass.
pub spec fn Ranking.cuts(self, flows: [Flow], reach: Reach, cutoff: Int) -> Bool {
  any i in 0..min(flows.size, reach.count) {
    flows[i] < min(@wanted(reach.limits, i, cutoff), reach.highest(i))
  }
}

// Whether the gate is only open for water that this priority or a senior one gets, give or take a
// unit.
pub spec fn Ranking.only_serves(self, flows: [Flow], reach: Reach, cutoff: Int) -> Bool {
  opaque

  step = reach.limits.max_hourly_change
  flows.size == reach.count and every i in 0..flows.size {
    flows[i] <= reach.lowest(i)
      or (@odd_unit is not none and flows[i] <= reach.low - step * (i + 1) + 1)
      or any j in 0..flows.size {
        met = min(@wanted(reach.limits, j, cutoff), flows[j])
        met > reach.limits.minimum_flow and flows[i] + step * (i - j).abs() <= met + 1
      }
  }
}

// Whether the gate never opens for a request while a senior one is cut.
pub spec fn Ranking.spares_seniors(self, flows: [Flow], reach: Reach) -> Bool {
  opaque

  every cutoff: Cutoff {
    if @cuts(flows, reach, cutoff) { @only_serves(flows, reach, cutoff) }
  }
}

// Smooths the whole demand and adds `amount`. If that's negative, the most junior requests are left
// out, until cutting one priority is enough.
pub fn Ranking.amend(self, demand: [Flow], reach: Reach, amount: Int) -> List<Flow> {
  proved require demand.size == reach.count and @suits(reach)
  proved require every i in 0..demand.size { demand[i] == @wanted(reach.limits, i, most_junior) }

  spec base = smooth(demand, reach)
  claim reach.limits.allow(result) and reach.contains(result)

  // It moves less than the whole amount only if there's no room for another unit in any hour.
  claim if result.sum() < base.sum() + amount {
    every i in 0..result.size { result[i] == reach.highest(i) }
  }

  claim if result.sum() > base.sum() + amount {
    every i in 0..result.size { result[i] == reach.lowest(i) }
  }

  claim if @odd_unit is none and amount >= 0 {
    every i in 0..result.size { result[i] >= base[i] }
  }

  claim if @odd_unit is none and amount < 0 { @only_serves(result, reach, most_junior) }
  claim @spares_seniors(result, reach)

  if @odd_unit is none and amount >= 0 {
    uncut = corrections.amend(demand, demand, reach, amount)
    proof nobody_is_cut(self, reach, demand, uncut)
    return uncut
  }

  total = smooth(demand, reach).sum() + amount
  priority = @priority_to_cut(reach, total)
  (senior, kept) = (@demand(reach, priority - 1), @demand(reach, priority))
  proof seniors_want_less(self, reach, priority, senior, kept)
  prove if priority == most_junior and @odd_unit is none { kept == demand }
  prove if priority == 1 {
    every flow in senior { flow == reach.limits.minimum_flow }
  }

  flows = corrections.amend(kept, senior, reach, total - smooth(kept, reach).sum())
  prove flows.sum() <= total or priority == 1
  prove flows.sum() >= total or priority == most_junior
  proof juniors_go_first(self, reach, priority, senior, kept, flows)
  flows
}
