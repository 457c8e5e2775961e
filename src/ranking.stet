// Finds the priority that an overrun has to be taken from.
import ./hours { Hour }
import ./requests { Cutoff, Priority, Release, most_junior }
import ./river { Flow, Limits }
import ./schedule { Setting }
import ./smoothing { Reach, smooth }

// A cut that doesn't come out even may leave odd units on a request's closing ramp. Once the gate
// is on that ramp the request is over, so a new plan would give them to the juniors that were left
// out. For the filed plan to stand, the first of them counts as demand at that request's priority,
// and the rest are its ramp.
pub data OddUnit { position: Size, flow: Flow, priority: Priority }

// What competes for the pending hours, which begin at `from`.
pub data Ranking { releases: [Release], from: Hour, odd_unit: OddUnit? = none }

// `begun` has the settings up to `from`, back to the first request, and `filed` has those after.
pub fn Ranking.new(
  limits: Limits,
  releases: [Release],
  from: Hour,
  begun: [Setting],
  filed: [Setting],
) -> Ranking {
  Ranking { releases, from, odd_unit: filed_odd_unit(limits, releases, from, begun, filed) }
}

fn filed_odd_unit(
  limits: Limits,
  releases: [Release],
  from: Hour,
  begun: [Setting],
  filed: [Setting],
) -> OddUnit? {
  previous = try begun.last()
  if previous.correction >= 0 { return none }
  position = try one_above_closing(limits, previous.flow, filed)

  // The ramp is that of the most senior priority that would have had the gate further open by now,
  // but for being held back. If it has no juniors, the units stay where they are anyway.
  var priorities = releases.map(release => release.priority).sorted()
  priorities.dedup()
  _ = priorities.pop()
  for priority in priorities {
    past = demand_down_to(releases, limits, from.plus(-begun.size), begun.size, priority)
    held_back: List<Flow> =
      List.filled_by(begun.size, i => if begun[i].correction < 0 { past[i] } else { 0 })
    if smoothing.least_after(limits, held_back) > previous.flow {
      return OddUnit { position, flow: filed[position].flow, priority }
    }
  }

  none
}

// Finds the first hour that's just a unit above where closing at full speed would take the gate.
fn one_above_closing(limits: Limits, previous: Flow, filed: [Setting]) -> Size? {
  for i, setting in filed {
    if setting.flow == previous - limits.max_hourly_change * (i + 1) + 1 { return i }
  }

  none
}

fn demand_down_to(
  releases: [Release],
  limits: Limits,
  from: Hour,
  count: Size,
  cutoff: Cutoff,
) -> List<Flow> {
  requests.demand(releases, limits.minimum_flow, from, count, cutoff) catch _ {
    panic("the whole demand has been found to fit")
  }
}

// The demand if every request that's junior to `cutoff` is left out.
fn Ranking.demand(self, reach: Reach, cutoff: Cutoff) -> List<Flow> {
  var flows = demand_down_to(@releases, reach.limits, @from, reach.count, cutoff)
  if @odd_unit is some(odd) and odd.priority <= cutoff {
    flows[odd.position] = max(flows[odd.position], odd.flow)
  }

  flows
}

// `demand` is that of one priority and its seniors, and `senior` is that of the seniors alone.
pub data Tier { senior: List<Flow>, demand: List<Flow> }

// Returns the most senior tier that needs more than `total` units, ramps and all, or else the last.
pub fn Ranking.tier_to_cut(self, reach: Reach, total: Int) -> Tier {
  var met: Cutoff = 0, short: Cutoff = most_junior
  while short - met > 1 {
    middle = (met + short) / 2
    if smooth(@demand(reach, middle), reach).sum() <= total { met = middle } else { short = middle }
  }

  Tier { senior: @demand(reach, met), demand: @demand(reach, short) }
}
