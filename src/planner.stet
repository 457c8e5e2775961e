// Chooses the setting for each pending hour: the smoothed demand, and corrections on top of it.
import ./hours
import ./ranking { Ranking }
import ./requests { most_junior }
import ./river { Flow, Limits, max_units }
import ./schedule { Setting, is_safe, total_correction }
import ./smoothing { Reach }

// How long the gate takes to close from this flow, or from its maximum if that's less.
pub fn closing_hours(limits: Limits, flow: Int) -> Size {
  opening = flow.clamp(limits.minimum_flow, limits.maximum_flow) - limits.minimum_flow
  opening.ceil_div(limits.max_hourly_change)
}

// All that a plan depends on, apart from the correction that's due.
pub data Planner {
  limits: Limits,
  // The flow that's wanted in each pending hour.
  demand: [Flow],
  ranking: Ranking,
  // The setting in the last begun hour, and the flow that the requests up to then needed in it.
  previous: Setting,
  was_needed: Flow,
}

pub fn Planner.reach(self) -> Reach {
  Reach { limits: @limits, low: @previous.flow, high: @previous.flow, count: @demand.size }
}

// The pending orders play no part in the total, so corrections that were filed earlier are replaced
// and never added to.
pub fn Planner.settings(self, due: Int) -> List<Setting> {
  proved require @is_consistent()

  claim result.size == @demand.size
  claim is_safe(@limits, @previous.flow, result)

  // The gate holds its last setting for ever, so it mustn't be left open.
  claim result.last() == Setting { flow: @limits.minimum_flow }

  // The corrections come to exactly what's due, unless the gate can't go any further in any hour.
  claim if total_correction(result) > due { @is_most_closed(result) }
  claim if total_correction(result) < due { @is_most_open(result) }

  // So only a correction that's already under way can lead to more being made up than is due.
  claim if @previous.correction <= 0 { total_correction(result) <= max(due, 0) }

  // Nothing is held back, unless there's an overrun or a correction under way.
  claim if due >= 0 and @previous.correction == 0 {
    every setting in result { setting.correction >= 0 }
  }

  claim @plans_the_demand(result)
  claim @plans_only_the_demand(result)

  // An overrun leaves no more of a ramp than the rest needs.
  claim if due < 0 and @previous.correction >= 0 {
    @ranking.only_serves(result.map(setting => setting.flow), @reach(), most_junior)
  }

  // Nor does anything else that cuts a request, and then the gate doesn't open for its juniors.
  claim @ranking.spares_seniors(result.map(setting => setting.flow), @reach())

  reach = @reach()

  // The plan carries on from what was planned, and not from where the gate is. So the water that
  // passes while the gate closes after a correction counts as part of that correction. The clamp
  // only matters for an order that was edited by hand.
  was_planned = @previous.planned().clamp(0, max_units)
  plan_reach = Reach {
    ..reach,
    // A request that was held back and then withdrawn leaves nothing to close from.
    low: min(was_planned, max(@previous.flow, @was_needed)),
    high: max(was_planned, @previous.flow),
  }

  planned = smoothing.smooth(@demand, plan_reach)
  uncut = smoothing.smooth(@demand, reach)
  proof if @previous.correction >= 0 { smoothing.are_least(plan_reach, planned, @demand, uncut, 0) }
  prove if @previous.correction >= 0 { planned.sum() <= uncut.sum() }

  flows = @ranking.amend(@demand, reach, planned.sum() + due - uncut.sum())
  corrected = with_corrections(flows, planned)
  prove if @previous.correction <= 0 and flows.sum() > planned.sum() + due {
    every i in 0..flows.size { flows[i] <= planned[i] }
  }

  prove if @previous.correction <= 0 and flows.sum() > planned.sum() + due {
    flows.sum() <= planned.sum()
  }

  corrected
}

fn with_corrections(flows: [Flow], planned: [Flow]) -> List<Setting> {
  require flows.size == planned.size

  claim result.size == flows.size
  claim every i in 0..flows.size {
    result[i].flow == flows[i] and result[i].planned() == planned[i]
  }

  claim total_correction(result) == flows.sum() - planned.sum()

  var corrected = List<Setting>()
  for i, flow in flows {
    corrected.push(Setting { flow, correction: flow - planned[i] })
  }

  corrected
}

// ## Terms for claims

// Whether the gate can get within the limits at once and close in time, and the ranking is for this
// demand and this gate.
pub spec fn Planner.is_consistent(self) -> Bool {
  closing_hours(@limits, @previous.flow) < @demand.size <= hours.last_number
    and @previous.flow >= @limits.minimum_flow - @limits.max_hourly_change
    and @previous.flow <= @limits.maximum_flow + @limits.max_hourly_change
    and (every i in 0..@demand.size { @demand[i] == @ranking.wanted(@limits, i, most_junior) })
    and (@ranking.odd_unit is none or @previous.correction < 0)
    and @ranking.suits(@reach())
}

pub spec fn Planner.is_most_closed(self, plan: [Setting]) -> Bool {
  every i in 0..plan.size { plan[i].flow == @limits.least_flow(@previous.flow, i + 1) }
}

pub spec fn Planner.is_most_open(self, plan: [Setting]) -> Bool {
  every i in 0..plan.size { plan[i].flow == @reach().highest(i) }
}

// Whether all that's asked for, and within the gate's reach, is planned.
pub spec fn Planner.plans_the_demand(self, plan: [Setting]) -> Bool {
  every i in 0..plan.size { plan[i].planned() >= min(@demand[i], @reach().highest(i)) }
}

// Whether nothing else is, apart from ramps.
pub spec fn Planner.plans_only_the_demand(self, plan: [Setting]) -> Bool {
  closing_from = max(min(@previous.flow, @previous.planned()), @was_needed)
  every i in 0..plan.size {
    plan[i].planned() <= @limits.least_flow(closing_from, i + 1)
      or smoothing.is_demanded(@limits, @demand, i, plan[i].planned())
  }
}
