// The lemma that smoothed flows can't be any lower.
part of smoothing

// Flows that waste none are the least that meet the demand. Others that come within `spare` units
// of the demand come as near to these.
pub proof fn are_least(reach: Reach, flows: [Flow], demand: [Flow], others: [Flow], spare: Int) {
  require flows.size == demand.size == others.size == reach.count
  require reach.wastes_none(flows, demand), reach.limits.allow(others)
  require every i in 0..demand.size { reach.nearest(i, demand[i]) <= others[i] + spare }

  claim every i in 0..flows.size { flows[i] <= others[i] + spare }

  // The others can't fall away from a demand any faster than its ramp does.
  prove every i in 0..others.size {
    every j in 0..others.size {
      others[j] <= others[i] + reach.limits.max_hourly_change * (i - j).abs()
    }
  }
}
