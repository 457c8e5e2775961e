// The lemmas behind the claims of `Ranking.amend`.
part of ranking

proof fn seniors_want_less(
  ranking: Ranking,
  reach: Reach,
  priority: Priority,
  senior: [Flow],
  demand: [Flow],
) {
  require ranking.is_demand(senior, reach, priority - 1), ranking.is_demand(demand, reach, priority)

  claim every i in 0..senior.size { senior[i] <= demand[i] }
}

proof fn nobody_is_cut(ranking: Ranking, reach: Reach, demand: [Flow], flows: [Flow]) {
  require demand.size == reach.count, reach.covers(flows, demand)
  require every i in 0..demand.size { demand[i] >= ranking.wanted(reach.limits, i, most_junior) }

  claim ranking.spares_seniors(flows, reach)
}

// Flows that meet the seniors, and serve nothing junior, cut no priority for a junior one's sake.
proof fn juniors_go_first(
  ranking: Ranking,
  reach: Reach,
  priority: Priority,
  senior: [Flow],
  demand: [Flow],
  flows: [Flow],
) {
  require ranking.is_demand(senior, reach, priority - 1), ranking.is_demand(demand, reach, priority)
  require ranking.suits(reach), reach.covers(flows, senior)
  require corrections.serve_demand(flows, demand, reach)
    or (priority == most_junior and reach.covers(flows, demand))

  claim ranking.spares_seniors(flows, reach)
  claim if corrections.serve_demand(flows, demand, reach) {
    ranking.only_serves(flows, reach, most_junior)
  }

  if corrections.serve_demand(flows, demand, reach) {
    prove every cutoff: Cutoff {
      cutoff < priority or ranking.only_serves(flows, reach, cutoff)
    }
  }
}
