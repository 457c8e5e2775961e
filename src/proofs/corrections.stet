// The lemma behind the claims of `amend`.
part of corrections

proof fn cut_serves_demand(
  reach: Reach,
  demand: [Flow],
  cut: [Flow],
  upper: [Flow],
  flows: [Flow],
) {
  require demand.size == cut.size == upper.size == flows.size == reach.count
  require reach.covers(upper, cut), reach.wastes_none(upper, cut)
  require every i in 0..flows.size { cut[i] <= demand[i] and flows[i] <= upper[i] <= flows[i] + 1 }

  claim serve_demand(flows, demand, reach)
}
