import ./samples { SmallFlow, SmallLimits, sample_limits }

fn no_seniors(demand: [Flow]) -> List<Flow> { List.filled(demand.size, 0) }

fn amend_from_idle(base: [Flow], amount: Int) -> List<Flow> {
  amend(
    base,
    no_seniors(base),
    Reach { limits: sample_limits, low: 10, high: 10, count: base.size },
    amount,
  )
}

test amend_from_idle {
  [10, 10, 10, 10, 10], 0    => [10, 10, 10, 10, 10]
  [10, 10, 10, 10, 10], 1    => [11, 10, 10, 10, 10]
  [10, 10, 10, 10, 10], 41   => [30, 30, 11, 10, 10]
  [10, 10, 10, 10, 10], 42   => [30, 31, 11, 10, 10]
  [10, 10, 10, 10, 10], 999  => [30, 50, 50, 30, 10]
  [30, 50, 50, 30, 10], -1   => [30, 49, 50, 30, 10]
  [30, 50, 50, 30, 10], -40  => [10, 30, 50, 30, 10]
  [30, 50, 50, 30, 10], -999 => [10, 10, 10, 10, 10]
  [10, 10, 50, 10, 10], -1   => [10, 30, 49, 30, 10]
  [10, 10, 50, 10, 10], -2   => [10, 30, 49, 29, 10]
  [10, 10, 50, 10, 10], -3   => [10, 29, 49, 29, 10]
  [10, 10, 50, 10, 10], -79  => [10, 10, 11, 10, 10]
  [10, 10, 50, 10, 10], -80  => [10, 10, 10, 10, 10]
}

test "the whole amount is moved, or all that there's room for" (
  small: SmallLimits,
  previous: SmallFlow,
  demand: List<SmallFlow>,
  amount: i8,
) {
  reach = Reach { limits: small.limits(), low: previous, high: previous, count: demand.size }
  base = smoothing.smooth(demand.map(flow => Flow(flow)), reach)
  least = List.filled_by(demand.size, i => reach.lowest(i)).sum()
  most = List.filled_by(demand.size, i => reach.highest(i)).sum()
  expect amend(base, no_seniors(base), reach, amount).sum()
    == (base.sum() + amount).clamp(least, most)
}
