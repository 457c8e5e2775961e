// The lemma behind the claims of `share`.
part of sharing

// Rounding down loses less than a unit of each share.
proof fn rounding_loses_little(shortage: Shortage, asks: [Ask]) {
  spec senior = asked(asks, shortage.priority - 1)
  spec given = asks.sum(ask => shortage.least_share(ask)) - senior
  claim given * shortage.wanted
    <= (asked(asks, shortage.priority) - senior) * shortage.left
    <= (given + asks.count(ask => shortage.rounds(ask))) * shortage.wanted

  if asks.size > 0 { rounding_loses_little(shortage, asks[..asks.size - 1]) }
}
