import ./samples { SmallFlow, at }

test "a roster has each hour's requests in line order, however many hours it skips" (
  spans: List<(SmallFlow, SmallFlow)>,
  stops: List<SmallFlow>,
) {
  releases = spans.map(((start, length)) => Release {
    from: at(start),
    until: at(start + 1 + length),
    flow: 1,
  })

  var roster = Roster.new(releases)
  for hour in stops.sorted().map(stop => at(stop)) {
    roster.move_to(hour)
    positions: List<Size> = List.filled_by(releases.size, i => i)
    expect roster.leaving
      == positions.filter(i => releases[i].from <= hour and hour < releases[i].until)
  }
}
