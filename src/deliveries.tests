import ./samples { SmallFlow, SmallRelease, at }

// An order has its flow and its correction.
data SmallHour { order: (u8, i8)?, reading: u8? }

test "each request's delivery is what a plain model finds for it, hour by hour" (
  wanted: List<SmallRelease>,
  history: [SmallHour; 14],
  minimum_flow: SmallFlow,
  now: SmallFlow,
) {
  releases = wanted.map(small => small.for_one_morning())
  var schedule = Schedule { from: at(0), opening_flow: 30, orders: Map() }
  var believed = Map<Hour, Flow>()
  var water = List<Int>(), flow = 30
  for hour, past in history {
    if past.order is some((ordered, correction)) {
      flow = ordered / 4
      schedule.orders[at(hour)] = Setting { flow, correction: correction / 8 }
      water.push(max(flow - minimum_flow - max(Int(correction / 8), 0), 0))
    } else {
      water.push(max(flow - minimum_flow, 0))
    }

    if past.reading is some(units) { believed[at(hour)] = units / 4 }
  }

  for i, total in tally(minimum_flow, releases, schedule, believed, at(now)) {
    var model = Delivery {}
    for hour in releases[i].from.since(at(0))..releases[i].until.since(at(0)) {
      var asks = releases.map(other => Ask {
        priority: other.priority,
        units: if other.from <= at(hour) and at(hour) < other.until { other.flow } else { 0 },
      })

      ordered = sharing.share(water[hour], asks)
      model.not_ordered += releases[i].flow - ordered[i]
      if hour >= now {
        model.to_come += ordered[i]
      } else if believed.get(at(hour)) is some(reading) {
        for k, units in ordered { asks[k].units = units }
        released = sharing.share(max(reading - minimum_flow, 0), asks)[i]
        model.released += released
        model.missed += ordered[i] - released
      } else {
        model.unread += ordered[i]
      }
    }

    expect total == model
  }
}

test "a point's name is quoted if it has to be" {
  release = Release { from: at(1), until: at(3), flow: 4, point: `mill, "old"`, line: 2 }
  expect to_csv([release], [Delivery { to_come: 8 }]).lines()[1]
    == `2,"mill, ""old""",99,8,0,0,0,8,0`
}
