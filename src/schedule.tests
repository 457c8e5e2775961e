import ./samples { at }

test "the gate holds each order's flow until the next, but not its correction" {
  orders =
    Map.of_pairs([(at(4), Setting { flow: 15 }), (at(2), Setting { flow: 30, correction: 5 })])
  schedule = Schedule { from: at(1), opening_flow: 10, orders }
  expect schedule.hourly(5).map(setting => setting.flow) == [10, 30, 30, 15, 15]
  expect schedule.hourly(5).map(setting => setting.correction) == [0, 5, 0, 0, 0]
  expect schedule.last_change() == at(4)
}
