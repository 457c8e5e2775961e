import ./requests { Release }
import ./river { Flow }
import ./samples { SmallFlow, at, sample_river }
import ./schedule { Schedule, Setting }

fn report_at_14(releases: [Release], readings: Map<Hour, Flow>) -> Text {
  idle = Schedule { from: at(9), opening_flow: 10, orders: Map() }
  describe(proposal.propose(sample_river(), releases, idle, readings, at(15)), at(14))
}

test "a quiet day takes one line" {
  expect report_at_14([], Map.of([9, 10, 11, 12, 13], hour => (at(hour), Flow(10))))
    == "The pending orders need no changes.\n"
}

test "a bad day has every section" {
  readings: Map<Hour, Flow> = Map.of_pairs([(at(9), 4), (at(10), 0), (at(11), 13)])
  expect report_at_14([Release { from: at(13), until: at(16), flow: 25 }], readings) == """
    Releases against orders
      from                  until                 units
      2027-03-01T09:00:00Z  2027-03-01T11:00:00Z     16  short
      2027-03-01T11:00:00Z  2027-03-01T12:00:00Z      3  over
      2027-03-01T12:00:00Z  2027-03-01T14:00:00Z     20  no reading, taken as released

    Units owed downstream
      released short              16
      released over               -3
      corrections already begun    0
      corrections in this plan   -13
      left owing                   0

    Requested but not ordered, by time at the gate
      from                  until                 units
      2027-03-01T13:00:00Z  2027-03-01T15:00:00Z     50  too late to order
      2027-03-01T15:00:00Z  2027-03-01T16:00:00Z      5  the gate can't open that fast

    Proposed orders (* is a change)
      from                  filed  proposed  correction
      2027-03-01T15:00:00Z     10        30           0  *
      2027-03-01T16:00:00Z     10        23          13  *
      2027-03-01T17:00:00Z     10        10           0


    """
}

data SmallRelease { start: SmallFlow, length: SmallFlow, quarter_flow: SmallFlow }

fn SmallRelease.release(self) -> Release {
  Release { from: at(9 + @start), until: at(10 + @start + @length), flow: @quarter_flow * 4 }
}

// Reads the table of proposed orders as the operator would, or returns none if there's no table.
fn orders_shown(report: Str) -> Map<Hour, Setting>? {
  rows = try report.cut_text("Proposed orders (* is a change)\n").1
  var orders = Map<Hour, Setting>()
  for row in rows.trim().lines()[1..] {
    cells = row.words().list()
    hour = Hour.read(cells[0]) else panic("a row begins with its hour")
    numbers = cells.filter_map(cell => cell.to_int())
    orders[hour] = Setting { flow: numbers[1], correction: numbers[2] }
  }

  orders
}

test "the orders that are shown are the ones that end up pending" (
  runs: [(List<SmallRelease>, SmallFlow); 2],
) {
  var schedule = Schedule { from: at(9), opening_flow: 10, orders: Map() }
  for (wanted, released) in runs {
    releases = wanted.map(small => small.release())
    readings = Map.of_pairs([(at(9), Flow(released))])
    var proposed = proposal.propose(sample_river(), releases, schedule, readings, at(15))
    shown = orders_shown(describe(proposed, at(14))) else copy schedule.orders
    while proposed.filing.next_order() is some(order) {
      schedule.orders[order.hour] = order.setting
    }

    expect schedule.orders == shown
  }
}
