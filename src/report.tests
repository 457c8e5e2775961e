import json
import ./requests { Release }
import ./river { River }
import ./samples {
  SmallFlow, SmallRelease, at, believing, edited_river, river_json, sample_river, write,
}
import ./schedule { Schedule, Setting }
import ./screening { Screened }

fn report_at_14(releases: [Release], screened: Screened) -> Text {
  idle = Schedule { from: at(9), opening_flow: 10, orders: Map() }
  describe(proposal.propose(sample_river(), releases, idle, screened, at(15)), releases, at(14))
}

test "a quiet day takes two lines" {
  expect report_at_14([], believing([(9, 10), (10, 10), (11, 10), (12, 10), (13, 10)]))
    == "Owed at {at(14)}: 0\n\nThe pending orders need no changes.\n"
}

test "a bad day has every section" {
  screened = believing([(9, 4), (10, 0), (11, 13)])
  late = Release { from: at(13), until: at(16), flow: 25, point: "mill", travel_hours: 2, line: 2 }
  expect report_at_14([late], screened) == """
    Releases against orders
      from                  until                 units
      2027-03-01T09:00:00Z  2027-03-01T11:00:00Z     16  short
      2027-03-01T11:00:00Z  2027-03-01T12:00:00Z      3  over
      2027-03-01T12:00:00Z  2027-03-01T14:00:00Z     20  no reading, taken as released

    Owed at 2027-03-01T14:00:00Z: 13

    Units owed downstream
      released short              16
      released over               -3
      corrections already begun    0
      corrections in this plan   -13
      left owing                   0

    Requested but not ordered, by time at the gate
      from                  until                 units
      2027-03-01T13:00:00Z  2027-03-01T15:00:00Z     50  too late to order
      2027-03-01T15:00:00Z  2027-03-01T16:00:00Z      5  the gate can't open that fast

    Who goes short, by time at the point
      line  point  from                  until                 units
         2  mill   2027-03-01T15:00:00Z  2027-03-01T17:00:00Z     50  too late to order
         2  mill   2027-03-01T17:00:00Z  2027-03-01T18:00:00Z      5  the gate can't open that fast

    Proposed orders (* is a change)
      from                  filed  proposed  correction
      2027-03-01T15:00:00Z     10        30           0  *
      2027-03-01T16:00:00Z     10        23          13  *
      2027-03-01T17:00:00Z     10        10           0


    """
}

// Reads the table of proposed orders as the operator would, or returns none if there's no table.
fn orders_shown(report: Str) -> Map<Hour, Setting>? {
  rows = try report.cut_text("Proposed orders (* is a change)\n").1
  var orders = Map<Hour, Setting>()
  for row in rows.trim().lines()[1..] {
    cells = row.words().list()
    hour = Hour.read(cells[0]) else panic("a row begins with its hour")
    numbers = cells.filter_map(cell => cell.to_int())
    orders[hour] = Setting { flow: numbers[1], correction: numbers[2] }
  }

  orders
}

test "the orders that are shown are the ones that end up pending" (
  runs: [(List<SmallRelease>, SmallFlow); 2],
) {
  var schedule = Schedule { from: at(9), opening_flow: 10, orders: Map() }
  for (wanted, released) in runs {
    releases = wanted.map(small => small.for_sample_river())
    screened = believing([(9, released)])
    proposed = proposal.propose(sample_river(), releases, schedule, screened, at(15))
    shown = orders_shown(describe(proposed, releases, at(14))) else copy schedule.orders
    write(edit schedule, proposed.filing)
    expect schedule.orders == shown
  }
}

// Adds up a section's units for each reason.
fn units_by_reason(text: Str) -> List<Int> {
  Obstacle.all.map(obstacle => {
    rows = text.lines().filter_map(line => line.strip_suffix(explain(obstacle)))
    rows.sum(row => row.words().last()?.to_int() else panic("a row has its units"))
  })
}

test "the units that are listed by request are those that are listed by hour" (
  wanted: List<SmallRelease>,
  released: u16,
) {
  releases = wanted.map(small => small.for_sample_river())
  idle = Schedule { from: at(9), opening_flow: 10, orders: Map() }
  screened = believing([(9, released)])
  unmet = proposal.propose(sample_river(), releases, idle, screened, at(15)).unmet
  expect units_by_reason(shortages_section(unmet, releases))
    == units_by_reason(unmet_section(unmet))
}

// Copies the report's "Owed at" hour and figure into the river file, as the operator would.
fn moved_on(report: Str, tolerance: Int) -> River {
  line = report.lines().first_where(line => line.starts_with("Owed at "))
  expect line is not none
  (hour, some(figure)) =
    (line else "").trim_prefix("Owed at ").cut_text(": ") else panic("no figure")
  json.decode_strict<River>(edited_river(river_json, river => {
    river.accounts_from = Hour.read(hour) else panic("no hour")
    river.opening_balance = figure.to_int() else panic("no number")
    river.tolerance = tolerance
  }))
}

// Proposes from just what the services would be asked for.
fn propose_at(
  now: Int,
  first_open: Int,
  river: River,
  releases: [Release],
  schedule: Schedule,
  screened: Screened,
) -> Proposal {
  from = proposal.first_hour_needed(river, releases, at(now))
  flow_before = schedule.hourly(from.since(schedule.from)).last()?.flow else schedule.opening_flow
  var orders = copy schedule.orders, kept = copy screened
  orders.retain((hour, _) => hour >= from)
  kept.believed.retain((hour, _) => hour >= river.accounts_from)
  sent = Schedule { from, opening_flow: flow_before, orders }
  proposal.propose(river, releases, sent, kept, at(first_open))
}

// What happens in one hour. A late run is within 5 minutes of the next.
data Shift {
  wanted: [SmallRelease?; 2]?,
  is_late: Bool,
  moves_accounts: Bool,
  writes: SmallFlow,
  released: u8?,
}

test "moving the accounts on makes no difference to the orders, then or later" (
  shifts: [Shift; 14],
  tolerance: u8?,
) {
  river = River { ..sample_river(), tolerance: tolerance else 0 }
  var schedule = Schedule { from: at(9), opening_flow: 10, orders: Map() }
  var moved = river, releases = List<Release>(), screened = Screened {}
  for i, shift in shifts {
    now = 9 + i
    first_open = now + if shift.is_late { 2 } else { 1 }
    if shift.wanted is some(rows) { releases = rows.filter_map(row => row?.for_sample_river()) }
    if shift.moves_accounts {
      before = propose_at(now, first_open, moved, releases, schedule, screened)
      moved = moved_on(describe(before, releases, at(now)), river.tolerance)
    }

    steps = propose_at(now, first_open, moved, releases, schedule, screened).filing
    unmoved = propose_at(now, first_open, river, releases, schedule, screened).filing
    expect steps.hours == unmoved.hours and steps.target == unmoved.target

    write(edit schedule, steps, shift.writes)
    if shift.released is some(units) { screened.believed[at(now)] = units }
  }
}
