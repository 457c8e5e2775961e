// States what became of each request's water, by the orders as they're filed and the readings.
import csv
import ./hours { Hour }
import ./requests { Release }
import ./river { Flow }
import ./roster { Roster }
import ./schedule { Schedule, Setting }
import ./sharing { Ask }

pub data Delivery {
  released: Int = 0,
  missed: Int = 0,
  unread: Int = 0,
  to_come: Int = 0,
  not_ordered: Int = 0,
}

spec fn Delivery.ordered(self) -> Int { @released + @missed + @unread + @to_come }

// Whether each of these units is in just one column.
spec fn Delivery.splits(self, units: Int) -> Bool {
  @released >= 0
    and @missed >= 0
    and @unread >= 0
    and @to_come >= 0
    and @not_ordered >= 0
    and @ordered() + @not_ordered == units
}

fn Delivery.add(edit self, more: Delivery) {
  @released += more.released
  @missed += more.missed
  @unread += more.unread
  @to_come += more.to_come
  @not_ordered += more.not_ordered
}

// What's known of an hour. A reading is counted from the minimum flow.
type Outcome = gauged(Flow) | unread | to_come

fn water_for_requests(setting: Setting, minimum_flow: Flow) -> Flow {
  max(setting.flow - max(setting.correction, 0) - minimum_flow, 0)
}

fn split_hour(water: Flow, asks: [Ask], outcome: Outcome) -> List<Delivery> {
  claim result.size == asks.size and every i in 0..asks.size { result[i].splits(asks[i].units) }
  claim result.sum(part => part.ordered()) == min(water, sharing.asked(asks, 99))
  claim result.sum(part => part.released)
    == if outcome is :gauged(passed) { min(passed, result.sum(part => part.ordered())) } else { 0 }

  ordered = sharing.share(water, asks)
  due = List.filled_by(asks.size, i => Ask { ..asks[i], units: ordered[i] })
  released = if outcome is :gauged(passed) {
    sharing.share(passed, due)
  } else {
    List.filled(asks.size, Flow(0))
  }

  parts = List.filled_by(asks.size, i => {
    not_ordered = asks[i].units - ordered[i]
    match outcome {
      :gauged(_) => Delivery {
        released: released[i],
        missed: ordered[i] - released[i],
        not_ordered,
      }
      :unread => Delivery { unread: ordered[i], not_ordered }
      :to_come => Delivery { to_come: ordered[i], not_ordered }
    }
  })

  prove parts.sum(part => part.ordered()) == ordered.sum()
  prove parts.sum(part => part.released) == released.sum()
  prove sharing.asked(due, 99) == ordered.sum()
  parts
}

// What's ordered in the schedule's first hours, apart from the minimum flow and water that's made
// up.
spec fn total_ordered(minimum_flow: Flow, schedule: Schedule, count: Int) -> Int {
  if count <= 0 or schedule.from.number + count > hours.last_number { return 0 }
  setting = schedule.setting_at(Hour { number: schedule.from.number + count - 1 })
  total_ordered(minimum_flow, schedule, count - 1)
    + max(min(setting.flow, setting.planned()) - minimum_flow, 0)
}

// What the gauge read above the minimum flow, in `count` hours.
spec fn total_gauged(minimum_flow: Flow, believed: Map<Hour, Flow>, from: Hour, count: Int) -> Int {
  if count <= 0 or from.number + count > hours.last_number { return 0 }
  reading = believed.get(Hour { number: from.number + count - 1 }) else 0
  total_gauged(minimum_flow, believed, from, count - 1) + max(reading - minimum_flow, 0)
}

spec fn requested_before(release: Release, hour: Int) -> Int {
  release.flow * max(min(release.until.number, hour) - release.from.number, 0)
}

// Adds one hour's parts to the totals of its requests.
fn credit(edit totals: List<Delivery>, roster: Roster, parts: [Delivery]) {
  spec releases = roster.releases
  spec leaving = roster.leaving
  proved require totals.size == releases.size and parts.size == leaving.size
  proved require every k in 0..parts.size { parts[k].splits(releases[leaving[k]].flow) }
  proved require every i in 0..totals.size {
    totals[i].splits(requested_before(releases[i], roster.reached))
  }

  claim totals.size == releases.size
  claim every i in 0..totals.size {
    totals[i].splits(requested_before(releases[i], roster.reached + 1))
  }

  claim totals.sum(part => part.ordered()) == (old totals + parts).sum(part => part.ordered())
  claim totals.sum(part => part.released) == (old totals + parts).sum(part => part.released)

  for k, position in roster.leaving {
    invariant totals.size == releases.size and every i in 0..totals.size {
      added = if leaving[..k].has(i) { releases[i].flow } else { 0 }
      totals[i].splits(requested_before(releases[i], roster.reached) + added)
    }

    totals[position].add(parts[k])
  }
}

// How many hours it is from `from` to the end of the last request.
fn hours_covered(releases: [Release], from: Hour) -> Size {
  claim every release in releases { release.until.since(from) <= result }
  claim result == 0 or any release in releases { release.until.since(from) == result }

  var count = 0
  for release in releases { count = max(count, release.until.since(from)) }
  count
}

// Returns a delivery for each request. `believed` has none from before `accounts_from`.
pub fn tally(
  minimum_flow: Flow,
  releases: [Release],
  schedule: Schedule,
  believed: Map<Hour, Flow>,
  this_hour: Hour,
) -> List<Delivery> {
  proved require every release in releases { schedule.from <= release.from }

  // Every requested unit is in exactly one column.
  claim if succeeds {
    result.size == releases.size and every i in 0..releases.size {
      result[i].splits(releases[i].flow * max(releases[i].until.since(releases[i].from), 0))
    }
  }

  // No more is credited than was ordered, and no more is called released than the gauge read.
  spec span = hours_covered(releases, schedule.from)
  claim if succeeds {
    result.sum(part => part.ordered()) <= total_ordered(minimum_flow, schedule, span)
  }

  claim if succeeds {
    result.sum(part => part.released) <= total_gauged(minimum_flow, believed, schedule.from, span)
  }

  count = hours_covered(releases, schedule.from)

  // This refuses the totals that a plan would.
  _ = requests.demand(releases, minimum_flow, schedule.from, count)

  var totals = List.filled(releases.size, Delivery {}), roster = Roster.new(releases)
  for i, setting in schedule.hourly(count) {
    invariant every k in 0..totals.size {
      totals[k].splits(requested_before(releases[k], schedule.from.number + i))
    }

    invariant totals.sum(part => part.ordered()) <= total_ordered(minimum_flow, schedule, i)
    invariant totals.sum(part => part.released)
      <= total_gauged(minimum_flow, believed, schedule.from, i)

    hour = schedule.from.plus(i)
    outcome: Outcome = if hour >= this_hour {
      :to_come
    } else if believed.get(hour) is some(reading) {
      :gauged(max(reading - minimum_flow, 0))
    } else {
      :unread
    }

    roster.move_to(hour)
    parts = split_hour(water_for_requests(setting, minimum_flow), roster.asks(), outcome)
    credit(edit totals, roster, parts)
  }

  totals
}

pub fn to_csv(releases: [Release], totals: [Delivery]) -> Text {
  var out = csv.Writer.for_programs(',', line_ending: :lf)
  out.write_row([
    "line", "point", "priority", "requested", "released", "missed", "unread", "to_come",
    "not_ordered",
  ])
  for i, release in releases {
    (requested, total) = (release.flow * release.until.since(release.from), totals[i])
    out.write_row([
      "{release.line}",
      release.point,
      "{release.priority}",
      "{requested}",
      "{total.released}",
      "{total.missed}",
      "{total.unread}",
      "{total.to_come}",
      "{total.not_ordered}",
    ])
  }

  out.take_text()
}
