// States what became of each request's water, by the orders as they're filed and the readings.
import csv
import ./hours { Hour }
import ./requests { Release }
import ./river { Flow }
import ./roster { Roster }
import ./schedule { Schedule, Setting }
import ./sharing { Ask }

pub data Delivery {
  released: Int = 0,
  missed: Int = 0,
  unread: Int = 0,
  to_come: Int = 0,
  not_ordered: Int = 0,
}

fn Delivery.add(edit self, more: Delivery) {
  @released += more.released
  @missed += more.missed
  @unread += more.unread
  @to_come += more.to_come
  @not_ordered += more.not_ordered
}

// What's known of an hour. A reading is counted from the minimum flow.
type Outcome = gauged(Flow) | unread | to_come

fn water_for_requests(setting: Setting, minimum_flow: Flow) -> Flow {
  max(setting.flow - max(setting.correction, 0) - minimum_flow, 0)
}

fn split_hour(water: Flow, asks: [Ask], outcome: Outcome) -> List<Delivery> {
  ordered = sharing.share(water, asks)
  var parts = List.filled_by(asks.size, i => Delivery { not_ordered: asks[i].units - ordered[i] })
  match outcome {
    :gauged(passed) => {
      due = List.filled_by(asks.size, i => Ask { ..asks[i], units: ordered[i] })
      for i, released in sharing.share(passed, due) {
        parts[i].released = released
        parts[i].missed = ordered[i] - released
      }
    }
    :unread => for i, units in ordered { parts[i].unread = units }
    :to_come => for i, units in ordered { parts[i].to_come = units }
  }

  parts
}

// Returns a delivery for each request. `readings` has none from before `accounts_from`.
pub fn tally(
  minimum_flow: Flow,
  releases: [Release],
  schedule: Schedule,
  readings: Map<Hour, Flow>,
  this_hour: Hour,
) -> List<Delivery> {
  proved require every release in releases { schedule.from <= release.from }

  count = releases.map(release => release.until.since(schedule.from)).max() else 0

  // This refuses the totals that a plan would.
  _ = requests.demand(releases, minimum_flow, schedule.from, count)

  var totals = List.filled(releases.size, Delivery {}), roster = Roster.new(releases)
  for i, setting in schedule.hourly(count) {
    hour = schedule.from.plus(i)
    outcome: Outcome = if hour >= this_hour {
      :to_come
    } else if readings.get(hour) is some(reading) {
      :gauged(max(reading - minimum_flow, 0))
    } else {
      :unread
    }

    roster.move_to(hour)
    parts = split_hour(water_for_requests(setting, minimum_flow), roster.asks(), outcome)
    for k, position in roster.leaving { totals[position].add(parts[k]) }
  }

  totals
}

pub fn to_csv(releases: [Release], totals: [Delivery]) -> Text {
  var out = csv.Writer.for_programs(',', line_ending: :lf)
  out.write_row([
    "line", "point", "priority", "requested", "released", "missed", "unread", "to_come",
    "not_ordered",
  ])
  for i, release in releases {
    (requested, total) = (release.flow * release.until.since(release.from), totals[i])
    out.write_row([
      "{release.line}",
      release.point,
      "{release.priority}",
      "{requested}",
      "{total.released}",
      "{total.missed}",
      "{total.unread}",
      "{total.to_come}",
      "{total.not_ordered}",
    ])
  }

  out.take_text()
}
