import ./river { Limits, Tolerance, max_units }
import ./samples { SmallFlow, SmallLimits, SmallRelease, at, believing, sample_river, write }

fn release(from: Int, until: Int, flow: Flow) -> Release {
  Release { from: at(from), until: at(until), flow }
}

fn empty_schedule() -> Schedule { Schedule { from: at(0), opening_flow: 10, orders: Map() } }

fn small_river(small: SmallLimits, tolerance: Tolerance = 0) -> River {
  River { ..sample_river(), limits: small.limits(), accounts_from: at(0), tolerance }
}

fn Proposal.net_correction(self) -> Int { @filing.target.sum(setting => setting.correction) }

fn Proposal.left_owing(self) -> Int { @account.owed - @net_correction() }

// Proposes during the hour `now`, and makes all of the proposal's writes.
fn file(
  edit schedule: Schedule,
  releases: [Release],
  now: Int,
  readings: [(Int, Flow)] = [],
) -> Proposal {
  proposal = propose(sample_river(), releases, schedule, believing(readings), at(now + 1))
  expect proposal.filing.pending.from > at(now)
  write(edit schedule, proposal.filing)
  proposal
}

test "requests that can't be met are listed, each with its reason" {
  var schedule = empty_schedule()
  expect file(edit schedule, [release(9, 11, 25), release(20, 21, 95)], 9).unmet == [
    Unmet { hour: at(9), units: 25, obstacle: :too_late },
    Unmet { hour: at(10), units: 5, obstacle: :too_soon },
    Unmet { hour: at(20), units: 5, obstacle: :too_large },
  ]
}

test "a request that came too late gets no closing ramp" {
  var schedule = empty_schedule()
  expect file(edit schedule, [release(8, 10, 90)], 9).filing.is_finished()
}

test "a request that's withdrawn has its orders canceled, however far off they are" {
  var schedule = empty_schedule()
  _ = file(edit schedule, [release(500, 503, 60)], 9)
  expect schedule.hourly(600)[501].flow == 70
  _ = file(edit schedule, [], 9)
  expect schedule.hourly(600).all(setting => setting == Setting { flow: 10 })
}

test "a shortfall before accounts_from is written off" {
  var schedule = empty_schedule()
  expect file(edit schedule, [], 10, [(8, 0), (9, 7)]).account.owed == 3
}

test "nothing is owed until accounts_from has come" {
  river = River { ..sample_river(), accounts_from: at(each(12, 13, 1_000_000)) }
  proposal = propose(river, [], empty_schedule(), believing([(10, 0)]), at(12))
  expect proposal.account.owed == 0 and proposal.filing.is_finished()
}

test "orders may come in any order, and a request that's repeated counts twice" {
  var schedule = empty_schedule()
  for (hour, flow) in [(900, 10), (8, 30), (13, 20), (9, 40), (10, 30)] {
    schedule.orders[at(hour)] = Setting { flow }
  }

  expect file(edit schedule, [release(11, 12, 30), release(11, 12, 30)], 9).unmet.is_empty()
  flows = schedule.hourly(1000).map(setting => setting.flow)
  expect flows[8..14] == [30, 40, 50, 70, 50, 30] and flows[14..].all(flow => flow == 10)
}

test "a begun order below a new minimum flow is refused if it would carry on" {
  var schedule = empty_schedule()
  schedule.orders[at(5)] = Setting { flow: 9 }
  expect file(edit schedule, [], 9) fails Refusal.already_unsafe(hour, _) and hour == at(10)
}

test "a shortfall that's too large for one plan doesn't grow the plan at each run" {
  var schedule = empty_schedule()
  readings = List.filled_by(400, hour => (Int(hour), Flow(0)))
  _ = file(edit schedule, [], 400, readings)
  again = file(edit schedule, [], 400, readings)
  expect again.filing.current == again.filing.target
  expect 0 < again.net_correction() < again.account.owed
}

test "a pending schedule that breaks the limits is refused, but a past one isn't" {
  var schedule = empty_schedule()
  schedule.orders[at(12)] = Setting { flow: each(9, 31) }
  schedule.orders[at(13)] = Setting { flow: 20 }
  expect file(edit schedule, [], 9) fails Refusal.already_unsafe(_, _)
  expect file(edit schedule, [], 12).unmet.is_empty()
}

test "a plan can't run off the end of the calendar" {
  var schedule = empty_schedule()
  endless = Release { from: at(12), until: Hour { number: hours.last_number }, flow: 1 }
  expect file(edit schedule, [endless], 9) fails Refusal.past_calendar
}

// In a rough hour, a filing is cut off after some writes, and the gate may pass the wrong amount.
data RoughHour { writes: SmallFlow, released: SmallFlow? }

test "however filings are cut off, what's released and what's left owing come to the plan's water" (
  rough_hours: [RoughHour; 10],
  drawn_tolerance: SmallFlow,
) {
  for tolerance in [0, drawn_tolerance] {
    river = River { ..sample_river(), tolerance }
    releases = [release(11, 14, 40), release(17, 18, 55), release(30, 36, 70)]
    var schedule = empty_schedule(), screened = Screened {}
    _ = file(edit schedule, releases, 8)
    planned = schedule.hourly(80).sum(setting => setting.flow)

    for i, rough_hour in rough_hours {
      steps = propose(river, releases, schedule, screened, at(10 + i)).filing
      write(edit schedule, steps, rough_hour.writes)
      if rough_hour.released is some(units) { screened.believed[at(9 + i)] = units }
    }

    last = propose(river, releases, schedule, screened, at(20))
    write(edit schedule, last.filing)
    settings = schedule.hourly(80)
    released = List.filled_by(80, i => screened.believed.get(at(i)) else settings[i].flow).sum()
    expect released + last.left_owing() == planned and last.left_owing().abs() <= tolerance
  }
}

test "whatever came before, a plan that's filed stands until there's news" (
  small: SmallLimits,
  history: [([SmallRelease?; 2]?, RoughHour); 12],
  hours_later: SmallFlow,
  tolerance: SmallFlow?,
) {
  river = small_river(small, tolerance else 0)
  var schedule = Schedule { ..empty_schedule(), opening_flow: small.minimum }
  var releases = List<Release>(), screened = Screened {}
  for now, (wanted, rough_hour) in history {
    if wanted is some(rows) { releases = rows.filter_map(row => row?.for_small_river()) }
    steps = propose(river, releases, schedule, screened, at(now + 1)).filing
    write(edit schedule, steps, rough_hour.writes)
    if rough_hour.released is some(units) { screened.believed[at(now)] = units }
  }

  filed = propose(river, releases, schedule, screened, at(13))
  write(edit schedule, filed.filing)

  // A shortfall that didn't fit is the one thing that a later plan may add.
  expect propose(river, releases, schedule, screened, at(13 + hours_later)).filing.is_finished()
    or filed.left_owing() > river.tolerance
}

test "tolerated noise changes no filed plan, unless that would make up more than is owed" (
  small: SmallLimits,
  wanted: [SmallRelease; 3],
  balance: i8,
  tolerance: SmallFlow,
  noise: [SmallFlow; 40],
) {
  var river = River { ..small_river(small), opening_balance: balance }
  var schedule = Schedule { ..empty_schedule(), opening_flow: small.minimum }
  releases = wanted.map(row => row.for_small_river())
  first = propose(river, releases, schedule, Screened {}, at(1))
  write(edit schedule, first.filing)

  // What didn't fit in the first plan is written off, so that only the noise is left owing.
  river.opening_balance -= first.left_owing()
  river.tolerance = tolerance
  var screened = Screened {}, left = 0
  for now, setting in schedule.hourly(40) {
    aim = noise[now] % (2 * tolerance + 1) - tolerance
    released = max(setting.flow + left - aim, 0)
    screened.believed[at(now)] = released
    left += setting.flow - released

    later = propose(river, releases, schedule, screened, at(now + 2))
    pending = later.filing.current.sum(order => order.correction)
    expect later.account.owed == pending + left
    if left >= 0 or pending <= 0 {
      expect later.filing.is_finished() and later.left_owing() == left
    } else {
      // The plan is the one with no tolerance, and with any overrun written off.
      opening_balance = river.opening_balance - min(later.account.owed, 0)
      exact = River { ..river, opening_balance, tolerance: 0 }
      expected = propose(exact, releases, schedule, screened, at(now + 2)).filing
      expect later.filing.hours == expected.hours and later.filing.target == expected.target
    }
  }
}

// An overrun cuts every request to nothing, until a reading is put right just before `first_open`.
// Then `owed` is left for the pending hours, and a plan for it is filed.
fn held_back_too_long(
  take river: River,
  releases: [Release],
  first_open: Hour,
  owed: Int,
) -> (River, Schedule) {
  var schedule = Schedule { ..empty_schedule(), opening_flow: river.limits.minimum_flow }
  river.opening_balance = -10_000
  write(edit schedule, propose(river, releases, schedule, Screened {}, at(1)).filing)
  river.opening_balance += owed
    - propose(river, releases, schedule, Screened {}, first_open).account.owed
  exact = River { ..river, tolerance: 0 }
  write(edit schedule, propose(exact, releases, schedule, Screened {}, first_open).filing)
  (river, schedule)
}

test "a gate that's catching up doesn't make up a tolerated overrun, though the net is a cut" {
  releases = [release(10, 12, 60)]
  tolerant = River { ..sample_river(), accounts_from: at(0), tolerance: 5 }
  (before, filed) = held_back_too_long(tolerant, releases, at(10), -15)
  expect filed.hourly(16)[10..].map(order => order.correction) == [-40, -20, 15, 15, 15, 0]

  river = River { ..before, opening_balance: before.opening_balance - 3 }
  var schedule = filed
  write(edit schedule, propose(river, releases, schedule, Screened {}, at(10)).filing)
  for first_open in 10..17 {
    expect propose(river, releases, schedule, Screened {}, at(first_open)).filing.is_finished()
  }

  expect schedule.hourly(16)[10..].map(order => order.correction) == [-40, -20, 14, 14, 14, 0]
}

test "a plan for a gate that's catching up stands, whatever overrun is tolerated" (
  small: SmallLimits,
  wanted: [SmallRelease; 3],
  cut: SmallFlow,
  overrun: SmallFlow,
) {
  releases = wanted.map(row => row.for_small_river())
  first_open = max(releases[0].from, at(1))
  (before, filed) = held_back_too_long(small_river(small, 24), releases, first_open, -cut)

  river = River { ..before, opening_balance: before.opening_balance - overrun }
  var schedule = filed
  steps = propose(river, releases, schedule, Screened {}, first_open).filing
  write(edit schedule, steps)
  for later in 0..30 {
    expect propose(river, releases, schedule, Screened {}, first_open.plus(later)).filing
      .is_finished()
  }

  // The overrun only comes out of water that was to be made up.
  for i, order in steps.current {
    expect min(order.correction, 0) <= steps.target[i].correction <= order.correction
  }
}

test "a plan that cuts requests stands in every later hour" (
  small: SmallLimits,
  wanted: [SmallRelease; 3],
  overrun: u8,
) {
  river = small_river(small)
  var schedule = Schedule { ..empty_schedule(), opening_flow: small.minimum }
  releases = wanted.map(row => row.for_small_river())
  screened = believing([(0, small.minimum + overrun)])
  write(edit schedule, propose(river, releases, schedule, screened, at(2)).filing)
  for first_open in 2..60 {
    expect propose(river, releases, schedule, screened, at(first_open)).filing.is_finished()
  }
}

// What this priority and its seniors get in each of the next 40 hours.
fn water_down_to(
  cutoff: Int,
  releases: [Release],
  take schedule: Schedule,
  proposed: Proposal,
) -> List<Int> {
  write(edit schedule, proposed.filing)
  first = proposed.filing.pending.from.since(at(0))
  settings = schedule.hourly(first + 40)[first..]
  List.filled_by(40, i => {
    hour = proposed.filing.pending.from.plus(i)
    leaving = releases.filter(
      asked => asked.priority <= cutoff and asked.from <= hour and hour < asked.until
    )
    water = settings[i].flow - max(settings[i].correction, 0) - proposed.filing.limits.minimum_flow
    min(water, leaving.sum(asked => asked.flow))
  })
}

fn juniors_cost_nothing(
  river: River,
  releases: [Release],
  schedule: Schedule,
  first_open: Hour,
) -> Bool {
  with_juniors = propose(river, releases, schedule, Screened {}, first_open)
  for cutoff in releases.map(asked => asked.priority) {
    seniors = releases.filter(asked => asked.priority <= cutoff)
    alone = water_down_to(
      cutoff,
      releases,
      schedule,
      propose(river, seniors, schedule, Screened {}, first_open),
    )
    for i, units in water_down_to(cutoff, releases, schedule, with_juniors) {
      if units < alone[i] { return false }
    }
  }

  true
}

test "no priority gets less than it would without its juniors, even if one is added later" (
  small: SmallLimits,
  wanted: [SmallRelease; 4],
  balance: i8,
  hours_later: SmallFlow,
) {
  river = River { ..small_river(small), opening_balance: balance }
  var schedule = Schedule { ..empty_schedule(), opening_flow: small.minimum }
  releases = wanted.map(row => row.for_small_river())
  expect juniors_cost_nothing(river, releases, schedule, at(1))

  write(edit schedule, propose(river, releases[..3], schedule, Screened {}, at(1)).filing)
  expect juniors_cost_nothing(river, releases, schedule, at(1 + hours_later))
}

test "odd units stay on a senior's closing ramp, and a junior that's added then takes none" {
  releases = [
    Release { ..release(10, 11, 70), priority: 1 },
    Release { ..release(13, 14, 5), priority: 2 },
    Release { ..release(20, 21, each(1, 20)), priority: 2 },
  ]
  with_another = releases[..] + [release(30, 31, 2)]
  for overrun in 30..=100 {
    river = River { ..sample_river(), accounts_from: at(0), opening_balance: -overrun }
    var schedule = empty_schedule()
    write(edit schedule, propose(river, releases, schedule, Screened {}, at(1)).filing)
    for first_open in 9..16 {
      expect propose(river, releases, schedule, Screened {}, at(first_open)).filing.is_finished()
      expect juniors_cost_nothing(river, with_another, schedule, at(first_open))
    }
  }
}

type AmpleFlow = Int where 1000 <= it <= max_units

test "a maximum that the gate never gets near doesn't change a plan that ends in time" (
  small: SmallLimits,
  maximum_flow: AmpleFlow,
  wanted: [SmallRelease?; 3],
  previous: (u8, u8),
  missed: u16,
) {
  var schedule = empty_schedule()
  (flow, planned) = (small.minimum + previous.0, small.minimum + previous.1)
  schedule.orders[at(9)] = Setting { flow: missed }
  schedule.orders[at(10)] = Setting { flow, correction: flow - planned }
  screened = believing([(9, 0)])
  releases = wanted.filter_map(row => row?.for_small_river())

  limits = Limits { ..small.limits(), maximum_flow }
  var river = River { ..sample_river(), limits: Limits { ..limits, maximum_flow: max_units } }
  unlimited = propose(river, releases, schedule, screened, at(11))
  expect unlimited.net_correction() >= unlimited.account.owed

  // The maximum also sets how long corrections may go on for, which the next test covers.
  requested = releases.map(asked => max(asked.until.since(at(11)), 0)).max() else 0
  ramp = (maximum_flow - small.minimum).ceil_div(small.change)
  river.limits = limits
  limited = propose(river, releases, schedule, screened, at(11))
  expect (limited.filing.target == unlimited.filing.target)
    == unlimited.filing.hours.all(hour => hour.since(at(11)) < requested + 24 + ramp)
}

test "what can't be made up within a day and one full ramp is left owing" {
  var schedule = empty_schedule()
  schedule.orders[at(9)] = Setting { flow: 54_151 }
  schedule.orders[at(10)] = Setting { flow: 4 }
  limits = Limits { minimum_flow: 4, maximum_flow: 1000, max_hourly_change: 6 }
  screened = believing([(9, 0)])
  proposed = propose(River { ..sample_river(), limits }, [], schedule, screened, at(11))

  // That's 24 + 166 hours, so the gate opens for 95 and closes for 95.
  expect proposed.net_correction() == 95 * 95 * 6
}

test "a gate with no maximum makes up the largest opening balance" {
  limits = Limits { minimum_flow: 10, maximum_flow: max_units, max_hourly_change: 20 }
  river = River { ..sample_river(), limits, opening_balance: max_units }
  expect propose(river, [], empty_schedule(), Screened {}, at(10)).left_owing() == 0
}

test "a slow gate that's held far below its plan has time to catch up" {
  var schedule = empty_schedule()
  schedule.orders[at(8)] = Setting { flow: 10, correction: -1000 }
  limits = Limits { minimum_flow: 10, maximum_flow: max_units, max_hourly_change: 1 }
  river = River { ..sample_river(), limits }
  proposed = propose(river, [release(8, 9, 1000)], schedule, Screened {}, at(9))
  expect proposed.net_correction() == 0
}
