// Puts the requests, the schedule and the readings together into what the operator is asked to
// approve. Nothing here or below it calls another server.
import ./corrections
import ./filing { Filing }
import ./horizon { has_time_to_close }
import ./hours { Hour }
import ./ledger { Account, Ledger }
import ./planner { Planner }
import ./ranking { Ranking, priorities_differ }
import ./requests { Cutoff, Release, most_junior }
import ./river { Flow, Limits, River, Tolerance }
import ./schedule { Schedule, Setting, first_breach, same_flow_as_whole, total_correction }
import ./smoothing { Reach }
import ./tolerance { Debt }
import ./unmet { Unmet, is_listed_truly }

pub data Proposal { books: Ledger, account: Account, unmet: List<Unmet>, filing: Filing }

// The books don't depend on the pending orders, so they're good even if those are unsafe.
pub type Refusal = already_unsafe(Hour, Ledger) | past_calendar

// Returns the first hour of the schedule that `propose` has to be given.
pub fn first_hour_needed(river: River, releases: [Release], this_hour: Hour) -> Hour {
  claim result <= this_hour and result <= river.accounts_from
  claim every release in releases { result <= release.from }

  var first = min(river.accounts_from, this_hour)
  for release in releases { first = min(first, release.from) }
  first
}

// How much of what's requested in this hour the gate isn't told to pass, on top of the minimum flow
// and any water that it's making up.
spec fn unordered(limits: Limits, releases: [Release], hour: Hour, setting: Setting) -> Int {
  requests.requested(releases, hour.number)
    - max(setting.flow - max(setting.correction, 0) - limits.minimum_flow, 0)
}

// Whether this hour needs all of `flow` for a request, or to ramp to or from another hour's.
spec fn is_needed(limits: Limits, releases: [Release], hour: Hour, flow: Int) -> Bool {
  any other: Int {
    flow + limits.max_hourly_change * (hour.number - other).abs()
      <= min(limits.minimum_flow + requests.requested(releases, other), limits.maximum_flow)
  }
}

// How much of what's requested in a pending hour gets through the gate. Here and in the next three,
// only requests of priority `cutoff` and its seniors count.
spec fn served(releases: [Release], cutoff: Int, filing: Filing, hour: Hour) -> Int {
  passed = filing.target_at(hour).flow - filing.limits.minimum_flow
  min(requests.requested_down_to(releases, hour.number, cutoff), passed)
}

// Whether a pending hour's flow is for water that a request really gets, in that hour or at the top
// of a ramp. There may be one unit over.
spec fn serves_a_request(releases: [Release], cutoff: Int, filing: Filing, hour: Hour) -> Bool {
  any other: Hour {
    ramp = filing.limits.max_hourly_change * hour.since(other).abs()
    other >= filing.pending.from
      and served(releases, cutoff, filing, other) > 0
      and filing.target_at(hour).flow + ramp
        <= filing.limits.minimum_flow + served(releases, cutoff, filing, other) + 1
  }
}

// Whether some pending hour's requests get less than the gate could have passed.
spec fn cuts_a_request(releases: [Release], cutoff: Int, filing: Filing) -> Bool {
  opaque

  any hour: Hour {
    ahead = hour.since(filing.pending.from) + 1
    wanted = filing.limits.minimum_flow + requests.requested_down_to(releases, hour.number, cutoff)
    ahead > 0
      and filing.target_at(hour).flow
        < min(wanted, filing.limits.most_flow(filing.pending.opening_flow, ahead))
  }
}

// Whether the gate is as far closed as it can get in each pending hour that serves no request. It
// may pass `spare` units more on its way down.
spec fn only_serves_requests(releases: [Release], cutoff: Int, filing: Filing, spare: Int) -> Bool {
  opaque

  every hour: Hour {
    ahead = hour.since(filing.pending.from) + 1
    if ahead > 0 {
      filing.target_at(hour).flow
          <= filing.limits.least_flow(filing.pending.opening_flow + spare, ahead)
        or serves_a_request(releases, cutoff, filing, hour)
    }
  }
}

// Whether the gate is only open for a request that's cut, its peers and its seniors. The one
// exception is for the odd units that a gate may keep as it closes after a senior was held back.
spec fn cuts_juniors_first(releases: [Release], filing: Filing, latest: Setting) -> Bool {
  opaque

  spare = if latest.correction < 0 and priorities_differ(releases) { 1 } else { 0 }
  every cutoff: Cutoff {
    if cuts_a_request(releases, cutoff, filing) {
      only_serves_requests(releases, cutoff, filing, spare)
    }
  }
}

// `first_open` is the first hour whose order may still be edited.
pub fn propose(
  river: River,
  releases: [Release],
  schedule: Schedule,
  readings: Map<Hour, Flow>,
  first_open: Hour,
) -> Proposal {
  require schedule.from < first_open and schedule.from <= river.accounts_from
  proved require every release in releases { schedule.from <= release.from }

  claim if succeeds { result.filing.limits == river.limits }

  // A schedule is only refused for a pending hour that really breaks the limits.
  claim if fails Refusal.already_unsafe(hour, _) {
    hour >= first_open and not schedule.is_safe_at(river.limits, hour)
  }

  // The filing has every pending order and no other, and starts from the last begun hour's flow.
  claim if succeeds {
    result.filing.pending.from == first_open and result.filing.pending.is_rest_of(schedule)
  }

  // The books are true, even if the schedule is refused.
  claim if succeeds { result.books.is_true(river, schedule, readings, first_open) }

  claim if fails Refusal.already_unsafe(_, books) {
    books.is_true(river, schedule, readings, first_open)
  }

  // The account has every unit that's owed, whatever the tolerance.
  spec owed =
    river.opening_balance + ledger.owed(schedule, readings, river.accounts_from, first_open)
  claim if succeeds { result.account.owed == owed }

  // Whatever the tolerance, no more is made up than is owed, unless the gate is already open for a
  // correction.
  spec latest = schedule.setting_at(first_open.plus(-1))
  claim if succeeds and latest.correction <= 0 {
    total_correction(result.filing.target) <= max(owed, 0)
  }

  // Nor is more made up than is due, with the same exception.
  spec due =
    tolerance.units_due(owed, tolerance.correction_from(schedule, first_open), river.tolerance)
  claim if succeeds and latest.correction <= 0 {
    total_correction(result.filing.target) <= max(due, 0)
  }

  // Even then, more is only made up because the gate can't close any faster.
  claim if succeeds and total_correction(result.filing.target) > due {
    every hour: Hour {
      ahead = hour.since(first_open) + 1
      if ahead > 0 {
        result.filing.target_at(hour).flow == river.limits.least_flow(latest.flow, ahead)
      }
    }
  }

  // Less is only made up if the gate is as far open as it can get for a whole day. But one that's
  // held back may also take back a tolerated overrun.
  spec least_due = if latest.correction < 0 { min(due, owed) } else { due }
  claim if succeeds and total_correction(result.filing.target) < least_due {
    every hour: Hour {
      ahead = hour.since(first_open) + 1
      if 0 < ahead <= 24 {
        result.filing.target_at(hour).flow == river.limits.most_flow(latest.flow, ahead)
      }
    }
  }

  // In every hour, what's requested is ordered, or just what's missing is listed as unmet.
  claim if succeeds {
    every hour: Hour {
      setting = if hour < first_open {
        schedule.setting_at(hour)
      } else {
        result.filing.target_at(hour)
      }

      missing = unordered(river.limits, releases, hour, setting)
      is_listed_truly(result.unmet, hour, missing)
    }
  }

  // Nobody goes without water that the gate could have passed in time.
  claim if succeeds {
    every hour: Hour {
      (ahead, requested) = (hour.since(first_open) + 1, requests.requested(releases, hour.number))
      if ahead > 0 and requested > 0 {
        result.filing.target_at(hour).planned()
          >= min(river.limits.minimum_flow + requested, river.limits.most_flow(latest.flow, ahead))
      }
    }
  }

  // No water is planned unless a request needs it, or it passes as the gate closes after a planned
  // release. Otherwise water could be made up without being counted as a correction.
  claim if succeeds {
    every hour: Hour {
      (ahead, planned) = (hour.since(first_open) + 1, result.filing.target_at(hour).planned())
      if ahead > 0 {
        is_needed(river.limits, releases, hour, planned)
          or planned <= river.limits.least_flow(min(latest.flow, latest.planned()), ahead)
      }
    }
  }

  // And what's planned is all ordered, unless an overrun is due or a correction is under way.
  claim if succeeds and due >= 0 and latest.correction == 0 {
    every hour: Hour {
      hour < first_open or result.filing.target_at(hour).correction >= 0
    }
  }

  // If an overrun is due and the gate isn't yet held back, then the gate is only open for water
  // that a request gets.
  claim if succeeds and due < 0 and latest.correction >= 0 {
    only_serves_requests(releases, most_junior, result.filing, 0)
  }

  // So it is if any request is cut, and then that water doesn't go to its juniors.
  claim if succeeds { cuts_juniors_first(releases, result.filing, latest) }

  limits = river.limits
  begun = schedule.hourly(first_open.since(schedule.from))
  previous = begun[begun.size - 1]
  books = Ledger.new(river, schedule, begun, readings)
  account = ledger.account(books.entries, books.opening_balance)

  debt = Debt.new(account.owed, schedule, first_open, river.tolerance)
  count = horizon.hours_to_plan(limits, releases, first_open, previous, debt.due)
  if first_open.checked_plus(count) is none { fail Refusal.past_calendar }

  pending = schedule.rest(first_open, previous.flow)
  filed = pending.hourly(max(count, pending.last_change().since(first_open) + 1))
  if first_breach(limits, previous.flow, filed) is some(i) {
    proof same_flow_as_whole(pending, schedule, first_open.plus(i))
    fail Refusal.already_unsafe(first_open.plus(i), books)
  }

  demand = requests.demand(releases, limits.minimum_flow, schedule.from, begun.size + count)
  was_needed = smoothing.least_after(limits, demand[..begun.size])

  // This makes the proof of the limit on planned water quicker.
  prove was_needed == 0 or every hour: Hour {
    ahead = hour.since(first_open) + 1
    ahead <= 0 or is_needed(limits, releases, hour, was_needed - limits.max_hourly_change * ahead)
  }

  ranking = Ranking.new(limits, releases, first_open, begun, filed)
  planner = Planner { limits, demand: demand[begun.size..], ranking, previous, was_needed }
  var wanted = debt.plan(planner)
  gaps = unmet.find(limits, schedule.from, demand, begun, wanted)

  spec plan = wanted

  // This makes the proof that no less is made up quicker.
  prove if total_correction(plan) < least_due {
    every i in 0..24 { plan[i].flow == limits.most_flow(latest.flow, i + 1) }
  }

  // This cancels any orders that are later than the plan's end.
  wanted.grow_to(filed.size, Setting { flow: limits.minimum_flow })
  filing = Filing.new(limits, pending, filed, wanted)
  prove if due < 0 and latest.correction >= 0 {
    only_serves_requests(releases, most_junior, filing, 0)
  } by {
    cuts_by_hour(ranking, most_junior, filing, plan, 0)
  }

  prove cuts_juniors_first(releases, filing, latest) by {
    spec spare = if latest.correction < 0 and priorities_differ(releases) { 1 } else { 0 }
    prove every cutoff: Cutoff {
      if cuts_a_request(releases, cutoff, filing) {
        only_serves_requests(releases, cutoff, filing, spare)
      }
    } by {
      cuts_by_hour(ranking, cutoff, filing, plan, spare)
    }
  }

  Proposal { books, account, unmet: gaps, filing }
}

// Puts what the planner claims of a cut in terms of hours and requests.
proof fn cuts_by_hour(
  ranking: Ranking,
  cutoff: Cutoff,
  filing: Filing,
  plan: [Setting],
  spare: Int,
) {
  spec (limits, from, opening) = (filing.limits, filing.pending.from, filing.pending.opening_flow)
  spec (releases, flows) = (ranking.releases, plan.map(setting => setting.flow))

  require ranking.from == from and from.number + plan.size <= hours.last_number
  require spare == 1 or (spare == 0 and ranking.odd_unit is none)
  require every hour: Hour {
    if hour >= from {
      filing.target_at(hour).flow == (plan.get(hour.since(from))?.flow else limits.minimum_flow)
    }
  }

  require every release in releases {
    has_time_to_close(limits, opening, release.until.since(from), plan.size)
  }

  spec gate = Reach { limits, low: opening, high: opening, count: plan.size }
  claim if cuts_a_request(releases, cutoff, filing) { ranking.cuts(flows, gate, cutoff) }
  claim if ranking.only_serves(flows, gate, cutoff) {
    only_serves_requests(releases, cutoff, filing, spare)
  }
}
