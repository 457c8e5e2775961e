// Puts the requests, the schedule and the readings together into what the operator is asked to
// approve. Nothing here or below it calls another server.
part proofs/proposal

import ./filing { Filing }
import ./horizon { has_time_to_close }
import ./hours { Hour }
import ./ledger { Account, Ledger }
import ./planner { Planner }
import ./promises
import ./ranking { Ranking, priorities_differ }
import ./requests { Cutoff, Release, most_junior }
import ./river { Flow, River }
import ./schedule { Schedule, Setting, first_breach, same_flow_as_whole, total_correction }
import ./screening { Screened }
import ./smoothing { Reach }
import ./tolerance { Debt }
import ./unmet { Unmet }

pub data Proposal { books: Ledger, account: Account, unmet: List<Unmet>, filing: Filing }

// The books don't depend on the pending orders, so they're good even if those are unsafe.
pub type Refusal = already_unsafe(Hour, Ledger) | past_calendar

// Returns the first hour of the schedule that `propose` has to be given.
pub fn first_hour_needed(river: River, releases: [Release], this_hour: Hour) -> Hour {
  claim result <= this_hour and result <= river.accounts_from
  claim every release in releases { result <= release.from }

  var first = min(river.accounts_from, this_hour)
  for release in releases { first = min(first, release.from) }
  first
}

// `first_open` is the first hour whose order may still be edited.
pub fn propose(
  river: River,
  releases: [Release],
  schedule: Schedule,
  screened: Screened,
  first_open: Hour,
) -> Proposal {
  require schedule.from < first_open and schedule.from <= river.accounts_from
  proved require every release in releases { schedule.from <= release.from }

  // A schedule is only refused for a pending hour that really breaks the limits.
  claim if fails Refusal.already_unsafe(hour, _) {
    hour >= first_open and not schedule.is_safe_at(river.limits, hour)
  }

  // The filing has the river's limits, has every pending order and no other, and starts from the
  // last begun hour's flow.
  claim if succeeds { result.filing.limits == river.limits }
  claim if succeeds {
    result.filing.pending.from == first_open and result.filing.pending.is_rest_of(schedule)
  }

  // The books are true, even if the schedule is refused.
  claim if succeeds {
    result.books.is_true(river, schedule, screened.believed, first_open)
  }

  claim if fails Refusal.already_unsafe(_, books) {
    books.is_true(river, schedule, screened.believed, first_open)
  }

  // The account has every unit that's owed, whatever the tolerance.
  spec owed = river.opening_balance
    + ledger.owed(schedule, screened.believed, river.accounts_from, first_open)
  claim if succeeds { result.account.owed == owed }

  // Whatever the tolerance, no more is made up than is owed, unless the gate is already open for a
  // correction.
  spec latest = schedule.setting_at(first_open.plus(-1))
  claim if succeeds and latest.correction <= 0 {
    total_correction(result.filing.target) <= max(owed, 0)
  }

  // Nor is more made up than is due, with the same exception.
  spec due =
    tolerance.units_due(owed, tolerance.correction_from(schedule, first_open), river.tolerance)
  claim if succeeds and latest.correction <= 0 {
    total_correction(result.filing.target) <= max(due, 0)
  }

  // Even then, more is only made up because the gate can't close any faster.
  claim if succeeds and total_correction(result.filing.target) > due {
    promises.closes_at_full_speed(result.filing)
  }

  // Less is only made up if the gate can't open any further. But one that's held back may also take
  // back a tolerated overrun.
  spec least_due = if latest.correction < 0 { min(due, owed) } else { due }
  claim if succeeds and total_correction(result.filing.target) < least_due {
    promises.opens_fully_for_a_day(result.filing)
  }

  // In every hour, what's requested is ordered, or just what's missing is listed as unmet.
  claim if succeeds {
    promises.lists_all_unmet(releases, schedule, result.filing, result.unmet)
  }

  // Nobody goes without water that the gate could have passed in time.
  claim if succeeds { promises.plans_all_within_reach(releases, result.filing) }

  // No other water is planned, or it could be made up without being counted as a correction.
  claim if succeeds {
    promises.plans_nothing_extra(releases, result.filing, latest)
  }

  // And what's planned is all ordered, unless an overrun is due or a correction is under way.
  claim if succeeds and due >= 0 and latest.correction == 0 {
    promises.holds_nothing_back(result.filing)
  }

  // If an overrun is due and the gate isn't yet held back, then the gate is only open for water
  // that a request gets.
  claim if succeeds and due < 0 and latest.correction >= 0 {
    promises.only_serves_requests(releases, most_junior, result.filing, 0)
  }

  // So it is if any request is cut, and then that water doesn't go to its juniors.
  claim if succeeds { promises.cuts_juniors_first(releases, result.filing, latest) }

  // The hours that have begun say what's owed, and where the gate is.
  limits = river.limits
  begun = schedule.hourly(first_open.since(schedule.from))
  previous = begun[begun.size - 1]
  books = Ledger.new(river, schedule, begun, screened)
  account = ledger.account(books.entries, books.opening_balance)
  debt = Debt.new(account.owed, schedule, first_open, river.tolerance)

  count = horizon.hours_to_plan(limits, releases, first_open, previous, debt.due)
  if first_open.checked_plus(count) is none { fail Refusal.past_calendar }

  // A filing can only keep to the limits if the pending orders already do.
  pending = schedule.rest(first_open, previous.flow)
  filed = pending.hourly(max(count, pending.last_change().since(first_open) + 1))
  if first_breach(limits, previous.flow, filed) is some(i) {
    proof same_flow_as_whole(pending, schedule, first_open.plus(i))
    fail Refusal.already_unsafe(first_open.plus(i), books)
  }

  // The demand takes in the begun hours too, since their unmet water is still reported.
  demand = requests.demand(releases, limits.minimum_flow, schedule.from, begun.size + count)
  was_needed = smoothing.least_after(limits, demand[..begun.size])
  ranking = Ranking.new(limits, releases, first_open, begun, filed)
  planner = Planner { limits, demand: demand[begun.size..], ranking, previous, was_needed }
  var wanted = debt.plan(planner)
  gaps = unmet.find(limits, schedule.from, demand, begun, wanted)
  spec plan = wanted

  // This cancels any orders that are later than the plan's end.
  wanted.grow_to(filed.size, Setting { flow: limits.minimum_flow })
  filing = Filing.new(limits, pending, filed, wanted)
  proof {
    prove total_correction(filing.target) == total_correction(plan)
    corrections_by_hour(filing, plan, planner)
    requests_by_hour(filing, plan, planner, demand[..begun.size])
    cuts_by_hour(filing, plan, planner)
  }

  Proposal { books, account, unmet: gaps, filing }
}
