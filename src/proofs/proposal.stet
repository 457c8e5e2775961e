// The lemmas about `propose`.
part of proposal

// `propose` is only told which hours had bad readings so that the books can label them.
pub proof fn bad_hours_change_no_plan(
  river: River,
  releases: [Release],
  schedule: Schedule,
  screened: Screened,
  other: Screened,
  first_open: Hour,
) {
  require schedule.from < first_open and schedule.from <= river.accounts_from
  require every release in releases { schedule.from <= release.from }
  require identical(screened.believed, other.believed)

  claim if propose(river, releases, schedule, screened, first_open) returns one
      and propose(river, releases, schedule, other, first_open) returns another {
    identical(one.filing, another.filing) and one.unmet == another.unmet
  }

  // It never happens that one gets a plan and the other is refused.
  claim if propose(river, releases, schedule, screened, first_open) returns _
      and propose(river, releases, schedule, other, first_open) fails _ {
    false
  }
}

// ## The planner speaks of positions in a list. These put that in terms of hours and requests.

// Whether the filing's target is this plan, and then the minimum flow for ever.
spec fn follows(filing: Filing, plan: [Setting]) -> Bool {
  from = filing.pending.from
  from.number + plan.size <= hours.last_number and every hour: Hour {
    if hour >= from {
      filing.target_at(hour)
        == (plan.get(hour.since(from)) else Setting { flow: filing.limits.minimum_flow })
    }
  }
}

// What `propose` has set up: a plan that's long enough, and a filing of it.
spec fn is_filing_of(filing: Filing, plan: [Setting], planner: Planner) -> Bool {
  (limits, from, opening) = (filing.limits, filing.pending.from, filing.pending.opening_flow)
  planner.is_consistent()
    and (limits, from, opening) == (planner.limits, planner.ranking.from, planner.previous.flow)
    and plan.size == planner.demand.size
    and follows(filing, plan)
    and has_time_to_close(limits, opening, 24, plan.size)
    and every release in planner.ranking.releases {
      has_time_to_close(limits, opening, release.until.since(from), plan.size)
    }
}

proof fn corrections_by_hour(filing: Filing, plan: [Setting], planner: Planner) {
  require is_filing_of(filing, plan, planner)

  claim if planner.is_most_closed(plan) { promises.closes_at_full_speed(filing) }
  claim if planner.is_most_open(plan) { promises.opens_fully_for_a_day(filing) }
  claim if (every setting in plan { setting.correction >= 0 }) {
    promises.holds_nothing_back(filing)
  }
}

// `past` is the demand in the hours that have begun.
proof fn requests_by_hour(filing: Filing, plan: [Setting], planner: Planner, past: [Flow]) {
  spec (limits, releases, from) = (planner.limits, planner.ranking.releases, planner.ranking.from)

  require is_filing_of(filing, plan, planner)
  require planner.plans_the_demand(plan), planner.plans_only_the_demand(plan)
  require planner.was_needed == 0
    or smoothing.is_demanded(limits, past, past.size - 1, planner.was_needed)
  require every i in 0..past.size {
    past[i] == limits.minimum_flow + requests.requested(releases, from.number - past.size + i)
  }

  claim promises.plans_all_within_reach(releases, filing)
  claim promises.plans_nothing_extra(releases, filing, planner.previous)

  prove planner.was_needed == 0 or every hour: Hour {
    ahead = hour.since(from) + 1
    closing = planner.was_needed - limits.max_hourly_change * ahead
    ahead <= 0 or promises.is_needed(limits, releases, hour, closing)
  }
}

proof fn cuts_by_hour(filing: Filing, plan: [Setting], planner: Planner) {
  spec (ranking, flows) = (planner.ranking, plan.map(setting => setting.flow))
  spec releases = ranking.releases

  require is_filing_of(filing, plan, planner), ranking.spares_seniors(flows, planner.reach())
  require ranking.odd_unit is none or priorities_differ(releases)

  claim if ranking.odd_unit is none and ranking.only_serves(flows, planner.reach(), most_junior) {
    promises.only_serves_requests(releases, most_junior, filing, 0)
  } by {
    one_cutoff_by_hour(ranking, most_junior, filing, plan, 0)
  }

  claim promises.cuts_juniors_first(releases, filing, planner.previous) by {
    spec spare = if planner.previous.correction < 0 and priorities_differ(releases) { 1 } else { 0 }
    prove every cutoff: Cutoff {
      if promises.cuts_a_request(releases, cutoff, filing) {
        promises.only_serves_requests(releases, cutoff, filing, spare)
      }
    } by {
      one_cutoff_by_hour(ranking, cutoff, filing, plan, spare)
    }
  }
}

proof fn one_cutoff_by_hour(
  ranking: Ranking,
  cutoff: Cutoff,
  filing: Filing,
  plan: [Setting],
  spare: Int,
) {
  spec (limits, from, opening) = (filing.limits, filing.pending.from, filing.pending.opening_flow)
  spec (releases, flows) = (ranking.releases, plan.map(setting => setting.flow))

  require ranking.from == from and from.number + plan.size <= hours.last_number
  require spare == 1 or (spare == 0 and ranking.odd_unit is none)
  require every hour: Hour {
    if hour >= from {
      filing.target_at(hour).flow == (plan.get(hour.since(from))?.flow else limits.minimum_flow)
    }
  }

  require every release in releases {
    has_time_to_close(limits, opening, release.until.since(from), plan.size)
  }

  spec gate = Reach { limits, low: opening, high: opening, count: plan.size }
  claim if promises.cuts_a_request(releases, cutoff, filing) { ranking.cuts(flows, gate, cutoff) }
  claim if ranking.only_serves(flows, gate, cutoff) {
    promises.only_serves_requests(releases, cutoff, filing, spare)
  }
}
