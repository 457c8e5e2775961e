// The terms in which `propose` says what a plan does. This is only for claims.
import ./filing { Filing }
import ./hours { Hour }
import ./ranking { priorities_differ }
import ./requests { Cutoff, Release }
import ./river { Limits }
import ./schedule { Schedule, Setting }
import ./unmet { Unmet }

// ## Corrections

// Whether the gate is as far closed as it can get in every pending hour.
pub spec fn closes_at_full_speed(filing: Filing) -> Bool {
  opaque

  every hour: Hour {
    ahead = hour.since(filing.pending.from) + 1
    if ahead > 0 {
      filing.target_at(hour).flow == filing.limits.least_flow(filing.pending.opening_flow, ahead)
    }
  }
}

// Whether the gate is as far open as it can get in each of the first 24 pending hours.
pub spec fn opens_fully_for_a_day(filing: Filing) -> Bool {
  opaque

  every hour: Hour {
    ahead = hour.since(filing.pending.from) + 1
    if 0 < ahead <= 24 {
      filing.target_at(hour).flow == filing.limits.most_flow(filing.pending.opening_flow, ahead)
    }
  }
}

pub spec fn holds_nothing_back(filing: Filing) -> Bool {
  opaque

  every hour: Hour {
    hour < filing.pending.from or filing.target_at(hour).correction >= 0
  }
}

// ## Requests

// How much of what's requested in this hour the gate isn't told to pass, on top of the minimum flow
// and any water that it's making up.
spec fn unordered(limits: Limits, releases: [Release], hour: Hour, setting: Setting) -> Int {
  requests.requested(releases, hour.number)
    - max(setting.flow - max(setting.correction, 0) - limits.minimum_flow, 0)
}

// Whether just what's missing is listed as unmet, in both the begun hours and the pending ones.
pub spec fn lists_all_unmet(
  releases: [Release],
  schedule: Schedule,
  filing: Filing,
  gaps: [Unmet],
) -> Bool {
  every hour: Hour {
    has_begun = hour < filing.pending.from
    setting = if has_begun { schedule.setting_at(hour) } else { filing.target_at(hour) }
    unmet.is_listed_truly(gaps, hour, unordered(filing.limits, releases, hour, setting))
  }
}

pub spec fn plans_all_within_reach(releases: [Release], filing: Filing) -> Bool {
  opaque

  limits = filing.limits
  every hour: Hour {
    ahead = hour.since(filing.pending.from) + 1
    requested = requests.requested(releases, hour.number)
    if ahead > 0 and requested > 0 {
      filing.target_at(hour).planned() >= min(
        limits.minimum_flow + requested,
        limits.most_flow(filing.pending.opening_flow, ahead),
      )
    }
  }
}

// Whether this hour needs all of `flow` for a request, or to ramp to or from another hour's.
pub spec fn is_needed(limits: Limits, releases: [Release], hour: Hour, flow: Int) -> Bool {
  any other: Int {
    flow + limits.max_hourly_change * (hour.number - other).abs()
      <= min(limits.minimum_flow + requests.requested(releases, other), limits.maximum_flow)
  }
}

// Whether all the planned water is needed for a request, or passes as the gate closes from what was
// planned for `latest`, the last begun hour.
pub spec fn plans_nothing_extra(releases: [Release], filing: Filing, latest: Setting) -> Bool {
  opaque

  every hour: Hour {
    (ahead, planned) = (hour.since(filing.pending.from) + 1, filing.target_at(hour).planned())
    if ahead > 0 {
      is_needed(filing.limits, releases, hour, planned)
        or planned <= filing.limits.least_flow(min(latest.flow, latest.planned()), ahead)
    }
  }
}

// ## Cut requests

// How much of what's requested in a pending hour gets through the gate. Here and in the next three,
// only requests of priority `cutoff` and its seniors count.
spec fn served(releases: [Release], cutoff: Int, filing: Filing, hour: Hour) -> Int {
  passed = filing.target_at(hour).flow - filing.limits.minimum_flow
  min(requests.requested_down_to(releases, hour.number, cutoff), passed)
}

// Whether a pending hour's flow is for water that a request really gets, in that hour or at the top
// of a ramp. There may be one unit over.
spec fn serves_a_request(releases: [Release], cutoff: Int, filing: Filing, hour: Hour) -> Bool {
  any other: Hour {
    ramp = filing.limits.max_hourly_change * hour.since(other).abs()
    other >= filing.pending.from
      and served(releases, cutoff, filing, other) > 0
      and filing.target_at(hour).flow + ramp
        <= filing.limits.minimum_flow + served(releases, cutoff, filing, other) + 1
  }
}

// Whether some pending hour's requests get less than the gate could have passed.
pub spec fn cuts_a_request(releases: [Release], cutoff: Int, filing: Filing) -> Bool {
  opaque

  any hour: Hour {
    ahead = hour.since(filing.pending.from) + 1
    wanted = filing.limits.minimum_flow + requests.requested_down_to(releases, hour.number, cutoff)
    ahead > 0
      and filing.target_at(hour).flow
        < min(wanted, filing.limits.most_flow(filing.pending.opening_flow, ahead))
  }
}

// Whether the gate is as far closed as it can get in each pending hour that serves no request. It
// may pass `spare` units more on its way down.
pub spec fn only_serves_requests(
  releases: [Release],
  cutoff: Int,
  filing: Filing,
  spare: Int,
) -> Bool {
  opaque

  every hour: Hour {
    ahead = hour.since(filing.pending.from) + 1
    if ahead > 0 {
      filing.target_at(hour).flow
          <= filing.limits.least_flow(filing.pending.opening_flow + spare, ahead)
        or serves_a_request(releases, cutoff, filing, hour)
    }
  }
}

// Whether the gate is only open for a request that's cut, its peers and its seniors. The one
// exception is for the odd units that a gate may keep as it closes after a senior was held back.
pub spec fn cuts_juniors_first(releases: [Release], filing: Filing, latest: Setting) -> Bool {
  opaque

  spare = if latest.correction < 0 and priorities_differ(releases) { 1 } else { 0 }
  every cutoff: Cutoff {
    if cuts_a_request(releases, cutoff, filing) {
      only_serves_requests(releases, cutoff, filing, spare)
    }
  }
}
