// Decides how many hours a plan covers.
import ./hours { Hour }
import ./planner
import ./requests { Release }
import ./river { Flow, Limits }
import ./schedule { Setting }

// Corrections may go on for this long after the last request. What doesn't fit stays owed.
const catch_up_hours = 24

// A plan ends once the gate has had time to close from the highest flow that it could need. That
// can be far below its maximum.
pub fn hours_to_plan(
  limits: Limits,
  releases: [Release],
  first_open: Hour,
  previous: Setting,
  due: Int,
) -> Size {
  claim has_time_to_close(limits, previous.flow, catch_up_hours, result)
  claim every release in releases {
    has_time_to_close(limits, previous.flow, release.until.since(first_open), result)
  }

  var requested = 0
  for i, release in releases {
    invariant every earlier in releases[..i] { earlier.until.since(first_open) <= requested }

    requested = max(requested, release.until.since(first_open))
  }

  open_hours = requested + catch_up_hours
  most_planned = max(previous.flow, previous.planned()) + limits.max_hourly_change * open_hours

  // With 2n more hours, the gate can open for n of them and so pass n * n times the hourly change.
  // One that's held back also has to make up what it misses while it opens.
  extra_hours = 2 * ((max(due, 0) / limits.max_hourly_change).isqrt() + 1)
  most_correction = limits.max_hourly_change * extra_hours + max(-previous.correction, 0)
  open_hours + planner.closing_hours(limits, most_planned + most_correction)
}

// Whether a gate that opens from `flow` for `open_hours` can be closed again by the end of `count`.
pub spec fn has_time_to_close(limits: Limits, flow: Flow, open_hours: Int, count: Int) -> Bool {
  open_hours <= count
    and limits.most_flow(flow, open_hours)
      <= limits.minimum_flow + limits.max_hourly_change * (count - open_hours)
}
