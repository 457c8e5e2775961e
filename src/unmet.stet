// Finds the hours in which requested water isn't ordered, and why.
import ./hours { Hour }
import ./river { Flow, Limits }
import ./schedule { Setting }

pub type Obstacle = too_late | too_soon | too_large | held_back

// Requested water that the gate isn't told to pass.
pub data Unmet { hour: Hour, units: Int, obstacle: Obstacle }

// `demand` has a flow for each hour from `from` on: those that have begun, and then those of
// `plan`.
pub fn find(
  limits: Limits,
  from: Hour,
  demand: [Flow],
  begun: [Setting],
  plan: [Setting],
) -> List<Unmet> {
  proved require demand.size == begun.size + plan.size

  claim lists_gaps(result, limits, from, demand, begun + plan)
  claim every gap in result { 0 <= gap.hour.since(from) < demand.size }

  var unmet = List<Unmet>()
  for i, flow in demand {
    has_begun = i < begun.size
    setting = if has_begun { begun[i] } else { plan[i - begun.size] }

    // An old order may be below today's minimum flow, which doesn't make it an unmet request.
    units = flow - max(min(setting.flow, setting.planned()), limits.minimum_flow)
    obstacle: Obstacle = if setting.correction < 0 {
      :held_back
    } else if has_begun {
      :too_late
    } else if setting.planned() == limits.maximum_flow {
      :too_large
    } else {
      :too_soon
    }

    if units > 0 { unmet.push(Unmet { hour: from.plus(i), units, obstacle }) }
  }

  unmet
}

// ## Terms for claims

// Whether the hour is listed just if some units are missing, and with no other amount.
pub spec fn is_listed_truly(unmet: [Unmet], hour: Hour, units: Int) -> Bool {
  (units <= 0 or any gap in unmet { gap.hour == hour })
    and every gap in unmet { gap.hour != hour or (units > 0 and gap.units == units) }
}

spec fn lists_gaps(
  unmet: [Unmet],
  limits: Limits,
  from: Hour,
  demand: [Flow],
  settings: [Setting],
) -> Bool {
  every hour: Hour {
    if demand.get(hour.since(from)) is some(flow)
        and settings.get(hour.since(from)) is some(setting) {
      units = flow - max(min(setting.flow, setting.planned()), limits.minimum_flow)
      is_listed_truly(unmet, hour, units)
    }
  }
}
