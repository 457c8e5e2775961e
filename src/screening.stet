// Sets aside the gauge's bad readings, so that the rest of the program has none for those hours.
import ./hours { Hour }
import ./river { Flow }
import ./schedule { Schedule }

// A reading is garbled if it isn't a whole number in the range of a flow.
pub type Reading = units(Flow) | garbled

pub data Screened { believed: Map<Hour, Flow>, bad_hours: Set<Hour> }

pub fn screen(sent: Map<Hour, Reading>, schedule: Schedule, maximum_flow: Flow) -> Screened {
  require every hour, _ in sent { hour >= schedule.from }

  // A reading is believed, as it is, unless it's garbled, or is over its hour's order by more than
  // twice the maximum flow.
  claim every hour: Hour {
    if sent.get(hour) is some(:units(released))
        and released <= schedule.setting_at(hour).flow + 2 * maximum_flow {
      result.believed.get(hour) == released and not result.bad_hours.has(hour)
    } else {
      not result.believed.has(hour) and result.bad_hours.has(hour) == sent.has(hour)
    }
  }

  latest = sent.keys().max() else schedule.from
  ordered = schedule.hourly(latest.since(schedule.from) + 1)
  var believed = Map<Hour, Flow>(), bad_hours = Set<Hour>()
  for hour, reading in sent {
    if reading is :units(released)
        and released - ordered[hour.since(schedule.from)].flow <= 2 * maximum_flow {
      believed[hour] = released
    } else {
      bad_hours.add(hour)
    }
  }

  Screened { believed, bad_hours }
}
