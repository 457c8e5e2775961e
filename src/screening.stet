// Sets aside the gauge's bad readings, so that they count just as no reading does.
import ./hours { Hour }
import ./river { Flow }
import ./schedule { Schedule }

// A reading is what the gauge sent. It's garbled if it isn't a whole number in the range of a flow.
pub type Reading = units(Flow) | garbled

pub data Screened { believed: Map<Hour, Flow> = Map(), bad_hours: Set<Hour> = Set() }

// What's made of an hour's reading. It's missing if the gauge has none, or the hour isn't over.
pub type Verdict = believed(Flow) | bad | missing

pub fn Screened.verdict(self, hour: Hour) -> Verdict {
  if @believed.get(hour) is some(released) { return :believed(released) }
  if @bad_hours.has(hour) { :bad } else { :missing }
}

pub fn screen(readings: Map<Hour, Reading>, schedule: Schedule, maximum_flow: Flow) -> Screened {
  require every hour, _ in readings { hour >= schedule.from }

  // A reading is believed, as it is, unless it's garbled, or is over its hour's order by more than
  // twice the maximum flow.
  claim every hour: Hour {
    if readings.get(hour) is some(:units(released))
        and released <= schedule.setting_at(hour).flow + 2 * maximum_flow {
      result.believed.get(hour) == released and not result.bad_hours.has(hour)
    } else {
      not result.believed.has(hour) and result.bad_hours.has(hour) == readings.has(hour)
    }
  }

  latest = readings.keys().max() else schedule.from
  ordered = schedule.hourly(latest.since(schedule.from) + 1)
  var believed = Map<Hour, Flow>(), bad_hours = Set<Hour>()
  for hour, reading in readings {
    if reading is :units(released)
        and released - ordered[hour.since(schedule.from)].flow <= 2 * maximum_flow {
      believed[hour] = released
    } else {
      bad_hours.add(hour)
    }
  }

  Screened { believed, bad_hours }
}
