// The gauge below the dam, which says how much water really left in each hour.
import error
import json { Json }
import web
import ./hours { Hour }
import ./river { Flow }

pub type Gauge { api: web.Client }

pub fn at(url: Url) -> Gauge {
  Gauge { api: web.Client { site: web.site(url), retry: web.Retry {} } }
}

data Reading { hour: Hour, released: Flow }
data Readings is Json { readings: List<Reading> }

// `until` mustn't be later than the present hour, since a reading of part of an hour would look
// like a shortfall.
pub fn Gauge.readings(self, from: Hour, until: Hour) -> Map<Hour, Flow> {
  var released = Map<Hour, Flow>()
  if until <= from { return released }

  for reading in @api.get_json<Readings>("/releases?from={from}&until={until}").readings {
    if reading.hour < from or reading.hour >= until { continue }
    if released.has(reading.hour) { fail error.other("it has two readings for {reading.hour}") }
    released[reading.hour] = reading.released
  }

  released
}
