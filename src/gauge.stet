// The gauge below the dam, which says how much water really left in each hour.
import error
import json { Json }
import web
import ./hours { Hour }
import ./river { Flow }

pub type Gauge { api: web.Client }

pub fn at(url: Url) -> Gauge {
  Gauge { api: web.Client { site: web.site(url), retry: web.Retry {} } }
}

data Reading { hour: Hour, released: Flow }
data Readings is Json { readings: List<Reading> }

// Whether these are all of the readings that were sent for the period, and no others.
spec fn has_just(released: Map<Hour, Flow>, sent: [Reading], from: Hour, until: Hour) -> Bool {
  (every reading in sent {
    if from <= reading.hour and reading.hour < until {
      released.get(reading.hour) == reading.released
    }
  })
    and every hour, _ in released {
      from <= hour and hour < until and any reading in sent { reading.hour == hour }
    }
}

// `until` mustn't be later than the present hour, since a reading of part of an hour would look
// like a shortfall.
pub fn Gauge.readings(self, from: Hour, until: Hour) -> Map<Hour, Flow> {
  // A real gauge may refuse an empty period.
  claim if until <= from { succeeds and web.Client.get_json<Readings> never called }
  claim if succeeds and until <= from { result.is_empty() }
  claim if succeeds and from < until {
    any web.Client.get_json<Readings>(_, _) returned sent {
      has_just(result, sent.readings, from, until)
    }
  }

  var released = Map<Hour, Flow>()
  if until <= from { return released }

  reply = @api.get_json<Readings>("/releases?from={from}&until={until}")
  for i, reading in reply.readings {
    invariant has_just(released, reply.readings[..i], from, until)

    if reading.hour < from or reading.hour >= until { continue }
    if released.has(reading.hour) { fail error.other("it has two readings for {reading.hour}") }
    released[reading.hour] = reading.released
  }

  released
}
