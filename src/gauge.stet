// The gauge below the dam, which says how much water really left in each hour.
import error
import json { Json, RawJson }
import web
import ./hours { Hour }
import ./river { Flow, max_units }
import ./screening { Reading }

pub type Gauge { api: web.Client }

pub fn at(url: Url) -> Gauge {
  Gauge { api: web.Client { site: web.site(url), retry: web.Retry {} } }
}

// `released` has to be there, but may be any value, so that one garbled hour can't stop the run.
data Row { hour: Hour, released: RawJson }
data ReleasesReply is Json { readings: List<Row> }

fn Row.reading(self) -> Reading {
  sent = json.parse(@released.text()) catch _ { return :garbled }

  // `decimal` would also take a long number in quotes.
  if sent.root().value() is not :number(_) { return :garbled }
  :units(sent.root().decimal(0, max_units, places: 0) catch _ { return :garbled })
}

// Whether these are all of the readings that were sent for the period, and no others.
spec fn has_just(readings: Map<Hour, Reading>, sent: [Row], from: Hour, until: Hour) -> Bool {
  (every row in sent {
    if from <= row.hour and row.hour < until { readings.get(row.hour) == row.reading() }
  })
    and every hour, _ in readings {
      from <= hour and hour < until and any row in sent { row.hour == hour }
    }
}

// `until` mustn't be later than the present hour, since a reading of part of an hour would look
// like a shortfall.
pub fn Gauge.readings(self, from: Hour, until: Hour) -> Map<Hour, Reading> {
  // A real gauge may refuse an empty period.
  claim if until <= from { succeeds and web.Client.get_json<ReleasesReply> never called }
  claim if succeeds and until <= from { result.is_empty() }
  claim if succeeds and from < until {
    any web.Client.get_json<ReleasesReply>(_, _) returned sent {
      has_just(result, sent.readings, from, until)
    }
  }

  var readings = Map<Hour, Reading>()
  if until <= from { return readings }

  reply = @api.get_json<ReleasesReply>("/releases?from={from}&until={until}")
  for i, row in reply.readings {
    invariant has_just(readings, reply.readings[..i], from, until)

    if row.hour < from or row.hour >= until { continue }
    if readings.has(row.hour) { fail error.other("it has two readings for {row.hour}") }
    readings[row.hour] = row.reading()
  }

  readings
}
