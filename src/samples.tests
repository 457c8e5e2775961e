// Values and helpers that the tests of several modules share.
import json { Json }
import ./filing { Filing }
import ./hours { Hour }
import ./requests { Priority, Release }
import ./river { Flow, Limits, River }
import ./schedule { Schedule }
import ./screening { Screened }

// Counts from midnight on 2027-03-01. A scenario's clock begins at 09:00 on that day.
pub fn at(hour: Int) -> Hour {
  midnight = Hour.read("2027-03-01T00:00:00Z") else panic("that's an hour")
  midnight.plus(hour)
}

pub const sample_limits = Limits { minimum_flow: 10, maximum_flow: 100, max_hourly_change: 20 }

pub fn sample_river() -> River {
  River {
    limits: sample_limits,
    travel_hours: Map.of_pairs([("town", 1), ("mill", 2), ("orchards", 5)]),
    accounts_from: at(9),
  }
}

pub const river_json = `
  {
    "limits": {"minimum_flow": 10, "maximum_flow": 100, "max_hourly_change": 20},
    "travel_hours": {"town": 1, "mill": 2, "orchards": 5},
    "accounts_from": "2027-03-01T09:00:00Z"
  }
  `

// A river file as the operator writes it. Unlike a River, it may leave a field out, or have limits
// that make no sense.
pub data RiverFile {
  limits: WrittenLimits,
  travel_hours: Map<Text, Int>,
  accounts_from: Hour,
  opening_balance: Int? = none,
  tolerance: Int? = none,
}

pub data WrittenLimits { minimum_flow: Int, maximum_flow: Int, max_hourly_change: Int }

RiverFile is Json

pub fn edited_river(text: Str, change: fn(edit RiverFile)) -> Text {
  var river = json.decode_strict<RiverFile>(text) catch _ { panic("that isn't a river file") }
  change(edit river)
  json.encode(river)
}

// Adds a field to a JSON object. The value goes in just as it's written, so it can be a mistake.
pub fn with_field(object: Str, name: Str, value: Str) -> Text {
  fields = object.trim().strip_prefix("\{") else panic("that isn't an object")
  "\{{json.quote(name)}: {value}, {fields}"
}

// Takes the hour and the units of each reading, none of which is bad.
pub fn believing(readings: [(Int, Flow)]) -> Screened {
  Screened { believed: Map.of(readings, ((hour, released)) => (at(hour), released)) }
}

// Makes a filing's writes as the scheduler would, unless it's cut off after `max_writes`.
pub fn write(edit schedule: Schedule, take steps: Filing, max_writes: Int = Int.max_value()) {
  for _ in 0..max_writes {
    order = steps.next_order() else break
    expect order.hour >= steps.pending.from
    schedule.orders[order.hour] = order.setting
  }
}

// Generated values are small, so that they often meet the limits and each other.
pub type SmallFlow = Int where 0 <= it <= 24
type SmallMinimum = Int where 0 <= it <= 4
type SmallChange = Int where 1 <= it <= 7

pub table SmallPriority | priority: Priority {
  first                 | 1
  second                | 2
  middling              | 50
  last                  | 99
}

pub data SmallLimits { minimum: SmallMinimum, headroom: SmallFlow, change: SmallChange }

pub fn SmallLimits.limits(self) -> Limits {
  Limits { minimum_flow: @minimum, maximum_flow: @minimum + @headroom, max_hourly_change: @change }
}

// A generated request. It has to be scaled to suit the river and the hours that a test looks at.
pub data SmallRelease { start: SmallFlow, length: SmallFlow, flow: SmallFlow, rank: SmallPriority }

// This suits SmallLimits. It lasts for 7 hours at most, which leaves room for ramps between
// requests.
pub fn SmallRelease.for_small_river(self) -> Release {
  from = at(@start)
  Release { from, until: from.plus(1 + @length / 4), flow: @flow, priority: @rank.priority }
}

// This is over by 13:00, so that requests often share an hour, and a short history covers them.
pub fn SmallRelease.for_one_morning(self) -> Release {
  SmallRelease { ..self, start: @start / 4 }.for_small_river()
}

// The sample river's accounts begin at 09:00, and it takes a larger flow to reach its maximum.
pub fn SmallRelease.for_sample_river(self) -> Release {
  from = at(9 + @start)
  Release { from, until: from.plus(1 + @length), flow: @flow * 4, priority: @rank.priority }
}
