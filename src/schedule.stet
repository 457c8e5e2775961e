// The orders that the scheduler holds, and what they have the gate do in each hour.
part proofs/schedule

import ./hours { Hour }
import ./river { Flow, Limits, max_units }

pub type Correction = Int where -max_units <= it <= max_units

// `correction` is the part of `flow` that makes up for a shortfall. It's negative for water that's
// held back after a release ran long. It's stored in the order itself, so there's no second record
// for an interruption to leave out of step.
pub data Setting { flow: Flow, correction: Correction = 0 }

pub fn Setting.planned(self) -> Int { @flow - @correction }

// What the gate does in the next hour if that has no order. A correction only counts once.
pub fn Setting.held(self) -> Setting { Setting { flow: @flow } }

pub data Order { hour: Hour, setting: Setting }

// Every order from the hour `from` on. Until the first of them, the gate is at `opening_flow`.
pub data Schedule { from: Hour, opening_flow: Flow, orders: Map<Hour, Setting> }

// What the gate does in this hour, as README.md defines it.
pub spec fn Schedule.setting_at(self, hour: Hour) -> Setting {
  @orders.get(hour) else Setting { flow: @flow_before(hour) }
}

pub spec fn Schedule.flow_before(self, hour: Hour) -> Flow {
  decreases hour.number

  if hour <= @from { return @opening_flow }
  previous = Hour { number: hour.number - 1 }
  @orders.get(previous)?.flow else @flow_before(previous)
}

pub spec fn Schedule.is_safe_at(self, limits: Limits, hour: Hour) -> Bool {
  flow = @setting_at(hour).flow
  limits.is_in_range(flow) and limits.is_gradual(@flow_before(hour), flow)
}

// This covers every hour to the end of the calendar, whether or not it has an order.
pub spec fn Schedule.keeps_to(self, limits: Limits) -> Bool {
  every hour: Hour {
    if hour >= @from { @is_safe_at(limits, hour) }
  }
}

// Returns the hour of the last order, or the first hour if there's none.
pub fn Schedule.last_change(self) -> Hour {
  claim every hour, _ in @orders { hour <= result }

  @orders.keys().max() else @from
}

// Whether this has just the orders of `whole` from some hour on, and opens as `whole` leaves the
// gate then.
pub spec fn Schedule.is_rest_of(self, whole: Schedule) -> Bool {
  @opening_flow == whole.flow_before(@from) and every hour: Hour {
    @orders.get(hour) == if hour >= @from { whole.orders.get(hour) } else { none }
  }
}

// Returns the part of the schedule that begins at `from`, when the gate is at `opening_flow`.
pub fn Schedule.rest(self, from: Hour, opening_flow: Flow) -> Schedule {
  proved require opening_flow == @flow_before(from)

  claim result.from == from and result.is_rest_of(self)

  var orders = copy @orders
  orders.retain((hour, _) => hour >= from)
  Schedule { from, opening_flow, orders }
}

// Whether these are the gate's settings in the schedule's first hours.
pub spec fn Schedule.runs_as(self, settings: [Setting]) -> Bool {
  @from.number + settings.size <= hours.last_number + 1 and every i in 0..settings.size {
    settings[i] == @setting_at(Hour { number: @from.number + i })
  }
}

pub fn Schedule.hourly(self, count: Size) -> List<Setting> {
  claim result.size == count and @runs_as(result)

  var settings = List<Setting>(), setting = Setting { flow: @opening_flow }
  for i in 0..count {
    invariant setting.flow == if i == 0 { @opening_flow } else { settings[i - 1].flow }

    setting = @orders.get(@from.plus(i)) else setting.held()
    settings.push(setting)
  }

  settings
}

pub spec fn total_correction(settings: [Setting]) -> Int {
  settings.sum(setting => setting.correction)
}

// Whether the gate may go through these settings in turn, starting from the flow `previous`.
pub spec fn is_safe(limits: Limits, previous: Flow, settings: [Setting]) -> Bool {
  (every i in 0..settings.size { limits.is_in_range(settings[i].flow) })
    and (settings.is_empty() or limits.is_gradual(previous, settings[0].flow))
    and every i in 1..settings.size { limits.is_gradual(settings[i - 1].flow, settings[i].flow) }
}

// Returns the position of the first setting that breaks the limits.
pub fn first_breach(limits: Limits, previous: Flow, settings: [Setting]) -> Size? {
  claim (result is none) == is_safe(limits, previous, settings)

  for i, setting in settings {
    before = if i == 0 { previous } else { settings[i - 1].flow }
    if setting.flow < limits.minimum_flow or setting.flow > limits.maximum_flow { return i }
    if (setting.flow - before).abs() > limits.max_hourly_change { return i }
  }

  none
}
