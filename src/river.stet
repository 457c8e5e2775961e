// What the operator's river file says: the limits on the gate, and how far away each point is.
import json { Json }
import ./hours { Hour }

// With this bound, a total over every hour of the calendar fits in an Int.
pub const max_units = 10_000_000_000

// Whole units of water in one hour.
pub type Flow = Int where 0 <= it <= max_units
pub type FlowChange = Int where 1 <= it <= max_units

// Whole units that are owed downstream, which is negative for an overrun.
pub type Balance = Int where -max_units <= it <= max_units

// Whole units that may be left uncorrected, either way.
pub type Tolerance = Int where 0 <= it <= max_units

pub data Limits { minimum_flow: Flow, maximum_flow: Flow, max_hourly_change: FlowChange }
  where minimum_flow <= maximum_flow, "minimum_flow is above maximum_flow"

pub spec fn Limits.is_in_range(self, flow: Int) -> Bool { @minimum_flow <= flow <= @maximum_flow }

pub spec fn Limits.is_gradual(self, flow: Int, next: Int) -> Bool {
  flow - @max_hourly_change <= next <= flow + @max_hourly_change
}

// Whether the gate may run at these flows in consecutive hours.
pub spec fn Limits.allow(self, flows: [Flow]) -> Bool {
  (every i in 0..flows.size { @is_in_range(flows[i]) })
    and every i in 1..flows.size { @is_gradual(flows[i - 1], flows[i]) }
}

// The most and the least that the gate can get to from `flow` in this many hours.
pub spec fn Limits.most_flow(self, flow: Flow, count: Int) -> Int {
  min(flow + @max_hourly_change * count, @maximum_flow)
}

pub spec fn Limits.least_flow(self, flow: Int, count: Int) -> Int {
  max(flow - @max_hourly_change * count, @minimum_flow)
}

pub data River {
  limits: Limits,
  travel_hours: Map<Text, Size>,
  // Of what went wrong before this hour, only `opening_balance` is made up for.
  accounts_from: Hour,
  opening_balance: Balance = 0,
  tolerance: Tolerance = 0,
}

pub River is Json
