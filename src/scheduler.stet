// The gate scheduler, which keeps the orders and carries them out.
import error
import json { Json }
import web
import ./hours { Hour }
import ./river { Flow }
import ./schedule { Correction, Schedule, Setting }

pub type Scheduler { api: web.Client }

pub fn at(url: Url) -> Scheduler {
  auth = web.bearer_from_env("SCHEDULER_TOKEN", url)
  Scheduler { api: web.Client { site: web.site(url), auth, retry: web.Retry {} } }
}

data ClockReply is Json { now: Moment }

// It's the scheduler's clock that decides when an order begins, and this machine's may differ.
pub fn Scheduler.time(self) -> Moment { @api.get_json<ClockReply>("/clock").now }

// `correction` has no default, since a scheduler that dropped it would have us correct again.
data FiledOrder { hour: Hour, flow: Flow, correction: Correction }
data OrdersReply is Json { version: Int, opening_flow: Flow, orders: List<FiledOrder> }

// The version changes whenever anyone writes any order.
pub data Snapshot { schedule: Schedule, version: Int }

pub fn Scheduler.snapshot(self, from: Hour) -> Snapshot {
  reply = @api.get_json<OrdersReply>("/orders?from={from}")
  var orders = Map<Hour, Setting>()
  for order in reply.orders {
    if order.hour < from { fail error.other("it sent an order from before {from}") }
    if orders.has(order.hour) { fail error.other("it has two orders for {order.hour}") }
    orders[order.hour] = Setting { flow: order.flow, correction: order.correction }
  }

  Snapshot {
    schedule: Schedule { from, opening_flow: reply.opening_flow, orders },
    version: reply.version,
  }
}
