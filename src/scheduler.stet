// The gate scheduler, which keeps the orders and carries them out.
import error
import json { Json }
import web
import ./hours { Hour }
import ./river { Flow }
import ./schedule { Correction, Order, Schedule, Setting }

// No order is sent this close to its hour. That's well over the time that a call may take, so even
// a write that's retried or held up arrives before the order begins.
const write_margin: Duration = 2m
const call_time_limit: Duration = 30s

pub type Scheduler { api: web.Client }
  // A call gives up, retries and all, with at least half of the margin to spare.
  claim @api.retry is some(retry) and retry.time_limit is some(limit) and limit <= 1m

pub fn at(url: Url) -> Scheduler {
  auth = web.bearer_from_env("SCHEDULER_TOKEN", url)
  Scheduler {
    api: web.Client { site: web.site(url), auth, retry: web.Retry { time_limit: call_time_limit } },
  }
}

data ClockReply is Json { now: Moment }

// It's the scheduler's clock that decides when an order begins, and this machine's may differ.
pub type GateClock {
  pub readonly told: Moment,
  asked_at: Moment,
  asked_at_monotonic: MonotonicTime,
}

pub fn Scheduler.clock(self) -> GateClock {
  // Time is counted from before the question, so that a slow reply doesn't use up the margin.
  (asked_at, asked_at_monotonic) = (Clock.now(), Clock.monotonic())
  GateClock { told: @api.get_json<ClockReply>("/clock").now, asked_at, asked_at_monotonic }
}

pub fn GateClock.is_open(self, hour: Hour) -> Bool {
  // An hour is open just if it's still two minutes away, by both of this machine's clocks.
  claim last Clock.now returned wall
    and last Clock.monotonic returned steady
    and result
      == (@told + (wall - @asked_at) + 2m <= hour.start()
        and @told + (steady - @asked_at_monotonic) + 2m <= hour.start())

  // The wall clock can be set back, and the monotonic one can stop while the machine sleeps.
  elapsed = max(Clock.now() - @asked_at, Clock.monotonic() - @asked_at_monotonic)
  @told + elapsed + write_margin <= hour.start()
}

// `correction` has no default, since a scheduler that dropped it would have us correct again.
data FiledOrder { hour: Hour, flow: Flow, correction: Correction }
data OrdersReply is Json { version: Int, opening_flow: Flow, orders: List<FiledOrder> }

// The version changes whenever anyone writes any order.
pub data Snapshot { schedule: Schedule, version: Int }

// Whether no order has been added, changed or lost, as one would be if two had the same hour.
spec fn has_just(orders: Map<Hour, Setting>, sent: [FiledOrder]) -> Bool {
  orders.size == sent.size and every order in sent {
    orders.get(order.hour) == Setting { flow: order.flow, correction: order.correction }
  }
}

pub fn Scheduler.snapshot(self, from: Hour) -> Snapshot {
  claim if succeeds {
    any web.Client.get_json<OrdersReply>(_, _) returned sent {
      result.schedule.from == from
        and result.version == sent.version
        and result.schedule.opening_flow == sent.opening_flow
        and has_just(result.schedule.orders, sent.orders)
    }
  }

  reply = @api.get_json<OrdersReply>("/orders?from={from}")
  var orders = Map<Hour, Setting>()
  for i, order in reply.orders {
    invariant has_just(orders, reply.orders[..i])

    if order.hour < from { fail error.other("it sent an order from before {from}") }
    if orders.has(order.hour) { fail error.other("it has two orders for {order.hour}") }
    orders[order.hour] = Setting { flow: order.flow, correction: order.correction }
  }

  Snapshot {
    schedule: Schedule { from, opening_flow: reply.opening_flow, orders },
    version: reply.version,
  }
}

data OrderBody is Json { flow: Flow, correction: Correction }
data WriteReply is Json { version: Int }

// Writes the order if the schedule is still at `version`, and returns the new version. So a write
// that's repeated, arrives late or races another can't land on a schedule that it wasn't meant for.
pub fn Scheduler.write(self, order: Order, version: Int) -> Int {
  claim before web.Client.request(_, _, call) {
    call.method == "PUT"
      and call.headers is [("if-match", tag)]
      and tag == "\"{version}\""
      and call.body is :json(body)
      and json.try_decode<OrderBody>(body)
        == OrderBody { flow: order.setting.flow, correction: order.setting.correction }
  }

  body = json.encode(OrderBody { flow: order.setting.flow, correction: order.setting.correction })
  tag = "\"{version}\""
  call = web.Request { method: "PUT", headers: [("if-match", tag)], body: :json(body) }
  @api.request("/orders/{order.hour}", call).parse_json<WriteReply>().version
}
