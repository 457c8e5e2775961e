// A scheduler and a gauge, written from README.md. They use none of the program's own rules, and
// count hours as `samples.at` does.
import json
import server/scenarios { FakeResponse, PeerRequest, Peers }
import ../hours { Hour }
import ../samples { at }

pub data FakeOrder { flow: Int, correction: Int = 0 }

pub shared type FakeDam {
  pub orders: Map<Int, FakeOrder> = Map(),
  pub version: Int = 0,
  // What left in the hours that didn't run as ordered.
  pub mishaps: Map<Int, Int> = Map(),
  // The gauge has no reading for these hours.
  pub unread: List<Int> = [],
  // The JSON that it sends as `released` for these hours, whatever left.
  pub raw_readings: Map<Int, Text> = Map(),
  pub owed_at_first: Int = 0,
  // The gauge has dropped its readings from before this hour.
  pub oldest_reading: Int = 0,
  pub clock_ahead: Duration = 0s,
}

pub fn flow_at(orders: Map<Int, FakeOrder>, hour: Int) -> Int {
  for earlier in reverse 0..=hour {
    if orders.get(earlier) is some(order) { return order.flow }
  }

  10
}

fn read_hour(text: Str?) -> Int {
  hour = Hour.read(text else "") else panic("the program didn't send an hour")
  hour.since(at(0))
}

fn FakeDam.list_orders(self, from: Int) -> FakeResponse {
  var listed = List<Text>()
  for hour, order in @orders {
    if hour < from { continue }
    listed.push(
      json.object()
        .put("hour", "{at(hour)}")
        .put("flow", order.flow)
        .put("correction", order.correction)
        .finish()
    )
  }

  reply = json.object().put("version", @version).put("opening_flow", flow_at(@orders, from - 1))
  FakeResponse { body: reply.raw_list("orders", listed).finish() }
}

fn FakeDam.list_releases(self, from: Int, until: Int) -> FakeResponse {
  expect from < until
  var listed = List<Text>()
  for hour in max(from, @oldest_reading)..until {
    if @unread.has(hour) { continue }
    released = @mishaps.get(hour) else flow_at(@orders, hour)
    sent = @raw_readings.get(hour) else "{released}"
    listed.push(json.object().put("hour", "{at(hour)}").raw("released", sent).finish())
  }

  FakeResponse { body: json.object().raw_list("readings", listed).finish() }
}

// The spec's rules are checked here, at every write.
fn FakeDam.write(edit self, hour: Int, request: PeerRequest, now: Moment) -> FakeResponse {
  expect now < at(hour).start()
  if request.header("if-match") != "\"{@version}\"" { return FakeResponse { status: 412 } }

  @orders[hour] = FakeOrder {
    flow: request.int_at("flow"),
    correction: request.int_at("correction"),
  }

  @version += 1
  for start, order in @orders {
    expect 10 <= order.flow <= 100
    expect (order.flow - flow_at(@orders, start - 1)).abs() <= 20
  }

  missed = @mishaps.map((when, released) => max(flow_at(@orders, when) - released, 0)).sum()
  expect @orders.values().sum(order => order.correction) <= @owed_at_first + missed
  FakeResponse { body: json.object().put("version", @version).finish() }
}

pub FakeDam is Peers {
  fn respond(edit self, request: PeerRequest) -> FakeResponse {
    now = request.at + @clock_ahead
    token: Text? = if request.peer == "scheduler" { "Bearer placeholder-token" } else { none }
    expect request.header("authorization") == token

    match request.route {
      ["GET", "clock"] => FakeResponse { body: json.object().put("now", "{now}").finish() }
      ["GET", "orders"] => @list_orders(read_hour(request.query.get("from")))
      ["GET", "releases"] =>
        @list_releases(read_hour(request.query.get("from")), read_hour(request.query.get("until")))
      ["PUT", "orders", hour] => @write(read_hour(hour), request, now)
      else => FakeResponse { status: 404 }
    }
  }
}
