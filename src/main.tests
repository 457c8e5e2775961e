// These tests run the real main against a fake dam, to see what it reads and what it refuses. Their
// helpers, and the tests of other subjects, are in stories/.
import server/scenarios {
  Behavior, CommandResult, Peers, run_command, set_peer, set_peer_behavior, wait, write_file,
}
import ./samples { at }
import ./stories/control_room {
  add_to_river, ask_for, edit_river, file_for_mill, from_midnight, gauge_reads, header,
  open_accounts, ordered_flows, refusal_by_all, request, run_file, run_plan, set_time, with_dam,
}
import ./stories/fake_dam { FakeDam, FakeOrder }
import ./stories/output { stopped, who_goes_short }

with scenarios, Peers = FakeDam {}

// ## Planning

test "plan shows the orders that a request needs" {
  expected = """
    Owed at 2027-03-01T09:00:00Z: 0

    Proposed orders (* is a change)
      from                  filed  proposed  correction
      2027-03-01T11:00:00Z     10        30           0  *
      2027-03-01T12:00:00Z     10        50           0  *
      2027-03-01T14:00:00Z     10        30           0  *
      2027-03-01T15:00:00Z     10        10           0
    """
  with_dam(() => {
    expect run_plan() == CommandResult { stdout: "{expected}\n\n" }
  })
}

test "a gate with the largest maximum flow gets the same plan" {
  with_dam(() => {
    usual = run_plan()
    edit_river(river => river.limits.maximum_flow = 10_000_000_000)
    expect run_plan() == usual
  })
}

test "the scheduler's clock decides which hours are too near to plan" {
  with_dam(() => {
    Peers.clock_ahead = 114m
    expect run_plan().stdout.contains("{at(11)}")
    Peers.clock_ahead = 116m
    expect not run_plan().stdout.contains("{at(11)}")
    expect run_plan().stdout.contains("20  the gate can't open that fast")
  })
}

test "a reading of the hour in progress isn't a shortfall" {
  with_dam(() => {
    wait(70m)
    set_peer_behavior("gauge", Behavior {
      body: `{"readings": [{"hour": "2027-03-01T10:00:00Z", "released": 2}]}`,
    })

    shown = run_plan().stdout
    expect shown.contains("{at(9)}  {at(10)}     10  no reading") and not shown.contains("short")
  })
}

test "orders that were filed more than 366 days ahead can be canceled" {
  from_midnight(() => {
    Peers.orders[20_000] = FakeOrder { flow: 30 }
    Peers.orders[20_002] = FakeOrder { flow: 10 }
    expect run_file().exit_code == 0
    expect ordered_flows(20_000, 3) == [10, 10, 10]
  })
}

// ## Mistakes in the inputs

test "every command names the first address that isn't set" {
  unset: List<Str> = each(["SCHEDULER_URL"], ["SCHEDULER_URL", "GAUGE_URL"], ["GAUGE_URL"])
  with_dam(unset, () => {
    expect refusal_by_all() == "reservoir: {unset[0]} isn't set\n"
  })
}

test "every command refuses a mistyped field in the river file, and names it" {
  from_midnight(() => {
    ask_for([request("mill", 6, 14, 20)])
    add_to_river("tolerence", "5")
    message = refusal_by_all()
    expect message.starts_with("reservoir: river.json: ") and message.contains("tolerence")
    expect Peers.version == 0
  })
}

test "a mistake in a file is named" {
  with_dam(() => {
    ask_for([request("moon", 14, 16, 40)])
    expect run_plan() == stopped(2, "requests.csv: line 2: the river file has no such point")
    write_file("requests.csv", "{header}mill,noon,{at(16)},40\n")
    expect run_plan() == stopped(
      2,
      "requests.csv: from: must be a whole hour from 1970 on, such as {at(9)}, on line 2",
    )
    edit_river(river => river.limits.maximum_flow = 9)
    expect run_plan() == stopped(2, `river.json: "limits": minimum_flow is above maximum_flow`)
    expect run_command("plan x y") == stopped(2, `"x": no such file or folder`)
  })
}

test "every command refuses a bad priority or heading, and names its line" {
  from_midnight(() => {
    ask_for([request("mill", 10, 14, 60, each("0", "100", "1.5", "high"))])
    expect refusal_by_all().contains("line 2")
    write_file("requests.csv", "point,from,until,flow,Priority\n")
    expect refusal_by_all().contains("line 1")
  })
}

test "every command refuses a heading that may be a mistyped priority, and names it" {
  from_midnight(() => {
    heading = each("prio", "priority\u{a0}")
    ask_for(
      [request("mill", 10, 14, 60, "1"), request("orchards", 13, 17, 60, "2")],
      more_headings: heading,
    )
    expect refusal_by_all()
      == "reservoir: requests.csv: line 1: the heading `{heading}` may be a mistake for `priority`, so rename it or add a `priority` column\n"
  })
}

test "a column is ignored if it's beside priority, or has no heading" {
  from_midnight(() => {
    ask_for(
      [request("mill", 10, 14, 60, "1,2"), request("orchards", 13, 17, 60, "2,urgent")],
      more_headings: "priority,note",
    )
    expect who_goes_short(run_plan().stdout)
      == ["3 orchards {at(13)} {at(17)} 120 above the maximum flow"]
    ask_for(
      [request("mill", 10, 14, 60, ""), request("orchards", 13, 17, 60, "")],
      more_headings: "",
    )
    expect who_goes_short(run_plan().stdout) == [
      "2 mill {at(10)} {at(14)} 60 above the maximum flow",
      "3 orchards {at(13)} {at(17)} 60 above the maximum flow",
    ]
  })
}

test "a request may end 366 days after the start of the hour in progress, and no later" {
  from_midnight(() => {
    set_time(0, each(10m, 57m))
    write_file("requests.csv", "{header}mill,{at(12)},2028-03-01T00:00:00Z,20\n")
    expect run_plan().stdout.contains("2028-02-29T22:00:00Z")

    until = each("2028-03-01T01:00:00Z", "2207-03-01T00:00:00Z", "9027-03-01T00:00:00Z")
    write_file("requests.csv", "{header}mill,{at(12)},{until},20\n")
    expect run_file() == stopped(
      2,
      "requests.csv: line 2: `until` can be at most 366 days ahead, which is 2028-03-01T00:00:00Z",
    )
    expect Peers.version == 0
  })
}

// ## Replies from the services

test "a service that can't be read stops the run" {
  with_dam(() => {
    wait(1h)
    name = each("scheduler", "gauge")
    set_peer(name, each(:down, :stall, :status(401), :status(500)))
    ended = run_plan()
    expect ended.exit_code == 3 and ended.stdout == ""
    expect ended.stderr.contains("reservoir: can't read the {name}: ")
  })
}

test "two readings for one hour are refused" {
  with_dam(() => {
    wait(1h)
    reading = `{"hour": "2027-03-01T09:00:00Z", "released": 2}`
    set_peer_behavior("gauge", Behavior { body: "\{\"readings\": [{reading}, {reading}]\}" })
    expect run_plan() == stopped(3, "can't read the gauge: it has two readings for {at(9)}")
  })
}

fn set_orders_reply(body: Str) {
  set_peer_behavior("scheduler", Behavior { path: "/orders", body })
}

const two_orders = `
  {"version": 0, "opening_flow": 10, "orders": [
    {"hour": "2027-03-01T09:00:00Z", "flow": 16, "correction": 6},
    {"hour": "2027-03-01T10:00:00Z", "flow": 10, "correction": 0}
  ]}
  `

test "nothing that the scheduler leaves out is guessed, not even a correction" {
  with_dam(() => {
    set_orders_reply(two_orders)
    expect run_plan().exit_code == 0

    field = each("correction", "flow", "hour", "orders", "opening_flow", "version")
    set_orders_reply(two_orders.replace("\"{field}\"", `"other"`))
    ended = run_file()
    expect ended.exit_code == 3 and ended.stdout == "" and ended.stderr.contains(field)
  })
}

test "two orders for one hour are refused, however the hour is written" {
  with_dam(() => {
    set_orders_reply(two_orders.replace("09:00:00Z", each("10:00:00Z", "12:00:00+02:00")))
    expect run_file() == stopped(3, "can't read the scheduler: it has two orders for {at(10)}")
  })
}

test "an order from before the hour that was asked for is refused" {
  with_dam(() => {
    set_orders_reply(two_orders.replace("09:00:00Z", "08:00:00Z"))
    expect run_file()
      == stopped(3, "can't read the scheduler: it sent an order from before {at(9)}")
  })
}

test "a gauge that sends no list isn't taken to have no readings" {
  with_dam(() => {
    wait(1h)
    set_peer_behavior("gauge", Behavior { body: `{"error": "offline"}` })
    ended = run_file()
    expect ended.exit_code == 3 and ended.stdout == "" and ended.stderr.contains("readings")
  })
}

// ## A schedule that already breaks the limits

test "a schedule that's already unsafe is refused" {
  with_dam(() => {
    Peers.orders[20] = FakeOrder { flow: 31 }
    refused = stopped(
      1,
      "the filed schedule already breaks the limits at {at(20)}, so mend it at the scheduler first",
    )
    expect run_plan() == CommandResult { ..refused, stdout: "Owed at {at(9)}: 0\n\n" }
  })
}

test "a schedule that's already unsafe doesn't hide the shortfalls" {
  from_midnight(() => {
    Peers.mishaps[0] = 4
    set_time(1)
    edit_river(river => river.limits.minimum_flow = 12)

    ended = if each(true, false) { run_plan() } else { run_file() }
    expect ended.exit_code == 1 and ended.stderr.contains("breaks the limits at {at(2)}")
    expect Peers.version == 0
    expect ended.stdout == """
      Releases against orders
        from                  until                 units
        2027-03-01T00:00:00Z  2027-03-01T01:00:00Z      6  short

      Owed at 2027-03-01T01:00:00Z: 6


      """
  })
}

test "an unsafe schedule's bad readings are listed, but there's no warning of a stuck gate" {
  from_midnight(() => {
    file_for_mill()
    gauge_reads(9999, hour: 3)
    gauge_reads(0, hour: 4)
    Peers.orders[20] = FakeOrder { flow: 31 }

    version = Peers.version
    ended = run_file()
    expect ended.exit_code == 1 and ended.stderr.contains("breaks the limits at {at(20)}")
    expect Peers.version == version
    expect ended.stdout == """
      Releases against orders
        from                  until                 units
        2027-03-01T03:00:00Z  2027-03-01T04:00:00Z     10  bad reading, taken as released
        2027-03-01T04:00:00Z  2027-03-01T05:00:00Z     30  short

      Owed at 2027-03-01T05:00:00Z: 30


      """
  })
}

test "whatever the pending orders are, the same releases and balance are reported" (
  released: [u8?; 4],
  balance: i8,
  pending_flow: u8,
) {
  from_midnight(() => {
    for hour, reading in released {
      if reading is some(units) { Peers.mishaps[hour] = units }
    }

    set_time(4)
    open_accounts(1, balance)
    (releases, some(rest)) = run_plan().stdout.cut_text("Owed at") else panic("no balance")
    past = "{releases}Owed at{rest.lines()[0]}\n\n"

    Peers.orders[20] = FakeOrder { flow: pending_flow }
    ended = run_plan()
    if 10 <= pending_flow <= 30 {
      expect ended.exit_code == 0 and ended.stdout.starts_with(past)
    } else {
      expect ended.exit_code == 1 and ended.stdout == past
    }
  })
}
