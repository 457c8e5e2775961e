// The statement of what became of each request's water.
import server/scenarios { Peers, set_peer }
import ./control_room {
  ask_for, edit_river, file_for_mill, from_midnight, open_accounts, refusal_by_all, request,
  run_deliveries, run_file, run_plan, set_time,
}
import ./fake_dam { FakeDam, FakeOrder }
import ./output { statement }

with scenarios, Peers = FakeDam {}

test "deliveries shares out the orders that are filed, and not a proposal" {
  from_midnight(() => {
    ask_for([request("mill", 10, 14, 60, "2"), request("orchards", 13, 17, 60, "1")])
    expect run_deliveries()
      == statement(["2,mill,2,240,0,0,0,0,240", "3,orchards,1,240,0,0,0,0,240"])
    expect run_file().exit_code == 0
    expect run_deliveries()
      == statement(["2,mill,2,240,0,0,0,120,120", "3,orchards,1,240,0,0,0,240,0"])
  })
}

fn file_for_town_and_mill() {
  ask_for([request("town", 3, 11, 12, "1"), request("mill", 4, 12, 8, "2")])
  expect run_file().exit_code == 0
}

// It's then 05:10.
fn have_an_uneven_night() {
  file_for_town_and_mill()
  Peers.mishaps[2] = 35
  Peers.mishaps[3] = 15
  Peers.unread.push(4)
  set_time(5)
}

test "each request's water is released, missed, unread or to come" {
  from_midnight(() => {
    have_an_uneven_night()
    set_time(5, each(10m, 57m))
    expect run_deliveries() == statement(["2,town,1,96,17,7,12,60,0", "3,mill,2,64,8,8,8,40,0"])
    open_accounts(5, 10)
    expect run_deliveries() == statement(["2,town,1,96,0,0,36,60,0", "3,mill,2,64,0,0,24,40,0"])
  })
}

test "water stays missed after it's made up, and a correction is credited to nobody" {
  from_midnight(() => {
    have_an_uneven_night()
    expect run_file().exit_code == 0
    expect Peers.orders.get(6) == FakeOrder { flow: 40, correction: 10 }
    Peers.mishaps[6] = each(30, 40)
    set_time(7)
    expect run_deliveries() == statement(["2,town,1,96,41,7,12,36,0", "3,mill,2,64,24,8,8,24,0"])
  })
}

test "a schedule that breaks the limits doesn't stop deliveries" {
  from_midnight(() => {
    file_for_town_and_mill()
    edit_river(river => river.limits.minimum_flow = 12)
    expect run_plan().exit_code == 1
    expect run_deliveries() == statement(["2,town,1,96,0,0,0,96,0", "3,mill,2,64,0,0,0,48,16"])
  })
}

test "with no requests, deliveries prints just its header" {
  from_midnight(() => { expect run_deliveries() == statement([]) })
}

test "deliveries doesn't need the gauge until an hour of the accounts is over" {
  from_midnight(() => {
    file_for_mill()
    open_accounts(each(0, 1), 0)
    set_peer("gauge", :down, optional: true)
    expect run_deliveries() == statement(["2,mill,99,160,0,0,0,160,0"])
  })
}

test "deliveries prints nothing if a service that it needs is down" {
  from_midnight(() => {
    (name, hour) = each(("scheduler", 0), ("scheduler", 5), ("gauge", 1), ("gauge", 5))
    set_time(hour)
    set_peer(name, :down)
    ended = run_deliveries()
    expect ended.exit_code == 3 and ended.stdout == ""
    expect ended.stderr.contains("reservoir: can't read the {name}: ")
  })
}

test "deliveries refuses the dates and totals that plan does" {
  from_midnight(() => {
    ask_for([request("mill", 12, 13, 10_000_000_000)])
    expect refusal_by_all().contains("more than 10000000000 units")
    ask_for([request("mill", 12, 366 * 24 + 1, 1)])
    expect refusal_by_all().contains("366 days")
    open_accounts(1, 5)
    expect refusal_by_all().contains("opening_balance has to be 0")
  })
}
