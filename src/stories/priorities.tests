// Who goes short when there isn't enough water for every request.
import server/scenarios { Peers }
import /src/samples { at }
import ./control_room {
  ask_for, edit_river, from_midnight, open_accounts, ordered_flows, request, run_file, run_plan,
  stands_until,
}
import ./fake_dam { FakeDam }
import ./output { who_goes_short }

with scenarios, Peers = FakeDam {}

test "the junior request goes short of what's above the maximum, and the orders are the same" {
  section = """
    Who goes short, by time at the point
      line  point  from                  until                 units
         2  mill   2027-03-01T10:00:00Z  2027-03-01T14:00:00Z    120  above the maximum flow
    """
  from_midnight(() => {
    ask_for([request("mill", 10, 14, 60, "2"), request("orchards", 13, 17, 60, "1")])
    for shown in [run_plan().stdout, run_file().stdout] {
      expect shown.contains("120  above the maximum flow\n\n{section}\n\nProposed orders")
    }

    expect ordered_flows(3, 14) == [10, 20, 40, 60, 80, 100, 100, 100, 100, 80, 60, 40, 20, 10]
  })
}

test "requests of one priority go short in proportion" {
  from_midnight(() => {
    ask_for([
      request("town", 9, 11, 30, "1"),
      request("mill", 10, 12, 25, ""),
      request("orchards", 13, 15, 45, "99"),
    ])
    expect who_goes_short(run_plan().stdout) == [
      "3 mill {at(10)} {at(12)} 6 above the maximum flow",
      "4 orchards {at(13)} {at(15)} 14 above the maximum flow",
    ]
  })
}

test "who goes short is listed by line and then by time, with a new row after a gap" {
  from_midnight(() => {
    ask_for([
      request("mill", 12, 17, 50, "2"),
      request("town", 11, 12, 50, "1"),
      request("town", 13, 15, 45, "1"),
      request("town", 1, 2, 7, "1"),
    ])
    expect who_goes_short(run_plan().stdout) == [
      "2 mill {at(12)} {at(13)} 10 above the maximum flow",
      "2 mill {at(14)} {at(16)} 10 above the maximum flow",
      "5 town {at(1)} {at(2)} 7 too late to order",
    ]
  })
}

test "the largest flows go short to the unit" {
  from_midnight(() => {
    edit_river(river => {
      river.limits.minimum_flow = 0
      river.limits.maximum_flow = 9_000_000_001
      river.limits.max_hourly_change = 10_000_000_000
    })

    ask_for([request("mill", 10, 11, 6_000_000_000), request("mill", 10, 11, 4_000_000_000)])
    expect who_goes_short(run_plan().stdout) == [
      "2 mill {at(10)} {at(11)} 599999999 above the maximum flow",
      "3 mill {at(10)} {at(11)} 400000000 above the maximum flow",
    ]
  })
}

// The day's flows, if they're 30 in these hours and otherwise 10.
fn open_only_at(open_hours: [Int]) -> List<Int> {
  List.filled_by(24, hour => if open_hours.has(hour) { 30 } else { 10 })
}

test "an overrun is taken from the junior request, though the senior one comes first" {
  from_midnight(() => {
    open_accounts(0, -60)
    ask_for([request("town", 7, 11, 20, "1"), request("orchards", 20, 24, 20, "2")])
    expect who_goes_short(run_file().stdout)
      == ["3 orchards {at(20)} {at(23)} 60 cut to take back an overrun"]
    expect ordered_flows(0, 24) == open_only_at([6, 7, 8, 9, 18])
    expect stands_until(25)
  })
}

test "a senior request only goes short of what leaving out the junior doesn't cover" {
  from_midnight(() => {
    open_accounts(0, -100)
    ask_for([request("town", 7, 11, 20, "1"), request("orchards", 20, 24, 20, "2")])
    expect who_goes_short(run_file().stdout) == [
      "2 town {at(7)} {at(8)} 20 cut to take back an overrun",
      "3 orchards {at(20)} {at(24)} 80 cut to take back an overrun",
    ]
    expect ordered_flows(0, 24) == open_only_at([7, 8, 9])
    expect stands_until(25)
  })
}

test "a junior request that's left out still gets what passes on a senior's ramp" {
  from_midnight(() => {
    open_accounts(0, -30)
    ask_for([request("town", 11, 12, 40, "1"), request("mill", 11, 12, 20, "2")])
    expect who_goes_short(run_file().stdout) == [
      "2 town {at(11)} {at(12)} 10 cut to take back an overrun",
      "3 mill {at(11)} {at(12)} 10 cut to take back an overrun",
    ]
    expect ordered_flows(0, 24) == List.filled(9, 10) + [20, 40, 20] + List.filled(12, 10)
  })
}
