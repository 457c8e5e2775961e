// How a shortfall is made up, and an overrun is taken back.
import server/scenarios { CommandResult, Peers, wait }
import /src/samples { at }
import ./control_room {
  ask_for, edit_river, from_midnight, gauge_reads, miss_a_release, needs_no_changes, open_accounts,
  ordered_flows, planned_total, released_total, request, run_file, run_plan, set_time, stands_until,
  with_dam,
}
import ./fake_dam { FakeDam, FakeOrder }
import ./output { changes, stuck_warning, units_cut, units_listed, who_goes_short }

with scenarios, Peers = FakeDam {}

test "a missed release is made up once, though the command is run every hour" {
  with_dam(() => {
    miss_a_release()
    expect run_file().stdout.contains("{at(12)}  {at(13)}     45  short")
    expect ordered_flows(14, 4) == [51, 32, 12, 10]
    for hour in 13..19 {
      warning = if hour == 13 { stuck_warning(5, hour: 12, ordered: 50) } else { "" }
      expect run_file("").stdout.ends_with("The pending orders need no changes.\n{warning}")
      wait(1h)
    }

    expect released_total() == planned_total
  })
}

test "a release that ran long comes out of the next request" {
  with_dam(() => {
    expect run_file().exit_code == 0
    wait(7h)
    Peers.mishaps[15] = 23
    expect run_plan().stdout.contains("left owing                 -13")

    ask_for([request("orchards", 25, 27, 20)])
    expect run_file().exit_code == 0
    expect ordered_flows(19, 4) == [10, 17, 30, 10]
  })
}

test "a request that's cut to take back an overrun is listed as unmet, at every run" {
  with_dam(() => {
    wait(1h)
    Peers.mishaps[9] = 60
    expect run_file().exit_code == 0
    expect ordered_flows(12, 2) == [27, 46]

    wait(each(0h, 2h, 4h))
    expect run_plan().stdout.contains("{at(12)}  {at(14)}     27  cut to take back an overrun")
  })
}

test "the ramps of a request that's cut shrink with it" {
  from_midnight(() => {
    for hour, released in [100, 100, 100, 80] { Peers.mishaps[hour] = released }
    set_time(4)
    ask_for([request("mill", 22, 24, 90)])
    shown = run_file().stdout
    expect ordered_flows(0, 48) == List.filled(19, 10) + [26, 46, 66, 46, 26] + List.filled(24, 10)
    expect units_cut(shown) == 88
    expect units_listed(shown, "corrections in this plan") == 340
    expect units_listed(shown, "left owing") == 0
    expect stands_until(28)
  })
}

test "an overrun is taken back to the unit, whether or not the ramps come out even" {
  from_midnight(() => {
    (released, flows, cut) = each((80, [10, 20, 40, 20, 10], 40), (60, [10, 27, 46, 27, 10], 27))
    Peers.mishaps[0] = released
    set_time(1)
    ask_for([request("mill", 12, 14, 40)])
    expect units_cut(run_file().stdout) == cut
    expect ordered_flows(9, 5) == flows
    expect stands_until(15)
  })
}

test "the earliest requested hours go short first" {
  from_midnight(() => {
    Peers.mishaps[0] = 70
    set_time(1)
    ask_for([request("mill", 12, 16, 20)])
    expect run_file().exit_code == 0
    expect ordered_flows(10, 5) == [10, 10, 10, 30, 10]
  })
}

test "a request that's withdrawn while it's held back doesn't open the gate" {
  with_dam(() => {
    wait(2h)
    for hour in [9, 10] { Peers.mishaps[hour] = 180 }
    ask_for([request("mill", 18, 20, 90)])
    expect run_file().exit_code == 0

    wait(5h)
    ask_for([])
    expect run_file().exit_code == 0
    expect ordered_flows(16, 6) == [46, 26, 10, 10, 10, 10]
  })
}

test "a pending correction is withdrawn when the gauge's reading is put right" {
  with_dam(() => {
    miss_a_release()
    Peers.mishaps[12] = 49
    expect run_file().exit_code == 0
    Peers.mishaps.clear()
    expect run_file().stdout.contains("Filed in 1 write.")
    expect released_total() == planned_total
  })
}

test "a write-off while the gate is open for a correction has to be repeated once it's closed" {
  with_dam(() => {
    miss_a_release()
    expect run_file().exit_code == 0
    wait(1h)
    edit_river(river => river.accounts_from = at(15))
    expect run_file().stdout.contains("left owing                 -22")

    wait(2h)
    edit_river(river => river.accounts_from = at(17))
    expect run_file() == CommandResult { stdout: "The pending orders need no changes.\n" }
  })
}

// ## Edits that README.md warns of

test "a corrected flow that's lowered by hand counts as made up, unless its correction is too" {
  from_midnight(() => {
    gauge_reads(0, hour: 0)
    expect run_file().exit_code == 0
    expect Peers.orders.map((hour, order) => (hour, order.flow, order.correction)).sorted()
      == [(2, 20, 10), (3, 10, 0)]

    Peers.orders[2] = FakeOrder { flow: 10, correction: 10 }
    set_time(4)
    expect run_plan().stdout.contains("Owed at {at(4)}: 0\n") and needs_no_changes()

    Peers.orders[2] = FakeOrder { flow: 10 }
    shown = run_file().stdout
    expect shown.contains("Owed at {at(4)}: 10\n") and changes(shown) == [(5, 20, 10)]
    expect Peers.orders.get(6) == FakeOrder { flow: 10 }
  })
}

test "changing a travel time while its request runs orders the water again" {
  from_midnight(() => {
    ask_for([request("orchards", 9, 12, 20)])
    expect run_file().exit_code == 0 and ordered_flows(3, 5) == [10, 30, 30, 30, 10]

    set_time(6)
    edit_river(river => river.travel_hours["orchards"] = 2)
    shown = run_file().stdout
    expect shown.starts_with("Owed at {at(6)}: 0\n") and changes(shown) == [(7, 30, 0)]
    expect ordered_flows(3, 8) == [10, 30, 30, 30, 30, 30, 30, 10]
    expect Peers.orders.get(10) == FakeOrder { flow: 10 }
  })
}

test "removing a cut request before its ramp is over cuts a later one instead" {
  from_midnight(() => {
    open_accounts(0, -180)
    orchards = request("orchards", 33, 37, 20)
    ask_for([request("mill", 6, 7, 60), orchards])
    expect who_goes_short(run_file().stdout)
      == ["2 mill {at(6)} {at(7)} 60 cut to take back an overrun"]
    for i, correction in [-20, -40, -60, -40, -20] {
      expect Peers.orders.get(2 + i) == FakeOrder { flow: 10, correction }
    }

    set_time(5)
    expect needs_no_changes()
    ask_for([orchards])
    expect who_goes_short(run_plan().stdout)
      == ["2 orchards {at(33)} {at(34)} 20 cut to take back an overrun"]

    set_time(6)
    expect needs_no_changes() and who_goes_short(run_plan().stdout) == []
  })
}
