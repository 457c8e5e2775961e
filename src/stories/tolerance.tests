// What the commands leave uncorrected when the river file has a tolerance.
import random
import server/scenarios { Peers }
import /src/samples { at }
import ./control_room {
  add_to_river, ask_for, file_for_mill, from_midnight, gauge_reads, open_accounts, ordered_flows,
  refusal_by_all, request, run_deliveries, run_file, run_plan, set_time, tolerate,
}
import ./fake_dam { FakeDam, FakeOrder, flow_at }
import ./output { changes, statement, units_listed, who_goes_short }

with scenarios, Peers = FakeDam {}

// Returns what's left owing, after checking that `file` asks nothing and writes nothing.
fn left_alone() -> Int {
  version = Peers.version
  ended = run_file()
  expect ended.exit_code == 0 and ended.stdout.ends_with("The pending orders need no changes.\n")
  expect Peers.version == version
  units_listed(ended.stdout, "left owing")
}

test "a shortfall within the tolerance is reported in full, but needs no approval" {
  from_midnight(() => {
    tolerate(5)
    file_for_mill()
    gauge_reads(25, hour: 4)
    expect left_alone() == 5
    expect run_plan().stdout == """
      Releases against orders
        from                  until                 units
        2027-03-01T04:00:00Z  2027-03-01T05:00:00Z      5  short

      Owed at 2027-03-01T05:00:00Z: 5

      Units owed downstream
        released short             5
        released over              0
        corrections already begun  0
        corrections in this plan   0
        left owing                 5

      The pending orders need no changes.

      """
    expect run_deliveries() == statement(["2,mill,99,160,15,5,0,140,0"])

    open_accounts(5, 5)
    expect left_alone() == 5
  })
}

test "with a tolerance of 0, or none, the same shortfall is corrected" {
  from_midnight(() => {
    tolerate(5)
    file_for_mill()
    gauge_reads(25, hour: 4)
    tolerate(0)
    ended = run_plan()
    expect changes(ended.stdout) == [(6, 35, 5)]
    tolerate(none)
    expect run_plan() == ended
  })
}

test "shortfalls add up, and are all corrected once they're beyond the tolerance" {
  from_midnight(() => {
    tolerate(5)
    file_for_mill()
    gauge_reads(25, hour: 4)
    expect left_alone() == 5
    gauge_reads(29, hour: 5)
    shown = run_plan().stdout
    expect changes(shown) == [(7, 36, 6)] and units_listed(shown, "left owing") == 0
  })
}

test "nobody goes short for an overrun until it's beyond the tolerance" {
  from_midnight(() => {
    tolerate(5)
    file_for_mill()
    gauge_reads(35, hour: 4)
    expect left_alone() == -5 and who_goes_short(run_plan().stdout) == []
    gauge_reads(36, hour: 4)
    shown = run_plan().stdout
    expect changes(shown) == [(6, 24, -6)]
    expect who_goes_short(shown) == ["2 mill {at(8)} {at(9)} 6 cut to take back an overrun"]
  })
}

test "a filed correction stands while what's owed is above it by no more than the tolerance" {
  from_midnight(() => {
    tolerate(5)
    file_for_mill()
    gauge_reads(0, hour: 4)
    expect changes(run_file().stdout) == [(6, 50, 20), (7, 40, 10)]
    (released, left) = each((30, 0), (27, 3), (25, 5))
    gauge_reads(released, hour: 5)
    expect left_alone() == left
  })
}

test "a filed correction shrinks when a reading is put right, even within the tolerance" {
  from_midnight(() => {
    tolerate(40)
    file_for_mill()
    for hour in [4, 5] { gauge_reads(0, hour) }
    expect changes(run_file().stdout) == [(7, 50, 20), (8, 60, 30), (9, 40, 10)]
    Peers.mishaps[4] = 30
    shown = run_plan().stdout
    expect changes(shown) == [(8, 40, 10), (9, 30, 0)] and units_listed(shown, "left owing") == 0
  })
}

test "a filed correction shrinks by an overrun that's within the tolerance" {
  from_midnight(() => {
    tolerate(5)
    file_for_mill()
    gauge_reads(0, hour: 4)
    expect changes(run_file().stdout) == [(6, 50, 20), (7, 40, 10)]
    (released, order) = each((33, (7, 37, 7)), (35, (7, 35, 5)))
    gauge_reads(released, hour: 5)
    shown = run_plan().stdout
    expect changes(shown) == [order] and units_listed(shown, "left owing") == 0
  })
}

test "a tolerated overrun cancels a filed correction, but cuts no request" {
  from_midnight(() => {
    tolerate(5)
    file_for_mill()
    gauge_reads(8, hour: 4)
    expect changes(run_file().stdout) == [(6, 50, 20), (7, 32, 2)]
    gauge_reads(33, hour: 5)
    shown = run_file().stdout
    expect changes(shown) == [(7, 30, 0)] and who_goes_short(shown) == []
    expect units_listed(shown, "left owing") == -1
    expect left_alone() == -1
  })
}

test "a filed cut stands until what's owed is beyond the tolerance of it" {
  from_midnight(() => {
    tolerate(5)
    open_accounts(0, -30)
    file_for_mill()
    expect ordered_flows(4, 9) == [10, 20, 30, 30, 30, 30, 30, 30, 10]
    gauge_reads(13, hour: 0)
    expect left_alone() == -3
    gauge_reads(13, hour: 1)
    shown = run_plan().stdout
    expect changes(shown) == [(5, 14, -16)] and units_listed(shown, "left owing") == 0
  })
}

test "a change to the requests is planned however small it is, with no correction beside it" {
  from_midnight(() => {
    tolerate(5)
    file_for_mill()
    gauge_reads(25, hour: 4)
    ask_for([request("mill", 6, 14, 20, ""), request("mill", 18, 20, 1, "")])
    var expected = copy Peers.orders
    expected[16] = FakeOrder { flow: 11 }
    expected[18] = FakeOrder { flow: 10 }
    expect units_listed(run_file().stdout, "left owing") == 5
    expect Peers.orders == expected
  })
}

test "a write-off cancels a pending correction, whatever the tolerance" {
  from_midnight(() => {
    tolerate(5)
    file_for_mill()
    gauge_reads(7, hour: 4)
    expect changes(run_file().stdout) == [(6, 50, 20), (7, 33, 3)]
    set_time(6)
    tolerate(each(5, 0))
    open_accounts(7, 0)
    expect changes(run_plan().stdout) == [(7, 30, 0)]
  })
}

test "a write-off only cancels a pending cut within the tolerance if that's set to 0" {
  from_midnight(() => {
    tolerate(5)
    open_accounts(0, -23)
    file_for_mill()
    set_time(4)
    open_accounts(5, 0)
    expect left_alone() == 3
    tolerate(0)
    expect changes(run_plan().stdout) == [(5, 30, 0)]
  })
}

test "in a week of readings up to 2% off, approval is only asked for beyond the tolerance" {
  set_time_limit(120s)
  from_midnight(() => {
    tolerate(5)
    ask_for([request("mill", 6, 200, 40)])
    expect run_file().exit_code == 0

    var rng = random.new(1), left = 0, approvals = 0
    for hour in 0..168 {
      ordered = flow_at(Peers.orders, hour)
      error = (rng.below(3) - 1) * (ordered / 50)
      gauge_reads(ordered - error, hour)
      left += error

      shown = run_file().stdout
      expect shown.contains("Type yes") == (left.abs() > 5)
      if left.abs() > 5 { (left, approvals) = (0, approvals + 1) }
      expect units_listed(shown, "left owing") == left
    }

    expect 0 < approvals < 10
  })
}

test "every command refuses a bad tolerance, and names it" {
  from_midnight(() => {
    figure = each("-1", "1.5", `"some"`, "10000000001", `"5"`, "null", "true", "[5]", "1e30")
    add_to_river("tolerance", figure)
    expect refusal_by_all().contains("tolerance")
  })
}
