// Moving the accounts on, and the balance that they then open with.
import server/scenarios { CommandResult, Peers }
import /src/samples { at }
import ./control_room {
  ask_for, from_midnight, needs_no_changes, open_accounts, ordered_flows, request, run_file,
  run_plan, set_time,
}
import ./fake_dam { FakeDam }
import ./output { stopped, units_cut }

with scenarios, Peers = FakeDam {}

// The release at 03:00 is 20 short, which is made up at 06:00.
fn file_a_correction() {
  ask_for([request("mill", 4, 12, 20)])
  expect run_file().exit_code == 0
  Peers.mishaps[3] = 10
  set_time(5)
  expect run_file().stdout.contains("Owed at {at(5)}: 20\n")
  expect ordered_flows(5, 3) == [30, 50, 30]
}

test "a shortfall that's been made up isn't taken back when the accounts move past it" {
  from_midnight(() => {
    file_a_correction()
    set_time(8)
    open_accounts(5, 20)
    Peers.oldest_reading = each(0, 5)
    expect run_plan().stdout == """
      Owed at 2027-03-01T08:00:00Z: 0

      Units owed downstream
        brought forward             20
        released short               0
        released over                0
        corrections already begun  -20
        corrections in this plan     0
        left owing                   0

      The pending orders need no changes.

      """
  })
}

test "the accounts can move on while a correction runs" {
  from_midnight(() => {
    file_a_correction()
    set_time(6)
    expect run_plan().stdout.contains("Owed at {at(6)}: 20\n")
    open_accounts(6, 20)
    for (hour, past) in [(6, 20m), (6, 57m), (7, 10m)] {
      set_time(hour, past)
      expect needs_no_changes()
    }
  })
}

test "an overrun that's brought forward is taken back" {
  from_midnight(() => {
    open_accounts(0, -20)
    ask_for([request("mill", 12, 14, 20)])
    shown = run_file().stdout
    expect shown.starts_with("Owed at {at(0)}: -20\n")
    expect units_cut(shown) == 20
    expect ordered_flows(9, 4) == [10, 10, 30, 10]
  })
}

test "a shortfall that's brought forward is made up once" {
  from_midnight(() => {
    Peers.owed_at_first = 15
    open_accounts(0, 15)
    for hour in 0..4 {
      set_time(hour)
      expect run_file().stdout.starts_with("Owed at {at(hour)}: {if hour < 2 { 15 } else { 0 }}\n")
      expect ordered_flows(0, 6) == [10, 25, 10, 10, 10, 10]
    }
  })
}

test "accounts that haven't begun have no figure, and can't have a balance" {
  from_midnight(() => {
    set_time(0, each(10m, 57m))
    open_accounts(1, 0)
    expect run_plan() == CommandResult { stdout: "The pending orders need no changes.\n" }

    ask_for([request("mill", 12, 14, 20)])
    open_accounts(1, each(-20, 1))
    expect run_file() == stopped(
      2,
      "river.json: opening_balance has to be 0 while accounts_from is after the hour in progress, {at(0)}",
    )
    expect Peers.version == 0
  })
}
