// How a plan is approved and filed, and what happens if that's cut short.
import tasks
import server/scenarios {
  Behavior, CommandResult, HostProcess, Peers, becomes_true, main_host, set_peer, set_peer_behavior,
  start_command, wait,
}
import /src/samples { at }
import ./control_room {
  ask_for, from_midnight, miss_a_release, ordered_flows, planned_total, released_total, request,
  run_file, with_dam,
}
import ./fake_dam { FakeDam, FakeOrder }

with scenarios, Peers = FakeDam {}

fn waiting_for_approval() -> HostProcess {
  process = start_command("file river.json requests.csv")
  expect becomes_true(1m, () => process.stdout().contains("Type yes"))
  process
}

fn approve(process: HostProcess) -> Int? {
  process.type_text("yes\n")
  process.wait_for_exit(10m)
}

// ## Approval and timing

test "approved orders are filed, and a second run has nothing to do" {
  with_dam(() => {
    expect run_file().stdout.ends_with("Filed in 7 writes.\n")
    expect ordered_flows(10, 7) == [10, 30, 50, 50, 30, 10, 10]
    later = each(0, 2, 3, 5, 9)
    wait(1h * later)
    expect run_file("") == CommandResult {
      stdout: "Owed at {at(9 + later)}: 0\n\nThe pending orders need no changes.\n",
    }
  })
}

test "a yes counts in any case, and with spaces around it" {
  from_midnight(() => {
    ask_for([request("mill", 6, 14, 20)])
    ended = run_file("  YES \n")
    expect ended.exit_code == 0 and ended.stdout.ends_with("Filed in 2 writes.\n")

    // The fake lists its orders as they were written.
    expect Peers.orders.map((hour, order) => (hour, order.flow)) == [(12, 10), (4, 30)]
    expect Peers.version == 2
  })
}

test "nothing is filed without a yes" {
  with_dam(() => {
    expect run_file(each("", "\n", "no\n", "y\n", "yes but\n")).exit_code == 1
    expect Peers.version == 0
  })
}

test "a plan that couldn't be shown isn't filed, even with a yes" {
  with_dam(() => {
    process = start_command("file river.json requests.csv")
    process.close_output()
    expect approve(process) == 3 and process.stderr().contains("output was lost")
    expect Peers.version == 0
  })
}

test "an approval that comes too late files nothing, even if this machine's clock is set back" {
  with_dam(() => {
    process = waiting_for_approval()
    wait(59m)
    main_host().move_clock(each(0h, -1h))
    expect approve(process) == 1 and process.stderr().contains("out of date")
    expect Peers.version == 0
  })
}

test "an approval files nothing if this machine slept at the prompt until it was too late" {
  with_dam(() => {
    process = waiting_for_approval()

    // The date moves on during a sleep, but the monotonic clock doesn't.
    slept = each(59m, 3h)
    main_host().move_clock(slept)
    Peers.clock_ahead = slept
    expect approve(process) == 1 and process.stderr().contains("out of date")
    expect Peers.version == 0
  })
}

test "the time that the scheduler's clock took to answer counts as gone" {
  with_dam(() => {
    wait(50m)
    set_peer_behavior("scheduler", Behavior { path: "/clock", send_duration: 8s })
    process = start_command("file river.json requests.csv")
    (waited, exit_code) = each((7m + 56s, 0), (8m + 4s, 1))
    wait(waited)
    expect approve(process) == exit_code
  })
}

test "an edit by someone else after the plan was shown stops the filing" {
  with_dam(() => {
    process = waiting_for_approval()
    Peers.version += 1
    expect approve(process) == 4 and Peers.orders.is_empty()
    expect process.stderr().contains("after 0 writes, because the schedule has changed")
  })
}

test "a slow filing stops short of an order that's about to begin" {
  with_dam(() => {
    wait(110m)
    process = waiting_for_approval()
    wait(7m + 55s)
    set_peer("scheduler", :slow(8s))
    expect approve(process) == 4
    expect process.stderr()
      .contains("after 1 write, because it's too late to change the order for {at(11)}")
  })
}

// ## Failures. The fake dam checks the rules at every write.

test "a write to a busy scheduler is tried again, but not once its order has begun" {
  with_dam(() => {
    // The one write cancels the order for 10:00, and is first sent at 09:57:55.
    Peers.orders[10] = FakeOrder { flow: 30 }
    ask_for([])
    wait(50m)
    process = waiting_for_approval()
    wait(7m + 55s)

    (seconds, exit_code, flow) = each((5, 0, 10), (130, 4, 30))
    set_peer_behavior("scheduler", Behavior {
      response: :status(503),
      headers: [("retry-after", "{seconds}")],
    })

    process.type_text("yes\n")
    wait(1s)
    set_peer("scheduler", :ok)
    expect process.wait_for_exit(10m) == exit_code
    expect ordered_flows(10, 1) == [flow]
  })
}

test "whatever fails while a plan is filed, the next run finishes it" {
  set_time_limit(120s)
  with_dam(() => {
    _ = simulate(() => run_file())
    expect run_file().exit_code == 0
    expect ordered_flows(10, 7) == [10, 30, 50, 50, 30, 10, 10]
  })
}

test "whatever fails while a correction is filed, it's made once" {
  set_time_limit(120s)
  with_dam(() => {
    miss_a_release()
    _ = simulate(() => run_file())
    wait(1h)
    expect run_file().exit_code == 0
    expect released_total() == planned_total
  })
}

test "two operators who correct at once make up a shortfall once" {
  set_time_limit(120s)
  with_dam(() => {
    miss_a_release()
    set_peer("scheduler", :flaky(20))
    _ = simulate(only: [], () => tasks.map_index(2, _ => run_file()))
    set_peer("scheduler", :ok)
    expect run_file().exit_code == 0
    expect released_total() == planned_total
  })
}
