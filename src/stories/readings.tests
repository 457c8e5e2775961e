// What the commands do with readings that can't be right, or are far from their orders.
import json
import server/scenarios { Behavior, CommandResult, Peers, set_peer_behavior }
import /src/samples { at }
import ./control_room {
  ask_for, edit_river, file_for_mill, from_midnight, gauge_reads, open_accounts, ordered_flows,
  request, run_deliveries, run_file, run_plan, set_time, tolerate,
}
import ./fake_dam { FakeDam, flow_at }
import ./output { changes, hours_labeled, statement, stuck_warning, units_cut, units_listed }

with scenarios, Peers = FakeDam {}

// ## Bad readings

test "a wild reading cuts no request" {
  from_midnight(() => {
    file_for_mill()
    gauge_reads(each(9999, 211), hour: 1)
    expect run_plan().stdout == """
      Releases against orders
        from                  until                 units
        2027-03-01T01:00:00Z  2027-03-01T02:00:00Z     10  bad reading, taken as released

      Owed at 2027-03-01T02:00:00Z: 0

      The pending orders need no changes.

      """
  })
}

test "a reading that's over by just twice the maximum flow is believed" {
  from_midnight(() => {
    file_for_mill()
    gauge_reads(210, hour: 1)
    shown = run_plan().stdout
    expect shown.contains("{at(1)}  {at(2)}    200  over")
    expect units_cut(shown) == 160 and units_listed(shown, "left owing") == -40
    expect shown.ends_with(stuck_warning(210, hour: 1, ordered: 10))
  })
}

test "a garbled reading doesn't stop deliveries or a cancellation" {
  from_midnight(() => {
    file_for_mill()
    Peers.raw_readings[4] = each("-1", "4.5", "null", `"ERR"`, "10000000001")
    set_time(5)
    expect run_deliveries() == statement(["2,mill,99,160,0,0,20,140,0"])

    ask_for([])
    ended = run_file()
    expect ended.exit_code == 0 and ordered_flows(5, 9) == [30] + List.filled(8, 10)
    expect ended.stdout.contains("{at(4)}  {at(5)}     30  bad reading, taken as released")
  })
}

test "a whole number is only garbled if it's out of range, however it's written" {
  from_midnight(() => {
    (sent, units) = each(("20.0", 20), ("2e1", 20), ("0", 0), ("10000000000", 10_000_000_000))
    edit_river(river => river.limits.maximum_flow = 10_000_000_000)
    Peers.raw_readings[0] = sent
    set_time(1)
    expect run_plan().stdout.contains("Owed at {at(1)}: {10 - units}\n")

    Peers.raw_readings[0] = "10000000001"
    expect run_plan().stdout.contains("bad reading")
  })
}

test "a reply with a repeated hour, a missing field or an unreadable hour stops every command" {
  garbled = `{"hour": "2027-03-01T04:00:00Z", "released": -1}`
  good = `{"hour": "2027-03-01T04:00:00Z", "released": 30}`
  from_midnight(() => {
    file_for_mill()
    ask_for([])
    set_time(5)
    listed = each(
      "{garbled}, {good}",
      "{good}, {garbled}",
      "{garbled}, {garbled}",
      `{"hour": "2027-03-01T04:00:00Z"}`,
      `{"released": 30}`,
      `{"hour": "dawn", "released": -1}`,
    )
    set_peer_behavior("gauge", Behavior { body: "\{\"readings\": [{listed}]\}" })

    version = Peers.version
    for ended in [run_plan(), run_file(), run_deliveries()] {
      expect ended.exit_code == 3 and ended.stdout == ""
      expect ended.stderr.contains("can't read the gauge")
    }

    expect Peers.version == version
  })
}

// The night's orders differ from hour to hour, and some have corrections.
fn file_uneven_orders() {
  Peers.owed_at_first = 30
  open_accounts(0, 30)
  ask_for([request("mill", 6, 14, 60)])
  expect run_file().exit_code == 0
}

// What the gauge does in one hour. Near the limit, it reads 200 above the order, give or take.
type GaugeHour = as_ordered | silent | reads(u8) | near_limit(i8) | largest | garbled(Garble)

// Every kind of JSON value that isn't a whole number from 0 to 10,000,000,000.
type Garble =
  | negative(u64)
  | too_large(u64)
  | overflowing(u8)
  | fraction(u8, zeros: u8)
  | quoted(u8, zeros: u8)
  | text(Text)
  | flag(Bool)
  | null
  | list(u8, depth: u8)
  | object(u8)

fn Garble.sent(self) -> Text {
  match self {
    :negative(units) => "{-1 - i128(units)}"
    :too_large(units) => "{10_000_000_001 + i128(units)}"
    :overflowing(power) => "1e{11 + 4 * Int(power)}"
    :fraction(units, zeros) => "{units}.{"0".repeat(zeros)}1"
    :quoted(units, zeros) => json.quote("{units}.{"0".repeat(zeros)}".trim_suffix("."))
    :text(words) => json.quote(words)
    :flag(value) => "{value}"
    :null => "null"
    :list(units, depth) => "{"[".repeat(depth)}[{units}]{"]".repeat(depth)}"
    :object(units) => json.object().put("released", units).finish()
  }
}

fn without_unread_rows(ended: CommandResult) -> CommandResult {
  rows = ended.stdout.lines().filter(line => not line.ends_with("reading, taken as released"))
  CommandResult { ..ended, stdout: rows.join("\n") }
}

test "just the bad readings are labeled, and all else is as it would be with none for their hours" (
  night: [GaugeHour; 6],
  tolerance: u8?,
) {
  from_midnight(() => {
    file_uneven_orders()
    tolerate(tolerance else 0)

    var bad_hours = List<Int>()
    for hour, behavior in night {
      ordered = flow_at(Peers.orders, hour)
      match behavior {
        :as_ordered => {}
        :silent => Peers.unread.push(hour)
        :reads(units) => Peers.mishaps[hour] = units
        :near_limit(offset) => Peers.mishaps[hour] = ordered + 200 + offset
        :largest => Peers.mishaps[hour] = 10_000_000_000
        :garbled(garble) => Peers.raw_readings[hour] = garble.sent()
      }

      is_wild = (Peers.mishaps.get(hour) else ordered) > ordered + 200
      if is_wild or behavior is :garbled(_) { bad_hours.push(hour) }
    }

    set_time(6)
    (planned, delivered) = (run_plan(), run_deliveries())
    expect planned.exit_code == 0 and delivered.exit_code == 0
    expect hours_labeled(planned.stdout, "bad reading, taken as released") == bad_hours
    expect hours_labeled(planned.stdout, "no reading, taken as released") == Peers.unread

    Peers.unread.extend(bad_hours)
    expect without_unread_rows(run_plan()) == without_unread_rows(planned)
    expect run_deliveries() == delivered
  })
}

// ## A stuck gate or gauge

// The gate is ordered to 30 at 02:00, 50 at 03:00 and 70 from 04:00, but stays at 10 until 04:00.
fn have_the_gate_stick() {
  ask_for([request("mill", 6, 14, 60)])
  expect run_file().exit_code == 0
  for hour in [2, 3] { Peers.mishaps[hour] = 10 }
}

test "the operator is warned of a stuck gate before being asked to open it further" {
  from_midnight(() => {
    have_the_gate_stick()
    set_time(3)
    expect not run_plan().stdout.contains("Warning")

    set_time(4)
    shown = run_plan().stdout
    expect changes(shown) == [(5, 90, 20), (6, 100, 30), (7, 80, 10)]
    expect shown.ends_with(stuck_warning(10, hour: 3, ordered: 50))
    expect run_file().stdout.starts_with("{shown}File these orders?")
    expect ordered_flows(5, 4) == [90, 100, 80, 70]
  })
}

test "the warning stays until a later reading is believed" {
  from_midnight(() => {
    have_the_gate_stick()
    set_time(5)
    expect not run_plan().stdout.contains("Warning")

    sent: Str? = each(none, "9999", "-1")
    if sent is some(bad) { Peers.raw_readings[4] = bad } else { Peers.unread.push(4) }
    expect run_plan().stdout.ends_with(stuck_warning(10, hour: 3, ordered: 50))
  })
}

// How far a reading is from its order. One that comes out negative is garbled.
type Deviation = Int where -25 <= it <= 25

test "a report ends with a warning just if the latest good reading is over 20 from its order" (
  night: [(Deviation, Bool)?; 6],
  skipped_hours: u8,
  tolerance: u8?,
  is_late: Bool,
) {
  from_midnight(() => {
    file_uneven_orders()
    accounts_from = skipped_hours % 7
    open_accounts(accounts_from, 0)
    tolerate(tolerance else 0)

    var warning = ""
    for hour, behavior in night {
      some((deviation, is_wild)) = behavior else {
        Peers.unread.push(hour)
        continue
      }

      ordered = flow_at(Peers.orders, hour)
      released = if is_wild { 9999 } else { ordered + deviation }
      Peers.mishaps[hour] = released
      if hour >= accounts_from and released >= 0 and not is_wild {
        warning = if deviation.abs() > 20 { stuck_warning(released, hour, ordered) } else { "" }
      }
    }

    set_time(6, if is_late { 57m } else { 10m })
    ended = run_plan()
    expect ended.exit_code == 0 and ended.stdout.ends_with("\n{warning}")
    expect not ended.stdout.trim_suffix(warning).contains("Warning")
    expect run_file("no\n").stdout.starts_with(ended.stdout)
  })
}
