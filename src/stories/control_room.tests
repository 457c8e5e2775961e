// What a story needs to run the real main against a fake dam, on a simulated network and clock. The
// stories are in main.tests and in this folder, which has a file for each subject.
import server/scenarios {
  CommandResult, Peers, peer_address, read_file, run_command, wait, write_file,
}
import /src/hours { Hour }
import /src/main
import /src/samples { RiverFile, at, edited_river, river_json, with_field }
import ./fake_dam { FakeDam, flow_at }

with scenarios, Peers = FakeDam {}

// ## Beginning a story

// The story begins at 09:00, which is `at(9)`, and so do the accounts. The one sample request needs
// a flow of 50 at the gate from 12:00 until 14:00. `unset` names variables to leave out.
pub fn with_dam(unset: [Str] = [], story: fn()) {
  variables: [Str] = [
    "SCHEDULER_URL={peer_address("scheduler")}",
    "GAUGE_URL={peer_address("gauge")}",
    "SCHEDULER_TOKEN=placeholder-token",
  ]
  wanted = "{header}mill,{at(14)},{at(16)},40\n"
  scenarios.run(
    main.main,
    autostart: false,
    settings: variables.filter(variable => not unset.has(variable.cut('=').0)),
    files: [("river.json", river_json), ("requests.csv", wanted)],
    story,
  )
}

// The story begins at 00:10, with the accounts kept from midnight and no requests.
pub fn from_midnight(story: fn()) {
  with_dam(() => {
    set_time(0)
    edit_river(river => river.accounts_from = at(0))
    ask_for([])
    story()
  })
}

// ## The clock and the gauge

// Sets the scheduler's clock, which counts hours as `at` does.
pub fn set_time(hour: Int, past: Duration = 10m) {
  Peers.clock_ahead = at(hour).start() + past - Clock.now()
}

// The gauge reads this for an hour, and it's then 10 minutes after the end of that hour.
pub fn gauge_reads(released: Int, hour: Int) {
  Peers.mishaps[hour] = released
  set_time(hour + 1)
}

// ## The river file

fn river_text() -> Text {
  read_file("river.json") else panic("every story has a river file")
}

// Changes the river file, and leaves the rest of it as it is.
pub fn edit_river(change: fn(edit RiverFile)) {
  write_file("river.json", edited_river(river_text(), change))
}

// This is for mistakes that `edit_river` can't make. The value is any JSON.
pub fn add_to_river(name: Str, value: Str) {
  write_file("river.json", with_field(river_text(), name, value))
}

pub fn open_accounts(hour: Int, balance: Int) {
  edit_river(river => {
    river.accounts_from = at(hour)
    river.opening_balance = balance
  })
}

pub fn tolerate(units: Int?) { edit_river(river => river.tolerance = units) }

// ## The requests file

pub const header = "point,from,until,flow\n"

// A row has four `cells`, and may have `more`, such as a priority.
pub data Request { cells: Text, more: Text? }

pub fn request(point: Str, from: Int, until: Int, flow: Int, more: Str? = none) -> Request {
  Request { cells: "{point},{at(from)},{at(until)},{flow}", more }
}

// Replaces the requests file. It only gets `more_headings` if the requests have more cells.
pub fn ask_for(wanted: [Request], more_headings: Str = "priority") {
  var text: Text = header
  if wanted.any(row => row.more is not none) { text = "{header.trim_end()},{more_headings}\n" }
  for row in wanted {
    text.add(if row.more is some(more) { "{row.cells},{more}\n" } else { "{row.cells}\n" })
  }

  write_file("requests.csv", text)
}

// ## Running the commands

pub fn run_plan() -> CommandResult { run_command("plan river.json requests.csv") }

pub fn run_file(answer: Str = "yes\n") -> CommandResult {
  run_command("file river.json requests.csv", input: answer)
}

pub fn run_deliveries() -> CommandResult {
  version = Peers.version
  ended = run_command("deliveries river.json requests.csv", input: "yes\n")
  expect Peers.version == version
  ended
}

// Returns the message with which all three commands refuse their inputs.
pub fn refusal_by_all() -> Text {
  ended = run_plan()
  expect ended.exit_code == 2 and ended.stdout == ""
  expect run_file() == ended and run_deliveries() == ended
  ended.stderr
}

pub fn needs_no_changes() -> Bool {
  run_plan().stdout.ends_with("The pending orders need no changes.\n")
}

// Whether the orders need no changes in any hour after the present one, up to `end`.
pub fn stands_until(end: Int) -> Bool {
  now = Hour.containing(Clock.now() + Peers.clock_ahead) else panic("it's 2027")
  for hour in now.since(at(0)) + 1..end {
    set_time(hour)
    if not needs_no_changes() { return false }
  }

  true
}

// ## Steps that several stories share

// Files a flow of 30 from 04:00 until 12:00.
pub fn file_for_mill() {
  ask_for([request("mill", 6, 14, 20)])
  expect run_file().exit_code == 0
}

// Files the sample request, has the gate stick at 12:00, and waits until 13:00.
pub fn miss_a_release() {
  expect run_file().exit_code == 0
  wait(4h)
  Peers.mishaps[12] = 5
}

// The plan for the sample request, from 09:00 for 40 hours.
pub const planned_total = 40 * 10 + 20 + 40 + 40 + 20

pub fn released_total() -> Int {
  List.filled_by(40, i => Peers.mishaps.get(9 + i) else flow_at(Peers.orders, 9 + i)).sum()
}

pub fn ordered_flows(from: Int, count: Size) -> List<Int> {
  List.filled_by(count, i => flow_at(Peers.orders, from + i))
}
