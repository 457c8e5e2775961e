// reservoir plan RIVER REQUESTS
// reservoir file RIVER REQUESTS
// reservoir deliveries RIVER REQUESTS
//
// SCHEDULER_URL and GAUGE_URL say where the two services are, and SCHEDULER_TOKEN is the
// scheduler's token.
import cli
import error
import io
import json
import settings
import system
import web
import ./deliveries
import ./filing { Filing }
import ./gauge { Gauge }
import ./hours { Hour }
import ./proposal { Refusal }
import ./report
import ./requests { Release }
import ./river { River }
import ./scheduler { GateClock, Scheduler, Snapshot }
import ./screening { Screened }

// ## Claims about reading the services

// There's no other way to reach the services.
claim never uses web.Http except [
  Scheduler.clock,
  Scheduler.snapshot,
  Scheduler.write,
  Gauge.readings,
]

// A second look at the schedule would give a version that the proposal wasn't made for.
claim before Scheduler.snapshot(_, _) { proposal.propose never called }

// The gauge is read for just the hours that are over.
claim before Gauge.readings(_, _, until) {
  last Scheduler.clock returned clock
    and until.start() <= clock.told
    and clock.told < until.start() + 1h
}

// The readings since `accounts_from` are judged by the filed orders and the river's maximum flow.
claim before screening.screen(readings, schedule, maximum_flow) {
  last read_inputs returned inputs
    and last Scheduler.snapshot returned snapshot
    and last Gauge.readings(_, inputs.river.accounts_from, _) returned sent
    and identical((readings, schedule), (sent, snapshot.schedule))
    and maximum_flow == inputs.river.limits.maximum_flow
}

// ## Claims about what's planned and reported

// The proposal is made from what was read and screened.
claim before proposal.propose(river, releases, schedule, given, _) {
  last read_inputs returned inputs
    and last Scheduler.snapshot returned snapshot
    and last Gauge.readings(_, river.accounts_from, _) returned sent
    and last screening.screen(sent, _, _) returned screened
    and identical((river, schedule, given), (inputs.river, snapshot.schedule, screened))
    and releases == inputs.releases
}

// No more hours are left alone than those that begin within 5 minutes.
claim before proposal.propose(_, _, _, _, first_open) {
  last Scheduler.clock returned clock and first_open.start() <= clock.told + 5m + 1h
}

// No water is planned for a request that's more than 366 days off.
claim before proposal.propose(_, releases, _, _, _) {
  last Scheduler.clock returned clock
    and every release in releases { release.until.start() <= clock.told + 24h * 366 }
}

// No balance is made up or taken back before its hour has come.
claim before proposal.propose(river, _, _, _, _) {
  last Scheduler.clock returned clock
    and (river.opening_balance == 0 or river.accounts_from.start() <= clock.told)
}

// The report is of that proposal, and of the same requests.
claim before report.describe(shown, named, _) {
  last proposal.propose(_, releases, _, _, _) returned proposed
    and identical(shown, proposed)
    and named == releases
}

// The report's balance is for the hour in progress.
claim before report.describe_past(_, hour) {
  last Scheduler.clock returned clock
    and hour.start() <= clock.told
    and clock.told < hour.start() + 1h
}

// Deliveries are worked out from the orders as they're filed, and the readings since
// `accounts_from` that aren't bad.
claim before deliveries.tally(minimum_flow, releases, schedule, believed, this_hour) {
  last read_inputs returned inputs
    and last Scheduler.snapshot returned snapshot
    and last Gauge.readings(_, inputs.river.accounts_from, this_hour) returned sent
    and last screening.screen(sent, _, _) returned screened
    and identical((schedule, believed), (snapshot.schedule, screened.believed))
    and minimum_flow == inputs.river.limits.minimum_flow
    and releases == inputs.releases
}

// ## Claims about approval

// Nothing is filed without the operator's approval.
claim before Scheduler.write(_, _, _) { last is_approved returned true }

// The operator is only asked once the report has been written out.
claim before is_approved() { last report.describe returned text and show(text) returned _ }

// No report follows the question.
claim before report.describe(_, _, _) { is_approved never called }

// The steps that are taken lead to the orders in that report.
claim before Filing.next_order(filing) {
  last report.describe(shown, _, _) returned _
    and filing.hours == shown.filing.hours
    and filing.target == shown.filing.target
}

// ## Claims about keeping the schedule within the limits

// What's written is the step that a Filing has just taken, which keeps the schedule safe.
claim before Scheduler.write(_, order, _) { last Filing.next_order returned step and step == order }

// The filing's schedule stays in step with the scheduler's. It begins as the one that was shown,
// and is only changed by its own steps.
claim before Filing.next_order(filing) {
  if Filing.next_order called {
    last Filing.next_order(stepped) returned _ and identical(filing, stepped)
  } else {
    last report.describe(shown, _, _) returned _ and identical(filing, shown.filing)
  }
}

// It takes no step until the one before has been confirmed.
claim before Filing.next_order(_) {
  Scheduler.write.calls.size == Filing.next_order.calls.size and Scheduler.write never failed
}

// Each write is conditional on the version that the one before it left, or else that was read.
claim before Scheduler.write(_, _, version) {
  if Scheduler.write called {
    last Scheduler.write returned latest and version == latest
  } else {
    last Scheduler.snapshot returned snapshot and version == snapshot.version
  }
}

// ## Claims about orders that have begun

// Each order is checked against the clock before it's written.
claim before Scheduler.write(_, order, _) { last GateClock.is_open(_, order.hour) returned true }

// That check goes by the scheduler's time.
claim before GateClock.is_open(clock, _) { last Scheduler.clock returned told and clock == told }

// Whatever this machine's clocks say, no order is edited that had begun when the run did.
claim before Scheduler.write(_, order, _) {
  last Scheduler.clock returned clock and order.hour.start() > clock.told + 5m
}

// ## The commands

// An hour that begins sooner than this is left alone, to give the operator time to read the plan.
const planning_lead: Duration = 5m

// Turns requests for water into gate orders, and makes up for releases that went wrong.
type Command =
  | plan(river: cli.File, requests: cli.File)  // report and propose, but change nothing
  | file(river: cli.File, requests: cli.File)  // the same, and then file the orders if you approve
  | deliveries(river: cli.File, requests: cli.File)  // print each request's deliveries as CSV

Command is cli.Cli

table Stop    | exit_code: u8 {
  refused     | 1
  bad_input   | 2
  unavailable | 3
  interrupted | 4
}

data Failure { stop: Stop, message: Text }

fn Stop.because(self, message: Str) -> Failure { Failure { stop: self, message } }

data Services { scheduler: Scheduler, gauge: Gauge }

fn connect() -> Services {
  scheduler_url = settings.url("SCHEDULER_URL") else fail error.other("SCHEDULER_URL isn't set")
  gauge_url = settings.url("GAUGE_URL") else fail error.other("GAUGE_URL isn't set")
  Services { scheduler: scheduler.at(scheduler_url), gauge: gauge.at(gauge_url) }
}

data Inputs { river_name: Text, river: River, requests_name: Text, releases: List<Release> }

fn read_text(file: cli.File) -> Text {
  io.read_text(file.path()) catch e { fail Stop.bad_input.because("{e}") }
}

fn read_inputs(river_file: cli.File, requests_file: cli.File) -> Inputs {
  (river_text, requests_text) = (read_text(river_file), read_text(requests_file))
  river = json.decode_strict<River>(river_text) catch e {
    fail Stop.bad_input.because("{river_file.text()}: {e}")
  }

  releases = requests.parse(requests_text, river) catch e {
    fail Stop.bad_input.because("{requests_file.text()}: {e}")
  }

  Inputs { river_name: river_file.text(), river, requests_name: requests_file.text(), releases }
}

// Refuses what can only be seen to be wrong once the scheduler has told the time.
fn check_dates(inputs: Inputs, this_hour: Hour) {
  if inputs.river.opening_balance != 0 and inputs.river.accounts_from > this_hour {
    fail Stop.bad_input.because(
      "{inputs.river_name}: opening_balance has to be 0 while accounts_from is after the hour in progress, {this_hour}"
    )
  }

  requests.check_days_ahead(inputs.releases, this_hour) catch e {
    fail Stop.bad_input.because("{inputs.requests_name}: {e}")
  }
}

fn hour_containing(moment: Moment) -> Hour {
  Hour.containing(moment) else fail Stop.unavailable.because("the scheduler's clock says {moment}")
}

fn show(text: Str) {
  claim if succeeds { io.printed() == text.bytes }

  io.write_stdout(text) catch e { fail Stop.unavailable.because("output was lost: {e}") }
}

table explain(refusal: Refusal) -> Failure {
  :already_unsafe(hour, _) => Stop.refused.because("the filed schedule already breaks the limits at {hour}, so mend it at the scheduler first")
  :past_calendar           => Stop.bad_input.because("the plan would run past the year 9999")
}

data Survey { clock: GateClock, this_hour: Hour, snapshot: Snapshot, screened: Screened }

// Asks the services how things stand.
fn survey(services: Services, inputs: Inputs) -> Survey {
  clock = services.scheduler.clock() catch e {
    fail Stop.unavailable.because("can't read the scheduler: {e.operator_message()}")
  }

  this_hour = hour_containing(clock.told)
  check_dates(inputs, this_hour)

  from = proposal.first_hour_needed(inputs.river, inputs.releases, this_hour)
  snapshot = services.scheduler.snapshot(from) catch e {
    fail Stop.unavailable.because("can't read the scheduler: {e.operator_message()}")
  }

  readings = services.gauge.readings(inputs.river.accounts_from, this_hour) catch e {
    fail Stop.unavailable.because("can't read the gauge: {e.operator_message()}")
  }

  screened = screening.screen(readings, snapshot.schedule, inputs.river.limits.maximum_flow)
  Survey { clock, this_hour, snapshot, screened }
}

fn state_deliveries(services: Services, inputs: Inputs) {
  Survey { this_hour, snapshot, screened, .. } = survey(services, inputs)
  totals = deliveries.tally(
    inputs.river.limits.minimum_flow, inputs.releases, snapshot.schedule, screened.believed,
    this_hour,
  ) catch excess {
    fail Stop.bad_input.because("{excess}")
  }

  show(deliveries.to_csv(inputs.releases, totals))
}

// What the operator was shown, and what it was based on.
data Review { filing: Filing, version: Int, clock: GateClock, first_open: Hour }

// Shows the operator how things stand, and what should change.
fn review(services: Services, inputs: Inputs) -> Review {
  Survey { clock, this_hour, snapshot, screened } = survey(services, inputs)
  first_open = hour_containing(clock.told + planning_lead + 1h)
  proposed = proposal.propose(
    inputs.river, inputs.releases, snapshot.schedule, screened, first_open,
  ) catch e {
    if e is Refusal(:already_unsafe(_, books)) { show(report.describe_past(books, this_hour)) }

    fail match e {
      Refusal(refusal) => explain(refusal)
      requests.TooMuchWater(excess) => Stop.bad_input.because("{excess}")
    }
  }

  show(report.describe(proposed, inputs.releases, this_hour))
  Review { filing: proposed.filing, version: snapshot.version, clock, first_open }
}

fn is_approved() -> Bool {
  claim if succeeds {
    last io.read_stdin_line returned typed
      and result == (typed is some(line) and line.trim().equals_no_case_ascii("yes"))
  }

  show("File these orders? Type yes to approve: ")
  answer = io.read_stdin_line(1024) catch e {
    fail Stop.refused.because("can't read the answer: {e}")
  }

  answer is some(line) and line.trim().equals_no_case_ascii("yes")
}

fn file_orders(gate: Scheduler, take reviewed: Review) {
  // It doesn't report success with steps still to take.
  claim if succeeds {
    (old reviewed).filing.is_finished() or last Filing.next_order returned none
  }

  if reviewed.filing.is_finished() { return }
  if not is_approved() {
    fail Stop.refused.because("not approved, so nothing was filed")
  }

  if not reviewed.clock.is_open(reviewed.first_open) {
    fail Stop.refused.because("the plan is out of date, so nothing was filed. Run this again")
  }

  var version = reviewed.version, written = 0
  while reviewed.filing.next_order() is some(order) {
    invariant if Scheduler.write called {
      last Scheduler.write returned latest and version == latest
    } else {
      version == (old reviewed).version
    }

    if not reviewed.clock.is_open(order.hour) {
      fail interruption(written, "it's too late to change the order for {order.hour}")
    }

    version = gate.write(order, version) catch e {
      is_conflict = e.code == "412" and e.had_no_effect()
      if is_conflict {
        fail interruption(written, "the schedule has changed since it was read")
      }

      fail interruption(
        written,
        "the order for {order.hour} wasn't confirmed: {e.operator_message()}",
      )
    }

    written += 1
  }

  show("Filed in {written.with_noun("write", "writes")}.\n")
}

fn interruption(written: Int, reason: Str) -> Failure {
  count = written.with_noun("write", "writes")
  Stop.interrupted.because("stopped after {count}, because {reason}. Run this again to finish")
}

fn run(command: Command) {
  claim if command is not :file(_, _) { Scheduler.write never called and is_approved never called }

  services = connect() catch e { fail Stop.bad_input.because("{e}") }
  match command {
    :plan(river_file, requests_file) => _ = review(services, read_inputs(river_file, requests_file))
    :file(river_file, requests_file) =>
      file_orders(services.scheduler, review(services, read_inputs(river_file, requests_file)))
    :deliveries(river_file, requests_file) =>
      state_deliveries(services, read_inputs(river_file, requests_file))
  }
}

fn main() -> u8 {
  command = cli.read<Command>("reservoir") catch e { return cli.report(e) }
  run(command) catch failure {
    return io.report(failure.stop.exit_code, "reservoir: {system.unquoted_line(failure.message)}")
  }

  0
}
