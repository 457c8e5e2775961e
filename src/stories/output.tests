// Helpers for checking what the commands print.
import server/scenarios { CommandResult }
import /src/hours { Hour }
import /src/samples { at }

// ## Reading a report

// Adds up the last number in each of the report's rows that has this label.
pub fn units_listed(report: Str, label: Str) -> Int {
  rows = report.lines().filter(line => line.contains(label))
  rows.sum(row => row.words().filter_map(word => word.to_int()).last() else panic("no number"))
}

// The report lists the same units by hour and by request.
pub fn units_cut(report: Str) -> Int {
  (by_hour, some(by_request)) = report.cut_text("Who goes short") else panic("nobody goes short")
  units = units_listed(by_hour, "cut to take back")
  expect units_listed(by_request, "cut to take back") == units
  units
}

// The hours that "Releases against orders" gives this label.
pub fn hours_labeled(report: Str, label: Str) -> List<Int> {
  var labeled = List<Int>()
  for row in report.lines().filter(line => line.ends_with(label)) {
    span = row.words().filter_map(word => Hour.read(word)?.since(at(0)))
    for hour in span[0]..span[1] { labeled.push(hour) }
  }

  labeled
}

// Returns the rows of "Who goes short", with one space between words.
pub fn who_goes_short(report: Str) -> List<Text> {
  rest = report.cut_text("Who goes short, by time at the point\n").1 else return []
  rest.cut_text("\n\n").0.lines()[1..].map(row => row.words().list().join(" "))
}

// Returns the hour, the proposed flow and the correction of each order that's marked as a change.
pub fn changes(report: Str) -> List<(Int, Int, Int)> {
  report.lines().filter(line => line.ends_with("*")).map(row => {
    hour = Hour.read(row.words().first() else "") else panic("a row begins with its hour")
    numbers = row.words().filter_map(word => word.to_int())
    (hour.since(at(0)), numbers[1], numbers[2])
  })
}

// ## What to expect

pub fn stopped(exit_code: Int, message: Str) -> CommandResult {
  CommandResult { exit_code, stderr: "reservoir: {message}\n" }
}

pub fn statement(rows: [Str]) -> CommandResult {
  columns = "line,point,priority,requested,released,missed,unread,to_come,not_ordered"
  lines = rows.map(row => "{row}\n")
  CommandResult { stdout: "{columns}\n{lines.join("")}" }
}

pub fn stuck_warning(released: Int, hour: Int, ordered: Int) -> Text {
  "Warning: the gate or the gauge may be stuck. "
    + "The gauge read {released} for {at(hour)}, but {ordered} was ordered.\n"
}
