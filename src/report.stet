// Words a proposal for the operator.
import unicode { Align }
import ./filing { Filing }
import ./hours { Hour }
import ./ledger { Account, Entry, Ledger }
import ./proposal { Proposal }
import ./requests { Release }
import ./river { Limits }
import ./roster { Roster }
import ./sharing
import ./unmet { Obstacle, Unmet }

// Something that's true of each hour from `from` up to `until`, and the total water involved.
data Finding { from: Hour, until: Hour, units: Int, label: Text }

fn Finding.cells(self) -> List<Text> { ["{@from}", "{@until}", "{@units}", @label] }

// Consecutive hours with the same label make one finding.
fn note(edit findings: List<Finding>, hour: Hour, units: Int, label: Str) {
  if edit findings.last() is some(last) and last.until == hour and last.label == label {
    last.until = hour.plus(1)
    last.units += units
    return
  }

  findings.push(Finding { from: hour, until: hour.plus(1), units, label })
}

fn section(title: Str, rows: [List<Text>], alignments: [Align]) -> Text {
  lines = unicode.format_table(rows, alignments).lines().map(line => "  {line}\n")
  "{title}\n{lines.join("")}\n"
}

fn findings_section(title: Str, findings: [Finding]) -> Text {
  if findings.is_empty() { return "" }
  var rows: List<List<Text>> = [["from", "until", "units"]]
  for found in findings { rows.push(found.cells()) }
  section(title, rows, [:left, :left, :right])
}

fn releases_section(entries: [Entry], this_hour: Hour) -> Text {
  var findings = List<Finding>()
  for entry in entries {
    shortfall = entry.shortfall()
    if shortfall > 0 { note(edit findings, entry.hour, shortfall, "short") }
    if shortfall < 0 { note(edit findings, entry.hour, -shortfall, "over") }
    if entry.verdict is :bad | :missing and entry.hour < this_hour {
      reason = if entry.verdict is :bad { "bad reading" } else { "no reading" }
      note(edit findings, entry.hour, entry.setting.flow, "{reason}, taken as released")
    }
  }

  findings_section("Releases against orders", findings)
}

// The operator copies this hour and figure into the river file, to move the accounts on.
fn balance_line(books: Ledger, this_hour: Hour) -> Text {
  units = books.owed_at(this_hour) else return ""
  "Owed at {this_hour}: {units}\n\n"
}

fn account_section(opening_balance: Int, account: Account, filing: Filing) -> Text {
  proposed = filing.target.sum(setting => setting.correction)
  amounts: [(Str, Int)] = [
    ("released short", account.short),
    ("released over", -account.over),
    ("corrections already begun", -account.corrected),
    ("corrections in this plan", -proposed),
    ("left owing", account.owed - proposed),
  ]
  if opening_balance == 0 and amounts.all(((_, units)) => units == 0) { return "" }

  var rows = List<List<Text>>()
  if opening_balance != 0 { rows.push(["brought forward", "{opening_balance}"]) }
  for (label, units) in amounts { rows.push([label, "{units}"]) }
  section("Units owed downstream", rows, [:left, :right])
}

table explain(obstacle: Obstacle) -> Str {
  :too_late  => "too late to order"
  :too_soon  => "the gate can't open that fast"
  :too_large => "above the maximum flow"
  :held_back => "cut to take back an overrun"
}

fn unmet_section(unmet: [Unmet]) -> Text {
  var findings = List<Finding>()
  for gap in unmet {
    note(edit findings, gap.hour, gap.units, explain(gap.obstacle))
  }

  findings_section("Requested but not ordered, by time at the gate", findings)
}

// Splits each hour's unmet water among the requests that it was for.
fn shortages_section(unmet: [Unmet], releases: [Release]) -> Text {
  if unmet.is_empty() { return "" }

  var findings = List.filled(releases.size, List<Finding>()), roster = Roster.new(releases)
  for gap in unmet {
    roster.move_to(gap.hour)
    asks = roster.asks()
    shares = sharing.share(asks.sum(ask => ask.units) - gap.units, asks)
    for k, i in roster.leaving {
      (arrival, units) = (gap.hour.plus(releases[i].travel_hours), releases[i].flow - shares[k])
      if units > 0 {
        note(edit findings[i], arrival, units, explain(gap.obstacle))
      }
    }
  }

  var rows: List<List<Text>> = [["line", "point", "from", "until", "units"]]
  for i, release in releases {
    for found in findings[i] { rows.push(["{release.line}", release.point] + found.cells()) }
  }

  section("Who goes short, by time at the point", rows, [:right, :left, :left, :left, :right])
}

fn changes_section(filing: Filing) -> Text {
  if filing.is_finished() { return "The pending orders need no changes.\n" }

  // Orders that stay as they are get a row too, since they end the flow of the row before.
  var rows: List<List<Text>> = [["from", "filed", "proposed", "correction"]]
  for i, hour in filing.hours {
    (filed, proposed) = (filing.current[i], filing.target[i])
    var row: List<Text> = ["{hour}", "{filed.flow}", "{proposed.flow}", "{proposed.correction}"]
    if filed != proposed { row.push("*") }
    rows.push(row)
  }

  section("Proposed orders (* is a change)", rows, [:left, :right, :right, :right])
}

// If a gate that's stuck this far from its order comes free, the river changes faster than it may.
fn stuck_warning(entries: [Entry], limits: Limits) -> Text {
  for entry in reverse entries {
    :believed(released) = entry.verdict else continue
    if entry.shortfall().abs() <= limits.max_hourly_change { break }
    return "Warning: the gate or the gauge may be stuck. "
      + "The gauge read {released} for {entry.hour}, but {entry.setting.flow} was ordered.\n"
  }

  ""
}

// The part of the report that can be given even if nothing can be proposed.
pub fn describe_past(books: Ledger, this_hour: Hour) -> Text {
  releases_section(books.entries, this_hour) + balance_line(books, this_hour)
}

pub fn describe(proposal: Proposal, releases: [Release], this_hour: Hour) -> Text {
  describe_past(proposal.books, this_hour)
    + account_section(proposal.books.opening_balance, proposal.account, proposal.filing)
    + unmet_section(proposal.unmet)
    + shortages_section(proposal.unmet, releases)
    + changes_section(proposal.filing)
    + stuck_warning(proposal.books.entries, proposal.filing.limits)
}
