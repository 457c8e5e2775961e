// Turns requests for water downstream into the flow that has to leave the reservoir in each hour.
import csv
import ./hours { Hour }
import ./river { Flow, River, max_units }

// A request that ends later than this is taken for a mistyped one.
const max_days_ahead = 366

// 1 is the most senior.
pub const most_junior = 99
pub type Priority = Int where 1 <= it <= most_junior

// Stands for a priority and all those senior to it. At 0 there are none.
pub type Cutoff = Int where 0 <= it <= most_junior

// A row of the requests file. `flow` is wanted at `point` in each hour from `from` up to `until`.
data Request is csv.Csv { point: Text, from: Hour, until: Hour, flow: Flow, priority: Priority? }

// A request as it's timed at the gate, which is `travel_hours` earlier than on its line of the
// file.
pub data Release {
  from: Hour,
  until: Hour,
  flow: Flow,
  priority: Priority = most_junior,
  point: Text = "",
  travel_hours: Size = 0,
  line: Int = 0,
}

pub table Mistake | message: Str {
  no_header       | "expected the header point,from,until,flow"
  bad_heading     | "the heading `priority` has to be in lower case, with no spaces"
  unknown_point   | "the river file has no such point"
  no_duration     | "`until` has to be after `from`"
  before_calendar | "the water would have to leave before 1970"
}

pub data BadRequest { line: Int, mistake: Mistake }

pub BadRequest is Shown {
  fn text(self) -> Text { "line {@line}: {@mistake.message}" }
}

pub data UnknownHeadings { line: Int, names: List<Text> }

pub UnknownHeadings is Shown {
  fn text(self) -> Text {
    listed = @names.map(name => "`{name}`").join(" or ")
    "line {@line}: the heading {listed} may be a mistake for `priority`, "
      + "so rename it or add a `priority` column"
  }
}

pub data TooFarAhead { line: Int, latest: Hour }

pub TooFarAhead is Shown {
  fn text(self) -> Text {
    "line {@line}: `until` can be at most {max_days_ahead} days ahead, which is {@latest}"
  }
}

pub data TooMuchWater { hour: Hour }

pub TooMuchWater is Shown {
  fn text(self) -> Text { "more than {max_units} units would have to leave at {@hour}" }
}

fn Request.at_gate(self, river: River, line: Int) -> Release {
  // The water arrives just when it was asked for.
  claim if succeeds {
    river.travel_hours.get(@point) is some(travel)
      and result.from.number + travel == @from.number
      and result.until.number + travel == @until.number
      and result.flow == @flow
      and result.travel_hours == travel
  }

  claim if succeeds {
    result.priority == (@priority else 99) and result.point == @point
  }

  travel = river.travel_hours.get(@point) else fail Mistake.unknown_point
  if @until <= @from { fail Mistake.no_duration }
  from = @from.checked_plus(-travel) else fail Mistake.before_calendar
  Release {
    from,
    until: @until.plus(-travel),
    flow: @flow,
    priority: @priority else most_junior,
    point: @point,
    travel_hours: travel,
    line,
  }
}

pub fn parse(text: Str, river: River) -> List<Release> {
  var releases = List<Release>(), reader = csv.named_reader(text, ',')
  columns = csv.column_names<Request>()
  if not columns.all(name => name == "priority" or reader.names.has(name)) {
    fail BadRequest { line: 1, mistake: :no_header }
  }

  // Ignoring a mistyped `priority` would make every request the most junior.
  unknown = reader.names.filter(name => name != "" and not columns.has(name))
  if not reader.names.has("priority") and not unknown.is_empty() {
    fail UnknownHeadings { line: reader.line, names: unknown }
  }

  // Other columns beside it are ignored, unless one looks like a second `priority`.
  if unknown.any(name => name.trim().equals_no_case_ascii("priority")) {
    fail BadRequest { line: reader.line, mistake: :bad_heading }
  }

  while reader.next() {
    request =
      reader.decode<Request>(csv.RecordOptions { trim_cells: true, allow_missing: ["priority"] })
    release = request.at_gate(river, reader.line) catch mistake {
      fail BadRequest { line: reader.line, mistake }
    }

    releases.push(release)
  }

  releases
}

// The limit is on the time at the request's point, and not at the gate.
pub fn check_days_ahead(releases: [Release], this_hour: Hour) {
  claim succeeds == every release in releases {
    release.until.number + release.travel_hours <= this_hour.number + 366 * 24
  }

  for release in releases {
    if release.until.since(this_hour) + release.travel_hours > max_days_ahead * 24 {
      fail TooFarAhead { line: release.line, latest: this_hour.plus(max_days_ahead * 24) }
    }
  }
}

pub spec fn requested(releases: [Release], hour: Int) -> Int {
  requested_down_to(releases, hour, most_junior)
}

pub spec fn requested_down_to(releases: [Release], hour: Int, cutoff: Int) -> Int {
  releases.sum(
    release => if release.priority <= cutoff
        and release.from.number <= hour < release.until.number {
      release.flow
    } else {
      0
    }
  )
}

// Returns the flow that's wanted at the gate in each of `count` hours, beginning at `from`.
pub fn demand(
  releases: [Release],
  minimum_flow: Flow,
  from: Hour,
  count: Size,
  cutoff: Cutoff = most_junior,
) -> List<Flow> {
  claim if succeeds {
    result.size == count and every i in 0..count {
      result[i] == minimum_flow + requested_down_to(releases, from.number + i, cutoff)
    }
  }

  var flows = List.filled(count, minimum_flow)
  for release in releases {
    if release.priority <= cutoff { release.add_to(edit flows, from) }
  }

  flows
}

fn Release.add_to(self, edit flows: List<Flow>, from: Hour) {
  claim flows.size == (old flows).size
  claim if succeeds {
    every i in 0..flows.size {
      flows[i]
        == (old flows)[i] + if @from.number <= from.number + i < @until.number { @flow } else { 0 }
    }
  }

  for i in max(@from.since(from), 0)..min(@until.since(from), flows.size) {
    flows[i] = Flow.of(flows[i] + @flow) else fail TooMuchWater { hour: from.plus(i) }
  }
}
