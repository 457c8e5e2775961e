import ./samples { at, sample_river }

fn parse_rows(rows: Str) -> List<Release> { parse("point,from,until,flow\n{rows}", sample_river()) }

test "each request is shifted by its own travel time, and they add up with the minimum flow" {
  releases = parse_rows("mill,{at(14)},{at(16)},30\norchards, {at(18)}, {at(20)}, 5\n")
  expect demand(releases, 10, at(11), 5) == [10, 40, 45, 15, 10]
}

test "only the part of a request that's in the period counts" {
  releases =
    parse_rows("mill,{at(4)},{at(40)},30\nmill,{at(2)},{at(3)},7\nmill,{at(50)},{at(51)},7")
  expect demand(releases, 10, at(11), 2) == [40, 40]
}

test "a mistake is reported with its line" {
  expect parse_rows("mill,{at(4)},{at(5)},1\nmoon,{at(4)},{at(5)},1") fails BadRequest {
    line: 3,
    mistake: :unknown_point,
  }

  expect parse_rows("mill,{at(4)},{at(4)},1") fails BadRequest { line: 2, mistake: :no_duration }
  expect parse_rows("mill,1970-01-01T01:00:00Z,{at(4)},1") fails BadRequest {
    line: 2,
    mistake: :before_calendar,
  }
}

test "the first request that ends too far ahead is named, whatever its travel time or flow" {
  (point, flow, latest) = (each("mill", "orchards"), each(0, 1), at(3 + 366 * 24))
  in_time = "{point},{at(9)},{latest},{flow}\n"
  expect check_days_ahead(parse_rows(in_time), at(3)) succeeds

  too_far = "{point},{at(9)},{latest.plus(1)},{flow}\n"
  expect check_days_ahead(parse_rows(in_time + too_far + too_far), at(3)) fails TooFarAhead {
    line: 3,
    ..,
  }
}

test "water is counted in whole units" {
  flow = each("1.5", "-1", "", "10000000001")
  expect parse_rows("mill,{at(4)},{at(5)},{flow}") fails csv.RecordError { line: 2, .. }
}

test "a file without the header isn't taken to cancel every request" {
  expect parse_rows("").is_empty()
  text = each("", "mill,2027-03-01T14:00:00Z,2027-03-01T15:00:00Z,30\n")
  expect parse(text, sample_river()) fails BadRequest { line: 1, mistake: :no_header }
}

test "a total that's out of range is refused" {
  releases = parse_rows("mill,{at(4)},{at(5)},{max_units}")
  expect demand(releases, 1, at(0), 9) fails TooMuchWater { .. }
}

fn priority_read(cell: Str, heading: Str = "priority") -> Int {
  text = "point,from,until,flow,{heading}\nmill,{at(4)},{at(5)},1,{cell}\n"
  parse(text, sample_river())[0].priority
}

test "a priority is a whole number from 1 to 99" {
  expect priority_read("1") == 1 and priority_read(" 7 ") == 7 and priority_read("99") == 99
  expect priority_read("2.0") == 2  // A flow may be written this way too.
  expect priority_read(each("0", "100", "-1", "1.5", "1e1", "high")) fails csv.RecordError {
    line: 2,
    ..,
  }
}

test "a request with no priority is the most junior" {
  expect priority_read(each("", " ")) == 99
  expect priority_read("1", heading: "") == 99
  expect priority_read(",1", heading: "priority,note") == 99
}

test "a priority heading that's misspelled by case or spaces isn't ignored" {
  heading = each("Priority", "PRIORITY", " priority", "Priority ")
  expect priority_read("1", heading) fails UnknownHeadings { line: 1, .. }
  expect parse("point,from,until,flow,priority,{heading}\n", sample_river()) fails BadRequest {
    line: 1,
    mistake: :bad_heading,
  }
}

// A slip puts other text in place of some letters of "priority".
type Heading = empty | other(Text) | slip(at: u8, dropped: u8, added: Text)

fn Heading.typed(self) -> Text {
  match self {
    :empty => ""
    :other(name) => name
    :slip(position, dropped, added) => {
      start = position % 9
      "{"priority"[..start]}{added}{"priority"[min(start + dropped % 9, 8)..]}"
    }
  }
}

test "whatever a column of priorities is headed, it's read or the heading is named" (
  headings: List<Heading>,
  comes_first: Bool,
) {
  usual: List<Text> = ["point", "from", "until", "flow"]
  more = Set.of(headings.map(heading => heading.typed())).filter(name => not usual.has(name))
  var names = usual, cells: List<Text> = ["mill", "{at(4)}", "{at(5)}", "60"]
  for name in more {
    position = if comes_first { 0 } else { names.size }
    names.insert(position, name)
    cells.insert(position, "1")
  }

  var file = csv.Writer.for_programs(',')
  file.write_row(names)
  file.write_row(cells)

  headed = more.filter(name => name != "")
  releases = parse(file.take_text(), sample_river()) catch e {
    expect headed.any(name => name != "priority")
    expect headed.has("priority") or headed.all(name => "{e}".contains("`{name}`"))
    return
  }

  expect releases[0].priority == if headed.is_empty() { 99 } else { 1 }
}
