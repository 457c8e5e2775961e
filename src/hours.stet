// Whole hours of UTC, which is how every request, order and reading is timed.
import time

const seconds_per_hour = 3600

// The calendar runs from the start of 1970 to the end of 9999, the last year that RFC 3339 can
// write.
pub const last_number = 70_389_527
pub type HourCount = Int where 0 <= it <= last_number

pub data Hour { number: HourCount }

pub Hour is Ordered

pub Hour is Shown {
  fn text(self) -> Text { time.Timestamp.of(@start()).format_fixed(0) }
}

pub Hour is FromText {
  misfit = "must be a whole hour from 1970 on, such as 2027-03-01T09:00:00Z"

  fn read(text: Str) -> Hour? {
    moment = try time.parse(text)
    hour = try Hour.containing(moment)
    if hour.start() == moment { hour } else { none }
  }
}

pub fn Hour.containing(moment: Moment) -> Hour? {
  Hour { number: try HourCount.of(moment.seconds().floor_div(seconds_per_hour)) }
}

pub fn Hour.start(self) -> Moment { Moment.from_seconds(@number * seconds_per_hour) }

// Returns none if the answer is outside the calendar.
pub fn Hour.checked_plus(self, count: Int) -> Hour? {
  Hour { number: try HourCount.of(try count.checked_add(@number)) }
}

pub fn Hour.plus(self, count: Int) -> Hour { Hour { number: @number + count } }

pub fn Hour.since(self, earlier: Hour) -> Int { @number - earlier.number }
