import ./river { FlowChange, max_units }
import ./samples { at }

test "a plan has time to make up what's due, and its length only grows as the square root of that" (
  max_hourly_change: FlowChange,
  due: Flow,
) {
  limits = Limits { minimum_flow: 0, maximum_flow: max_units, max_hourly_change }
  count = hours_to_plan(limits, [], at(10), Setting { flow: 0 }, due)

  // A gate that opens for this many hours and then closes passes their square, times the change.
  opening = count / 2
  expect opening * opening >= due.ceil_div(max_hourly_change)
  expect max(opening - 48, 0).pow(2) <= due / max_hourly_change
}
