import ./samples { at }
import ./schedule { Correction }

fn entry(flow: Flow, released: Flow?, correction: Correction = 0) -> Entry {
  verdict: Verdict = if released is some(units) { :believed(units) } else { :missing }
  Entry { hour: at(0), setting: Setting { flow, correction }, verdict }
}

test "a release that ran long is set against one that was missed" {
  expect account([entry(30, 10), entry(10, 17)])
    == Account { short: 20, over: 7, corrected: 0, owed: 13 }
}

test "an hour with no reading isn't a shortfall" { expect account([entry(30, none)]).owed == 0 }

test "an hour with a bad reading isn't a shortfall" {
  expect account([Entry { ..entry(30, none), verdict: :bad }]).owed == 0
}

test "a correction settles the debt as soon as it begins" {
  released: Flow? = each(none, 30)
  expect account([entry(30, 10), entry(30, released, correction: 20)]).owed == 0
}

test "a correction that was itself missed is owed once, and not twice" {
  expect account([entry(30, 10), entry(30, 10, correction: 20)]).owed == 20
}

test "water that was held back on purpose isn't a shortfall" {
  expect account([entry(10, 15), entry(25, 25, correction: -5)]).owed == 0
}
