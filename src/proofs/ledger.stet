// The lemma that lets the operator move the accounts on.
part of ledger

// What's owed is the same if the accounts begin at a later hour, `middle`, with what was owed then.
// The orders and readings from before that hour aren't needed any more.
pub proof fn balance_carries_forward(
  schedule: Schedule,
  readings: Map<Hour, Flow>,
  later_schedule: Schedule,
  later_readings: Map<Hour, Flow>,
  from: Hour,
  middle: Hour,
  until: Hour,
) {
  require from <= middle and middle <= until
  require every hour: Hour {
    if hour >= middle {
      later_schedule.setting_at(hour) == schedule.setting_at(hour)
        and later_readings.get(hour) == readings.get(hour)
    }
  }

  decreases until.number

  claim owed(schedule, readings, from, until)
    == owed(schedule, readings, from, middle) + owed(later_schedule, later_readings, middle, until)

  if middle < until {
    balance_carries_forward(schedule, readings, later_schedule, later_readings, from, middle, Hour {
      number: until.number - 1,
    })
  }
}
