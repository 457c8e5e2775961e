// The lemma that lets the operator move the accounts on.
part of ledger

// What's owed is the same if the accounts begin at a later hour, `middle`, with what was owed then.
// The orders and readings from before that hour aren't needed any more.
pub proof fn balance_carries_forward(
  schedule: Schedule,
  believed: Map<Hour, Flow>,
  later_schedule: Schedule,
  later_believed: Map<Hour, Flow>,
  from: Hour,
  middle: Hour,
  until: Hour,
) {
  require from <= middle and middle <= until
  require every hour: Hour {
    if hour >= middle {
      later_schedule.setting_at(hour) == schedule.setting_at(hour)
        and later_believed.get(hour) == believed.get(hour)
    }
  }

  decreases until.number

  claim owed(schedule, believed, from, until)
    == owed(schedule, believed, from, middle) + owed(later_schedule, later_believed, middle, until)

  if middle < until {
    balance_carries_forward(schedule, believed, later_schedule, later_believed, from, middle, Hour {
      number: until.number - 1,
    })
  }
}
