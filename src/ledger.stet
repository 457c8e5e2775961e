// Compares what was released with what was ordered, in the hours that can no longer be changed.
part proofs/ledger

import ./hours { Hour }
import ./river { Balance, Flow, River }
import ./schedule { Schedule, Setting }
import ./screening { Screened, Verdict }

pub data Entry { hour: Hour, setting: Setting, verdict: Verdict }

// An hour with no believed reading is taken to have run as ordered. Taking it as missed would
// release its water a second time.
pub fn Entry.shortfall(self) -> Int {
  if @verdict is :believed(released) { @setting.flow - released } else { 0 }
}

// `corrected` is the net correction in orders that have begun. `owed` is what's left for the
// pending orders to make up, or to hold back if it's negative.
pub data Account { short: Int, over: Int, corrected: Int, owed: Int }

pub fn account(entries: [Entry], opening_balance: Balance = 0) -> Account {
  // Water that was released is never owed, whether it was planned or a correction, and a correction
  // that was missed doesn't add to the debt.
  claim result.owed == opening_balance + total_undelivered(entries)

  var short = 0, over = 0, corrected = 0
  for entry in entries {
    short += max(entry.shortfall(), 0)
    over += max(-entry.shortfall(), 0)
    corrected += entry.setting.correction
  }

  Account { short, over, corrected, owed: opening_balance + short - over - corrected }
}

// `opening_balance` was owed when the hour `from` began, and there's an entry for each hour since.
pub data Ledger { from: Hour, opening_balance: Balance, entries: List<Entry> }

// `begun` has the gate's setting in each hour of the schedule that can no longer be changed.
pub fn Ledger.new(
  river: River,
  schedule: Schedule,
  begun: [Setting],
  screened: Screened,
) -> Ledger {
  proved require schedule.runs_as(begun) and schedule.from <= river.accounts_from
  proved require schedule.from.number + begun.size <= hours.last_number

  spec until = schedule.from.plus(begun.size)
  claim result.is_true(river, schedule, screened.believed, until)
  claim result.opening_balance == river.opening_balance
  claim total_undelivered(result.entries)
    == owed(schedule, screened.believed, river.accounts_from, until)

  from = river.accounts_from
  var entries = List<Entry>()
  for i in min(from.since(schedule.from), begun.size)..begun.size {
    invariant entries.size == max(i - from.since(schedule.from), 0)
    invariant total_undelivered(entries)
      == owed(schedule, screened.believed, from, schedule.from.plus(i))

    // The books are true at every earlier hour too, which the "Owed at" line relies on.
    invariant every earlier: Hour {
      if 0 <= earlier.since(from) < entries.size {
        total_undelivered(entries[..earlier.since(from)])
          == owed(schedule, screened.believed, from, earlier)
      }
    }

    hour = schedule.from.plus(i)
    entries.push(Entry { hour, setting: begun[i], verdict: screened.verdict(hour) })
  }

  Ledger { from, opening_balance: river.opening_balance, entries }
}

// Returns what was owed when this hour began, or none if the accounts begin later. The hour's own
// correction isn't in it, so it can be the opening balance of accounts that begin with that hour.
pub fn Ledger.owed_at(self, hour: Hour) -> Int? {
  require hour.since(@from) <= @entries.size

  claim (result is none) == (hour < @from)
  claim if result is some(units) {
    units == @opening_balance + total_undelivered(@entries[..hour.since(@from)])
  }

  if hour < @from { return none }
  account(@entries[..hour.since(@from)], @opening_balance).owed
}

// ## Terms for claims

// The water that was planned for the hours from `from` up to `until`, less what was released in
// them. An hour with no believed reading counts as ordered.
pub spec fn owed(schedule: Schedule, believed: Map<Hour, Flow>, from: Hour, until: Hour) -> Int {
  decreases until.number

  if until <= from { return 0 }
  hour = Hour { number: until.number - 1 }
  setting = schedule.setting_at(hour)
  released = believed.get(hour) else setting.flow
  owed(schedule, believed, from, hour) + setting.flow - setting.correction - released
}

// Whether the books say what was owed at the start of each hour that's before `until`.
pub spec fn Ledger.is_true(
  self,
  river: River,
  schedule: Schedule,
  believed: Map<Hour, Flow>,
  until: Hour,
) -> Bool {
  opaque

  @from == river.accounts_from
    and @opening_balance == river.opening_balance
    and @entries.size == max(until.since(@from), 0)
    and every hour: Hour {
      if @from <= hour and hour < until {
        total_undelivered(@entries[..hour.since(@from)]) == owed(schedule, believed, @from, hour)
      }
    }
}

pub spec fn total_undelivered(entries: [Entry]) -> Int { entries.sum(entry => entry.undelivered()) }

spec fn Entry.undelivered(self) -> Int {
  match @verdict {
    :believed(released) => @setting.flow - @setting.correction - released
    :bad | :missing => -@setting.correction
  }
}
