// Compares what was released with what was ordered, in the hours that can no longer be changed.
import ./hours { Hour }
import ./river { Balance, Flow }
import ./schedule { Setting }

// `released` is none if the hour isn't over, or the gauge has no reading for it, or a bad one.
pub data Entry { hour: Hour, setting: Setting, released: Flow? }

// An hour with no reading is taken to have run as ordered. Taking it as missed would release its
// water a second time.
pub fn Entry.shortfall(self) -> Int { @setting.flow - (@released else @setting.flow) }

// `corrected` is the net correction in orders that have begun. `owed` is what's left for the
// pending orders to make up, or to hold back if it's negative.
pub data Account { short: Int, over: Int, corrected: Int, owed: Int }

pub fn account(entries: [Entry], opening_balance: Balance = 0) -> Account {
  // Water that was released is never owed, whether it was planned or a correction, and a correction
  // that was missed doesn't add to the debt.
  claim result.owed == opening_balance + total_undelivered(entries)

  var short = 0, over = 0, corrected = 0
  for entry in entries {
    short += max(entry.shortfall(), 0)
    over += max(-entry.shortfall(), 0)
    corrected += entry.setting.correction
  }

  Account { short, over, corrected, owed: opening_balance + short - over - corrected }
}

// `opening_balance` was owed when the hour `from` began, and there's an entry for each hour since.
pub data Ledger { from: Hour, opening_balance: Balance, entries: List<Entry> }

// Returns what was owed when this hour began, or none if the accounts begin later. The hour's own
// correction isn't in it, so it can be the opening balance of accounts that begin with that hour.
pub fn Ledger.owed_at(self, hour: Hour) -> Int? {
  require hour.since(@from) <= @entries.size

  claim (result is none) == (hour < @from)
  claim if result is some(units) {
    units == @opening_balance + total_undelivered(@entries[..hour.since(@from)])
  }

  if hour < @from { return none }
  account(@entries[..hour.since(@from)], @opening_balance).owed
}

pub spec fn total_undelivered(entries: [Entry]) -> Int { entries.sum(entry => entry.undelivered()) }

spec fn Entry.undelivered(self) -> Int {
  match @released {
    some(units) => @setting.flow - @setting.correction - units
    none => -@setting.correction
  }
}
