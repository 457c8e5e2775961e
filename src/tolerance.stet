// No gauge is exact, so a plan may leave a little of what's owed uncorrected.
import ./hours { Hour }
import ./planner { Planner }
import ./river { Tolerance }
import ./schedule { Schedule, Setting, total_correction }

// `owed` is the account's whole balance, and `due` is what this plan has to correct. The difference
// stays in the account, and counts toward the tolerance at the next run.
pub data Debt { owed: Int, due: Int }

// The corrections that are filed stand while they're near enough, unless they make up water that
// isn't owed.
pub fn Debt.new(owed: Int, schedule: Schedule, first_open: Hour, tolerance: Tolerance) -> Debt {
  claim result.owed == owed
  claim result.due == units_due(owed, correction_from(schedule, first_open), tolerance)

  var filed = 0
  for hour, setting in schedule.orders {
    if hour >= first_open { filed += setting.correction }
  }

  due = if (owed - filed).abs() <= tolerance { min(filed, max(owed, 0)) } else { owed }
  Debt { owed, due }
}

// Plans for what's due, with one exception. A gate that's held back may miss water and then catch
// up, so even a net cut can end by making water up. A later run would take a tolerated overrun out
// of that part. It's done now instead, so that the plan stands.
pub fn Debt.plan(self, planner: Planner) -> List<Setting> {
  proved require planner.is_consistent()

  spec least = if planner.previous.correction < 0 { min(@due, @owed) } else { @due }
  claim if total_correction(result) > @due { planner.is_most_closed(result) }
  claim if total_correction(result) < least { planner.is_most_open(result) }
  claim if planner.previous.correction <= 0 { total_correction(result) <= max(@due, 0) }

  plan = planner.settings(@due)
  tolerated_overrun = @due - @owed
  if planner.previous.correction >= 0 or tolerated_overrun <= 0 { return plan }

  catching_up = plan.sum(setting => max(setting.correction, 0))
  if catching_up == 0 { return plan }
  prove catching_up > 0
  planner.settings(@due - min(tolerated_overrun, catching_up))
}

// ## Terms for claims

// The net correction in the orders for this hour and later ones.
pub spec fn correction_from(schedule: Schedule, from: Hour) -> Int {
  opaque

  schedule.orders.entry_list()
    .sum(order => if order.key >= from { order.value.correction } else { 0 })
}

// If what's filed is within the tolerance of what's owed, that's due, less any water that it would
// make up beyond what's owed. Otherwise all that's owed is due.
pub spec fn units_due(owed: Int, filed: Int, tolerance: Int) -> Int {
  opaque

  if owed - tolerance <= filed <= owed + tolerance { min(filed, max(owed, 0)) } else { owed }
}
