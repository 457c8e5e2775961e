// What a filing's slots say about every hour. This is only for claims.
//
// A slot is an hour and a setting, at the same position in two lists. In the hours between slots,
// the gate holds its flow.
part proofs/slots

import ./hours { Hour }
import ./river { Flow, Limits }
import ./schedule { Schedule, Setting, is_safe }

pub spec fn are_in_order(slots: [Hour], from: Hour) -> Bool {
  every j in 0..slots.size {
    from <= slots[j] and every i in 0..j { slots[i] < slots[j] }
  }
}

pub spec fn flow_before_slot(opening_flow: Flow, settings: [Setting], slot: Int) -> Flow {
  settings.get(slot - 1)?.flow else opening_flow
}

// Whether each slot has its hour's order, or follows the slot before if that hour has none.
pub spec fn match_orders(slots: [Hour], settings: [Setting], schedule: Schedule) -> Bool {
  slots.size == settings.size and every i in 0..slots.size {
    settings[i] == (schedule.orders.get(slots[i])
      else Setting { flow: flow_before_slot(schedule.opening_flow, settings, i) })
  }
}

// Whether the slots tell all that there is to know of the schedule.
pub spec fn mirror(slots: [Hour], settings: [Setting], schedule: Schedule) -> Bool {
  are_in_order(slots, schedule.from)
    and match_orders(slots, settings, schedule)
    and every hour, _ in schedule.orders { slots.has(hour) }
}

spec fn count_before(slots: [Hour], hour: Hour) -> Int {
  slots.find_where(slot => slot >= hour) else slots.size
}

// What the gate does in any hour, if it follows these slots.
pub spec fn setting_at(
  opening_flow: Flow,
  slots: [Hour],
  settings: [Setting],
  hour: Hour,
) -> Setting {
  slot = count_before(slots, hour)
  if slots.get(slot) == hour and settings.get(slot) is some(setting) { return setting }
  Setting { flow: flow_before_slot(opening_flow, settings, slot) }
}
