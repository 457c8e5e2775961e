// Gets the pending schedule to a new one by writing one order at a time, so that it's safe to stop
// after any write.
//
// An order can only move as far as its neighbors allow, so a large change takes several writes of
// it. Everything is lowered before anything is raised, so a correction that moves to another hour
// is never in both.
part proofs/filing

import ./hours { Hour }
import ./river { Flow, Limits }
import ./schedule { Order, Schedule, Setting, is_safe, total_correction }
import ./slots

type Phase = lowering | raising

// The lists have a slot for each pending hour that has an order or will need one. In the hours
// between, the gate holds its flow.
pub type Filing {
  pub readonly limits: Limits,
  // What the scheduler holds once each step so far has been written.
  pub readonly pending: Schedule,
  pub readonly hours: List<Hour>,
  pub readonly current: List<Setting>,
  pub readonly target: List<Setting>,
  phase: Phase = :lowering,
  // How many slots are done with in this phase.
  done: Size = 0,
}
  // Wherever a filing stops, every pending hour is within the limits.
  claim @pending.keeps_to(@limits)
  claim @hours.size == @current.size == @target.size and @done <= @hours.size
  // The slots are in order of time, are all pending, and take in every pending order.
  claim slots.mirror(@hours, @current, @pending)
  // The last begun order may be outside today's limits, and then its flow mustn't carry on.
  claim @limits.is_in_range(@pending.opening_flow) or @hours.first() == @pending.from
  claim is_safe(@limits, @pending.opening_flow, @current)
  claim is_safe(@limits, @pending.opening_flow, @target)
  claim every i in 0..@done { @current[i] == goal(@phase, @current[i], @target[i]) }
  claim if @phase is :raising {
    every i in 0..@current.size { @current[i].correction <= @target[i].correction }
  }

// What the gate is to do in a pending hour, whether or not that has a slot.
pub spec fn Filing.target_at(self, hour: Hour) -> Setting {
  slots.setting_at(@pending.opening_flow, @hours, @target, hour)
}

// `filed` and `wanted` have a setting for each hour of `pending`, at least up to its last order.
pub fn Filing.new(
  limits: Limits,
  pending: Schedule,
  filed: [Setting],
  wanted: [Setting],
) -> Filing {
  proved require filed.size == wanted.size and filed.size > 0 and pending.runs_as(filed)
  proved require every hour, _ in pending.orders { 0 <= hour.since(pending.from) < filed.size }
  proved require is_safe(limits, pending.opening_flow, filed)
  proved require is_safe(limits, pending.opening_flow, wanted)

  claim result.limits == limits and identical(result.pending, pending)
  claim total_correction(result.current) == total_correction(filed)
  claim total_correction(result.target) == total_correction(wanted)
  claim every hour: Hour {
    if hour >= pending.from {
      result.target_at(hour)
        == (wanted.get(hour.since(pending.from)) else wanted[wanted.size - 1].held())
    }
  }

  opening_flow = pending.opening_flow
  var slot_hours = List<Hour>(), current = List<Setting>(), target = List<Setting>()
  for i in 0..wanted.size {
    invariant slot_hours.size == current.size == target.size
    invariant is_safe(limits, opening_flow, current) and is_safe(limits, opening_flow, target)
    invariant slots.are_in_order(slot_hours, pending.from)
    invariant slots.match_orders(slot_hours, current, pending)
    invariant every slot in slot_hours { slot.since(pending.from) < i }
    invariant every ordered, _ in pending.orders {
      ordered.since(pending.from) >= i or slot_hours.has(ordered)
    }

    invariant i == 0 or limits.is_in_range(opening_flow) or slot_hours.first() == pending.from
    invariant final_flow(opening_flow, current) == final_flow(opening_flow, filed[..i])
    invariant final_flow(opening_flow, target) == final_flow(opening_flow, wanted[..i])
    invariant total_correction(current) == total_correction(filed[..i])
    invariant total_correction(target) == total_correction(wanted[..i])
    invariant every other: Hour {
      slots.setting_at(opening_flow, slot_hours, target, other)
        == if other < pending.from {
          Setting { flow: opening_flow }
        } else if other.since(pending.from) < i {
          wanted[other.since(pending.from)]
        } else {
          Setting { flow: final_flow(opening_flow, target) }
        }
    }

    hour = pending.from.plus(i)
    if pending.orders.has(hour) or wanted[i] != Setting { flow: final_flow(opening_flow, target) } {
      proof slots.one_more_slot(opening_flow, slot_hours, target, hour, wanted[i])
      slot_hours.push(hour)
      current.push(filed[i])
      target.push(wanted[i])
    }
  }

  proof slots.safe_in_every_hour(limits, slot_hours, current, pending)
  Filing { limits, pending, hours: slot_hours, current, target }
}

pub fn Filing.is_finished(self) -> Bool { @current == @target }

fn final_flow(opening_flow: Flow, settings: [Setting]) -> Flow {
  settings.last()?.flow else opening_flow
}

// Where a slot has to get to in this phase.
fn goal(phase: Phase, current: Setting, target: Setting) -> Setting {
  match phase {
    :lowering => Setting {
      flow: min(current.flow, target.flow),
      correction: min(current.correction, target.correction),
    }
    :raising => target
  }
}

spec fn is_between(value: Int, a: Int, b: Int) -> Bool { min(a, b) <= value <= max(a, b) }

spec fn is_on_the_way(setting: Setting, from: Setting, to: Setting) -> Bool {
  is_between(setting.flow, from.flow, to.flow)
    and is_between(setting.correction, from.correction, to.correction)
    and is_between(setting.planned(), from.planned(), to.planned())
}

// Returns the next order to write, and takes it as written. Returns none when there are no more.
pub fn Filing.next_order(edit self) -> Order? {
  claim @target == old @target and @hours == old @hours
  claim @limits == old @limits
  claim @pending.from == old @pending.from and @pending.opening_flow == old @pending.opening_flow

  // The schedule changes by just the order that's returned, which is for a pending hour.
  claim every hour: Hour {
    if result is some(order) and order.hour == hour {
      hour >= @pending.from and @pending.orders.get(hour) == order.setting
    } else {
      @pending.orders.get(hour) == (old @pending).orders.get(hour)
    }
  }

  // Once there are no more, the gate does what was proposed in every hour.
  claim if result is none {
    every hour: Hour { @pending.setting_at(hour) == @target_at(hour) }
  } by {
    slots.same_in_every_hour(@hours, @current, @pending)
  }

  claim if result is none { @current == old @current and @current == @target }
  claim if result is some(order) {
    any i in 0..@hours.size {
      order.hour == @hours[i]
        and @current == (old @current).with_item_at(i, order.setting)
        and is_on_the_way(order.setting, (old @current)[i], @target[i])
    }
  }

  // No write leaves more water to be made up than there was before, or than there will be at the
  // end.
  claim total_correction(@current) <= max(total_correction(old @current), total_correction(@target))

  @skip_finished()
  if @done == @hours.size { return none }
  movable = @first_movable()

  // The write would carry on into the next slot, so that first gets an order to stay as it is.
  (slot, setting) = if @hours.get(movable + 1) is some(next) and not @pending.orders.has(next) {
    (movable + 1, @current[movable + 1])
  } else {
    (movable, partway(@current[movable], @goal_of(movable), @furthest_flow(movable)))
  }

  @current[slot] = setting
  @pending.orders[@hours[slot]] = setting
  proof smaller_total(@current, @target)
  proof slots.safe_in_every_hour(@limits, @hours, @current, @pending)
  Order { hour: @hours[slot], setting }
}

fn Filing.goal_of(self, slot: Size) -> Setting { goal(@phase, @current[slot], @target[slot]) }

fn Filing.skip_finished(edit self) {
  claim identical(self, Filing { ..old self, phase: @phase, done: @done })
  claim if @done == @hours.size { @phase is :raising } else { @current[@done] != @goal_of(@done) }

  loop {
    while @done < @hours.size and @current[@done] == @goal_of(@done) { @done += 1 }
    if @done < @hours.size or @phase is :raising { return }
    @phase = :raising
    @done = 0
  }
}

// A slot that can't move is blocked by the next, which then has to move the same way. So this
// always finds one.
fn Filing.first_movable(self) -> Size {
  var slot = @done
  while @is_blocked(slot) { slot += 1 }
  slot
}

fn Filing.is_blocked(self, slot: Size) -> Bool {
  flow = @current[slot].flow
  flow != @goal_of(slot).flow and flow == @furthest_flow(slot)
}

// Returns the flow that's nearest the slot's goal, of those that its neighbors allow.
fn Filing.furthest_flow(self, slot: Size) -> Flow {
  step = @limits.max_hourly_change
  before = final_flow(@pending.opening_flow, @current[..slot])
  after = @current.get(slot + 1)?.flow else before
  @goal_of(slot).flow.clamp(max(before, after) - step, min(before, after) + step)
}

// Splits a flow that's between two settings into plan and correction, so that if the filing stops
// here, no correction is passed off as planned water and made up again later.
fn partway(from: Setting, to: Setting, flow: Flow) -> Setting {
  claim result.flow == flow
  claim if is_between(flow, from.flow, to.flow) { is_on_the_way(result, from, to) }

  planned = (flow - to.correction).clamp(
    min(from.planned(), to.planned()),
    max(from.planned(), to.planned()),
  )
  Setting { flow, correction: flow - planned }
}
