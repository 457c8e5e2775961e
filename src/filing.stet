// Gets the pending schedule to a new one by writing one order at a time, so that it's safe to stop
// after any write.
//
// An order can only move as far as its neighbors allow, so a large change takes several writes of
// it. Everything is lowered before anything is raised, so a correction that moves to another hour
// is never in both.
import ./hours { Hour }
import ./river { Flow, Limits }
import ./schedule { Order, Schedule, Setting, is_safe, total_correction }

type Phase = lowering | raising

// The lists have a slot for each pending hour that has an order or will need one. In the hours
// between, the gate holds its flow.
pub type Filing {
  pub readonly limits: Limits,
  pub readonly opening_flow: Flow,
  pub readonly hours: List<Hour>,
  pub readonly current: List<Setting>,
  pub readonly target: List<Setting>,
  has_order: List<Bool>,
  phase: Phase = :lowering,
  // How many slots are done with in this phase.
  done: Size = 0,
}
  claim @hours.size == @current.size == @target.size == @has_order.size and @done <= @hours.size
  claim is_safe(@limits, @opening_flow, @current)
  claim is_safe(@limits, @opening_flow, @target)
  // `current` is what the gate would really do, since a slot with no order follows the one before.
  claim holds_without_orders(@opening_flow, @current, @has_order)
  claim every i in 0..@done { @current[i] == goal(@phase, @current[i], @target[i]) }
  claim if @phase is :raising {
    every i in 0..@current.size { @current[i].correction <= @target[i].correction }
  }

spec fn holds_without_orders(opening_flow: Flow, settings: [Setting], has_order: [Bool]) -> Bool {
  has_order.size == settings.size and every i in 0..settings.size {
    has_order[i]
      or settings[i] == Setting { flow: if i == 0 { opening_flow } else { settings[i - 1].flow } }
  }
}

// `filed` and `wanted` have a setting for each hour of `pending`, at least up to its last order.
pub fn Filing.new(
  limits: Limits,
  pending: Schedule,
  filed: [Setting],
  wanted: [Setting],
) -> Filing {
  proved require filed.size == wanted.size and pending.runs_as(filed)
  proved require is_safe(limits, pending.opening_flow, filed)
  proved require is_safe(limits, pending.opening_flow, wanted)

  claim result.limits == limits and result.opening_flow == pending.opening_flow
  claim total_correction(result.current) == total_correction(filed)
  claim total_correction(result.target) == total_correction(wanted)

  opening_flow = pending.opening_flow
  var slots = List<Hour>(), has_order = List<Bool>()
  var current = List<Setting>(), target = List<Setting>()
  for i in 0..wanted.size {
    invariant slots.size == current.size == target.size
    invariant is_safe(limits, opening_flow, current) and is_safe(limits, opening_flow, target)
    invariant holds_without_orders(opening_flow, current, has_order)
    invariant final_flow(opening_flow, current) == final_flow(opening_flow, filed[..i])
    invariant final_flow(opening_flow, target) == final_flow(opening_flow, wanted[..i])
    invariant total_correction(current) == total_correction(filed[..i])
    invariant total_correction(target) == total_correction(wanted[..i])

    hour = pending.from.plus(i)
    is_ordered = pending.orders.has(hour)
    if is_ordered or wanted[i] != Setting { flow: final_flow(opening_flow, target) } {
      slots.push(hour)
      has_order.push(is_ordered)
      current.push(filed[i])
      target.push(wanted[i])
    }
  }

  Filing { limits, opening_flow, hours: slots, current, target, has_order }
}

pub fn Filing.is_finished(self) -> Bool { @current == @target }

fn final_flow(opening_flow: Flow, settings: [Setting]) -> Flow {
  settings.last()?.flow else opening_flow
}

// Where a slot has to get to in this phase.
fn goal(phase: Phase, current: Setting, target: Setting) -> Setting {
  match phase {
    :lowering => Setting {
      flow: min(current.flow, target.flow),
      correction: min(current.correction, target.correction),
    }
    :raising => target
  }
}

spec fn is_between(value: Int, a: Int, b: Int) -> Bool { min(a, b) <= value <= max(a, b) }

spec fn is_on_the_way(setting: Setting, from: Setting, to: Setting) -> Bool {
  is_between(setting.flow, from.flow, to.flow)
    and is_between(setting.correction, from.correction, to.correction)
    and is_between(setting.planned(), from.planned(), to.planned())
}

// Returns the next order to write, and takes it as written. Returns none when there are no more.
pub fn Filing.next_order(edit self) -> Order? {
  claim @target == old @target and @hours == old @hours
  claim @limits == old @limits and @opening_flow == old @opening_flow
  claim if result is none { @current == old @current and @current == @target }
  claim if result is some(order) {
    any i in 0..@hours.size {
      order.hour == @hours[i]
        and @current == (old @current).with_item_at(i, order.setting)
        and @has_order == (old @has_order).with_item_at(i, true)
        and is_on_the_way(order.setting, (old @current)[i], @target[i])
    }
  }

  // No write leaves more water to be made up than there was before, or than there will be at the
  // end.
  claim total_correction(@current) <= max(total_correction(old @current), total_correction(@target))

  @skip_finished()
  if @done == @hours.size { return none }
  slot = @first_movable()

  // The write would carry on into the next slot, so that first gets an order to stay as it is.
  if @has_order.get(slot + 1) == false {
    @has_order[slot + 1] = true
    return Order { hour: @hours[slot + 1], setting: @current[slot + 1] }
  }

  setting = partway(@current[slot], @goal_of(slot), @furthest_flow(slot))
  @current[slot] = setting
  @has_order[slot] = true
  proof smaller_total(@current, @target)
  Order { hour: @hours[slot], setting }
}

fn Filing.goal_of(self, slot: Size) -> Setting { goal(@phase, @current[slot], @target[slot]) }

fn Filing.skip_finished(edit self) {
  claim identical(self, Filing { ..old self, phase: @phase, done: @done })
  claim if @done == @hours.size { @phase is :raising } else { @current[@done] != @goal_of(@done) }

  loop {
    while @done < @hours.size and @current[@done] == @goal_of(@done) { @done += 1 }
    if @done < @hours.size or @phase is :raising { return }
    @phase = :raising
    @done = 0
  }
}

// A slot that can't move is held back by the next, which then has to move the same way. So this
// always finds one.
fn Filing.first_movable(self) -> Size {
  var slot = @done
  while @is_held_back(slot) { slot += 1 }
  slot
}

fn Filing.is_held_back(self, slot: Size) -> Bool {
  flow = @current[slot].flow
  flow != @goal_of(slot).flow and flow == @furthest_flow(slot)
}

// Returns the flow that's nearest the slot's goal, of those that its neighbors allow.
fn Filing.furthest_flow(self, slot: Size) -> Flow {
  step = @limits.max_hourly_change
  before = final_flow(@opening_flow, @current[..slot])
  after = @current.get(slot + 1)?.flow else before
  @goal_of(slot).flow.clamp(max(before, after) - step, min(before, after) + step)
}

// Splits a flow that's between two settings into plan and correction, so that if the filing stops
// here, no correction is passed off as planned water and made up again later.
fn partway(from: Setting, to: Setting, flow: Flow) -> Setting {
  claim result.flow == flow
  claim if is_between(flow, from.flow, to.flow) { is_on_the_way(result, from, to) }

  planned = (flow - to.correction).clamp(
    min(from.planned(), to.planned()),
    max(from.planned(), to.planned()),
  )
  Setting { flow, correction: flow - planned }
}

proof fn smaller_total(low: [Setting], high: [Setting]) {
  claim if low.size == high.size
      and (every i in 0..low.size { low[i].correction <= high[i].correction }) {
    total_correction(low) <= total_correction(high)
  }

  if low.size == high.size and low.size > 0 {
    smaller_total(low[..low.size - 1], high[..high.size - 1])
  }
}
