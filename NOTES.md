# Notes

## Rules that must always hold
1. Wherever a filing stops, every pending hour is within the limits. The river gets its minimum flow,
   the gate is never told to pass more than it can, and the flow never changes by more than the allowed
   amount from one hour to the next.
2. An order that has begun is never edited.
3. What's owed is made up at most once, to the unit, however often the command is run or interrupted,
   and none of it is forgotten. Whatever the tolerance, no plan makes up more than is owed, unless the
   gate is already open for a correction. With no tolerance, or with 0, all that's owed is corrected, as
   far as the limits and requests allow. What isn't corrected stays owed, and the report says so.
4. Nothing is filed unless the operator has seen it and approved it.
5. Water leaves in time to arrive when it was asked for, or the operator is told that it won't.
6. No plan opens the gate just to ramp to or from a coming request that it cuts to nothing.
7. Priorities only decide who goes short, so they make no difference to the orders where they're all
   equal. In any one plan, no request gets less than it would if all those junior to it were left out of
   the sharing. Nor does any priority, in any hour, if they're left out of the file.
8. A plan that's been filed stands, odd units included, hour after hour, until its inputs change, unless
   it left a shortfall owing that's beyond the tolerance.
9. Copying the "Owed at" hour and figure into the river file makes no difference to the orders, then or
   later, so long as no reading for an earlier hour arrives or changes.
10. Every requested unit is in exactly one of the five columns of `deliveries`, and no unit of water is
    credited to two requests.
11. A bad reading gives the same orders, balance and deliveries as no reading.

## Other rules

### Inputs
- A flow, and the total wanted in one hour, is at most 10,000,000,000 units, so that totals can't
  overflow. Give that as the maximum of a gate that has none.
- A debt of more than 10,000,000,000 units is reported truly, but can't be brought forward, so the
  accounts can't move on until it's smaller.
- A requests file with just its header cancels everything. One without the header is refused.
- A `priority` heading with capital letters or spaces around it is refused, even beside the real one.
- Time and memory grow with the hours covered, up to the last request or filed order.

### The services
- A call to the scheduler is given up after 30 seconds, retries included.
- A reply stops the run if it lacks a field, has an hour that can't be read, has two orders or two
  readings for one hour, even bad ones, or has an order from before the hour that was asked for.
- A reading of `30.0` or `3e1` is the whole number 30. One in quotes, such as `"30"`, is bad.
- An hour with no reading is reported, and taken to have run as ordered until a reading comes. If the
  gauge can't be reached, nothing is proposed.

### Filing
- The command owns the pending schedule, however far ahead, so it proposes to replace orders that were
  placed by hand. One that has begun counts as planned water, apart from its `correction`.
- The command doesn't repair a schedule that already breaks the limits, after an edit by hand or a change
  to the limits. It names the first such hour, and someone has to mend it at the scheduler. There's no
  plan then, and so no warning of a stuck gate.
- The hourly change is measured between orders, and not from what the gauge read.
- An approval lapses 2 minutes before the plan's first hour.
- An interrupted filing may leave an overrun held back twice, or a correction partly filed. The next run
  puts that right, unless the difference is within the tolerance, and then it's left owing.

### What's owed
- A shortfall doesn't expire. Unless it's within the tolerance or the operator writes it off, it's made
  up as soon as the limits allow, even if its request is over.
- Requested water that was never ordered, because it was too late, too soon or too much, is reported
  but isn't owed. An hour's unmet water is listed with one reason, even if there were several.
- Water that passes while the gate ramps for a request is planned, and isn't taken back later.
- The gate can't close at once. If a correction that has begun turns out not to be owed, what passes
  as it closes is taken back like any overrun.
- Corrections end within a day, plus one full ramp, of the last request or of now. What doesn't fit is
  shown as left owing, which is negative for an overrun that no request is there to absorb.
- A change to the requests may move a filed correction to other hours, even within the tolerance.

### Who goes short
- There's one account for the river, so the most junior requests go short for an overrun, whoever got
  the extra water. The next priority is only cut when leaving them out altogether isn't enough.
- The rounding of shares may cost a request a unit when there's more water. Requests of one priority
  for 1, 1, 3 and 3 get 1, 1, 0 and 0 of 2 units, but 1, 0, 1 and 1 of 3. Rule 7 allows for that.
- A cut request's ramps shrink with it. Where the total doesn't come out even, an hour may pass one unit
  more, on the opening ramp first. Odd units that are filed on a closing ramp stay there once the gate is
  on it, and don't go to junior requests.
- The one exception is a gate that's been held back for too long, as when a reading is put right, or a
  request is raised or added too near its hour. The total stays exact: the requests get all that the
  gate can reach, and it catches up on the rest at once, like a shortfall, even if they're over.
- A tolerated overrun comes out of that catching up, and cuts no request. If the gate is to miss 60 units
  as it opens and then make up 45, an overrun of 3 makes that 42 at once.
- What a cut ramp would have passed in the pending hours counts as taken back only while its request is
  still listed. What it would have passed in hours that have begun stays taken back.
