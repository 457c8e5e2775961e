# Notes

## Open questions
These were decided without the owner.

- **What if the gate has been held back for too long?** That happens if a reading is put right, or a
  request is raised or added too near its hour for the gate to reopen. Then the overrun can't be taken
  back to the unit without passing more than the ramps need. The total is kept exact: the requests get
  all that the gate can reach, and the rest follows at once, like a shortfall, even if they're over.
  The alternative is to drop that water, and so take back more than ran over.
- **What if more than 10,000,000,000 units are owed?** The report gives the true figure, but the river
  file refuses it, so the accounts can't move on until the debt is smaller.

## Rules that must always hold
1. Wherever a filing stops, the river gets its minimum flow in every pending hour, and the gate is
   never told to pass more than it can.
2. Wherever a filing stops, the flow never changes by more than the allowed amount from one hour to
   the next.
3. An order that has begun is never edited.
4. A shortfall is made up at most once, to the unit, however often the command is run or interrupted.
5. Nothing is filed unless the operator has seen it and approved it.
6. Water leaves in time to arrive when it was asked for, or the operator is told that it won't.
7. No plan opens the gate just to ramp to or from a coming request that it cuts to nothing.
8. A plan that's been filed stands, hour after hour, until its inputs change, unless it left a
   shortfall owing.
9. Copying the "Owed at" hour and figure into the river file makes no difference to the orders, then or
   later, so long as no reading for an earlier hour arrives or changes. Nothing is made up twice, and
   nothing is lost.

## Other rules
- The services are as README.md defines them. The scheduler must refuse an hour that has begun, since
  nothing else can stop a write that's held up for minutes after the command has checked the clock.
- There's one account for the river, so the soonest requests go short for an overrun, whoever got the
  extra water. They're listed as unmet.
- A shortfall doesn't expire. It's made up as soon as the limits allow, even if its request is over,
  unless the operator writes it off.
- The command doesn't repair a schedule that already breaks the limits, after an edit by hand or a change
  to the limits. It names the first such hour, and someone has to mend it at the scheduler.
- An interrupted filing may leave an overrun held back twice, until the next run puts it right.
- The command owns the pending schedule, so it proposes to replace orders that were placed by hand.
  One that has begun counts as planned water, apart from its `correction`.
- An hour that begins within 5 minutes, by the scheduler's clock, is treated as begun. An approval
  lapses 2 minutes before the plan's first hour, and no order is sent within 2 minutes of its own.
- A call to the scheduler is given up after 30 seconds, retries included.
- A reply stops the run if it lacks a field, has two orders or two readings for one hour, or has an
  order from before the hour that was asked for.
- The hourly change is measured between orders, and not from what the gauge read.
- An overrun is taken from the earliest requested hours first, and their ramps shrink with them: no
  other hour passes more than it takes to ramp to and from what the requests really get. Where the total
  doesn't come out even, an hour may pass one unit more, on the opening ramp first. The first open
  question has the one exception.
- What a cut ramp would have passed counts as taken back only while its request is still listed.
- Water that passes while the gate ramps for a request is planned, and isn't taken back later.
- Requested water that was never ordered, because it was too late, too soon or too much, is reported
  but isn't owed. An hour's unmet water is listed with one reason, even if there were several.
- An hour with no reading is reported, and taken to have run as ordered until a reading comes. If the
  gauge can't be reached, nothing is proposed.
- The gate can't close at once. If a correction that has begun turns out not to be owed, what passes
  as it closes is taken back like any overrun.
- Corrections end within a day, plus one full ramp, of the last request or of now. What doesn't fit is
  shown as left owing, which is negative for an overrun that no request is there to absorb.
- For a gate with no maximum, give the largest flow that's allowed.
- Orders that are filed more than 366 days ahead are canceled like any others, and count toward the
  hours covered.
- A requests file with just its header cancels everything. One without the header is refused.
- A flow, and the total wanted in one hour, is at most 10,000,000,000 units, so that totals can't
  overflow. Time and memory grow with the hours covered.
