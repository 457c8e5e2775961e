# Notes

## Open questions
These were decided without the owner.

- **Should a filed net cut stand if it ends by making water up?** A gate that's been held back for too
  long may miss 60 units as it opens, and then make up 45. Say that an overrun of 3 is then tolerated.
  If that net cut of 15 stood, it would make up 45 when 42 were owed, or a later run would change it with
  no news, against rule 8. So the 45 become 42 at once. No request is cut for it.
- **Should a schedule that's refused as unsafe get the warning of a stuck gate too?** The warning ends
  "the plan's report", and there's no plan then, so it's left out. The shortfalls are still listed.

## Rules that must always hold
1. Wherever a filing stops, the river gets its minimum flow in every pending hour, and the gate is
   never told to pass more than it can.
2. Wherever a filing stops, the flow never changes by more than the allowed amount from one hour to
   the next.
3. An order that has begun is never edited.
4. A shortfall is made up at most once, to the unit, however often the command is run or interrupted.
   Whatever the tolerance, no plan makes up more than is owed, unless the gate is already open for a
   correction.
5. Nothing is filed unless the operator has seen it and approved it.
6. Water leaves in time to arrive when it was asked for, or the operator is told that it won't.
7. No plan opens the gate just to ramp to or from a coming request that it cuts to nothing.
8. A plan that's been filed stands, odd units included, hour after hour, until its inputs change, unless
   it left a shortfall owing that's beyond the tolerance.
9. Copying the "Owed at" hour and figure into the river file makes no difference to the orders, then or
   later, so long as no reading for an earlier hour arrives or changes. Nothing is made up twice, and
   nothing is lost.
10. In any one plan, no request gets less than it would if all those junior to it were left out of the
    sharing. Nor does any priority, in any hour, if they're left out of the file.
11. Every requested unit is in exactly one of the five columns of `deliveries`, and no unit of water is
    credited to two requests.
12. Where all priorities are equal, they make no difference to the orders.
13. No water is forgotten. What isn't corrected stays owed, to the unit, and the report says so.
14. With no tolerance, or with 0, all that's owed is corrected, as far as the limits and requests allow.
15. A bad reading gives the same orders, balance and deliveries as no reading.

## Other rules
- The services are as README.md defines them. The scheduler must refuse an hour that has begun, since
  nothing else can stop a write that's held up for minutes after the command has checked the clock.
- There's one account for the river, so the most junior requests go short for an overrun, whoever got
  the extra water. They're listed as unmet.
- A change to the requests may move a filed correction to other hours, even within the tolerance.
- A shortfall doesn't expire. Unless it's within the tolerance or the operator writes it off, it's made
  up as soon as the limits allow, even if its request is over.
- The command doesn't repair a schedule that already breaks the limits, after an edit by hand or a change
  to the limits. It names the first such hour, and someone has to mend it at the scheduler.
- An interrupted filing may leave an overrun held back twice, or a correction partly filed. The next run
  puts that right, unless the difference is within the tolerance, and then it's left owing.
- The command owns the pending schedule, so it proposes to replace orders that were placed by hand.
  One that has begun counts as planned water, apart from its `correction`.
- An hour that begins within 5 minutes, by the scheduler's clock, is treated as begun. An approval
  lapses 2 minutes before the plan's first hour, and no order is sent within 2 minutes of its own.
- A call to the scheduler is given up after 30 seconds, retries included.
- A reply stops the run if it lacks a field, has an hour that can't be read, has two orders or two
  readings for one hour, even bad ones, or has an order from before the hour that was asked for.
- A reading of `30.0` or `3e1` is the whole number 30. One in quotes, such as `"30"`, is bad.
- The hourly change is measured between orders, and not from what the gauge read.
- An overrun is taken from the most junior priority first, however far ahead its requests are, and from
  the next only when leaving them out altogether isn't enough. Within a priority, the earliest hours go
  short first.
- The rounding of shares may cost a request a unit when there's more water. Requests of one priority
  for 1, 1, 3 and 3 get 1, 1, 0 and 0 of 2 units, but 1, 0, 1 and 1 of 3. Rule 10 allows for that.
- A cut request's ramps shrink with it: no other hour passes more than it takes to ramp to and from what
  the requests really get. Where the total doesn't come out even, an hour may pass one unit more, on the
  opening ramp first. Odd units that are filed on a closing ramp stay there once the gate is on it, and
  don't go to junior requests.
- The one exception is a gate that's been held back for too long, as when a reading is put right, or a
  request is raised or added too near its hour. The total stays exact: the requests get all that the
  gate can reach, and the rest follows at once, like a shortfall, even if they're over.
- A debt of more than 10,000,000,000 units is reported truly, but can't be brought forward, so the
  accounts can't move on until it's smaller.
- A `priority` heading with capital letters or spaces around it is refused, even beside the real one.
- What a cut ramp would have passed counts as taken back only while its request is still listed.
- Water that passes while the gate ramps for a request is planned, and isn't taken back later.
- Requested water that was never ordered, because it was too late, too soon or too much, is reported
  but isn't owed. An hour's unmet water is listed with one reason, even if there were several.
- An hour with no reading is reported, and taken to have run as ordered until a reading comes. If the
  gauge can't be reached, nothing is proposed.
- Every command calls the gauge just if an hour since `accounts_from` is over, so never for an empty
  period.
- The gate can't close at once. If a correction that has begun turns out not to be owed, what passes
  as it closes is taken back like any overrun.
- Corrections end within a day, plus one full ramp, of the last request or of now. What doesn't fit is
  shown as left owing, which is negative for an overrun that no request is there to absorb.
- For a gate with no maximum, give the largest flow that's allowed.
- Orders that are filed more than 366 days ahead are canceled like any others, and count toward the
  hours covered.
- A requests file with just its header cancels everything. One without the header is refused.
- A flow, and the total wanted in one hour, is at most 10,000,000,000 units, so that totals can't
  overflow. Time and memory grow with the hours covered.
