# Reservoir release orders
`reservoir` is a command for a reservoir's control room. People downstream ask for water at certain hours, and it turns their requests into hourly orders for the gate. It shifts each request back by the time that the water takes to get there, adds the river's minimum flow, and opens and closes the gate gradually. Once you approve the orders, it files them with the gate's scheduler.

Each run also compares past orders with what the gauge below the dam read. It then proposes a *correction*: more water after a *shortfall*, when too little passed, and less after an *overrun*, when too much did.

## Everyday work
The command calls [two services](#the-services), the scheduler and the gauge. Set `SCHEDULER_URL` and `GAUGE_URL` to their addresses, and `SCHEDULER_TOKEN` to the scheduler's token. You also give it [two files](#the-two-files): one describes the river, and the other lists the requests. It keeps no files of its own.

    reservoir plan RIVER REQUESTS         # report and propose, but change nothing
    reservoir file RIVER REQUESTS         # the same, and then file the orders if you type yes
    reservoir deliveries RIVER REQUESTS   # print each request's deliveries as CSV

Run `file` whenever the requests change, and as often as you want the releases checked, such as once an hour. Read its report, and type `yes` to approve it. If no order needs to change, it asks nothing.

It only changes *pending* hours, which are those more than 5 minutes off by the scheduler's clock. Any earlier hour counts as *begun*. If a filing is interrupted, the schedule is still within the limits. Running it again finishes the job, apart from any correction that's within the [tolerance](#tolerance).

## An example
The river file, [demo/river.json](demo/river.json), says that the flow has to stay between 10 and 100 units an hour, and may change by 20 from one hour to the next. Water takes 2 hours to reach the mill, and 5 to reach the orchards.

    {
      "limits": {"minimum_flow": 10, "maximum_flow": 100, "max_hourly_change": 20},
      "travel_hours": {"mill": 2, "orchards": 5},
      "accounts_from": "2027-03-01T00:00:00Z"
    }

In the requests file, [demo/requests.csv](demo/requests.csv), the mill wants 25 units an hour in the afternoon, and the orchards want 30 in the evening.

    point,from,until,flow,priority
    mill,2027-03-01T14:00:00Z,2027-03-01T17:00:00Z,25,2
    orchards,2027-03-01T19:00:00Z,2027-03-01T23:00:00Z,30,1

Run these commands from the top of the project. They build the program as `tmp/main`, and start a stand-in for the two services, which stops by itself after ten minutes. Its clock stands at 09:00 on 2027-03-01. The gate has been ordered to pass 10 all night, but the gauge read only 4 for 07:00.

    stet build
    python3 demo/dam.py 8750 & sleep 1
    export SCHEDULER_URL=http://127.0.0.1:8750 GAUGE_URL=http://127.0.0.1:8750 SCHEDULER_TOKEN=demo
    tmp/main file demo/river.json demo/requests.csv

The last one prints this report.

    Releases against orders
      from                  until                 units
      2027-03-01T07:00:00Z  2027-03-01T08:00:00Z      6  short

    Owed at 2027-03-01T09:00:00Z: 6

    Units owed downstream
      released short              6
      released over               0
      corrections already begun   0
      corrections in this plan   -6
      left owing                  0

    Proposed orders (* is a change)
      from                  filed  proposed  correction
      2027-03-01T10:00:00Z     10        16           6  *
      2027-03-01T11:00:00Z     10        15           0  *
      2027-03-01T12:00:00Z     10        35           0  *
      2027-03-01T13:00:00Z     10        45           0  *
      2027-03-01T14:00:00Z     10        65           0  *
      2027-03-01T15:00:00Z     10        45           0  *
      2027-03-01T16:00:00Z     10        40           0  *
      2027-03-01T18:00:00Z     10        20           0  *
      2027-03-01T19:00:00Z     10        10           0

    File these orders? Type yes to approve:

Type `yes`, and it says "Filed in 22 writes." There are more writes than orders, because the schedule has to be within the limits after each one. If you run it again, the report ends with "The pending orders need no changes."

### How to read the report
- **Releases against orders** lists the past hours that were short or over, or had no reading or a [bad one](#bad-readings).
- **Owed at** is the balance when the present hour began. It's negative after an overrun.
- **Units owed downstream** shows how that's settled, and its last row is the sum of the others. Here the plan makes up all 6 units.
- **Proposed orders** gives the flow that's filed now and the flow that's proposed, by time at the gate. Each flow holds until the next row. `correction` is the part of the row's first hour that makes up a shortfall, and is negative for water that's held back after an overrun.

So the gate passes the minimum of 10 and the missing 6 at 10:00. The mill's 25 leave from 12:00 until 15:00, and the orchards' 30 from 14:00 until 18:00, which makes 65 at 14:00. The extra water at 11:00, 13:00, 15:00 and 18:00 is for *ramps*, which keep each change within 20.

If some requested water can't be ordered, there are two more sections. **Requested but not ordered** gives the hours and the reasons, and **Who goes short** says [whom to warn](#priorities). A report may also end with a [warning of a stuck gate](#a-stuck-gate-or-gauge).

## What to watch for
The command doesn't warn you of any of these.
- **If you lower a corrected flow by hand, lower its `correction` too.** Otherwise the water counts as made up, though it never passed.
- **Changing a travel time while its request runs can order the water again.** The request then leaves in other hours, and what has already passed doesn't count toward it.
- **Keep a cut request listed until its ramp is over too.** When a request is cut to take back an overrun, the water that its ramps would have passed counts as taken back. If you remove its row while some of those hours are pending, a later request is cut instead.
- **No release is checked before `accounts_from`, however far ahead that is.** If you mistype its year, shortfalls can pass in silence.
- **Repeated rows of requests add up.** A request for 20 that's pasted twice is ordered as 40.

## The two files
Flows are whole units of water per hour. Times are in RFC 3339, and have to fall on a whole hour of UTC.

The river file is JSON.
- `limits` has the minimum flow, the maximum flow and the largest hourly change.
- `travel_hours` has each point's travel time, in whole hours.
- `accounts_from` is the first hour whose release is checked.
- `opening_balance` is the whole units that were owed when that hour began. It's negative for an overrun, and at most 10,000,000,000 either way. It's 0 if it's left out, and has to be 0 while `accounts_from` is later than the hour in progress.
- `tolerance` is optional, and is [explained below](#tolerance).

The requests file is CSV, with a row for each request. List all that still stand, since one that's left out has its pending orders canceled.
- `flow` is wanted at `point` in each hour from `from` up to `until`.
- `until` can be at most 366 days after the start of the hour in progress, by the scheduler's clock.
- The `priority` column is optional, and its heading has to be in lower case. It holds a whole number from 1, the most senior, to 99. An empty cell, or no column, means 99.
- Other columns beside `priority` are ignored. Without it, any heading but `point`, `from`, `until` and `flow` is refused, in case it's a mistyped `priority`, though an empty heading is ignored.

## Exit codes
| Exit code | Meaning |
|-|-|
| 0 | The deliveries were printed, or the plan was shown or filed, even if it reports shortfalls or requests that can't be met. |
| 1 | Nothing was filed, because there was no approval, it came too late, or the schedule already breaks the limits. In the last case, "Releases against orders" and the "Owed at" line are still printed. |
| 2 | An argument, a setting or a file is wrong. |
| 3 | A service couldn't be read, or output was lost. |
| 4 | The filing stopped partway. Run it again. |

## Priorities
An hour's water for requests is its ordered flow, less the minimum flow and any positive correction. It goes to the requests that leave the gate in that hour, most senior first, each up to its flow. Where it runs out within a priority, those requests share in proportion to their flows, rounded down, and the units left go one each, in line order, to those still short. What no request takes is credited to nobody.

An overrun is taken from the most junior priority first, however far ahead its requests are. Within a priority, the earliest hours go short first. Water that passes anyway, such as on a senior request's ramp, is shared like any other. `plan` and `file` say whom to warn:

    Who goes short, by time at the point
      line  point  from                  until                 units
         2  mill   2027-03-01T10:00:00Z  2027-03-01T14:00:00Z    120  above the maximum flow

## Deliveries
`deliveries` shares out the orders as they're filed, even if they break the limits. It never asks or writes.

    line,point,priority,requested,released,missed,unread,to_come,not_ordered
    2,town,1,96,17,7,12,60,0
    3,mill,2,64,8,8,8,40,0

`requested` is the flow times the hours, and the other five columns add up to it.

| Column | The request's units that |
|-|-|
| `released` | passed in hours that are over. What the gauge read above the minimum flow is shared by the same rule, up to each ordered share. |
| `missed` | were ordered for those hours, but didn't pass. They stay missed after they're made up. |
| `unread` | were ordered for hours that are over, but have no reading or a bad one, or are before `accounts_from`. |
| `to_come` | are ordered for the hour in progress and later ones. |
| `not_ordered` | no filed order covers. |

It goes by today's files, even for past hours. So keep a statement that you bill from before you move the accounts on, change the minimum flow or edit the requests.

## Bad readings
A reading is *bad* if it exceeds its hour's ordered flow by more than twice the maximum flow, or if its `released` isn't a whole number from 0 to 10,000,000,000. In all three commands it counts just as no reading does, until it's put right, so its hour is taken to have run as ordered. "Releases against orders" labels it "bad reading, taken as released".

A wrong reading within that limit is believed. With an order for 10 and a maximum of 100, a reading of 211 is bad, but one of 210 is an overrun of 200, and requests are cut to take it back.

## A stuck gate or gauge
`plan` and `file` look at the latest hour since `accounts_from` that's over and has a reading that isn't bad. If that differs from the hour's ordered flow by more than the largest hourly change, either way, the plan's report ends with a line such as this, before any prompt:

    Warning: the gate or the gauge may be stuck. The gauge read 10 for 2027-03-01T03:00:00Z, but 50 was ordered.

It's there whatever the tolerance, and even if no changes are needed. It changes no order and no exit code, so look at the gate and the gauge before you approve. A stuck gate is ordered further and further open, and the river would rise at once if it came free. A stuck gauge has the same water ordered again and again.

## Tolerance
No gauge is exact. So that you aren't asked to approve a correction for its noise every hour, put a `tolerance` in the river file, such as `"tolerance": 5`. It's in whole units, from 0 to 10,000,000,000, and is 0 if it's left out.

Each run compares what's owed, after the corrections that have begun, with the net correction that's filed for the pending hours.

- If they differ by no more than the tolerance, either way, the plan is made as if just the filed amount were owed. But it never makes up more than is really owed: the filed amount counts only up to what's owed, or up to 0 if that's negative. Any difference is shown as "left owing", and carries on to the next run.
- If they differ by more, all that's owed is corrected, and not only the part beyond the tolerance.

So with a tolerance of 5, a release that's 5 short changes no orders, but if the next is 1 short, all 6 are made up. If a release then runs 2 over before that correction begins, it shrinks to 4. A change to the requests is planned however small it is. "Releases against orders", the "Owed at" line and `deliveries` count every unit.

## Moving the accounts on
Gauges drop old readings, so move `accounts_from` on before yours drops that hour's. Each report has a line such as this, unless `accounts_from` is later than the hour in progress:

    Owed at 2027-03-01T05:00:00Z: 20

That's the opening balance plus what's owed for the hours that are over, without the present hour's correction. Copy the hour to `accounts_from` and the figure to `opening_balance`, both from the same report. It changes no orders, even while a correction is pending or under way, and the next report lists the figure as "brought forward". A reading for an earlier hour no longer counts if it arrives or changes afterward, so first look for hours with "no reading" or "bad reading".

To write off all that's owed, set `opening_balance` to 0 and `accounts_from` to the first hour that's more than 5 minutes off, and file with no `tolerance`, which could leave a small cut pending. If the gate was open for a correction, do that again once it has closed, or what passed meanwhile is taken from later requests.

## The services
The gate holds each order's flow until the next order. `correction` is the part of the order's first hour that makes up for earlier releases, and the scheduler only has to store it. Calls to the scheduler carry `SCHEDULER_TOKEN` as a bearer token, so it needs https unless it's on the same machine.

| Service | Call | JSON reply |
|-|-|-|
| scheduler | `GET /clock` | `{now}` |
| scheduler | `GET /orders?from=HOUR` | `{version, opening_flow, orders: [{hour, flow, correction}]}`: every order from that hour on, and the flow just before it. |
| scheduler | `PUT /orders/HOUR` with `{flow, correction}` and `If-Match: "VERSION"` | `{version}`, an integer that's new after every write. It must answer 412 if the schedule is at another version, and must refuse an hour that has begun. |
| gauge | `GET /releases?from=HOUR&until=HOUR` | `{readings: [{hour, released}]}`, leaving out hours with no reading. It has to keep its readings back to `accounts_from`, and isn't called until that hour is over. |

## What's proved, and what's only tested
Something that's *proved* has been checked by the compiler for every possible input. Something that's *only tested* has been tried on examples, many of them generated.

In short, these things are proved:
- Nothing is filed until the report has been printed and you've answered yes.
- Wherever a filing stops, its writes leave every pending hour within the minimum flow, the maximum and the hourly change.
- No order is sent for an hour that had begun when the run started.
- The balance counts every unit that's owed. No plan makes up more than that, unless the gate is already open for a correction and can't close fast enough.
- A plan orders all the water that's requested, or else records just how much is missing.

The proofs stop at the program's edges. Reading your files, wording the report and keeping in step with the scheduler when calls fail are only tested. So are the figures that you'd bill from, and what happens over many runs, such as that a filed plan stands until something changes. Nothing can prove that the gate obeys its orders, or that the gauge is right.

### Rule by rule
The rule numbers are those of [NOTES.md](NOTES.md). An hour's *planned* water is its flow less its correction. The gate is *held back* if the last begun hour has a negative correction.

These gaps apply to all the rules:
- Reading the files, the times and the scheduler's clock is only tested. So are the address of each call, and the text of the report and the CSV.
- The proofs don't rule out a crash or a run that never ends. Arithmetic and indexes are checked at run time.

**The limits (rule 1).** These are proved of the command's copy of the schedule, which starts as the scheduler sent it.
- After every write, each pending hour is within the minimum flow, the maximum and the hourly change.
- Each write carries the version that was last read or written, and is only sent once the one before is confirmed.
- When a filing finishes, every pending hour is as was proposed.
- A schedule is only refused as unsafe if a pending hour breaks the limits.
- *Only tested:* that the scheduler's schedule matches the copy, even with lost and late calls, kills, and two operators at once.

**Begun orders (rule 2).**
- An order is only written for a pending hour, and only after a check that the hour is still at least 2 minutes off. The check counts the time that has passed by both of this machine's clocks.
- Each call to the scheduler is set to give up within a minute, retries included.
- *Only tested:* that this keeps a write from arriving late, with a slow or busy scheduler, a clock that's set back, or a machine that sleeps at the prompt. If the process is frozen after the check, or the network holds a call for minutes, only the scheduler can refuse the write.

**Shortfalls (rule 3).** These are about the net total of one plan's corrections. What's *due* is the net correction that's already pending, if that's within the tolerance of what's owed, but only up to what's owed, or up to 0 if that's negative. Otherwise it's all that's owed.
- Every unit that's owed is counted, whatever the tolerance. That's the opening balance, plus the water planned in begun hours since `accounts_from`, less the gauge's readings. An hour that has no reading or a bad one, or isn't over, is taken to have run as ordered.
- The corrections come to exactly what's due, unless the gate can't manage it. If they come to less, it's as far open as it can get for the first 24 hours. If they come to more, it's as far closed as it can get in every hour. The one exception is a gate that's held back while an overrun is tolerated, whose corrections may be anywhere from what's due down to what's owed.
- Whatever the tolerance, no more is made up than is owed, or than is due, unless the gate is already open for a correction.
- Partway through a filing, no more is waiting to be made up than in the old schedule or the new one. There's no such limit on what's held back, so an interrupted filing can leave an overrun taken twice until the next run.
- *Only tested:* that a shortfall is made up as soon as there's room, and that tolerated noise changes no filed order, except to shrink what's being made up. Also that the exception above cuts no request, and that over a series of runs, the water released and "left owing" add up to what was planned.

**Bad readings (rule 11).**
- A reading is set aside if, and only if, it couldn't be read as a flow, or exceeds its hour's ordered flow by more than twice the maximum.
- The plan, the balance and the deliveries are worked out from just the other readings, as they were sent, with none for those hours.
- *Only tested:* which values can be read as a flow, the label in the report, and the warning of a stuck gate or gauge.

**Approval (rule 4).**
- `plan` and `deliveries` write nothing, and ask for no approval.
- `file` writes only after it has printed the whole report and then read "yes", in any case and with any spaces around it. A "yes" that's piped in or typed ahead counts.
- What it files is the plan that the report was made from.
- *Only tested:* that the report's table lists the orders that end up pending.

**Requests (rule 5).**
- A request is shifted by exactly its travel time. It's refused as too far ahead if, and only if, it ends more than 366 days after the start of the hour in progress.
- In every hour, the requested water is ordered on top of the minimum flow, or exactly what's missing is recorded as unmet.
- All the requested water that the gate can reach in time is planned. No other water is planned above the minimum flow, apart from ramps to and from requests, and what passes as the gate closes.
- A pending hour is ordered all that's planned for it, unless an overrun is due or a correction is under way.
- *Only tested:* that the report shows the unmet water with its reasons, and that no ramp is planned for water that was asked for too late.

**Cut requests (rules 6 and 7).** A request is *cut* if it gets less than the gate could have passed for it.
- If a plan cuts any request, the gate is only open for water that a request really gets, for the ramps to and from that water, or because it can't close any faster. An hour may pass one unit more than that takes.
- The same holds if an overrun is due and the gate isn't yet held back.
- The gate never opens for a request while a senior one is cut. The junior may still get water that passes anyway, such as on a senior's ramp.
- *Only tested:* that within a priority the earliest hours go short first, and that no priority gets less than it would if its juniors weren't in the file.

**A filed plan stands (rule 8).** This is only tested.

**Sharing (rules 7 and 10).** These are proved of the rule that divides one hour's water.
- The shares add up to the water, or to all that's asked if that's less. None is more than was asked.
- A priority is met in full if there's enough for it and its seniors, and gets nothing that they need.
- Where the water runs out, each request gets its proportion, rounded down, or one unit more.
- *Only tested:* that "Who goes short" and `deliveries` apply the rule to the right water and requests, that the odd units go in line order, and that leaving juniors out changes no share.

**Deliveries (rule 10).**
- They're worked out from the orders that the scheduler sent, and the readings since `accounts_from` that aren't bad. No command asks the gauge for an empty period.
- A request's five figures are never negative, and add up to its flow times its hours.
- In total, over all requests and hours, no more is credited than was ordered above the minimum flow, leaving out water that's made up. No more is called released than the gauge read above the minimum flow.
- *Only tested:* that each request's units are in the right columns, and so the figures that you'd bill from.

**Moving the accounts on (rule 9).**
- The figure for "Owed at" is what was owed when the hour in progress began, even if the schedule is refused as unsafe.
- Accounts that start from that hour and figure owe the same as the old ones at every later hour, so long as no earlier reading arrives or changes. They don't need the earlier orders or readings.
- A balance other than 0 is never planned for before its hour.
- *Only tested:* that the orders then come out the same.

## Working on the code
[SPEC.md](SPEC.md) is the owner's brief, and [NOTES.md](NOTES.md) has the rules. A change has to pass `stet prove --thorough` and `stet test --thorough --scripts`.

- src/main.stet runs the commands, and reaches the services through scheduler.stet and gauge.stet.
- `propose`, in src/proposal.stet, is the place to start reading. It gets what's owed from ledger.stet, what's due from tolerance.stet, the hourly flows from planner.stet, and a safe order of writes from filing.stet.
- src/promises.stet spells out what `propose` claims, and src/proofs has every module's lemmas.
- Each module's tests are beside it. Those in src/main.tests and src/stories run the whole command against a fake dam, and test/run.py runs the built program on the example and on the largest inputs.
