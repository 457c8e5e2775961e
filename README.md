# Reservoir release orders
`reservoir` turns requests for water downstream into hourly orders for a reservoir's gate. It shifts each request back by its travel time, adds the minimum flow, and opens the gate early enough to stay within the largest hourly change. Each run also compares the gauge's readings with past orders, and proposes corrections: more water after a missed release, and less after one that ran long.

    reservoir plan RIVER REQUESTS         # report and propose, but change nothing
    reservoir file RIVER REQUESTS         # the same, and then file the orders if you type yes
    reservoir deliveries RIVER REQUESTS   # print each request's deliveries as CSV

It keeps no files of its own. If a filing is interrupted, the schedule is still within the limits, and running it again finishes the job, apart from any correction that's within the [tolerance](#tolerance).

## Try it
This uses a stand-in for the two services, whose gauge reports a shortfall of 6 units.

    stet build
    python3 demo/dam.py 8750 & sleep 1
    export SCHEDULER_URL=http://127.0.0.1:8750 GAUGE_URL=http://127.0.0.1:8750 SCHEDULER_TOKEN=demo
    tmp/main file demo/river.json demo/requests.csv
    tmp/main deliveries demo/river.json demo/requests.csv

## Inputs
Flows are whole units of water per hour. Times are RFC 3339, on a whole hour of UTC.

- **RIVER** ([example](demo/river.json)) has the limits, each point's travel time in whole hours, and `accounts_from`, the first hour whose release is checked. It may have an `opening_balance`: the whole units that were owed when that hour began, negative for an overrun, and at most 10,000,000,000 either way. That's 0 if it's left out, and has to be 0 while `accounts_from` is later than the hour in progress. It may also have a [`tolerance`](#tolerance).
- **REQUESTS** ([example](demo/requests.csv)) has a row for each request: `flow` is wanted at `point` from `from` up to `until`. List all that still stand, since one that's left out has its pending orders canceled. `until` can be at most 366 days after the start of the hour in progress, by the scheduler's clock. It may have a `priority` column, in lower case: a whole number from 1, the most senior, to 99. An empty cell, or no column, means 99.

| Exit code | Meaning |
|-|-|
| 0 | The deliveries were printed, or the plan was shown or filed, even if it reports shortfalls or requests that can't be met. |
| 1 | Nothing was filed: no approval, an approval that came too late, or a schedule that already breaks the limits. For that, "Releases against orders" and the "Owed at" line are still printed. |
| 2 | An argument, a setting or a file is wrong. |
| 3 | A service couldn't be read, or output was lost. |
| 4 | The filing stopped partway. Run it again. |

## Tolerance
No gauge is exact. So that you aren't asked to approve a correction for its noise every hour, put a `tolerance` in the river file, such as `"tolerance": 5`. It's in whole units, from 0 to 10,000,000,000, and is 0 if it's left out.

Each run compares what's owed, after the corrections that have begun, with the net correction that's filed for the pending hours.

- If they differ by no more than the tolerance, either way, the plan is made as if just the filed amount were owed. The difference is shown as "left owing", and carries on to the next run.
- If they differ by more, all that's owed is corrected, and not only the part beyond the tolerance.

So with a tolerance of 5, a release that's 5 short changes no orders, but if the next is 1 short, all 6 are made up. A change to the requests is planned however small it is. "Releases against orders", the "Owed at" line and `deliveries` count every unit.

## Priorities
An hour's water for requests is its ordered flow, less the minimum flow and any positive correction. It goes to the requests that leave the gate in that hour, most senior first, each up to its flow. Where it runs out within a priority, those requests share in proportion to their flows, rounded down, and the units left go one each, in line order, to those still short. What no request takes is credited to nobody.

An overrun is taken from the most junior priority first, however far ahead its requests are. Water that passes anyway, such as on a senior request's ramp, is shared like any other. `plan` and `file` say whom to warn:

    Who goes short, by time at the point
      line  point  from                  until                 units
         2  mill   2027-03-01T10:00:00Z  2027-03-01T14:00:00Z    120  above the maximum flow

## Deliveries
`deliveries` shares out the orders as they're filed, even if they break the limits. It never asks or writes.

    line,point,priority,requested,released,missed,unread,to_come,not_ordered
    2,town,1,96,17,7,12,60,0
    3,mill,2,64,8,8,8,40,0

`requested` is the flow times the hours, and the other five columns add up to it.

| Column | The request's units that |
|-|-|
| `released` | passed in hours that are over. What the gauge read above the minimum flow is shared by the same rule, up to each ordered share. |
| `missed` | were ordered for those hours, but didn't pass. They stay missed after they're made up. |
| `unread` | were ordered for hours that are over, but have no reading or are before `accounts_from`. |
| `to_come` | are ordered for the hour in progress and later ones. |
| `not_ordered` | no filed order covers. |

It goes by today's files, even for past hours. So keep a statement that you bill from before you move the accounts on, change the minimum flow or edit the requests.

## Moving the accounts on
Gauges drop old readings, so move `accounts_from` on before yours drops that hour's. Each report has a line such as this, unless `accounts_from` is later than the hour in progress:

    Owed at 2027-03-01T05:00:00Z: 20

That's the opening balance plus what's owed for the hours that are over, without the present hour's correction. Copy the hour to `accounts_from` and the figure to `opening_balance`, both from the same report. It changes no orders, even while a correction is pending or under way, and the next report lists the figure as "brought forward". A reading for an earlier hour no longer counts if it arrives or changes afterward, so first look for hours with "no reading".

To write off all that's owed, set `opening_balance` to 0 and `accounts_from` to the first hour that's more than 5 minutes off, and file with no `tolerance`, which could leave a small correction pending. If the gate was open for a correction, do that again once it has closed, or what passed meanwhile is taken from later requests.

## The services
The gate holds each order's flow until the next order. `correction` is the part of the order's first hour that makes up for earlier releases, and the scheduler only has to store it. Calls to the scheduler carry `SCHEDULER_TOKEN` as a bearer token, so it needs https unless it's on the same machine.

| Service | Call | JSON reply |
|-|-|-|
| scheduler | `GET /clock` | `{now}` |
| scheduler | `GET /orders?from=HOUR` | `{version, opening_flow, orders: [{hour, flow, correction}]}`: every order from that hour on, and the flow just before it. |
| scheduler | `PUT /orders/HOUR` with `{flow, correction}` and `If-Match: "VERSION"` | `{version}`, an integer that's new after every write. It must answer 412 if the schedule is at another version, and must refuse an hour that has begun. |
| gauge | `GET /releases?from=HOUR&until=HOUR` | `{readings: [{hour, released}]}`, leaving out hours with no reading. It has to keep its readings back to `accounts_from`, and isn't called until that hour is over. |

## What's proved, and where each proof stops
The rule numbers are those of [NOTES.md](NOTES.md). The proofs are about calls that return. Arithmetic and indexes are checked at run time.

**The limits (rules 1 and 2).** The command's copy of the schedule begins with just the pending orders that the scheduler sent, and the flow of the last begun hour. After each step of a filing, that copy is within the minimum flow, the maximum and the hourly change in every pending hour, to the end of the calendar. Only those steps are written, each on the version that was last read or written, and no step is taken until the one before is confirmed. A write's HTTP call carries that version, and the order's flow and correction. When they run out, the copy does what was proposed in every hour. A schedule is only refused as unsafe for a pending hour that breaks the limits.
- Only tested: that each call's address names the right hour, so that the scheduler's schedule matches the copy, and that a filing ends. A fake scheduler checks the rules at every write, under lost and late calls, kills, and two operators at once.

**Begun orders (rule 3).** An order is only written if its hour was more than 5 minutes off when the scheduler told the time, and has just been found to be at least 2 minutes off, counting the time since by both of this machine's clocks. The scheduler's HTTP client is set to give up within a minute, retries included.
- Only tested: that the count starts before the time is asked for, and that all this keeps a write from arriving late, with a slow or busy scheduler, a clock that's set back, or a sleep at the prompt. If the process is frozen between the check and the write, or the network holds a call for minutes, only the scheduler can refuse it.

**Shortfalls (rules 4, 13 and 14).** What's owed is the opening balance plus the water that the scheduler's begun orders planned since `accounts_from`, less the readings for those hours, taking an hour with no reading as ordered. The readings are just those that the gauge sent for hours that are over. The proposal's account has all of that, whatever the tolerance. What's *due* is the net correction in the pending orders if that's within the tolerance of what's owed, and otherwise all that's owed. A proposal's corrections come to exactly what's due, with two exceptions. They come to less only if the gate is as far open as it can get for the first 24 hours. They come to more only if it's as far closed as it can get in every hour, and even then no water is made up that isn't due, unless the gate is already open for a correction. With that same exception, more is only made up than is owed if that much is already filed, and is within the tolerance. No step leaves a larger net correction pending than the old schedule or the new one has.
- Only tested: that over a series of runs, with missed releases and interrupted filings, the water released and the report's "left owing" come to the plan's, and that noise within the tolerance changes no filed order. Also that a reply with no `correction`, or with two readings for an hour, is refused.

**Approval (rule 5).** `plan` and `deliveries` write nothing, and ask for no approval. `file` writes only after the proposal's whole report has gone to standard output, and the answer then read is "yes", in any case and with any spaces around it. The steps that it writes are that proposal's.
- Only tested: the report's wording, and that its table lists the orders that end up pending.

**Requests (rule 6).** A request is shifted by exactly its travel time. The check of its `until` refuses it just if that's over 366 days ahead, and nothing is planned for one that would still be leaving the gate then. In every hour, the requested water is ordered on top of the minimum flow, or just what's missing is in the proposal's list of unmet requests, even if it was cut to take back an overrun. No other hour is in that list. Every hour that's more than 5 minutes off is pending. A pending hour is planned all of it that the gate can reach, and no more than it takes to meet a request, to ramp to or from one, or to close the gate after a planned release. No pending hour is ordered less than is planned for it, unless an overrun is due to be taken back or a correction is under way.
- Only tested: the reading of files and times, that the report shows the unmet requests with the right reasons, and that no ramp is planned for water that was asked for too late.

**Cut requests (rules 7, 8 and 10).** Take a plan that gives any request less than the gate could still open to, or that takes back an overrun when the gate isn't yet held back. In each of its hours, the gate is as far closed as it can get, or passes at most one unit more than it takes to serve, or ramp to or from, an hour in which a request really gets water. That request is junior to none that's cut. If priorities differ and the gate is already held back, it may also pass one unit more while it closes.
- Only tested: that within a priority the earliest hours go short first, that no priority gets less than it would if its juniors weren't in the file, and that a filed plan stands until its inputs change, unless it left a shortfall owing that's beyond the tolerance.

**Sharing (rules 10 and 11).** An hour's shares come to exactly its water, or to all that's asked if that's less, and none is more than was asked. A priority is met in full if there's enough for it and its seniors, and gets nothing that they need. Otherwise each of its requests gets its proportion, rounded down, or one unit more.
- Only tested: that the odd units go in line order, that leaving juniors out changes no share, and the rows of "Who goes short".

**Deliveries (rule 11).** They're worked out from the orders that the scheduler sent, and the readings since `accounts_from`. No command asks the gauge for an empty period. A request's five figures are never negative, and add up to its flow times its hours. Taken together, the requests are credited with no more than was ordered for requests, and no more is called released than the gauge read above the minimum flow.
- Only tested: that each request's units are in the right columns, and the CSV's text.

**Moving the accounts on (rule 9).** The balance that's worked out for the report, even if the schedule is refused as unsafe, is what was owed when the hour in progress began, counted as above. Accounts that begin at that hour with that balance owe the same as the old ones at every later hour, whatever has become of the earlier orders and readings. A balance other than 0 is never planned for before its hour.
- Only tested: that the report prints that hour and figure, and that the orders then come out the same.
