# Reservoir release orders
`reservoir` turns requests for water downstream into hourly orders for a reservoir's gate. It shifts each request back by its travel time, adds the minimum flow, and opens the gate early enough to stay within the largest hourly change. Each run also compares the gauge's readings with past orders, and proposes corrections: more water after a missed release, and less after one that ran long.

    reservoir plan RIVER REQUESTS   # report and propose, but change nothing
    reservoir file RIVER REQUESTS   # the same, and then file the orders if you type yes

It keeps no files of its own. If a filing is interrupted, the schedule is still within the limits, and running it again finishes the job.

## Try it
This uses a stand-in for the two services, whose gauge reports a shortfall of 6 units.

    stet build
    python3 demo/dam.py 8750 & sleep 1
    export SCHEDULER_URL=http://127.0.0.1:8750 GAUGE_URL=http://127.0.0.1:8750 SCHEDULER_TOKEN=demo
    tmp/main file demo/river.json demo/requests.csv

## Inputs
Flows are whole units of water per hour. Times are RFC 3339, on a whole hour of UTC.

- **RIVER** ([example](demo/river.json)) has the limits, each point's travel time in whole hours, and `accounts_from`, the first hour whose release is checked. To write off all that's owed, set that to the next hour.
- **REQUESTS** ([example](demo/requests.csv)) has a row for each request: `flow` is wanted at `point` from `from` up to `until`. List all that still stand, since one that's left out has its pending orders canceled.

| Exit code | Meaning |
|-|-|
| 0 | The plan was shown or filed, even if it reports shortfalls or requests that can't be met. |
| 1 | Nothing was filed: no approval, an approval that came too late, or a schedule that already breaks the limits. |
| 2 | An argument, a setting or a file is wrong. |
| 3 | A service couldn't be read, or output was lost. |
| 4 | The filing stopped partway. Run it again. |

## The services
The gate holds each order's flow until the next order. `correction` is the part of the order's first hour that makes up for earlier releases, and the scheduler only has to store it. Calls to the scheduler carry `SCHEDULER_TOKEN` as a bearer token, so it needs https unless it's on the same machine.

| Service | Call | JSON reply |
|-|-|-|
| scheduler | `GET /clock` | `{now}` |
| scheduler | `GET /orders?from=HOUR` | `{version, opening_flow, orders: [{hour, flow, correction}]}`: every order from that hour on, and the flow just before it. |
| scheduler | `PUT /orders/HOUR` with `{flow, correction}` and `If-Match: "VERSION"` | `{version}`, an integer that's new after every write. It must answer 412 if the schedule is at another version, and should refuse an hour that has begun. |
| gauge | `GET /releases?from=HOUR&until=HOUR` | `{readings: [{hour, released}]}`, leaving out hours with no reading. |

## What's proved
- A request is shifted by exactly its travel time, and an hour's demand is the minimum flow plus its requests. The planner plans all of the demand that the gate can reach, and ends at the minimum flow.
- Each step of a filing changes at most one order, and leaves the command's copy of the schedule within the minimum flow, the maximum and the hourly change. Only those steps are sent. When they run out, that copy is the proposed one.
- What's owed is the water that was planned, less what was released, taking an hour with no reading as ordered. The planner's corrections come to exactly that, unless the gate is as far open, or as far closed, as it can get in every hour. Once `accounts_from` has come, a proposal makes up no more than is owed, unless the gate is already open for a correction. No step leaves a larger net correction pending than the old schedule or the new one has.
- `plan` writes nothing. `file` writes only after the prompt has reported an approval, and only an order whose hour has passed the check against the clock.

## What's only tested
- That the scheduler's schedule matches the command's copy, and that a filing ends. A fake scheduler checks the rules at every write, under lost and late calls, kills, and two operators at once.
- That the check against the clock keeps begun orders from being edited, and that only "yes" approves. If the process is frozen between that check and its write, only the scheduler can refuse the write.
- That over a series of runs, with missed releases and interrupted filings, the water released comes to the plan's.
- That smoothing wastes no water, how far the gate can open by each hour, the reading of files and replies, matching readings to hours, and the report.

Arithmetic and indexes are checked at run time.
