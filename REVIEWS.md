# Reviews

## 2027-01-08, at 677cb2e
One bug was found, and it's about time. No wrong order, wrong figure or panic was found.

### What was tried
All of it ran the built program against a stand-in for the two services.

- About 6,400 random histories of 12 or 22 hourly runs, with tolerances, priorities, opening balances,
  missed, late and changed readings, added and withdrawn requests, cut-off filings, and runs in the
  last minutes of an hour. They checked the limits after every write, "Owed at", "left owing",
  rules 8 and 9, rule 10 with the juniors left out of the file, and that tolerated noise changes no
  order. `deliveries` and "Who goes short" were compared with a separate model.
- Odd files: byte-order marks, CR and CR LF, quotes, repeated headings and keys, a file cut short, odd
  times and tolerances, links, pipes, and the program's own output.
- Odd services: redirects, errors, a lost reply, a reply that drips or never comes, and bad readings.
  Also three operators at once, a kill, and output to a full disk.
- Large inputs: ten years of readings (0.5 s), a request since 1970, an order in the year 9999 (4 s),
  and ramps of up to 400 hours.

### Bug: filing one request for a slow gate takes minutes, where seconds would do
**Input.** The schedule is empty, the gate is at 100, and it's 00:10 on 2027-03-01. The scheduler takes
0.1 s for each write. Run `file`, and type yes.

    {"limits": {"minimum_flow": 100, "maximum_flow": 1300, "max_hourly_change": 25},
     "travel_hours": {"mill": 2}, "accounts_from": "2027-03-01T00:00:00Z"}

    point,from,until,flow
    mill,2027-03-03T10:00:00Z,2027-03-04T10:00:00Z,1200

**The right answer.** The plan has 96 orders, so filing should take about 10 s. Rules 1 and 2 don't call
for more: the same orders were filed by hand in 96 writes and 10 s, within the limits after each.

**What it did.** "Filed in 2,399 writes", after 243 s with nothing printed. The orders were right. The
count grows as the square of the hours that the ramp takes: 623 writes for 24 hours, and 10,199 for 100.
A gate that opens in 5 hours takes 34, so only slow gates suffer.

### For the owner to decide
README.md or NOTES.md allows each of these, but each could hurt a user. Those that matter most are first.
The minimum is 10, the maximum 100 and the hourly change 20. Times are at the gate.

1. **Should a change to the limits stop all filing?** With the gate at 10, raise the minimum to 11. `file`
   exits with 1 and proposes nothing, so the river stays below its new minimum until someone mends the
   schedule by hand, though one order would do it.
2. **Should a reading that the gauge drops cost a request its water?** A shortfall of 20 is made up, and
   the gauge later drops that hour's reading. The plan then takes 20 from the next request as an overrun
   that never happened. The only warning is a "no reading" row.
3. **Should one user go short because another withdrew?** A request for 20 is running, with a correction
   of 20 that's really owed, so the flow is 50. It's withdrawn in that hour. The gate closes through 30,
   those 20 units count as a second correction, and tomorrow's request at another point loses 20.
4. **Should tidying the requests file cut someone else?** An overrun of 180 cuts a request for 60 at 04:00
   to nothing, ramps and all. At 05:10 that request is over, and is removed from the file. The plan then
   takes 20 from tomorrow's request, which it left whole while the old row was there. NOTES.md says that a
   cut ramp counts "only while its request is still listed". That's true only of its pending hours.
5. **Should the gate open for a request that's over?** With the same overrun and request, write the debt off
   at 03:10. The request gets 20 of its 60. The gate then opens further, to 50, and the other 40 pass at
   06:00 and 07:00, credited to nobody. The report still says "cut to take back an overrun".
6. **Should an unknown column be ignored?** Under a heading of `prio`, or of `priority` and a no-break
   space, a priority of 1 is read as 99 with no warning. So a senior request can be cut with the juniors.
7. **Is one reason for each hour enough?** A request for 120 is 30 above what the maximum allows. With an
   overrun of 1, all 31 are listed as "cut to take back an overrun". With none, the 30 are "above the
   maximum flow" until the hour begins, and "too late to order" afterward, though they were filed in time.
8. **Should an interrupted filing hold an overrun back twice?** Change the priorities so that a cut of 20
   moves to another request, and stop the filing after two writes. Both are cut by 20 until the next run.
9. **Should a correction stand once its reading is put right?** This is the open question in NOTES.md, and
   the program does as that says: 6 units pass for a shortfall of 2, and -4 is left owing.

## 2027-01-08, a second review, at 518b0d8
The code is the same as above. One more bug was found. It's about time too, and takes a very large file.
No wrong order, wrong figure or panic was found.

### What was tried
All of it ran the built program against a stand-in for the two services.

- About 6,100 random histories of 50 to 150 hours, with slow gates, debts that take days to settle, runs a
  day apart, and limits that change along the way. They checked "left owing" and rule 8. Some checked
  rules 9 and 12, that the table lists the orders that get filed, and that with no tolerance, a filing
  that's cut off and run again gives the same plan. Shuffling or splitting rows, renumbering priorities
  and adding a request for 0 changed no plan.
- The others checked rule 10, that a shortfall is made up as early as it can be, and that juniors and
  then the earliest hours go short first. The only exceptions were the odd units that NOTES.md allows.
- The network: addresses with a path or a query, https with a good, an untrusted and a misnamed
  certificate, 429 and 503 during a filing, gzip, versions above 2^53, odd clocks, and a connection that
  closes during the prompt. The gauge wasn't sent the token, even at the scheduler's address.
- The prompt on a real terminal, with Ctrl-C and Ctrl-D. Odd names of points, odd numbers in cells, and a
  request across a change to summer time.
- Files of up to 875,000 short requests, in three orders.
- A week of hourly runs at a flow of 70, with readings up to 2% off. With no tolerance, 99 asked for
  approval, and with a tolerance of 5, just 4.

### Bug: one shortage makes a long requests file take minutes, unless its oldest rows are first
**Input.** The schedule is empty, the gate is at 10, and it's 00:10 on 2027-03-01, with `accounts_from` at
00:00. The minimum is 10, and the maximum and the hourly change are 1,000. There are 100 points, `p0` to
`p99`, each 2 hours away. Each has a row for 5 units in every hour from 2027-03-01T06:00:00Z until
2028-02-29T00:00:00Z. That's 875,400 rows, listed newest first. Add this as the last row, which is 1 unit
too much for the gate, and run `plan`.

    p0,2028-02-28T00:00:00Z,2028-02-28T01:00:00Z,491

**The right answer.** A report of 17 lines, in about a second. It takes 0.7 s with the same rows listed
oldest first, and 0.6 s without the last row. `deliveries` takes 0.8 s on the same file.

**What it did.** It printed the right report after 166 s. With the rows grouped by point, each point's
oldest first, it took 77 s. The time grows as the square of the rows: newest first, about 1 s for 88,000
and 10 s for 263,000. So files of a few thousand rows don't suffer.

### For the owner to decide
These are numbered on from the list above, and are of the same kind, with the same limits.

10. **Should one wild reading be believed?** The gate is at 10, and the gauge reads 9999 for one hour, which
    is 100 times the maximum. The plan cuts every request to nothing, even at priority 1, and leaves -9249
    to take from later ones. It's listed as "over" like any overrun, and only the operator stands in the way.
11. **Should a correction that never shows on the gauge be ordered again and again?** The gauge sticks at 0
    for a day with no requests, and each hourly plan is approved. The gate opens to 78, and 927 extra units
    are ordered, for a debt that only reaches 240. If it's the gate that sticks, at 10 during a request for
    60, it's ordered to 100 within hours. So the river could rise by 90 in an hour when it comes free.
12. **Should one bad reading stop a cancellation?** The gauge sends -1 for one past hour, and a filed request
    is withdrawn. `file` exits with 3, so the gate still opens for it. A reading of 4.5 or `null` stops the
    run too. The message gives the reading's place in the reply, and not its hour.
13. **Should a correction count when its water was taken out by hand?** A shortfall of 10 is filed as a flow
    of 20. Someone sets that flow back to 10 at the scheduler, and leaves its `correction` of 10. The report
    then says that 0 is owed, though nothing was made up. README.md doesn't say to clear that field.
14. **Should a new travel time release a request twice?** A request for 20 leaves from 04:00 until 07:00. At
    06:10 its point's travel time is changed from 5 to 2. All 60 units are ordered again from 07:00. Nothing
    is listed as over, and `deliveries` shows 60 of the 120 that passed.
15. **Should an `accounts_from` that's far ahead pass in silence?** Mistype its year as 2028, with a balance
    of 0. After a release that's 20 short, the whole report is "The pending orders need no changes."
16. **Should a "yes" that's typed ahead count?** At a terminal, one typed before the report appeared approved
    it unseen, and canceled an 18-hour release that had been ordered by hand.
17. **Should a repeated row be pointed out?** The same request for 20, pasted twice, is ordered as 40 with no
    warning.
