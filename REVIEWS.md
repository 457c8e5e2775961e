# Reviews

## 2027-01-08, at 677cb2e
One bug was found, and it's about time. No wrong order, wrong figure or panic was found.

### What was tried
All of it ran the built program against a stand-in for the two services.

- About 6,400 random histories of 12 or 22 hourly runs, with tolerances, priorities, opening balances,
  missed, late and changed readings, added and withdrawn requests, cut-off filings, and runs in the
  last minutes of an hour. They checked the limits after every write, "Owed at", "left owing",
  rules 8 and 9, rule 10 with the juniors left out of the file, and that tolerated noise changes no
  order. `deliveries` and "Who goes short" were compared with a separate model.
- Odd files: byte-order marks, CR and CR LF, quotes, repeated headings and keys, a file cut short, odd
  times and tolerances, links, pipes, and the program's own output.
- Odd services: redirects, errors, a lost reply, a reply that drips or never comes, and bad readings.
  Also three operators at once, a kill, and output to a full disk.
- Large inputs: ten years of readings (0.5 s), a request since 1970, an order in the year 9999 (4 s),
  and ramps of up to 400 hours.

### Bug: filing one request for a slow gate takes minutes, where seconds would do
**Input.** The schedule is empty, the gate is at 100, and it's 00:10 on 2027-03-01. The scheduler takes
0.1 s for each write. Run `file`, and type yes.

    {"limits": {"minimum_flow": 100, "maximum_flow": 1300, "max_hourly_change": 25},
     "travel_hours": {"mill": 2}, "accounts_from": "2027-03-01T00:00:00Z"}

    point,from,until,flow
    mill,2027-03-03T10:00:00Z,2027-03-04T10:00:00Z,1200

**The right answer.** The plan has 96 orders, so filing should take about 10 s. Rules 1 and 2 don't call
for more: the same orders were filed by hand in 96 writes and 10 s, within the limits after each.

**What it did.** "Filed in 2,399 writes", after 243 s with nothing printed. The orders were right. The
count grows as the square of the hours that the ramp takes: 623 writes for 24 hours, and 10,199 for 100.
A gate that opens in 5 hours takes 34, so only slow gates suffer.

### For the owner to decide
README.md or NOTES.md allows each of these, but each could hurt a user. Those that matter most are first.
The minimum is 10, the maximum 100 and the hourly change 20. Times are at the gate.

1. **Should a change to the limits stop all filing?** With the gate at 10, raise the minimum to 11. `file`
   exits with 1 and proposes nothing, so the river stays below its new minimum until someone mends the
   schedule by hand, though one order would do it.
2. **Should a reading that the gauge drops cost a request its water?** A shortfall of 20 is made up, and
   the gauge later drops that hour's reading. The plan then takes 20 from the next request as an overrun
   that never happened. The only warning is a "no reading" row.
3. **Should one user go short because another withdrew?** A request for 20 is running, with a correction
   of 20 that's really owed, so the flow is 50. It's withdrawn in that hour. The gate closes through 30,
   those 20 units count as a second correction, and tomorrow's request at another point loses 20.
4. **Should tidying the requests file cut someone else?** An overrun of 180 cuts a request for 60 at 04:00
   to nothing, ramps and all. At 05:10 that request is over, and is removed from the file. The plan then
   takes 20 from tomorrow's request, which it left whole while the old row was there. NOTES.md says that a
   cut ramp counts "only while its request is still listed". That's true only of its pending hours.
5. **Should the gate open for a request that's over?** With the same overrun and request, write the debt off
   at 03:10. The request gets 20 of its 60. The gate then opens further, to 50, and the other 40 pass at
   06:00 and 07:00, credited to nobody. The report still says "cut to take back an overrun".
6. **Should an unknown column be ignored?** Under a heading of `prio`, or of `priority` and a no-break
   space, a priority of 1 is read as 99 with no warning. So a senior request can be cut with the juniors.
7. **Is one reason for each hour enough?** A request for 120 is 30 above what the maximum allows. With an
   overrun of 1, all 31 are listed as "cut to take back an overrun". With none, the 30 are "above the
   maximum flow" until the hour begins, and "too late to order" afterward, though they were filed in time.
8. **Should an interrupted filing hold an overrun back twice?** Change the priorities so that a cut of 20
   moves to another request, and stop the filing after two writes. Both are cut by 20 until the next run.
9. **Should a correction stand once its reading is put right?** This is the open question in NOTES.md, and
   the program does as that says: 6 units pass for a shortfall of 2, and -4 is left owing.
