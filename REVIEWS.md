# Reviews

## 2027-01-09, of 354a23a
I ran the built program on a terminal, live, in replays and in practice. These gave no panic, and nothing wrong beyond what's below:
- Blank, quoted and odd counts, odd headers and times, and a marked hold with a count of 0, of 30 and with none.
- Bus and trip names with quotes, spaces, escapes and wide letters, saved in the log and loaded again.
- Enter and c twice, pasted keys, and two controllers at once, one of them through a symbolic link.
- Files that are cut short, replaced or removed while in use.
- 200 drawn routes and feeds, with numbers at their limits and drawn keys, and terminals from 0 by 0 to 500 by 200.

Unless a case says otherwise, it's live, and the route is a loop of W, X, Y and Z. Each stop has a run of 280 seconds, 60 riders an hour and 50% alighting. The limit is 120 seconds, the doors take 10 and each rider 2. Every record has 4 aboard.

The *usual case* has Y approved and the clock at 07:59:30. A is at W at 07:40, X at 07:45, Y at 07:50 and Z at 07:55. B, with no counts, is at W at 07:45, X at 07:50 and Y at 07:59:30. C is at W at 07:50 and X at 07:55. D is at W at 07:55. Their trips are A1 to D1, and C is offered 2:00 at Y.

### Bugs, worst first
**1. On a short loop, a bus that's next heard from a lap later, at the same stop, loses that arrival.**
- *Input:* The loop is just W and X, with X approved. A is at W at 07:40 and X at 07:45 as A1, at W at 07:50 as A2, and at W at 08:00 as A3. Only its record at X at 07:55 is missing. B is at W at 07:45 and X at 07:50 as B1, and at W at 07:55 and X at 08:00 as B2. The log has a hold of 30 seconds for A on A2 at X. The clock is at 08:00.
- *Right:* A has just reached W, B is 5:00 behind A, the average wait is 2:30, and A3 has no hold and 2:00 left. A took the usual time and never left service, so NOTES.md has X taken as served. Rule 4 measures to the bus that really came before, and rule 7 charges a hold to the trip that serves it.
- *Seen:* All 8 records count as used, with no warning. A is "overdue" as soon as it has reported, B is 10:00 behind itself, and the wait is 3:20. A2's hold is shown as still to come, and A3 has 1:30 left. Pressing c cancels that finished hold, and logs it as 0 served. If the missing record then comes in, it's skipped, and the gaps stay wrong until a restart.
- It's the same with six stops, a lap of 12 minutes and three evenly spaced buses, one of which misses five records. The wait reads 2:38 in place of 2:00.

**2. The last records of a file are lost without warning when a new file takes its place.**
- *Input:* In the usual case, add D's record at X at 07:59:30. At once, rename the file and start a new one with just the header, as a feed that rotates its file does.
- *Right:* 11 records, and D's next stop is Y, since the record was added to the file that was being followed. Or else a warning.
- *Seen:* 10 records, none skipped, and D's next stop is still X. It takes a record that's added after the last poll, so within a second of the change. A last line with no line ending is lost in the same way, though it was there from the start.

**3. One long bus name hides every bus's gap, chart and status.**
- *Input:* The usual case in 80 columns, with D named `123e4567-e89b-12d3-a456-426614174000`.
- *Right:* The rows give the gaps, and C's says "HOLD 2:00 at Y?". README.md says that 80 columns are enough, and puts no limit on names.
- *Seen:* Every row ends in "…" after Aboard. With the 13 letters of `MTA NYCT_7582`, C's row already ends in "HOLD 2:0…".

**4. A bus that takes over a trip is given a false reason for having no offer.**
- *Input:* The usual case, with a hold in the log of 30 seconds for bus Q on C1 at Y. Select C.
- *Right:* No offer, because that trip has already been held at Y.
- *Seen:* "Holding C now wouldn't save more waiting than it costs those aboard." But it would. With Q's hold at X instead, and X approved, C is offered 1:30 at Y, which saves 10.5 rider-minutes and costs 6.0.

### For the owner to decide
These follow the rules as written, or the rules don't say. I saw each, and it could hurt.
1. **A late or mistaken record can take a run over its limit,** as README.md says. In the usual case, C has its 2:00 at Y and gets there at 08:00:05, but that record is late. Pressing c at 08:02:10 charges it 0. Once the record comes, it's offered 2:00 at Z, if that's approved. And a bus that was wrongly put past the far end, and held there, is offered the whole limit again when it really turns.
2. **A hold log that's removed or emptied while in use renews every limit, with no warning.** C was offered 2:00 again while the screen still said "Tell C to hold at Y for 2:00." Two controllers who reach one log by hard links can also each give that hold, since saving parts the two names. A symbolic link is safe.
3. **A hold can't be cancelled while its bus is in doubt.** The screen says that it has no open hold, and that its trip has 0:00 left.
4. **A bus with no count is never offered a hold.** With a blank in its record at X, C loses its offer in the usual case. This is the open question in NOTES.md.
5. **The backlog of a bus that had left service is skipped if its newest record came first.** One of four even buses was silent for 20 minutes. With all of its records in the file, the wait read 3:20 with three skipped, and 2:30 after a restart.
6. **One wrong date ends a replay with no score, and no warning.** With 18 good records and one dated ten days later, it ends on "no gaps to score yet".
7. **A bus can't be held during its layover.** At an approved far end with a run of 400 seconds, two buses came 0:10 apart. A minute later, with both on their new trips, neither had an offer, and the first "isn't near an approved stop on this trip".
8. **A feed that rewrites its whole file buries real warnings.** Three rewrites of 10 good records read "Skipped 30". And a file that's emptied, and then added to with no new header, gives no more records. That is reported.
9. **A very large route makes the keys lag.** With 200 stops a minute apart, 60 buses and one more that's overdue, it keeps up if every third stop is approved. If all are, n and Enter take about 3 seconds, and 15 if the stops are 30 seconds apart. With 100 stops, all approved, and 30 buses, it keeps up.
