# Reviews

## 2027-01-09, of 354a23a
I ran the built program on a terminal, live, in replays and in practice. These gave no panic, and nothing wrong beyond what's below:
- Blank, quoted and odd counts, odd headers and times, and a marked hold with a count of 0, of 30 and with none.
- Bus and trip names with quotes, spaces, escapes and wide letters, saved in the log and loaded again.
- Enter and c twice, pasted keys, and two controllers at once, one of them through a symbolic link.
- Files that are cut short, replaced or removed while in use.
- 200 drawn routes and feeds, with numbers at their limits and drawn keys, and terminals from 0 by 0 to 500 by 200.

Unless a case says otherwise, it's live, and the route is a loop of W, X, Y and Z. Each stop has a run of 280 seconds, 60 riders an hour and 50% alighting. The limit is 120 seconds, the doors take 10 and each rider 2. Every record has 4 aboard.

The *usual case* has Y approved and the clock at 07:59:30. A is at W at 07:40, X at 07:45, Y at 07:50 and Z at 07:55. B, with no counts, is at W at 07:45, X at 07:50 and Y at 07:59:30. C is at W at 07:50 and X at 07:55. D is at W at 07:55. Their trips are A1 to D1, and C is offered 2:00 at Y.

### Bugs, worst first
**1. On a short loop, a bus that's next heard from a lap later, at the same stop, loses that arrival.**
- *Input:* The loop is just W and X, with X approved. A is at W at 07:40 and X at 07:45 as A1, at W at 07:50 as A2, and at W at 08:00 as A3. Only its record at X at 07:55 is missing. B is at W at 07:45 and X at 07:50 as B1, and at W at 07:55 and X at 08:00 as B2. The log has a hold of 30 seconds for A on A2 at X. The clock is at 08:00.
- *Right:* A has just reached W, B is 5:00 behind A, the average wait is 2:30, and A3 has no hold and 2:00 left. A took the usual time and never left service, so NOTES.md has X taken as served. Rule 4 measures to the bus that really came before, and rule 7 charges a hold to the trip that serves it.
- *Seen:* All 8 records count as used, with no warning. A is "overdue" as soon as it has reported, B is 10:00 behind itself, and the wait is 3:20. A2's hold is shown as still to come, and A3 has 1:30 left. Pressing c cancels that finished hold, and logs it as 0 served. If the missing record then comes in, it's skipped, and the gaps stay wrong until a restart.
- It's the same with six stops, a lap of 12 minutes and three evenly spaced buses, one of which misses five records. The wait reads 2:38 in place of 2:00.

**2. The last records of a file are lost without warning when a new file takes its place.**
- *Input:* In the usual case, add D's record at X at 07:59:30. At once, rename the file and start a new one with just the header, as a feed that rotates its file does.
- *Right:* 11 records, and D's next stop is Y, since the record was added to the file that was being followed. Or else a warning.
- *Seen:* 10 records, none skipped, and D's next stop is still X. It takes a record that's added after the last poll, so within a second of the change. A last line with no line ending is lost in the same way, though it was there from the start.

**3. One long bus name hides every bus's gap, chart and status.**
- *Input:* The usual case in 80 columns, with D named `123e4567-e89b-12d3-a456-426614174000`.
- *Right:* The rows give the gaps, and C's says "HOLD 2:00 at Y?". README.md says that 80 columns are enough, and puts no limit on names.
- *Seen:* Every row ends in "…" after Aboard. With the 13 letters of `MTA NYCT_7582`, C's row already ends in "HOLD 2:0…".

**4. A bus that takes over a trip is given a false reason for having no offer.**
- *Input:* The usual case, with a hold in the log of 30 seconds for bus Q on C1 at Y. Select C.
- *Right:* No offer, because that trip has already been held at Y.
- *Seen:* "Holding C now wouldn't save more waiting than it costs those aboard." But it would. With Q's hold at X instead, and X approved, C is offered 1:30 at Y, which saves 10.5 rider-minutes and costs 6.0.

### For the owner to decide
These follow the rules as written, or the rules don't say. I saw each, and it could hurt.
1. **A late or mistaken record can take a run over its limit,** as README.md says. In the usual case, C has its 2:00 at Y and gets there at 08:00:05, but that record is late. Pressing c at 08:02:10 charges it 0. Once the record comes, it's offered 2:00 at Z, if that's approved. And a bus that was wrongly put past the far end, and held there, is offered the whole limit again when it really turns.
2. **A hold log that's removed or emptied while in use renews every limit, with no warning.** C was offered 2:00 again while the screen still said "Tell C to hold at Y for 2:00." Two controllers who reach one log by hard links can also each give that hold, since saving parts the two names. A symbolic link is safe.
3. **A hold can't be cancelled while its bus is in doubt.** The screen says that it has no open hold, and that its trip has 0:00 left.
4. **A bus with no count is never offered a hold.** With a blank in its record at X, C loses its offer in the usual case. This is the open question in NOTES.md.
5. **The backlog of a bus that had left service is skipped if its newest record came first.** One of four even buses was silent for 20 minutes. With all of its records in the file, the wait read 3:20 with three skipped, and 2:30 after a restart.
6. **One wrong date ends a replay with no score, and no warning.** With 18 good records and one dated ten days later, it ends on "no gaps to score yet".
7. **A bus can't be held during its layover.** At an approved far end with a run of 400 seconds, two buses came 0:10 apart. A minute later, with both on their new trips, neither had an offer, and the first "isn't near an approved stop on this trip".
8. **A feed that rewrites its whole file buries real warnings.** Three rewrites of 10 good records read "Skipped 30". And a file that's emptied, and then added to with no new header, gives no more records. That is reported.
9. **A very large route makes the keys lag.** With 200 stops a minute apart, 60 buses and one more that's overdue, it keeps up if every third stop is approved. If all are, n and Enter take about 3 seconds, and 15 if the stops are 30 seconds apart. With 100 stops, all approved, and 30 buses, it keeps up.

## 2027-01-09, of fcd990c
A second look at the same code, so the four bugs above are still open. I ran the built program on a terminal, and looked mostly at wrong trip ids, stands at the far end, restarts on a rotated file, breaks in service, and the gaps that README.md and NOTES.md name. These gave no panic, and nothing wrong:
- A pipe, a folder, a dangling link, the route or the records given as the hold log, an empty replay, a route with a byte-order mark, and the largest and smallest seeds.
- Closing the terminal, a forecast whose only gap is 0, and a selected bus that leaves service.
- Practice at ×120 on 60, 100 and 200 stops. The keys kept up, though only the first route ran for long enough to have offers.

The route and the *usual case* are as above. The *even case* has Y approved. A, B, C and D are first at W at 07:20, 07:25, 07:30 and 07:35, and each reaches its next stop every five minutes. C's trip is C1, and C2 from its next call at W, and so on for each bus.

### Bugs, worst first
**1. One record under the last trip's id brings back that trip's finished hold, for the rest of the lap.**
- *Input:* The even case. The log has a hold of 2:00 for C on C1 at Y, which it passed at 07:40. C is at W at 07:50 as C2. Its record at X at 07:55 wrongly says C1, and those from Y at 08:00 on say C2 again.
- *Right:* C has no hold on this lap, and C2 has 2:00 left, at the latest once the id is corrected. Rule 7 charges a hold to the trip that serves it, "even after a late or mistaken record", and none of its exceptions fits.
- *Seen:* No warning, and C isn't in doubt. At 07:59:30 its row says "CANCEL at Y?", and c logs the finished hold as 0 served. If that's left alone, at 08:00:30 it says "held, leaves in 1:50", and c logs 11 served and says "Tell C to leave Y now." At Z, C2 still has 0:00 left. In the usual case, with the same wrong id, C shows "will hold at Y" in place of its offer, though nobody has told the driver.
- It also happens with true ids, if the program starts on a file whose first records of C are W at 07:50 as C1 and W at 07:50:20 as C2. With the whole file, it doesn't. And a hold that's given while one record has the *next* trip's id comes back on the next lap.

**2. After the records are rotated, a restart or a second controller can hold a run for twice the limit.**
- *Input:* The usual case, with X approved too. C's record at W says C9, and the one at X corrects that to C1. The log has 2:00 for C on C9 at X. The screen rightly says "C can't be held again on this trip." Replace the file with one that has just the records from 07:55 on. Start a second controller, and press n and Enter.
- *Right:* No hold. Rule 7 has a run's ids share one limit. C never left service and isn't in doubt, and its first record names the trip that it's running.
- *Seen:* C is offered 2:00 at Y, and it's given and saved with no warning. The first controller then has 4:00 of holds on that run. A restart makes the same offer.

**3. A missed stop can be filled in at a time before the bus had left the stop before it.**
- *Input:* Every run is 100 seconds, Y starts a trip, and no stop is approved. A is at W at 07:46, X at 07:48 and Y at 07:50 as A1. It's still at Y at 07:56:30, as A2, and is next at W at 08:00 as A3. B is at W at 07:50, and C at 07:54, and each reaches its next stop every two minutes. The clock is at 08:00.
- *Right:* At Z, C is behind A, by no more than 3:30. B was there at 07:56, while A's own record still has it at Y, and rule 4 measures to the bus that really came before.
- *Seen:* C is 4:00 behind B, and shown as "long gap". If A's record at Z at 07:58:15 is added, C is 1:45 behind A.

**4. Two buses that reach a stop in the same second are put in the file's order, and not in their records' order of time.**
- *Input:* The usual case at 07:59:31, but B's record at Y is dated 07:59:30.9. The next line has C at Y at 07:59:30.1.
- *Right:* C has overtaken B, so it's 9:30 behind A with 12 aboard, and B is 0:00 behind C. Rule 4 holds "in whatever order the records came in".
- *Seen:* B is 9:30 behind A with 12 aboard, and C is 0:00 behind B. With the two lines swapped, it's right.

### For the owner to decide
These follow the rules as written, or the rules don't say. I saw each, and it could hurt.
1. **A file that starts while buses are running can give an offer that doesn't pay.** The first bus at each stop is taken to board only those who came since the file's first record. In the usual case with 24 aboard C at X, there's no offer. With just the records from 07:55 on, C is offered 2:00, and nothing says that its load is a guess.
2. **The score misses the worst breakdowns.** Stop the even case at 08:00. At 08:50 both lines still read 2:30, with 0:00 lost. If the buses come back at 09:01, the day starts again, and that gap is never scored. But 20 minutes of lost records, with the buses running evenly, take the day's wait from 2:30 to 4:12.
3. **A timetable that changes its headway is scored as uneven.** Three hours at exactly 5 minutes and three at exactly 15 read 1:14 "lost to uneven gaps" for the day.
4. **Yesterday's holds come back if trip ids repeat and the log isn't changed.** With a hold dated yesterday on C1 at Y, the usual case shows "will hold at Y" in place of the offer, with no warning.
5. **A stop can't lose its approval without a new log.** One old hold there keeps the program from starting, and a new log renews the limits of the trips that are running.
6. **A layover depends on which of its two records comes first.** A reached the far end at 07:50 and turned at 07:55, and B came at 07:54. If A's first record is late, it's skipped, and A is "bunched" 1:00 behind B, when B was 4:00 behind A. At the first stop, the record under the old trip is always skipped, so a bus that lays over there for more than two minutes is "overdue".
7. **A mistyped bus name makes a second bus.** With one record of C as CC in the even case, CC is overdue, A "bunches in 1 min" behind it, and the call counts twice in the score. There's no warning.
8. **A bus that's silent for too long, and comes back under a corrected id, has its whole limit again.** C had 2:00 at X as C9. It reached Y 20 minutes later as C1, with 2:00 left.
9. **A very long stop name hides the length of a hold.** With 72 letters, in 80 columns, both the details and "Tell C to hold at …" are cut off before it. Once the hold is given, it's on no line but the totals.
