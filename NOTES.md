# Notes

## Rules that must always hold
1. A bus is only ever held at an approved stop.
2. The holds on one trip never add up to more than the limit, however many controllers give and cancel them. A trip is whatever the records give one id. A cancelled hold counts for the seconds that the records then show as served.
3. A hold is charged to the run on which its bus serves it, so no run that the records show is held beyond the limit, even after a late or mistaken record. Nor does a hold vanish because its bus has turned, unless it's finished. The exceptions are a bus whose first record names the trip that brought it, one that leaves service before its id changes, and one whose id is in doubt. A run that the records join partway is charged by a guess, and a late record can leave a cancelled hold charged for less than its bus stood.
4. A hold is only offered when the waiting that it's predicted to save is more than the delay to the riders aboard. While a bus is overdue, that has to be so whether or not it's coming. So a bus whose latest record has no count is offered none.
5. A hold is never marked while it's worthwhile by the rule for offers. If its bus has no count, that goes for any count that it could have.
6. A confirmed cancellation is never lost, and changes no other hold.
7. A finished hold never comes back, and no key changes it. README.md's limits say where the records and the log's times can't tell.
8. A gap is measured to the bus that really came before, whichever bus set out first, and in whatever order the records came in. A reported time beats a guessed one, and no arrival counts twice.
9. No bus is taken to have reached a stop while its records still have it at an earlier one. A record that's skipped doesn't count.
10. A longer gap is projected to mean longer boarding, so a late bus is shown getting later.
11. The score never shows the service as better than evenly spaced buses.
12. A missing count never gets a record skipped, and changes no gap, no score, and nothing that's shown or offered for another bus.
13. No name, however long, hides a gap or the length of a hold. In 80 columns or more, none pushes a chart, status, time or figure off the screen either, and a shortened bus name keeps its last four characters.

## Other rules
**Offers**
- A hold is tried at each approved stop that the bus is boarding at, or is due at within four minutes on its present trip. It starts when boarding ends. It lasts for all that the trip has left, or for 30 seconds and any number of steps. A step is 15 seconds for every three minutes left, or part of them.
- The saving is the waiting at all stops over the next 30 minutes. A second aboard counts the same as a second at a stop. The riders aboard are rounded up, and a tie isn't offered.
- The forecast lets everyone who is waiting board, and takes each stop to be as busy all day. A bus that's late for its next stop is projected to get there now, and if several are, they keep the order in which they were due.
- A bus has one offer and one open hold at a time, and a trip is held at most once at a stop. A hold is *open* while its bus is serving it, or has yet to. One that was cancelled with 0 served counts toward neither rule.
- Each offer is weighed as if no other were given, so either bus of a bunch may have one. A hold or a cancellation is refused if the log's holds have changed since the screen read them.
- While any bus is overdue, each hold is also weighed in a forecast that leaves out all of the overdue buses, keeps their past arrivals and counts its own riders aboard. The weighing that gains less, or the usual one on a tie, chooses the length, ranks the advice and gives the figures. The charts, the time at which a bus is due, and the stops and lengths that are tried come from the usual forecast.
- A bus has no offer for the first of these reasons that applies, which the screen gives. It's waiting for its next trip, is in doubt, has an open hold, or is overdue. A stop has yet to have a bus. It has no time left, has no count, or isn't near an approved stop. Its hold would pay only if the overdue buses came, and then the first of those by name is given. Or its hold wouldn't pay.

**Cancelling and marks**
- The served seconds run from the forecast's end of boarding at that stop until now, rounded up, and are never more than the hold's length. They're 0 if the bus is still boarding, or the records don't yet show it there. No later record changes them. The forecast, the offers, the totals and the practice buses treat the hold as lasting just that long.
- On a live route, c first reads the clock and any new records, or goes by those that it has if they can't be read. In a replay, with no open hold, or with one that's already cancelled, it changes nothing and says why.
- If a log or a late record leaves a bus with two open holds, the screen shows, weighs and cancels the first in the log that still stands.
- An open hold with 0 served is weighed for a mark as an offer is, with the other holds in place. It saves and costs nothing in a forecast in which its bus doesn't reach its stop. A mark goes when its reason does.
- Nothing is marked until every stop has had a bus, and an overdue bus's own hold isn't marked. Marks with the same loss are visited in order of bus name.
- A hold stands if its bus's count drops out. It's then weighed as if the bus had pulled in empty at its latest record, and the screen gives the cost as "at least", with no number aboard.

**Runs and finished holds**
- The ids that a bus has on one run share its holds and its limit, unless the bus left service just before its id changed, or is in doubt. So do the two ways of a line whose far end isn't marked.
- If a bus's first record is partway along a run, that run is also charged for the bus's holds at its stops under any other id. That takes in holds whose times can't be read, but none from over an hour before that record, and none that the records show as finished on an earlier run. They aren't shown or projected, and what's left is never under 0:00. The charge ends with the run, or if the bus leaves service before its id changes.
- A hold is *finished* once the records show its bus past its stop, even if a late record means that it was given after that. It's never again shown, projected, marked or cancelled, even on another day. It stays charged to its own run and its own id, which can't be held at that stop again, but no later run is charged for it. A hold that's given afterward under that id works as usual. A restart works this out again from the records and the log's times.
- A hold is for the lap on which its bus last had the hold's id at the time that it was given. If no record had that id by then, it's for the lap of the bus's next record. But if that record is at a stop that starts a trip, the hold is finished as soon as the bus has had any other id from there on.

**Records**
- A record waits until the clock reaches its time. The clock is shown at the UTC offset of the last record that was read. If the real clock is put back, the screen's follows it, as far as the latest record whose time had come.
- A record is skipped if it's malformed, names an unknown stop, or is more than an hour behind the latest. So is one that's older than its bus's latest or doesn't move its trip on, unless it replaces a guess or picks its bus up.
- A record has no count if its `aboard` cell is empty or has only spaces, quoted or not. A tab isn't a space. A bus has the count of the last record that moved or turned it. Two records that differ only in their counts are the same record, so sending one again doesn't correct its count.
- A bus's first record names the trip that it's about to run. A record at an earlier stop under another id starts a new run, however soon it comes, since a bus may turn back short.
- A bus that reaches a far end under the id of its previous record is waiting for its next trip. Any later record that moves or turns it ends the wait, even one further on under the old id, and holds are charged to that record's trip.
- A new id at the stop where a bus was last seen is a *turn*, and not another arrival, unless the bus had left service. But if the bus isn't waiting for its next trip, and the sum of the loop's `run_seconds` has passed since its last record that was used, it's an arrival a lap later, on a new run.
- A record under a trip that its bus has just left is skipped if it's at the stop where the bus stands, or if it's dated no later than the bus's latest record, unless it replaces a guess. A later record at another stop can put the bus back on that trip, as when a wrong id is corrected.
- A bus is *picked up* when two of its records in a row have its present id, are later than its latest record, and name stops before the one where it was last seen. The second has to be later and further along than the first. The first stays skipped, and any other record of that bus between them parts them, even a repeat. The bus is taken to have gone on around the loop, and the mistaken record's arrival stays.
- Its id is then in doubt until it's on a later run, under an id that it didn't have on this one. Leaving service doesn't end the doubt, and nor does turning at a far end where it was picked up. Meanwhile it counts in the gaps, the forecast and the score. Its holds stay in the log and the totals, but none is shown or projected as still to come, or passed on to its next id.
- A bus leaves service once it's been silent for its run, the hold limit and ten minutes more. More than an hour with no record ends the day. The next record starts a new score, and each bus's next record counts as its first.
- If a live file can't be read, the screen says so and carries on. A file of records that's replaced or cut short is read again from its start. So is one that's written over, unless the last 4 KB that were read are still in place.

**Missed stops and late records**
- Stops that a bus didn't report are taken as served, at times guessed from the records on either side, unless it got past them in under half the usual running time, or had left service.
- A late record replaces its bus's guess at its stop, if it would have been used had it and the other late ones come in time. It has to be dated between the guess's two records, inclusive, and if the bus turned before it set out, the first of those is the turn. It counts as used, and changes neither the bus's place, trip, count nor holds. Any further record of that arrival is skipped.
- A guess that would be earlier than the bus's record before it is put at that record's time, whether that's a turn or a late record that's used.

**The hold log**
- Holds don't expire. A log that breaks the route's rules is refused, and no hold can be given or cancelled until it's mended.
- A log is also refused if a row has just one of `cancelled` and `served`, or its `served` isn't a whole number from 0 to its `seconds`. Like `time`, `cancelled` may be any text, but spaces alone don't fill it. A log without those two columns loads, and gains them when it's next written.
- Giving or cancelling a hold writes the whole log again. Its holds, their whole names and their times stay as written, but blank lines, a byte-order mark, CR LF and needless quotes or spaces around a number don't.

**The screen**
- Gaps run from one arrival to the next. Against the average projected gap, under 25% is bunched, under 60% is close, and over 150% is long.
- The average wait is the sum of the squared gaps over twice the sum of the gaps, with each stop weighted by its riders, and rounded down. The evenly spaced wait shares each stop's time equally among its gaps. Both leave out the delay to riders aboard.
- In a line, the longest name is shortened first, and no name to under five columns. A stop keeps its start, and a bus or a trip keeps its end. A tab in a bus's name is shown as one space.
- In the table, the buses' names give way to the widest status before a stop's name in that status does. If their last four characters are wide ones, the next stop's column gives way too.
- The totals take a second line if they don't fit on one.
