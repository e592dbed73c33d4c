# Notes

## Rules that must always hold
1. A bus is only ever held at an approved stop.
2. The holds on one trip never add up to more than the limit. A trip is whatever the records give one trip id. A cancelled hold counts for the seconds that it served.
3. A hold is only offered when the waiting that it's predicted to save is more than the delay to the riders aboard. While a bus is overdue, that has to be so whether or not it's coming. So a bus whose latest record has no count is offered none.
4. A gap is measured to the bus that really came before, whichever bus set out first, and in whatever order the records came in. A reported time beats a guessed one, and no arrival counts twice.
5. A longer gap is projected to mean longer boarding, so a late bus is shown getting later.
6. The score is honest: it never shows the service as better than evenly spaced buses.
7. A hold is charged to the trip on which the bus serves it, so no run is held beyond the limit, even after a late or mistaken record. A run is one that the records show, and one that they join partway is also charged by the guess that README.md gives. The exceptions are a bus whose first record names the trip that brought it, one that leaves service before its id changes, and one whose id is in doubt. Also, no later record changes a cancelled hold's served seconds, so a late record can leave a bus charged for less than it stood.
8. A hold that's been given doesn't vanish because the bus has turned around, unless it's finished. The same three are exceptions: a hold that follows such a first record is logged under the old trip, and a bus that leaves service before its id changes, or whose id is in doubt, no longer shows its holds.
9. Cancelling never gives back time that the records then show as served, so no giving and cancelling, by any number of controllers, takes a trip or run over its limit.
10. A confirmed cancellation is never lost, and changes no other hold.
11. A hold is never marked while it's worthwhile by the rule for offers. If its bus has no count, that goes for any count that it could have.
12. No record is skipped just because it has no count.
13. The gaps and the score are the same whether or not the counts are there.
14. One bus's missing count changes nothing that's shown or offered for another.
15. A finished hold never comes back, and no key changes it. README.md says when a hold is finished, and where the log's times can't tell.
16. No name, however long, hides a gap or the length of a hold. In 80 columns or more, none pushes a chart, status, time or figure off the screen either, and a shortened bus name keeps its last four characters.
17. No bus is taken to have reached a stop while its records still have it at an earlier one. A record that's skipped doesn't count.

## Other rules
**Offers**
- A hold is offered for a stop that the bus is boarding at, or is due at within four minutes on its present trip. So at a stop that starts a trip, it's only offered once the bus is there, under its new trip.
- A hold starts when boarding ends. It's at least 30 seconds, unless the trip has less than that left.
- The saving is the waiting at all stops over the next 30 minutes. A second aboard counts the same as a second at a stop. The riders aboard are rounded up, and a tie isn't offered.
- The forecast lets everyone who is waiting board, and takes each stop to be as busy all day.
- The controller passes a hold on to the driver. The program only records it, and assumes that it's served unless it's cancelled. If a record is late, that can be at a stop which the bus has already passed, and the hold isn't carried over to its next trip.
- A bus has one offer and one open hold at a time, and a trip is held at most once at a stop. A hold that was cancelled with 0 served counts toward neither.
- Ids that a bus has between two stops that start a trip share one limit, unless it left service before its id changed. So do the two ways of a line whose far end isn't marked.
- The guess about a run that's joined partway takes in holds whose times can't be read, and those given after the first record, but none that the records show as finished on an earlier run. It ends with that run, or if the bus leaves service before its id changes.
- Each offer is weighed as if no other were given, and giving one works the others out again. So a hold is refused if the log's holds have changed since it was weighed, as when another controller has just given or cancelled one.
- Either bus of a bunch may be offered a hold, since the other can pass it.
- Nothing is offered until every stop has had a bus, or for a bus that's more than two minutes overdue at its next stop.
- While any bus is overdue, each hold is also weighed in a forecast that leaves out all of the overdue buses, keeps their past arrivals and counts its own riders aboard. The weighing that gains less, or the usual one on a tie, chooses the length, ranks the offers and gives the saving and the cost. The charts, the time at which a bus is due, and the stops and lengths that are tried come from the usual forecast.
- If only that second weighing leaves a bus with no offer, the screen says so, and names the first overdue bus in order of name.

**Cancelling**
- The key c cancels the selected bus's open hold, begun or not. In a replay, with no open hold, or with one that's already cancelled, it changes nothing and says why.
- The served seconds run from the forecast's end of boarding at that stop until now, rounded up, and are never more than the hold's length. They're 0 if the bus is still boarding, or the records don't yet show it there. They stay charged to the trip and the run, and the forecast, the offers and the practice buses treat the hold as lasting just that long.
- On a live route, c first reads the clock and any new records, so the served seconds can be more than the screen last showed. If the records can't be read, it goes by those that it has. It doesn't read the log first, and is refused if someone has given or cancelled a hold since the screen did.
- A live cancellation is saved before it's confirmed.
- The totals take a second line if they don't fit on one.
- If a log or a late record leaves a bus with two open holds, the screen shows, weighs and cancels the first in the log that still stands.

**Marks**
- While an open hold has 0 seconds served, it's weighed as an offer is, with the other holds in place. It's marked if it costs at least 60 rider-seconds more than it saves. While a bus is overdue, the weighing that gains less counts, or the usual one on a tie.
- A hold at a stop that its bus doesn't reach within a forecast saves and costs nothing in that forecast.
- A hold stands if its bus's count drops out. It's then weighed as if the bus had pulled in empty at its latest record, which is the least that it can cost. That loss decides the mark and its rank, and the screen gives the cost as "at least", with no number aboard.
- Nothing is marked until every stop has had a bus, and an overdue bus's own hold isn't marked.
- A mark is only advice, and goes when its reason does. The key n visits the marks by greatest loss and then by bus name, and then the offers.

**Names**
- In a line, the longest name is shortened first, and no name to under five columns. A trip's id is shortened as a bus's name is. A tab in a bus's name is shown as one space.
- In the table, the buses' names give way to the widest status before a stop's name in that status does. If their last four characters are wide ones, the next stop's column gives way too.

**Gaps and the score**
- Gaps run from one arrival to the next. Against the average projected gap, under 25% is bunched, under 60% is close, and over 150% is long.
- A bus that's late for its next stop is projected to get there now. If several are, they keep the order in which they were due.
- "Evenly spaced" means the same number of arrivals at each stop, spread evenly over the same time. The score leaves out the delay to riders aboard.
- More than an hour with no record ends the day. The next record starts a new score, and each bus's next record counts as its first.

**Records**
- Records come from a CSV file that another system adds to, in the format that README.md gives. With no file, a simulated service makes them, for practice.
- A record has no count if its `aboard` cell is empty or has only spaces, quoted or not. A tab isn't a space. Its bus shows "?" aboard while that's its latest record, even if it only turned the bus where it stood. A late record that replaces a guess changes neither a "?" nor a number.
- Two records that differ only in their counts are the same record. So sending one again doesn't fill in or correct its count.
- A record waits until the clock reaches its time. The clock is shown at the UTC offset of the last record that was read. If the real clock is put back, the screen's follows it, as far as the latest record whose time had come.
- A record is skipped, counted and reported if it's malformed, names an unknown stop, or is more than an hour behind the latest. So is one that's older than its bus's latest or doesn't move its trip on, unless it replaces a guess or picks its bus up again.
- A bus's first record names the trip that it's about to run. A record at an earlier stop under another id starts a new run, however soon it comes, since a bus may turn back short.
- A record that's a lap on, as README.md says, needs an id that the bus hasn't just left at that stop. The loop's usual running time is the sum of its `run_seconds`, and runs from the bus's last record that was used. The new run can end a doubt.
- A bus that's waiting for its next trip says so before any other reason for having no offer. Any later record that moves it ends the wait, even one further on under the old id, and holds are charged to that record's trip.
- A record under a trip that its bus has just left is skipped if it's at the stop where the bus stands, whatever its time, or if it's dated no later than the bus's latest record, unless it replaces a guess. That goes for every stop. A later record at another stop can put the bus back on that trip, as when a wrong id is corrected.
- A bus is picked up again when two of its records in a row have its present trip id, are later than its latest record, and name stops before the one where it was last seen. The second has to be later and further along than the first. The first stays skipped, and the second is used. Any other record of that bus that comes between them parts them, even a repeat.
- Its id is then in doubt until its records show it on a later run, under an id that it didn't have on this one. Leaving service doesn't end the doubt, and nor does turning at a far end where it was picked up. Meanwhile it counts in the gaps, the forecast and the score, but is offered no hold. Its holds stay in the log and the totals, but none is shown or projected as still to come, or passed on to its next id.
- At the first stop, a record under the trip that brought the bus is skipped, and the one with the new trip is its arrival.
- Stops that a bus didn't report are taken as served, unless it got past them in under half the usual running time, or had left service.
- A late record replaces the time that was filled in for its bus at its stop, if it would have been used had it and the other late ones come in time. Its own time has to be between those of the guess's two records, inclusive, and if the bus turned before it set out, the first of those is the turn. It counts as used. A guess further on that would now be earlier than it is put at its time. The other guesses stay, and so do the bus's place, trip and holds. Any further record of that arrival is skipped.
- A bus leaves service once it's been silent for its run, the hold limit and ten minutes more. So a longer break in the feed is scored as a gap.
- If a live file can't be read, the screen says so and carries on. A file of records that's replaced or cut short is read again from its start. So is one that's written over, unless the last 4 KB that were read are still in place.
- A hold is for the lap on which its bus last had the hold's id at the time that it was given. If no record had that id by then, it's for the lap of the bus's next record. But if that record is at a stop that starts a trip, the hold is finished as soon as the bus has had any other id from there on. A hold whose time can't be read is for the first lap with its id.
- A finished hold stays charged to the run that it was given for, and stays finished when the day ends.
- Holds don't expire. The hold log is the only memory of them, so removing it renews every trip's limit. A log that breaks the route's rules is refused, and no hold can be given or cancelled until it's mended. The limit and once at a stop go by a cancelled hold's served seconds.
- The log's last two columns, `cancelled` and `served`, are blank while a hold stands. A log is refused if a row has just one of them, or its `served` isn't a whole number from 0 to its `seconds`. Like `time`, `cancelled` may be any text, but spaces alone don't fill it. A log without those columns loads, and gains them when it's next written.
- Giving or cancelling a hold writes the whole log again. Its holds and their times stay, but blank lines, a byte-order mark, CR LF and needless quotes or spaces around a number don't.
