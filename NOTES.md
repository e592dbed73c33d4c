# Notes

## Open questions about the spec
- **Where do the arrival records come from?** The spec gives no format. They are read from a CSV file that another system adds to. With no file, a simulated service makes them, for practice.
- **Is "the limit for one trip" for each hold, or for all of a trip's holds together?** It's taken as the total, which is the safer reading. A trip is whatever the records give one trip id.
- **Does a second aboard count the same as a second at a stop?** It does here. Many planners count waiting double, which would offer more holds.
- **How does a hold reach the driver?** The controller passes it on. The program only records it.

## Rules that must always hold
1. A bus is only ever held at an approved stop.
2. The holds on one trip never add up to more than the limit.
3. A hold is only offered when the waiting that it's predicted to save is more than the delay to the riders aboard.
4. A gap is measured to the bus that really came before, whichever bus set out first, and in whatever order the records came in.
5. A longer gap is projected to mean longer boarding, so a late bus is shown getting later.
6. The score is honest: it never shows the service as better than evenly spaced buses.
