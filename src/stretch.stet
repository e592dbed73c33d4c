// Guesses when a bus passed the stops that it didn't report, and puts a record that comes in late
// in place of its guess.
part stretch_spec

import ./arrivals { Arrival }
import ./place { Place }
import ./route { Route }
import ./visits { Time, Visit, Visits }

// The way between two records of one bus, on which stops were filled in.
pub data Stretch {
  // What was known of the bus at the first record, and the time of the second.
  start: Place,
  end: Time,
  // The time that was last filled in for each stop.
  guesses: Map<Size, Time> = Map(),
  // The late records that it has had, whether or not they were used, and any stray before its end.
  // They're kept without their counts.
  heard: List<Arrival> = [],
}

// Returns whether a record is for one of its stops, and belongs between its two records.
pub fn Stretch.covers(self, arrival: Arrival) -> Bool {
  arrival.time <= @end
    and @guesses.has(arrival.stop)
    and (arrival.time > @start.reported or @start.reason_to_skip(arrival, none) is none)
}

// A stop with no record was most likely passed, and leaving it out would double a gap there. But a
// bus that had left service served none of them, and nor did one that took a shortcut and came in
// under half the usual time. Returns none if no stop is filled in.
pub fn Stretch.fill_in(
  edit visits: List<Visits>,
  route: Route,
  start: Place,
  to: Arrival,
  stray: Arrival?,
) -> Stretch? {
  claim keeps_visits(old visits, visits)
  claim adds_none_before(start.reported, old visits, visits)

  // It covers neither of its two records, nor any from before them.
  claim if result is some(stretch) {
    stretch.start == start and stretch.end == to.time and not stretch.guesses.has(to.stop)
  }

  if not start.is_in_service(route, to.time) { return none }
  from = start.latest
  var missed = List<(Size, Int)>(), usual: Int = route.stops[from.stop].run_seconds
  var stop = route.stop_after(from.stop)
  while stop != to.stop {
    invariant every passed in missed { passed.0 != to.stop }

    missed.push((stop, usual))
    usual += route.stops[stop].run_seconds
    stop = route.stop_after(stop)
  }

  elapsed = to.time - from.time
  if missed.is_empty() or 2 * elapsed < usual { return none }
  var stretch = Stretch { start, end: to.time }
  if stray is some(record) { stretch.heard.push(record.without_count()) }
  for (position, usual_so_far) in missed {
    // If it turned before it set out, it was still there then.
    time = max(from.time + elapsed * usual_so_far / usual, start.reported)
    visits[position].add(Visit { time, bus: to.bus, is_guess: true })
    stretch.guesses[position] = time
  }

  stretch
}

// Takes a record that it covers, and returns whether that took the place of the guess for its stop.
pub fn Stretch.take_late(
  edit self,
  edit visits: List<Visits>,
  route: Route,
  late: Arrival,
) -> Bool {
  if @heard.has(late.without_count()) { return false }
  is_usable = @would_have_used(route, late)
  @heard.push(late.without_count())
  reported = Visit { time: late.time, bus: late.bus }
  if not (is_usable and visits[late.stop].replace_guess(@guesses[late.stop], reported)) {
    return false
  }

  @put_off_guesses(edit visits, late)
  true
}

// Goes over the stretch again, as if its records had come in order of time.
fn Stretch.would_have_used(self, route: Route, late: Arrival) -> Bool {
  var place = copy @start, previous: Arrival? = none
  earlier = @heard.filter(record => record.time < late.time)
  for record in earlier.sorted_by(record => record.time) {
    if place.reason_to_skip(record, previous) is none {
      place = place.after(route, place.move_to(route, record), record)
    }

    previous = record
  }

  place.reason_to_skip(late, previous) is none
}

// The bus can't have reached the stops after a late record's before that record's time.
fn Stretch.put_off_guesses(edit self, edit visits: List<Visits>, late: Arrival) {
  claim visits.size == (old visits).size and every stop in 0..visits.size {
    visits[stop] == (old visits)[stop]
      or (stop != late.stop and puts_off_guess((old visits)[stop], visits[stop], late))
  }

  claim identical(self, Stretch { ..old self, guesses: @guesses })
  claim every stop: Size { @guesses.has(stop) == (old @guesses).has(stop) }

  from = @start.latest.stop
  later = Visit { time: late.time, bus: late.bus, is_guess: true }
  for stop in 0..visits.size {
    guessed = @guesses.get(stop) else continue

    // The stretch may go past the end of the loop.
    is_further_on = (stop < from, stop) > (late.stop < from, late.stop)
    if is_further_on and guessed < late.time and visits[stop].replace_guess(guessed, later) {
      @guesses[stop] = late.time
    }
  }
}
