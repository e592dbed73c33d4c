// Where one bus is, which records can move it from there, and how each one does.
import ./arrivals { Arrival, Skip }
import ./route { Name, Route }
import ./visits { Time }

// A bus is out of service once it's been silent for this much longer than its run and a full hold.
const patience = 600

pub data Place {
  // Its latest record, with the time at which it reached that stop.
  latest: Arrival,
  // The latest time on any of its records, which is later than that if it turned as it stood there.
  reported: Time,
  // It has reached a far end, and its next trip has yet to be reported.
  is_between_trips: Bool,
  // The trips that it has left since it last moved on, including the one that brought it. A
  // stretch tries records on a copy of its place, so these can't be read from the bus's laps.
  former_trips: List<Name>,
}

// What a record that's used does to a bus that has a place.
pub type Move =
  | turn      // it takes a new id where it stands, so it hasn't come again
  | onward    // it's further along the same run
  | comeback  // it had left service, and is back on the same run under a new id
  | next_run  // it's at or past a stop that starts a trip
  | lap       // it's at the same stop, a whole lap later
  | pick_up   // it's further back on its trip, so its last record was too far along

pub fn Place.first(take arrival: Arrival) -> Place {
  Place { reported: arrival.time, is_between_trips: false, former_trips: [], latest: arrival }
}

pub fn Place.is_in_service(self, route: Route, now: Time) -> Bool {
  run = route.stops[@latest.stop].run_seconds
  now - @reported <= run + route.hold_limit_seconds + patience
}

// A record at the same stop, or in the same second, may be an old one that has come again.
fn Place.is_moved_on_by(self, arrival: Arrival) -> Bool {
  arrival.stop != @latest.stop and arrival.time > @reported
}

// A stray is a newer record that puts its bus further back on its trip. Either it's wrong, or the
// bus's latest record was too far along.
pub fn Place.is_stray(self, arrival: Arrival) -> Bool {
  arrival.trip == @latest.trip and arrival.stop < @latest.stop and arrival.time > @reported
}

// `previous` is the bus's record before this one. Two strays in a row pick the bus up again.
pub fn Place.reason_to_skip(self, arrival: Arrival, previous: Arrival?) -> Skip? {
  if not @is_moved_on_by(arrival) and @former_trips.has(arrival.trip) { return :turned }
  if arrival.time < @reported { return :superseded }
  if previous is some(first) and @is_stray(first) and @is_stray(arrival) {
    if arrival.time > first.time and arrival.stop > first.stop { return none }
  }

  if arrival.trip == @latest.trip and arrival.stop <= @latest.stop { :repeated } else { none }
}

// Takes a record that there's no reason to skip.
pub fn Place.move_to(self, route: Route, arrival: Arrival) -> Move {
  if @is_stray(arrival) { return :pick_up }
  if not route.is_one_run(@latest.stop, arrival.stop) { return :next_run }
  if arrival.trip == @latest.trip { return :onward }

  // A new id at the same stop is a turn, unless there's been time to go all the way around. A bus
  // that's waiting there for its next trip may wait for any time.
  is_same_stop = arrival.stop == @latest.stop
  if is_same_stop and not @is_between_trips and arrival.time - @reported >= route.lap_seconds() {
    return :lap
  }

  if not @is_in_service(route, arrival.time) { return :comeback }
  if is_same_stop { :turn } else { :onward }
}

pub fn Place.after(self, route: Route, move: Move, take arrival: Arrival) -> Place {
  is_same_trip = arrival.trip == @latest.trip
  var former_trips = List<Name>()
  if not @is_moved_on_by(arrival) { former_trips.extend(@former_trips) }
  if not is_same_trip { former_trips.push(@latest.trip) }
  reached = if move is :turn { @latest.time } else { arrival.time }
  Place {
    reported: arrival.time,
    is_between_trips: is_same_trip and route.is_far_end(arrival.stop),
    former_trips,
    latest: Arrival { ..arrival, time: reached },
  }
}
