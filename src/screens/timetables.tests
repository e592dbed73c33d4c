// The records that the screen's tests share. They're all from one morning, and unless a test says
// otherwise, they're for the stops W, X, Y and Z.
import time
import ../arrivals { Arrival, Riders }
import ../route { Route }
import ../samples { square }
import ../visits { Time }

// Takes a time such as 07:59 or 07:59:30.
pub fn time_at(clock: Str) -> Time {
  seconds = if clock.count(":") == 1 { ":00" } else { "" }
  time.parse("2027-01-08T{clock}{seconds}Z")?.seconds() else panic("{clock} isn't a time")
}

// Turns calls such as "B1 X 07:50, B1 Y 07:55:30" into records. B1 is a trip of bus B. Each has 4
// aboard, unless it ends with another count, or with ? for none.
pub fn calls(text: Str, route: Route = square()) -> List<Arrival> {
  text.split(',').map(call => {
    [trip, stop, clock, ..] = call.words().list() else panic("a call has a trip, a stop and a time")
    count = call.words().get(3) else "4"
    Arrival {
      time: time_at(clock),
      bus: trip.first_bytes(1),
      trip,
      stop: route.find_stop(stop) else panic("there's no stop {stop}"),
      aboard: if count == "?" { none } else { Riders(count.to_int() else panic("it's no count")) },
    }
  })
}

// Returns the records with one call told in another way.
pub fn replacing(records: [Arrival], call: Str, told_as: Str) -> List<Arrival> {
  position = records.find(calls(call)[0]) else panic("there's no call {call}")
  var changed = copy records
  changed[position] = calls(told_as)[0]
  changed
}

pub const a_runs = "A1 W 07:40, A1 X 07:45, A1 Y 07:50, A1 Z 07:55"

// B sends nothing after X. C is due at Y at 08:00, ten minutes after A.
pub fn b_goes_silent(at_x: Str = "07:50") -> List<Arrival> {
  calls("{a_runs}, B1 W 07:45, B1 X {at_x}, C1 W 07:50, C1 X 07:55, D1 W 07:55")
}

// B is late to Y, and C is due there half a minute behind it.
pub fn c_closes_up() -> List<Arrival> { b_goes_silent() + calls("B1 Y 07:59:30") }

pub const c_at_y = "C1 Y 08:00:05"

// The same buses go on. C's boarding at Y ends just after 08:00:16.
pub fn c_reaches_y() -> List<Arrival> { c_closes_up() + calls("A2 W 08:00, D1 X 08:00, {c_at_y}") }

// A row of the hold log.
pub const c_is_held = "2027-01-08T07:59:30Z,C,C1,Y,120\n"

// A is first at W at this time. B, C and D follow five minutes apart, and all take five minutes to
// each stop, for three laps.
pub fn evenly_spaced(from: Str = "07:30") -> List<Arrival> {
  var records = List<Arrival>()
  for position, bus in ["A", "B", "C", "D"] {
    for step in 0..12 {
      at = time_at(from) + 300 * (position + step)
      records.push(samples.arrival(at, bus, step % 4, lap: 1 + step / 4, aboard: 4))
    }
  }

  records
}

// The stops are 100 s apart, and buses take a new trip at Y.
pub fn short_line(approved: [Str]) -> Route {
  var line = square(approved, run_seconds: 100)
  line.stops[2].starts_trip = true
  line
}
