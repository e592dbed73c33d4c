// Small routes and records for the other tests.
import time
import ./arrivals { Arrival, Riders }
import ./holds { Hold, Ledger }
import ./monitor { Monitor }
import ./route { Route, Stop }
import ./situation { Situation }
import ./visits { Time }

// Twelve stops, S0 to S11, which are 100 s apart. At each, a rider comes every minute and a tenth
// of those aboard get off. S2 and S8 are approved.
pub fn ring(boarding_seconds: route.SecondsPerRider = 0.0) -> Route {
  stops = List.filled_by(12, position => Stop {
    id: "S{position}",
    name: "Stop {position}",
    run_seconds: 100,
    riders_per_hour: 60,
    alighting_percent: 10,
    is_approved: position is 2 | 8,
  })

  Route { name: "Ring", hold_limit_seconds: 120, door_seconds: 0, boarding_seconds, stops }
}

// Bus A's first trip is A1.
pub fn arrival(at: Time, bus: Str, stop: Size, lap: Int = 1, aboard: Riders? = 10) -> Arrival {
  Arrival { time: at, bus, trip: "{bus}{lap}", stop, aboard }
}

pub fn watching(take route: Route, arrivals: [Arrival]) -> Monitor {
  var monitor = Monitor.new(route)
  for each_arrival in arrivals { monitor.record(each_arrival) }
  monitor
}

// Returns the situation that these records and holds give.
pub fn situation_of(
  route: Route,
  arrivals: [Arrival],
  holds: [Hold] = [],
  now: Time = 0,
) -> Situation {
  var ledger = Ledger.new(route)
  for hold in holds { ledger.add(hold) }
  Situation.of(watching(route, arrivals), ledger, now)
}

// Returns a first record for each of "bus 0", "bus 1" and so on, which are given as a stop and the
// seconds since they reached it. The stops are drawn from the first `stop_count`.
pub fn scattered(places: [(u8, u8)], stop_count: Size) -> List<Arrival> {
  List.filled_by(places.size, i => arrival(-Int(places[i].1), "bus {i}", places[i].0 % stop_count))
}

// Returns the records of buses that run around the ring at 100 s a stop, up to time 0. Each is
// given as its name and the time at which it reaches S0 to start its second trip.
pub fn steady(buses: [(Str, Time)], aboard: Riders = 10) -> List<Arrival> {
  var arrivals = List<Arrival>()
  for (bus, start) in buses {
    for step in 0..24 {
      at = start + 100 * (step - 12)
      if at <= 0 {
        arrivals.push(arrival(at, bus, step % 12, 1 + step / 12, aboard))
      }
    }
  }

  arrivals.sorted_by(record => record.time)
}

// Returns the records as they'd be if this bus had no counter.
pub fn uncounted(bus: Str, arrivals: [Arrival]) -> List<Arrival> {
  arrivals.map(record => Arrival {
    ..record,
    aboard: if record.bus == bus { none } else { record.aboard },
  })
}

// B has closed to a minute behind A, and is just past S1. C is 540 s behind B.
pub const bunched: [(Str, Time)] = [("A", -170), ("B", -110), ("C", -770)]
pub const even: [(Str, Time)] = [("A", -110), ("B", -510), ("C", -910)]

// Writes records as a feed does, a line for each, with time 0 at `origin`.
pub fn as_lines(arrivals: [Arrival], route: Route = ring(), origin: Time = 0) -> Text {
  lines = arrivals.map(record => {
    stamp = time.format(Moment.from_seconds(origin + record.time))
    aboard = if record.aboard is some(count) { "{count}" } else { "" }
    "{stamp},{record.bus},{record.trip},{route.stops[record.stop].id},{aboard}\n"
  })

  lines.join("")
}

// Writes a whole file of records, with its header.
pub fn as_csv(arrivals: [Arrival], route: Route = ring(), origin: Time = 0) -> Text {
  "time,bus,trip,stop,aboard\n{as_lines(arrivals, route, origin)}"
}

// A loop of W, X, Y and Z, on which a bus every five minutes takes five minutes between stops.
pub fn square(approved: [Str] = ["Y"], run_seconds: route.RunSeconds = 280) -> Route {
  stops = ["W", "X", "Y", "Z"][..].map(id => Stop {
    id,
    name: id,
    run_seconds,
    riders_per_hour: 60,
    alighting_percent: 50,
    is_approved: approved.has(id),
  })

  Route { name: "Square", hold_limit_seconds: 120, door_seconds: 10, boarding_seconds: 2.0, stops }
}

// The same stops, 100 s apart and busier, as a line that runs out from W and back from Y.
pub fn out_and_back(approved: [Str] = ["Z"]) -> Route {
  var line = square(approved, run_seconds: 100)
  for edit stop in line.stops {
    stop = Stop { ..stop, riders_per_hour: 90, alighting_percent: 30 }
  }

  line.stops[2].starts_trip = true
  line
}
