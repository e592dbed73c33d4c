// The route: its stops in order, how busy they are, and where and how long buses may be held.
//
// A route is a loop, so the first stop follows the last. A line that runs out and back lists the
// stops of both directions. A stop is known everywhere else by its position in `stops`.
import json { Json }

// The upper limits are far beyond any frequent route. They catch a number in the wrong unit.
pub type Seconds = Int where 0 <= it <= 3600
pub type RunSeconds = Int where 1 <= it <= 3600
pub type RidersPerHour = Int where 0 <= it <= 100_000
pub type Percent = Int where 0 <= it <= 100
pub type SecondsPerRider = F64 where 0.0 <= it <= 60.0, "must be 0 to 60"
pub type Name = Text where not it.is_empty(), "can't be blank"

pub data Stop {
  // What the arrival records call this stop.
  id: Name,
  name: Name,
  // The usual time from leaving this stop to reaching the next.
  run_seconds: RunSeconds,
  riders_per_hour: RidersPerHour,
  // The share of those aboard who get off here.
  alighting_percent: Percent,
  is_approved: Bool = false,
  // Whether buses take a new trip id here, as at the far end of a line.
  starts_trip: Bool = false,
}

pub type Stops = List<Stop> where it.size >= 2, "needs at least two stops"

pub data Route {
  name: Name,
  // The most that one trip's holds may add up to.
  hold_limit_seconds: Seconds,
  // The time that a bus spends at a stop even if nobody boards.
  door_seconds: Seconds,
  boarding_seconds: SecondsPerRider,
  stops: Stops,
} where has_distinct_ids(stops), "two stops have the same id"

pub Route is Json

fn has_distinct_ids(stops: [Stop]) -> Bool { Set.of(stops.map(stop => stop.id)).size == stops.size }

// Unknown fields are refused, so that a misspelled one can't pass for a default.
pub fn parse(source: [u8]) -> Route { json.decode_strict<Route>(source) }

const harbor_loop: [u8] = embed "../routes/harbor.json"

pub fn built_in() -> Route {
  parse(harbor_loop) catch _ { panic("the built-in route is valid") }
}

pub fn Route.find_stop(self, id: Str) -> Size? { @stops.find_where(stop => stop.id == id) }

pub fn Route.stop_after(self, stop: Size) -> Size { (stop + 1) % @stops.size }

// Returns the usual running time of the whole loop.
pub fn Route.lap_seconds(self) -> Int { @stops.sum(stop => stop.run_seconds) }

pub fn Route.starts_trip(self, stop: Size) -> Bool { stop == 0 or @stops[stop].starts_trip }

pub fn Route.is_far_end(self, stop: Size) -> Bool { stop != 0 and @stops[stop].starts_trip }

// Returns whether a bus gets from one stop to the other without starting a trip.
pub fn Route.is_one_run(self, from: Size, to: Size) -> Bool {
  claim result
    == (from <= to < @stops.size
      and every stop in from + 1..to + 1 { not @stops[stop].starts_trip })

  from <= to < @stops.size and not @stops[from + 1..to + 1].any(stop => stop.starts_trip)
}

pub fn Route.share_a_run(self, a: Size, b: Size) -> Bool { @is_one_run(min(a, b), max(a, b)) }

// Returns the seconds that a bus spends at a stop while this many riders board.
pub fn Route.dwell(self, boarders: F64) -> F64 { F64(@door_seconds) + @boarding_seconds * boarders }

// Returns how many riders are expected to gather in a gap of this many seconds.
pub fn Stop.gathered(self, gap: F64) -> F64 { F64(@riders_per_hour) * gap / 3600.0 }

// Returns how many of the riders who arrive aboard are expected to stay on.
pub fn Stop.staying(self, aboard: F64) -> F64 { aboard * F64(100 - @alighting_percent) / 100.0 }

// The forecast and its claims share the three functions above, so these pin them down, for gaps of
// up to a day.

pub proof fn riders_gather_at_the_stops_rate(stop: Stop, gap: F64) {
  require 0.0 <= gap <= 86_400.0
  claim (stop.gathered(gap) * 3600.0 - F64(stop.riders_per_hour) * gap).abs() <= 0.001
}

pub proof fn only_the_stops_share_gets_off(stop: Stop, aboard: F64) {
  require 0.0 <= aboard <= 1e9
  claim ((aboard - stop.staying(aboard)) * 100.0 - aboard * F64(stop.alighting_percent)).abs()
    <= 0.001
}

pub proof fn a_longer_gap_never_boards_faster(route: Route, stop: Stop, short: F64, long: F64) {
  require 0.0 <= short <= long <= 86_400.0
  claim route.dwell(stop.gathered(short)) <= route.dwell(stop.gathered(long))
}

pub proof fn a_longer_gap_boards_longer(route: Route, stop: Stop, short: F64, long: F64) {
  require 0.0 <= short, short + 1.0 <= long <= 86_400.0
  require stop.riders_per_hour > 0 and route.boarding_seconds >= 0.1
  claim route.dwell(stop.gathered(short)) < route.dwell(stop.gathered(long))
}

pub proof fn each_extra_rider_adds_the_boarding_time(
  route: Route,
  stop: Stop,
  short: F64,
  long: F64,
) {
  require 0.0 <= short <= long <= 86_400.0

  spec extra = route.dwell(stop.gathered(long)) - route.dwell(stop.gathered(short))
  spec extra_riders = F64(stop.riders_per_hour) * (long - short) / 3600.0
  claim (extra - extra_riders * route.boarding_seconds).abs() <= 1e-6
}
