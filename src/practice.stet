// A simulated service, which makes arrival records and obeys holds. Its riders and its traffic are
// random, and the monitor sees only its records, so forecasts miss as they would on the street.
import random { Rng }
import ./arrivals { Arrival, Riders }
import ./holds { Ledger }
import ./route { Route }
import ./visits { Time }

// The fleet is sized for a bus about this often.
const planned_gap = 300
const capacity = 90

// How much a run's time usually varies, and how often it meets a jam and loses up to this long.
const run_spread = 0.12
const jam_chance = 0.04
const longest_jam = 120

data Call { trip: Text, stop: Size }

type Vehicle {
  name: Text,
  trip_number: Int = 1,
  // The stop that it will reach next.
  stop: Size,
  aboard: Riders = 0,
  last_call: Call? = none,
  // When it will reach that stop, if it isn't held.
  due: Time,
  // Each bus has its own, so that it meets the same traffic whichever holds are given.
  traffic: Rng,
}

pub type Service { route: Route, vehicles: List<Vehicle>, queues: List<Int>, crowds: Rng }

// The buses set out from the first stop one after another, beginning at `start`.
pub fn Service.new(take route: Route, start: Time, seed: Int) -> Service {
  lap = route.stops.sum(stop => stop.run_seconds + route.door_seconds)
  vehicles = List.filled_by(lap.ceil_div(planned_gap) + 1, position => Vehicle {
    name: "{101 + position}",
    stop: 0,
    due: start + position * planned_gap,
    traffic: random.stream(seed, position + 1),
  })

  Service { vehicles, queues: List.filled(route.stops.size, 0), crowds: random.new(seed), route }
}

// Runs the service for the one second at `now`, and returns the arrivals in it.
pub fn Service.step(edit self, now: Time, ledger: Ledger) -> List<Arrival> {
  for position, stop in @route.stops {
    @queues[position] += rounded_by_chance(stop.gathered(1.0), edit @crowds)
  }

  var arrivals = List<Arrival>()
  for edit bus in @vehicles {
    if bus.has_arrived(now, ledger) {
      arrivals.push(Arrival {
        time: now,
        bus: bus.name,
        trip: bus.trip(),
        stop: bus.stop,
        aboard: bus.aboard,
      })

      bus.board(@route, edit @queues[bus.stop], now)
      bus.leave(@route)
    }
  }

  arrivals
}

fn Vehicle.trip(self) -> Text { "{@name}-{@trip_number}" }

// The monitor can only guess when boarding ends, so a hold counts however late it's given.
fn Vehicle.has_arrived(self, now: Time, ledger: Ledger) -> Bool {
  call = @last_call else return @due <= now
  @due + (ledger.find(call.trip, call.stop)?.charged() else 0) <= now
}

fn Vehicle.board(edit self, route: Route, edit queue: Int, now: Time) {
  staying = rounded_by_chance(route.stops[@stop].staying(F64(@aboard)), edit @traffic)
  boarders = min(queue, capacity - staying)
  queue -= boarders
  @aboard = staying + boarders
  @due = now + rounded_by_chance(route.dwell(F64(boarders)), edit @traffic)
}

fn Vehicle.leave(edit self, route: Route) {
  run = F64(route.stops[@stop].run_seconds) * (run_spread * @traffic.normal()).exp()
  jam = if @traffic.chance(jam_chance) { @traffic.below(longest_jam) } else { 0 }
  @last_call = Call { trip: @trip(), stop: @stop }
  @due += rounded_by_chance(run, edit @traffic) + jam
  @stop = route.stop_after(@stop)
  if route.starts_trip(@stop) { @trip_number += 1 }
}

// Rounds up or down at random, so as to be right on average.
fn rounded_by_chance(amount: F64, edit rng: Rng) -> Int {
  (amount + rng.float()).to_int() else panic("a route's numbers are bounded")
}
