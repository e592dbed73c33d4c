// Projects every bus forward from a situation, one call at a time.
//
// The calls are taken in order of time. So a gap is always to whichever bus gets to that stop
// first, and overtaking needs no rule of its own.
import ./route { Route, Stop }
import ./situation { Served, Situation }

// How many seconds a forecast looks ahead.
pub const horizon = 1800.0

// A bus's projected call at a stop. `bus` and `leader` are positions in `Situation.buses`.
pub data Call {
  bus: Size,
  stop: Size,
  arrives: F64,
  gap: F64,
  // The bus that came before it.
  leader: Size?,
  // The riders aboard once boarding ends.
  aboard: F64,
  is_on_this_trip: Bool,
}

pub data Forecast {
  // In order of time.
  calls: List<Call>,
  // The seconds that all riders together spend waiting at stops, from now until the horizon.
  waiting: Int,
}

// A bus on its way to a stop.
data Approach { bus: Size, stop: Size, arrives: F64, aboard: F64, is_on_this_trip: Bool }

fn is_sooner(a: Approach, b: Approach) -> Bool {
  a.arrives < b.arrives or (a.arrives == b.arrives and a.bus < b.bus)
}

spec fn are_in_order(calls: [Call]) -> Bool {
  every i in 0..calls.size, j in i..calls.size { calls[i].arrives <= calls[j].arrives }
}

// Returns who last served a stop, once these calls have been made.
spec fn last_served(situation: Situation, calls: [Call], stop: Size) -> Served? {
  last = calls.last() else return situation.served.get(stop)
  if last.stop == stop { return Served { time: last.arrives, bus: last.bus } }
  last_served(situation, calls[..calls.size - 1], stop)
}

spec fn has_true_gap(call: Call, situation: Situation, earlier: [Call]) -> Bool {
  last_served(situation, earlier, call.stop) is some(last)
    and identical(call.gap, call.arrives - last.time)
    and call.leader == last.bus
}

pub fn project(route: Route, situation: Situation) -> Forecast {
  // Each gap is to the bus that gets to that stop just before, whichever that is.
  claim are_in_order(result.calls)
  claim every i, call in result.calls { has_true_gap(call, situation, result.calls[..i]) }

  // No call is in the past, and no gap is negative.
  claim every call in result.calls { 0.0 <= call.arrives < horizon and call.gap >= 0.0 }

  var approaches = Heap.of(first_approaches(route, situation), is_sooner)
  var served = copy situation.served, calls = List<Call>(), waiting = 0.0
  while approaches.pop(is_sooner) is some(next) and next.arrives < horizon {
    invariant is_heap(approaches.items(), is_sooner)
    invariant every approach in approaches.items() { approach.arrives >= 0.0 }
    invariant every approach in approaches.items(), call in calls {
      call.arrives <= approach.arrives
    }

    invariant every approach in approaches.items(), each in served { each.time <= approach.arrives }
    invariant every each in served { -1e19 <= each.time }
    invariant served.size == situation.served.size
    invariant every at, each in served { identical(last_served(situation, calls, at), some(each)) }
    invariant are_in_order(calls)
    invariant every i, call in calls { has_true_gap(call, situation, calls[..i]) }
    invariant every call in calls { 0.0 <= call.arrives < horizon and call.gap >= 0.0 }

    stop = route.stops[next.stop]
    last = served[next.stop]
    gap = next.arrives - last.time
    boarders = stop.gathered(gap)
    aboard = stop.staying(next.aboard) + boarders
    waiting += waiting_between(stop, last.time, next.arrives)
    served[next.stop] = Served { time: next.arrives, bus: next.bus }
    calls.push(Call {
      bus: next.bus,
      stop: next.stop,
      arrives: next.arrives,
      gap,
      leader: last.bus,
      aboard,
      is_on_this_trip: next.is_on_this_trip,
    })

    held = if next.is_on_this_trip { situation.buses[next.bus].held_at(next.stop) } else { 0.0 }
    following = route.stop_after(next.stop)
    onward = Approach {
      bus: next.bus,
      stop: following,
      arrives: next.arrives + route.dwell(boarders) + held + F64(stop.run_seconds),
      aboard,
      is_on_this_trip: next.is_on_this_trip and not route.starts_trip(following),
    }

    prove gap >= 0.0
    prove boarders >= 0.0
    prove held >= 0.0
    prove route.dwell(boarders) >= 0.0
    prove onward.arrives >= next.arrives
    approaches.push(onward, is_sooner)
  }

  // Without those who are still waiting at the horizon, delaying a bus past it would look free.
  for position, stop in route.stops {
    waiting += waiting_between(stop, served[position].time, horizon)
  }

  Forecast { calls, waiting: waiting.round().to_int() else panic("a route's numbers are bounded") }
}

// A bus that should have arrived already is taken to be arriving now.
fn first_approaches(route: Route, situation: Situation) -> List<Approach> {
  claim every approach in result { approach.arrives >= 0.0 }

  List.filled_by(situation.buses.size, position => {
    bus = situation.buses[position]
    stop = route.stop_after(bus.stop)
    due = bus.due(route)
    Approach {
      bus: position,
      stop,
      arrives: if due > 0.0 { due } else { 0.0 },
      aboard: bus.aboard,
      is_on_this_trip: not route.starts_trip(stop),
    }
  })
}

// Returns the waiting at a stop between two buses, apart from what's already in the past.
fn waiting_between(stop: Stop, last_bus: F64, next_bus: F64) -> F64 {
  from = max(last_bus, 0.0)
  average_queue = stop.gathered((from + next_bus) / 2.0 - last_bus)
  average_queue * (next_bus - from)
}

pub fn Forecast.calls_of(self, bus: Size) -> List<Call> { @calls.filter(call => call.bus == bus) }
