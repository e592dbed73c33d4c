// Projects every bus forward from a situation, one call at a time.
//
// The calls are taken in order of time. So a gap is always to whichever bus gets to that stop
// first, and overtaking needs no rule of its own.
part forecast_spec

import ./route { Route, Stop, each_extra_rider_adds_the_boarding_time }
import ./situation { Bus, Served, Situation }

// How many seconds a forecast looks ahead.
pub const horizon = 1800.0

// A bus's projected call at a stop. `bus` and `leader` are positions in `Situation.buses`.
pub data Call {
  bus: Size,
  stop: Size,
  arrives: F64,
  gap: F64,
  // The bus that came before it.
  leader: Size?,
  // The riders aboard once boarding ends.
  aboard: F64,
  is_on_this_trip: Bool,
}

pub data Forecast {
  // In order of time.
  calls: List<Call>,
  // The seconds that all riders together spend waiting at stops, from now until the horizon.
  waiting: Int,
}

// A bus on its way to a stop.
data Approach { bus: Size, stop: Size, arrives: F64, aboard: F64, is_on_this_trip: Bool }

// Buses that get there together, as all of those that are late for a stop do, keep their order.
fn is_sooner(a: Approach, b: Approach, order: [Size]) -> Bool {
  a.arrives < b.arrives
    or (a.arrives == b.arrives and count_before(a.bus, order) < count_before(b.bus, order))
}

fn count_before(bus: Size, order: [Size]) -> Size { order.find(bus) else order.size }

pub fn project(route: Route, situation: Situation) -> Forecast {
  // Each gap is to the bus that gets to that stop just before, whichever that is.
  claim are_in_order(result.calls)
  claim every i, call in result.calls { has_true_gap(call, situation, result.calls[..i]) }

  // Each call's time and load follow from that bus's call before, and none is left out.
  claim every i, call in result.calls { follows_on(call, route, situation, result.calls[..i]) }
  claim every bus in 0..situation.buses.size {
    approach_of(bus, route, situation, result.calls) is some(next) and next.arrives >= horizon
  }

  // A call on a bus's present trip comes before any stop where another trip would start.
  claim every call in result.calls {
    if call.is_on_this_trip { is_ahead_on_trip(route, situation, call.bus, call.stop) }
  }

  // No call is in the past, and no gap is negative.
  claim every call in result.calls { 0.0 <= call.arrives < horizon and call.gap >= 0.0 }

  order = situation.running_order(route)
  first = first_approaches(route, situation)
  spec in_bus_order = first
  var approaches = Heap.of(first, (a, b) => is_sooner(a, b, order))
  var served = copy situation.served, calls = List<Call>(), waiting = 0.0
  proof queue_starts(approaches.items(), in_bus_order, route, situation)
  while approaches.peek() is some(next) and next.arrives < horizon {
    invariant is_heap(approaches.items(), (a, b) => is_sooner(a, b, order))
    invariant is_queue(approaches.items(), route, situation, calls)
    invariant every approach in approaches.items() { approach.arrives >= 0.0 }
    invariant every approach in approaches.items(), call in calls {
      call.arrives <= approach.arrives
    }

    invariant every approach in approaches.items(), last in served { last.time <= approach.arrives }
    invariant every last in served { -1e19 <= last.time }
    invariant served.size == situation.served.size
    invariant every at, last in served { identical(last_served(situation, calls, at), some(last)) }
    invariant every approach in approaches.items() {
      if approach.is_on_this_trip {
        is_ahead_on_trip(route, situation, approach.bus, approach.stop)
      }
    }

    invariant every call in calls {
      if call.is_on_this_trip { is_ahead_on_trip(route, situation, call.bus, call.stop) }
    }

    invariant are_in_order(calls)
    invariant every i, call in calls { has_true_gap(call, situation, calls[..i]) }
    invariant every i, call in calls { follows_on(call, route, situation, calls[..i]) }
    invariant every call in calls { 0.0 <= call.arrives < horizon and call.gap >= 0.0 }

    spec queue = approaches.items()
    spec earlier = calls
    call = call_at(route, next, served[next.stop])
    prove identical(approach_of(call.bus, route, situation, calls), some(next))
    prove follows_on(call, route, situation, calls)
    waiting += waiting_between(route.stops[call.stop], served[call.stop].time, call.arrives)
    served[call.stop] = Served { time: call.arrives, bus: call.bus }
    calls.push(call)
    onward = onward_from(route, situation.buses[call.bus], call)
    approaches.replace_first(onward, (a, b) => is_sooner(a, b, order))
    proof queue_moves_on(queue, approaches.items(), route, situation, earlier, call, onward)
  }

  proof heap_root_is_minimum(approaches.items(), (a, b) => is_sooner(a, b, order))
  proof queue_ends(approaches.items(), route, situation, calls)

  // Without those who are still waiting at the horizon, delaying a bus past it would look free.
  for position, stop in route.stops {
    waiting += waiting_between(stop, served[position].time, horizon)
  }

  Forecast { calls, waiting: waiting.round().to_int() else panic("a route's numbers are bounded") }
}

fn call_at(route: Route, approach: Approach, last: Served) -> Call {
  stop = route.stops[approach.stop]
  gap = approach.arrives - last.time
  Call {
    bus: approach.bus,
    stop: approach.stop,
    arrives: approach.arrives,
    gap,
    leader: last.bus,
    aboard: stop.staying(approach.aboard) + stop.gathered(gap),
    is_on_this_trip: approach.is_on_this_trip,
  }
}

fn onward_from(route: Route, bus: Bus, call: Call) -> Approach {
  proved require 0.0 <= call.arrives < horizon and 0.0 <= call.gap <= 2e19
  claim identical(approach_after(route, bus, call), some(result)) and result.bus == call.bus
  claim result.arrives >= call.arrives

  stop = route.stops[call.stop]
  dwell = route.dwell(stop.gathered(call.gap))
  prove dwell >= 0.0
  held = if call.is_on_this_trip { bus.held_at(call.stop) } else { 0.0 }
  following = route.stop_after(call.stop)
  Approach {
    bus: call.bus,
    stop: following,
    arrives: call.arrives + dwell + held + F64(stop.run_seconds),
    aboard: call.aboard,
    is_on_this_trip: call.is_on_this_trip and not route.starts_trip(following),
  }
}

// A bus that should have arrived already is taken to be arriving now.
fn first_approaches(route: Route, situation: Situation) -> List<Approach> {
  claim every approach in result { approach.arrives >= 0.0 }
  claim result.size == situation.buses.size and every i, approach in result {
    approach.bus == i and identical(first_approach(route, situation.buses[i], i), some(approach))
  }

  List.filled_by(situation.buses.size, position => {
    bus = situation.buses[position]
    stop = route.stop_after(bus.stop)
    due = bus.due(route)
    Approach {
      bus: position,
      stop,
      arrives: if due > 0.0 { due } else { 0.0 },
      aboard: bus.aboard,
      is_on_this_trip: not route.starts_trip(stop),
    }
  })
}

// Returns the waiting at a stop between two buses, apart from what's already in the past.
fn waiting_between(stop: Stop, last_bus: F64, next_bus: F64) -> F64 {
  from = max(last_bus, 0.0)
  average_queue = stop.gathered((from + next_bus) / 2.0 - last_bus)
  average_queue * (next_bus - from)
}

pub fn Forecast.calls_of(self, bus: Size) -> List<Call> { @calls.filter(call => call.bus == bus) }

// Returns a bus's call at a stop on its present trip, if it's still to come within the forecast.
pub fn Forecast.call_on_trip(self, bus: Size, stop: Size) -> Call? {
  @calls.first_where(call => call.bus == bus and call.stop == stop and call.is_on_this_trip)
}

// Of two calls that differ only in their gaps, the one with the longer gap reaches the next stop
// later, unless nobody boards or boarding takes next to no time.
pub proof fn a_late_bus_gets_later(route: Route, bus: Bus, call: Call, longer: F64) {
  require call.stop < route.stops.size and 0.0 <= call.arrives < horizon
  require 0.0 <= call.gap and call.gap + 1.0 <= longer <= 86_400.0
  require route.stops[call.stop].riders_per_hour > 0 and route.boarding_seconds >= 0.1
  require bus.held_at(call.stop) <= 3600.0

  claim onward_from(route, bus, call).arrives
    < onward_from(route, bus, Call { ..call, gap: longer }).arrives

  spec stop = route.stops[call.stop]
  each_extra_rider_adds_the_boarding_time(route, stop, call.gap, longer)
  prove route.dwell(stop.gathered(longer)) - route.dwell(stop.gathered(call.gap)) >= 1e-5
}
