// What a forecast has to be, in the terms that `project` claims, and the lemmas of its proof.
part of forecast

spec fn are_in_order(calls: [Call]) -> Bool {
  every i in 0..calls.size, j in i..calls.size { calls[i].arrives <= calls[j].arrives }
}

// Returns who last served a stop, once these calls have been made.
spec fn last_served(situation: Situation, calls: [Call], stop: Size) -> Served? {
  last = calls.last() else return situation.served.get(stop)
  if last.stop == stop { return Served { time: last.arrives, bus: last.bus } }
  last_served(situation, calls[..calls.size - 1], stop)
}

spec fn has_true_gap(call: Call, situation: Situation, earlier: [Call]) -> Bool {
  last_served(situation, earlier, call.stop) is some(last)
    and identical(call.gap, call.arrives - last.time)
    and call.leader == last.bus
}

spec fn last_call_of(bus: Size, calls: [Call]) -> Call? {
  last = try calls.last()
  if last.bus == bus { last } else { last_call_of(bus, calls[..calls.size - 1]) }
}

spec fn first_approach(route: Route, bus: Bus, position: Size) -> Approach? {
  from = try route.stops.get(bus.stop)
  due = bus.ready + bus.held_at(bus.stop) + F64(from.run_seconds)
  stop = if bus.stop + 1 == route.stops.size { 0 } else { bus.stop + 1 }
  Approach {
    bus: position,
    stop,
    arrives: if due > 0.0 { due } else { 0.0 },
    aboard: bus.aboard,
    is_on_this_trip: stop != 0 and not route.stops[stop].starts_trip,
  }
}

// A bus boards the riders who gathered in its gap, serves any hold, and runs on.
spec fn approach_after(route: Route, bus: Bus, call: Call) -> Approach? {
  from = try route.stops.get(call.stop)
  held = if call.is_on_this_trip { bus.held_at(call.stop) } else { 0.0 }
  stop = if call.stop + 1 == route.stops.size { 0 } else { call.stop + 1 }
  Approach {
    bus: call.bus,
    stop,
    arrives: call.arrives + route.dwell(from.gathered(call.gap)) + held + F64(from.run_seconds),
    aboard: call.aboard,
    is_on_this_trip: call.is_on_this_trip and stop != 0 and not route.stops[stop].starts_trip,
  }
}

// Returns where a bus is going, once these calls have been made.
spec fn approach_of(
  position: Size,
  route: Route,
  situation: Situation,
  calls: [Call],
) -> Approach? {
  opaque
  bus = try situation.buses.get(position)
  last = last_call_of(position, calls) else return first_approach(route, bus, position)
  approach_after(route, bus, last)
}

spec fn follows_on(call: Call, route: Route, situation: Situation, earlier: [Call]) -> Bool {
  opaque
  approach = approach_of(call.bus, route, situation, earlier) else return false
  stop = route.stops.get(call.stop) else return false
  call.stop == approach.stop
    and identical(call.arrives, approach.arrives)
    and identical(call.aboard, stop.staying(approach.aboard) + stop.gathered(call.gap))
    and call.is_on_this_trip == approach.is_on_this_trip
}

pub spec fn is_ahead_on_trip(
  route: Route,
  situation: Situation,
  position: Size,
  stop: Size,
) -> Bool {
  bus = situation.buses.get(position) else return false
  bus.stop < stop < route.stops.size
    and every between in bus.stop + 1..stop + 1 { not route.stops[between].starts_trip }
}

spec fn count_for(queue: [Approach], bus: Int) -> Int {
  queue.count(approach => approach.bus == bus)
}

// The queue has one approach for each bus, which follows from that bus's last call.
spec fn is_queue(queue: [Approach], route: Route, situation: Situation, calls: [Call]) -> Bool {
  opaque
  (every approach in queue {
    identical(approach_of(approach.bus, route, situation, calls), some(approach))
  }) and every bus in 0..situation.buses.size { count_for(queue, bus) == 1 }
}

proof fn queue_starts(queue: [Approach], first: [Approach], route: Route, situation: Situation) {
  require is_permutation(queue, first), first.size == situation.buses.size
  require every i, approach in first {
    approach.bus == i and identical(first_approach(route, situation.buses[i], i), some(approach))
  }

  claim is_queue(queue, route, situation, [])
}

proof fn queue_moves_on(
  before: [Approach],
  after: [Approach],
  route: Route,
  situation: Situation,
  calls: [Call],
  call: Call,
  onward: Approach,
) {
  require is_queue(before, route, situation, calls), before.size > 0
  require before[0].bus == call.bus and onward.bus == call.bus and call.bus < situation.buses.size
  require identical(approach_after(route, situation.buses[call.bus], call), some(onward))
  require is_permutation(after, before.with_item_at(0, onward))

  claim is_queue(after, route, situation, calls + [call])

  // The approach that's replaced was that bus's only one, so the others still hold.
  prove count_for(before, call.bus) == 1
}

proof fn queue_ends(queue: [Approach], route: Route, situation: Situation, calls: [Call]) {
  require is_queue(queue, route, situation, calls)
  require every approach in queue { approach.arrives >= horizon }

  claim every bus in 0..situation.buses.size {
    approach_of(bus, route, situation, calls) is some(next) and next.arrives >= horizon
  }
}
