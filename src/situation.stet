// The route at one moment, as far as the records and the holds show it. Projections start from
// here. Times are in seconds from that moment, so those in the past are negative.
import ./arrivals { Arrival }
import ./holds { Hold, Ledger }
import ./monitor { Monitor }
import ./route { Name, Route, Seconds }
import ./visits { Gap, Time }

// A bus that's later than this to its next stop may have broken down, or gone off the route.
const overdue_after = 120.0

pub data Bus {
  name: Name,
  trip: Name,
  // Whether that trip ended at the stop that it last reached. If so, its next has no id yet.
  is_between_trips: Bool,
  // Whether it was picked up again under an id that may be wrong. If so, it has no `holds`.
  is_in_doubt: Bool,
  // The stop that it last reached, and its gap there.
  stop: Size,
  gap: Gap?,
  // Whether its record there counted the riders. If not, `aboard` and the forecast's loads have
  // only those who have boarded since, which is the fewest that there can be.
  has_count: Bool,
  // When boarding ends at that stop, and how many are aboard then.
  ready: F64,
  aboard: F64,
  // The holds that it's been given on this run, under any id that the trip has had.
  holds: List<Hold>,
  // The seconds of its other holds that may have been on this run. They only count toward the
  // limit.
  guessed_charge: Size,
} where holds.all(hold => Seconds.of(hold.charged()) is not none)

// When a stop was last served. `bus` is a position in `Situation.buses`, if that bus still runs.
pub data Served { time: F64, bus: Size? }

// No stop was last served in the future, or further back than a Time can say.
pub data Situation {
  // In order of name.
  buses: List<Bus>,
  // One for each of the route's stops.
  served: List<Served>,
  // A stop that no bus has been seen at, whose gap is therefore a guess.
  unseen_stop: Size?,
} where served.all(last => -1e19 <= last.time <= 0.0)

// The bus is where its latest record put it, and boards the riders who gathered in its gap there.
spec fn Bus.follows_from(self, last: Arrival, monitor: Monitor, now: Time) -> Bool {
  stop = monitor.route.stops.get(last.stop) else return false
  @name == last.bus
    and @trip == last.trip
    and @stop == last.stop
    and @is_between_trips == monitor.is_between_trips(last.bus)
    and @is_in_doubt == monitor.is_in_doubt(last.bus)
    and @has_count == (last.aboard is not none)
    and @gap == monitor.visits[last.stop].latest_gap(last.bus)
    and if @gap is some(gap) {
      boarders = stop.gathered(F64(gap.seconds))
      identical(@ready, F64(last.time - now) + monitor.route.dwell(boarders))
        and identical(@aboard, stop.staying(F64(last.aboard else 0)) + boarders)
    }
}

// The situation has each bus that's running and no other, with the holds on its run.
pub spec fn Situation.is_true_to(self, monitor: Monitor, ledger: Ledger, now: Time) -> Bool {
  opaque
  (every bus in @buses {
    monitor.running(bus.name, now) is some(last)
      and bus.follows_from(last, monitor, now)
      and bus.holds
        == ledger.holds.filter(hold => hold.bus == bus.name and monitor.is_on_present_run(hold))
      and bus.guessed_charge == monitor.guessed_charge(bus.name, ledger.holds)
  })
    and (every name: Text {
      if monitor.running(name, now) is not none {
        any bus in @buses { bus.name == name }
      }
    })
    and @served.size == monitor.visits.size
    and every stop, visits in monitor.visits {
      if visits.all.last() is some(last) { identical(@served[stop].time, F64(last.time - now)) }
    }
}

pub proof fn finished_holds_are_behind(
  situation: Situation,
  monitor: Monitor,
  ledger: Ledger,
  now: Time,
) {
  require situation.is_true_to(monitor, ledger, now)
  claim every bus in situation.buses, hold in bus.holds {
    not monitor.is_in_doubt(bus.name)
      and if monitor.has_finished(hold) {
        hold.stop < bus.stop and monitor.route.is_one_run(hold.stop, bus.stop)
      }
  }

  prove every bus in situation.buses, hold in bus.holds {
    hold.bus == bus.name and monitor.is_on_present_run(hold)
  }

  prove every bus in situation.buses { monitor.running(bus.name, now)?.stop == bus.stop }
}

pub fn Situation.of(monitor: Monitor, ledger: Ledger, now: Time) -> Situation {
  claim result.is_true_to(monitor, ledger, now)
  claim (result.unseen_stop is none) == every visits in monitor.visits { visits.all.size > 0 }

  // Riders at a stop that has had no bus are taken to have gathered since the first record.
  began = monitor.span?.first else now
  running = monitor.buses_in_service(now).sorted_by(last => last.bus[..])
  prove every name: Text {
    if monitor.running(name, now) is not none {
      any last in running { last.bus == name }
    }
  }

  served = monitor.visits.map(visits => {
    last = visits.all.last() else return Served { time: F64(began - now), bus: none }
    Served { time: F64(last.time - now), bus: running.find_where(bus => bus.bus == last.bus) }
  })

  // The log can be long, so it's searched once for all of the buses.
  present_holds = ledger.holds.filter(hold => monitor.is_on_present_run(hold))
  Situation {
    buses: running.map(last => estimate(monitor, ledger, present_holds, last, began, now)),
    served,
    unseen_stop: monitor.visits.find_where(visits => visits.all.is_empty()),
  }
}

// A record only says when a bus pulled in, so its boarding is worked out from the gap before it.
fn estimate(
  monitor: Monitor,
  ledger: Ledger,
  present_holds: [Hold],
  last: Arrival,
  began: Time,
  now: Time,
) -> Bus {
  proved require present_holds == ledger.holds.filter(hold => monitor.is_on_present_run(hold))
  claim result.follows_from(last, monitor, now)
  claim result.holds
    == ledger.holds.filter(hold => hold.bus == result.name and monitor.is_on_present_run(hold))
  claim result.guessed_charge == monitor.guessed_charge(result.name, ledger.holds)

  proof filters_combine(ledger.holds, monitor, last.bus)
  stop = monitor.route.stops[last.stop]
  gap = monitor.visits[last.stop].latest_gap(last.bus)
  boarders = stop.gathered(F64(gap?.seconds else (last.time - began)))
  fewest_brought = last.aboard else 0
  Bus {
    name: last.bus,
    trip: last.trip,
    is_between_trips: monitor.is_between_trips(last.bus),
    is_in_doubt: monitor.is_in_doubt(last.bus),
    stop: last.stop,
    gap,
    has_count: last.aboard is not none,
    ready: F64(last.time - now) + monitor.route.dwell(boarders),
    aboard: stop.staying(F64(fewest_brought)) + boarders,
    holds: present_holds.filter(hold => hold.bus == last.bus),
    guessed_charge: monitor.guessed_charge(last.bus, ledger.holds),
  }
}

proof fn filters_combine(holds: [Hold], monitor: Monitor, bus: Name) {
  claim holds.filter(hold => monitor.is_on_present_run(hold)).filter(hold => hold.bus == bus)
    == holds.filter(hold => hold.bus == bus and monitor.is_on_present_run(hold))

  if holds.size > 0 { filters_combine(holds[..holds.size - 1], monitor, bus) }
}

// Returns the situation as it would be if this bus were given one more hold.
pub fn Situation.with_hold(self, bus: Size, hold: Hold) -> Situation {
  claim identical(result, Situation { ..self, buses: result.buses })
  claim identical(result.buses, @buses.with_item_at(bus, result.buses[bus]))
  claim identical(result.buses[bus], Bus { ..@buses[bus], holds: result.buses[bus].holds })
  claim result.buses[bus].holds == @buses[bus].holds + [hold]

  var changed = copy self
  changed.buses[bus].holds.push(hold)
  changed
}

// Returns the situation as it would be if this bus hadn't been given one of its holds.
pub fn Situation.without_hold(self, bus: Size, hold: Hold) -> Situation {
  claim identical(result, Situation { ..self, buses: result.buses })
  claim identical(result.buses, @buses.with_item_at(bus, result.buses[bus]))
  claim identical(result.buses[bus], Bus { ..@buses[bus], holds: result.buses[bus].holds })
  claim result.buses[bus].holds == @buses[bus].holds.filter(other => other != hold)

  var changed = copy self
  changed.buses[bus].holds = @buses[bus].holds.filter(other => other != hold)
  changed
}

// Returns the first bus that's overdue, if any is.
pub fn Situation.overdue_bus(self, route: Route) -> read Bus? {
  @buses.first_where(bus => bus.is_overdue(route))
}

// Returns the situation as it would be if no overdue bus were coming. Their past arrivals stay.
pub fn Situation.without_overdue(self, route: Route) -> Situation {
  claim identical(result.buses, @buses.filter(bus => not bus.due(route) < -120.0))
  claim result.served.size == @served.size
  claim every stop, last in @served { identical(result.served[stop].time, last.time) }

  buses = @buses.filter(bus => not bus.is_overdue(route))
  served = @served.map(last => {
    leader = last.bus else return last
    Served { time: last.time, bus: buses.find_where(bus => bus.name == @buses[leader].name) }
  })

  Situation { buses, served, unseen_stop: @unseen_stop }
}

// Returns the buses' positions, starting with the one that's furthest around the loop. Between two
// stops, the one that's due sooner is in front, even if both are late.
pub fn Situation.running_order(self, route: Route) -> List<Size> {
  List
    .filled_by(@buses.size, position => Size(position))
    .sorted_by(position => { (-@buses[position].stop, @buses[position].due(route)) })
}

pub fn Bus.held_at(self, stop: Size) -> F64 {
  claim result >= 0.0
  claim result == F64(@holds.filter(hold => hold.stop == stop).sum(hold => hold.charged()))

  F64(@holds.sum(hold => if hold.stop == stop { hold.charged() } else { 0 }))
}

// Returns how many more seconds it may be held for. The limit covers both its trip's id, which
// another bus may have had, and its run, which may have had other ids.
pub fn Bus.allowance(self, ledger: Ledger) -> Int {
  claim result >= 0

  charged = @holds.sum(hold => hold.charged()) + @guessed_charge
  left_on_run = ledger.route.hold_limit_seconds - charged
  min(ledger.allowance(@trip), max(left_on_run, 0))
}

pub fn Bus.leaves(self) -> F64 { @ready + @held_at(@stop) }

// Returns when it should reach its next stop, which is in the past if it's running late.
pub fn Bus.due(self, route: Route) -> F64 { @leaves() + F64(route.stops[@stop].run_seconds) }

pub fn Bus.is_overdue(self, route: Route) -> Bool { @due(route) < -overdue_after }

spec fn Bus.has_yet_to_serve(self, hold: Hold) -> Bool {
  (hold.served else hold.seconds) > 0
    and (hold.stop > @stop or (hold.stop == @stop and @ready + @held_at(@stop) > 0.0))
}

// The served seconds run from the end of boarding at the hold's stop, and are rounded up.
pub spec fn Bus.has_served(self, hold: Hold, served: Int) -> Bool {
  if hold.stop != @stop or @ready >= 0.0 { return served == 0 }
  (-@ready).ceil().to_int() is some(stood) and served == min(stood, hold.seconds)
}

// A hold is open if the bus is serving it now, or has yet to. So one that's cancelled stays open
// until its served seconds are over.
fn Bus.is_open(self, hold: Hold) -> Bool {
  hold.charged() > 0 and (hold.stop > @stop or (hold.stop == @stop and @leaves() > 0.0))
}

// Returns its open hold. If it has several, one that stands comes before one that's cancelled.
pub fn Bus.open_hold(self) -> read Hold? {
  claim if result is some(hold) { @holds.has(hold) and @has_yet_to_serve(hold) }
  claim every hold in @holds {
    if @has_yet_to_serve(hold) {
      result is some(found) and (found.served is none or hold.served is not none)
    }
  }

  @holds.first_where(hold => @is_open(hold) and not hold.is_cancelled())
    else @holds.first_where(hold => @is_open(hold))
}

// Returns how much of an open hold the records show as served, rounded up.
pub fn Bus.seconds_served(self, hold: Hold) -> Int {
  claim @has_served(hold, result)
  claim if hold.stop == @stop { result == hold.seconds or F64(result) >= -@ready }

  if hold.stop != @stop or @ready >= 0.0 { return 0 }
  stood = (-@ready).ceil().to_int() else panic("a bus with an open hold has only just come")

  // It can have stood for longer if it has two holds here, under two of its run's ids.
  min(stood, hold.seconds)
}
