// Decides which holds to offer. Each candidate is tried in a projection of its own, and the waiting
// that it saves is weighed against the delay to the riders aboard.
import ./forecast { Forecast, is_ahead_on_trip, project }
import ./holds { Hold, Ledger }
import ./route { Route }
import ./situation { Situation }

// A hold is offered only this many seconds ahead, since a forecast is better nearer the time.
const notice = 240.0

// Holds are tried in steps of this many seconds, or in larger ones if there would be too many.
const length_step = 15
const max_lengths = 12

// A hold that's shorter than this is only tried if it's all that the trip has left.
const shortest_hold = 30

// `bus` is a position in `Situation.buses`, and `saved` is in seconds, summed over riders.
pub type Offer {
  pub readonly bus: Size,
  pub readonly hold: Hold,
  pub readonly aboard: Int,
  pub readonly saved: Int,
}
  // No offer exists unless it saves more waiting than it delays the riders aboard.
  claim @saved > @aboard * @hold.seconds
  // So none leaves those at the stops worse off, even if the bus is empty.
  claim @aboard >= 0 and @saved > 0

pub fn Offer.delay(self) -> Int { @aboard * @hold.seconds }

pub fn Offer.gain(self) -> Int { @saved - @delay() }

// An approved stop where a bus could be held soon, and the riders who would be aboard.
pub data Chance { bus: Size, stop: Size, aboard: Size }

// The bus is free to be held. It's boarding at that stop, or is forecast to get there within four
// minutes on its present trip, and `aboard` is the riders whom it would leave with, rounded up.
spec fn is_chance(chance: Chance, route: Route, situation: Situation, baseline: Forecast) -> Bool {
  opaque
  bus = situation.buses.get(chance.bus) else return false
  is_free = not bus.has_finished_trip and not bus.due(route) < -120.0 and every hold in bus.holds {
    hold.stop < bus.stop or (hold.stop == bus.stop and not bus.leaves() > 0.0)
  }

  is_there =
    chance.stop == bus.stop and bus.ready > 0.0 and bus.aboard.ceil().to_int() == chance.aboard
  is_due = any call in baseline.calls {
    call.bus == chance.bus
      and call.stop == chance.stop
      and call.is_on_this_trip
      and call.arrives <= 240.0
      and call.aboard.ceil().to_int() == chance.aboard
  }

  is_free and route.stops.get(chance.stop)?.is_approved == true and (is_there or is_due)
}

// The offer is charged to its bus's own trip, which isn't finished and takes in that stop, and the
// ledger would accept it. Its riders are the forecast's, and its saving is the difference between
// two forecasts.
pub spec fn is_sound(offer: Offer, ledger: Ledger, situation: Situation) -> Bool {
  bus = situation.buses.get(offer.bus) else return false
  aboard = Size.of(offer.aboard) else return false
  stop = offer.hold.stop
  without = project(ledger.route, situation)
  held = project(ledger.route, situation.with_hold(offer.bus, offer.hold))
  offer.hold.bus == bus.name
    and offer.hold.trip == bus.trip
    and not bus.has_finished_trip
    and (stop == bus.stop or is_ahead_on_trip(ledger.route, situation, offer.bus, stop))
    and ledger.refusal(offer.hold) is none
    and is_chance(Chance { bus: offer.bus, stop, aboard }, ledger.route, situation, without)
    and offer.saved == without.waiting - held.waiting
}

// Returns the best hold for each bus that's worth holding, with the greatest gain first. Each is
// weighed as if none of the others were given.
pub fn offers(ledger: Ledger, situation: Situation) -> List<Offer> {
  claim every offer in result { is_sound(offer, ledger, situation) }

  if situation.unseen_stop is not none { return [] }
  baseline = project(ledger.route, situation)
  var found = List<Offer>()
  for bus in 0..situation.buses.size {
    if best_offer(ledger, situation, baseline, bus) is some(offer) { found.push(offer) }
  }

  found.sorted_by(offer => -offer.gain())
}

spec fn is_baseline(baseline: Forecast, route: Route, situation: Situation) -> Bool {
  identical(baseline, project(route, situation)) and every call in baseline.calls {
    if call.is_on_this_trip { is_ahead_on_trip(route, situation, call.bus, call.stop) }
  }
}

fn best_offer(ledger: Ledger, situation: Situation, baseline: Forecast, bus: Size) -> Offer? {
  proved require is_baseline(baseline, ledger.route, situation)
  claim if result is some(offer) { is_sound(offer, ledger, situation) }

  var best: Offer? = none
  for chance in chances(ledger.route, situation, baseline, bus) {
    for seconds in lengths(ledger.allowance(situation.buses[bus].trip)) {
      offer = weigh(ledger, situation, baseline, chance, seconds) else continue
      if best is some(other) and other.gain() >= offer.gain() { continue }
      best = offer
    }
  }

  best
}

fn weigh(
  ledger: Ledger,
  situation: Situation,
  baseline: Forecast,
  chance: Chance,
  seconds: Int,
) -> Offer? {
  proved require is_chance(chance, ledger.route, situation, baseline)
  proved require is_baseline(baseline, ledger.route, situation)
  claim if result is some(offer) { is_sound(offer, ledger, situation) }

  bus = situation.buses[chance.bus]
  hold = Hold { bus: bus.name, trip: bus.trip, stop: chance.stop, seconds }
  if ledger.refusal(hold) is not none { return none }

  saved = baseline.waiting - project(ledger.route, situation.with_hold(chance.bus, hold)).waiting
  if saved <= chance.aboard * seconds { return none }
  Offer { bus: chance.bus, hold, aboard: chance.aboard, saved }
}

// The next trip has no id yet, so a hold on it couldn't be counted against its limit.
pub fn chances(
  route: Route,
  situation: Situation,
  baseline: Forecast,
  position: Size,
) -> List<Chance> {
  claim every chance in result {
    chance.bus == position and is_chance(chance, route, situation, baseline)
  }

  bus = situation.buses[position]
  if bus.has_finished_trip or bus.is_overdue(route) or bus.open_hold() is not none { return [] }

  var found = List<Chance>()
  if bus.ready > 0.0 {
    found.push(Chance { bus: position, stop: bus.stop, aboard: whole(bus.aboard) })
  }

  for call in baseline.calls {
    if call.bus == position and call.is_on_this_trip and call.arrives <= notice {
      found.push(Chance { bus: position, stop: call.stop, aboard: whole(call.aboard) })
    }
  }

  found.filter(chance => route.stops[chance.stop].is_approved)
}

// Rounds up, so that the delay to those aboard is never understated.
fn whole(riders: F64) -> Size {
  Size(riders.ceil().to_int() else panic("a route's numbers are bounded"))
}

// The last length is all that's left of the trip's allowance.
fn lengths(allowance: Int) -> List<Int> {
  step = max(allowance.ceil_div(max_lengths), 1).round_up(length_step)
  var found = List<Int>()
  for seconds in shortest_hold..allowance by step { found.push(seconds) }
  if allowance > 0 { found.push(allowance) }
  found
}
