// What the offers have to be, in the terms that `offers` claims. The numbers are written out again,
// so that a slip in one of the code's constants can't change the rule too.
part of advice

// The bus is free to be held. It's boarding at that stop, or is forecast to get there within four
// minutes on its present trip, and `aboard` is the riders whom it would leave with, rounded up.
spec fn is_chance(chance: Chance, route: Route, situation: Situation, baseline: Forecast) -> Bool {
  opaque
  bus = situation.buses.get(chance.bus) else return false
  is_free = not bus.has_finished_trip and not bus.due(route) < -120.0 and every hold in bus.holds {
    hold.stop < bus.stop or (hold.stop == bus.stop and not bus.leaves() > 0.0)
  }

  is_there =
    chance.stop == bus.stop and bus.ready > 0.0 and bus.aboard.ceil().to_int() == chance.aboard
  is_due = any call in baseline.calls {
    call.bus == chance.bus
      and call.stop == chance.stop
      and call.is_on_this_trip
      and call.arrives <= 240.0
      and call.aboard.ceil().to_int() == chance.aboard
  }

  is_free and route.stops.get(chance.stop)?.is_approved == true and (is_there or is_due)
}

spec fn left_on_run(position: Size, route: Route, situation: Situation) -> Int {
  bus = situation.buses.get(position) else return 0
  route.hold_limit_seconds - bus.holds.sum(hold => hold.seconds)
}

// The offer is charged to its bus's own trip, which isn't finished and takes in that stop. The
// ledger would accept it, and it keeps the run within the limit. Its riders are the forecast's, and
// its saving is the difference between two forecasts.
pub spec fn is_sound(offer: Offer, ledger: Ledger, situation: Situation) -> Bool {
  bus = situation.buses.get(offer.bus) else return false
  aboard = Size.of(offer.aboard) else return false
  stop = offer.hold.stop
  without = project(ledger.route, situation)
  held = project(ledger.route, situation.with_hold(offer.bus, offer.hold))
  offer.hold.bus == bus.name
    and offer.hold.trip == bus.trip
    and not bus.has_finished_trip
    and (stop == bus.stop or is_ahead_on_trip(ledger.route, situation, offer.bus, stop))
    and ledger.refusal(offer.hold) is none
    and offer.hold.seconds <= left_on_run(offer.bus, ledger.route, situation)
    and is_chance(Chance { bus: offer.bus, stop, aboard }, ledger.route, situation, without)
    and offer.saved == without.waiting - held.waiting
}

// A length is worth trying if it's all that the trip has left, or is 30 seconds and some steps. A
// step is 15 seconds for every three minutes, or part of them, that the trip has left.
spec fn is_tried(seconds: Int, allowance: Int) -> Bool {
  0 < seconds <= allowance
    and (seconds == allowance
      or (seconds >= 30 and (seconds - 30) % (15 * ((allowance + 179) / 180)) == 0))
}

// Returns the waiting that a hold would save less its delay to those aboard, or 0 if it's against
// the rules.
spec fn gain_of(chance: Chance, seconds: Int, ledger: Ledger, situation: Situation) -> Int {
  opaque
  bus = situation.buses.get(chance.bus) else return 0
  hold = Hold { bus: bus.name, trip: bus.trip, stop: chance.stop, seconds }
  if ledger.refusal(hold) is not none { return 0 }
  held = project(ledger.route, situation.with_hold(chance.bus, hold))
  project(ledger.route, situation).waiting - held.waiting - chance.aboard * seconds
}

// No hold of this bus, at any of its chances and for any length that's tried, gains more than this.
spec fn is_unbeaten(gain: Int, bus: Size, ledger: Ledger, situation: Situation) -> Bool {
  opaque
  trip = situation.buses.get(bus)?.trip else return true
  allowance = min(ledger.allowance(trip), left_on_run(bus, ledger.route, situation))
  every chance: Chance, seconds: Int {
    if chance.bus == bus
        and is_chance(chance, ledger.route, situation, project(ledger.route, situation))
        and is_tried(seconds, allowance) {
      gain_of(chance, seconds, ledger, situation) <= gain
    }
  }
}

// Once every stop has had a bus, a bus goes without an offer only if no hold of it would gain
// anything, and an offer is the best that its bus could have.
pub spec fn misses_nothing(offers: [Offer], ledger: Ledger, situation: Situation) -> Bool {
  opaque
  situation.unseen_stop is not none or every bus in 0..situation.buses.size {
    is_unbeaten(0, bus, ledger, situation) or any offer in offers {
      offer.bus == bus and is_unbeaten(gain_in(offer), bus, ledger, situation)
    }
  }
}

spec fn gain_in(offer: Offer?) -> Int {
  if offer is some(made) { made.saved - made.aboard * made.hold.seconds } else { 0 }
}

spec fn is_baseline(baseline: Forecast, route: Route, situation: Situation) -> Bool {
  identical(baseline, project(route, situation)) and every call in baseline.calls {
    if call.is_on_this_trip { is_ahead_on_trip(route, situation, call.bus, call.stop) }
  }
}
