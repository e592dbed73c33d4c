// What the offers and the marks have to be, in the terms that `offers` and `marks` claim. The
// numbers are written out again, so that a slip in one of the code's constants can't change the
// rule too.
part of advice

// The bus's trip and count are known, it isn't overdue, and it has no hold still to serve.
spec fn is_free(bus: Bus, route: Route) -> Bool {
  is_known = not bus.is_between_trips and not bus.is_in_doubt and bus.has_count
  is_known and not bus.due(route) < -120.0 and every hold in bus.holds {
    hold.charged() == 0
      or hold.stop < bus.stop
      or (hold.stop == bus.stop and not bus.leaves() > 0.0)
  }
}

// The bus is free to be held. It's boarding at that stop, or is forecast to get there within four
// minutes on its present trip, and `aboard` is the riders whom it would leave with, rounded up.
spec fn is_chance(chance: Chance, route: Route, situation: Situation, baseline: Forecast) -> Bool {
  opaque
  bus = situation.buses.get(chance.bus) else return false
  is_there =
    chance.stop == bus.stop and bus.ready > 0.0 and bus.aboard.ceil().to_int() == chance.aboard
  is_due = any call in baseline.calls {
    call.bus == chance.bus
      and call.stop == chance.stop
      and call.is_on_this_trip
      and call.arrives <= 240.0
      and call.aboard.ceil().to_int() == chance.aboard
  }

  is_free(bus, route) and route.stops.get(chance.stop)?.is_approved == true and (is_there or is_due)
}

spec fn left_on_run(position: Size, route: Route, situation: Situation) -> Int {
  bus = situation.buses.get(position) else return 0
  route.hold_limit_seconds - bus.holds.sum(hold => hold.charged()) - bus.guessed_charge
}

// The offer is charged to its bus's own trip, which isn't finished or in doubt, and takes in that
// stop. Its bus has a count, the ledger would accept it, and it keeps the run within the limit.
spec fn keeps_rules(offer: Offer, ledger: Ledger, situation: Situation) -> Bool {
  bus = situation.buses.get(offer.bus) else return false
  stop = offer.hold.stop
  offer.hold.bus == bus.name
    and offer.hold.trip == bus.trip
    and offer.hold.served is none
    and not bus.is_between_trips
    and not bus.is_in_doubt
    and bus.has_count
    and (stop == bus.stop or is_ahead_on_trip(ledger.route, situation, offer.bus, stop))
    and ledger.refusal(offer.hold) is none
    and offer.hold.seconds <= left_on_run(offer.bus, ledger.route, situation)
}

// The waiting that a hold saves in one forecast, and the riders whom that has aboard for it.
spec data Weighing { saved: Int, aboard: Int }

spec fn Weighing.gain(self, hold: Hold) -> Int { @saved - @aboard * hold.seconds }

spec fn saved_by(hold: Hold, bus: Size, route: Route, situation: Situation) -> Int {
  project(route, situation).waiting - project(route, situation.with_hold(bus, hold)).waiting
}

spec fn has_overdue_bus(route: Route, situation: Situation) -> Bool {
  any bus in situation.buses { bus.due(route) < -120.0 }
}

// Weighs a hold as if no overdue bus were coming. It saves nothing if its bus wouldn't get there.
spec fn weighing_without_overdue(hold: Hold, route: Route, situation: Situation) -> Weighing {
  opaque
  nothing = Weighing { saved: 0, aboard: 0 }
  rest = situation.without_overdue(route)
  position = rest.buses.find_where(bus => bus.name == hold.bus) else return nothing
  bus = rest.buses[position]
  call = project(route, rest).calls.first_where(next => {
    next.bus == position and next.stop == hold.stop and next.is_on_this_trip
  })

  riders = (if hold.stop == bus.stop { some(bus.aboard) } else { call?.aboard }) else return nothing
  aboard = riders.ceil().to_int() else return nothing
  Weighing { saved: saved_by(hold, position, route, rest), aboard }
}

// While a bus is overdue, a hold is weighed both ways, and the smaller gain counts.
spec fn weighing_of(chance: Chance, hold: Hold, route: Route, situation: Situation) -> Weighing {
  usual = Weighing { saved: saved_by(hold, chance.bus, route, situation), aboard: chance.aboard }
  if not has_overdue_bus(route, situation) { return usual }
  other = weighing_without_overdue(hold, route, situation)
  if other.gain(hold) < usual.gain(hold) { other } else { usual }
}

// The offer is for that chance, and has the figures of the weighing that counts.
spec fn is_weighed_at(chance: Chance, offer: Offer, route: Route, situation: Situation) -> Bool {
  opaque
  chance.bus == offer.bus
    and chance.stop == offer.hold.stop
    and is_chance(chance, route, situation, project(route, situation))
    and weighing_of(chance, offer.hold, route, situation)
      == Weighing { saved: offer.saved, aboard: offer.aboard }
}

pub spec fn is_sound(offer: Offer, ledger: Ledger, situation: Situation) -> Bool {
  keeps_rules(offer, ledger, situation)
    and any chance: Chance { is_weighed_at(chance, offer, ledger.route, situation) }
}

// No offer adds to the riders' time, whether or not the overdue buses are coming.
pub proof fn an_offer_pays_either_way(offer: Offer, ledger: Ledger, situation: Situation) {
  require is_sound(offer, ledger, situation)

  spec route = ledger.route
  claim any chance: Chance {
    chance.bus == offer.bus
      and chance.stop == offer.hold.stop
      and is_chance(chance, route, situation, project(route, situation))
      and saved_by(offer.hold, offer.bus, route, situation) > chance.aboard * offer.hold.seconds
  }

  claim if has_overdue_bus(route, situation) {
    weighing_without_overdue(offer.hold, route, situation).gain(offer.hold) > 0
  }
}

// A length is worth trying if it's all that the trip has left, or is 30 seconds and some steps. A
// step is 15 seconds for every three minutes, or part of them, that the trip has left.
spec fn is_tried(seconds: Int, allowance: Int) -> Bool {
  0 < seconds <= allowance
    and (seconds == allowance
      or (seconds >= 30 and (seconds - 30) % (15 * ((allowance + 179) / 180)) == 0))
}

// Returns the waiting that a hold would save less its delay to those aboard, or 0 if it's against
// the rules.
spec fn gain_of(chance: Chance, seconds: Int, ledger: Ledger, situation: Situation) -> Int {
  opaque
  bus = situation.buses.get(chance.bus) else return 0
  hold = Hold { bus: bus.name, trip: bus.trip, stop: chance.stop, seconds }
  if ledger.refusal(hold) is not none { return 0 }
  weighing_of(chance, hold, ledger.route, situation).gain(hold)
}

// No hold of this bus, at any of its chances and for any length that's tried, gains more than this.
spec fn is_unbeaten(gain: Int, bus: Size, ledger: Ledger, situation: Situation) -> Bool {
  opaque
  trip = situation.buses.get(bus)?.trip else return true
  allowance = min(ledger.allowance(trip), left_on_run(bus, ledger.route, situation))
  every chance: Chance, seconds: Int {
    if chance.bus == bus
        and is_chance(chance, ledger.route, situation, project(ledger.route, situation))
        and is_tried(seconds, allowance) {
      gain_of(chance, seconds, ledger, situation) <= gain
    }
  }
}

// Once every stop has had a bus, a bus goes without an offer only if no hold of it would gain
// anything, and an offer is the best that its bus could have.
pub spec fn misses_nothing(offers: [Offer], ledger: Ledger, situation: Situation) -> Bool {
  opaque
  situation.unseen_stop is not none or every bus in 0..situation.buses.size {
    is_unbeaten(0, bus, ledger, situation) or any offer in offers {
      offer.bus == bus and is_unbeaten(gain_in(offer), bus, ledger, situation)
    }
  }
}

// Weighs a hold that's been given just as an offer of it would be, if its bus didn't have it.
spec fn second_look(hold: Hold, position: Size, route: Route, situation: Situation) -> Weighing? {
  unheld = situation.without_hold(position, hold)
  bus = try unheld.buses.get(position)
  call = project(route, unheld).calls.first_where(next => {
    next.bus == position and next.stop == hold.stop and next.is_on_this_trip
  })

  riders = if hold.stop == bus.stop { some(bus.aboard) } else { call?.aboard }
  aboard = if riders is some(count) { try Size.of(try count.ceil().to_int()) } else { 0 }
  weighing_of(Chance { bus: position, stop: hold.stop, aboard }, hold, route, unheld)
}

// Returns the figures of a bus's open hold, if that has yet to begin and loses a rider-minute.
spec fn losing_weighing(position: Size, route: Route, situation: Situation) -> Weighing? {
  opaque
  bus = try situation.buses.get(position)
  hold = try bus.open_hold()
  if hold.served is not none or bus.due(route) < -120.0 { return none }
  if hold.stop == bus.stop and not bus.ready >= 0.0 { return none }
  weighing = try second_look(hold, position, route, situation)
  if weighing.gain(hold) <= -60 { weighing } else { none }
}

spec fn is_due(mark: Mark, route: Route, situation: Situation) -> Bool {
  situation.buses.get(mark.bus)?.open_hold() == mark.hold
    and losing_weighing(mark.bus, route, situation)
      == Weighing { saved: mark.saved, aboard: mark.aboard }
}

// Once every stop has had a bus, the losing holds are marked, and no others.
pub spec fn are_due(marks: [Mark], route: Route, situation: Situation) -> Bool {
  opaque
  if situation.unseen_stop is not none { return marks.size == 0 }
  (every mark in marks { is_due(mark, route, situation) })
    and every bus in 0..situation.buses.size {
      losing_weighing(bus, route, situation) is none or any mark in marks { mark.bus == bus }
    }
}

// No mark is on a hold that's worthwhile, or that has begun.
pub proof fn a_marked_hold_is_not_worthwhile(marks: [Mark], route: Route, situation: Situation) {
  require are_due(marks, route, situation)

  claim every mark in marks {
    second_look(mark.hold, mark.bus, route, situation) is some(weighing)
      and weighing.saved < weighing.aboard * mark.hold.seconds
      and situation.buses[mark.bus].has_served(mark.hold, 0)
  }
}

spec fn gain_in(offer: Offer?) -> Int {
  if offer is some(made) { made.saved - made.aboard * made.hold.seconds } else { 0 }
}

spec fn is_baseline(baseline: Forecast, route: Route, situation: Situation) -> Bool {
  identical(baseline, project(route, situation)) and every call in baseline.calls {
    if call.is_on_this_trip { is_ahead_on_trip(route, situation, call.bus, call.stop) }
  }
}

spec fn is_breakdown(breakdown: Breakdown?, route: Route, situation: Situation) -> Bool {
  rest = breakdown else return not has_overdue_bus(route, situation)
  has_overdue_bus(route, situation)
    and identical(rest.situation, situation.without_overdue(route))
    and identical(rest.baseline, project(route, rest.situation))
}
