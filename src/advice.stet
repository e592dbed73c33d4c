// Decides which holds to offer. Each candidate is tried in a projection of its own, and the waiting
// that it saves is weighed against the delay to the riders aboard.
part advice_spec

import ./forecast { Forecast, is_ahead_on_trip, project }
import ./holds { Hold, Ledger }
import ./route { Route }
import ./situation { Situation }

// A hold is offered only this many seconds ahead, since a forecast is better nearer the time.
const notice = 240.0

// Holds are tried in steps of this many seconds, or in larger ones if there would be too many.
const length_step = 15
const max_lengths = 12

// A hold that's shorter than this is only tried if it's all that the trip has left.
const shortest_hold = 30

// `bus` is a position in `Situation.buses`, and `saved` is in seconds, summed over riders.
pub type Offer {
  pub readonly bus: Size,
  pub readonly hold: Hold,
  pub readonly aboard: Int,
  pub readonly saved: Int,
}
  // No offer exists unless it saves more waiting than it delays the riders aboard.
  claim @saved > @aboard * @hold.seconds
  // So none leaves those at the stops worse off, even if the bus is empty.
  claim @aboard >= 0 and @saved > 0

pub fn Offer.delay(self) -> Int { @aboard * @hold.seconds }

pub fn Offer.gain(self) -> Int { @saved - @delay() }

// An approved stop where a bus could be held soon, and the riders who would be aboard.
pub data Chance { bus: Size, stop: Size, aboard: Size }

// Returns the best hold for each bus that's worth holding, with the greatest gain first. Each is
// weighed as if none of the others were given.
pub fn offers(ledger: Ledger, situation: Situation) -> List<Offer> {
  claim every offer in result { is_sound(offer, ledger, situation) }
  claim misses_nothing(result, ledger, situation)

  if situation.unseen_stop is not none { return [] }
  baseline = project(ledger.route, situation)
  var found = List<Offer>()
  for bus in 0..situation.buses.size {
    invariant every done in 0..bus {
      is_unbeaten(0, done, ledger, situation) or any offer in found {
        offer.bus == done and is_unbeaten(gain_in(offer), done, ledger, situation)
      }
    }

    if best_offer(ledger, situation, baseline, bus) is some(offer) { found.push(offer) }
  }

  found.sorted_by(offer => -offer.gain())
}

fn best_offer(ledger: Ledger, situation: Situation, baseline: Forecast, bus: Size) -> Offer? {
  proved require is_baseline(baseline, ledger.route, situation)
  claim if result is some(offer) { offer.bus == bus and is_sound(offer, ledger, situation) }
  claim is_unbeaten(gain_in(result), bus, ledger, situation)

  candidates = chances(ledger.route, situation, baseline, bus)
  tried = lengths(situation.buses[bus].allowance(ledger))
  var best: Offer? = none
  for i, chance in candidates {
    invariant every done in candidates[..i], seconds in tried {
      gain_of(done, seconds, ledger, situation) <= gain_in(best)
    }

    spec before = gain_in(best)
    for j, seconds in tried {
      invariant if best is some(offer) { offer.bus == bus and is_sound(offer, ledger, situation) }
      invariant before <= gain_in(best)
      invariant every done in tried[..j] {
        gain_of(chance, done, ledger, situation) <= gain_in(best)
      }

      offer = weigh(ledger, situation, baseline, chance, seconds) else continue
      if best is some(other) and other.gain() >= offer.gain() { continue }
      best = offer
    }
  }

  best
}

fn weigh(
  ledger: Ledger,
  situation: Situation,
  baseline: Forecast,
  chance: Chance,
  seconds: Int,
) -> Offer? {
  proved require is_chance(chance, ledger.route, situation, baseline)
  proved require seconds <= left_on_run(chance.bus, ledger.route, situation)
  proved require is_baseline(baseline, ledger.route, situation)
  claim if result is some(offer) {
    offer.bus == chance.bus and is_sound(offer, ledger, situation)
  }

  claim gain_in(result) == max(gain_of(chance, seconds, ledger, situation), 0)

  bus = situation.buses[chance.bus]
  hold = Hold { bus: bus.name, trip: bus.trip, stop: chance.stop, seconds }
  if ledger.refusal(hold) is not none { return none }

  saved = baseline.waiting - project(ledger.route, situation.with_hold(chance.bus, hold)).waiting
  if saved <= chance.aboard * seconds { return none }
  Offer { bus: chance.bus, hold, aboard: chance.aboard, saved }
}

// The next trip has no id yet, so a hold on it couldn't be counted against its limit.
pub fn chances(
  route: Route,
  situation: Situation,
  baseline: Forecast,
  position: Size,
) -> List<Chance> {
  claim every chance in result {
    chance.bus == position and is_chance(chance, route, situation, baseline)
  }

  claim every chance: Chance {
    if chance.bus == position and is_chance(chance, route, situation, baseline) {
      result.has(chance)
    }
  }

  bus = situation.buses[position]
  if bus.has_finished_trip or bus.is_overdue(route) or bus.open_hold() is not none { return [] }

  var found = List<Chance>()
  if bus.ready > 0.0 {
    found.push(Chance { bus: position, stop: bus.stop, aboard: whole(bus.aboard) })
  }

  for call in baseline.calls {
    if call.bus == position and call.is_on_this_trip and call.arrives <= notice {
      found.push(Chance { bus: position, stop: call.stop, aboard: whole(call.aboard) })
    }
  }

  found.filter(chance => route.stops[chance.stop].is_approved)
}

// Rounds up, so that the delay to those aboard is never understated.
fn whole(riders: F64) -> Size {
  Size(riders.ceil().to_int() else panic("a route's numbers are bounded"))
}

// The last length is all that's left of the trip's allowance.
fn lengths(allowance: Int) -> List<Int> {
  claim every length: Int { result.has(length) == is_tried(length, allowance) }

  step = max(allowance.ceil_div(max_lengths), 1).round_up(length_step)
  var found = List<Int>()
  var seconds = shortest_hold
  while seconds < allowance {
    invariant seconds >= 30 and (seconds - 30) % step == 0
    invariant every length: Int {
      found.has(length) == (30 <= length < min(seconds, allowance) and (length - 30) % step == 0)
    }

    found.push(seconds)
    seconds += step
  }

  if allowance > 0 { found.push(allowance) }
  found
}
