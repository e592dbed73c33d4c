// Decides which holds to offer. Each candidate is tried in a projection of its own, and the waiting
// that it saves is weighed against the delay to the riders aboard.
//
// Nobody can tell a breakdown from a jam. So while any bus is overdue, each candidate is weighed
// again without the overdue buses, and has to be worthwhile both ways.
//
// A hold that's been given is weighed in the same way until it begins, and is marked if it no
// longer helps. If its bus has lost its count since, it's weighed with the fewest riders that could
// be aboard, so it's marked only if it would be with any count.
part advice_spec

import ./forecast { Forecast, is_ahead_on_trip, project }
import ./holds { Hold, Ledger }
import ./route { Name, Route }
import ./situation { Bus, Situation }

// A hold is offered only this many seconds ahead, since a forecast is better nearer the time.
const notice = 240.0

// Holds are tried in steps of this many seconds, or in larger ones if there would be too many.
const length_step = 15
const max_lengths = 12

// A hold that's shorter than this is only tried if it's all that the trip has left.
const shortest_hold = 30

// A hold is marked once it costs this many rider-seconds more than it saves.
const least_marked_loss = 60

// What a hold does in one forecast. It saves waiting, in seconds summed over riders, which may be
// negative, and it delays the riders aboard. `bus` is a position in `Situation.buses`.
pub type Balance {
  pub readonly bus: Size,
  pub readonly hold: Hold,
  pub readonly aboard: Size,
  pub readonly saved: Int,
}

pub fn Balance.delay(self) -> Int { @aboard * @hold.seconds }

pub fn Balance.gain(self) -> Int { @saved - @delay() }

// Advice to give a hold, and advice to cancel one.
pub type Offer = Balance where it.gain() > 0
pub type Mark = Balance where it.gain() <= -least_marked_loss

// An approved stop where a bus could be held soon, and the riders who would be aboard.
data Chance { bus: Size, stop: Size, aboard: Size }

// Why a bus has no offer.
pub type NoOffer =
  | between_trips  // its next trip has no id yet, to count a hold against
  | in_doubt
  | open_hold(Hold)
  | overdue
  | unseen_stop(Size)
  | nothing_left
  | no_count  // it may be full, so no hold is known to be worth the delay
  | no_chance
  | other_overdue(bus: Name)  // a hold would pay if the overdue buses came
  | not_worthwhile

// The route as it would be if none of its overdue buses were coming.
data Breakdown { situation: Situation, baseline: Forecast }

// Returns none if no bus is overdue.
fn Breakdown.of(route: Route, situation: Situation) -> Breakdown? {
  claim is_breakdown(result, route, situation)

  if situation.overdue_bus(route) is none { return none }
  remaining = situation.without_overdue(route)
  Breakdown { baseline: project(route, remaining), situation: remaining }
}

// Returns the best hold for each bus that's worth holding, with the greatest gain first. Each is
// weighed as if none of the others were given.
pub fn offers(ledger: Ledger, situation: Situation) -> List<Offer> {
  claim every offer in result { is_sound(offer, ledger, situation) }
  claim misses_nothing(result, ledger, situation)

  // Each saves more waiting than it delays the riders aboard. So none leaves those at the stops
  // worse off, even if the bus is empty.
  claim every offer in result {
    offer.saved > offer.aboard * offer.hold.seconds and offer.saved > 0
  }

  // A stop that has had no bus is an obstacle for every bus, so no forecast is needed.
  if situation.unseen_stop is not none { return [] }
  baseline = project(ledger.route, situation)
  breakdown = Breakdown.of(ledger.route, situation)
  var found = List<Offer>()
  for bus in 0..situation.buses.size {
    invariant every done in 0..bus {
      is_unbeaten(0, done, ledger, situation) or any offer in found {
        offer.bus == done and is_unbeaten(gain_in(offer), done, ledger, situation)
      }
    }

    if best_offer(ledger, situation, baseline, breakdown, bus) is some(offer) { found.push(offer) }
  }

  found.sorted_by(offer => -offer.gain())
}

// Returns what rules out any hold of a bus, before one is weighed. If several things do, it's the
// first, so they're in the order in which the controller should hear of them.
fn obstacle(ledger: Ledger, situation: Situation, position: Size) -> NoOffer? {
  claim (result is none)
    == (is_free(situation.buses[position], ledger.route)
      and situation.unseen_stop is none
      and situation.buses[position].allowance(ledger) > 0)

  bus = situation.buses[position]
  if bus.is_between_trips { return :between_trips }
  if bus.is_in_doubt { return :in_doubt }
  if bus.open_hold() is some(hold) { return :open_hold(hold) }
  if bus.is_overdue(ledger.route) { return :overdue }
  if situation.unseen_stop is some(stop) { return :unseen_stop(stop) }
  if bus.allowance(ledger) == 0 { return :nothing_left }
  if bus.has_count { none } else { :no_count }
}

// Takes a bus that `offers` has left out. `baseline` is the situation's forecast.
pub fn why_no_offer(
  ledger: Ledger,
  situation: Situation,
  baseline: Forecast,
  bus: Size,
) -> NoOffer {
  if obstacle(ledger, situation, bus) is some(reason) { return reason }
  candidates = chances(ledger.route, situation, baseline, bus)
  if candidates.is_empty() { return :no_chance }

  overdue = situation.overdue_bus(ledger.route) else return :not_worthwhile
  tried = lengths(situation.buses[bus].allowance(ledger))
  pays_if_all_come = candidates.any(chance => {
    tried.any(
      seconds => offer_if_all_come(ledger, situation, baseline, chance, seconds) is not none
    )
  })

  if pays_if_all_come { :other_overdue(overdue.name) } else { :not_worthwhile }
}

fn best_offer(
  ledger: Ledger,
  situation: Situation,
  baseline: Forecast,
  breakdown: Breakdown?,
  bus: Size,
) -> Offer? {
  proved require is_baseline(baseline, ledger.route, situation)
  proved require is_breakdown(breakdown, ledger.route, situation)
  claim if result is some(offer) { offer.bus == bus and is_sound(offer, ledger, situation) }
  claim if situation.unseen_stop is none { is_unbeaten(gain_in(result), bus, ledger, situation) }

  if obstacle(ledger, situation, bus) is not none { return none }
  candidates = chances(ledger.route, situation, baseline, bus)
  tried = lengths(situation.buses[bus].allowance(ledger))
  var best: Offer? = none
  for i, chance in candidates {
    invariant every done in candidates[..i], seconds in tried {
      gain_of(done, seconds, ledger, situation) <= gain_in(best)
    }

    spec before = gain_in(best)
    for j, seconds in tried {
      invariant if best is some(offer) { offer.bus == bus and is_sound(offer, ledger, situation) }
      invariant before <= gain_in(best)
      invariant every done in tried[..j] {
        gain_of(chance, done, ledger, situation) <= gain_in(best)
      }

      offer = offer_at(ledger, situation, baseline, breakdown, chance, seconds) else continue
      if best is some(other) and other.gain() >= offer.gain() { continue }
      best = offer
    }
  }

  best
}

fn offer_at(
  ledger: Ledger,
  situation: Situation,
  baseline: Forecast,
  breakdown: Breakdown?,
  chance: Chance,
  seconds: Int,
) -> Offer? {
  proved require is_chance(chance, ledger.route, situation, baseline)
  proved require seconds <= left_on_run(chance.bus, ledger.route, situation)
  proved require is_baseline(baseline, ledger.route, situation)
  proved require is_breakdown(breakdown, ledger.route, situation)
  claim if result is some(offer) {
    offer.bus == chance.bus
      and keeps_rules(offer, ledger, situation)
      and is_weighed_at(chance, offer, ledger.route, situation)
  }

  claim gain_in(result) == max(gain_of(chance, seconds, ledger, situation), 0)

  // A second weighing can only gain less, so its forecast is saved for holds that pass the first.
  usual = try offer_if_all_come(ledger, situation, baseline, chance, seconds)
  Offer.of(weigh_again(ledger.route, breakdown, usual))
}

fn offer_if_all_come(
  ledger: Ledger,
  situation: Situation,
  baseline: Forecast,
  chance: Chance,
  seconds: Int,
) -> Offer? {
  bus = situation.buses[chance.bus]
  hold = Hold { bus: bus.name, trip: bus.trip, stop: chance.stop, seconds }
  if ledger.refusal(hold) is not none { return none }
  Offer.of(weigh(ledger.route, situation, baseline, chance.bus, hold, chance.aboard))
}

// `baseline` is the situation's forecast, and neither has the hold.
fn weigh(
  route: Route,
  situation: Situation,
  baseline: Forecast,
  bus: Size,
  hold: Hold,
  aboard: Size,
) -> Balance {
  saved = baseline.waiting - project(route, situation.with_hold(bus, hold)).waiting
  Balance { bus, hold, aboard, saved }
}

// Weighs a hold without the overdue buses too, if there are any. Returns whichever weighing gains
// less, or the usual one on a tie.
fn weigh_again(route: Route, breakdown: Breakdown?, usual: Balance) -> Balance {
  rest = breakdown else return usual
  hold = usual.hold
  bus = rest.situation.buses.find_where(other => other.name == hold.bus)
    else panic("an overdue bus's holds aren't weighed")

  // A hold saves nothing at a stop that the bus no longer reaches within the forecast.
  second = if aboard_at(hold.stop, bus, rest.situation, rest.baseline) is some(aboard) {
    weigh(route, rest.situation, rest.baseline, bus, hold, aboard)
  } else {
    Balance { bus, hold, aboard: 0, saved: 0 }
  }

  if second.gain() < usual.gain() { Balance { ..second, bus: usual.bus } } else { usual }
}

// Returns the riders whom a bus leaves a stop with, if it's there or gets there within the
// forecast.
fn aboard_at(stop: Size, position: Size, situation: Situation, baseline: Forecast) -> Size? {
  bus = situation.buses[position]
  whole(
    if stop == bus.stop { bus.aboard } else { try baseline.call_on_trip(position, stop)?.aboard }
  )
}

// Returns the holds that no longer help, with the greatest loss first, and then in order of bus.
pub fn marks(route: Route, situation: Situation) -> List<Mark> {
  claim are_due(result, route, situation)
  claim every mark in result { mark.aboard * mark.hold.seconds >= mark.saved + 60 }

  if situation.unseen_stop is not none { return [] }
  var found = List<Mark>()
  for bus in 0..situation.buses.size {
    invariant every mark in found { is_due(mark, route, situation) }
    invariant every done in 0..bus {
      losing_weighing(done, route, situation) is none or any mark in found { mark.bus == done }
    }

    if mark_for(route, situation, bus) is some(mark) { found.push(mark) }
  }

  found.sorted_by(mark => mark.gain())
}

fn mark_for(route: Route, situation: Situation, position: Size) -> Mark? {
  claim if result is some(mark) {
    mark.bus == position and is_due(mark, route, situation)
  } else {
    losing_weighing(position, route, situation) is none
  }

  bus = situation.buses[position]
  hold = try bus.open_hold()
  if hold.is_cancelled() or bus.seconds_served(hold) > 0 or bus.is_overdue(route) { return none }

  prove hold.stop != bus.stop or bus.ready >= 0.0
  unheld = situation.without_hold(position, hold)
  baseline = project(route, unheld)
  aboard = aboard_at(hold.stop, position, unheld, baseline) else 0
  usual = weigh(route, unheld, baseline, position, hold, aboard)
  balance = weigh_again(route, Breakdown.of(route, unheld), usual)
  prove second_look(hold, position, route, situation)
    == Weighing { saved: balance.saved, aboard: balance.aboard }
  Mark.of(balance)
}

// Returns where a bus that has no obstacle could be held.
fn chances(route: Route, situation: Situation, baseline: Forecast, position: Size) -> List<Chance> {
  proved require position < situation.buses.size and is_free(situation.buses[position], route)
  claim every chance in result {
    chance.bus == position and is_chance(chance, route, situation, baseline)
  }

  claim every chance: Chance {
    if chance.bus == position and is_chance(chance, route, situation, baseline) {
      result.has(chance)
    }
  }

  bus = situation.buses[position]
  var found = List<Chance>()
  if bus.ready > 0.0 {
    found.push(Chance { bus: position, stop: bus.stop, aboard: whole(bus.aboard) })
  }

  for call in baseline.calls {
    if call.bus == position and call.is_on_this_trip and call.arrives <= notice {
      found.push(Chance { bus: position, stop: call.stop, aboard: whole(call.aboard) })
    }
  }

  found.filter(chance => route.stops[chance.stop].is_approved)
}

// Rounds up, so that the delay to those aboard is never understated.
fn whole(riders: F64) -> Size {
  Size(riders.ceil().to_int() else panic("a route's numbers are bounded"))
}

// The last length is all that's left of the trip's allowance.
fn lengths(allowance: Int) -> List<Int> {
  claim every length: Int { result.has(length) == is_tried(length, allowance) }

  step = max(allowance.ceil_div(max_lengths), 1).round_up(length_step)
  var found = List<Int>()
  var seconds = shortest_hold
  while seconds < allowance {
    invariant seconds >= 30 and (seconds - 30) % step == 0
    invariant every length: Int {
      found.has(length) == (30 <= length < min(seconds, allowance) and (length - 30) % step == 0)
    }

    found.push(seconds)
    seconds += step
  }

  if allowance > 0 { found.push(allowance) }
  found
}
