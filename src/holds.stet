// The holds that have been given. A hold exists only once it's in a Ledger, so the rules about
// where and how long are all here.
import ./route { Name, Route }
import ./visits { Time }

pub data Hold {
  bus: Name,
  trip: Name,
  stop: Size,
  // The length that was given.
  seconds: Int,
  // None unless the hold has been cancelled.
  served: Int? = none,
  // None if it's only offered, or if its time in the log can't be read.
  given_at: Time? = none,
}

// Returns how long the hold lasts, which is what its trip and run are charged.
pub fn Hold.charged(self) -> Int {
  claim result == if @served is some(served) { served } else { @seconds }

  @served else @seconds
}

pub fn Hold.is_cancelled(self) -> Bool { @served is not none }

pub table Refusal   | message: Str {
  not_approved      | "that stop isn't approved for holds"
  no_length         | "a hold has to last at least a second"
  over_limit        | "it would take that trip over its limit"
  already_held      | "that trip already has a hold at that stop"
  bad_served        | "the seconds served have to be from 0 to the hold's length"
  already_cancelled | "that hold is already cancelled"
}

pub Refusal is Shown {
  fn text(self) -> Text { "{@message}" }
}

pub type Ledger {
  pub readonly route: Route,
  pub readonly holds: List<Hold> = [],
  by_trip: Map<Text, List<Hold>> = Map(),
}
  // A bus is only ever held at an approved stop.
  claim every hold in @holds {
    hold.stop < @route.stops.size and @route.stops[hold.stop].is_approved
  }
  // The holds on one trip never add up to more than the limit, and none cancels another out.
  claim every hold in @holds { hold.seconds > 0 and 0 <= hold.charged() <= hold.seconds }
  claim every trip: Text { held_on(@holds, trip) <= @route.hold_limit_seconds }
  // The index, which keeps a long log quick to load, is never out of date.
  claim every trip: Text {
    (@by_trip.get(trip) else []) == @holds.filter(hold => hold.trip == trip)
  }

pub spec fn held_on(holds: [Hold], trip: Str) -> Int {
  holds.sum(hold => if hold.trip == trip { hold.charged() } else { 0 })
}

pub fn Ledger.new(take route: Route) -> Ledger { Ledger { route } }

fn Ledger.holds_of(self, trip: Str) -> [Hold] { @by_trip.get(trip) else [] }

// Returns how many more seconds this trip may be held for.
pub fn Ledger.allowance(self, trip: Str) -> Int {
  claim result == @route.hold_limit_seconds - held_on(@holds, trip)

  @route.hold_limit_seconds - @holds_of(trip).sum(hold => hold.charged())
}

// Returns the hold that has used this stop. One that was cancelled before it began hasn't.
pub fn Ledger.find(self, trip: Str, stop: Size) -> read Hold? {
  @holds_of(trip).first_where(hold => hold.stop == stop and hold.charged() > 0)
}

pub fn Ledger.refusal(self, hold: Hold) -> Refusal? {
  claim (result is none)
    == (hold.stop < @route.stops.size
      and @route.stops[hold.stop].is_approved
      and 0 < hold.seconds
      and 0 <= hold.charged() <= hold.seconds
      and held_on(@holds, hold.trip) + hold.charged() <= @route.hold_limit_seconds
      and (hold.served == 0 or every other in @holds {
        other.trip != hold.trip or other.stop != hold.stop or other.served == 0
      }))

  if hold.stop >= @route.stops.size or not @route.stops[hold.stop].is_approved {
    return :not_approved
  }

  if hold.seconds <= 0 { return :no_length }
  if not 0 <= hold.charged() <= hold.seconds { return :bad_served }
  if hold.charged() > 0 and @find(hold.trip, hold.stop) is not none { return :already_held }
  if hold.charged() > @allowance(hold.trip) { :over_limit } else { none }
}

pub fn Ledger.add(edit self, hold: Hold) {
  claim succeeds == ((old self).refusal(hold) is none)
  claim @holds == if succeeds { old @holds + [hold] } else { old @holds }
  claim identical(@route, old @route)

  if @refusal(hold) is some(reason) { fail reason }
  @holds.push(hold)
  @by_trip.get_or_insert(hold.trip, []).push(hold)
}

// Cuts the hold at this position in `holds` short, and frees the rest of its seconds.
pub fn Ledger.cancel(edit self, position: Size, served: Int) {
  require position < @holds.size

  spec before = (old @holds)[position]
  claim succeeds == (before.served is none and 0 <= served <= before.seconds)
  claim if succeeds { @holds == with_cancelled(old @holds, position, served) }
  claim if fails { @holds == old @holds }
  claim identical(@route, old @route)

  hold = @holds[position]
  if hold.is_cancelled() { fail Refusal.already_cancelled }
  if not 0 <= served <= hold.seconds { fail Refusal.bad_served }
  @holds[position].served = served
  @by_trip[hold.trip] = @holds.filter(other => other.trip == hold.trip)
}

// One hold has its served seconds filled in, and nothing else changes.
pub spec fn with_cancelled(holds: [Hold], position: Int, served: Int) -> [Hold] {
  hold = holds.get(position) else return holds
  holds.with_item_at(position, Hold { ..hold, served })
}
