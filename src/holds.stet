// The holds that have been given. A hold exists only once it's in a Ledger, so the rules about
// where and how long are all here.
import ./route { Name, Route }

pub data Hold { bus: Name, trip: Name, stop: Size, seconds: Int }

pub table Refusal | message: Str {
  not_approved    | "that stop isn't approved for holds"
  no_length       | "a hold has to last at least a second"
  over_limit      | "it would take that trip over its limit"
  already_held    | "that trip already has a hold at that stop"
}

pub Refusal is Shown {
  fn text(self) -> Text { "{@message}" }
}

pub type Ledger {
  pub readonly route: Route,
  pub readonly holds: List<Hold> = [],
  by_trip: Map<Text, List<Hold>> = Map(),
}
  // A bus is only ever held at an approved stop.
  claim every hold in @holds {
    hold.stop < @route.stops.size and @route.stops[hold.stop].is_approved
  }
  // The holds on one trip never add up to more than the limit, and none cancels another out.
  claim every hold in @holds { hold.seconds > 0 }
  claim every trip: Text { held_on(@holds, trip) <= @route.hold_limit_seconds }
  // The index, which keeps a long log quick to load, is never out of date.
  claim every trip: Text {
    (@by_trip.get(trip) else []) == @holds.filter(hold => hold.trip == trip)
  }

pub spec fn held_on(holds: [Hold], trip: Str) -> Int {
  holds.sum(hold => if hold.trip == trip { hold.seconds } else { 0 })
}

pub fn Ledger.new(take route: Route) -> Ledger { Ledger { route } }

fn Ledger.holds_of(self, trip: Str) -> [Hold] { @by_trip.get(trip) else [] }

// Returns how many more seconds this trip may be held for.
pub fn Ledger.allowance(self, trip: Str) -> Int {
  claim result == @route.hold_limit_seconds - held_on(@holds, trip)

  @route.hold_limit_seconds - @holds_of(trip).sum(hold => hold.seconds)
}

pub fn Ledger.find(self, trip: Str, stop: Size) -> read Hold? {
  @holds_of(trip).first_where(hold => hold.stop == stop)
}

pub fn Ledger.refusal(self, hold: Hold) -> Refusal? {
  claim (result is none)
    == (hold.stop < @route.stops.size
      and @route.stops[hold.stop].is_approved
      and 0 < hold.seconds
      and held_on(@holds, hold.trip) + hold.seconds <= @route.hold_limit_seconds
      and every given in @holds { given.trip != hold.trip or given.stop != hold.stop })

  if hold.stop >= @route.stops.size or not @route.stops[hold.stop].is_approved {
    return :not_approved
  }

  if hold.seconds <= 0 { return :no_length }
  if @find(hold.trip, hold.stop) is not none { return :already_held }
  if hold.seconds > @allowance(hold.trip) { :over_limit } else { none }
}

pub fn Ledger.add(edit self, hold: Hold) {
  claim succeeds == ((old self).refusal(hold) is none)
  claim @holds == if succeeds { old @holds + [hold] } else { old @holds }
  claim identical(@route, old @route)

  if @refusal(hold) is some(reason) { fail reason }
  @holds.push(hold)
  @by_trip.get_or_insert(hold.trip, []).push(hold)
}
