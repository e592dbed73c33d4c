// All that the screen says about one moment: the forecast, the bunches in it, the offers, the
// marks and the score. It's worked out once for each change, and not for each frame.
import ./advice { Mark, Offer }
import ./forecast { Call, Forecast }
import ./holds { Ledger }
import ./monitor { Monitor }
import ./route { Route }
import ./score { Score }
import ./situation { Bus, Situation }
import ./visits { Time }

const recent = 3600

pub type Spacing = bunched | close | even | wide

pub data Outlook {
  situation: Situation,
  forecast: Forecast,
  offers: List<Offer>,
  marks: List<Mark>,
  // The average projected gap, or 0 if there are none.
  usual_gap: F64,
  score: Score?,
  recent_score: Score?,
}

pub fn Outlook.of(monitor: Monitor, ledger: Ledger, now: Time) -> Outlook {
  claim result.situation.is_true_to(monitor, ledger, now)
  claim identical(result.forecast, forecast.project(ledger.route, result.situation))
  claim every offer in result.offers { advice.is_sound(offer, ledger, result.situation) }
  claim score.is_score_of(result.score, monitor.route.stops, monitor.visits, Int.min_value())
  claim score.is_score_of(result.recent_score, monitor.route.stops, monitor.visits, now - 3600)
  claim if result.score is some(waits) { waits.even <= waits.actual }
  claim if result.recent_score is some(waits) { waits.even <= waits.actual }
  claim advice.misses_nothing(result.offers, ledger, result.situation)
  claim advice.are_due(result.marks, ledger.route, result.situation)
  claim every offer in result.offers { not monitor.is_between_trips(offer.hold.bus) }
  claim every offer in result.offers { not monitor.is_in_doubt(offer.hold.bus) }
  claim every offer in result.offers {
    monitor.running(offer.hold.bus, now) is some(last) and last.aboard is not none
  }

  claim every bus in result.situation.buses {
    if monitor.is_in_doubt(bus.name) { bus.holds.is_empty() }
  }

  // A bus keeps a finished hold only as a charge on that run, at a stop which it has passed.
  claim every bus in result.situation.buses, hold in bus.holds {
    if monitor.has_finished(hold) {
      hold.stop < bus.stop and monitor.route.is_one_run(hold.stop, bus.stop)
    }
  }

  present = Situation.of(monitor, ledger, now)
  proof situation.finished_holds_are_behind(present, monitor, ledger, now)
  ahead = forecast.project(ledger.route, present)
  Outlook {
    offers: advice.offers(ledger, present),
    marks: advice.marks(ledger.route, present),
    usual_gap: ahead.calls.sum(call => call.gap) / F64(max(ahead.calls.size, 1)),
    score: monitor.score(),
    recent_score: monitor.score(since: now - recent),
    situation: present,
    forecast: ahead,
  }
}

pub fn Outlook.spacing(self, gap: F64) -> Spacing {
  if gap < @usual_gap * 0.25 { return :bunched }
  if gap < @usual_gap * 0.6 { return :close }
  if gap > @usual_gap * 1.5 { :wide } else { :even }
}

// Judges the gap that a bus had at the last stop it reached.
pub fn Outlook.present_spacing(self, bus: Size) -> Spacing? {
  @situation.buses[bus].gap.map(gap => @spacing(F64(gap.seconds)))
}

// Judges a projected gap. A bus at the front of a bunch counts as bunched too.
pub fn Outlook.spacing_at(self, ahead: Forecast, call: Call) -> Spacing {
  position = ahead.calls.find(call) else panic("the call is one of that forecast's")
  next = ahead.calls[position + 1..].first_where(other => other.stop == call.stop)
  if next is some(follower) and @spacing(follower.gap) is :bunched { return :bunched }
  @spacing(call.gap)
}

// Returns the first call at which this bus is projected to be bunched with the one in front.
pub fn Outlook.first_bunching(self, bus: Size) -> Call? {
  @forecast.calls.first_where(call => call.bus == bus and @spacing(call.gap) is :bunched)
}

pub fn Outlook.offer_for(self, bus: Size) -> read Offer? {
  @offers.first_where(offer => offer.bus == bus)
}

pub fn Outlook.mark_for(self, bus: Size) -> read Mark? {
  @marks.first_where(mark => mark.bus == bus)
}

// Returns how far a bus is around the loop, in stops. It never quite reaches the next stop, since
// only a record can say that it has.
pub fn progress(route: Route, bus: Bus) -> F64 {
  share = -bus.leaves() / F64(route.stops[bus.stop].run_seconds)
  F64(bus.stop) + share.clamp(0.0, 0.9)
}
