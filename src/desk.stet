// The controller's desk: the clock, where the records come from, and what's known so far.
import ./advice
import ./holds { Hold, Ledger }
import ./monitor { Monitor }
import ./outlook { Outlook }
import ./practice { Service }
import ./route { Route }
import ./visits { Time }

// Practice begins at 07:00, when the buses have run for long enough to drift.
const practice_start = 7 * 3600
const warm_up = 3000

pub type Source = practice(Service)

pub type Desk {
  pub readonly source: Source,
  pub readonly now: Time,
  monitor: Monitor,
  pub readonly ledger: Ledger,
  pub readonly outlook: Outlook,
}
  // No offer on the screen is left over from before a hold was given.
  claim every offer in @outlook.offers { advice.is_sound(offer, @ledger, @outlook.situation) }

fn Desk.new(take source: Source, take ledger: Ledger, now: Time) -> Desk {
  monitor = Monitor.new(ledger.route)
  Desk { outlook: Outlook.of(monitor, ledger, now), source, now, monitor, ledger }
}

pub fn Desk.for_practice(take route: Route, seed: Int) -> Desk {
  first_bus = practice_start - warm_up
  var desk =
    Desk.new(:practice(Service.new(route, first_bus, seed)), Ledger.new(route), first_bus - 1)
  desk.advance_to(practice_start)
  desk
}

pub fn Desk.route(self) -> read Route { @ledger.route }

// Moves the clock on, and takes in the records up to then.
pub fn Desk.advance_to(edit self, time: Time) {
  match edit @source {
    :practice(service) => for second in @now + 1..=time {
      for arrival in service.step(second, @ledger) {
        @monitor.record(arrival) catch _ { panic("a simulated record is always in order") }
      }
    }
  }

  @now = max(@now, time)
  @outlook = Outlook.of(@monitor, @ledger, @now)
}

// Gives the hold that's offered for this bus and returns it, or returns none if there's no offer.
pub fn Desk.give(edit self, bus: Size) -> Hold? {
  hold = (try @outlook.offer_for(bus)).hold
  @ledger.add(hold) catch _ { panic("an offer is one that the ledger accepts") }
  @outlook = Outlook.of(@monitor, @ledger, @now)
  hold
}
