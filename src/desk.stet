// The controller's desk: the clock, where the records come from, and what's known so far.
import ./advice
import ./feed { Feed }
import ./hold_log
import ./holds { Hold, Ledger, with_cancelled }
import ./live { Live }
import ./monitor { Monitor }
import ./outlook { Outlook }
import ./practice { Service }
import ./route { Route }
import ./situation
import ./visits { Time }

// Practice begins at 07:00, when the buses have run for long enough to drift.
const practice_start = 7 * 3600
const warm_up = 3000

pub type Source = practice(Service) | replay(Feed) | live(Live)

pub fn Source.feed(self) -> read Feed? {
  match self {
    :practice(_) => none
    :replay(feed) => feed
    :live(live) => live.feed
  }
}

pub data NoRecords { last_problem: Text? }
pub data NotGiven { reason: Text }
pub data NotCancelled { reason: Text }

pub type Desk {
  pub readonly source: Source,
  pub readonly now: Time,
  monitor: Monitor,
  pub readonly ledger: Ledger,
  pub readonly outlook: Outlook,
  // Why a live route's files couldn't be read the last time that they were tried.
  pub readonly trouble: Text? = none,
}
  // The holds are checked against the route that the buses are on.
  claim identical(@monitor.route, @ledger.route)
  claim every method { identical(@ledger.route, old @ledger.route) }
  // No offer on the screen is left over from before a hold was given.
  claim every offer in @outlook.offers { advice.is_sound(offer, @ledger, @outlook.situation) }
  // Nor is a worthwhile one missing.
  claim advice.misses_nothing(@outlook.offers, @ledger, @outlook.situation)
  // And the marks are just those that are due now.
  claim advice.are_due(@outlook.marks, @ledger.route, @outlook.situation)
  // The buses and their holds are those of the latest records and the ledger.
  claim @outlook.situation.is_true_to(@monitor, @ledger, @now)

fn Desk.new(take source: Source, take ledger: Ledger, now: Time) -> Desk {
  monitor = Monitor.new(ledger.route)
  Desk { outlook: Outlook.of(monitor, ledger, now), source, now, monitor, ledger }
}

pub fn Desk.for_practice(take route: Route, seed: Int) -> Desk {
  first_bus = practice_start - warm_up
  var desk =
    Desk.new(:practice(Service.new(route, first_bus, seed)), Ledger.new(route), first_bus - 1)
  desk.advance_to(practice_start)
  desk
}

// The clock starts at the earliest record.
pub fn Desk.for_replay(take route: Route, recording: [u8]) -> Desk {
  var feed = Feed.new()
  feed.add(route, recording)
  feed.add(route, "\n")
  start = feed.next_time() else fail NoRecords { last_problem: feed.last_problem }
  var desk = Desk.new(:replay(feed), Ledger.new(route), start)
  desk.advance_to(start)
  desk
}

// Fails if either file can't be used now, since that's most likely a mistake in the command.
pub fn Desk.for_live(take route: Route, take live: Live, now: Time) -> Desk {
  live.read_records(route)
  live.create_log()
  ledger = live.changed_holds(route) else Ledger.new(route)
  var desk = Desk.new(:live(live), ledger, now)
  desk.advance_to(now)
  desk
}

// Brings a live route up to the time. If a file can't be read, the desk carries on with what it
// has.
pub fn Desk.catch_up(edit self, now: Time) {
  @trouble = none
  @read_records()
  if edit @source is :live(live) {
    changed = live.changed_holds(@ledger.route) catch e {
      @trouble = "Can't read the holds: {e}"
      none
    }

    if changed is some(ledger) {
      @ledger = ledger
      @outlook = Outlook.of(@monitor, @ledger, @now)
    }
  }

  @advance_to(now)
}

// As `catch_up`, but the holds stay as the controller last saw them.
pub fn Desk.catch_up_on_records(edit self, now: Time) {
  claim @ledger.holds == old @ledger.holds

  @read_records()
  @advance_to(now)
}

fn Desk.read_records(edit self) {
  if edit @source is :live(live) {
    live.read_records(@ledger.route) catch e { @trouble = "Can't read the records: {e}" }
  }
}

pub fn Desk.has_ended(self) -> Bool { @source is :replay(feed) and feed.next_time() is none }

// Runs the clock of a practice or a replay. A replay skips the time in which no bus is running.
pub fn Desk.play(edit self, seconds: Int) {
  if @has_ended() { return }
  if @outlook.situation.buses.is_empty() and @source.feed()?.next_time() is some(next) {
    return @advance_to(next)
  }

  @advance_to(@now + seconds)
}

pub fn Desk.route(self) -> read Route { @ledger.route }

pub fn Desk.stop_name(self, stop: Size) -> Str { @ledger.route.stops[stop].name }

// Sets the clock, and takes in the records up to then.
fn Desk.advance_to(edit self, time: Time) {
  match edit @source {
    :practice(service) => for second in @now + 1..=time {
      for arrival in service.step(second, @ledger) {
        @monitor.record(arrival) catch _ { panic("a simulated record is always in order") }
      }
    }
    :replay(feed) => feed.deliver(edit @monitor, time)
    :live(live) => live.feed.deliver(edit @monitor, time)
  }

  // A real clock can be put back, but a record that has been taken in can't be in the future.
  @now = max(time, @source.feed()?.latest_delivered else time)
  @outlook = Outlook.of(@monitor, @ledger, @now)
}

// Gives the hold that's offered for this bus, and returns it.
pub fn Desk.give(edit self, bus: Size) -> Hold {
  // Only an offer for that bus is given, and it's then on the ledger.
  claim if succeeds {
    @ledger.holds.last() == result and any offer in old @outlook.offers {
      offer.bus == bus and result == Hold { ..offer.hold, given_at: old @now }
    }
  }

  // It joins just the holds that it was weighed with.
  claim if succeeds { @ledger.holds == old @ledger.holds + [result] }
  claim if fails { @ledger.holds == old @ledger.holds }

  // A live hold isn't confirmed until it's been saved.
  claim if succeeds and old @source is :live(_) {
    any hold_log.save(_, _, _, change, _) returned saved {
      change is :give(_) and saved.holds == @ledger.holds
    }
  }

  offered = @outlook.offer_for(bus)?.hold else fail NotGiven { reason: "none is offered for it" }
  hold = Hold { ..offered, given_at: @now }
  match edit @source {
    :practice(_) => @ledger.add(hold) catch _ { panic("an offer is one that the ledger accepts") }
    :replay(_) => fail NotGiven { reason: "recorded buses can't be held" }
    :live(live) => {
      @ledger = live.save(@ledger, :give(offered), @now) catch e { fail NotGiven { reason: "{e}" } }
    }
  }

  @outlook = Outlook.of(@monitor, @ledger, @now)
  hold
}

// Cancels this bus's open hold, and returns it with the seconds that it served.
pub fn Desk.cancel(edit self, bus: Size) -> Hold {
  require bus < @outlook.situation.buses.size

  // That bus's open hold is cut to the seconds that it has served.
  spec selected = (old @outlook.situation.buses)[bus]
  claim if succeeds {
    selected.open_hold() == Hold { ..result, served: none }
      and result.served is some(served)
      and selected.has_served(result, served)
  }

  // So no time is given back that the bus has stood for since its boarding ended.
  claim if succeeds and result.stop == selected.stop {
    result.charged() == result.seconds or F64(result.charged()) >= -selected.ready
  }

  // A finished hold is never the one.
  claim if succeeds {
    not (old @monitor).has_finished(Hold { ..result, served: none })
  }

  // No other hold changes.
  claim if succeeds {
    result.served is some(served) and any position, standing in old @ledger.holds {
      standing == Hold { ..result, served: none }
        and @ledger.holds == with_cancelled(old @ledger.holds, position, served)
    }
  }

  claim if fails { @ledger.holds == old @ledger.holds }

  // Only a replay, or the log, can keep an open hold that stands from being cancelled.
  claim if old @source is :replay(_) { fails }
  claim if old @source is :practice(_) and selected.open_hold() is some(open) {
    succeeds == (open.served is none)
  }

  // A live cancellation isn't confirmed until it's been saved.
  claim if succeeds and old @source is :live(_) {
    any hold_log.save(_, _, _, change, _) returned saved {
      change is :cancel(_, _) and saved.holds == @ledger.holds
    }
  }

  if @source is :replay(_) { fail NotCancelled { reason: "recorded buses can't be held" } }
  held = @outlook.situation.buses[bus]
  hold = held.open_hold() else fail NotCancelled { reason: "it has no open hold" }
  if hold.is_cancelled() {
    fail NotCancelled { reason: "its hold is already cancelled" }
  }

  proof situation.finished_holds_are_behind(@outlook.situation, @monitor, @ledger, @now)
  served = held.seconds_served(hold)
  position = @ledger.holds.find(hold) else panic("a bus's holds are the ledger's")
  if edit @source is :live(live) {
    @ledger = live.save(@ledger, :cancel(position, served), @now) catch e {
      fail NotCancelled { reason: "{e}" }
    }
  } else {
    @ledger.cancel(position, served) catch _ { panic("a hold that stands can be cancelled") }
  }

  @outlook = Outlook.of(@monitor, @ledger, @now)
  @ledger.holds[position]
}
