import ./arrivals { Arrival, Riders }
import ./route { Stop }
import ./samples {
  arrival, bunched, even, ring, scattered, situation_of, square, steady, uncounted,
}

fn offers_for(
  arrivals: [Arrival],
  ledger: Ledger = Ledger.new(ring()),
  now: Int = 0,
) -> List<Offer> {
  offers(ledger, situation_of(ledger.route, arrivals, ledger.holds, now))
}

fn holds_for(arrivals: [Arrival], ledger: Ledger = Ledger.new(ring()), now: Int = 0) -> List<Hold> {
  offers_for(arrivals, ledger, now).map(offer => offer.hold)
}

fn ledger_with(hold: Hold) -> Ledger {
  var ledger = Ledger.new(ring())
  ledger.add(hold)
  ledger
}

test "the bus that has caught up is held, and not the late one in front" {
  expect holds_for(steady(bunched)) == [Hold { bus: "B", trip: "B2", stop: 2, seconds: 120 }]
}

test "evenly spaced buses are left alone, even if they're empty" {
  expect holds_for(steady(even, aboard: 0)).is_empty()
}

test "the fuller the bus, the shorter the hold, until none is offered" {
  expect holds_for(steady(bunched, aboard: 90))[0].seconds < 120
  expect holds_for(steady(bunched, aboard: 200)).is_empty()
}

test "a bus with no count isn't held, since it may be full" {
  expect holds_for(uncounted("B", steady(bunched))).is_empty()
}

test "a bus is held behind one that has no count" {
  expect offers_for(uncounted("A", steady(bunched))) == offers_for(steady(bunched))
}

test "the delay counts those who stay on and those who board" {
  // Of 50, 45 stay on at S1 and one boards. Of those 46, 41.4 stay on at S2 and one boards.
  offer = offers_for(steady(bunched, aboard: 50))[0]
  expect offer.aboard == 43 and offer.delay() == 43 * offer.hold.seconds
}

test "a hold that only breaks even isn't offered" {
  ledger = Ledger.new(ring())
  situation = situation_of(ring(), steady(bunched))
  baseline = project(ring(), situation)
  empty = Chance { bus: 1, stop: 2, aboard: 0 }
  saved = offer_if_all_come(ledger, situation, baseline, empty, 1)?.saved
    else panic("holding an empty bus saves something")
  (aboard, is_offered) = each((saved, false), (saved - 1, true))
  offer =
    offer_if_all_come(ledger, situation, baseline, Chance { ..empty, aboard: Size(aboard) }, 1)
  expect (offer is not none) == is_offered
}

test "a hold goes to the stop where the bus has emptied" {
  var route = ring()
  route.stops[3].is_approved = true
  expect holds_for(steady(bunched, aboard: 200), Ledger.new(route)).is_empty()
  route.stops[3].alighting_percent = 95
  expect holds_for(steady(bunched, aboard: 200), Ledger.new(route)).map(hold => hold.stop) == [3]
}

test "an offer uses only what's left of the trip's limit" {
  // B has just passed S7, a minute behind A.
  arrivals = steady([("A", -770), ("B", -710), ("C", -170)])
  earlier = Hold { bus: "B", trip: "B2", stop: 2, seconds: 80 }
  expect holds_for(arrivals, ledger_with(earlier)) == [Hold { ..earlier, stop: 8, seconds: 40 }]
  expect holds_for(arrivals, ledger_with(Hold { ..earlier, seconds: 120 })).is_empty()
}

test "a bus that has a hold to come isn't offered another" {
  ledger = ledger_with(Hold { bus: "B", trip: "B2", stop: each(2, 8), seconds: 30 })
  expect holds_for(steady(bunched), ledger).all(hold => hold.bus != "B")
}

test "nothing is offered for a stop that's far off, or on the next trip" {
  expect holds_for(steady([("A", -470), ("B", -410), ("C", -1070)])).is_empty()
  var route = ring()
  route.stops[0].is_approved = true
  expect holds_for(steady([("A", -1170), ("B", -1110), ("C", -570)]), Ledger.new(route)).is_empty()
}

test "nothing is offered past the far end of a line, where the next trip starts" {
  var route = ring()
  route.stops[2].is_approved = false
  route.stops[3].is_approved = true
  expect holds_for(steady(bunched), Ledger.new(route)).map(hold => hold.stop) == [3]
  route.stops[each(2, 3)].starts_trip = true
  expect holds_for(steady(bunched), Ledger.new(route)).is_empty()
}

test "a bus can be held where it stands, until it has left" {
  ledger = Ledger.new(Route { ..ring(), door_seconds: 20 })
  arrivals = steady([("A", -260), ("B", -200), ("C", -860)])
  expect holds_for(arrivals, ledger, now: 19).map(hold => (hold.bus, hold.stop)) == [("B", 2)]
  expect holds_for(arrivals, ledger, now: 20).is_empty()
}

test "nothing is offered on a guess" {
  expect holds_for([arrival(-70, "A", 1), arrival(-10, "B", 1)]).is_empty()
  expect holds_for(steady(bunched), now: 300).is_empty()
}

test "the lengths that are tried end at the allowance" {
  expect lengths(0).is_empty() and lengths(20) == [20] and lengths(70) == [30, 45, 60, 70]
  expect lengths(3600).size <= max_lengths + 1 and lengths(3600).last() == 3600
}

test "no hold to the second gains much more than the one offered" (gap: u8, aboard: u8) {
  ledger = Ledger.new(ring(boarding_seconds: 3.0))
  arrivals = steady([("A", -110 - Int(gap)), ("B", -110), ("C", -770)], aboard: Int(aboard) / 2)
  situation = situation_of(ledger.route, arrivals)
  baseline = project(ledger.route, situation)
  riders = baseline.calls_of(1)[0].aboard.ceil()
  offered = offers(ledger, situation).first_where(offer => offer.bus == 1)?.gain() else 0
  for seconds in 30..=120 {
    hold = Hold { bus: "B", trip: "B2", stop: 2, seconds }
    saved = baseline.waiting - project(ledger.route, situation.with_hold(1, hold)).waiting

    // The margin is what 15 s steps can miss: three minutes, shared among all of the riders.
    expect F64(saved) - riders * F64(seconds) <= F64(offered + 180)
  }
}

// What a hold saves in one forecast, and the riders whom that forecast has aboard for it.
data Case { hold: Hold, aboard: Int, saved: Int }

fn Case.gain(self) -> Int { @saved - @aboard * @hold.seconds }

fn case_for(hold: Hold, route: Route, situation: Situation) -> Case {
  bus = situation.buses.find_where(other => other.name == hold.bus) else panic("it's running")
  left = project(route, situation)
  riders = if situation.buses[bus].stop == hold.stop {
    situation.buses[bus].aboard
  } else {
    left.calls_of(bus).first_where(call => call.stop == hold.stop)?.aboard else panic("it's near")
  }

  Case {
    hold,
    aboard: riders.ceil().to_int() else panic("it's small"),
    saved: left.waiting - project(route, situation.with_hold(bus, hold)).waiting,
  }
}

// Returns the offers that are worthwhile whether or not the overdue buses are coming.
fn safe_cases(route: Route, all_come: Situation) -> List<Case> {
  some_come = Situation {
    ..all_come,
    buses: all_come.buses.filter(bus => bus.due(route) >= -120.0),
  }

  var found = List<Case>()
  for position, bus in all_come.buses {
    if bus.due(route) < -120.0 { continue }
    var cases = List<Case>()
    for chance in chances(route, all_come, project(route, all_come), position) {
      for seconds in 30..=120 by 15 {
        hold = Hold { bus: bus.name, trip: bus.trip, stop: chance.stop, seconds }
        today = case_for(hold, route, all_come)
        other = case_for(hold, route, some_come)
        if today.gain() > 0 and other.gain() > 0 {
          cases.push(if other.gain() < today.gain() { other } else { today })
        }
      }
    }

    if cases.min_by(case => -case.gain()) is some(best) { found.push(best) }
  }

  found.sorted_by(case => -case.gain())
}

// Returns a route and its records. Each bus is given as its stop, its age and its load.
fn unruly_service(places: [(u8, u8, u8)], is_short: Bool) -> (Route, List<Arrival>) {
  // Every stop has had a bus. The others were last seen up to 13 minutes ago, so many are overdue.
  var arrivals = List.filled_by(4, stop => arrival(-2000 + 300 * stop, "gone", stop))
  for i, record in scattered(places.map(((stop, age, _)) => (stop, age)), 4) {
    arrivals.push(Arrival { ..record, time: 3 * record.time, aboard: places[i].2 % 16 })
  }

  // On short runs, a hold can be two stops ahead, where the two forecasts have different times.
  (square(["W", "X", "Y", "Z"], run_seconds: if is_short { 100 } else { 280 }), arrivals)
}

fn check_offers(places: [(u8, u8, u8)], is_short: Bool) {
  (route, arrivals) = unruly_service(places, is_short)
  situation = situation_of(route, arrivals)
  made = offers(Ledger.new(route), situation)
  expect made.map(offer => Case { hold: offer.hold, aboard: offer.aboard, saved: offer.saved })
    == safe_cases(route, situation)
}

test "the offers are the best that pay whether or not the overdue buses come" (
  places: [(u8, u8, u8); 6],
  is_short: Bool,
) {
  check_offers(places, is_short)
}

test "offers are ranked by what they gain without the overdue bus, if that's less" {
  check_offers([(0, 0, 0), (0, 0, 0), (0, 0, 0), (0, 0, 0), (0, 0, 0), (0, 154, 0)], false)
}

test "a hold saves nothing at a stop that its bus is too slow to reach without the overdue one" {
  // B is about to follow A in to S2, where the queue would take one bus over half an hour to board.
  var route = ring(boarding_seconds: 3.0)
  route.stops[2] = Stop { ..route.stops[2], riders_per_hour: 3600, is_approved: false }
  route.stops[3].is_approved = true
  arrivals = steady([("C", -900)]) + [arrival(-400, "A", 1), arrival(-100, "B", 1)]
  situation = situation_of(route, arrivals)
  expect project(route, situation).call_on_trip(1, 3)?.arrives == 160.0

  hold = Hold { bus: "B", trip: "B1", stop: 3, seconds: 30 }
  usual = Balance { bus: 1, hold, aboard: 0, saved: 1 }
  expect weigh_again(route, Breakdown.of(route, situation), usual) == Balance { ..usual, saved: 0 }
}

// Returns the holds that should be marked, weighing each against a ledger that never had it.
fn losing_cases(route: Route, arrivals: [Arrival], holds: [Hold]) -> List<Case> {
  var found = List<Case>()
  for hold in holds {
    all_come = situation_of(route, arrivals, holds.filter(other => other != hold))
    coming = all_come.buses.filter(bus => bus.due(route) >= -120.0)
    bus = coming.first_where(other => other.name == hold.bus) else continue
    if hold.served is not none or (hold.stop == bus.stop and bus.ready < 0.0) { continue }

    today = case_for(hold, route, all_come)
    other = case_for(hold, route, Situation { ..all_come, buses: coming })
    case = if other.gain() < today.gain() { other } else { today }
    if case.gain() <= -60 { found.push(case) }
  }

  found.sorted_by(case => (case.gain(), case.hold.bus[..]))
}

test "the marks are the holds yet to begin that lose a rider-minute, with or without overdue buses" (
  places: [(u8, u8, u8); 6],
  drawn: [(u8, u8, u8); 4],
  is_short: Bool,
) {
  holds = List.filled_by(drawn.size, i => {
    (ahead, length, fate) = drawn[i]
    seconds = 1 + Int(length) % 120
    Hold {
      bus: "bus {i}",
      trip: "bus {i}1",
      stop: min(places[i].0 % 4 + ahead % 3, 3),
      seconds,
      served: if fate % 4 == 3 { Int(fate) % seconds } else { none },
    }
  })

  (route, arrivals) = unruly_service(places, is_short)
  made = marks(route, situation_of(route, arrivals, holds))
  expect made.map(mark => Case { hold: mark.hold, aboard: mark.aboard, saved: mark.saved })
    == losing_cases(route, arrivals, holds)
}

test "a hold isn't marked when it's given, whatever other holds there are" (
  places: [(u8, u8, u8); 6],
  is_short: Bool,
) {
  (route, arrivals) = unruly_service(places, is_short)
  var ledger = Ledger.new(route)
  while holds_for(arrivals, ledger).last() is some(hold) {
    ledger.add(hold)
    expect marks(route, situation_of(route, arrivals, ledger.holds)).all(mark => mark.hold != hold)
  }
}

fn mark_on(hold: Hold, arrivals: [Arrival], route: Route = ring()) -> Mark? {
  marks(route, situation_of(route, arrivals, [hold])).first()
}

test "a bus with no count has its hold marked just if it would with any count" (
  count: Riders,
  behind: u8,
  length: u8,
) {
  hold = Hold { bus: "B", trip: "B2", stop: 2, seconds: 1 + Int(length) % 120 }
  buses: [(Str, Int)] = [("A", -110 - 2 * Int(behind)), ("B", -110), ("C", -910)]
  unknown = mark_on(hold, uncounted("B", steady(buses)))
  expect unknown == mark_on(hold, steady(buses, aboard: 0))
  if unknown is some(mark) {
    expect mark_on(hold, steady(buses, aboard: count)) is some(real)
      and real.saved == mark.saved
      and real.delay() >= mark.delay()
  }
}

test "a hold is marked from a loss of just 60 rider-seconds" {
  // Nobody waits anywhere, so a hold saves nothing, and costs the one rider aboard its length.
  var route = ring()
  for edit stop in route.stops { stop.riders_per_hour = 0 }
  gains = [59, 60].map(seconds => {
    hold = Hold { bus: "A", trip: "A2", stop: 2, seconds }
    mark_on(hold, steady(even, aboard: 1), route)?.gain()
  })

  expect gains == [none, -60]
}

test "nothing is marked on a guess, or beyond the forecast" {
  hold = Hold { bus: "A", trip: "A2", stop: 8, seconds: 120 }
  arrivals = steady(even, aboard: 200)
  expect marks(ring(), situation_of(ring(), arrivals, [hold])).size == 1
  expect mark_on(hold, arrivals.last_items(3)) is none

  var slow = ring()
  slow.stops[7].run_seconds = 1800
  expect mark_on(hold, arrivals, slow) is none
}
