// Checks the holds against the trips that the buses really ran, however the feed told of them.
import system { FakeDisk }
import ./arrivals { Arrival }
import ./live_files { add_records, log_file, open_desk, start_afresh, write_records }
import ./route { Stop }
import ./samples { ring }

with Fs, Disk, FileInfo, FileControl = FakeDisk.new()

const stop_count = 6
const calls_per_bus = 15

type FarEnd = Size where 2 <= it <= 4
type Lag = Int where 0 <= it <= 4
type Delay = Int where 0 <= it < 100

// How the feed reports a call at a stop that starts a trip.
type Turn = new_trip_only | old_trip_only | old_then_new(Delay)

// A bus's real call at a stop, on the trip that it leaves that stop on.
data Call { bus: Text, number: Size, trip: Text, stop: Size }

// A record, and the call that it tells of.
data Report { arrival: Arrival, call: Call }

// Six approved stops, 100 s apart.
fn line_to(far_end: FarEnd) -> Route {
  stops = List.filled_by(stop_count, position => {
    Stop { ..ring().stops[position], is_approved: true, starts_trip: position == far_end }
  })

  Route { ..ring(), door_seconds: 20, stops }
}

fn call_of(bus: Str, number: Size, far_end: FarEnd) -> Call {
  stop = number % stop_count
  way = if stop < far_end { "out" } else { "back" }
  Call { bus, number, trip: "{bus}{number / stop_count}-{way}", stop }
}

// Returns the records of two buses that run 10 s apart, taking each way of turning in rotation.
fn reports(far_end: FarEnd, turns: [Turn]) -> List<Report> {
  var found = List<Report>(), turns_taken = 0
  for (bus, start) in [("A", 0), ("B", 10)] {
    for number in 0..calls_per_bus {
      call = call_of(bus, number, far_end)
      arrival = Arrival {
        time: start + 100 * number,
        bus,
        trip: call.trip,
        stop: call.stop,
        aboard: 2,
      }

      before = call_of(bus, max(number - 1, 0), far_end)
      if before.trip == call.trip {
        found.push(Report { arrival, call })
        continue
      }

      turn = turns[turns_taken % turns.size]
      turns_taken += 1
      if turn is not :new_trip_only {
        found.push(Report { arrival: Arrival { ..arrival, trip: before.trip }, call })
      }

      delay = match turn {
        :new_trip_only => 0
        :old_trip_only => continue
        :old_then_new(seconds) => seconds
      }

      found.push(Report { arrival: Arrival { ..arrival, time: arrival.time + delay }, call })
    }
  }

  found.sorted_by(report => report.arrival.time)
}

// Sends a copy of the record that's each of these many places back, in rotation, after each record.
fn with_repeats(originals: [Report], lags: [Lag]) -> List<Report> {
  var found = List<Report>()
  for position, report in originals {
    found.push(report)
    if originals.get(position - lags[position % lags.size]) is some(earlier) { found.push(earlier) }
  }

  found
}

// What has really happened: each bus's latest call, and the call that serves each hold.
data Truth { far_end: FarEnd, latest: Map<Text, Call> = Map(), holds: List<(Hold, Call)> = [] }

// Returns the call at which a bus serves a hold that it's given now.
fn Truth.serving_call(self, hold: Hold) -> Call {
  latest = @latest[hold.bus]
  call_of(hold.bus, latest.number + (hold.stop - latest.stop).floor_mod(stop_count), @far_end)
}

fn Truth.give_best_offer(edit self, edit desk: Desk) {
  bus = desk.outlook.offers.first()?.bus else return
  hold = desk.give(bus)
  @holds.push((hold, @serving_call(hold)))
}

// Returns the holds that are served on the real run with this id.
fn Truth.holds_on(self, run: Str) -> List<Hold> {
  @holds.filter(((_, serving)) => serving.trip == run).map(((hold, _)) => hold)
}

fn Truth.seconds_on(self, run: Str) -> Int { @holds_on(run).sum(hold => hold.seconds) }

// Checks that no real run is held beyond the limit, and that each hold is shown until it's served.
// Returns each hold that was offered, with the call that would have served it.
fn control(all_reports: [Report], far_end: FarEnd, gives_from: Size) -> List<(Hold, Call)> {
  route = line_to(far_end)
  start_afresh(route)
  var desk = open_desk(route, 0)
  var truth = Truth { far_end }, offered = List<(Hold, Call)>()
  for position, report in all_reports {
    add_records(route, [report.arrival])
    desk.catch_up(report.arrival.time)

    // At the first stop, a record under the trip that brought the bus is skipped.
    is_skipped = report.call.stop == 0 and desk.outlook.situation.buses.any(bus => {
      bus.trip == report.arrival.trip and bus.stop != 0
    })

    if not is_skipped and report.call.number >= (truth.latest.get(report.call.bus)?.number else 0) {
      truth.latest[report.call.bus] = report.call
    }

    for offer in desk.outlook.offers { offered.push((offer.hold, truth.serving_call(offer.hold))) }

    // The controller comes on duty partway through, and then gives the best offer at each record.
    if position >= gives_from % all_reports.size { truth.give_best_offer(edit desk) }

    for (hold, call) in truth.holds {
      expect truth.seconds_on(call.trip) <= 120
      if truth.latest[hold.bus].number <= call.number {
        expect desk.outlook.situation.buses.any(bus => bus.holds.has(hold))
      }
    }
  }

  offered
}

test "a hold is charged to the trip that serves it, and is shown until then" (
  far_end: FarEnd,
  turns: [Turn; 4],
  lags: [Lag; 3],
  gives_from: Size,
) {
  for (hold, call) in control(with_repeats(reports(far_end, turns), lags), far_end, gives_from) {
    expect hold.trip == call.trip
  }
}

test "a run keeps its holds and its limit, wherever the feed starts and whatever ids it gives" (
  far_end: FarEnd,
  turns: [Turn; 4],
  lags: [Lag; 3],
  is_misnamed: [Bool; 7],
  missed: u8,
  gives_from: Size,
) {
  var heard = copy reports(far_end, turns)[missed % 16..]
  for position in 0..heard.size {
    edit arrival = heard[position].arrival
    if is_misnamed[position % is_misnamed.size] { arrival.trip = "{arrival.trip}?" }
  }

  _ = control(with_repeats(heard, lags), far_end, gives_from)
}

// Each report comes this many places late, in rotation.
fn delayed(in_time: [Report], delays: [Lag]) -> List<Report> {
  order = List.filled_by(in_time.size, position => position)
  order.sorted_by(at => at + delays[at % delays.size]).map(at => in_time[at])
}

test "a run keeps its holds and its limit, however late its records come" (
  far_end: FarEnd,
  turns: [Turn; 4],
  delays: [Lag; 7],
  lags: [Lag; 3],
  gives_from: Size,
) {
  _ = control(with_repeats(delayed(reports(far_end, turns), delays), lags), far_end, gives_from)
}

test "a hold at a stop whose record is late is charged to the trip that has passed it" {
  far_end: FarEnd = each(2, 4)
  in_time = reports(far_end, [:old_then_new(0), :old_then_new(0), :new_trip_only, :new_trip_only])
  heard = with_repeats(delayed(in_time, [0, 0, 0, 0, 0, 4, 2]), [each(0, 2), 0, 0])
  for (hold, call) in control(heard, far_end, 0) { expect hold.trip == call.trip }
}

// How many trips away the id on a record is from the true one.
type Slip = Int where -2 <= it <= 2

test "a bus has just the holds of the run that it's on, whichever trips its records name" (
  far_end: FarEnd,
  slips: [Slip?; 11],
  restarts: [Bool; 5],
  gives_from: u8,
) {
  route = line_to(far_end)
  start_afresh(route)
  var desk = open_desk(route, 0)
  var truth = Truth { far_end }
  for position, Report { arrival, call } in reports(far_end, [:new_trip_only]) {
    run = 2 * (call.number / stop_count) + (if call.stop < far_end { 0 } else { 1 })
    named = run + (slips[position % slips.size] else 0)
    record = Arrival { ..arrival, trip: "{call.bus}{named}" }
    used = desk.source.feed()?.used
    add_records(route, [record])
    if restarts[position % restarts.size] {
      desk = open_desk(route, record.time)
    } else {
      desk.catch_up(record.time)
    }

    if desk.source.feed()?.used != used { truth.latest[call.bus] = call }
    if position >= gives_from % 24 { truth.give_best_offer(edit desk) }

    // These are all that's shown, projected, marked, cancelled or charged to the run.
    for bus in desk.outlook.situation.buses {
      expect bus.holds == truth.holds_on(truth.latest[bus.name].trip)
    }
  }
}

test "a controller who has only the end of the records can't take a run over its limit" (
  far_end: FarEnd,
  is_misnamed: [Bool; 7],
  kept: [u8; 5],
  gives_from: u8,
) {
  route = line_to(far_end)
  start_afresh(route)
  var desk = open_desk(route, 0)
  var records = List<Arrival>(), truth = Truth { far_end }
  for position, Report { arrival, call } in reports(far_end, [:new_trip_only]) {
    suffix = if is_misnamed[position % is_misnamed.size] { "?" } else { "" }
    records.push(Arrival { ..arrival, trip: "{arrival.trip}{suffix}" })
    truth.latest[call.bus] = call
    write_records(route, records.last_items(1 + kept[position % kept.size] % 16))
    desk.catch_up(arrival.time)
    if position >= gives_from % 24 { truth.give_best_offer(edit desk) }

    second = open_desk(route, arrival.time)
    for bus in second.outlook.situation.buses {
      held = truth.seconds_on(truth.latest[bus.name].trip)
      expect 0 <= bus.allowance(second.ledger) <= 120 - held

      // Nothing is guessed about a run whose start is in the file.
      if second.monitor.visits[if bus.stop < far_end { 0 } else { far_end }].all.any(
        visit => visit.bus == bus.name
      ) {
        expect bus.allowance(second.ledger) == 120 - held
      }
    }
  }
}

type RingStop = Size where 1 <= it < 12

// From one stop on, a bus has its next lap's id. Or at one stop, it's said to be at a later one.
type Mistake = early_id(from: RingStop) | far_ahead(at: RingStop, named: RingStop)

fn Mistake.made_in(self, truth: Arrival) -> Arrival {
  match self {
    :early_id(from) if truth.stop >= from => Arrival { ..truth, trip: "{truth.bus}2" }
    :far_ahead(at, named) if truth.stop == at => Arrival { ..truth, stop: max(at, named) }
    else => truth
  }
}

test "a record that's too far along neither loses its bus nor renews its limit" (
  mistake: Mistake,
  is_first_id_wrong: Bool,
  gives_from: u8,
) {
  var route = Route { ..ring(), door_seconds: 20 }
  for edit stop in route.stops { stop.is_approved = true }
  var monitor = Monitor.new(route), ledger = Ledger.new(route)
  var held_on_lap = List.filled(4, 0), misplaced = 0

  // B runs 10 s behind A for four laps, and the mistakes are in its records of lap 1.
  for step in 0..48 {
    (lap, stop) = (step / 12, step % 12)
    monitor.record(samples.arrival(100 * step - 10, "A", stop, lap))
    truth = samples.arrival(100 * step, "B", stop, lap)
    var record = if lap == 1 { mistake.made_in(truth) } else { truth }
    if step == 12 and is_first_id_wrong { record.trip = "B?" }
    _ = monitor.record(record) catch _ {}

    // It's in the wrong place for the mistaken record and the next, at most.
    outlook = Outlook.of(monitor, ledger, truth.time)
    misplaced = if outlook.situation.buses.get(1)?.stop == stop { 0 } else { misplaced + 1 }
    expect misplaced <= 2

    // By its last lap, the mistake is behind it.
    if step == 36 { expect outlook.offer_for(1)?.hold.seconds == 120 }

    if step >= gives_from % 48 and outlook.offer_for(1)?.hold is some(hold) {
      ledger.add(hold)
      held_on_lap[lap] += hold.seconds
      expect held_on_lap[lap] <= 120
    }
  }
}

type Pick = Size where it < 3
type Place = Size where it < stop_count
type Shift = Int where -300 <= it <= 300

// Whatever a feed, a clock and a controller might do, with few enough buses and trips to collide.
type Event =
  | record(bus: Pick, trip: Pick, stop: Place, dated: Shift)
  | clock(Shift)
  | night
  | give(Pick)
  | restart

type Events = List<Event> where it.size <= 30

test "no records, clock or restart can stop the desk or lose a hold" (events: Events) {
  route = line_to(3)
  lead_in = reports(3, [:new_trip_only]).first_items(12).map(report => report.arrival)
  start_afresh(route, lead_in)
  var now = 510, newest_record = 510, confirmed = List<Hold>()
  var desk = open_desk(route, now)
  expect not desk.outlook.offers.is_empty()
  for event in events {
    match event {
      :record(bus, trip, stop, dated) => {
        arrival = samples.arrival(now + dated, ["A", "B", "C"][bus], stop, lap: trip)
        newest_record = max(newest_record, arrival.time)
        add_records(route, [arrival])
      }
      :clock(shift) => now += shift
      :night => now += 4000
      :give(pick) => if desk.outlook.offers.get(pick)?.bus is some(bus) {
        confirmed.push(desk.give(bus))
      }
      :restart => desk = open_desk(route, now)
    }

    desk.catch_up(now)
    expect desk.trouble is none and desk.ledger.holds == confirmed
    expect now <= desk.now <= max(now, newest_record)
  }
}

// A bus whose driver does just as the controllers say. Boarding takes 20 s, and a run 100 s.
data Driver {
  bus: Text,
  // Which call it's making, when it got there, and how long it's been told to hold there.
  call: Size = 0,
  arrived: Int,
  holds: Map<(Text, Size), Int> = Map(),
}

fn Driver.place(self) -> (Text, Size) {
  call = call_of(@bus, @call, 3)
  (call.trip, call.stop)
}

fn Driver.report(self) {
  (trip, stop) = @place()
  arrival = Arrival { time: @arrived, bus: @bus, trip, stop, aboard: 2 }
  add_records(line_to(3), [arrival])
}

fn Driver.drive_until(edit self, now: Int) {
  loop {
    due = @arrived + 20 + (@holds.get(@place()) else 0) + 100
    if due > now { return }
    @call += 1
    @arrived = due
    @report()
  }
}

// Ends a hold, and returns how long the bus has really stood for it.
fn Driver.release(edit self, hold: Hold, now: Int) -> Int {
  place = (hold.trip, hold.stop)
  stood = if place == @place() { (now - @arrived - 20).clamp(0, hold.seconds) } else { 0 }
  @holds[place] = stood
  stood
}

// After a wait, one of three controllers presses a key, having read the log again or not.
type Reading = polled | restarted | stale
type Action = give | cancel
type Wait = Int where 0 <= it <= 60

test "however controllers give and cancel, a trip is charged what its bus stood, within the limit" (
  steps: [(Wait, Pick, Reading, Action); 40],
) {
  route = line_to(3)
  start_afresh(route)
  var drivers = [Driver { bus: "A", arrived: 0 }, Driver { bus: "B", arrived: 10 }]
  for driver in drivers { driver.report() }

  var now = 720, confirmed = List<Hold>()
  var desks = List.filled_by(3, _ => open_desk(route, now))
  for (wait, controller, reading, action) in steps {
    now += wait
    for edit driver in drivers { driver.drive_until(now) }

    edit desk = desks[controller]
    match reading {
      :polled => desk.catch_up(now)
      :restarted => desk = open_desk(route, now)
      :stale => desk.catch_up_on_records(now)
    }

    is_up_to_date = desk.ledger.holds == confirmed
    match action {
      :give => if desk.outlook.offers.first()?.bus is some(bus) {
        if is_up_to_date {
          hold = desk.give(bus)
          drivers[bus].holds[(hold.trip, hold.stop)] = hold.seconds
          confirmed.push(hold)
        } else {
          expect desk.give(bus) fails NotGiven { .. }
        }
      }
      :cancel => for bus in 0..2 {
        open = copy desk.outlook.situation.buses[bus].open_hold()
        if is_up_to_date and open is some(hold) and not hold.is_cancelled() {
          stood = drivers[bus].release(hold, now)
          expect desk.cancel(bus) == Hold { ..hold, served: stood }
          for edit other in confirmed {
            if other == hold { other.served = stood }
          }
        } else {
          expect desk.cancel(bus) fails NotCancelled { .. }
        }
      }
    }

    logged = hold_log.load(log_file, route)
    expect logged.holds == confirmed
    for driver in drivers {
      var by_trip = Map<Text, Int>()
      for (trip, _), seconds in driver.holds { by_trip.get_or_insert(trip, 0) += seconds }
      for trip, stood in by_trip {
        expect stood <= 120 and stood == 120 - logged.allowance(trip)
      }
    }
  }
}
