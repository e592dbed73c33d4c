import ./samples { arrival, out_and_back, ring, watching }

fn Monitor.calls_at(self, stop: Size) -> Text {
  @visits[stop].all.map(visit => "{visit.bus}@{visit.time}").join(" ")
}

test "after one bus overtakes another, the gaps follow the new order" {
  monitor = watching(ring(), [
    arrival(0, "A", 0),
    arrival(30, "B", 0),
    arrival(120, "B", 1),
    arrival(160, "A", 1),
    arrival(400, "C", 1),
  ])

  expect monitor.visits[0].latest_gap("B")?.seconds == 30
  expect monitor.visits[1].latest_gap("A")?.seconds == 40
    and monitor.visits[1].latest_gap("C")?.seconds == 240
  expect monitor.visits[1].latest_gap("A")?.leader == "B"
  expect monitor.visits[1].latest_gap("C")?.leader == "A"
}

test "stops with no record are filled in, even past the end of the loop" {
  monitor = watching(ring(), [arrival(0, "A", 10), arrival(360, "A", 1, lap: 2)])
  expect monitor.calls_at(11) == "A@120" and monitor.calls_at(0) == "A@240"
  expect monitor.calls_at(1) == "A@360" and monitor.calls_at(2) == ""
}

test "a bus that took a shortcut, or left service, didn't serve the stops between" {
  monitor = watching(ring(), [arrival(0, "A", 0), arrival(each(299, 821), "A", 6)])
  expect monitor.calls_at(3) == "" and monitor.visits[6].all.size == 1
}

test "a record that can't be a new arrival changes nothing" {
  var monitor = watching(ring(), [arrival(5000, "A", 4)])

  // The first is remembered as a stray, but only until its bus's next record.
  expect monitor.record(arrival(5050, "A", 3)) fails :repeated
  expect monitor.record(arrival(4900, "A", 3)) fails :superseded
  expect monitor.record(arrival(5000, "A", 4)) fails :repeated
  expect monitor.record(arrival(1399, "B", 4)) fails :too_old
  expect monitor == watching(ring(), [arrival(5000, "A", 4)])
}

test "a new trip at the same stop isn't a second visit" {
  monitor = watching(ring(), [arrival(0, "A", 0), arrival(40, "A", 0, lap: 2)])
  expect monitor.calls_at(0) == "A@0" and monitor.buses_in_service(40)[0].trip == "A2"
}

test "a bus that turns at the far end has called there once" {
  var monitor = watching(out_and_back(), [arrival(0, "A", 1), arrival(100, "A", 2)])
  expect monitor.is_between_trips("A") and monitor.calls_at(2) == "A@100"
  monitor.record(arrival(140, "A", 2, lap: 2))
  expect not monitor.is_between_trips("A") and monitor.calls_at(2) == "A@100"
}

test "a bus that's waiting at the far end just turns, however long that takes" {
  records = [arrival(0, "A", 1), arrival(100, "A", 2), arrival(600, "A", 2, lap: 2)]
  monitor = watching(out_and_back(), records)
  expect monitor.calls_at(2) == "A@100" and monitor.calls_at(3) == ""
}

test "a lap is timed from the bus's last record, and takes an id that it hasn't had there" {
  var monitor = watching(out_and_back(), [arrival(0, "A", 0), arrival(50, "A", 0, lap: 2)])
  expect monitor.uses([arrival(600, "A", 0), arrival(600, "A", 0, lap: 2)]) == [false, false]
  (at, calls) = each((449, "A@0"), (450, "A@0 A@450"))
  monitor.record(arrival(at, "A", 0, lap: 3))
  expect monitor.calls_at(0) == calls
}

test "a bus that had left service is a lap on too, but served no stops on the way" {
  monitor = watching(out_and_back(), [
    arrival(0, "A", 0),
    arrival(821, "A", 0, lap: 2),
    arrival(900, "A", 1),
  ])
  expect monitor.calls_at(0) == "A@0 A@821" and monitor.calls_at(1) == "A@900"
  expect not monitor.is_on_present_run(Hold {
    bus: "A",
    trip: "A1",
    stop: 1,
    seconds: 60,
    given_at: 0,
  })
}

test "a record that's skipped doesn't end the wait at the far end" {
  var monitor = watching(out_and_back(), [arrival(0, "A", 1), arrival(100, "A", 2)])
  expect monitor.record(arrival(110, "A", 2)) fails :repeated
  expect monitor.record(arrival(90, "A", 2, lap: 2)) fails :superseded
  expect monitor.is_between_trips("A")
}

test "a bus that has turned can't go back to the trip that brought it" {
  way_out = [arrival(0, "A", 1), arrival(100, "A", 2)]
  turns = [arrival(100, "A", 2, lap: 2), arrival(100, "A", 2, lap: 3)]

  // It may have reported either stop or both, and its new trip may have been changed since.
  (from, to) = each((0, 2), (0, 1), (1, 2))
  records = way_out[from..to] + turns[..each(1, 2)]
  var monitor = watching(out_and_back(), records)
  expect monitor.record(arrival(each(100, 130), "A", 2)) fails :turned
  expect monitor == watching(out_and_back(), records)
}

test "a bus can't go back to any trip that it had where it stands, whichever stop that is" {
  stop = each(0, 1, 2)
  records = [
    arrival(0, "A", (stop + 3) % 4),
    arrival(100, "A", stop, lap: 2),
    arrival(110, "A", stop, lap: 3),
    arrival(120, "A", stop, lap: 4),
  ]

  var monitor = watching(out_and_back(), records)
  expect monitor.record(arrival(each(100, 130), "A", stop, lap: each(1..=3))) fails :turned
  expect monitor == watching(out_and_back(), records)
}

test "a record that comes again is skipped, even if the feed gives several stops one time" {
  records = [arrival(60, "A", 3), arrival(60, "A", 0, lap: 2), arrival(60, "A", 1, lap: 2)]
  var monitor = watching(out_and_back(), records[..each(2, 3)])
  expect monitor.record(records[0]) fails :turned
  expect monitor.record(arrival(60, "A", 0)) fails :turned
}

test "a bus can go back to a trip at a later stop, as when its id is corrected" {
  monitor =
    watching(ring(), [arrival(0, "A", 1), arrival(100, "A", 2, lap: 2), arrival(200, "A", 3)])
  expect monitor.buses_in_service(200)[0].trip == "A1"
}

test "a trip is finished at the far end even if its bus had left service" {
  expect watching(out_and_back(), [arrival(0, "A", 1), arrival(900, "A", 2)]).is_between_trips("A")
}

test "the first stop takes only the new trip, even if it's marked" {
  var line = out_and_back()
  line.stops[0].starts_trip = each(false, true)
  var monitor = watching(line, [arrival(0, "A", 3)])
  expect monitor.record(arrival(100, "A", 0)) fails :repeated
  monitor.record(arrival(105, "A", 0, lap: 2))
  expect not monitor.is_between_trips("A") and monitor.calls_at(0) == "A@105"
}

test "a hold is left behind when its bus starts a trip, or may have gone around unheard" {
  hold = Hold { bus: "A", trip: "A1", stop: 8, seconds: 60 }
  expect watching(ring(), [arrival(0, "A", 6), arrival(820, "A", 7, lap: 2)])
    .is_on_present_run(hold)

  next =
    each(arrival(600, "A", 0, lap: 2), arrival(700, "A", 1, lap: 2), arrival(1300, "A", 7, lap: 2))
  expect not watching(ring(), [arrival(0, "A", 6), next]).is_on_present_run(hold)
}

test "a hold that's given while the records are late is for the lap that they then showed" {
  // It's given at 700, when only the first record has come.
  hold = Hold { bus: "A", trip: "A1", stop: 8, seconds: 60, given_at: 700 }
  var monitor = watching(ring(), [arrival(500, "A", 7)])
  expect monitor.is_on_present_run(hold)
  monitor.record(arrival(690, "A", 0, lap: 2))
  monitor.record(arrival(790, "A", 1))
  expect not monitor.is_on_present_run(hold)
  expect monitor.is_on_present_run(Hold { ..hold, given_at: 790 })
}

test "the guess about a run that was joined partway is for its own stops, and ends with it" {
  holds = [Hold { bus: "A", trip: "A9", stop: 1, seconds: 60, served: 20, given_at: 0 }]
  (records, charge): (List<Arrival>, Int) = each(
    ([arrival(100, "A", 1)], 20),
    ([arrival(100, "A", 1), arrival(110, "A", 1, lap: 2)], 20),
    ([arrival(-4000, "A", 3), arrival(100, "A", 1, lap: 2)], 20),
    ([arrival(0, "A", 0), arrival(100, "A", 1)], 0),
    ([arrival(100, "A", 3)], 0),
    ([arrival(100, "A", 1), arrival(200, "A", 2, lap: 2), arrival(500, "A", 1, lap: 3)], 0),
    // Here the hold is known to be on the run, so it's charged in the usual way.
    ([arrival(100, "A", 1, lap: 9), arrival(110, "A", 1)], 0),
  )
  expect watching(out_and_back(), records).guessed_charge("A", holds) == charge
}

test "a silent bus leaves service, and comes back with its next record" {
  var monitor = watching(ring(), [arrival(0, "A", 0)])
  expect monitor.buses_in_service(820).size == 1 and monitor.buses_in_service(821).is_empty()
  monitor.record(arrival(2000, "A", 0, lap: 2))
  expect monitor.buses_in_service(2000).size == 1
}

test "a bus that turns after a long wait has just been heard from" {
  monitor = watching(ring(), [arrival(0, "A", 0), arrival(800, "A", 0, lap: 2)])
  expect monitor.buses_in_service(1620).size == 1 and monitor.buses_in_service(1621).is_empty()
}

test "the day goes on for an hour after a bus turns" {
  records = [arrival(0, "A", 0), arrival(800, "A", 0, lap: 2), arrival(4400, "B", 0)]
  expect watching(ring(), records).calls_at(0) == "A@0 B@4400"
}

test "the night isn't scored as a gap" {
  monitor = watching(ring(), [
    arrival(0, "A", 0),
    arrival(900, "B", 0),
    arrival(30_000, "A", 0, lap: 2),
    arrival(30_200, "B", 0, lap: 2),
  ])

  expect monitor.score() == Score { actual: 100, even: 100 }
}

// Returns whether each record is used.
fn Monitor.uses(edit self, records: [Arrival]) -> List<Bool> {
  var used = List<Bool>()
  for record in records {
    used.push(
      {
        @record(record)
        true
      } catch _ {
        false
      }
    )
  }

  used
}

test "two records in a row from further back pick a bus up, and the stops between are filled in" {
  var monitor = watching(ring(), [arrival(0, "A", 11)])
  expect monitor.uses([arrival(90, "A", 0), arrival(150, "B", 5), arrival(300, "A", 2)])
    == [false, true, true]
  expect [0, 1, 2].map(stop => monitor.calls_at(stop)) == ["A@100", "A@200", "A@300"]
  expect monitor.is_in_doubt("A") and not monitor.is_in_doubt("B")
}

test "no other records pick a bus up" {
  first = arrival(100, "A", 2)
  second = arrival(200, "A", 3)
  records: List<Arrival> = each(
    [arrival(each(-10, 0), "A", 2), second],
    [first, arrival(each(50, 100), "A", 3)],
    [first, arrival(200, "A", each(1, 2, 8))],
    [first, arrival(each(0, 150), "A", 8), second],
  )

  var monitor = watching(ring(), [arrival(0, "A", 8)])
  expect not monitor.uses(records).has(true) and not monitor.is_in_doubt("A")
}

test "a record that's used between two strays parts them" {
  var monitor = watching(ring(), [arrival(0, "A", 8)])
  expect monitor.uses([arrival(100, "A", 2), arrival(50, "A", 9), arrival(200, "A", 3)])
    == [false, true, false]
}

// Returns whether A is in doubt after each call, given as a stop and a trip. It was picked up at
// X on trip 1, on a line that turns at Y.
fn doubts_after(calls: [(Size, Int)]) -> List<Bool> {
  var monitor = watching(out_and_back(), [arrival(0, "A", 3)]), doubts = List<Bool>()
  _ = monitor.uses([arrival(100, "A", 0), arrival(200, "A", 1)])
  for position, (stop, lap) in calls {
    _ = monitor.uses([arrival(300 + 100 * position, "A", stop, lap)])
    doubts.push(monitor.is_in_doubt("A"))
  }

  doubts
}

test "the doubt ends on a later run, under an id that the bus didn't have on this one" {
  expect doubts_after([(2, 2), (3, 2)]) == [false, false]
  expect doubts_after([(2, 1), (2, 2)]) == [true, false]
  expect doubts_after([(1, 9), (2, 1), (3, 9), (0, 2)]) == [true, true, true, false]

  // It's next heard from a lap later.
  var monitor = watching(out_and_back(), [arrival(0, "A", 3)])
  _ = monitor.uses([arrival(100, "A", 0), arrival(200, "A", 1), arrival(600, "A", 1, lap: 2)])
  expect not monitor.is_in_doubt("A")

  // It's picked up a second time, under trip 9.
  expect doubts_after([(1, 9), (3, 9), (0, 9), (1, 9), (2, 1), (3, 2)])
    == [true, true, true, true, true, false]
}

test "a hold from before a bus was picked up doesn't come back when the doubt ends" {
  var monitor = watching(out_and_back(), [arrival(0, "A", 3)])
  _ = monitor.uses([arrival(100, "A", 0), arrival(200, "A", 1), arrival(300, "A", 2)])
  monitor.record(arrival(310, "A", 2, lap: 2))
  expect not monitor.is_on_present_run(Hold { bus: "A", trip: "A1", stop: 3, seconds: 60 })
}

// How a record reaches the monitor. One that's late comes after that many more of its bus's.
type Lag = Size where it <= 3
type Delivery = never_sent | sent(Lag) | sent_twice(Lag, Lag)

test "a reported time beats a guess, and each call counts once, in whatever order records come" (
  deliveries: [Delivery; 10],
  delays: [u8; 10],
) {
  // A makes 14 calls on a line that turns at S4 and S8. Those from the 3rd to the 12th are drawn.
  var line = ring()
  for stop in [4, 8] { line.stops[stop].starts_trip = true }
  var truth = List<Arrival>(), posted = List<(Int, Arrival)>()
  for step in 0..14 {
    at = 60 * step + (delays.get(step - 2) else 0) % 9
    call = arrival(at, "A", step % 12, lap: step / 4)
    truth.push(call)
    match deliveries.get(step - 2) else :sent(0) {
      :never_sent => {}
      :sent(lag) => posted.push((step + lag, call))
      :sent_twice(lag, more) => posted.extend([(step + lag, call), (step + lag + more, call)])
    }
  }

  var monitor = Monitor.new(line), heard = List<Arrival>()
  for (_, record) in posted.sorted_by(((turn, call)) => (turn, -call.time)) {
    var expected = List.filled_by(12, stop => monitor.visits[stop].all.map(visit => visit.time))
    expect monitor.uses([record]) == [not heard.has(record)]

    // The guess for its stop is the only time that a late record changes.
    if heard.any(other => other.time >= record.time) {
      for edit time in expected[record.stop] {
        if (time - record.time).abs() < 60 { time = record.time }
      }

      expect expected == monitor.visits.map(visits => visits.all.map(visit => visit.time))
    }

    heard.push_unique(record)
    expect monitor.buses_in_service(0).first() == heard.max_by(other => other.time)
  }

  expect monitor.visits.sum(visits => visits.all.size) == truth.size
  for call in heard {
    expect monitor.visits[call.stop].all.any(visit => visit.time == call.time)
  }
}

type Few = Size where it <= 3

test "a bus that keeps time has every call and no other, if it's heard from once a lap" (
  extra_stops: Few,
  has_far_end: Bool,
  short_of_a_lap: [Few; 8],
  turns: [Bool; 3],
) {
  // The loop has two to five stops, 100 s apart, so a lap's silence doesn't end a bus's service.
  var line = Route { ..ring(), stops: copy ring().stops[..2 + extra_stops] }
  size = line.stops.size
  line.stops[1].starts_trip = has_far_end
  var monitor = watching(line, [arrival(0, "A", 0, lap: 0)]), step = 0
  for i, short in short_of_a_lap {
    before = step
    step += size - short % size
    (time, stop) = (100 * step, step % size)
    run = 2 * (step / size) + (if has_far_end and stop > 0 { 1 } else { 0 })
    hold = Hold {
      bus: "A",
      trip: monitor.tracks["A"].place.latest.trip,
      stop: before % size,
      seconds: 30,
      given_at: 100 * before,
    }

    monitor.record(arrival(time, "A", stop, lap: run))
    if step - before == size { expect not monitor.is_on_present_run(hold) }

    // Taking another id as it pulls in doesn't make another lap.
    if turns[i % turns.size] and line.starts_trip(stop) and line.starts_trip((stop + 1) % size) {
      monitor.record(arrival(time, "A", stop, lap: 100 + run))
    }

    expect monitor.buses_in_service(time).map(last => (last.time, last.stop)) == [(time, stop)]
    for at, visits in monitor.visits {
      calls = List.filled_by(step + 1, call => call).filter(call => call % size == at)
      expect visits.all.map(visit => visit.time) == calls.map(call => 100 * call)
    }
  }
}

test "no bus has reached a stop while a record that's used has it at an earlier one" (
  legs: [(Delivery, u8, u8?); 10],
) {
  // A takes drawn times between stops, and at some it stands for a while and takes a new id.
  var posted: List<(Int, Arrival)> = [(0, arrival(0, "A", 0, lap: 0))]
  var time = 0, trip = 0
  for i, (delivery, run, stand) in legs {
    time += 1 + Int(run) / 2
    call = arrival(time, "A", i + 1, trip)
    match delivery {
      :never_sent => {}
      :sent(lag) => posted.push((i + lag, call))
      :sent_twice(lag, more) => posted.extend([(i + lag, call), (i + lag + more, call)])
    }

    if stand is some(seconds) {
      (time, trip) = (time + seconds, trip + 1)
      posted.push((i, arrival(time, "A", i + 1, trip)))
    }
  }

  var monitor = Monitor.new(ring()), used = List<Arrival>()
  for (_, record) in posted.sorted_by(((turn, _)) => turn) {
    if monitor.uses([record]) == [true] { used.push(record) }
    for earlier in used {
      for visits in monitor.visits[earlier.stop + 1..] {
        expect visits.all.all(visit => visit.time >= earlier.time)
      }
    }
  }
}

// A has been filled in at S2, S3 and S4, at 200, 300 and 400.
fn after_silence() -> Monitor {
  watching(ring(), [arrival(100, "A", 1), arrival(500, "A", 5, lap: 2)])
}

test "a late record replaces its guess at any time between the two records, under any id" {
  var monitor = after_silence()
  late = arrival(each(100, 250, 500), "A", 3, lap: each(1, 2, 9))
  expect monitor.uses([late, late, arrival(260, "A", 3)]) == [true, false, false]
  expect [2, 3, 4].map(stop => monitor.calls_at(stop))
    == ["A@200", "A@{late.time}", "A@{max(late.time, 400)}"]
  expect monitor.tracks == after_silence().tracks
}

test "a late record puts off the guesses further on that would be earlier than it" {
  var monitor = after_silence()
  monitor.record(arrival(350, "A", 2))
  expect [2, 3, 4].map(stop => monitor.calls_at(stop)) == ["A@350", "A@350", "A@400"]
  monitor.record(arrival(450, "A", 3))
  expect [2, 3, 4].map(stop => monitor.calls_at(stop)) == ["A@350", "A@450", "A@450"]
}

test "the guesses further on may be past the end of the loop" {
  var monitor = watching(ring(), [arrival(0, "A", 9), arrival(500, "A", 2, lap: 2)])
  monitor.record(arrival(350, "A", 11))
  expect [10, 11, 0, 1].map(stop => monitor.calls_at(stop)) == ["A@100", "A@350", "A@350", "A@400"]
}

test "a late record is skipped if it's from before the first of the two, or has no guess" {
  var monitor = after_silence()
  expect monitor.record(each(arrival(99, "A", 3), arrival(250, "A", 7))) fails :turned
  expect monitor == after_silence()
}

test "a late record is used until it's more than an hour behind the latest" {
  var monitor = after_silence()
  monitor.record(arrival(3850, "B", 0))
  expect monitor.record(arrival(249, "A", 2)) fails :too_old
  monitor.record(arrival(250, "A", 3))
  expect monitor.calls_at(2) == "A@200" and monitor.calls_at(3) == "A@250"
}

test "a late record is skipped if it would have been had it come in time" {
  // At the first stop, that's so under the trip that brought the bus.
  var monitor = watching(ring(), [arrival(0, "A", 11), arrival(200, "A", 1, lap: 2)])
  expect monitor.uses([arrival(90, "A", 0), arrival(95, "A", 0, lap: 2)]) == [false, true]
  expect monitor.calls_at(0) == "A@95"

  // And it's so if another late record had already put the bus further on.
  monitor = after_silence()
  expect monitor.uses([arrival(250, "A", 4), arrival(300, "A", 3), arrival(150, "A", 2)])
    == [true, false, true]
}

test "a late record is used if it would have picked its bus up, but the first stray never is" {
  var monitor = watching(ring(), [arrival(0, "A", 11)])
  stray = arrival(90, "A", 0)
  expect monitor.uses([stray, arrival(300, "A", 2), stray, arrival(180, "A", 1)])
    == [false, true, false, true]
  expect monitor.calls_at(0) == "A@100" and monitor.calls_at(1) == "A@180"
}

test "a late record that was skipped isn't used when it comes again with another count, or none" {
  // Had the first two come in order, the one for S1 would have picked A up.
  var monitor = watching(ring(), [arrival(0, "A", 11), arrival(400, "A", 3, lap: 2)])
  (first, again) = (each(some(10), none), each(some(10), some(11), none))
  records = [
    arrival(190, "A", 1, aboard: first),
    arrival(90, "A", 0),
    arrival(190, "A", 1, aboard: again),
  ]

  expect monitor.uses(records) == [false, false, false] and monitor.calls_at(1) == "A@200"
}

test "a late record replaces the guess from its own lap" {
  laps = [arrival(0, "A", 0), arrival(600, "A", 6), arrival(1200, "A", 0, lap: 2)]
  var monitor = watching(ring(), laps + [arrival(1800, "A", 6, lap: 2)])
  monitor.record(arrival(250, "A", 3))
  expect monitor.calls_at(3) == "A@250 A@1500"
}

test "a late record for the far end counts once, under both of its trips" {
  var monitor = watching(out_and_back(), [arrival(0, "A", 1), arrival(200, "A", 3, lap: 2)])
  expect monitor.uses([arrival(90, "A", 2), arrival(120, "A", 2, lap: 2)]) == [true, false]
  expect monitor.calls_at(2) == "A@90" and not monitor.is_between_trips("A")
}
