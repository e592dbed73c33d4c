import ./samples { arrival, ring, situation_of }

fn situation_at(now: Time, holds: [Hold] = []) -> Situation {
  situation_of(ring(boarding_seconds: 4.0), [arrival(0, "B", 2), arrival(300, "A", 2)], holds, now)
}

test "a bus's boarding and load follow from the gap before it" {
  bus = situation_at(305).buses[0]
  expect bus.name == "A" and bus.ready == 15.0 and bus.aboard == 14.0
  expect bus.due(ring()) == 115.0
}

test "a bus has a count just if its latest record has, even if that only turned it" {
  (first, second) = (each(some(0), none), each(some(0), none))
  records = [arrival(0, "A", 2, aboard: first), arrival(100, "A", each(2, 3), 2, aboard: second)]
  situation = situation_of(ring(), records, now: 100)
  expect situation.buses[0].has_count == (second is not none)
}

test "a late record neither gives a bus a count nor takes it away" {
  (latest, late) = each((some(10), none), (none, some(10)))
  records = [arrival(0, "A", 2), arrival(200, "A", 4, aboard: latest)]
  with_late = records[..] + [arrival(90, "A", 3, aboard: late)]
  expect situation_of(ring(), with_late, now: 200).buses
    == situation_of(ring(), records, now: 200).buses
}

test "a stop knows which bus served it last, or that none has" {
  situation = situation_at(305)
  expect situation.served[2] == Served { time: -5.0, bus: 0 }
  expect situation.served[3] == Served { time: -305.0, bus: none } and situation.unseen_stop == 0
}

test "a hold begins when boarding ends, and is open until the bus leaves" {
  holds = [Hold { bus: "A", trip: "A1", stop: 2, seconds: 60 }]
  expect situation_at(379, holds).buses[0].open_hold() is not none
  expect situation_at(380, holds).buses[0].open_hold() is none
  expect situation_at(380, holds).buses[0].due(ring()) == 100.0
}

test "a hold is served from the end of boarding at its own stop" {
  here = Hold { bus: "A", trip: "A1", stop: 2, seconds: 60 }
  served = [305, 320, 321, 379].map(now => situation_at(now, [here]).buses[0].seconds_served(here))
  expect served == [0, 0, 1, 59]

  ahead = Hold { ..here, stop: 8 }
  expect situation_at(379, [ahead]).buses[0].seconds_served(ahead) == 0
}

test "a cancelled hold lasts just its served seconds" {
  holds = [Hold { bus: "A", trip: "A1", stop: 2, seconds: 60, served: 10 }]
  expect situation_at(329, holds).buses[0].open_hold() is not none
  bus = situation_at(330, holds).buses[0]
  expect bus.open_hold() is none and bus.due(ring()) == 100.0
  expect bus.allowance(Ledger.new(ring())) == 110
}

test "a hold that was cancelled before it began isn't open, however long it was" {
  holds = [Hold { bus: "A", trip: "A1", stop: each(2, 8), seconds: each(60, 9999), served: 0 }]
  bus = situation_at(305, holds).buses[0]
  expect bus.open_hold() is none and bus.due(ring()) == 115.0
}

test "of two open holds, the one that stands comes first" {
  standing = Hold { bus: "A", trip: "A1", stop: 8, seconds: 60 }
  cancelled = Hold { ..standing, stop: 2, served: 10 }
  expect situation_at(325, [cancelled, standing]).buses[0].open_hold() == standing
}

test "a hold on another trip doesn't count" {
  holds = [Hold { bus: "A", trip: "A0", stop: 8, seconds: 60 }]
  expect situation_at(305, holds).buses[0].open_hold() is none
}

test "a bus is overdue two minutes after it should have arrived" {
  expect not situation_at(540).buses[0].is_overdue(ring())
  expect situation_at(541).buses[0].is_overdue(ring())
}
