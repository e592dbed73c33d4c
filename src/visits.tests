fn visits_of(calls: [(Time, Str)]) -> Visits {
  var visits = Visits.new()
  for (time, bus) in calls { visits.add(Visit { time, bus }) }
  visits
}

test "a record that comes late takes its place in time" {
  visits = visits_of([(0, "A"), (500, "B"), (480, "C")])
  expect visits.all.map(visit => visit.bus).join("") == "ACB"
  expect visits.latest_gap("C")?.seconds == 480 and visits.latest_gap("B")?.seconds == 20
}

test "of two buses in one second, only the first has the long gap" {
  visits = visits_of([(0, "A"), (300, "C"), (300, "B")])
  expect visits.latest_gap("C")?.seconds == 300 and visits.latest_gap("B")?.seconds == 0
}

test "the first bus has no gap, and nor has one that never came" {
  visits = visits_of([(100, "A")])
  expect visits.latest_gap("A") is none and visits.latest_gap("B") is none
}

test "a bus's gap is from its latest lap" {
  expect visits_of([(0, "A"), (100, "B"), (900, "A"), (930, "B")]).latest_gap("B")?.seconds == 30
}
