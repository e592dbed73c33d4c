import ./arrivals { Arrival }
import ./samples { arrival, bunched, even, ring, scattered, steady, watching }

fn outlook_of(arrivals: [Arrival], route: Route = ring(), now: Time = 0) -> Outlook {
  Outlook.of(watching(route, arrivals), Ledger.new(route), now)
}

fn Outlook.spacings(self) -> List<Spacing?> {
  List.filled_by(@situation.buses.size, bus => @present_spacing(bus))
}

test "each gap is judged against the usual one" {
  expect outlook_of(steady(even)).spacings() == [:even, :even, :even]
  expect outlook_of(steady([("A", -170), ("B", -110), ("C", -800)])).spacings()
    == [:wide, :bunched, :even]
}

test "a bunch is spotted before it forms" {
  outlook = outlook_of(steady([("A", -290), ("B", -110), ("C", -800)]), ring(boarding_seconds: 3.0))
  expect outlook.spacings()[1] == :close
  expect outlook.first_bunching(1) is some(call) and call.arrives > 120.0
  expect outlook.first_bunching(2) is none

  // B then overtakes A, which is bunched behind it in turn.
  expect outlook.first_bunching(0)?.leader == 1
}

test "the bus at the front of a bunch is in it too" {
  outlook = outlook_of(steady(bunched))
  spacings =
    [0, 1, 2].map(bus => outlook.spacing_at(outlook.forecast, outlook.forecast.calls_of(bus)[0]))
  expect spacings == [:bunched, :bunched, :even]
}

test "the running order changes when a bus overtakes" {
  before = [arrival(-130, "A", 3), arrival(-100, "B", 3), arrival(-50, "C", 7)]
  expect outlook_of(before[..], now: -40).situation.running_order(ring()) == [2, 0, 1]
  expect outlook_of(before + [arrival(-5, "B", 4)]).situation.running_order(ring()) == [2, 1, 0]
}

test "of two buses that are late for a stop, the one in front stays in front" {
  outlook = outlook_of([arrival(-600, "C", 4), arrival(-200, "B", 3), arrival(-140, "A", 3)])
  expect outlook.situation.running_order(ring()) == [2, 1, 0]
  expect outlook.forecast.calls_of(0)[0].leader == 1
}

test "two buses that are projected to arrive together are both bunched" {
  outlook = outlook_of([arrival(-600, "C", 4), arrival(-200, "A", 3), arrival(-140, "B", 3)])
  call = outlook.forecast.calls_of(each(0, 1))[0]
  expect outlook.spacing_at(outlook.forecast, call) == :bunched
}

// Each bus reached one of three stops this many seconds ago, so many of them are late.
fn crowded(places: [(u8, u8)], route: Route) -> Outlook { outlook_of(scattered(places, 3), route) }

test "buses reach a stop in the order in which they left the last" (
  places: [(u8, u8); 4],
  is_slow: Bool,
) {
  route = ring(boarding_seconds: if is_slow { 3.0 } else { 0.0 })
  outlook = crowded(places, route)
  order = outlook.situation.running_order(route)
  for i, front in outlook.situation.buses {
    for j, back in outlook.situation.buses {
      if front.stop != back.stop or front.leaves() + 0.001 > back.leaves() { continue }
      expect order.first_where(bus => bus == i or bus == j) == i

      // If boarding takes no time, nothing can change the order at later stops either.
      for ahead in 1..=(if is_slow { 1 } else { 3 }) {
        calls = outlook.forecast.calls.filter(call => call.stop == front.stop + ahead)
        expect calls.first_where(call => call.bus == i or call.bus == j)?.bus == i
      }
    }
  }
}

test "a projected call is bunched if another bus calls there at nearly that time" (
  places: [(u8, u8); 4],
) {
  outlook = crowded(places, ring(boarding_seconds: 3.0))
  calls = outlook.forecast.calls
  for call in calls {
    others = calls.filter(other => other.stop == call.stop and other.bus != call.bus)
    if others.any(other => (other.arrives - call.arrives).abs() < outlook.usual_gap / 4.0) {
      expect outlook.spacing_at(outlook.forecast, call) == :bunched
    }
  }
}

test "a bus moves between stops, and stops short of one that hasn't reported it" {
  positions = [0, 50, 300].map(now => {
    progress(ring(), outlook_of([arrival(0, "A", 3)], now: now).situation.buses[0])
  })

  expect positions == [3.0, 3.5, 3.9]
}

test "the recent score forgets a bunch from over an hour ago" {
  times = [0, 10, 2000, 4000, 6000]
  outlook = outlook_of(List.filled_by(5, i => arrival(times[i], "bus {i}", 0)), now: 6000)
  expect outlook.recent_score == Score { actual: 1000, even: 1000 }
  expect outlook.score == Score { actual: 996, even: 750 }
}
