import ./holds { Hold }
import ./samples { arrival, bunched, even, ring, scattered, situation_of, steady }

fn is_near(a: F64, b: F64) -> Bool { (a - b).abs() < 0.001 }

test "evenly spaced buses stay so, and each rider waits half a gap" {
  forecast = project(ring(), situation_of(ring(), steady(even)))
  expect forecast.calls.size == 54 and forecast.calls.all(call => call.gap == 400.0)

  // Twelve stops gather 360 riders in the half hour.
  expect forecast.waiting == 360 * 200
}

test "when boarding takes time, a long gap grows and a short one closes" {
  route = ring(boarding_seconds: 3.0)
  forecast = project(route, situation_of(route, steady(bunched)))
  late = forecast.calls_of(0)
  close = forecast.calls_of(1)
  expect late[0].gap > 600.0 and close[0].gap < 60.0
  expect close[1].gap < close[0].gap

  // A's 600 s gap at S1 gathered ten riders, who took 30 s to board.
  expect late[0].stop == 2 and is_near(late[0].arrives, 60.0)
  expect is_near(late[1].arrives, 160.0 + 3.0 * late[0].gap / 60.0)
}

test "a bus that's held while another passes is then measured from that one" {
  hold = Hold { bus: "A", trip: "A2", stop: 2, seconds: 100 }
  forecast = project(ring(), situation_of(ring(), steady(bunched)).with_hold(0, hold))
  passed = forecast.calls_of(0)
  passing = forecast.calls_of(1)
  expect passing[0].leader == 0 and passing[0].gap == 60.0
  expect passing[1].leader == 2 and passing[1].gap == 660.0
  expect passed[1].leader == 1 and passed[1].gap == 40.0

  // The hold isn't served again on the next lap.
  expect passed[12].stop == 2 and passed[13].arrives - passed[12].arrives == 100.0
}

test "a bus that's running late is projected to arrive now, and never in the past" {
  forecast = project(ring(), situation_of(ring(), [arrival(-400, "A", 0)]))
  expect forecast.calls[0].arrives == 0.0 and forecast.calls[1].arrives == 100.0
}

test "with no buses, everybody waits to the horizon" {
  expect project(ring(), situation_of(ring(), [])) == Forecast { calls: [], waiting: 360 * 900 }
}

test "a projected gap is to the bus that gets there just before" (places: List<(u8, u8)>) {
  route = ring(boarding_seconds: 4.0)
  situation = situation_of(route, scattered(places.first_items(8), 12))
  calls = project(route, situation).calls
  for position, call in calls {
    earlier = calls[..position].last_where(other => other.stop == call.stop)
    last_time = earlier?.arrives else situation.served[call.stop].time
    expect call.gap >= 0.0 and is_near(call.gap, call.arrives - last_time)
    expect calls[position..].all(later => later.arrives >= call.arrives)
  }
}

test "each call's boarding is in step with its gap" (places: List<(u8, u8)>) {
  route = ring(boarding_seconds: 4.0)
  situation = situation_of(route, scattered(places.first_items(8), 12))
  forecast = project(route, situation)
  for bus in 0..situation.buses.size {
    calls = forecast.calls_of(bus)
    for position in 1..calls.size {
      before = calls[position - 1]
      expect is_near(calls[position].arrives, before.arrives + before.gap / 60.0 * 4.0 + 100.0)
      expect is_near(calls[position].aboard, before.aboard * 0.9 + calls[position].gap / 60.0)
    }
  }
}

test "the waiting is what counting the queues each second gives" (places: List<(u8, u8)>) {
  // With no time for boarding, every call falls on a whole second.
  situation = situation_of(ring(), scattered(places.first_items(8), 12))
  forecast = project(ring(), situation)
  var counted = 0.0
  for stop in 0..12 {
    var queue = -situation.served[stop].time / 60.0
    calls = forecast.calls.filter(call => call.stop == stop)
    for second in 0..1800 {
      if calls.any(call => call.arrives == F64(second)) { queue = 0.0 }
      counted += queue + 0.5 / 60.0
      queue += 1.0 / 60.0
    }
  }

  expect (F64(forecast.waiting) - counted).abs() < 0.501
}
