import ./advice
import ./holds { Hold }
import ./monitor { Monitor }
import ./score { Score }
import ./situation { Situation }

const shift = 4 * 3600

// With advice, the controller gives the best offer every half minute.
fn run_shift(seed: Int, follows_advice: Bool) -> Score {
  harbor = route.built_in()
  var service = Service.new(harbor, 0, seed)
  var monitor = Monitor.new(harbor)
  var ledger = Ledger.new(harbor)
  for now in 0..shift {
    for arrival in service.step(now, ledger) { monitor.record(arrival) }
    if follows_advice and now % 30 == 0 {
      offers = advice.offers(ledger, Situation.of(monitor, ledger, now))
      if offers.first() is some(best) { ledger.add(best.hold) }
    }
  }

  monitor.score() else panic("buses ran")
}

test "left alone the buses bunch, and following the advice keeps them apart" {
  seed = each(1..=4)
  alone = run_shift(seed, follows_advice: false)
  advised = run_shift(seed, follows_advice: true)
  expect alone.actual * 100 > alone.even * 130
  expect advised.actual < alone.actual
  expect (advised.actual - advised.even) * 2 < alone.actual - alone.even
}

// Returns when the first bus reaches each stop, in its first ten minutes.
fn first_bus_times(ledger: Ledger) -> List<Time> {
  var service = Service.new(ledger.route, 0, 7), times = List<Time>()
  for now in 0..700 {
    for arrival in service.step(now, ledger) {
      if arrival.bus == "101" { times.push(arrival.time) }
    }
  }

  times
}

test "a held bus leaves that much later" {
  var ledger = Ledger.new(route.built_in())
  usual = first_bus_times(ledger)
  ledger.add(Hold { bus: "101", trip: "101-1", stop: 3, seconds: 45 })
  held = first_bus_times(ledger)
  expect held[..4] == usual[..4] and held[4] == usual[4] + 45
}

test "a bus stands for just the served seconds of a cancelled hold, and obeys the next" {
  var ledger = Ledger.new(route.built_in())
  usual = first_bus_times(ledger)
  hold = Hold { bus: "101", trip: "101-1", stop: 3, seconds: 45 }
  ledger.add(hold)
  ledger.cancel(0, 0)
  expect first_bus_times(ledger) == usual
  ledger.add(hold)
  expect first_bus_times(ledger)[4] == usual[4] + 45
  ledger.cancel(1, 20)
  expect first_bus_times(ledger)[4] == usual[4] + 20
}

// Returns how long the first bus takes from School to Library, if it's given a hold at School this
// long after it pulls in there.
fn time_from_school(seed: Int, held_after: Int?) -> Int {
  var ledger = Ledger.new(route.built_in())
  var service = Service.new(ledger.route, 0, seed), times = List<Time>(), now = 0
  while times.size < 5 {
    for arrival in service.step(now, ledger) {
      if arrival.bus == "101" { times.push(now) }
    }

    if times.size == 4 and held_after == now - times[3] {
      ledger.add(Hold { bus: "101", trip: "101-1", stop: 3, seconds: 45 })
    }

    now += 1
  }

  times[4] - times[3]
}

test "a bus obeys a hold even if its boarding was quicker than the monitor supposed" {
  expect time_from_school(7, held_after: 60) == time_from_school(7, held_after: none) + 45
}

test "a hold delays its bus in full, if it's given before the next record" (seed: Int, wait: u8) {
  usual = time_from_school(seed, held_after: none)
  expect time_from_school(seed, held_after: wait % usual) == usual + 45
}
