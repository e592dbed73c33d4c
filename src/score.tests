import ./visits { Visit }

// Each stop is given as its riders an hour, and the times at which buses came.
fn score_of(stops: [(route.RidersPerHour, List<Time>)], since: Time = -1) -> Score? {
  usual = route.built_in().stops[0]
  logs = stops.map(((_, times)) => {
    var log = Visits.new()
    for time in times { log.add(Visit { time, bus: "A" }) }
    log
  })

  score(stops.map(((riders_per_hour, _)) => Stop { ..usual, riders_per_hour }), logs, since)
}

test "riders wait half of an even gap" {
  expect score_of([(60, [0, 600, 1200, 1800])]) == Score { actual: 300, even: 300 }
}

test "buses that come in pairs double the wait" {
  expect score_of([(60, [0, 0, 1200, 1200, 2400])]) == Score { actual: 600, even: 300 }
}

test "a busy stop counts for more" {
  expect score_of([(30, [0, 0, 1200]), (90, [0, 600, 1200])]) == Score { actual: 375, even: 300 }
}

test "a recent score leaves out the gaps that had already ended" {
  expect score_of([(60, [0, 0, 1200, 1400, 1600])], since: 1200) == Score { actual: 100, even: 100 }
}

test "there's no score until somebody has waited" {
  expect score_of([(60, []), (60, [5]), (60, [5, 5]), (0, [0, 600])]) is none
}

test "the score is the average wait of a rider who comes in each second" (times: List<u8>) {
  first = times.min() else return
  last = times.max() else return
  if first == last { return }

  // Each rider comes halfway through a second, so the waits are counted in half seconds.
  var halves = 0
  for second in first..last {
    next_bus = times.filter(time => time > second).min() else panic("the last bus is later")
    halves += 2 * Int(next_bus - second) - 1
  }

  span = Int(last - first)
  expect score_of([(60, times.map(time => Int(time)))])
    == Score { actual: halves / (2 * span), even: span / (2 * (times.size - 1)) }
}
