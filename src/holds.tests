import ./samples { ring }

fn hold(trip: Name, stop: Size, seconds: Int) -> Hold { Hold { bus: "A", trip, stop, seconds } }

test "a trip's holds share its limit, and the next trip starts afresh" {
  var ledger = Ledger.new(ring())
  ledger.add(hold("A1", 2, 90))
  expect ledger.add(hold("A1", 8, 31)) fails :over_limit
  ledger.add(hold("A1", 8, 30))
  expect ledger.allowance("A1") == 0
  ledger.add(hold("A2", 2, 120))
}

test "changing the bus doesn't renew a trip's limit" {
  var ledger = Ledger.new(ring())
  ledger.add(hold("A1", 2, 120))
  expect ledger.add(Hold { ..hold("A1", 8, 1), bus: "B" }) fails :over_limit
}

test "each bad hold is refused for its own reason" {
  var ledger = Ledger.new(ring())
  ledger.add(hold("A1", 2, 10))
  expect ledger.add(hold("A1", each(3, 12), 10)) fails :not_approved
  expect ledger.add(hold("A1", 8, each(0, -30))) fails :no_length
  expect ledger.add(hold("A1", 8, Int.max_value())) fails :over_limit
  expect ledger.add(hold("A1", 2, 10)) fails :already_held
  expect ledger.holds.size == 1
}

test "cancelling frees the seconds that weren't served, and the stop if none were" {
  var ledger = Ledger.new(ring())
  ledger.add(hold("A1", 2, 120))
  ledger.cancel(0, 0)
  expect ledger.allowance("A1") == 120

  ledger.add(hold("A1", 2, 120))
  ledger.cancel(1, 40)
  expect ledger.holds.map(logged => (logged.seconds, logged.charged())) == [(120, 0), (120, 40)]
  expect ledger.add(hold("A1", 2, 10)) fails :already_held
  expect ledger.add(hold("A1", 8, 81)) fails :over_limit
  ledger.add(hold("A1", 8, 80))
}

test "a hold is cancelled once, having served no more than its length" {
  var ledger = Ledger.new(ring())
  ledger.add(hold("A1", 2, 60))
  expect ledger.cancel(0, each(-1, 61)) fails :bad_served
  ledger.cancel(0, 60)
  expect ledger.cancel(0, 0) fails :already_cancelled
  expect ledger.allowance("A1") == 60
}
