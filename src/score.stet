// How long riders have waited on average, beside how long they would have if the same buses had
// been evenly spaced.
//
// Riders come to a stop at a steady rate, so a gap of g seconds gathers riders in proportion to g,
// who wait g / 2 on average. The total wait therefore goes with the square of each gap.
import ./route { Stop }
import ./visits { Time, Visit, Visits }

// Average waits, in whole seconds.
pub data Score { actual: Int, even: Int }

// The sums over some of a stop's gaps.
type Gaps { count: Size = 0, total: i128 = 0, squares: i128 = 0 }
  claim @total >= 0 and @squares >= 0 and if @count == 0 { @total == 0 }
  // Gaps that are all the same have the least sum of squares.
  claim @total * @total <= @count * @squares

fn Gaps.add(edit self, gap: Int) {
  require gap >= 0

  proof one_more_gap(@count, @total, @squares, gap)
  self = Gaps { count: @count + 1, total: @total + gap, squares: @squares + i128(gap) * gap }
}

proof fn one_more_gap(count: Int, total: Int, squares: Int, gap: Int) {
  require count >= 0 and squares >= 0 and total * total <= count * squares
  require if count == 0 { total == 0 }
  claim (total + gap) * (total + gap) <= (count + 1) * (squares + gap * gap)

  prove (total - count * gap) * (total - count * gap) >= 0
}

// Returns what `squares` would be if the gaps were all the same.
fn Gaps.even_squares(self) -> i128 {
  claim 0 <= result <= @squares

  if @count == 0 { 0 } else { @total * @total / @count }
}

// Returns the gaps between a stop's visits that ended after `since`.
spec fn gaps_after(since: Time, visits: [Visit]) -> [Int] {
  if visits.size < 2 { return [] }
  earlier = visits[..visits.size - 1]
  end = visits[visits.size - 1].time
  gaps_after(since, earlier) + if end > since { [end - earlier[earlier.size - 1].time] } else { [] }
}

spec fn squares_of(gaps: [Int]) -> Int { gaps.sum(gap => gap * gap) }

// The same number of gaps in the same time would each be `gaps.sum() / gaps.size`.
spec fn squares_if_even(gaps: [Int]) -> Int {
  if gaps.size == 0 { 0 } else { gaps.sum() * gaps.sum() / gaps.size }
}

// Sums over the stops, with each weighted by its riders.
spec data Totals { time: Int, squares: Int, even_squares: Int }

spec fn totals_of(stops: [Stop], visits: [Visits], since: Time) -> Totals {
  last = stops.size - 1
  if last < 0 or last >= visits.size { return Totals { time: 0, squares: 0, even_squares: 0 } }
  others = totals_of(stops[..last], visits, since)
  gaps = gaps_after(since, visits[last].all)
  riders = stops[last].riders_per_hour
  Totals {
    time: others.time + riders * gaps.sum(),
    squares: others.squares + riders * squares_of(gaps),
    even_squares: others.even_squares + riders * squares_if_even(gaps),
  }
}

// Each wait is its total over the riders who gathered, rounded down.
pub spec fn is_score_of(waits: Score?, stops: [Stop], visits: [Visits], since: Time) -> Bool {
  totals = totals_of(stops, visits, since)
  if totals.time == 0 { return waits is none }
  waits is some(shown)
    and shown.actual == totals.squares / (2 * totals.time)
    and shown.even == totals.even_squares / (2 * totals.time)
}

spec fn Gaps.are_sums_of(self, gaps: [Int]) -> Bool {
  @count == gaps.size and @total == gaps.sum() and @squares == squares_of(gaps)
}

proof fn no_gaps_before(since: Time, visits: [Visit]) {
  require every i in 1..visits.size { visits[i].time <= since }
  claim gaps_after(since, visits) == []

  if visits.size > 0 { no_gaps_before(since, visits[..visits.size - 1]) }
}

fn gaps_ending_after(visits: Visits, since: Time) -> Gaps {
  claim result.are_sums_of(gaps_after(since, visits.all))

  var gaps = Gaps {}
  first = max(visits.count_until(since), 1)
  proof no_gaps_before(since, visits.all[..min(first, visits.all.size)])
  for position in first..max(visits.all.size, 1) {
    invariant gaps.are_sums_of(gaps_after(since, visits.all[..min(position, visits.all.size)]))

    gaps.add(visits.gap_before(position))
  }

  gaps
}

// Scores the gaps that ended after `since`, with each stop weighted by its riders. Returns none if
// no riders can have gathered in them.
pub fn score(stops: [Stop], visits: [Visits], since: Time) -> Score? {
  require stops.size == visits.size
  claim if result is some(waits) { 0 <= waits.even <= waits.actual }
  claim is_score_of(result, stops, visits, since)

  var riders: i128 = 0, actual: i128 = 0, even: i128 = 0
  for position, stop in stops {
    invariant 0 <= even <= actual and riders >= 0
    invariant totals_of(stops[..position], visits, since)
      == Totals { time: riders, squares: actual, even_squares: even }

    gaps = gaps_ending_after(visits[position], since)
    riders += gaps.total * stop.riders_per_hour
    actual += gaps.squares * stop.riders_per_hour
    even += gaps.even_squares() * stop.riders_per_hour
  }

  if riders == 0 { return none }
  Score { actual: Int(actual / (2 * riders)), even: Int(even / (2 * riders)) }
}

// A service that really is evenly spaced is scored as losing nothing.
pub proof fn even_gaps_lose_nothing(gaps: [Int], length: Int) {
  require every gap in gaps { gap == length }
  claim squares_if_even(gaps) == squares_of(gaps)

  prove gaps.sum() == gaps.size * length
}
