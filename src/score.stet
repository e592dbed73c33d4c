// How long riders have waited on average, beside how long they would have if the same buses had
// been evenly spaced.
//
// Riders come to a stop at a steady rate, so a gap of g seconds gathers riders in proportion to g,
// who wait g / 2 on average. The total wait therefore goes with the square of each gap.
import ./route { Stop }
import ./visits { Time, Visits }

// Average waits, in whole seconds.
pub data Score { actual: Int, even: Int }

// The sums over some of a stop's gaps.
type Gaps { count: Size = 0, total: i128 = 0, squares: i128 = 0 }
  claim @total >= 0 and @squares >= 0 and if @count == 0 { @total == 0 }
  // Gaps that are all the same have the least sum of squares.
  claim @total * @total <= @count * @squares

fn Gaps.add(edit self, gap: Int) {
  require gap >= 0

  proof one_more_gap(@count, @total, @squares, gap)
  self = Gaps { count: @count + 1, total: @total + gap, squares: @squares + i128(gap) * gap }
}

proof fn one_more_gap(count: Int, total: Int, squares: Int, gap: Int) {
  require count >= 0 and squares >= 0 and total * total <= count * squares
  require if count == 0 { total == 0 }
  claim (total + gap) * (total + gap) <= (count + 1) * (squares + gap * gap)

  prove (total - count * gap) * (total - count * gap) >= 0
}

// Returns what `squares` would be if the gaps were all the same.
fn Gaps.even_squares(self) -> i128 {
  claim 0 <= result <= @squares

  if @count == 0 { 0 } else { @total * @total / @count }
}

fn gaps_ending_after(visits: Visits, since: Time) -> Gaps {
  var gaps = Gaps {}
  for position in max(visits.count_until(since), 1)..max(visits.all.size, 1) {
    gaps.add(visits.gap_before(position))
  }

  gaps
}

// Scores the gaps that ended after `since`, with each stop weighted by its riders. Returns none if
// no riders can have gathered in them.
pub fn score(stops: [Stop], visits: [Visits], since: Time) -> Score? {
  require stops.size == visits.size
  claim if result is some(waits) { 0 <= waits.even <= waits.actual }

  var riders: i128 = 0, actual: i128 = 0, even: i128 = 0
  for position, stop in stops {
    invariant 0 <= even <= actual and riders >= 0

    gaps = gaps_ending_after(visits[position], since)
    riders += gaps.total * stop.riders_per_hour
    actual += gaps.squares * stop.riders_per_hour
    even += gaps.even_squares() * stop.riders_per_hour
  }

  if riders == 0 { return none }
  Score { actual: Int(actual / (2 * riders)), even: Int(even / (2 * riders)) }
}
