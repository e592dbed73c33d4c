// The buses that have called at one stop, in the order in which they really came. Every gap that
// has already happened is measured here.

// Seconds since 1970.
pub type Time = Int

// A guess is a time that was filled in for a stop with no record.
pub data Visit { time: Time, bus: Text, is_guess: Bool = false }

// The seconds between a bus and the one that came before it.
pub data Gap { seconds: Int, leader: Text }

pub type Visits { pub readonly all: List<Visit> = [] }
  // The visits are in order of time, so two neighbors have no bus between them.
  claim every i in 0..@all.size, j in i..@all.size { @all[i].time <= @all[j].time }

pub fn Visits.new() -> Visits { Visits {} }

// Buses that come in the same second stay in the order in which they were added.
pub fn Visits.add(edit self, take visit: Visit) {
  // No visit is lost or made up.
  claim is_permutation(@all, old @all + [old visit])

  @all.insert(@count_until(visit.time), visit)
}

// Puts a visit in place of its bus's guess at this time. Returns false if there's no such guess.
pub fn Visits.replace_guess(edit self, guessed: Time, visit: Visit) -> Bool {
  spec guess = Visit { time: guessed, bus: visit.bus, is_guess: true }
  claim result == (old @all).has(guess)
  claim if result { is_permutation(@all + [guess], old @all + [visit]) } else { @all == old @all }

  position = @all.find(Visit { time: guessed, bus: visit.bus, is_guess: true }) else return false
  _ = @all.remove(position)
  @add(visit)
  true
}

// Returns how many visits there were up to and including this time.
pub fn Visits.count_until(self, time: Time) -> Size {
  claim result <= @all.size
  claim every i in 0..@all.size { (i < result) == (@all[i].time <= time) }

  @all.partition_point(visit => visit.time <= time)
}

// Returns the seconds between a visit and the one before it.
pub fn Visits.gap_before(self, position: Size) -> Int {
  require 1 <= position < @all.size
  claim result == @all[position].time - @all[position - 1].time

  // A gap is never negative, and never reaches back past another bus.
  claim result >= 0
  claim every other in @all {
    not @all[position].time - result < other.time < @all[position].time
  }

  @all[position].time - @all[position - 1].time
}

// Returns the gap before this bus's latest visit, or none if no bus had come before it.
pub fn Visits.latest_gap(self, bus: Str) -> Gap? {
  claim (result is none) == every position in 1..@all.size { @all[position].bus != bus }
  claim every position in 1..@all.size {
    visit = @all[position]
    if visit.bus == bus and every later in position + 1..@all.size { @all[later].bus != bus } {
      result is some(gap)
        and gap.seconds == visit.time - @all[position - 1].time
        and gap.leader == @all[position - 1].bus
    }
  }

  position = try @all.find_last_where(visit => visit.bus == bus)
  if position == 0 { return none }
  Gap { seconds: @gap_before(position), leader: @all[position - 1].bus }
}
