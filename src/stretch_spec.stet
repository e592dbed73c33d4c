// What filling in stops and taking late records may do to the visits.
part of stretch

pub spec fn keeps_visits(before: [Visits], after: [Visits]) -> Bool {
  before.size == after.size and every stop in 0..before.size {
    every visit in before[stop].all { after[stop].all.has(visit) }
  }
}

pub spec fn adds_none_before(time: Time, before: [Visits], after: [Visits]) -> Bool {
  before.size == after.size and every stop in 0..before.size {
    every visit in after[stop].all { visit.time >= time or before[stop].all.has(visit) }
  }
}

// One of the bus's guesses, which was earlier than the record, is now at the record's time.
spec fn puts_off_guess(before: Visits, after: Visits, late: Arrival) -> Bool {
  any guess in before.all {
    guess.is_guess
      and guess.bus == late.bus
      and guess.time < late.time
      and is_permutation(after.all + [guess], before.all + [Visit { ..guess, time: late.time }])
  }
}

// One of the bus's guesses at the record's stop has given way to it. All else that's changed is
// that its guesses at other stops may have been put off.
pub spec fn replaces_guess(before: [Visits], after: [Visits], late: Arrival) -> Bool {
  before.size == after.size
    and late.stop < before.size
    and (every stop in 0..before.size {
      stop == late.stop
        or after[stop] == before[stop]
        or puts_off_guess(before[stop], after[stop], late)
    })
    and any guess in before[late.stop].all {
      guess.is_guess
        and guess.bus == late.bus
        and is_permutation(
          after[late.stop].all + [guess],
          before[late.stop].all + [Visit { time: late.time, bus: late.bus }],
        )
    }
}
