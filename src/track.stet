// How far one bus has come, lap after lap, and the trip ids that it has had on the way. An id can
// be wrong or come again, so this is what says which lap a hold was for.
import ./holds { Hold }
import ./route { Name, Route }
import ./visits { Time }

// The records in a row that have one id and are on one lap, with the times of the first and last.
data Spell { trip: Name, lap: Size, since: Time, until: Time, began_run: Bool }

pub type Track {
  spells: List<Spell> = [],
  // Where its latest record puts it. A lap begins at the route's first stop.
  pub readonly lap: Size = 0,
  pub readonly stop: Size = 0,
}
  claim if @spells.last() is some(last) { last.lap == @lap }
  claim every spell in @spells { spell.lap <= @lap }

pub fn Track.new() -> Track { Track {} }

// The bus had had the hold's id by the time that it was given, so its lap isn't a guess.
pub spec fn Track.has_record_for(self, hold: Hold) -> Bool {
  any spell in @spells {
    spell.trip == hold.trip
      and if hold.given_at is some(given_at) { spell.since <= given_at } else { true }
  }
}

// The hold was there before a record with this time was made, as far as the log says.
pub spec fn predates(hold: Hold, time: Time) -> Bool {
  if hold.given_at is some(given_at) { given_at < time } else { true }
}

// Takes in a record that moves or turns the bus, or that has it a whole lap on from its last.
pub fn Track.add(edit self, route: Route, time: Time, trip: Name, stop: Size, is_lap: Bool) {
  require stop < route.stops.size
  claim @stop == stop and @lap == old @lap + if is_lap or stop < old @stop { 1 } else { 0 }

  // Whatever its id, it doesn't bring a hold back.
  claim every hold: Hold {
    if predates(hold, time) and (old self).lap_of(hold) is some(before) {
      @lap_of(hold) is some(after) and after <= before
    }
  }

  // Nor does it move a hold to an earlier lap, unless that hold's lap was a guess.
  claim every hold: Hold {
    if (old self).has_record_for(hold) {
      (old self).lap_of(hold) is some(before) and @lap_of(hold) is some(after) and before <= after
    }
  }

  // A hold that's given from now on under this id is for this lap, whatever laps had the id before.
  claim every hold: Hold {
    if hold.trip == trip and hold.given_at is some(given_at) and given_at >= time {
      if every spell in old @spells { spell.since <= given_at } { @lap_of(hold) == @lap }
    }
  }

  if is_lap or stop < @stop { @lap += 1 }
  @stop = stop
  if edit @spells.last() is some(last) and last.trip == trip and last.lap == @lap {
    last.until = time
    return
  }

  began_run = route.starts_trip(stop)
  @spells.push(Spell { trip, lap: @lap, since: time, until: time, began_run })
}

// Returns the lap that a hold was given for, or none if no record says yet.
fn Track.lap_of(self, hold: Hold) -> Int? {
  given_at = hold.given_at else return @spells.first_where(spell => spell.trip == hold.trip)?.lap

  // It was given under the id of the latest record that had come, and later ones may have been
  // late.
  named = @spells.last_where(spell => spell.trip == hold.trip and spell.since <= given_at)
  if named is some(spell) { return spell.lap }

  // That record is missing, as after the file is rotated, so the next one stands in for it. If that
  // began a run, it's of the hold's trip only for as long as the ids agree.
  position = try @spells.find_where(spell => spell.until >= given_at)
  next = @spells[position]
  is_later_run =
    next.began_run and next.since > given_at and @spells[position..].any(s => s.trip != hold.trip)
  if is_later_run { next.lap - 1 } else { next.lap }
}

// Returns whether the records show the bus past a hold's stop.
pub fn Track.has_finished(self, hold: Hold) -> Bool {
  lap = @lap_of(hold) else return false
  lap < @lap or (lap == @lap and hold.stop < @stop)
}

// Returns whether a hold is finished, and its bus has begun another run since.
pub fn Track.is_on_earlier_run(self, route: Route, hold: Hold) -> Bool {
  @has_finished(hold) and not (@lap_of(hold) == @lap and route.is_one_run(hold.stop, @stop))
}
