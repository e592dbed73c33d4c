// The trip ids that one bus has had, lap after lap. An id can be wrong or come again, so this is
// what says which lap a hold was for.
import ./arrivals { Arrival }
import ./holds { Hold }
import ./route { Name, Route }
import ./visits { Time }

// The records in a row that have one id and are on one lap, with the times of the first and last.
pub data Spell { trip: Name, lap: Size, since: Time, until: Time, began_run: Bool }

pub type Laps {
  pub readonly spells: List<Spell> = [],
  // The lap of its latest record. A lap begins at the route's first stop.
  pub readonly current: Size = 0,
}
  claim if @spells.last() is some(last) { last.lap == @current }
  claim every spell in @spells { spell.lap <= @current }

pub fn Laps.new() -> Laps { Laps {} }

// The bus had had the hold's id by the time that it was given, so its lap isn't a guess.
pub spec fn Laps.has_record_for(self, hold: Hold) -> Bool {
  any spell in @spells {
    spell.trip == hold.trip
      and if hold.given_at is some(given_at) { spell.since <= given_at } else { true }
  }
}

// The hold was there before a record with this time was made, as far as the log says.
pub spec fn predates(hold: Hold, time: Time) -> Bool {
  if hold.given_at is some(given_at) { given_at < time } else { true }
}

// Takes in a record that moves or turns the bus.
pub fn Laps.add(edit self, route: Route, record: Arrival, is_new_lap: Bool) {
  require record.stop < route.stops.size
  claim @current == old @current + if is_new_lap { 1 } else { 0 }

  // Its id is the last, and those before are as they were.
  claim @spells.last()?.trip == record.trip
  claim (old @spells).size <= @spells.size <= (old @spells).size + 1
  claim every i, spell in old @spells { @spells[i].trip == spell.trip }

  // Whatever its id, it doesn't bring a hold back.
  claim every hold: Hold {
    if predates(hold, record.time) and (old self).lap_of(hold) is some(before) {
      @lap_of(hold) is some(after) and after <= before
    }
  }

  // Nor does it move a hold to an earlier lap, unless that hold's lap was a guess.
  claim every hold: Hold {
    if (old self).has_record_for(hold) {
      (old self).lap_of(hold) is some(before) and @lap_of(hold) is some(after) and before <= after
    }
  }

  // A hold that's given from now on under this id is for this lap, whatever laps had the id before.
  claim every hold: Hold {
    if hold.trip == record.trip and hold.given_at is some(given_at) and given_at >= record.time {
      if every spell in old @spells { spell.since <= given_at } { @lap_of(hold) == @current }
    }
  }

  if is_new_lap { @current += 1 }
  if edit @spells.last() is some(last) and last.trip == record.trip and last.lap == @current {
    last.until = record.time
    return
  }

  @spells.push(Spell {
    trip: record.trip,
    lap: @current,
    since: record.time,
    until: record.time,
    began_run: route.starts_trip(record.stop),
  })
}

// Returns whether the bus has had an id in the spell at this position, or in a later one.
pub fn Laps.has_had(self, trip: Str, from: Size) -> Bool {
  claim result == any i in from..@spells.size { @spells[i].trip == trip }

  @spells[from..].any(spell => spell.trip == trip)
}

// Returns the lap that a hold was given for, or none if no record says yet.
pub fn Laps.lap_of(self, hold: Hold) -> Int? {
  given_at = hold.given_at else return @spells.first_where(spell => spell.trip == hold.trip)?.lap

  // It was given under the id of the latest record that had come, and later ones may have been
  // late.
  named = @spells.last_where(spell => spell.trip == hold.trip and spell.since <= given_at)
  if named is some(spell) { return spell.lap }

  // That record is missing, as after the file is rotated, so the next one stands in for it. If that
  // began a run, it's of the hold's trip only for as long as the ids agree.
  position = try @spells.find_where(spell => spell.until >= given_at)
  next = @spells[position]
  is_later_run =
    next.began_run and next.since > given_at and @spells[position..].any(s => s.trip != hold.trip)
  if is_later_run { next.lap - 1 } else { next.lap }
}
