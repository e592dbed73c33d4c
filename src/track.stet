// Follows one bus from run to run, and says which of its holds are on the run that it's on now.
import ./arrivals { Arrival }
import ./holds { Hold }
import ./laps { Laps }
import ./place { Move, Place }
import ./route { Route }
import ./visits { Time }

// A run that was joined partway isn't charged for holds from longer than this before.
const look_back = 3600

// How much the records say about the ids of a bus's present run.
pub type Certainty =
  | known
  // Its first record, at this time, was partway along the run, so it may have had other ids.
  | joined(at: Time)
  // It was picked up again, under an id whose holds may belong to another lap.
  | in_doubt(is_run_over: Bool)

// The run's ids are those of the spells from `first_spell` on. While the bus is in doubt, they go
// back to where it was picked up.
pub data Run { first_spell: Size, certainty: Certainty }

pub type Track { pub readonly place: Place, pub readonly laps: Laps, pub readonly run: Run }
  claim @run.first_spell < @laps.spells.size
  claim @laps.spells.last()?.trip == @place.latest.trip

pub fn Track.new(route: Route, take arrival: Arrival) -> Track {
  var laps = Laps.new()
  laps.add(route, arrival, is_new_lap: false)
  Track { laps, run: Run.first(route, arrival, spell: 0), place: Place.first(arrival) }
}

// Takes in the bus's first record of a new day. Only its laps carry on.
pub fn Track.start_day(edit self, route: Route, take arrival: Arrival) {
  claim @has_gone_on(old self, (old arrival).stop, is_whole_lap: false)

  @laps.add(route, arrival, is_new_lap: arrival.stop < @place.latest.stop)
  @run = Run.first(route, arrival, spell: @laps.spells.size - 1)
  @place = Place.first(arrival)
}

pub fn Track.follow(edit self, route: Route, move: Move, take arrival: Arrival) {
  claim @has_gone_on(old self, (old arrival).stop, is_whole_lap: move is :lap)

  // A doubt has to know whether the id is new, before the laps have it.
  is_doubted_id = @is_in_doubt() and @has_had(arrival.trip)
  @laps.add(route, arrival, is_new_lap: move is :lap or arrival.stop < @place.latest.stop)
  @run = @run.after(move, is_doubted_id, spell: @laps.spells.size - 1)
  @place = @place.after(route, move, arrival)
}

// The bus is at this stop, and on its next lap just if it has passed the end of the loop.
spec fn Track.has_gone_on(self, from: Track, stop: Size, is_whole_lap: Bool) -> Bool {
  laps_begun = if is_whole_lap or stop < from.place.latest.stop { 1 } else { 0 }
  @place.latest.stop == stop and @laps.current == from.laps.current + laps_begun
}

// `spell` is the position of the record's spell.
fn Run.first(route: Route, arrival: Arrival, spell: Size) -> Run {
  certainty: Certainty = if route.starts_trip(arrival.stop) {
    :known
  } else {
    :joined(arrival.time)
  }

  Run { first_spell: spell, certainty }
}

fn Run.after(self, move: Move, is_doubted_id: Bool, spell: Size) -> Run {
  fresh = Run { first_spell: spell, certainty: :known }
  :in_doubt(was_over) = @certainty else return match move {
    :turn | :onward => self
    // After a comeback, it may have gone all the way around unheard.
    :comeback | :next_run | :lap => fresh
    :pick_up => Run { ..fresh, certainty: :in_doubt(false) }
  }

  // The doubt lasts until the bus is on a later run, under an id that it didn't have on this one.
  is_over = match move {
    :turn | :onward | :comeback => was_over
    :next_run | :lap => true
    :pick_up => false
  }

  if is_over and not is_doubted_id { fresh } else { Run { ..self, certainty: :in_doubt(is_over) } }
}

pub fn Track.is_in_doubt(self) -> Bool { @run.certainty is :in_doubt(_) }

// Returns whether this is one of the run's ids.
pub fn Track.has_had(self, trip: Str) -> Bool { @laps.has_had(trip, from: @run.first_spell) }

// Returns whether the records show the bus past a hold's stop.
pub fn Track.has_finished(self, hold: Hold) -> Bool {
  lap = @laps.lap_of(hold) else return false
  lap < @laps.current or (lap == @laps.current and hold.stop < @place.latest.stop)
}

// Returns whether a hold is finished, and the bus has begun another run since.
pub fn Track.is_on_earlier_run(self, route: Route, hold: Hold) -> Bool {
  @has_finished(hold)
    and not (@laps.lap_of(hold) == @laps.current
      and route.is_one_run(hold.stop, @place.latest.stop))
}

// Returns whether a hold is known to be on the present run, even if the id has changed since.
pub fn Track.is_on_present_run(self, route: Route, hold: Hold) -> Bool {
  if @is_in_doubt() { return false }
  has_its_id = hold.trip == @place.latest.trip
    or (@has_had(hold.trip) and route.share_a_run(hold.stop, @place.latest.stop))
  has_its_id and not @is_on_earlier_run(route, hold)
}

// Returns the seconds of the bus's other holds that may be on the present run, because the records
// joined that partway, and so missed the ids that it had before.
pub fn Track.guessed_charge(self, route: Route, holds: [Hold]) -> Size {
  :joined(joined_at) = @run.certainty else return 0
  unplaced = holds.filter(hold => {
    hold.bus == @place.latest.bus
      and route.share_a_run(hold.stop, @place.latest.stop)
      and not (hold.given_at is some(given_at) and joined_at - given_at > look_back)
      and not @is_on_present_run(route, hold)
      and not @is_on_earlier_run(route, hold)
  })

  Size(unplaced.sum(hold => hold.charged()))
}
