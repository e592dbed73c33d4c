// What the arrival records have shown so far: where each bus last was, and who has called at each
// stop.
part monitor_spec

import ./arrivals { Arrival, Skip }
import ./holds { Hold }
import ./laps { predates }
import ./place { Place }
import ./route { Name, Route }
import ./score { Score }
import ./stretch { Stretch, adds_none_before, keeps_visits, replaces_guess }
import ./track { Certainty, Track }
import ./visits { Time, Visit, Visits }

// A longer silence than this ends the day's service, so that the night doesn't count as a gap.
pub const service_break = 3600

// The times of a service's first and latest records.
pub data Span { first: Time, latest: Time }

pub type Monitor {
  pub readonly route: Route,
  // These outlast the day, since a hold stays finished.
  tracks: Map<Text, Track> = Map(),
  seen_today: Set<Text> = Set(),
  // The last record to come from each bus, if that was skipped as a stray.
  strays: Map<Text, Arrival> = Map(),
  stretches: Map<Text, List<Stretch>> = Map(),
  // One for each of the route's stops.
  pub readonly visits: List<Visits>,
  pub readonly span: Span? = none,
}
  claim @visits.size == @route.stops.size
  claim every bus, track in @tracks {
    track.place.latest.bus == bus and track.place.latest.time <= track.place.reported
  }
  claim every bus in @seen_today { @tracks.has(bus) }
  claim every bus, stretches in @stretches {
    @seen_today.has(bus)
      and @tracks.get(bus) is some(track)
      and every stretch in stretches { stretch.end <= track.place.reported }
  }

pub fn Monitor.new(take route: Route) -> Monitor {
  Monitor { visits: List.filled(route.stops.size, Visits.new()), route }
}

pub fn Monitor.record(edit self, take arrival: Arrival) {
  require arrival.stop < @route.stops.size

  spec record = old arrival
  spec is_same_day = (old self).is_same_day(record.time)
  spec known = (old self).place_of(record.bus)

  // A record that's used either replaces a guess, or moves its bus.
  spec is_late = is_same_day and (old self).find_stretch(record) is not none
  spec moves = succeeds and not is_late
  claim if is_late and succeeds { replaces_guess(old @visits, @visits, record) }
  claim if succeeds and old @span is some(span) { span.latest - record.time <= 3600 }

  // It starts a new run if it's past a stop that starts a trip, or a whole lap on.
  spec is_lap = is_same_day and (old self).comes_round(record)
  spec is_same_run =
    known is some(from) and (old @route).is_one_run(from.latest.stop, record.stop) and not is_lap

  // One that moves its bus gives its trip, and says whether that's finished.
  claim if moves {
    @place_of(record.bus)?.latest.trip == record.trip
      and @is_between_trips(record.bus) == (old self).finishes_trip(record)
  }

  // It gives its count too, or its lack of one.
  claim if moves {
    @place_of(record.bus) is some(place) and place.latest.aboard == record.aboard
  }

  // Nothing else changes those, or its place or its holds, until the day ends.
  claim every bus: Text {
    if is_same_day and (not moves or bus != record.bus) {
      @track_of(bus) == (old self).track_of(bus)
    }
  }

  // Together, these say that no record is used twice in a day, whatever comes between.
  claim if succeeds { @is_spent(record) }
  claim every earlier: Arrival {
    if is_same_day and (old self).is_spent(earlier) { @is_spent(earlier) }
  }

  claim if is_same_day and (old self).is_spent(record) { fails }

  // And these, that a bus can't go back to a trip at the stop where it left it for another.
  claim every again: Arrival {
    is_left_now = known?.latest.trip == again.trip and again.trip != record.trip
    if moves and is_same_day and again.bus == record.bus and again.stop == record.stop {
      if is_left_now or (old self).has_turned_from(again) { @has_turned_from(again) }
    }
  }

  claim if is_same_day and (old self).has_turned_from(record) { not moves }

  // A record that moves its bus is its latest, and an older one never moves it after that.
  claim if moves { @place_of(record.bus)?.reported == record.time }
  claim if is_same_day and known is some(place) and record.time < place.reported { not moves }

  // It keeps its bus in service for ten minutes at least, and the day going for an hour.
  claim if moves { @running(record.bus, record.time + 600) is not none }
  claim if moves { @is_same_day(record.time + 3600) }

  // A hold that's finished stays so, and so does one that's on an earlier run.
  claim every hold: Hold {
    if predates(hold, record.time) {
      (if (old self).has_finished(hold) { @has_finished(hold) })
        and if (old self).is_on_earlier_run(hold) { @is_on_earlier_run(hold) }
    }
  }

  // A running bus keeps its run's holds whatever id a record gives it, and its next run has only
  // those under its new id that aren't on an earlier one, or none if that's in doubt.
  claim every hold: Hold {
    if moves
        and is_same_day
        and hold.bus == record.bus
        and (old self).running(record.bus, record.time) is some(last) {
      if not is_same_run {
        @is_on_present_run(hold)
          == (hold.trip == record.trip
            and not @is_in_doubt(record.bus)
            and not @is_on_earlier_run(hold))
      } else if @route.is_one_run(last.stop, hold.stop) or @route.is_one_run(hold.stop, last.stop) {
        if (old self).is_on_present_run(hold) and (old self).has_record_for(hold) {
          @is_on_present_run(hold)
        }
      }
    }
  }

  // A first record joins its run partway unless it's where a trip starts, and that lasts the run.
  claim if moves {
    if not is_same_day or known is none {
      @joined(record.bus) == if @route.starts_trip(record.stop) { none } else { some(record.time) }
    } else if not is_same_run {
      @joined(record.bus) is none
    } else if (old self).running(record.bus, record.time) is not none
        and not (old self).is_in_doubt(record.bus) {
      @joined(record.bus) == (old self).joined(record.bus)
    }
  }

  // The day's newest record is always used if it takes its bus on to another stop.
  claim if (old self).is_newest(record) and (old self).moves_bus_on(record) { moves }

  // A record that goes back is used just if it's the second in a row, and puts its bus in doubt.
  spec goes_back = is_same_day and (old self).goes_back(record)
  claim @strays.get(record.bus) == if goes_back and fails { some(record) } else { none }
  claim every bus: Text {
    if is_same_day and bus != record.bus { @strays.get(bus) == (old @strays).get(bus) }
  }

  claim if goes_back and not (old self).is_too_old(record) { moves == (old self).picks_up(record) }
  claim if goes_back and moves { @certainty(record.bus) == :in_doubt(false) }

  // Nothing else does, and the doubt ends just on a later run, under an id that it hasn't had.
  claim if moves and not goes_back {
    if is_same_day and (old self).certainty(record.bus) is some(:in_doubt(was_over)) {
      is_later_run = was_over or not is_same_run
      @is_in_doubt(record.bus) == (not is_later_run or (old self).doubts(record.bus, record.trip))
        and if @certainty(record.bus) is some(:in_doubt(is_over)) { is_over == is_later_run }
    } else {
      not @is_in_doubt(record.bus)
    }
  }

  claim every id: Name {
    if moves and is_same_day and @is_in_doubt(record.bus) {
      @doubts(record.bus, id) == (id == record.trip or (old self).doubts(record.bus, id))
    }
  }

  // A bus that comes to a stop is among its visits for the rest of the day.
  claim if succeeds and (known?.latest.stop != record.stop or (moves and is_lap)) {
    @visits[record.stop].all.has(Visit { time: record.time, bus: record.bus })
  }

  // No arrival is made up from a record that's skipped, or one that turns a bus where it stands.
  claim if is_same_day
      and (fails
        or (moves
          and not is_lap
          and (old self).running(record.bus, record.time)?.stop == record.stop)) {
    @visits == old @visits
  }

  // No stop is filled in at a time when the bus's record before still had it further back.
  claim if is_same_day and moves and known is some(place) {
    adds_none_before(place.reported, old @visits, @visits)
  }

  claim if is_same_day and moves { keeps_visits(old @visits, @visits) }
  claim identical(@route, old @route)

  if @span is some(span) and arrival.time - span.latest > service_break {
    self = Monitor { ..Monitor.new(@route), tracks: @tracks }
  }

  stray = @strays.swap_remove(arrival.bus)
  if @find_stretch(arrival) is some(position) {
    if @replace_guess(position, arrival) { return }
    fail @reason_to_skip(arrival, none) else :repeated
  }

  if @reason_to_skip(arrival, stray) is some(reason) {
    if @place_of(arrival.bus) is some(place) and place.is_stray(arrival) {
      @strays[arrival.bus] = arrival
    }

    fail reason
  }

  @move_bus(arrival, stray)
}

// Takes in a record that isn't late, and that there's no reason to skip.
fn Monitor.move_bus(edit self, take arrival: Arrival, stray: Arrival?) {
  proved require if @place_of(arrival.bus) is some(place) { place.reported <= arrival.time }

  span = @span else Span { first: arrival.time, latest: arrival.time }
  @span = Span { first: min(span.first, arrival.time), latest: max(span.latest, arrival.time) }
  if @seen_today.has(arrival.bus) {
    edit track = @tracks[arrival.bus]
    move = track.place.move_to(@route, arrival)

    // A bus that takes a new id where it stands hasn't come again.
    if move is :turn { return track.follow(@route, move, arrival) }
    if Stretch.fill_in(edit @visits, @route, track.place, arrival, stray) is some(stretch) {
      @stretches.get_or_insert(arrival.bus, []).push(stretch)
    }

    track.follow(@route, move, arrival)
  } else {
    @start_following(arrival)
  }

  @visits[arrival.stop].add(Visit { time: arrival.time, bus: arrival.bus })
}

// Takes in a bus's first record of the day.
fn Monitor.start_following(edit self, take arrival: Arrival) {
  proved require not @seen_today.has(arrival.bus)

  @seen_today.add(arrival.bus)
  if edit @tracks.get(arrival.bus) is some(track) {
    track.start_day(@route, arrival)
  } else {
    @tracks[arrival.bus] = Track.new(@route, arrival)
  }
}

// Returns none if the bus hasn't been seen today.
fn Monitor.track_of(self, bus: Str) -> read Track? {
  if @seen_today.has(bus) { @tracks.get(bus) } else { none }
}

fn Monitor.place_of(self, bus: Str) -> read Place? { @track_of(bus)?.place }

pub fn Monitor.is_in_doubt(self, bus: Str) -> Bool {
  @track_of(bus) is some(track) and track.is_in_doubt()
}

pub fn Monitor.is_on_present_run(self, hold: Hold) -> Bool {
  @track_of(hold.bus) is some(track) and track.is_on_present_run(@route, hold)
}

pub fn Monitor.guessed_charge(self, bus: Str, holds: [Hold]) -> Size {
  @track_of(bus)?.guessed_charge(@route, holds) else 0
}

// The records have shown the hold's bus past its stop.
pub spec fn Monitor.has_finished(self, hold: Hold) -> Bool {
  @tracks.get(hold.bus) is some(track) and track.has_finished(hold)
}

spec fn Monitor.is_on_earlier_run(self, hold: Hold) -> Bool {
  @tracks.get(hold.bus) is some(track) and track.is_on_earlier_run(@route, hold)
}

// Returns whether a bus has reached a far end, and its next trip has yet to be reported.
pub fn Monitor.is_between_trips(self, bus: Str) -> Bool {
  @place_of(bus) is some(place) and place.is_between_trips
}

fn Monitor.is_too_old(self, arrival: Arrival) -> Bool {
  @span is some(span) and span.latest - arrival.time > service_break
}

fn Monitor.reason_to_skip(self, arrival: Arrival, stray: Arrival?) -> Skip? {
  if @is_too_old(arrival) { return :too_old }
  place = try @place_of(arrival.bus)
  place.reason_to_skip(arrival, stray)
}

fn Monitor.stretches_of(self, bus: Str) -> [Stretch] { @stretches.get(bus) else [] }

// Returns which of its bus's stretches a late record belongs to. Such a record never moves its bus.
fn Monitor.find_stretch(self, arrival: Arrival) -> Size? {
  claim if result is some(position) {
    is_first_to_cover(position, @stretches_of(arrival.bus), arrival)
  } else {
    every stretch in @stretches_of(arrival.bus) { not stretch.covers(arrival) }
  }

  place = try @place_of(arrival.bus)
  if arrival.time > place.reported { return none }
  @stretches_of(arrival.bus).find_where(stretch => stretch.covers(arrival))
}

// Returns whether the record took the place of that stretch's guess for its stop.
fn Monitor.replace_guess(edit self, position: Size, late: Arrival) -> Bool {
  proved require is_first_to_cover(position, @stretches_of(late.bus), late)
  claim if result { @is_spent(late) and not (old self).is_spent(late) }
  claim every earlier: Arrival {
    if (old self).is_spent(earlier) { @is_spent(earlier) }
  }

  not @is_too_old(late) and @stretches[late.bus][position].take_late(edit @visits, @route, late)
}

// Returns a bus's latest record, if it's still running.
pub spec fn Monitor.running(self, bus: Str, now: Time) -> Arrival? {
  place = try @place_of(bus)
  stop = try @route.stops.get(place.latest.stop)
  silence = now - place.reported
  if silence <= stop.run_seconds + @route.hold_limit_seconds + 600 { place.latest } else { none }
}

// Returns the latest record of each bus that's still running.
pub fn Monitor.buses_in_service(self, now: Time) -> List<Arrival> {
  claim every last in result { @running(last.bus, now) == last }
  claim every bus: Text {
    if @running(bus, now) is some(last) { last.bus == bus and result.has(last) }
  }

  places = @seen_today.keys().map(bus => @tracks[bus].place)
  places.filter(place => place.is_in_service(@route, now)).map(place => place.latest)
}

pub fn Monitor.score(self, since: Time = Int.min_value()) -> Score? {
  score.score(@route.stops, @visits, since)
}
