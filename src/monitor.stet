// What the arrival records have shown so far: where each bus last was, and who has called at each
// stop.
part monitor_rules, monitor_spec

import ./arrivals { Arrival, Skip }
import ./holds { Hold }
import ./laps { predates }
import ./place { Place }
import ./route { Name, Route }
import ./score { Score }
import ./stretch { Stretch, adds_none_before, keeps_visits, replaces_guess }
import ./track { Certainty, Track }
import ./visits { Time, Visit, Visits }

// A longer silence than this ends the day's service, so that the night doesn't count as a gap.
pub const service_break = 3600

// The times of a service's first and latest records.
pub data Span { first: Time, latest: Time }

pub type Monitor {
  pub readonly route: Route,
  // These outlast the day, since a hold stays finished.
  tracks: Map<Text, Track> = Map(),
  seen_today: Set<Text> = Set(),
  // The last record to come from each bus, if that was skipped as a stray.
  strays: Map<Text, Arrival> = Map(),
  stretches: Map<Text, List<Stretch>> = Map(),
  // One for each of the route's stops.
  pub readonly visits: List<Visits>,
  pub readonly span: Span? = none,
}
  claim @visits.size == @route.stops.size
  claim every bus, track in @tracks {
    track.place.latest.bus == bus and track.place.latest.time <= track.place.reported
  }
  claim every bus in @seen_today { @tracks.has(bus) }
  claim every bus, stretches in @stretches {
    @seen_today.has(bus)
      and @tracks.get(bus) is some(track)
      and every stretch in stretches { stretch.end <= track.place.reported }
  }

pub fn Monitor.new(take route: Route) -> Monitor {
  Monitor { visits: List.filled(route.stops.size, Visits.new()), route }
}

pub fn Monitor.record(edit self, take arrival: Arrival) {
  require arrival.stop < @route.stops.size

  spec step = Step { before: old self, record: old arrival, is_used: succeeds }
  claim identical(@route, old @route)

  // Which records are used:
  claim step.uses_timely_records()
  claim step.uses_no_record_twice(self)
  claim step.undoes_no_turn(self)
  claim step.picks_up_at_second_stray(self)

  // What becomes of the buses:
  claim step.follows_its_bus(self)
  claim step.moves_no_other_bus(self)
  claim step.doubts_a_picked_up_bus(self) and step.doubts_each_id(self)

  // What becomes of their holds:
  claim step.brings_no_hold_back(self)
  claim step.keeps_holds_on_their_run(self)
  claim step.notes_a_joined_run(self)

  // What becomes of the visits to the stops:
  claim step.loses_no_visit(self)
  claim step.makes_up_no_visit(self)

  if @span is some(span) and arrival.time - span.latest > service_break {
    self = Monitor { ..Monitor.new(@route), tracks: @tracks }
  }

  stray = @strays.swap_remove(arrival.bus)
  if @find_stretch(arrival) is some(position) {
    if @replace_guess(position, arrival) { return }
    fail @reason_to_skip(arrival, none) else :repeated
  }

  if @reason_to_skip(arrival, stray) is some(reason) {
    if @place_of(arrival.bus) is some(place) and place.is_stray(arrival) {
      @strays[arrival.bus] = arrival
    }

    fail reason
  }

  @move_bus(arrival, stray)
}

// Takes in a record that isn't late, and that there's no reason to skip.
fn Monitor.move_bus(edit self, take arrival: Arrival, stray: Arrival?) {
  proved require if @place_of(arrival.bus) is some(place) { place.reported <= arrival.time }

  span = @span else Span { first: arrival.time, latest: arrival.time }
  @span = Span { first: min(span.first, arrival.time), latest: max(span.latest, arrival.time) }
  if @seen_today.has(arrival.bus) {
    edit track = @tracks[arrival.bus]
    move = track.place.move_to(@route, arrival)

    // A bus that takes a new id where it stands hasn't come again.
    if move is :turn { return track.follow(@route, move, arrival) }
    if Stretch.fill_in(edit @visits, @route, track.place, arrival, stray) is some(stretch) {
      @stretches.get_or_insert(arrival.bus, []).push(stretch)
    }

    track.follow(@route, move, arrival)
  } else {
    @start_following(arrival)
  }

  @visits[arrival.stop].add(Visit { time: arrival.time, bus: arrival.bus })
}

// Takes in a bus's first record of the day.
fn Monitor.start_following(edit self, take arrival: Arrival) {
  proved require not @seen_today.has(arrival.bus)

  @seen_today.add(arrival.bus)
  if edit @tracks.get(arrival.bus) is some(track) {
    track.start_day(@route, arrival)
  } else {
    @tracks[arrival.bus] = Track.new(@route, arrival)
  }
}

// Returns none if the bus hasn't been seen today.
fn Monitor.track_of(self, bus: Str) -> read Track? {
  if @seen_today.has(bus) { @tracks.get(bus) } else { none }
}

fn Monitor.place_of(self, bus: Str) -> read Place? { @track_of(bus)?.place }

pub fn Monitor.is_in_doubt(self, bus: Str) -> Bool {
  @track_of(bus) is some(track) and track.is_in_doubt()
}

pub fn Monitor.is_on_present_run(self, hold: Hold) -> Bool {
  @track_of(hold.bus) is some(track) and track.is_on_present_run(@route, hold)
}

pub fn Monitor.guessed_charge(self, bus: Str, holds: [Hold]) -> Size {
  @track_of(bus)?.guessed_charge(@route, holds) else 0
}

// The records have shown the hold's bus past its stop.
pub spec fn Monitor.has_finished(self, hold: Hold) -> Bool {
  @tracks.get(hold.bus) is some(track) and track.has_finished(hold)
}

spec fn Monitor.is_on_earlier_run(self, hold: Hold) -> Bool {
  @tracks.get(hold.bus) is some(track) and track.is_on_earlier_run(@route, hold)
}

// Returns whether a bus has reached a far end, and its next trip has yet to be reported.
pub fn Monitor.is_between_trips(self, bus: Str) -> Bool {
  @place_of(bus) is some(place) and place.is_between_trips
}

fn Monitor.is_too_old(self, arrival: Arrival) -> Bool {
  @span is some(span) and span.latest - arrival.time > service_break
}

fn Monitor.reason_to_skip(self, arrival: Arrival, stray: Arrival?) -> Skip? {
  if @is_too_old(arrival) { return :too_old }
  place = try @place_of(arrival.bus)
  place.reason_to_skip(arrival, stray)
}

fn Monitor.stretches_of(self, bus: Str) -> [Stretch] { @stretches.get(bus) else [] }

// Returns which of its bus's stretches a late record belongs to. Such a record never moves its bus.
fn Monitor.find_stretch(self, arrival: Arrival) -> Size? {
  claim if result is some(position) {
    is_first_to_cover(position, @stretches_of(arrival.bus), arrival)
  } else {
    every stretch in @stretches_of(arrival.bus) { not stretch.covers(arrival) }
  }

  place = try @place_of(arrival.bus)
  if arrival.time > place.reported { return none }
  @stretches_of(arrival.bus).find_where(stretch => stretch.covers(arrival))
}

// Returns whether the record took the place of that stretch's guess for its stop.
fn Monitor.replace_guess(edit self, position: Size, late: Arrival) -> Bool {
  proved require is_first_to_cover(position, @stretches_of(late.bus), late)
  claim if result { @is_spent(late) and not (old self).is_spent(late) }
  claim every earlier: Arrival {
    if (old self).is_spent(earlier) { @is_spent(earlier) }
  }

  not @is_too_old(late) and @stretches[late.bus][position].take_late(edit @visits, @route, late)
}

// Returns a bus's latest record, if it's still running.
pub spec fn Monitor.running(self, bus: Str, now: Time) -> Arrival? {
  place = try @place_of(bus)
  stop = try @route.stops.get(place.latest.stop)
  silence = now - place.reported
  if silence <= stop.run_seconds + @route.hold_limit_seconds + 600 { place.latest } else { none }
}

// Returns the latest record of each bus that's still running.
pub fn Monitor.buses_in_service(self, now: Time) -> List<Arrival> {
  claim every last in result { @running(last.bus, now) == last }
  claim every bus: Text {
    if @running(bus, now) is some(last) { last.bus == bus and result.has(last) }
  }

  places = @seen_today.keys().map(bus => @tracks[bus].place)
  places.filter(place => place.is_in_service(@route, now)).map(place => place.latest)
}

pub fn Monitor.score(self, since: Time = Int.min_value()) -> Score? {
  score.score(@route.stops, @visits, since)
}
