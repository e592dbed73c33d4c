// The terms that the monitor's rules are stated in.
part of monitor

spec fn Monitor.is_same_day(self, time: Time) -> Bool {
  span = @span else return true
  time - span.latest <= service_break
}

// The record is at a later stop that starts a trip, under the id of its bus's previous record.
spec fn Monitor.finishes_trip(self, arrival: Arrival) -> Bool {
  arrival.stop != 0
    and @route.stops.get(arrival.stop)?.starts_trip == true
    and @is_same_day(arrival.time)
    and @place_of(arrival.bus)?.latest.trip == arrival.trip
}

// The record has a new id at the stop where its bus was last seen, and wasn't waiting for one, at
// least the whole loop's running time after its last record.
spec fn Monitor.comes_round(self, record: Arrival) -> Bool {
  @place_of(record.bus) is some(place)
    and record.stop == place.latest.stop
    and record.trip != place.latest.trip
    and not place.is_between_trips
    and record.time >= place.reported + @route.stops.sum(stop => stop.run_seconds)
}

spec fn Monitor.certainty(self, bus: Str) -> Certainty? { @track_of(bus)?.run.certainty }

spec fn Monitor.joined(self, bus: Str) -> Time? {
  if @certainty(bus) is some(:joined(at)) { at } else { none }
}

// The bus is in doubt, and has had this id since it was picked up.
spec fn Monitor.doubts(self, bus: Str, trip: Str) -> Bool {
  @track_of(bus) is some(track) and track.is_in_doubt() and track.has_had(trip)
}

spec fn Monitor.has_record_for(self, hold: Hold) -> Bool {
  @tracks.get(hold.bus) is some(track) and track.laps.has_record_for(hold)
}

// The bus has got at least as far as this record says.
spec fn Monitor.has_passed(self, record: Arrival) -> Bool {
  place = @place_of(record.bus) else return false
  is_on_the_way = record.trip == place.latest.trip and record.stop <= place.latest.stop
  record.time <= place.reported
    and (record.time < place.latest.time or is_on_the_way or place.former_trips.has(record.trip))
}

// The record can't be used again, either to move its bus or to replace a guess.
spec fn Monitor.is_spent(self, record: Arrival) -> Bool {
  stretches = @stretches_of(record.bus)
  (@has_passed(record) and every stretch in stretches { not stretch.covers(record) })
    or any position in 0..stretches.size {
      is_first_to_cover(position, stretches, record)
        and stretches[position].heard.has(Arrival { ..record, aboard: none })
    }
}

spec fn is_first_to_cover(position: Int, stretches: [Stretch], record: Arrival) -> Bool {
  0 <= position < stretches.size
    and stretches[position].covers(record)
    and every earlier in 0..position { not stretches[earlier].covers(record) }
}

// The record is newer than its bus's latest, and has the same trip at an earlier stop.
spec fn Monitor.goes_back(self, record: Arrival) -> Bool {
  @place_of(record.bus) is some(place)
    and record.time > place.reported
    and record.trip == place.latest.trip
    and record.stop < place.latest.stop
}

// So did its bus's record before, which was earlier and not as far along.
spec fn Monitor.picks_up(self, record: Arrival) -> Bool {
  @goes_back(record)
    and @strays.get(record.bus) is some(first)
    and @goes_back(Arrival { ..first, bus: record.bus })
    and first.time < record.time
    and first.stop < record.stop
}

// The bus is at the record's stop, and has left the record's trip for another.
spec fn Monitor.has_turned_from(self, record: Arrival) -> Bool {
  @place_of(record.bus) is some(place)
    and place.latest.stop == record.stop
    and place.former_trips.has(record.trip)
}

spec fn Monitor.is_newest(self, arrival: Arrival) -> Bool {
  (if @span is some(span) { arrival.time >= span.latest })
    and if @place_of(arrival.bus) is some(place) { arrival.time > place.reported }
}

spec fn Monitor.moves_bus_on(self, arrival: Arrival) -> Bool {
  last = @place_of(arrival.bus)?.latest else return true
  if arrival.trip == last.trip { arrival.stop > last.stop } else { arrival.stop != last.stop }
}
