// The rules that `Monitor.record` claims to keep. Their terms are in monitor_spec.
part of monitor

// One record, the monitor that it came to, and whether it was used. Most rules also take the
// monitor as it is `after` that.
spec data Step { before: Monitor, record: Arrival, is_used: Bool }

spec fn Step.is_same_day(self) -> Bool { @before.is_same_day(@record.time) }

// Where the record's bus was, if it had been seen that day.
spec fn Step.known(self) -> Place? { @before.place_of(@record.bus) }

// A record that's used either replaces a guess, or moves its bus.
spec fn Step.is_late(self) -> Bool { @is_same_day() and @before.find_stretch(@record) is not none }

spec fn Step.moves(self) -> Bool { @is_used and not @is_late() }

spec fn Step.is_lap(self) -> Bool { @is_same_day() and @before.comes_round(@record) }

// It starts a new run if it's past a stop that starts a trip, or a whole lap on.
spec fn Step.is_same_run(self) -> Bool {
  @known() is some(from)
    and @before.route.is_one_run(from.latest.stop, @record.stop)
    and not @is_lap()
}

spec fn Step.goes_back(self) -> Bool { @is_same_day() and @before.goes_back(@record) }

// The day's newest record is always used if it takes its bus on to another stop. None is used if
// it's over an hour behind, and none moves its bus after a later one has.
spec fn Step.uses_timely_records(self) -> Bool {
  (if @before.is_newest(@record) and @before.moves_bus_on(@record) { @moves() })
    and (if @is_used and @before.span is some(span) { span.latest - @record.time <= 3600 })
    and if @is_same_day() and @known() is some(place) and @record.time < place.reported {
      not @moves()
    }
}

// A record that's used is spent, stays so for the day whatever comes next, and is then skipped.
spec fn Step.uses_no_record_twice(self, after: Monitor) -> Bool {
  (if @is_used { after.is_spent(@record) })
    and (every earlier: Arrival {
      if @is_same_day() and @before.is_spent(earlier) { after.is_spent(earlier) }
    })
    and if @is_same_day() and @before.is_spent(@record) { not @is_used }
}

// A record that moves its bus is its latest. It gives its trip, whether that has ended, and its
// count or its lack of one. It keeps the bus in service for ten minutes at least, and the day for
// an hour.
spec fn Step.follows_its_bus(self, after: Monitor) -> Bool {
  if @moves() {
    after.place_of(@record.bus) is some(place)
      and place.reported == @record.time
      and place.latest.trip == @record.trip
      and place.latest.aboard == @record.aboard
      and after.is_between_trips(@record.bus) == @before.finishes_trip(@record)
      and after.running(@record.bus, @record.time + 600) is not none
      and after.is_same_day(@record.time + 3600)
  }
}

// Nothing else changes a bus's place or its holds, until the day ends.
spec fn Step.moves_no_other_bus(self, after: Monitor) -> Bool {
  every bus: Text {
    if @is_same_day() and (not @moves() or bus != @record.bus) {
      after.track_of(bus) == @before.track_of(bus)
    }
  }
}

// A bus can't go back to a trip at the stop where it left it for another.
spec fn Step.undoes_no_turn(self, after: Monitor) -> Bool {
  (if @is_same_day() and @before.has_turned_from(@record) { not @moves() })
    and every again: Arrival {
      is_left_now = @known()?.latest.trip == again.trip and again.trip != @record.trip
      if @moves() and @is_same_day() and again.bus == @record.bus and again.stop == @record.stop {
        if is_left_now or @before.has_turned_from(again) { after.has_turned_from(again) }
      }
    }
}

// A record that goes back on its trip is used just if it's the second in a row.
spec fn Step.picks_up_at_second_stray(self, after: Monitor) -> Bool {
  stray = if @goes_back() and not @is_used { some(@record) } else { none }
  after.strays.get(@record.bus) == stray
    and (every bus: Text {
      if @is_same_day() and bus != @record.bus { after.strays.get(bus) == @before.strays.get(bus) }
    })
    and if @goes_back() and not @before.is_too_old(@record) {
      @moves() == @before.picks_up(@record)
    }
}

// That puts its bus in doubt, and nothing else does. The doubt ends just on a later run, under an
// id that the bus hasn't had since.
spec fn Step.doubts_a_picked_up_bus(self, after: Monitor) -> Bool {
  bus = @record.bus
  if not @moves() { return true }
  if @goes_back() { return after.certainty(bus) == :in_doubt(false) }
  if @is_same_day() and @before.certainty(bus) is some(:in_doubt(was_over)) {
    is_later_run = was_over or not @is_same_run()
    after.is_in_doubt(bus) == (not is_later_run or @before.doubts(bus, @record.trip))
      and if after.certainty(bus) is some(:in_doubt(is_over)) { is_over == is_later_run }
  } else {
    not after.is_in_doubt(bus)
  }
}

// A doubt is about just the ids that the bus has had while it lasted.
spec fn Step.doubts_each_id(self, after: Monitor) -> Bool {
  every id: Name {
    if @moves() and @is_same_day() and after.is_in_doubt(@record.bus) {
      after.doubts(@record.bus, id) == (id == @record.trip or @before.doubts(@record.bus, id))
    }
  }
}

// A hold that's finished stays so, and so does one that's on an earlier run.
spec fn Step.brings_no_hold_back(self, after: Monitor) -> Bool {
  every hold: Hold {
    if predates(hold, @record.time) {
      (if @before.has_finished(hold) { after.has_finished(hold) })
        and if @before.is_on_earlier_run(hold) { after.is_on_earlier_run(hold) }
    }
  }
}

// A running bus keeps its run's holds whatever id a record gives it, and its next run has only
// those under its new id that aren't on an earlier one, or none if that's in doubt.
spec fn Step.keeps_holds_on_their_run(self, after: Monitor) -> Bool {
  route = after.route
  every hold: Hold {
    if @moves()
        and @is_same_day()
        and hold.bus == @record.bus
        and @before.running(@record.bus, @record.time) is some(last) {
      if not @is_same_run() {
        after.is_on_present_run(hold)
          == (hold.trip == @record.trip
            and not after.is_in_doubt(@record.bus)
            and not after.is_on_earlier_run(hold))
      } else if route.is_one_run(last.stop, hold.stop) or route.is_one_run(hold.stop, last.stop) {
        if @before.is_on_present_run(hold) and @before.has_record_for(hold) {
          after.is_on_present_run(hold)
        }
      }
    }
  }
}

// A first record joins its run partway unless it's where a trip starts, and that lasts the run.
spec fn Step.notes_a_joined_run(self, after: Monitor) -> Bool {
  bus = @record.bus
  if not @moves() { return true }
  if not @is_same_day() or @known() is none {
    after.joined(bus)
      == if after.route.starts_trip(@record.stop) { none } else { some(@record.time) }
  } else if not @is_same_run() {
    after.joined(bus) is none
  } else if @before.running(bus, @record.time) is not none and not @before.is_in_doubt(bus) {
    after.joined(bus) == @before.joined(bus)
  }
}

// A bus that comes to a stop is among its visits for the rest of the day, and a late record only
// replaces a guess.
spec fn Step.loses_no_visit(self, after: Monitor) -> Bool {
  (if @is_used and (@known()?.latest.stop != @record.stop or (@moves() and @is_lap())) {
    after.visits[@record.stop].all.has(Visit { time: @record.time, bus: @record.bus })
  })
    and (if @is_same_day() and @moves() { keeps_visits(@before.visits, after.visits) })
    and if @is_used and @is_late() { replaces_guess(@before.visits, after.visits, @record) }
}

// No visit comes of a record that's skipped, or one that turns a bus where it stands. And no stop
// is filled in at a time when the bus's record before still had it further back.
spec fn Step.makes_up_no_visit(self, after: Monitor) -> Bool {
  turns =
    @moves() and not @is_lap() and @before.running(@record.bus, @record.time)?.stop == @record.stop
  (if @is_same_day() and (not @is_used or turns) { after.visits == @before.visits })
    and if @is_same_day() and @moves() and @known() is some(place) {
      adds_none_before(place.reported, @before.visits, after.visits)
    }
}
