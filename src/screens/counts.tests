// A bus with no count is followed as usual, but is offered no hold.
import clock as clocks
import io
import system { FakeDisk }
import ../arrivals { Arrival }
import ../live_files { records_file }
import ../samples { as_csv, square, uncounted }
import ../view { follow, logged_holds, open_live, replay }
import ./timetables {
  b_goes_silent, c_at_y, c_closes_up, c_is_held, c_reaches_y, calls, evenly_spaced, replacing,
  time_at,
}

with Fs, Disk, FileInfo, FileControl = FakeDisk.new(), Clock = clocks.FakeClock { frozen: true }

// The 18 records of the evenly spaced buses up to 07:59:30.
fn even_until_eight() -> List<Arrival> {
  evenly_spaced().filter(record => record.time < time_at("08:00"))
}

test "a bus with no counter is followed like any other" {
  var screen = follow(uncounted("B", even_until_eight()), square(approved: []), at: "07:59:30")
  expect screen.row_of("B").starts_with("B X ? A 5:00")
  expect screen.row_of("C").starts_with("C W 7 B 5:00")
  text = screen.text()
  expect text.contains("18 records.") and not text.contains("Skipped")
  expect text.contains("All day    average wait 2:30  if evenly spaced 2:30")
}

test "a count that drops out for a stop is shown again with the next record" {
  var screen = follow(
    replacing(even_until_eight(), "B2 W 07:55", "B2 W 07:55 ?"),
    square(approved: []),
    at: "07:59:30",
  )
  screen.select("B")
  expect screen.row_of("B").starts_with("B X ? ") and not screen.text().contains("overdue")
  screen.report("B2 X 08:00 20", at: "08:00")
  expect screen.row_of("B").starts_with("B Y 15 ")
}

test "spaces are no count, 0 is one, and anything else is still skipped" {
  (cell, aboard) = each(("  ", "?"), ("0", "5"), ("-1", ""), ("4.5", ""), ("n/a", ""))
  io.save(records_file, as_csv(even_until_eight(), square()).replace("B2,W,4", "B2,W,{cell}"))
  var screen = open_live(square(approved: []), at: "07:59:30")
  if aboard.is_empty() {
    expect screen.row_of("B").ends_with("overdue")
    expect screen.text().contains("Skipped 1, last line 12: aboard")
  } else {
    expect screen.row_of("B").starts_with("B X {aboard} ") and not screen.text().contains("Skipped")
  }
}

test "the bus behind one with no counter has the offer that it would have had" {
  var screen = follow(uncounted("B", c_closes_up()), at: "07:59:30")
  expect screen.row_of("B").starts_with("B Z ? A 9:30") and screen.offers() == ["C,C1,Y,120"]
  expect screen.details_of("C")
    .contains("Saves 15.8 rider-minutes of waiting, and costs the 4 aboard 8.0.")
}

test "a bus with no count is offered no hold until it has one, and says why" {
  var screen = follow(replacing(c_closes_up(), "C1 X 07:55", "C1 X 07:55 ?"), at: "07:59:30")
  expect screen.details_of("C").contains("C has no passenger count, so no hold is offered.")
  screen.press("\r")
  expect screen.offers().is_empty() and logged_holds().is_empty()
  screen.report(c_at_y, at: "08:00:05")
  expect screen.offers() == ["C,C1,Y,120"]
}

test "a hold that loses with any count stays marked without one, and gives its least cost" {
  var screen = follow(uncounted("A", evenly_spaced()), square(), "t,A,A2,Y,120\n", at: "07:59:30")
  expect screen.row_of("A").starts_with("A Y ? ") and screen.row_of("A").ends_with("CANCEL at Y?")
  expect screen.details_of("A")
    .contains("Saves -24.9 rider-minutes of waiting, and costs those aboard at least 16.0.")
}

test "a hold stands when its bus's count drops out, and can be cancelled" {
  var screen =
    follow(replacing(c_reaches_y(), c_at_y, "{c_at_y} ?"), square(), c_is_held, at: "08:00:10")
  expect screen.details_of("C").contains("C has been given a hold of 2:00 at Y.")
  screen.poll(at: "08:00:56")
  screen.press("c")
  expect logged_holds() == ["C,C1,Y,120,2027-01-08T08:00:56Z,40"]
}

test "one bus's missing count changes nothing that's shown or offered for another" (
  places: [(u8, u8, u8); 5],
) {
  // Each bus was last seen up to nine minutes ago, so some are overdue. Some have holds.
  names = ["A", "B", "C", "D", "E"]
  stops = square().stops
  var records = calls("G1 W 07:20, G1 X 07:25, G1 Y 07:30, G1 Z 07:35"), holds = ""
  for i, (stop, age, seconds) in places {
    records.push(samples.arrival(time_at("08:00") - 2 * Int(age), names[i], stop % 4, aboard: 4))
    if 1 <= seconds <= 120 {
      holds.add("t,{names[i]},{names[i]}1,{stops[min(stop % 4 + 1, 3)].id},{seconds}\n")
    }
  }

  line = square(approved: ["W", "X", "Y", "Z"])
  var counted = follow(records, line, holds), blank = follow(uncounted("B", records), line, holds)
  expect blank.offers() == counted.offers().filter(offer => not offer.starts_with("B"))
  for bus in ["A", "C", "D", "E"] {
    expect blank.details_of(bus) == counted.details_of(bus)
      and blank.row_of(bus) == counted.row_of(bus)
  }
}

test "a replay needs no counts at all" {
  records = even_until_eight().map(record => record.without_count())
  var screen = replay(records, square(approved: []))
  screen.press("++")
  screen.wait(13)
  for row in ["A Y ? D 5:00", "B X ? A 5:00", "C W ? B 5:00", "D Z ? C 5:00"] {
    expect screen.row_of(row.first_bytes(1)).starts_with(row)
  }

  text = screen.text()
  expect text.contains("Replay ended") and text.contains("All day    average wait 2:30")
  expect text.contains("18 records.") and not text.contains("Skipped")
}

test "a bus with no count that's overdue says so, unless it has an open hold" {
  records = uncounted("B", b_goes_silent())
  var screen = follow(records, at: "07:59:30")
  expect screen.row_of("B").ends_with("overdue")
  expect screen.details_of("B").contains("B has sent nothing since X, so no hold is offered.")
  screen.press("n")
  expect screen.text().contains("No holds are offered just now.")

  screen = follow(records, holds: "2027-01-08T07:52:00Z,B,B1,Y,120\n", at: "07:59:30")
  expect screen.row_of("B").ends_with("overdue")
  expect screen.details_of("B").contains("B has been given a hold of 2:00 at Y.")
}

test "a bus with no count says first that its trip has nothing left" {
  (seconds, reason, left) = each(
    (120, "C can't be held again on this trip.", "0:00"),
    (30, "C has no passenger count, so no hold is offered.", "1:30"),
  )
  holds = "2027-01-08T07:52:00Z,C,C1,X,{seconds}\n"
  var screen =
    follow(uncounted("C", c_closes_up()), square(approved: ["X", "Y"]), holds, at: "07:59:30")
  details = screen.details_of("C")
  expect details.contains(reason) and details.contains("Trip C1 has {left} of holding left.")
}
