// A bus whose record was too far along is picked up again, with its trip in doubt.
import clock as clocks
import system { FakeDisk }
import ../arrivals { Arrival }
import ../samples { square }
import ../view { follow }
import ./timetables { calls, evenly_spaced, replacing, short_line }

with Fs, Disk, FileInfo, FileControl = FakeDisk.new(), Clock = clocks.FakeClock { frozen: true }

// B takes its next trip's id one stop early.
fn b_is_misnamed() -> List<Arrival> { replacing(evenly_spaced(), "B1 Z 07:50", "B2 Z 07:50") }

test "a bus whose id changed a stop early is picked up at its second record after that" {
  var screen = follow(b_is_misnamed(), at: "07:55")
  expect screen.row_of("B").starts_with("B W ") and screen.text().contains("Skipped 1,")

  screen.poll(at: "08:00")
  expect screen.row_of("B").starts_with("B Y ") and screen.row_of("C").starts_with("C X 7 B 5:00")
  expect screen.text().contains("All day    average wait 2:30  if evenly spaced 2:30")
  expect screen.text().contains("Skipped 1,") and screen.offers().is_empty()
}

test "a hold under an id that's in doubt is in the totals, but isn't to come" {
  holds = "2027-01-08T07:50:00Z,B,B2,Z,120\n"
  var screen = follow(b_is_misnamed(), square(approved: ["Z"]), holds)
  screen.select("B")
  expect screen.row_of("B").starts_with("B Y ") and not screen.text().contains("hold at Z")
  expect screen.text().contains("1 hold given, 2:00 in all.")
  expect screen.desk().outlook.forecast.calls.all(call => call.gap == 300.0)
}

test "a bus whose id is in doubt is offered no hold, and says why" {
  var screen = follow(b_is_misnamed() + calls("E1 X 07:59:30"), at: "08:04:30")
  expect screen.offers() == ["E,E1,Y,120"] and screen.row_of("B").starts_with("B Y 3 E 0:30")
  expect screen.details_of("B").contains("B's trip is in doubt, so no hold is offered.")
}

test "a bus that was picked up can be held again on its next run" {
  var screen =
    follow(b_is_misnamed() + calls("E1 W 08:14:30"), square(approved: ["X"]), at: "08:19:30")
  expect screen.offers().has("B,B3,X,120")
  expect screen.details_of("B")
    .contains("Saves 31.2 rider-minutes of waiting, and costs the 2 aboard 4.0.")
}

test "a bus that's picked up at the far end waits for its next trip, and is then in doubt" {
  records = calls("A1 Z 07:50, A1 X 07:52, A1 Y 07:54, A2 Y 07:55, A2 Z 07:57, A3 W 07:59")
  var screen = follow(records, short_line(approved: ["Z"]), at: "07:54")
  for (at, reason) in [
    ("07:54", "A is waiting for its next trip to be reported."),
    ("07:55", "A's trip is in doubt"),
    ("07:57", "A's trip is in doubt"),
    ("07:59", "A isn't near an approved stop on this trip."),
  ] {
    screen.poll(at)
    expect screen.details_of("A").contains(reason) and screen.text().contains("Skipped 1,")
  }
}
