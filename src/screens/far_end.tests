// A bus that turns at the end of a line is held on its new trip, and keeps its holds.
import clock as clocks
import system { FakeDisk }
import ../arrivals { Arrival }
import ../route { Route }
import ../samples { out_and_back }
import ../view { Screen, follow, logged_holds }
import ./timetables { calls, replacing }

with Fs, Disk, FileInfo, FileControl = FakeDisk.new(), Clock = clocks.FakeClock { frozen: true }

const a_to_far_end = "A0 Z 07:53:50, A1 W 07:55:50, A1 X 07:57:50, A1 Y 07:59:50"

// B reaches the far end at 08:00, ten seconds behind A. Neither has reported its next trip.
const to_far_end = "{a_to_far_end}, B0 Z 07:54, B1 W 07:56, B1 X 07:58, B1 Y 08:00"

const b_turns = "B2 Y 08:00:05"
const b_is_waiting = "B is waiting for its next trip to be reported."

// Follows an out-and-back line from 08:00, with B selected.
fn follow_b(
  records: [Arrival] = calls(to_far_end),
  line: Route = out_and_back(),
  holds: Str = "",
) -> Screen {
  var screen = follow(records, line, holds)
  screen.select("B")
  screen
}

test "a bus that has finished its trip at the far end waits for its next, with no offer" {
  var screen = follow_b()
  expect screen.offers().is_empty()
  expect screen.row_of("B").starts_with("B Z 3 A 0:10")
  expect screen.text().contains("8 records.") and not screen.text().contains("Skipped")
  expect screen.text().contains(b_is_waiting)
  screen.press("\r")
  expect logged_holds().is_empty()
}

test "a bus that turns at the far end is held once, on its new trip" {
  var screen = follow_b()
  screen.press("\r")
  screen.report(b_turns, at: "08:00:05")
  expect screen.row_of("B").starts_with("B Z 3 A 0:10")
  expect screen.text().contains("Hold B at Z for 2:00.")
  expect screen.text()
    .contains("Saves 54.0 rider-minutes of waiting, and costs the 14 aboard 28.0.")

  screen.press("\r")
  expect logged_holds() == ["B,B2,Z,120,,"]
  expect screen.offers().is_empty() and screen.row_of("B").ends_with("will hold at Z")
}

test "a hold at the far end itself waits for the new trip too" {
  var screen = follow_b(line: out_and_back(approved: ["Y"]))
  expect screen.offers().is_empty()
  screen.report(b_turns, at: "08:00:05")
  expect screen.offers() == ["B,B2,Y,120"] and screen.text().contains("costs the 4 aboard 8.0.")
}

test "a bus that reaches the far end under its new trip doesn't wait, even if that's said twice" {
  arrives = "B2 Y 08:00"
  var screen = follow_b(replacing(calls(to_far_end), "B1 Y 08:00", arrives))
  expect screen.offers() == ["B,B2,Z,120"] and screen.text().contains("Saves 53.5 rider-minutes")
  screen.report(arrives, at: "08:00")
  expect screen.offers() == ["B,B2,Z,120"] and screen.text().contains("Skipped 1")
}

test "a trip is finished at the far end even if the stop before wasn't reported" {
  records = calls("{a_to_far_end}, B0 Z 07:54, B1 W 07:56, B1 Y 08:00")
  var screen = follow_b(records)
  expect screen.offers().is_empty() and screen.text().contains(b_is_waiting)
}

test "a bus's first record names the trip that it's about to run" {
  var screen = follow_b(calls("{a_to_far_end}, B1 Y 08:00"))
  expect screen.offers() == ["B,B1,Z,120"] and screen.text().contains("Saves 52.6 rider-minutes")
}

test "a hold on the way out takes nothing from the way back" {
  line = out_and_back(approved: ["X", "Z"])
  var screen = follow_b(line: line, holds: "2027-01-08T07:58:00Z,B,B1,X,120\n")
  expect screen.text().contains(b_is_waiting)
  screen.report(b_turns, at: "08:00:05")
  expect screen.offers() == ["B,B2,Z,120"]
}

test "a record further on ends the wait, even under the old trip" {
  var screen = follow_b()
  screen.report("B1 Z 08:02", at: "08:02")
  expect screen.text().contains("9 records.") and not screen.text().contains("Skipped")
  expect screen.selected() == "B" and not screen.text().contains(b_is_waiting)
}

test "a hold stays when the old trip's record comes again after the turn" {
  var screen = follow_b()
  screen.report(b_turns, at: "08:00:05")
  screen.press("\r")
  screen.report(each("B1 Y 08:00", "B1 Y 08:00:08"), at: "08:00:08")
  screen.press("\r")
  expect logged_holds() == ["B,B2,Z,120,,"]
  expect screen.row_of("B").ends_with("will hold at Z") and screen.text().contains("Skipped 1")
}

test "a hold stays when a record from before the turn comes in late" {
  var screen = follow_b()
  screen.report(b_turns, at: "08:00:05")
  screen.press("\r")
  screen.report("B9 Y 08:00:03", at: "08:00:08")
  screen.press("\r")
  expect logged_holds() == ["B,B2,Z,120,,"]
  expect screen.row_of("B").ends_with("will hold at Z") and screen.text().contains("Skipped 1")
}

test "a hold stays when the old trip's record comes again at the first stop" {
  a_calls = "A1 X 07:53:50, A1 Y 07:55:50, A1 Z 07:57:50, A2 W 07:59:50"
  b_calls = "B1 X 07:54, B1 Y 07:56, B1 Z 07:58, B1 W 08:00, B2 W 08:00"
  var screen = follow_b(calls("{a_calls}, {b_calls}"), out_and_back(approved: ["X"]))
  screen.press("\r")
  expect logged_holds() == ["B,B2,X,120,,"]
  screen.report(each("B1 W 08:00", "B1 W 08:00:08"), at: "08:00:08")
  screen.press("\r")
  expect logged_holds() == ["B,B2,X,120,,"]
  expect screen.row_of("B").ends_with("will hold at X") and screen.text().contains("Skipped 2")
}

test "a hold stays when a bus's first record is followed by another id" {
  (first_id, second_id) = each(("B1", "B2"), ("B2", "B1"))
  var screen = follow_b(calls("{a_to_far_end}, {first_id} Y 08:00"))
  screen.press("\r")
  screen.report("{second_id} Y 08:00:05", at: "08:00:05")
  screen.press("\r")
  expect logged_holds() == ["B,{first_id},Z,120,,"]
  expect screen.row_of("B").ends_with("will hold at Z")
  expect screen.text().contains("Trip {second_id} has 0:00 of holding left.")
}

test "a trip's limit isn't renewed when its id is corrected on the way" {
  var line = out_and_back(approved: ["X", "Z"])
  line.stops[2].starts_trip = false
  var screen = follow_b(line: line, holds: "2027-01-08T07:58:00Z,B,B1,X,30\n")
  screen.report("B9 Y 08:00:05", at: "08:00:05")
  expect screen.offers() == ["B,B9,Z,90"]
}

test "the buses come back when a clock that jumped ahead is put right" {
  var screen = follow_b()
  screen.poll(at: "09:00")
  screen.report(b_turns, at: "08:00:05")
  expect screen.text().contains("Live  08:00:05") and screen.offers() == ["B,B2,Z,120"]
}

test "a log with a hold past the far end under the trip before still opens" {
  holds = "2027-01-08T08:00:00Z,B,B1,Z,120\n2027-01-08T08:00:05Z,B,B2,Z,120\n"
  var screen = follow_b(holds: holds)
  expect screen.text().contains("2 holds given") and screen.row_of("B").ends_with("will hold at Z")
}
