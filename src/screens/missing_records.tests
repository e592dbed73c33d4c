// Stops with no record are filled in, and a record that comes late replaces its guess.
import clock as clocks
import system { FakeDisk }
import ../route { Route }
import ../samples { square }
import ../view { Screen, follow, open_live }
import ./timetables { a_runs, calls, short_line }

with Fs, Disk, FileInfo, FileControl = FakeDisk.new(), Clock = clocks.FakeClock { frozen: true }

// The loop is just W and X, and takes 9:20. A's record at X is missing, and it's next at W.
fn after_a_lap(at_w: Str, holds: Str = "") -> Screen {
  line = Route { ..square(), stops: copy square(approved: ["X"]).stops[..2] }
  a_calls = "A1 W 07:40, A1 X 07:45, A2 W 07:50, A3 W {at_w}"
  b_calls = "B1 W 07:45, B1 X 07:50, B2 W 07:55, B2 X 08:00"
  follow(calls("{a_calls}, {b_calls}"), line, holds)
}

// A reaches the far end at 07:50 and turns there, and its record at Z is missing. So is its turn,
// if that's given no time.
fn after_a_stand(turned: Str?) -> Screen {
  turn = if turned is some(time) { calls("A2 Y {time}") } else { [] }
  a_calls = "A1 W 07:46, A1 X 07:48, A1 Y 07:50, A3 W 08:00"
  b_calls = "B1 W 07:50, B1 X 07:52, B2 Y 07:54, B2 Z 07:56, B3 W 07:58, B3 X 08:00"
  c_calls = "C1 W 07:54, C1 X 07:56, C2 Y 07:58, C2 Z 08:00"
  follow(calls("{a_calls}, {b_calls}, {c_calls}") + turn, short_line(approved: []))
}

test "a record that comes in late puts two buses in their real order, and counts once" {
  // With a count or without, it leaves the count that its bus has.
  late = each("B1 X 07:55", "B1 X 07:55 ?")
  records = calls("{a_runs}, B1 W 07:49, B1 Y 07:59, C1 W 07:50, C1 X 07:54:30")
  var screen = follow(records, square(approved: []))
  expect screen.row_of("C").starts_with("C Y 3 B 0:30")
  expect screen.text().contains("All day    average wait 4:17  if evenly spaced 3:05")

  for is_repeat in [false, true] {
    screen.report(late, at: "08:00")
    expect screen.row_of("C").starts_with("C Y 12 A 9:30")
      and screen.row_of("B").starts_with("B Z 11 ")
    text = screen.text()
    expect text.contains("All day    average wait 4:22  if evenly spaced 3:07")
    expect text.contains("9 records.")
    expect if is_repeat { text.contains("Skipped 1,") } else { not text.contains("Skipped") }
  }
}

test "a bus that's next heard from at the same stop, a lap later, has come again" {
  var screen = after_a_lap("08:00", holds: "2027-01-08T07:52:00Z,A,A2,X,30\n")
  expect screen.row_of("A").starts_with("A X 7 B 5:00") and screen.row_of("A").ends_with("▄")
  expect screen.row_of("B").starts_with("B W 7 A 5:00")
  screen.select("A")
  text = screen.text()
  expect text.contains("All day    average wait 2:30")
  expect text.contains("Trip A3 has 2:00 of holding left.")

  screen.report("A2 X 07:54:30", at: "08:00")
  expect screen.row_of("B").contains(" A 5:30 ") and not screen.text().contains("Skipped")
}

test "a lap takes at least the loop's usual running time" {
  var screen = after_a_lap("07:59:20")
  expect screen.row_of("B").contains(" A 5:20 ") and screen.row_of("A").contains(" B 4:20 ")
  screen = after_a_lap("07:59:19")
  expect screen.row_of("B").contains(" B 10:00 ")
}

test "a missed stop isn't filled in before its bus had turned at the stop before" {
  var screen = after_a_stand(turned: "07:56:30")
  expect screen.row_of("C").contains(" A 3:30 ")
  screen.report("A2 Z 07:58:15", at: "08:00")
  expect screen.row_of("C").contains(" A 1:45 ")

  screen = after_a_stand(turned: "07:51")
  expect screen.row_of("C").contains(" B 4:00 ")
}

test "a turn that comes in after its bus's next record is skipped, until a restart" {
  var screen = after_a_stand(turned: none)
  screen.report("A2 Y 07:56:30", at: "08:00")
  expect screen.text().contains("Skipped 1, last line 16: that bus has a later record")
  expect screen.row_of("C").contains(" B 4:00 ")

  screen = open_live(short_line(approved: []), at: "08:00")
  expect screen.row_of("C").contains(" A 3:30 ") and not screen.text().contains("Skipped")
}
