// Cancelling a hold frees just the seconds that it hasn't served.
import clock as clocks
import io
import system { FakeDisk }
import ../desk { Desk }
import ../live_files { add_records, log_file }
import ../route
import ../samples { ring, square }
import ../view { Screen, follow, logged_holds, open_live, practice, replay, set_clock }
import ./timetables { c_at_y, c_closes_up, c_is_held, c_reaches_y, calls }

with Fs, Disk, FileInfo, FileControl = FakeDisk.new(), Clock = clocks.FakeClock { frozen: true }

// C has a hold at Y, and its boarding there ends just after 08:00:16.
fn holding_c(at: Str, approved: [Str] = ["Y"]) -> Screen {
  var screen = follow(c_reaches_y(), square(approved), c_is_held, at)
  screen.select("C")
  screen
}

test "a hold that's cancelled before it begins can be given again" {
  var screen = follow(c_closes_up(), at: "07:59:30")
  screen.press("n\r")
  expect screen.row_of("C").ends_with("will hold at Y")
  screen.press("c")
  text = screen.text()
  expect text.contains("Tell C not to hold at Y.") and screen.offers() == ["C,C1,Y,120"]
  expect text.contains("Saves 15.8 rider-minutes of waiting, and costs the 4 aboard 8.0.")
  expect logged_holds() == ["C,C1,Y,120,2027-01-08T07:59:30Z,0"]

  screen.press("\r")
  expect logged_holds() == ["C,C1,Y,120,2027-01-08T07:59:30Z,0", "C,C1,Y,120,,"]
  var restarted = open_live(square(), at: "07:59:30")
  for shown in [screen.without_notice(), restarted.text()] {
    expect shown.contains("2 holds given, 1 cancelled, 2:00 in all.")
  }
}

test "nothing is served until boarding ends, and then it's rounded up" {
  (at, served, notice, offers) = each(
    ("08:00:16", 0, "Tell C not to hold at Y.", "C,C1,Y,120"),
    ("08:00:17", 1, "Tell C to leave Y now.", ""),
    ("08:02:16", 120, "Tell C to leave Y now.", ""),
  )
  var screen = holding_c(at)
  screen.press("c")
  expect logged_holds() == ["C,C1,Y,120,2027-01-08T{at}Z,{served}"]
  expect screen.text().contains(notice) and screen.offers().join(" ") == offers
}

test "a hold that has begun is charged what it served, and is cancelled once" {
  var screen = holding_c(at: "08:00:56")
  screen.press("c")
  log = "time,bus,trip,stop,seconds,cancelled,served\n"
    + "2027-01-08T07:59:30Z,C,C1,Y,120,2027-01-08T08:00:56Z,40\n"
  expect io.read_text(log_file) == log
  text = screen.text()
  expect text.contains("Tell C to leave Y now.") and screen.row_of("C").ends_with("hold cancelled")
  expect text.contains("C's hold at Y was cancelled after 0:40.")
  expect text.contains("Trip C1 has 1:20 of holding left.")

  screen.press("c")
  expect screen.text().contains("No hold cancelled for C: its hold is already cancelled.")
  expect io.read_text(log_file) == log
}

test "a hold that's over can't be cancelled" {
  var screen = holding_c(at: "08:02:17")
  screen.press("c")
  expect screen.text().contains("No hold cancelled for C: it has no open hold.")
  expect io.read_text(log_file) == "time,bus,trip,stop,seconds\n{c_is_held}"
}

test "the seconds that a cancellation frees can be given further on" {
  var screen = holding_c(at: "08:00:56", approved: ["Y", "Z"])
  screen.press("c")
  screen.poll(at: "08:04")
  expect screen.offers().has("C,C1,Z,80")
  expect screen.text().contains("Saves 12.8 rider-minutes of waiting, and costs the 3 aboard 4.0.")
  screen.press("\r")
  expect screen.without_notice().contains("2 holds given, 1 cancelled, 2:00 in all.")

  expect holding_c(at: "08:04", approved: ["Y", "Z"]).offers().is_empty()
}

test "a screen that hasn't seen a cancellation can't cancel that hold again" {
  var first = holding_c(at: "08:00:56"), second = holding_c(at: "08:00:56")
  first.press("c")
  set_clock("08:00:57")
  second.press("c")
  expect second.text().contains("No hold cancelled for C: the hold log has just changed.")
  expect logged_holds() == ["C,C1,Y,120,2027-01-08T08:00:56Z,40"]
  second.poll(at: "08:00:57")
  expect second.text().contains("Trip C1 has 1:20 of holding left.")
}

test "c goes by the clock and the records as they are, and not as they were last polled" {
  var screen = follow(c_closes_up(), square(), c_is_held, at: "08:00")
  screen.select("C")
  add_records(square(), calls(c_at_y))
  set_clock("08:00:56")
  screen.press("c")
  expect logged_holds() == ["C,C1,Y,120,2027-01-08T08:00:56Z,40"]
}

test "a record that comes after a cancellation doesn't change its served seconds" {
  var screen = follow(c_closes_up(), square(), c_is_held, at: "08:00:56")
  screen.select("C")
  screen.press("c")
  screen.report(c_at_y, at: "08:00:57")
  expect logged_holds() == ["C,C1,Y,120,2027-01-08T08:00:56Z,0"]
  expect screen.text().contains("Trip C1 has 2:00 of holding left.")
}

test "a hold is cancelled under the id that it was given with, and stays charged to the run" {
  var screen = holding_c(at: "08:00:56")
  screen.report("C9 Y 08:00:30", at: "08:00:56")
  screen.press("c")
  expect logged_holds() == ["C,C1,Y,120,2027-01-08T08:00:56Z,40"]
  expect screen.text().contains("Trip C9 has 1:20 of holding left.")
}

test "practice buses run as if a hold that's cancelled at once had never been given" {
  var screen = practice(seed: 3)
  screen.press(" n\r")
  expect screen.text().contains("Tell 106 to hold at College for 1:00.")
  screen.press("c")
  expect screen.text().contains("Tell 106 not to hold at College.")

  var left_alone = Desk.for_practice(route.built_in(), 3)
  for _ in 0..120 {
    screen.desk().play(30)
    left_alone.play(30)
    expect screen.desk().outlook.forecast == left_alone.outlook.forecast
    expect screen.desk().outlook.score == left_alone.outlook.score
  }
}

test "c says why it does nothing in a replay, or with no bus" {
  var screen = replay(calls("A1 S0 08:00", ring()))
  screen.press("c")
  expect screen.text().contains("No hold cancelled for A: recorded buses can't be held.")

  screen = follow([])
  screen.press("c")
  expect screen.text().contains("No hold cancelled: no bus is selected.")
}
