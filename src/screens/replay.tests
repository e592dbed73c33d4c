// A replay plays back a file of records, and can't give a hold.
import clock as clocks
import system { FakeDisk }
import ../desk { Desk }
import ../samples { as_csv, bunched, ring, steady }
import ../view { Screen, replay }
import ./timetables { calls }

with Fs, Disk, FileInfo, FileControl = FakeDisk.new(), Clock = clocks.FakeClock { frozen: true }

// Replays a file that has these lines below its header, for a test about how they're written.
fn replay_lines(lines: [Str]) -> Screen {
  Screen.of(Desk.for_replay(ring(), as_csv([]) + lines.join("\n")))
}

test "a replay shows an overtaking as it happened, and stops at its last record" {
  var screen = replay_lines([
    "2027-01-08T08:00:00+01:00,A,A1,S0,5",
    "2027-01-08T08:00:30+01:00,B,B1,S0,5",
    "2027-01-08T08:02:00+01:00,B,B1,S1,5",
    "2027-01-08T08:02:40+01:00,A,A1,S1,5",
  ])

  expect screen.text().contains("Replay ×10  08:00:00")
  expect screen.text().contains("No holds are offered until a bus has been seen at Stop 1.")
  screen.wait(4)
  expect screen.row_of("B").starts_with("B Stop 1 5 A 0:30")
  screen.wait(20)
  expect screen.row_of("A").starts_with("A Stop 2 5 B 0:40")
  expect screen.text().contains("Replay ended  08:02:40") and screen.text().contains("4 records.")
}

test "each figure of the score is shown in its own place" {
  // The gaps are 0, 20, 20, 30 and 40 minutes, and two of them end in the last hour.
  records = "A1 S0 07:00, B1 S0 07:00, C1 S0 07:20, D1 S0 07:40, E1 S0 08:10, F1 S0 08:50"
  var screen = replay(calls(records, ring()))
  screen.press("+++")
  screen.wait(40)
  text = screen.text()
  expect text.contains(
    "Last hour  average wait 17:51  if evenly spaced 17:30  lost to uneven gaps 0:21"
  )
  expect text.contains(
    "All day    average wait 15:00  if evenly spaced 11:00  lost to uneven gaps 4:00"
  )
}

test "a replay offers holds, but can't give them" {
  var screen = replay(steady(bunched))
  screen.press("++")
  screen.wait(17)
  screen.press("n\r")
  expect screen.row_of("B").ends_with("HOLD 2:00 at Stop 2?")
  expect screen.text().contains("recorded buses can't be held")
}

test "a replay shows a silent bus as overdue, skips the night and reports a bad record" {
  var screen =
    replay_lines(["2027-01-08T22:00:00Z,A,A1,S0,5", "oops", "2027-01-09T06:00:00Z,B,B1,S0,5"])
  expect screen.text().contains("Skipped 1, last line 3")
  screen.press("++")
  screen.wait(3)
  expect screen.row_of("A").ends_with("overdue")
  screen.wait(5)
  expect screen.text().contains("06:00:00")
    and screen.row_of("A") == ""
    and screen.row_of("B") != ""
}
