// A hold that no longer helps is marked until it begins.
import clock as clocks
import system { FakeDisk }
import ../samples { square }
import ../view { follow, logged_holds }
import ./timetables { b_goes_silent, c_is_held, evenly_spaced }

with Fs, Disk, FileInfo, FileControl = FakeDisk.new(), Clock = clocks.FakeClock { frozen: true }

test "a hold that no longer helps is marked, and stands until it's cancelled" {
  var screen = follow(evenly_spaced(), square(), "t,A,A2,Y,120\n", at: "07:59:30")
  screen.press("n")
  expect screen.row_of("A").ends_with("CANCEL at Y?")
  text = screen.text()
  expect text.lines()[0].contains("1 marked hold ") and text.contains("1 hold given, 2:00 in all.")
  expect text.contains("A's hold of 2:00 at Y no longer helps.")
  expect text.contains("Saves -24.9 rider-minutes of waiting, and costs the 9 aboard 18.0.")

  screen.press("c")
  expect screen.text().contains("Tell A not to hold at Y.")
  expect not screen.text().contains("CANCEL") and not screen.text().contains("marked")
}

test "a hold that costs only a little more than it saves isn't marked" {
  (seconds, status) = each((6, "CANCEL at Y?"), (5, "will hold at Y"))
  var screen = follow(evenly_spaced(), square(), "t,A,A2,Y,{seconds}\n", at: "07:59:30")
  expect screen.row_of("A").ends_with(status)
}

test "a mark goes once its hold has begun" {
  var screen = follow(evenly_spaced(), square(), "t,A,A2,Y,120\n", at: "08:00:20")
  expect screen.row_of("A").ends_with("CANCEL at Y?")
  screen.poll(at: "08:00:21")
  expect screen.row_of("A").ends_with("held, leaves in 1:59")
}

test "a hold is marked for as long as the bus in front is overdue" {
  var screen = follow(b_goes_silent(at_x: "07:52:30"), square(), c_is_held, at: "07:59:35")
  expect screen.row_of("C").ends_with("will hold at Y")
  screen.poll(at: "07:59:36")
  expect screen.row_of("C").ends_with("CANCEL at Y?")
  expect screen.details_of("C")
    .contains("Saves -84.6 rider-minutes of waiting, and costs the 13 aboard 26.0.")

  screen.report("B1 Y 07:59:40", at: "07:59:40")
  expect screen.row_of("C").ends_with("will hold at Y")
}

test "an overdue bus's own hold isn't marked, but can be cancelled" {
  var screen = follow(b_goes_silent(), square(), "t,B,B1,Y,120\n", at: "07:59:30")
  screen.select("B")
  expect screen.row_of("B").ends_with("overdue") and not screen.text().contains("marked")
  screen.press("c")
  expect logged_holds() == ["B,B1,Y,120,2027-01-08T07:59:30Z,0"]
}

test "n goes to the marks by loss and then by name, and then to the offers" {
  (seconds, order) = each((60, "DBAD"), (120, "BDAB"))
  holds = "t,D,D1,Z,120\nt,B,B2,X,{seconds}\n"
  var screen = follow(evenly_spaced(), square(approved: ["X", "Y", "Z"]), holds, at: "07:59:30")
  expect screen.text().contains("2 marked holds  1 offer  Live")
  screen.select("C")
  for bus in order.chars {
    screen.press("n")
    expect screen.selected() == "{bus}"
  }
}
