// While a bus is overdue, a hold has to pay whether or not that bus is coming.
import clock as clocks
import system { FakeDisk }
import ../samples { square }
import ../view { follow }
import ./timetables { b_goes_silent, calls }

with Fs, Disk, FileInfo, FileControl = FakeDisk.new(), Clock = clocks.FakeClock { frozen: true }

test "the bus behind an overdue one isn't held, until that one turns up" {
  var screen = follow(b_goes_silent(), at: "07:59:30")
  expect screen.offers().is_empty()
  expect screen.details_of("C").contains("C isn't offered a hold, because B is overdue")

  screen.report("B1 Y 07:59:30", at: "07:59:30")
  expect screen.offers() == ["C,C1,Y,120"]
  expect screen.text().contains("Saves 15.8 rider-minutes of waiting, and costs the 4 aboard 8.0.")
}

test "an offer is withdrawn in the second that the bus in front becomes overdue" {
  var screen = follow(b_goes_silent(at_x: "07:52:30"), at: "07:59:35")
  expect screen.offers() == ["C,C1,Y,120"]
  expect screen.details_of("C")
    .contains("Saves 12.3 rider-minutes of waiting, and costs the 3 aboard 6.0.")

  screen.poll(at: "07:59:36")
  expect screen.offers().is_empty()
}

test "a hold that gains less without the overdue bus takes its length and figures from that" {
  var screen = follow(b_goes_silent() + calls("E1 X 07:56"), at: "07:59:30")
  expect screen.offers() == ["E,E1,Y,105"]
  expect screen.details_of("E")
    .contains("Saves 11.3 rider-minutes of waiting, and costs the 3 aboard")
}

test "a hold that gains more without the overdue bus keeps its figures" {
  var screen =
    follow(b_goes_silent() + calls("E1 W 07:55:30"), square(approved: ["X"]), at: "07:59:30")
  expect screen.offers().first() == "E,E1,X,120"
  expect screen.details_of("E")
    .contains("Saves 27.5 rider-minutes of waiting, and costs the 2 aboard 4.0.")
}

test "an overdue bus isn't blamed for a hold that wouldn't be offered anyway" {
  var screen = follow(b_goes_silent(), square(approved: ["X"]), at: "07:59:30")
  expect screen.details_of("D").contains("Holding D now wouldn't save more waiting than it costs")
}
