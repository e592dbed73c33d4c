// A run that the records join partway is charged for the holds that it may have had.
import clock as clocks
import io
import system { FakeDisk }
import ../live_files { log_file }
import ../samples { square }
import ../view { Screen, follow }
import ./timetables { calls }

with Fs, Disk, FileInfo, FileControl = FakeDisk.new(), Clock = clocks.FakeClock { frozen: true }

// The file has been rotated, and has only the last four records. C's first is at X at 07:55.
fn after_rotation(holds: Str) -> Screen {
  records = calls("A1 Z 07:55, C1 X 07:55, D1 W 07:55, B1 Y 07:59:30")
  var screen = follow(records, square(approved: ["X", "Y"]), holds, at: "07:59:30")
  screen.select("C")
  screen
}

test "a run that the file joins partway is charged its bus's holds under other ids, unseen" {
  holds = each(
    "2027-01-08T07:52:00Z,C,C9,X,120\n",
    "2027-01-08T06:55:00Z,C,C9,Y,120\n",
    "2027-01-08T07:56:00Z,C,C9,Y,120\n",
    "earlier,C,C9,Y,120\n",
    "2027-01-08T07:32:00Z,C,C8,X,120\n2027-01-08T07:52:00Z,C,C9,Y,120\n",
  )
  var screen = after_rotation(holds)
  expect screen.text().contains("Trip C1 has 0:00 of holding left.")
  expect screen.text().contains("C can't be held again on this trip.")
  expect not screen.offers().any(offer => offer.starts_with("C"))
  expect screen.desk().outlook.forecast == after_rotation("").desk().outlook.forecast
}

test "such a run is offered what's left" {
  var screen = after_rotation("2027-01-08T07:52:00Z,C,C9,X,30\n")
  expect screen.offers().has("C,C1,Y,90")
  expect screen.text().contains("Saves 9.5 rider-minutes of waiting, and costs the 2 aboard 3.0.")
}

test "it isn't charged a hold from over an hour before its first record, or another bus's" {
  holds = each("2027-01-08T06:54:59Z,C,C9,X,120\n", "2027-01-08T07:52:00Z,E,C9,X,120\n")
  expect after_rotation(holds).offers().has("C,C1,Y,120")
}

test "a hold that's given on such a run is cancelled, and the other keeps its time as written" {
  logged = "2027-01-08T08:52:00.5+01:00,C,C9,Y,30"
  var screen = after_rotation("{logged}\n")
  offer = screen.details_of("C")
  expect offer.contains("Hold C at Y for 1:30.")
  expect offer.contains("Saves 9.5 rider-minutes of waiting, and costs the 2 aboard 3.0.")

  screen.press("c")
  expect screen.text().contains("No hold cancelled for C: it has no open hold.")
  screen.press("\r")
  expect screen.details_of("C").contains("Trip C1 has 0:00 of holding left.")
  screen.press("c")
  expect screen.details_of("C") == offer
  expect io.read_text(log_file).lines()[1..]
    == ["{logged},,", "2027-01-08T07:59:30Z,C,C1,Y,90,2027-01-08T07:59:30Z,0"]
}
