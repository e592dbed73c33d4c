// A hold never comes back once the records have shown its bus past its stop.
import clock as clocks
import io
import system { FakeDisk }
import ../arrivals { Arrival }
import ../live_files { log_file }
import ../samples { square }
import ../view { follow, open_live }
import ./timetables { calls, evenly_spaced, replacing }

with Fs, Disk, FileInfo, FileControl = FakeDisk.new(), Clock = clocks.FakeClock { frozen: true }

// C is first at W at 07:30, as C1. One of its calls has another id.
fn c_is_misnamed(call: Str, told_as: Str) -> List<Arrival> {
  replacing(evenly_spaced(from: "07:20"), call, told_as)
}

const c_was_held = "2027-01-08T07:37:00Z,C,C1,Y,120\n"

test "a finished hold doesn't come back with a record under its trip's id" {
  var screen =
    follow(c_is_misnamed("C2 X 07:55", "C1 X 07:55"), square(), c_was_held, at: "07:59:30")
  screen.select("C")
  text = screen.text()
  expect screen.row_of("C").ends_with("▄") and not text.contains("marked")
  expect text.contains("Trip C1 has 0:00 of holding left.")

  screen.press("c")
  expect screen.text().contains("No hold cancelled for C: it has no open hold.")
  expect io.read_text(log_file) == "time,bus,trip,stop,seconds\n{c_was_held}"

  screen.poll(at: "08:00:30")
  expect screen.row_of("C").ends_with("▄")
  expect screen.text().contains("Trip C2 has 2:00 of holding left.")
}

test "a hold under the next trip's id is finished too, and a later one under that id stands" {
  line = square(approved: ["Y", "Z"])
  holds = "2027-01-08T07:37:00Z,C,C2,Y,30\n"
  var screen = follow(c_is_misnamed("C1 X 07:35", "C2 X 07:35"), line, holds, at: "07:59:30")
  expect screen.details_of("C").contains("Trip C2 has 1:30 of holding left.")
  expect screen.row_of("C").ends_with("▄")

  io.append_lines(log_file, "2027-01-08T08:02:00Z,C,C2,Z,60\n")
  if each(false, true) { screen = open_live(line, at: "08:03") } else { screen.poll(at: "08:03") }
  screen.select("C")
  text = screen.text()
  expect screen.row_of("C").ends_with("CANCEL at Z?")
  expect text.contains("Saves -8.0 rider-minutes of waiting, and costs the 9 aboard 9.0.")
  expect text.contains("Trip C2 has 0:30 of holding left.")
}

test "a hold from before the file began doesn't come back on a run that began after it" {
  records = each(
    "C1 W 07:50, C2 W 07:50:20, C2 X 07:55",
    "C2 W 07:50, C1 X 07:55, C2 Y 07:59:30",
    "C9 Z 07:45, C1 X 07:55, C2 X 07:55:20",
  )
  var screen = follow(calls(records), square(), c_was_held, at: "07:59:30")
  expect screen.details_of("C").contains("Trip C2 has 2:00 of holding left.")
  expect not screen.row_of("C").contains("at Y")
}

test "a hold stays finished after a break in service, and if its time can't be read" {
  records = calls("C1 X 05:35, C1 Z 05:45, C1 X 07:55")
  holds = "{each("2027-01-08T05:37:00Z", "earlier")},C,C1,Y,120\n"
  var screen = follow(records, square(), holds, at: "07:59:30")
  expect screen.details_of("C").contains("Trip C1 has 0:00 of holding left.")
  expect not screen.row_of("C").contains("at Y")
}
