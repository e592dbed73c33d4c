// Runs the view with no terminal, and tests its clock, its keys and its layout. The tests of what
// it shows for each rule are in screens/, and use the helpers here.
import clock as clocks
import io
import system { FakeDisk }
import ./arrivals { Arrival }
import ./live_files { add_records, log_file, open_desk, write_records }
import ./route { Route }
import ./samples { as_csv, ring, square }
import ./screens/timetables { c_closes_up, c_reaches_y, calls, time_at }

with Fs, Disk, FileInfo, FileControl = FakeDisk.new(), Clock = clocks.FakeClock { frozen: true }

const down = "\x1b[B"

pub type Screen { app: App, session: ui.Session }

pub fn Screen.of(take desk: Desk, size: (Int, Int) = (80, 24)) -> Screen {
  var screen = Screen { app: App.new(desk), session: ui.Session.new(size) }
  _ = screen.text()
  screen
}

pub fn practice(seed: Int = 1) -> Screen { Screen.of(Desk.for_practice(route.built_in(), seed)) }

pub fn replay(records: [Arrival], route: Route = ring()) -> Screen {
  Screen.of(Desk.for_replay(route, as_csv(records, route)))
}

// Follows these records live, with these rows in the hold log.
pub fn follow(
  records: [Arrival],
  route: Route = square(),
  holds: Str = "",
  at: Str = "08:00",
) -> Screen {
  write_records(route, records)
  io.save(log_file, "time,bus,trip,stop,seconds\n{holds}")
  open_live(route, at)
}

// Opens a screen on the files as they are.
pub fn open_live(route: Route, at: Str) -> Screen {
  set_clock(at)
  Screen.of(open_desk(route, time_at(at)))
}

pub fn set_clock(at: Str) { Clock.ms = 1000 * time_at(at) }

pub fn Screen.text(edit self) -> Text {
  @session.render((edit provider) => with ui.View = edit provider { show(edit @app) }).text()
}

// Returns the screen as it is once the last key's notice has gone.
pub fn Screen.without_notice(edit self) -> Text {
  @app.notice.clear()
  @text()
}

// Returns the lines from the table's first row on, split at the rules into the table, the details
// and the rest.
fn Screen.panes(edit self) -> List<List<Text>> {
  text = @text()
  lines = text.lines()[diagram.height + 2..].map(line => "{line}")
  lines.split_where(line => line.starts_with("──")).map(pane => copy pane)
}

// Returns the rows of the table, with one space between their words.
pub fn Screen.rows(edit self) -> List<Text> {
  @panes()[0].filter(row => not row.is_blank()).map(row => row.words().list().join(" "))
}

pub fn Screen.row_of(edit self, bus: Str) -> Text {
  @rows().first_where(row => row.words().first() == bus) else ""
}

// Selects a bus, and returns the three lines about it.
pub fn Screen.details_of(edit self, bus: Str) -> Text {
  @select(bus)
  @panes()[1].join("\n")
}

pub fn Screen.selected(self) -> Text { @app.selected_name }

pub fn Screen.offers(self) -> List<Text> {
  @app.desk.outlook.offers.map(offer => {
    hold = offer.hold
    "{hold.bus},{hold.trip},{@app.desk.route().stops[hold.stop].id},{hold.seconds}"
  })
}

pub fn Screen.desk(self) -> edit Desk { @app.desk }

pub fn logged_holds() -> List<Text> {
  log = io.read_text(log_file)
  log.lines()[1..].map(line => "{line.cut(',').1 else ""}")
}

pub fn Screen.select(edit self, bus: Str) { @app.selected_name = bus }

pub fn Screen.resize(edit self, size: (Int, Int)) { @session.resize(size) }

pub fn Screen.press(edit self, keys: Str) {
  @session.send_keys(keys)
  _ = @text()
}

pub fn Screen.wait(edit self, seconds: Int) {
  for _ in 0..5 * seconds {
    @session.advance(200ms)
    _ = @text()
  }
}

// Moves the clock, and reads the files.
pub fn Screen.poll(edit self, at: Str) {
  set_clock(at)
  @app.desk.catch_up(time_at(at))
}

// Adds a call to the records, and then polls.
pub fn Screen.report(edit self, call: Str, at: Str) {
  add_records(@app.desk.route(), calls(call))
  @poll(at)
}

test "practice opens with every bus, and a score" {
  var screen = practice()
  text = screen.text()
  expect text.contains("07:00:00") and text.contains("if evenly spaced")
  for name in 101..=107 { expect text.contains("{name}") }
}

test "the clock can be sped up, slowed down and paused" {
  var screen = practice()
  screen.wait(1)
  expect screen.text().contains("×10  07:00:10")
  screen.press("++++")
  screen.wait(1)
  expect screen.text().contains("×120  07:02:10")
  screen.press(" ")
  screen.wait(1)
  expect screen.text().contains("paused  07:02:10")
  screen.press("------ ")
  screen.wait(2)
  expect screen.text().contains("×1  07:02:12")
}

test "the table says which buses are bunched, and which soon will be" {
  var screen = practice(seed: 3)
  expect screen.row_of("105") == "105 Green 22 104 5:09 ▄▄▄▄▄▄▄▃▃▃▃▂▂▁▁ bunches in 30 min"
  expect screen.row_of("102") == "102 Market 21 101 0:14 ▇▁▁▁▇▁▁▇▁▁▇▁▁▁▁ bunched"
  expect screen.row_of("101") == "101 Market 18 107 10:55 ▁▁▇▁▁▁▇▁▇▁▁▁▇▁▆ long gap"
}

test "the selection stays on its bus as the rows move" {
  var screen = practice()
  first = screen.selected()
  screen.press("++{down}")
  second = screen.selected()
  screen.wait(10)
  expect second != first and screen.selected() == second
}

test "n goes to an offer and makes its case, and Enter gives it once" {
  var screen = practice(seed: 3)
  screen.press("n")
  expect screen.row_of("106").ends_with("HOLD 1:00 at College?")
  expect screen.text().contains("Hold 106 at College for 1:00. It's due in 1:45.")
  expect screen.text()
    .contains("Saves 49.2 rider-minutes of waiting, and costs the 17 aboard 17.0.")

  screen.press("\r")
  expect screen.text().contains("Tell 106 to hold at College for 1:00.")
  expect screen.text().contains("Trip 106-1 has 2:00 of holding left.")
  expect screen.row_of("106").ends_with("will hold at College")
  screen.press("\r")
  expect screen.text().contains("No hold given to 106: none is offered for it.")

  screen.wait(13)
  expect screen.row_of("106").contains("held, leaves in")
  expect screen.text().contains("1 hold given, 1:00 in all")
}

test "an offer says when its bus is already at the stop" {
  var screen = follow(c_reaches_y(), at: "08:00:05")
  screen.press("n")
  text = screen.text()
  expect text.contains("Hold C at Y for 2:00. It's there now.")
  expect text.contains("Saves 14.3 rider-minutes of waiting, and costs the 3 aboard 6.0.")
}

test "with no records there are no buses and no score, and Enter does nothing" {
  var screen = follow([])
  before = screen.text()
  expect before.contains("No buses are reporting.") and before.count("no gaps to score yet") == 2
  screen.press("\r")
  expect screen.text() == before and logged_holds().is_empty()
}

test "a bus with no offer says why" {
  var screen = practice(seed: 3)
  expect screen.text().contains("Holding 105 now wouldn't save more waiting than it costs")
  screen.press(down.repeat(3))
  expect screen.text().contains("102 isn't near an approved stop on this trip.")
  expect screen.text().contains("It's projected to be 0:")
}

test "a controller who gives every offer breaks no rule" {
  var screen = practice()
  screen.press("++")
  for _ in 0..60 {
    screen.wait(1)
    screen.press("n\rn\r")
  }

  var by_trip = Map<Text, Int>()
  for hold in screen.desk().ledger.holds {
    expect hold.stop is 3 | 7 | 10 | 13 | 15
    by_trip.get_or_insert(hold.trip, 0) += hold.seconds
  }

  expect by_trip.values().max() == 180
}

test "offers are counted at the top, even if their rows are out of sight" {
  var screen = Screen.of(Desk.for_practice(route.built_in(), 3), (80, 18))
  expect screen.row_of("106") == "" and screen.text().contains("1 offer  Practice")
}

test "the keys and the totals are shown whole in 80 columns" {
  var screen = practice()
  expect screen.text()
    .contains("enter give hold  c cancel  n next offer  space pause  + faster  - slower  q quit")

  _ = follow(c_closes_up() + calls("E1 W 09:00"))
  rows = List.filled_by(1000, trip => "t,A,{trip},Y,120,t,60\n")
  io.save(log_file, "time,bus,trip,stop,seconds,cancelled,served\n{rows.join("")}")
  screen = open_live(square(), at: "08:00")
  unwrapped = screen.text().replace("\n", " ")
  expect unwrapped.contains("1,000 holds given, 1,000 cancelled, 1000:00 in all. 10 records.")
  expect unwrapped.contains("1 dated in the future.")
}

test "any keys and clicks can be handled" (choices: List<u8>) {
  var screen = practice()
  for choice in choices.first_items(30) {
    events = screen.session.active_events()
    screen.session.send_event(events[choice % events.size])
    screen.session.advance(200ms)
    _ = screen.text()
    expect screen.app.selected() is not none
  }
}

test "a screen of any size can be drawn" (columns: u8, rows: u8) {
  _ = Screen.of(Desk.for_practice(route.built_in(), 1), (Int(columns), Int(rows)))
}
