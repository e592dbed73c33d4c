// Runs the view with no terminal, and tests its clock, its keys and its layout. The tests of what
// it shows for each rule are in screens/, and use the helpers here.
import clock as clocks
import io
import system { FakeDisk }
import unicode
import ./live_files { add_records, log_file, open_desk, write_records }
import ./monitor { Arrival }
import ./route { Route }
import ./samples { as_csv, bunched, ring, square, steady }
import ./screens/timetables {
  a_runs, b_goes_silent, c_at_y, c_closes_up, calls, evenly_spaced, replacing, time_at,
}

with Fs, Disk, FileInfo, FileControl = FakeDisk.new(), Clock = clocks.FakeClock { frozen: true }

const down = "\x1b[B"

pub type Screen { app: App, session: ui.Session }

pub fn Screen.of(take desk: Desk, size: (Int, Int) = (80, 24)) -> Screen {
  var screen = Screen { app: App.new(desk), session: ui.Session.new(size) }
  _ = screen.text()
  screen
}

pub fn practice(seed: Int = 1) -> Screen { Screen.of(Desk.for_practice(route.built_in(), seed)) }

pub fn replay(records: [Arrival], route: Route = ring()) -> Screen {
  Screen.of(Desk.for_replay(route, as_csv(records, route)))
}

// Follows these records live, with these rows in the hold log.
pub fn follow(
  records: [Arrival],
  route: Route = square(),
  holds: Str = "",
  at: Str = "08:00",
) -> Screen {
  write_records(route, records)
  io.save(log_file, "time,bus,trip,stop,seconds\n{holds}")
  open_live(route, at)
}

// Opens a screen on the files as they are.
pub fn open_live(route: Route, at: Str) -> Screen {
  set_clock(at)
  Screen.of(open_desk(route, time_at(at)))
}

pub fn set_clock(at: Str) { Clock.ms = 1000 * time_at(at) }

pub fn Screen.text(edit self) -> Text {
  @session.render((edit provider) => with ui.View = edit provider { show(edit @app) }).text()
}

// Returns the screen as it is once the last key's notice has gone.
pub fn Screen.without_notice(edit self) -> Text {
  @app.notice.clear()
  @text()
}

// Returns the lines from the table's first row on, split at the rules into the table, the details
// and the rest.
fn Screen.panes(edit self) -> List<List<Text>> {
  text = @text()
  lines = text.lines()[diagram.height + 2..].map(line => "{line}")
  lines.split_where(line => line.starts_with("──")).map(pane => copy pane)
}

// Returns the rows of the table, with one space between their words.
pub fn Screen.rows(edit self) -> List<Text> {
  @panes()[0].filter(row => not row.is_blank()).map(row => row.words().list().join(" "))
}

pub fn Screen.row_of(edit self, bus: Str) -> Text {
  @rows().first_where(row => row.words().first() == bus) else ""
}

// Selects a bus, and returns the three lines about it.
pub fn Screen.details_of(edit self, bus: Str) -> Text {
  @select(bus)
  @panes()[1].join("\n")
}

pub fn Screen.selected(self) -> Text { @app.selected_name }

pub fn Screen.offers(self) -> List<Text> {
  @app.desk.outlook.offers.map(offer => {
    hold = offer.hold
    "{hold.bus},{hold.trip},{@app.desk.route().stops[hold.stop].id},{hold.seconds}"
  })
}

pub fn Screen.desk(self) -> edit Desk { @app.desk }

pub fn logged_holds() -> List<Text> {
  log = io.read_text(log_file)
  log.lines()[1..].map(line => "{line.cut(',').1 else ""}")
}

pub fn Screen.select(edit self, bus: Str) { @app.selected_name = bus }

pub fn Screen.resize(edit self, size: (Int, Int)) { @session.resize(size) }

pub fn Screen.press(edit self, keys: Str) {
  @session.send_keys(keys)
  _ = @text()
}

pub fn Screen.wait(edit self, seconds: Int) {
  for _ in 0..5 * seconds {
    @session.advance(200ms)
    _ = @text()
  }
}

// Moves the clock, and reads the files.
pub fn Screen.poll(edit self, at: Str) {
  set_clock(at)
  @app.desk.catch_up(time_at(at))
}

// Adds a call to the records, and then polls.
pub fn Screen.report(edit self, call: Str, at: Str) {
  add_records(@app.desk.route(), calls(call))
  @poll(at)
}

test "practice opens with every bus, and a score" {
  var screen = practice()
  text = screen.text()
  expect text.contains("07:00:00") and text.contains("if evenly spaced")
  for name in 101..=107 { expect text.contains("{name}") }
}

test "the clock can be sped up, slowed down and paused" {
  var screen = practice()
  screen.wait(1)
  expect screen.text().contains("×10  07:00:10")
  screen.press("++++")
  screen.wait(1)
  expect screen.text().contains("×120  07:02:10")
  screen.press(" ")
  screen.wait(1)
  expect screen.text().contains("paused  07:02:10")
  screen.press("------ ")
  screen.wait(2)
  expect screen.text().contains("×1  07:02:12")
}

test "the table says which buses are bunched, and which soon will be" {
  var screen = practice(seed: 3)
  expect screen.row_of("105") == "105 Green 22 104 5:09 ▄▄▄▄▄▄▄▃▃▃▃▂▂▁▁ bunches in 30 min"
  expect screen.row_of("102") == "102 Market 21 101 0:14 ▇▁▁▁▇▁▁▇▁▁▇▁▁▁▁ bunched"
  expect screen.row_of("101") == "101 Market 18 107 10:55 ▁▁▇▁▁▁▇▁▇▁▁▁▇▁▆ long gap"
}

test "the selection stays on its bus as the rows move" {
  var screen = practice()
  first = screen.selected()
  screen.press("++{down}")
  second = screen.selected()
  screen.wait(10)
  expect second != first and screen.selected() == second
}

test "n goes to an offer and makes its case, and Enter gives it once" {
  var screen = practice(seed: 3)
  screen.press("n")
  expect screen.row_of("106").ends_with("HOLD 1:00 at College?")
  expect screen.text().contains("Hold 106 at College for 1:00. It's due in 1:45.")
  expect screen.text()
    .contains("Saves 49.2 rider-minutes of waiting, and costs the 17 aboard 17.0.")

  screen.press("\r")
  expect screen.text().contains("Tell 106 to hold at College for 1:00.")
  expect screen.text().contains("Trip 106-1 has 2:00 of holding left.")
  expect screen.row_of("106").ends_with("will hold at College")
  screen.press("\r")
  expect screen.text().contains("No hold given to 106: none is offered for it.")

  screen.wait(13)
  expect screen.row_of("106").contains("held, leaves in")
  expect screen.text().contains("1 hold given, 1:00 in all")
}

test "a bus with no offer says why" {
  var screen = practice(seed: 3)
  expect screen.text().contains("Holding 105 now wouldn't save more waiting than it costs")
  screen.press(down.repeat(3))
  expect screen.text().contains("102 isn't near an approved stop on this trip.")
  expect screen.text().contains("It's projected to be 0:")
}

test "a controller who gives every offer breaks no rule" {
  var screen = practice()
  screen.press("++")
  for _ in 0..60 {
    screen.wait(1)
    screen.press("n\rn\r")
  }

  var by_trip = Map<Text, Int>()
  for hold in screen.desk().ledger.holds {
    expect hold.stop is 3 | 7 | 10 | 13 | 15
    by_trip.get_or_insert(hold.trip, 0) += hold.seconds
  }

  expect by_trip.values().max() == 180
}

// Replays a file that has these lines below its header, for a test about how they're written.
fn replay_lines(lines: [Str]) -> Screen {
  Screen.of(Desk.for_replay(ring(), as_csv([]) + lines.join("\n")))
}

test "a replay shows an overtaking as it happened, and stops at its last record" {
  var screen = replay_lines([
    "2027-01-08T08:00:00+01:00,A,A1,S0,5",
    "2027-01-08T08:00:30+01:00,B,B1,S0,5",
    "2027-01-08T08:02:00+01:00,B,B1,S1,5",
    "2027-01-08T08:02:40+01:00,A,A1,S1,5",
  ])

  expect screen.text().contains("Replay ×10  08:00:00")
  expect screen.text().contains("No holds are offered until a bus has been seen at Stop 1.")
  screen.wait(4)
  expect screen.row_of("B").starts_with("B Stop 1 5 A 0:30")
  screen.wait(20)
  expect screen.row_of("A").starts_with("A Stop 2 5 B 0:40")
  expect screen.text().contains("Replay ended  08:02:40") and screen.text().contains("4 records.")
}

test "each figure of the score is shown in its own place" {
  // The gaps are 0, 20, 20, 30 and 40 minutes, and two of them end in the last hour.
  records = "A1 S0 07:00, B1 S0 07:00, C1 S0 07:20, D1 S0 07:40, E1 S0 08:10, F1 S0 08:50"
  var screen = replay(calls(records, ring()))
  screen.press("+++")
  screen.wait(40)
  text = screen.text()
  expect text.contains(
    "Last hour  average wait 17:51  if evenly spaced 17:30  lost to uneven gaps 0:21"
  )
  expect text.contains(
    "All day    average wait 15:00  if evenly spaced 11:00  lost to uneven gaps 4:00"
  )
}

test "long names are shown whole if there's room" {
  records = calls("A1 S0 08:00 5, B1 S0 08:00 5", ring())
  var screen = replay(renamed(records, [("A", "FLEET-0001"), ("B", "FLEET-0002")]))
  expect screen.row_of("FLEET-0002").starts_with("FLEET-0002 Stop 1 5 FLEET-0001 0:00")
}

test "offers are counted at the top, even if their rows are out of sight" {
  var screen = Screen.of(Desk.for_practice(route.built_in(), 3), (80, 18))
  expect screen.row_of("106") == "" and screen.text().contains("1 offer  Practice")
}

test "a replay offers holds, but can't give them" {
  var screen = replay(steady(bunched))
  screen.press("++")
  screen.wait(17)
  screen.press("n\r")
  expect screen.row_of("B").ends_with("HOLD 2:00 at Stop 2?")
  expect screen.text().contains("recorded buses can't be held")
}

test "a replay shows a silent bus as overdue, skips the night and reports a bad record" {
  var screen =
    replay_lines(["2027-01-08T22:00:00Z,A,A1,S0,5", "oops", "2027-01-09T06:00:00Z,B,B1,S0,5"])
  expect screen.text().contains("Skipped 1, last line 3")
  screen.press("++")
  screen.wait(3)
  expect screen.row_of("A").ends_with("overdue")
  screen.wait(5)
  expect screen.text().contains("06:00:00")
    and screen.row_of("A") == ""
    and screen.row_of("B") != ""
}

test "a record that comes in late puts two buses in their real order, and counts once" {
  // With a count or without, it leaves the count that its bus has.
  late = each("B1 X 07:55", "B1 X 07:55 ?")
  records = calls("{a_runs}, B1 W 07:49, B1 Y 07:59, C1 W 07:50, C1 X 07:54:30")
  var screen = follow(records, square(approved: []))
  expect screen.row_of("C").starts_with("C Y 3 B 0:30")
  expect screen.text().contains("All day    average wait 4:17  if evenly spaced 3:05")

  for is_repeat in [false, true] {
    screen.report(late, at: "08:00")
    expect screen.row_of("C").starts_with("C Y 12 A 9:30")
      and screen.row_of("B").starts_with("B Z 11 ")
    text = screen.text()
    expect text.contains("All day    average wait 4:22  if evenly spaced 3:07")
    expect text.contains("9 records.")
    expect if is_repeat { text.contains("Skipped 1,") } else { not text.contains("Skipped") }
  }
}

test "the keys and the totals are shown whole in 80 columns" {
  var screen = practice()
  expect screen.text()
    .contains("enter give hold  c cancel  n next offer  space pause  + faster  - slower  q quit")

  _ = follow(c_closes_up() + calls("E1 W 09:00"))
  rows = List.filled_by(1000, trip => "t,A,{trip},Y,120,t,60\n")
  io.save(log_file, "time,bus,trip,stop,seconds,cancelled,served\n{rows.join("")}")
  screen = open_live(square(), at: "08:00")
  unwrapped = screen.text().replace("\n", " ")
  expect unwrapped.contains("1,000 holds given, 1,000 cancelled, 1000:00 in all. 10 records.")
  expect unwrapped.contains("1 dated in the future.")
}

test "any keys and clicks can be handled" (choices: List<u8>) {
  var screen = practice()
  for choice in choices.first_items(30) {
    events = screen.session.active_events()
    screen.session.send_event(events[choice % events.size])
    screen.session.advance(200ms)
    _ = screen.text()
    expect screen.app.selected() is not none
  }
}

test "a screen of any size can be drawn" (columns: u8, rows: u8) {
  _ = Screen.of(Desk.for_practice(route.built_in(), 1), (Int(columns), Int(rows)))
}

// C is first at W at 07:30, as C1. One of its calls has another id.
fn c_is_misnamed(call: Str, told_as: Str) -> List<Arrival> {
  replacing(evenly_spaced(from: "07:20"), call, told_as)
}

const c_was_held = "2027-01-08T07:37:00Z,C,C1,Y,120\n"

test "a finished hold doesn't come back with a record under its trip's id" {
  var screen =
    follow(c_is_misnamed("C2 X 07:55", "C1 X 07:55"), square(), c_was_held, at: "07:59:30")
  screen.select("C")
  text = screen.text()
  expect screen.row_of("C").ends_with("▄") and not text.contains("marked")
  expect text.contains("Trip C1 has 0:00 of holding left.")

  screen.press("c")
  expect screen.text().contains("No hold cancelled for C: it has no open hold.")
  expect io.read_text(log_file) == "time,bus,trip,stop,seconds\n{c_was_held}"

  screen.poll(at: "08:00:30")
  expect screen.row_of("C").ends_with("▄")
  expect screen.text().contains("Trip C2 has 2:00 of holding left.")
}

test "a hold under the next trip's id is finished too, and a later one under that id stands" {
  line = square(approved: ["Y", "Z"])
  holds = "2027-01-08T07:37:00Z,C,C2,Y,30\n"
  var screen = follow(c_is_misnamed("C1 X 07:35", "C2 X 07:35"), line, holds, at: "07:59:30")
  expect screen.details_of("C").contains("Trip C2 has 1:30 of holding left.")
  expect screen.row_of("C").ends_with("▄")

  io.append_lines(log_file, "2027-01-08T08:02:00Z,C,C2,Z,60\n")
  if each(false, true) { screen = open_live(line, at: "08:03") } else { screen.poll(at: "08:03") }
  screen.select("C")
  text = screen.text()
  expect screen.row_of("C").ends_with("CANCEL at Z?")
  expect text.contains("Saves -8.0 rider-minutes of waiting, and costs the 9 aboard 9.0.")
  expect text.contains("Trip C2 has 0:30 of holding left.")
}

test "a hold from before the file began doesn't come back on a run that began after it" {
  records = each(
    "C1 W 07:50, C2 W 07:50:20, C2 X 07:55",
    "C2 W 07:50, C1 X 07:55, C2 Y 07:59:30",
    "C9 Z 07:45, C1 X 07:55, C2 X 07:55:20",
  )
  var screen = follow(calls(records), square(), c_was_held, at: "07:59:30")
  expect screen.details_of("C").contains("Trip C2 has 2:00 of holding left.")
  expect not screen.row_of("C").contains("at Y")
}

test "a hold stays finished after a break in service, and if its time can't be read" {
  records = calls("C1 X 05:35, C1 Z 05:45, C1 X 07:55")
  holds = "{each("2027-01-08T05:37:00Z", "earlier")},C,C1,Y,120\n"
  var screen = follow(records, square(), holds, at: "07:59:30")
  expect screen.details_of("C").contains("Trip C1 has 0:00 of holding left.")
  expect not screen.row_of("C").contains("at Y")
}

// The file has been rotated, and has only the last four records. C's first is at X at 07:55.
fn after_rotation(holds: Str) -> Screen {
  records = calls("A1 Z 07:55, C1 X 07:55, D1 W 07:55, B1 Y 07:59:30")
  var screen = follow(records, square(approved: ["X", "Y"]), holds, at: "07:59:30")
  screen.select("C")
  screen
}

test "a run that the file joins partway is charged its bus's holds under other ids, unseen" {
  holds = each(
    "2027-01-08T07:52:00Z,C,C9,X,120\n",
    "2027-01-08T06:55:00Z,C,C9,Y,120\n",
    "2027-01-08T07:56:00Z,C,C9,Y,120\n",
    "earlier,C,C9,Y,120\n",
    "2027-01-08T07:32:00Z,C,C8,X,120\n2027-01-08T07:52:00Z,C,C9,Y,120\n",
  )
  var screen = after_rotation(holds)
  expect screen.text().contains("Trip C1 has 0:00 of holding left.")
  expect screen.text().contains("C can't be held again on this trip.")
  expect not screen.offers().any(offer => offer.starts_with("C"))
  expect screen.desk().outlook.forecast == after_rotation("").desk().outlook.forecast
}

test "such a run is offered what's left" {
  var screen = after_rotation("2027-01-08T07:52:00Z,C,C9,X,30\n")
  expect screen.offers().has("C,C1,Y,90")
  expect screen.text().contains("Saves 9.5 rider-minutes of waiting, and costs the 2 aboard 3.0.")
}

test "it isn't charged a hold from over an hour before its first record, or another bus's" {
  holds = each("2027-01-08T06:54:59Z,C,C9,X,120\n", "2027-01-08T07:52:00Z,E,C9,X,120\n")
  expect after_rotation(holds).offers().has("C,C1,Y,120")
}

// Gives each of these buses another name, and leaves its trips' ids.
fn renamed(records: [Arrival], names: [(Str, Str)]) -> List<Arrival> {
  records.map(record => {
    (_, name) = names.first_where(((bus, _)) => bus == record.bus) else return record
    Arrival { ..record, bus: name }
  })
}

test "long bus names are shortened, and the log has them whole" {
  names: [(Str, Str)] = [
    ("B", "MTA NYCT_7581"),
    ("C", "MTA NYCT_7582"),
    ("D", "123e4567-e89b-12d3-a456-426614174000"),
  ]
  var screen = follow(renamed(c_closes_up(), names), at: "07:59:30")
  rows = screen.rows()
  expect rows[1].starts_with("…NYCT_7581 Z ") and rows[1].contains(" A 9:30 ")
  expect rows[1].ends_with(" long gap")
  expect rows[2].starts_with("…NYCT_7582 Y ") and rows[2].contains(" …NYCT_7581 5:00 ")
  expect rows[2].ends_with(" HOLD 2:00 at Y?")
  for row in rows { expect row.char_list().count(c => c is '▁'..='▇') == 15 }

  screen.press("n\r")
  expect logged_holds() == ["MTA NYCT_7582,C1,Y,120,,"]
}

test "a long stop name leaves room for the length of a hold" {
  var line = square()
  line.stops[2].name = "Avenue of the Americas and West Forty-Second Street, Bryant Park (north)"
  var screen = follow(c_closes_up(), line, at: "07:59:30")
  screen.press("n")
  expect screen.text().contains("… for 2:00. It's due in 0:30.")
  expect screen.row_of("C").ends_with("HOLD 2:00 at Avenue o…?")
  screen.press("\r")
  expect screen.text()
    .contains("Tell C to hold at Avenue of the Americas and West Forty-Second Street… for 2:00.")
}

// What a drawn name is made of. None of these is anywhere else on the screen.
table Letter | text: Str {
  narrow     | "λ"
  wide       | "路"
  accented   | "ε\u{301}"
  joined     | "👨‍👩‍👧"
  tab        | "\t"
}

type Repeats = Size where it <= 90

type Spelling = [(Letter, Repeats); 2]

// The first letter keeps the buses in the same order of name.
fn spelled(first: Str, spelling: Spelling) -> Text {
  first + spelling[..].map(((letter, times)) => letter.text.repeat(times)).join("")
}

// Returns a line without its names and spaces, so that what's left doesn't depend on them.
fn without_names(line: Str) -> Text {
  kept = line.char_list().filter(c => c is '!'..='~' | '×' | '▁'..='▇')
  kept.map(c => "{c}").join("")
}

// Takes C through an offer, a hold, a mark and a cancellation, and selects each bus at each stage.
// Returns the lines that were shown, apart from the diagram. Each name has its own spelling.
fn lines_shown(spellings: [Spelling; 7], size: (Int, Int)) -> List<Text> {
  buses = List.filled_by(4, i => spelled(["α", "β", "γ", "δ"][i], spellings[i]))
  var line = Route { ..square(), name: spelled("ρ", spellings[4]) }
  for edit stop in line.stops { stop.name = spelled("σ", spellings[5]) }
  trip = spelled("τ", spellings[6])
  records = b_goes_silent(at_x: "07:52:30") + calls("B1 Y 07:59:40, {c_at_y}")
  named = records.map(record => {
    name = buses[record.bus[0] - 'A']
    Arrival { ..record, bus: name, trip: "{name.first_bytes(2)}{trip}" }
  })

  var screen = follow(named, line, at: "07:59:30"), lines = List<Text>()
  screen.resize(size)
  for (at, keys) in [
    ("07:59:30", ""),
    ("07:59:30", "\r"),
    ("07:59:36", ""),
    ("08:00:30", ""),
    ("08:00:40", "c"),
    ("08:00:40", "c\r"),
    ("08:06:40", ""),
  ] {
    screen.poll(at)
    screen.select(buses[2])
    screen.press(keys)
    for bus in buses {
      screen.select(bus)
      text = screen.text()
      shown = text.lines()
      lines.push(without_names(shown[0]))
      lines.append(shown[1 + diagram.height..].map(one => without_names(one)))

      // The selected bus's row is always in sight.
      ending = unicode.graphemes(bus).list().last_items(4).join("").replace("\t", " ")
      expect shown[2 + diagram.height..].any(
        row => "{row.first_bytes(bus.size + 9)} ".contains(ending)
      )
    }
  }

  lines
}

test "however long the names are, all else on the screen is the same" (
  spellings: [Spelling; 7],
  spare_columns: u8,
  is_table_scrolled: Bool,
) {
  size = (80 + Int(spare_columns) % 64, if is_table_scrolled { 19 } else { 24 })
  expect lines_shown(spellings, size) == lines_shown([[(:narrow, 0); 2]; 7], size)
}

// The loop is just W and X, and takes 9:20. A's record at X is missing, and it's next at W.
fn after_a_lap(at_w: Str, holds: Str = "") -> Screen {
  line = Route { ..square(), stops: copy square(approved: ["X"]).stops[..2] }
  a_calls = "A1 W 07:40, A1 X 07:45, A2 W 07:50, A3 W {at_w}"
  b_calls = "B1 W 07:45, B1 X 07:50, B2 W 07:55, B2 X 08:00"
  follow(calls("{a_calls}, {b_calls}"), line, holds)
}

test "a bus that's next heard from at the same stop, a lap later, has come again" {
  var screen = after_a_lap("08:00", holds: "2027-01-08T07:52:00Z,A,A2,X,30\n")
  expect screen.row_of("A").starts_with("A X 7 B 5:00") and screen.row_of("A").ends_with("▄")
  expect screen.row_of("B").starts_with("B W 7 A 5:00")
  screen.select("A")
  text = screen.text()
  expect text.contains("All day    average wait 2:30")
  expect text.contains("Trip A3 has 2:00 of holding left.")

  screen.report("A2 X 07:54:30", at: "08:00")
  expect screen.row_of("B").contains(" A 5:30 ") and not screen.text().contains("Skipped")
}

test "a lap takes at least the loop's usual running time" {
  var screen = after_a_lap("07:59:20")
  expect screen.row_of("B").contains(" A 5:20 ") and screen.row_of("A").contains(" B 4:20 ")
  screen = after_a_lap("07:59:19")
  expect screen.row_of("B").contains(" B 10:00 ")
}

// A reaches the far end at 07:50 and turns there, and its record at Z is missing.
fn after_a_stand(turned: Str) -> Screen {
  var line = square(approved: [], run_seconds: 100)
  line.stops[2].starts_trip = true
  a_calls = "A1 W 07:46, A1 X 07:48, A1 Y 07:50, A2 Y {turned}, A3 W 08:00"
  b_calls = "B1 W 07:50, B1 X 07:52, B2 Y 07:54, B2 Z 07:56, B3 W 07:58, B3 X 08:00"
  c_calls = "C1 W 07:54, C1 X 07:56, C2 Y 07:58, C2 Z 08:00"
  follow(calls("{a_calls}, {b_calls}, {c_calls}"), line)
}

test "a missed stop isn't filled in before its bus had turned at the stop before" {
  var screen = after_a_stand(turned: "07:56:30")
  expect screen.row_of("C").contains(" A 3:30 ")
  screen.report("A2 Z 07:58:15", at: "08:00")
  expect screen.row_of("C").contains(" A 1:45 ")

  screen = after_a_stand(turned: "07:51:00")
  expect screen.row_of("C").contains(" B 4:00 ")
}
