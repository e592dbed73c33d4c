// No name, however long, hides anything else on the screen.
import clock as clocks
import system { FakeDisk }
import unicode
import ../arrivals { Arrival }
import ../diagram
import ../route { Route }
import ../samples { ring, square }
import ../view { follow, logged_holds, replay }
import ./timetables { b_goes_silent, c_at_y, c_closes_up, calls }

with Fs, Disk, FileInfo, FileControl = FakeDisk.new(), Clock = clocks.FakeClock { frozen: true }

// Gives each of these buses another name, and leaves its trips' ids.
fn renamed(records: [Arrival], names: [(Str, Str)]) -> List<Arrival> {
  records.map(record => {
    (_, name) = names.first_where(((bus, _)) => bus == record.bus) else return record
    Arrival { ..record, bus: name }
  })
}

// What a drawn name is made of. None of these is anywhere else on the screen.
table Letter | text: Str {
  narrow     | "λ"
  wide       | "路"
  accented   | "ε\u{301}"
  joined     | "👨‍👩‍👧"
  tab        | "\t"
}

type Repeats = Size where it <= 90
type Spelling = [(Letter, Repeats); 2]

// The first letter keeps the buses in the same order of name.
fn spelled(first: Str, spelling: Spelling) -> Text {
  first + spelling[..].map(((letter, times)) => letter.text.repeat(times)).join("")
}

// Returns a line without its names and spaces, so that what's left doesn't depend on them.
fn without_names(line: Str) -> Text {
  kept = line.char_list().filter(c => c is '!'..='~' | '×' | '▁'..='▇')
  kept.map(c => "{c}").join("")
}

// Takes C through an offer, a hold, a mark and a cancellation, and selects each bus at each stage.
// Returns the lines that were shown, apart from the diagram. Each name has its own spelling.
fn lines_shown(spellings: [Spelling; 7], size: (Int, Int)) -> List<Text> {
  buses = List.filled_by(4, i => spelled(["α", "β", "γ", "δ"][i], spellings[i]))
  var line = Route { ..square(), name: spelled("ρ", spellings[4]) }
  for edit stop in line.stops { stop.name = spelled("σ", spellings[5]) }
  trip = spelled("τ", spellings[6])
  records = b_goes_silent(at_x: "07:52:30") + calls("B1 Y 07:59:40, {c_at_y}")
  named = records.map(record => {
    name = buses[record.bus[0] - 'A']
    Arrival { ..record, bus: name, trip: "{name.first_bytes(2)}{trip}" }
  })

  var screen = follow(named, line, at: "07:59:30"), lines = List<Text>()
  screen.resize(size)
  for (at, keys) in [
    ("07:59:30", ""),
    ("07:59:30", "\r"),
    ("07:59:36", ""),
    ("08:00:30", ""),
    ("08:00:40", "c"),
    ("08:00:40", "c\r"),
    ("08:06:40", ""),
  ] {
    screen.poll(at)
    screen.select(buses[2])
    screen.press(keys)
    for bus in buses {
      screen.select(bus)
      text = screen.text()
      shown = text.lines()
      lines.push(without_names(shown[0]))
      lines.append(shown[1 + diagram.height..].map(one => without_names(one)))

      // The selected bus's row is always in sight.
      ending = unicode.graphemes(bus).list().last_items(4).join("").replace("\t", " ")
      expect shown[2 + diagram.height..].any(
        row => "{row.first_bytes(bus.size + 9)} ".contains(ending)
      )
    }
  }

  lines
}

test "long names are shown whole if there's room" {
  records = calls("A1 S0 08:00 5, B1 S0 08:00 5", ring())
  var screen = replay(renamed(records, [("A", "FLEET-0001"), ("B", "FLEET-0002")]))
  expect screen.row_of("FLEET-0002").starts_with("FLEET-0002 Stop 1 5 FLEET-0001 0:00")
}

test "long bus names are shortened, and the log has them whole" {
  names: [(Str, Str)] = [
    ("B", "MTA NYCT_7581"),
    ("C", "MTA NYCT_7582"),
    ("D", "123e4567-e89b-12d3-a456-426614174000"),
  ]
  var screen = follow(renamed(c_closes_up(), names), at: "07:59:30")
  rows = screen.rows()
  expect rows[1].starts_with("…NYCT_7581 Z ") and rows[1].contains(" A 9:30 ")
  expect rows[1].ends_with(" long gap")
  expect rows[2].starts_with("…NYCT_7582 Y ") and rows[2].contains(" …NYCT_7581 5:00 ")
  expect rows[2].ends_with(" HOLD 2:00 at Y?")
  for row in rows { expect row.char_list().count(c => c is '▁'..='▇') == 15 }

  screen.press("n\r")
  expect logged_holds() == ["MTA NYCT_7582,C1,Y,120,,"]
}

test "a long stop name leaves room for the length of a hold" {
  var line = square()
  line.stops[2].name = "Avenue of the Americas and West Forty-Second Street, Bryant Park (north)"
  var screen = follow(c_closes_up(), line, at: "07:59:30")
  screen.press("n")
  expect screen.text().contains("… for 2:00. It's due in 0:30.")
  expect screen.row_of("C").ends_with("HOLD 2:00 at Avenue o…?")
  screen.press("\r")
  expect screen.text()
    .contains("Tell C to hold at Avenue of the Americas and West Forty-Second Street… for 2:00.")
}

test "however long the names are, all else on the screen is the same" (
  spellings: [Spelling; 7],
  spare_columns: u8,
  is_table_scrolled: Bool,
) {
  size = (80 + Int(spare_columns) % 64, if is_table_scrolled { 19 } else { 24 })
  expect lines_shown(spellings, size) == lines_shown([[(:narrow, 0); 2]; 7], size)
}

test "wide letters leave room for the whole row, and the details have the names whole" {
  var line = square()
  line.stops[2].name = "Shinjuku Station West"
  records = renamed(c_closes_up(), [("B", "都営バス品川一号車"), ("C", "都営バス品川二号車")])
  var screen = follow(records, line, at: "07:59:30")
  row = screen.row_of("…川二号車")
  expect row.starts_with("…川二号車 Shinjuku … 7 …川一号車 5:00 ")
    and row.ends_with(" HOLD 2:00 at Shin…?")
  expect row.char_list().count(c => c is '▁'..='▇') == 15
  screen.press("n")
  expect screen.text().contains("Hold 都営バス品川二号車 at Shinjuku Station West for 2:00.")
}
