// A Session runs the view with no terminal.

import ./route

const down = "\x1b[B"

type Screen { app: App, session: ui.Session }

fn Screen.of(take desk: Desk, size: (Int, Int) = (80, 24)) -> Screen {
  var screen = Screen { app: App.new(desk), session: ui.Session.new(size) }
  _ = screen.text()
  screen
}

fn practice() -> Screen { Screen.of(Desk.for_practice(route.built_in(), 1)) }

fn Screen.text(edit self) -> Text {
  @session.render((edit provider) => with ui.View = edit provider { show(edit @app) }).text()
}

// Returns a bus's row in the table, with one space between its words.
fn Screen.row_of(edit self, bus: Str) -> Text {
  text = @text()
  row = text.lines()[diagram.height + 2..].first_where(line => line.words().first() == bus) else ""
  row.words().list().join(" ")
}

fn Screen.press(edit self, keys: Str) {
  @session.send_keys(keys)
  _ = @text()
}

fn Screen.wait(edit self, seconds: Int) {
  for _ in 0..5 * seconds {
    @session.advance(200ms)
    _ = @text()
  }
}

test "practice opens with every bus, and a score" {
  var screen = practice()
  text = screen.text()
  expect text.contains("07:00:00") and text.contains("if evenly spaced")
  for name in 101..=107 { expect text.contains("{name}") }
}

test "the clock can be sped up, slowed down and paused" {
  var screen = practice()
  screen.wait(1)
  expect screen.text().contains("×10  07:00:10")
  screen.press("++++")
  screen.wait(1)
  expect screen.text().contains("×120  07:02:10")
  screen.press(" ")
  screen.wait(1)
  expect screen.text().contains("paused  07:02:10")
  screen.press("------ ")
  screen.wait(2)
  expect screen.text().contains("×1  07:02:12")
}

test "the table says which buses are bunched, and which soon will be" {
  var screen = Screen.of(Desk.for_practice(route.built_in(), 3))
  expect screen.row_of("105") == "105 Green 22 104 5:09 ▄▄▄▄▄▄▄▃▃▃▃▂▂▁▁ bunches in 30 min"
  expect screen.row_of("102") == "102 Market 21 101 0:14 ▇▁▁▁▇▁▁▇▁▁▇▁▁▁▁ bunched"
  expect screen.row_of("101") == "101 Market 18 107 10:55 ▁▁▇▁▁▁▇▁▇▁▁▁▇▁▆ long gap"
}

test "the selection stays on its bus as the rows move" {
  var screen = practice()
  first = copy screen.app.selected_name
  screen.press("++{down}")
  second = copy screen.app.selected_name
  screen.wait(10)
  expect second != first and screen.app.selected_name == second
}

test "a screen of any size can be drawn" (columns: u8, rows: u8) {
  _ = Screen.of(Desk.for_practice(route.built_in(), 1), (Int(columns), Int(rows)))
}
