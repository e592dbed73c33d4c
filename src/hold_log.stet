// The CSV file of the holds that have been given on a live route. It's what keeps a trip within its
// limit after a restart, or when two controllers share the route.
import csv
import io
import system
import time
import ./holds { Hold, Ledger }
import ./route { Name, Route }
import ./visits { Time }

const header: List<Text> = ["time", "bus", "trip", "stop", "seconds"]

data Row { bus: Name, trip: Name, stop: Text, seconds: Int }
Row is csv.Csv

pub data BadLog { reason: Text }

pub BadLog is Shown {
  fn text(self) -> LogLine { "the hold log is invalid: {system.unquoted_line(@reason)}" }
}

// Every hold goes through the ledger's own check, so a log that breaks a rule is refused.
fn parse(route: Route, contents: [u8]) -> Ledger {
  var ledger = Ledger.new(route)
  if contents.is_empty() { return ledger }

  text = contents.utf8() else fail BadLog { reason: "it isn't text" }
  var rows = csv.named_reader(text, ',') catch e { fail BadLog { reason: "{e}" } }
  if rows.names != header {
    fail BadLog { reason: "its first line isn't {header.join(",")}" }
  }

  while rows.next() catch e { fail BadLog { reason: "{e}" } } {
    row = rows.decode<Row>() catch e { fail BadLog { reason: "{e}" } }
    stop = route.find_stop(row.stop)
      else fail BadLog { reason: "line {rows.line}: there's no stop {row.stop}" }
    ledger.add(Hold { bus: row.bus, trip: row.trip, stop, seconds: row.seconds }) catch refusal {
      fail BadLog { reason: "line {rows.line}: {refusal.message}" }
    }
  }

  ledger
}

fn with_row(contents: [u8], route: Route, hold: Hold, now: Time) -> List<u8> {
  var writer = csv.Writer.for_programs(',', line_ending: :lf)
  if contents.is_empty() { writer.write_row(header) }
  given_at = time.Timestamp.of(Moment.from_seconds(now)).format_with_offset(0)
  writer.write_row([given_at, hold.bus, hold.trip, route.stops[hold.stop].id, "{hold.seconds}"])
  separator = if contents.is_empty() or contents.ends_with("\n") { "" } else { "\n" }
  concat([contents, separator, writer.take_text()])
}

// Makes the log if it's missing, so that a path that can't be written shows before the first hold.
pub fn create(path: Path) {
  io.update(path, wait: 2s, f: had => copy (had else "{header.join(",")}\n".bytes))
}

pub fn load(path: Path, route: Route) -> Ledger {
  parse(route, io.read(path) catch io.Error { reason: :missing, .. } { [] })
}

// Saves a hold, if the file as it stands allows it, and returns all of the holds in the file. The
// file is replaced whole, so that a crash can't leave half a line.
pub fn add(path: Path, route: Route, hold: Hold, now: Time) -> Ledger {
  var saved = Ledger.new(copy route)
  io.update(path, wait: 2s, f: had => {
    contents = had else []
    saved = parse(route, contents)
    saved.add(hold)
    with_row(contents, route, hold, now)
  })

  saved
}
