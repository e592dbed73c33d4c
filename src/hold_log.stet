// The CSV file of the holds that have been given on a live route. It's what keeps a trip within its
// limit after a restart, or when two controllers share the route.
part hold_log_spec

import csv
import io
import system
import time
import ./holds { Hold, Ledger, held_on, with_cancelled }
import ./route { Name, Route }
import ./visits { Time }

const header: List<Text> = ["time", "bus", "trip", "stop", "seconds", "cancelled", "served"]

// A log from before holds could be cancelled has only this many of the columns.
const old_width = 5

data Row { bus: Name, trip: Name, stop: Text, seconds: Int, served: Int? }
Row is csv.Csv

// When the log says that a hold was given, and when it was cancelled, if it was.
data Times { given: Text, cancelled: Text = "" }

data Log { ledger: Ledger, times: List<Times> }

pub data BadLog { reason: Text }

pub BadLog is Shown {
  fn text(self) -> LogLine { "the hold log is invalid: {system.unquoted_line(@reason)}" }
}

pub data LogChanged {}

pub LogChanged is Shown {
  fn text(self) -> LogLine { "the hold log has just changed" }
}

// Every hold goes through the ledger's own check, so a log that breaks a rule is refused.
fn parse(route: Route, contents: [u8]) -> Log {
  claim if succeeds {
    identical(result.ledger.route, route) and is_read_from(contents, result.ledger)
  }

  var ledger = Ledger.new(route), times = List<Times>()
  if contents.is_empty() { return Log { ledger, times } }

  text = contents.utf8() else fail BadLog { reason: "it isn't text" }
  var rows = csv.named_reader(text, ',') catch e { fail BadLog { reason: "{e}" } }
  if rows.names != header and rows.names != header[..old_width] {
    fail BadLog { reason: "its first line isn't {header.join(",")}" }
  }

  proof csv.table_splits_at_first_record(rows.names, csv.without_bom(contents, true), ',')
  spec table = rows_in(contents)
  while rows.next() catch e { fail BadLog { reason: "{e}" } } {
    invariant rows.separator_byte() == ',' and not rows.is_exact() and rows.names.size is 5 | 7
    invariant csv.table_of(rows.remaining(), ',') == table[ledger.holds.size..]
    invariant every i, hold in ledger.holds { reads_as(table[i], hold, route) }

    hold = hold_in(rows, route)
    ledger.add(hold) catch refusal {
      fail BadLog { reason: "line {rows.line}: {refusal.message}" }
    }

    times.push(Times { given: rows.row[0], cancelled: rows.row.get(5) else "" })
  }

  Log { ledger, times }
}

// Fails if a hold has been given or cancelled since the `known` holds were read.
fn parse_unchanged(route: Route, contents: [u8], known: [Hold]) -> Log {
  log = parse(route, contents)
  if log.ledger.holds != known { fail LogChanged {} }
  log
}

fn hold_in(rows: csv.Reader, route: Route) -> Hold {
  require rows.row.size is 5 | 7
  claim every cells: List<List<u8>> {
    if succeeds and cells.size == rows.row.size and every j, cell in cells { cell == rows.row[j] } {
      reads_as(cells, result, route)
    }
  }

  // The decoder words the errors, and takes a length that a spreadsheet has written as 45.0. But
  // nothing is proved of it, so what the program wrote is taken straight from the cells.
  decoded = rows.decode<Row>(csv.RecordOptions { allow_missing: ["served"] }) catch e {
    fail BadLog { reason: "{e}" }
  }

  cells = rows.row
  stop = route.find_stop(cells[3])
    else fail BadLog { reason: "line {rows.line}: there's no stop {cells[3]}" }
  seconds = cells[4].to_int() else decoded.seconds
  hold = Hold { bus: cells[1], trip: cells[2], stop, seconds, given_at: time_in(cells[0]) }
  if cells.size == old_width { return hold }

  if cells[5].is_blank() != cells[6].is_empty() {
    fail BadLog { reason: "line {rows.line}: cancelled and served go together" }
  }

  if cells[6].is_empty() {
    hold
  } else {
    Hold { ..hold, served: cells[6].to_int() else decoded.served }
  }
}

// The cell may be any text.
fn time_in(cell: Str) -> Time? {
  (written, _) = time.Timestamp.parse_zoned(cell.trim()) catch _ { return none }
  written.to_parts().0
}

fn stamp(now: Time) -> Text {
  time.Timestamp.of(Moment.from_seconds(now)).format_with_offset(0)
}

fn cells_of(hold: Hold, times: Times, route: Route) -> List<Text> {
  claim result.size == 7 and every cells: List<List<u8>> {
    if cells.size == 7 and every j in 0..7 { cells[j] == result[j] } { spells(cells, hold, route) }
  }

  stop = route.stops[hold.stop].id
  (cancelled, served) = if hold.served is some(seconds) {
    (times.cancelled, "{seconds}")
  } else {
    ("", "")
  }

  [times.given, hold.bus, hold.trip, stop, "{hold.seconds}", cancelled, served]
}

fn encode_table(table: [List<Text>]) -> Text {
  proved require every row in table { row.size == 7 }
  claim table_in(result).size == table.size and every k in 0..table.size {
    table_in(result)[k].size == 7 and every j in 0..7 { table_in(result)[k][j] == table[k][j] }
  }

  var writer = csv.Writer.for_programs(',', line_ending: :lf)
  for k, row in table {
    // The text so far reads back as the rows so far.
    invariant csv.is_written_table(writer.pending_text(), table[..k], ',', false)

    spec before = writer.pending_text()
    writer.write_row(row)
    proof csv.written_table_grows(writer.pending_text(), before, table, k, writer)
  }

  proof csv.written_table_reads_back(writer.pending_text(), table, ',', false)
  writer.take_text()
}

fn Log.encode(self) -> Text {
  claim lists(result, @ledger)
  claim keeps_rules(result, @ledger.route)

  holds = @ledger.holds
  rows = List.filled_by(holds.size, i => cells_of(holds[i], @times[i], @ledger.route))
  text = encode_table([header] + rows)
  proof a_listed_ledger_keeps_the_rules(text, @ledger)
  text
}

// Makes the log if it's missing, so that a path that can't be written shows before the first hold.
pub fn create(path: Path) {
  claim never uses files except [io.update]
  claim io.update.calls.size == 1

  io.update(path, wait: 2s, f: had => {
    claim if had is some(contents) { result == contents } else { rows_in(result).size == 0 }

    if had is some(contents) { copy contents } else { encode_table([header]).into_bytes() }
  })
}

pub fn load(path: Path, route: Route) -> Ledger {
  claim io.read called
  claim before io.read(from, _) { from == path }
  claim if succeeds { identical(result.route, route) }
  claim if succeeds {
    every io.read(_, _) returned contents { is_read_from(contents, result) }
  }

  parse(route, io.read(path) catch io.Error { reason: :missing, .. } { [] }).ledger
}

// Saves a hold, if the file as it stands allows it, and returns all of the holds in the file. It
// has to have just the `known` holds, which this one was weighed with. The file is replaced whole,
// so that a crash can't leave half a line.
pub fn add(path: Path, route: Route, known: [Hold], hold: Hold) -> Ledger {
  claim never uses files except [io.update]
  claim io.update.calls.size == 1
  claim if succeeds {
    any io.update(to, _, _, _) returned _ { to == path }
  }

  claim if succeeds {
    identical(result.route, route) and result.holds == known + [hold]
  }

  given = hold.given_at else panic("a hold that's being given has its time")
  var saved: Ledger? = none
  io.update(path, wait: 2s, f: had => {
    claim if succeeds { keeps_rules(result, route) }
    claim if succeeds {
      saved is some(ledger)
        and identical(ledger.route, route)
        and ledger.holds == known + [hold]
        and lists(result, ledger)
        and if had is some(contents) { keeps_rows(contents, ledger) }
    }

    var log = parse_unchanged(route, had else [], known)
    log.ledger.add(hold)
    log.times.push(Times { given: stamp(given) })
    saved = log.ledger
    log.encode().into_bytes()
  })

  saved else panic("an update that succeeds has called its function")
}

// Saves the cancelling of the hold at this position in `known`, in the way that `add` saves a hold.
pub fn cancel(
  path: Path,
  route: Route,
  known: [Hold],
  position: Size,
  served: Int,
  now: Time,
) -> Ledger {
  require position < known.size
  claim never uses files except [io.update]
  claim io.update.calls.size == 1
  claim if succeeds {
    any io.update(to, _, _, _) returned _ { to == path }
  }

  claim if succeeds {
    identical(result.route, route)
      and known[position].served is none
      and result.holds == with_cancelled(known, position, served)
  }

  var saved: Ledger? = none
  io.update(path, wait: 2s, f: had => {
    claim if succeeds { keeps_rules(result, route) }
    claim if succeeds {
      saved is some(ledger)
        and identical(ledger.route, route)
        and known[position].served is none
        and ledger.holds == with_cancelled(known, position, served)
        and lists(result, ledger)
        and had is some(contents)
        and has_rows(contents, known, route)
    }

    var log = parse_unchanged(route, had else [], known)
    log.ledger.cancel(position, served)
    log.times[position].cancelled = stamp(now)
    saved = log.ledger
    log.encode().into_bytes()
  })

  saved else panic("an update that succeeds has called its function")
}
