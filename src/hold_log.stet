// The CSV file of the holds that have been given on a live route. It's what keeps a trip within its
// limit after a restart, or when two controllers share the route.
part hold_log_spec

import csv
import io
import system
import time
import ./holds { Hold, Ledger, held_on, with_cancelled }
import ./route { Name, Route }
import ./visits { Time }

// The file's columns, in order.
type Column = time | bus | trip | stop | seconds | cancelled | served

const header: List<Text> = Column.all[..].map(column => "{column.name}")

// A log from before holds could be cancelled stops short of that column.
const old_width = Int(Column.cancelled)

data Row { bus: Name, trip: Name, stop: Text, seconds: Int, served: Int? }
Row is csv.Csv

// A row's two times, just as they're written. They may be any text, and are written back unchanged.
// So they can't be made again from `Hold.given_at`, which is only what could be read of the first.
data Stamps { time: Text, cancelled: Text = "" }

// There are stamps for each of the ledger's holds, in the same order. They aren't part of a Hold,
// since rewording one mustn't count as a change to the holds that a controller has weighed.
data Log { ledger: Ledger, stamps: List<Stamps> }

// What a controller can do to a log. A hold is cancelled by its position in it.
pub type Change = give(Hold) | cancel(position: Size, served: Int)

pub data BadLog { reason: Text }

pub BadLog is Shown {
  fn text(self) -> LogLine { "the hold log is invalid: {system.unquoted_line(@reason)}" }
}

pub data LogChanged {}

pub LogChanged is Shown {
  fn text(self) -> LogLine { "the hold log has just changed" }
}

// Every hold goes through the ledger's own check, so a log that breaks a rule is refused.
fn parse(route: Route, contents: [u8]) -> Log {
  claim if succeeds {
    identical(result.ledger.route, route) and is_read_from(contents, result.ledger)
  }

  var ledger = Ledger.new(route), stamps = List<Stamps>()
  if contents.is_empty() { return Log { ledger, stamps } }

  text = contents.utf8() else fail BadLog { reason: "it isn't text" }
  var rows = csv.named_reader(text, ',') catch e { fail BadLog { reason: "{e}" } }
  if rows.names != header and rows.names != header[..old_width] {
    fail BadLog { reason: "its first line isn't {header.join(",")}" }
  }

  proof csv.table_splits_at_first_record(rows.names, csv.without_bom(contents, true), ',')
  spec table = rows_in(contents)
  while rows.next() catch e { fail BadLog { reason: "{e}" } } {
    invariant rows.separator_byte() == ',' and not rows.is_exact() and rows.names.size is 5 | 7
    invariant csv.table_of(rows.remaining(), ',') == table[ledger.holds.size..]
    invariant every i, hold in ledger.holds { reads_as(table[i], hold, route) }

    hold = hold_in(rows, route)
    ledger.add(hold) catch refusal {
      fail BadLog { reason: "line {rows.line}: {refusal.message}" }
    }

    cancelled = if rows.names.size == old_width { "" } else { cell(rows, :cancelled) }
    stamps.push(Stamps { time: cell(rows, :time), cancelled })
  }

  Log { ledger, stamps }
}

fn cell(rows: csv.Reader, column: Column) -> Str { rows.row[Int(column)] }

fn hold_in(rows: csv.Reader, route: Route) -> Hold {
  require rows.row.size is 5 | 7
  claim every cells: List<List<u8>> {
    if succeeds and cells.size == rows.row.size and every j, text in cells { text == rows.row[j] } {
      reads_as(cells, result, route)
    }
  }

  // The decoder words the errors, and takes a length that a spreadsheet has written as 45.0. But
  // nothing is proved of it, so what the program wrote is taken straight from the cells.
  decoded = rows.decode<Row>(csv.RecordOptions { allow_missing: ["served"] }) catch e {
    fail BadLog { reason: "{e}" }
  }

  stop = route.find_stop(cell(rows, :stop))
    else fail BadLog { reason: "line {rows.line}: there's no stop {cell(rows, :stop)}" }
  hold = Hold {
    bus: cell(rows, :bus),
    trip: cell(rows, :trip),
    stop,
    seconds: cell(rows, :seconds).to_int() else decoded.seconds,
    given_at: time_in(cell(rows, :time)),
  }

  if rows.row.size == old_width { return hold }
  served = cell(rows, :served)
  if cell(rows, :cancelled).is_blank() != served.is_empty() {
    fail BadLog { reason: "line {rows.line}: cancelled and served go together" }
  }

  if served.is_empty() {
    hold
  } else {
    Hold { ..hold, served: served.to_int() else decoded.served }
  }
}

fn time_in(text: Str) -> Time? {
  (written, _) = time.Timestamp.parse_zoned(text.trim()) catch _ { return none }
  written.to_parts().0
}

fn stamp(now: Time) -> Text {
  time.Timestamp.of(Moment.from_seconds(now)).format_with_offset(0)
}

fn cells_of(hold: Hold, stamps: Stamps, route: Route) -> List<Text> {
  claim result.size == 7 and every cells: List<List<u8>> {
    if cells.size == 7 and every j in 0..7 { cells[j] == result[j] } { spells(cells, hold, route) }
  }

  stop = route.stops[hold.stop].id
  (cancelled, served) = if hold.served is some(seconds) {
    (stamps.cancelled, "{seconds}")
  } else {
    ("", "")
  }

  [stamps.time, hold.bus, hold.trip, stop, "{hold.seconds}", cancelled, served]
}

fn encode_table(table: [List<Text>]) -> Text {
  proved require every row in table { row.size == 7 }
  claim table_in(result).size == table.size and every k in 0..table.size {
    table_in(result)[k].size == 7 and every j in 0..7 { table_in(result)[k][j] == table[k][j] }
  }

  var writer = csv.Writer.for_programs(',', line_ending: :lf)
  for k, row in table {
    // The text so far reads back as the rows so far.
    invariant csv.is_written_table(writer.pending_text(), table[..k], ',', false)

    spec before = writer.pending_text()
    writer.write_row(row)
    proof csv.written_table_grows(writer.pending_text(), before, table, k, writer)
  }

  proof csv.written_table_reads_back(writer.pending_text(), table, ',', false)
  writer.take_text()
}

fn Log.make(edit self, change: Change, now: Time) {
  match change {
    :give(hold) => {
      @ledger.add(Hold { ..hold, given_at: now })
      @stamps.push(Stamps { time: stamp(now) })
    }
    :cancel(position, served) => {
      @ledger.cancel(position, served)
      @stamps[position].cancelled = stamp(now)
    }
  }
}

fn Log.encode(self) -> Text {
  claim lists(result, @ledger)
  claim keeps_rules(result, @ledger.route)

  holds = @ledger.holds
  rows = List.filled_by(holds.size, i => cells_of(holds[i], @stamps[i], @ledger.route))
  text = encode_table([header] + rows)
  proof a_listed_ledger_keeps_the_rules(text, @ledger)
  text
}

// Makes the log if it's missing, so that a path that can't be written shows before the first hold.
pub fn create(path: Path) {
  claim never uses files except [io.update]
  claim io.update.calls.size == 1

  io.update(path, wait: 2s, f: had => {
    claim if had is some(contents) { result == contents } else { rows_in(result).size == 0 }

    if had is some(contents) { copy contents } else { encode_table([header]).into_bytes() }
  })
}

pub fn load(path: Path, route: Route) -> Ledger {
  claim io.read called
  claim before io.read(from, _) { from == path }
  claim if succeeds { identical(result.route, route) }
  claim if succeeds {
    every io.read(_, _) returned contents { is_read_from(contents, result) }
  }

  parse(route, io.read(path) catch io.Error { reason: :missing, .. } { [] }).ledger
}

// Saves a change that's made now, if the file as it stands allows it, and returns all of the holds
// in the file. That has to have just the `known` holds, which the change was weighed with. The file
// is replaced whole, so that a crash can't leave half a line.
pub fn save(path: Path, route: Route, known: [Hold], change: Change, now: Time) -> Ledger {
  require if change is :cancel(position, _) { position < known.size }
  claim never uses files except [io.update]
  claim io.update.calls.size == 1
  claim if succeeds {
    any io.update(to, _, _, _) returned _ { to == path }
  }

  claim if succeeds {
    identical(result.route, route) and is_made(change, now, known, result.holds)
  }

  var saved: Ledger? = none
  io.update(path, wait: 2s, f: had => {
    claim if succeeds { keeps_rules(result, route) }
    claim if succeeds {
      saved is some(ledger)
        and identical(ledger.route, route)
        and is_made(change, now, known, ledger.holds)
        and lists(result, ledger)
        and if had is some(contents) { has_rows(contents, known, route) } else { known.size == 0 }
    }

    var log = parse(route, had else [])
    if log.ledger.holds != known { fail LogChanged {} }
    log.make(change, now)
    text = log.encode()
    saved = log.ledger
    text.into_bytes()
  })

  saved else panic("an update that succeeds has called its function")
}
