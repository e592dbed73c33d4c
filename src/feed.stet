// Reads arrival records from CSV, as its bytes come, and holds each until its time.
//
// One bad record mustn't take the screen from a controller, so it's skipped, counted and reported.
import csv
import time
import ./arrivals { Arrival, Riders }
import ./monitor { Monitor }
import ./route { Name, Route }
import ./visits { Time }

data Row { time: Text, bus: Name, trip: Name, stop: Text }
Row is csv.Csv

// The count is decoded by itself, since the decoder refuses a cell of spaces even if it's optional.
data Count { aboard: Riders }
Count is csv.Csv

data Pending { line: Int, arrival: Arrival }

type BadRecord { reason: Text }

pub type Feed {
  rows: csv.LineReader,
  line: Int = 0,
  // The start of a line whose end hasn't been written yet.
  unfinished: List<u8> = [],
  pending: Heap<Pending>,
  // The records that were pending when this file replaced the last, and which it may repeat.
  carried_over: Set<Arrival> = Set(),
  // The seconds by which the records' clock is ahead of UTC.
  pub readonly utc_offset: Int = 0,
  // The latest time on a record that the monitor has been given, even if it was skipped.
  pub readonly latest_delivered: Time? = none,
  pub readonly used: Int = 0,
  pub readonly skipped: Int = 0,
  pub readonly last_problem: Text? = none,
}

fn is_earlier(a: Pending, b: Pending) -> Bool {
  (a.arrival.time, a.line) < (b.arrival.time, b.line)
}

pub fn Feed.new() -> Feed {
  Feed { rows: csv.named_line_reader(','), pending: Heap<Pending>() }
}

// Expects a new file, which begins with its own header.
pub fn Feed.restart(edit self) {
  @rows = csv.named_line_reader(',')
  @line = 0
  @unfinished.clear()
  @carried_over = Set.of(@pending.unordered().map(record => record.arrival.without_count()))
}

pub fn Feed.add(edit self, route: Route, bytes: [u8]) {
  (whole_lines, some(rest)) = bytes.cut_last('\n') else return @unfinished.extend(bytes)
  var lines = replace(edit @unfinished, copy rest)
  lines.extend(whole_lines)
  for line in lines.split('\n') {
    @line += 1
    @read_line(route, line.strip_suffix("\r") else line) catch bad { @skip(@line, bad.reason) }
  }
}

fn Feed.read_line(edit self, route: Route, line: [u8]) {
  var outcome = @rows.add_line(line)

  // A record is one line, so a stray quote can't swallow those after it.
  if @rows.is_mid_row() { outcome = @rows.end() }
  match outcome {
    :need_input => return
    :invalid(kind) => fail BadRecord { reason: "{kind.message()}" }
    :row => {}
  }

  (row, aboard) = (@rows.decode<Row>(), count_in(@rows)) catch e {
    fail BadRecord { reason: "{e.column}: {e.message}" }
  }

  stop = route.find_stop(row.stop) else fail BadRecord { reason: "there's no stop {row.stop}" }
  (stamp, offset) = time.Timestamp.parse_zoned(row.time) catch _ {
    fail BadRecord { reason: "the time isn't like 2027-01-08T07:00:00Z" }
  }

  @utc_offset = 60 * offset
  arrival = Arrival { time: stamp.to_parts().0, bus: row.bus, trip: row.trip, stop, aboard }
  if @carried_over.has(arrival.without_count()) { return }
  @pending.push(Pending { line: @line, arrival }, is_earlier)
}

// Returns none if the cell is blank, but fails if the file has no such column.
fn count_in(rows: csv.LineReader) -> Riders? {
  if rows.get("aboard") is some(cell) and cell.trim_chars(" ").is_empty() { return none }
  rows.decode<Count>().aboard
}

fn Feed.skip(edit self, line: Int, reason: Str) {
  @skipped += 1
  @last_problem = "line {line}: {reason}"
}

// Returns the time of the earliest record that hasn't been delivered.
pub fn Feed.next_time(self) -> Time? { @pending.peek()?.arrival.time }

pub fn Feed.waiting(self) -> Size { @pending.size }

// Gives the monitor the records up to `now`, in order of time.
pub fn Feed.deliver(edit self, edit monitor: Monitor, now: Time) {
  while @next_time() is some(due) and due <= now and @pending.pop(is_earlier) is some(next) {
    @latest_delivered = max(due, @latest_delivered else due)
    monitor.record(next.arrival) catch reason {
      @skip(next.line, reason.message)
      continue
    }

    @used += 1
  }
}
