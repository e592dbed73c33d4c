import ./samples { arrival, as_csv, ring, square }

const header = "time,bus,trip,stop,aboard\n"
const first_record = "1970-01-01T00:01:00Z,A,A1,S0,5\n"
const second_record = "1970-01-01T00:03:00Z,A,A1,S1,7\n"

fn fed(pieces: [[u8]], now: Time = 1000) -> (Feed, Monitor) {
  var feed = Feed.new(), monitor = Monitor.new(ring())
  for piece in pieces { feed.add(ring(), piece) }
  feed.deliver(edit monitor, now)
  (feed, monitor)
}

test "records are used in order of time, and not before it" {
  (feed, monitor) = fed([header, second_record, first_record], now: 179)
  expect feed.used == 1 and feed.skipped == 0 and feed.next_time() == 180
  expect monitor.buses_in_service(179)
    == [Arrival { time: 60, bus: "A", trip: "A1", stop: 0, aboard: 5 }]
}

test "columns are found by name, in a file from a spreadsheet" {
  text = "\u{feff}stop,aboard,driver,bus,trip,time\r\n\r\nS3,9,\"Ng, Al\",B,B1,1970-01-01T01:02:00+01:00\r\n"
  (feed, monitor) = fed([text])
  expect feed.skipped == 0 and feed.utc_offset == 3600
  expect monitor.buses_in_service(120)
    == [Arrival { time: 120, bus: "B", trip: "B1", stop: 3, aboard: 9 }]
}

test "a count that's empty or has only spaces is none, and 0 is a count" {
  (cell, aboard) = each(("", none), ("  ", none), ("\" \"", none), ("0", some(0)), (" 5 ", some(5)))
  (feed, monitor) = fed([header, "1970-01-01T00:01:00Z,A,A1,S0,{cell}", each("\n", "\r\n")])
  expect feed.used == 1 and feed.skipped == 0
  expect monitor.buses_in_service(60)
    == [Arrival { time: 60, bus: "A", trip: "A1", stop: 0, aboard }]
}

test "a file still needs its column of counts" {
  (feed, _) = fed(["time,bus,trip,stop\n1970-01-01T00:01:00Z,A,A1,S0\n"])
  expect feed.used == 0 and feed.last_problem == "line 2: aboard: there's no column with this name"
}

test "a line isn't read until it's finished, wherever the writer paused" {
  text = header + first_record + second_record
  cut = each(0..text.size)
  expect fed([text.bytes[..cut]]).0.skipped == 0
  expect fed([text.bytes[..cut], text.bytes[cut..]]).1 == fed([text]).1
}

test "a bad record is reported, and costs no other" {
  (bad, problem) = each(
    ("07:02,B,B1,S0,5", "the time isn't like"),
    ("1970-01-01T00:02:00Z,B,B1,S99,5", "there's no stop S99"),
    ("1970-01-01T00:02:00Z,B,B1,S0,-1", "aboard"),
    ("1970-01-01T00:02:00Z,B,B1,S0,1001", "aboard"),
    ("1970-01-01T00:02:00Z,B,B1,S0, \t", "aboard"),
    ("1970-01-01T00:02:00Z,B,B1,S0", "cells"),
    ("1970-01-01T00:02:00Z,B,B1, S0,", "there's no stop"),
    (",,,,", "bus"),
    ("1970-01-01T00:02:00Z,B,,S0,5", "trip"),
    ("1970-01-01T00:02:00Z,\"B,B1,S0,5", "quote"),
    ("1970-01-01T00:02:00Z,B", "cells"),
    ("1970-01-01T00:02:00Z,A,A1,S0,5", "already reached"),
  )
  (feed, _) = fed([header, first_record, "{bad}\n", second_record])
  expect feed.used == 2 and feed.skipped == 1
  expect feed.last_problem is some(text) and text.starts_with("line 3: ") and text.contains(problem)
}

test "a record from the far future holds up no other" {
  (feed, _) = fed([header, "9999-01-01T00:00:00Z,A,A1,S5,5\n", first_record, second_record])
  expect feed.used == 2
}

test "a waiting record isn't taken twice because a new file gives it another count" {
  var feed = fed([header, first_record], now: 0).0
  feed.restart()
  feed.add(ring(), header + first_record.replace(",5", each(",6", ",")))
  expect feed.waiting() == 1 and feed.skipped == 0
}

// The noise may hold good records of its own, so this one's bus has a name that it can't hold.
fn is_read_after(noise: [u8]) -> Bool {
  bus = "A".repeat(noise.size + 1)
  (feed, monitor) = fed([header, noise, "\n1970-01-01T00:01:00Z,{bus},A1,S0,5\n"])
  feed.used == fed([header, noise, "\n"]).0.used + 1
    and monitor.buses_in_service(60).has(Arrival { time: 60, bus, trip: "A1", stop: 0, aboard: 5 })
}

test "no bytes stop the records after them" (noise: List<u8>) { expect is_read_after(noise) }

expect is_read_after("0000-01-01T00:00:00Z,\x00,\x00,S0,0")

// Reads and delivers each record by itself, so that one with an earlier time comes in late.
fn fed_in_turn(records: [Arrival]) -> (Feed, Monitor) {
  var feed = Feed.new(), monitor = Monitor.new(square())
  for line in as_csv(records).lines() {
    feed.add(ring(), "{line}\n")
    feed.deliver(edit monitor, 10_000)
  }

  (feed, monitor)
}

// A record's time, bus, stop and trip. There are few of each, so many are late, repeated or strays.
type Few = Size where it <= 3
data Drawn { step: u8, is_a: Bool, stop: Few, is_next_trip: Bool, count: Riders? }

test "the same records are used, with the same gaps and score, whichever have counts" (
  drawn: [Drawn; 16],
) {
  records = drawn[..].map(record => {
    bus = if record.is_a { "A" } else { "B" }
    lap = if record.is_next_trip { 2 } else { 1 }
    arrival(200 * Int(record.step % 8), bus, record.stop, lap, record.count)
  })

  (feed, monitor) = fed_in_turn(records)
  (full_feed, full) = fed_in_turn(records.map(record => Arrival { ..record, aboard: 4 }))
  expect feed.used == full_feed.used and feed.last_problem == full_feed.last_problem
  expect monitor.visits == full.visits and monitor.score() == full.score()
}
