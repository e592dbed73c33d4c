import sim
import system { FakeDisk }
import tasks
import ./samples { ring }

with Fs, Disk, FileInfo, FileControl = FakeDisk.new()

const first_line = "time,bus,trip,stop,seconds,cancelled,served\n"
const old_first_line = "time,bus,trip,stop,seconds\n"

fn give(stop: Size, seconds: Int, trip: Name = "A1", known: [Hold] = []) -> Ledger {
  save("holds.csv", ring(), known, :give(Hold { bus: "A", trip, stop, seconds }), now: 60)
}

test "a hold is saved as a line, and still counts after a restart" {
  expect load("holds.csv", ring()).holds.is_empty()
  known = give(2, 90).holds
  expect Fs.files["holds.csv"] == first_line + "1970-01-01T00:01:00Z,A,A1,S2,90,,\n"
  expect load("holds.csv", ring()).allowance("A1") == 30
  expect give(8, 31, known: known) fails holds.Refusal.over_limit
  expect give(8, 30, known: known).holds.size == 2
}

test "a hold isn't saved if it was weighed with other holds than the file's" {
  known = give(2, 90).holds
  expect give(8, 30, "B1") fails LogChanged {}
  expect load("holds.csv", ring()).holds == known
  io.remove("holds.csv")
  expect give(8, 30, "B1", known) fails LogChanged {}
}

test "any trip's id reads back as it was" (trip: Name) {
  expect give(2, 90, trip).holds == load("holds.csv", ring()).holds
}

test "a hold's time is read at any offset, and is unknown if it's other text" {
  (cell, given_at) = each((" 1970-01-01T01:01:00.5+01:00", some(60)), ("8 Jan", none), ("", none))
  Fs.files["holds.csv"] = concat([old_first_line, "{cell},B,B1,S2,45"])
  expect load("holds.csv", ring()).holds[0].given_at == given_at
}

test "a log that was edited by hand is added to" {
  Fs.files["holds.csv"] = concat([old_first_line, "earlier,B,B1,S2,45"])
  _ = give(2, 90, known: load("holds.csv", ring()).holds)
  expect load("holds.csv", ring()).holds.map(hold => hold.seconds) == [45, 90]
}

test "a log from a spreadsheet keeps its holds and their times when it's added to" {
  Fs.files["holds.csv"] =
    concat(["\u{feff}time,bus,trip,stop,seconds\r\n\r\n\"8 Jan, 7:00\",\"B\",B1,S2, 45.0\r\n"])
  _ = give(2, 90, known: load("holds.csv", ring()).holds)
  expect Fs.files["holds.csv"]
    == first_line + "\"8 Jan, 7:00\",B,B1,S2,45,,\n1970-01-01T00:01:00Z,A,A1,S2,90,,\n"
}

test "a file that isn't a valid log is refused, and left alone" {
  contents = each(
    "time,bus,trip,stop,aboard\n",
    "{old_first_line}t,B,B1,S3,45\n",
    "{old_first_line}t,B,B1,S99,45\n",
    "{old_first_line}t,B,B1,S2,soon\n",
    "{old_first_line}t,B,B1,S2,100\nt,B,B1,S8,100\n",
    "time,bus,trip,stop,seconds,cancelled\n",
    "{first_line}t,B,B1,S2,120\n",
    "{first_line}t,B,B1,S2,120,t,121\n",
    "{first_line}t,B,B1,S2,120,t,-1\n",
    "{first_line}t,B,B1,S2,120,t,40.5\n",
    "{first_line}t,B,B1,S2,120,t,some\n",
    "{first_line}t,B,B1,S2,120,t,\n",
    "{first_line}t,B,B1,S2,120,t, \n",
    "{first_line}t,B,B1,S2,120,, \n",
    "{first_line}t,B,B1,S2,120,,40\n",
    "{first_line}t,B,B1,S2,120, ,40\n",
    "{first_line}t,B,B1,S3,120,t,0\n",
    "{first_line}t,B,B1,S2,0,t,0\n",
    "{first_line}t,B,B1,S2,120,t,40\nt,B,B1,S2,30,,\n",
    "{first_line}t,B,B1,S2,120,t,40\nt,B,B1,S8,81,,\n",
  )
  Fs.files["holds.csv"] = copy contents.bytes
  expect load("holds.csv", ring()) fails BadLog { .. }
  expect give(2, 30) fails BadLog { .. }
  expect Fs.files["holds.csv"] == contents
}

fn cancel_first(served: Int, known: [Hold]) -> Ledger {
  save("holds.csv", ring(), known, :cancel(0, served), now: 90)
}

test "cancelling fills in two cells of one row, and gives an old log those columns" {
  Fs.files["holds.csv"] = concat([old_first_line, "early,B,B1,S2,120\nlate,C,C1,S8,45\n"])
  create("holds.csv")
  expect Fs.files["holds.csv"].starts_with(old_first_line)

  known = cancel_first(40, load("holds.csv", ring()).holds).holds
  rows = "early,B,B1,S2,120,1970-01-01T00:01:30Z,40\nlate,C,C1,S8,45,,\n"
  expect Fs.files["holds.csv"] == first_line + rows
  expect load("holds.csv", ring()).holds == known

  _ = give(8, 80, "B1", known)
  expect Fs.files["holds.csv"] == first_line + rows + "1970-01-01T00:01:00Z,A,B1,S8,80,,\n"
}

test "nothing is given or cancelled by one who hasn't seen a cancellation" {
  known = give(2, 90).holds
  latest = cancel_first(40, known).holds
  expect cancel_first(0, known) fails LogChanged {}
  expect give(8, 30, "B1", known) fails LogChanged {}
  expect cancel_first(0, latest) fails holds.Refusal.already_cancelled
  expect load("holds.csv", ring()).holds == latest
}

test "a log's limit and its once at a stop go by the served seconds" {
  (rows, left) = each(
    ("t,B,B1,S2,120,t,0\nt,B,B1,S2,120,,\n", 0),
    ("t,B,B1,S2,120,,\nt,B,B1,S2,120,t,0\n", 0),
    ("t,B,B1,S2,120,t,40\nt,B,B1,S8,80,,\n", 0),
    ("t,B,B1,S2,9999,t,40\n", 80),
    ("t,B,B1,S2,120,t, 40.0\n", 80),
    ("t,B,B1,S2,100, ,\n", 20),
  )
  Fs.files["holds.csv"] = concat([first_line, rows])
  expect load("holds.csv", ring()).allowance("B1") == left
}

// Returns whether the controller was told that the hold is given.
fn tries(stop: Size, seconds: Int) -> Bool {
  _ = give(stop, seconds) catch _ { return false }
  true
}

test "of two controllers who hold one trip at once, only one succeeds" {
  stops: List<Size> = [2, 8]
  outcomes = tasks.map(stops, stop => tries(stop, 90))
  expect outcomes.count(is_given => is_given) == 1
  expect load("holds.csv", ring()).allowance("A1") == 30
}

test "whatever the disk does, a hold that was confirmed is kept, and the limit holds" {
  stops: List<Size> = [2, 8]
  var confirmed = 0
  simulate(() => {
    confirmed = tasks.map(stops, stop => tries(stop, 90)).count(is_given => is_given)
  })

  Disk.restart(Sim.below(9))
  expect confirmed <= load("holds.csv", ring()).holds.size <= 1
}

test "whatever the disk does, a confirmed cancellation is kept, and changes no other hold" {
  known = give(8, 30, "B1", give(2, 90).holds).holds

  // Two controllers cancel the first hold with different served seconds, as a third gives a hold.
  choices: List<Int?> = [40, 41, none]
  var confirmed = List<Ledger?>()
  simulate(() => {
    confirmed = tasks.map(choices, choice => {
      served = choice else return give(8, 30, known: known) catch _ { none }
      cancel_first(served, known) catch _ { none }
    })
  })

  Disk.restart(Sim.below(9))
  kept = load("holds.csv", ring()).holds
  expect confirmed.count(ledger => ledger is not none) <= 1
  for outcome in confirmed {
    if outcome is some(ledger) { expect kept == ledger.holds }
  }

  expect Hold { ..kept[0], served: none } == known[0] and kept[1] == known[1]
}
