import system { FakeDisk }
import ./arrivals { Arrival }
import ./holds { Hold }
import ./live_files { add_records, log_file, records_file, write_records }
import ./monitor { Monitor }
import ./samples { arrival, as_csv, ring }

with Fs, Disk, FileInfo, FileControl = FakeDisk.new()

// It's the same file afterward, as it is after `cp` or a shell's `>`.
fn overwrite(records: [Arrival]) {
  file = io.open_to_write(records_file)
  file.resize(0)
  file.write_at(0, as_csv(records))
}

fn Live.poll(edit self, edit monitor: Monitor) {
  @read_records(ring())
  @feed.deliver(edit monitor, 1000)
}

test "a file that's written over with as many records is read again" {
  var live = Live.new(records_file, log_file), monitor = Monitor.new(ring())
  for record in [arrival(0, "A", 0), arrival(100, "A", 1)] {
    overwrite([record])
    live.poll(edit monitor)
    expect monitor.buses_in_service(100) == [record]
  }
}

test "a record that's waiting for its time counts once, however often its file is replaced" {
  var live = Live.new(records_file, log_file), monitor = Monitor.new(ring())
  for _ in 0..3 {
    write_records(ring(), [arrival(2000, "A", 0)])
    live.poll(edit monitor)
    expect live.feed.waiting() == 1
  }
}

test "a log that's removed again just after a hold is saved is seen to be empty" {
  var live = Live.new(records_file, log_file)
  hold = Hold { bus: "A", trip: "A1", stop: 2, seconds: 60 }
  _ = live.save(Ledger.new(ring()), :give(hold), now: 0)
  io.remove(log_file)
  expect live.changed_holds(ring())?.holds.size == 0
}

// How many of the latest records a new file has.
type Window = Size where 1 <= it <= 4
type Write = append | write_over(Window) | rename_over(Window)

test "each record is used or waits, once, however its file is written" (
  writes: [(Write, Bool); 8],
) {
  var live = Live.new(records_file, log_file), monitor = Monitor.new(ring())
  var records = List<Arrival>()
  overwrite([])
  for i, (write, is_due) in writes {
    records.push(arrival(if is_due { i } else { 2000 + i }, "bus {i}", 0))
    match write {
      :append => add_records(ring(), records.last_items(1))
      :write_over(window) => overwrite(records.last_items(window))
      :rename_over(window) => write_records(ring(), records.last_items(window))
    }

    live.poll(edit monitor)
    expect live.feed.used == records.count(record => record.time <= 1000)
    expect live.feed.waiting() == records.count(record => record.time > 1000)

    // A file that hasn't changed isn't read again.
    skipped = live.feed.skipped
    live.poll(edit monitor)
    expect live.feed.skipped == skipped
  }
}
