// The two files of a live route: the arrival records, which another system adds to, and the hold
// log, which other controllers may.
import io
import ./feed { Feed }
import ./hold_log { Change }
import ./holds { Ledger }
import ./route { Route }
import ./visits { Time }

const tail_size = 4096

pub type Live {
  records_path: Path,
  log_path: Path,
  pub feed: Feed,
  // The file of records that's being read, and how far.
  records_file: io.Stat? = none,
  bytes_read: Size = 0,
  // The last bytes that were read. If they're no longer there, the file has been written over.
  tail: List<u8> = [],
  // The log as it was when it was last loaded.
  log_file: io.Stat? = none,
}

pub fn Live.new(take records_path: Path, take log_path: Path) -> Live {
  Live { records_path, log_path, feed: Feed.new() }
}

// Reads what has been added to the records. A file that's been replaced or cut short is read from
// its start, and the monitor skips any records that it has had already.
pub fn Live.read_records(edit self, route: Route) {
  file = io.open(@records_path)
  stat = file.stat()
  if stat.kind is not :file { fail file.error(:not_file) }
  has_tail = file.read_exact(@bytes_read - @tail.size, @tail.size) == @tail
  if @records_file is some(known) and not (known.is_same_file(stat) and has_tail) {
    @feed.restart()
    @bytes_read = 0
    @tail.clear()
  }

  @records_file = stat
  while file.next_at(edit @bytes_read) is some(chunk) {
    @feed.add(route, chunk)
    @tail = copy concat([@tail, chunk.last_items(tail_size)]).last_items(tail_size)
  }
}

// Returns the holds in the log, or none if it hasn't changed since the last call.
pub fn Live.changed_holds(edit self, route: Route) -> Ledger? {
  stat = io.stat(@log_path)
  if stat is not none and stat == @log_file { return none }
  ledger = hold_log.load(@log_path, route)
  @log_file = stat
  ledger
}

pub fn Live.create_log(self) { hold_log.create(@log_path) }

pub fn Live.save(edit self, ledger: Ledger, change: Change, now: Time) -> Ledger {
  // The next poll loads the log, in case this finds a change that its stat doesn't show.
  @log_file = none
  hold_log.save(@log_path, ledger.route, ledger.holds, change, now)
}
