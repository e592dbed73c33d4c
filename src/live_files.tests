// The two files of a live route, for tests that have a fake disk.
import io
import ./arrivals { Arrival }
import ./desk { Desk }
import ./live { Live }
import ./route { Route }
import ./samples { as_csv, as_lines }
import ./visits { Time }

pub const records_file: Path = "feed.csv"
pub const log_file: Path = "holds.csv"

// Puts a new file of records in place of the last.
pub fn write_records(route: Route, records: [Arrival]) {
  io.save(records_file, as_csv(records, route))
}

pub fn add_records(route: Route, records: [Arrival]) {
  io.append_lines(records_file, as_lines(records, route))
}

// Leaves just these records, and no hold log.
pub fn start_afresh(route: Route, records: [Arrival] = []) {
  write_records(route, records)
  io.remove(log_file)
}

// Opens a desk on the files as they are, as a restart or another controller does.
pub fn open_desk(route: Route, now: Time) -> Desk {
  Desk.for_live(route, Live.new(records_file, log_file), now)
}
