// What a hold log says, read by the rules of CSV alone. The cells are picked by number here, so
// that a slip in the order of `Column` can't change the rule too.
part of hold_log

spec fn table_in(contents: [u8]) -> List<List<List<u8>>> {
  csv.table_of(csv.without_bom(contents, true), ',')
}

spec fn rows_in(contents: [u8]) -> List<List<List<u8>>> {
  table = table_in(contents)
  table[min(1, table.size)..]
}

spec fn spells(cells: [List<u8>], hold: Hold, route: Route) -> Bool {
  cells.size == 7
    and cells[1] == hold.bus
    and cells[2] == hold.trip
    and hold.stop < route.stops.size
    and cells[3] == route.stops[hold.stop].id
    and parsed_int(cells[4]) == hold.seconds
    and if hold.served is some(served) {
      parsed_int(cells[6]) == served
    } else {
      cells[5].size == 0 and cells[6].size == 0
    }
}

// The file has a row for each of the ledger's holds, and no other.
spec fn lists(contents: [u8], ledger: Ledger) -> Bool {
  rows = rows_in(contents)
  rows.size == ledger.holds.size
    and every i in 0..rows.size { spells(rows[i], ledger.holds[i], ledger.route) }
}

spec fn plain_number(cell: [u8]) -> Int? {
  number = try parsed_int(cell)
  if Int.min_value() <= number <= Int.max_value() { number } else { none }
}

// As `spells`, but this allows five columns, and says nothing of seconds that aren't a plain whole
// number.
spec fn reads_as(cells: [List<u8>], hold: Hold, route: Route) -> Bool {
  (cells.size == 5 or cells.size == 7)
    and cells[1] == hold.bus
    and cells[2] == hold.trip
    and hold.stop < route.stops.size
    and cells[3] == route.stops[hold.stop].id
    and (if plain_number(cells[4]) is some(seconds) { seconds == hold.seconds })
    and if cells.size == 5 or cells[6].size == 0 {
      hold.served is none
    } else {
      if plain_number(cells[6]) is some(served) { hold.served == served }
    }
}

spec fn has_rows(contents: [u8], holds: [Hold], route: Route) -> Bool {
  rows = rows_in(contents)
  rows.size == holds.size and every i in 0..rows.size { reads_as(rows[i], holds[i], route) }
}

spec fn is_read_from(contents: [u8], ledger: Ledger) -> Bool {
  has_rows(contents, ledger.holds, ledger.route)
}

// The holds are as they were, but for one that's new, or one that stood and now has served seconds.
pub spec fn is_made(change: Change, now: Time, before: [Hold], after: [Hold]) -> Bool {
  match change {
    :give(hold) => after == before + [Hold { ..hold, given_at: now }]
    :cancel(position, served) => {
      before.get(position) is some(hold)
        and hold.served is none
        and after == with_cancelled(before, position, served)
    }
  }
}

// A row is charged its served seconds if it has any, and otherwise its length.
spec fn charge_of(row: [List<u8>]) -> Int {
  if row.size == 7 { parsed_int(row[6]) else parsed_int(row[4]) else 0 } else { 0 }
}

spec fn seconds_logged(rows: [List<List<u8>>], trip: [u8]) -> Int {
  rows.sum(row => if row.size == 7 and row[2] == trip { charge_of(row) } else { 0 })
}

// Each row is at an approved stop, and no trip's rows add up to more than the limit.
spec fn keeps_rules(contents: [u8], route: Route) -> Bool {
  rows = rows_in(contents)
  (every row in rows {
    row.size == 7
      and (parsed_int(row[4]) else 0) > 0
      and 0 <= charge_of(row) <= (parsed_int(row[4]) else 0)
      and any stop in route.stops { row[3] == stop.id and stop.is_approved }
  }) and every trip: Text { seconds_logged(rows, trip) <= route.hold_limit_seconds }
}

proof fn logged_as_held(rows: [List<List<u8>>], holds: [Hold], route: Route, trip: Text) {
  require rows.size == holds.size, every i in 0..rows.size { spells(rows[i], holds[i], route) }
  claim seconds_logged(rows, trip) == held_on(holds, trip)

  if rows.size > 0 {
    logged_as_held(rows[..rows.size - 1], holds[..rows.size - 1], route, trip)
  }
}

proof fn a_listed_ledger_keeps_the_rules(contents: [u8], ledger: Ledger) {
  require lists(contents, ledger)
  claim keeps_rules(contents, ledger.route)

  prove every trip: Text {
    seconds_logged(rows_in(contents), trip) <= ledger.route.hold_limit_seconds
  } by {
    logged_as_held(rows_in(contents), ledger.holds, ledger.route, trip)
  }
}
