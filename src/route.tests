fn altered(from: Str, to: Str) -> Route { parse(harbor_loop.replace(from, to)) }

test "the built-in route is a loop" {
  route = built_in()
  expect route.find_stop("STN") == 7 and route.find_stop("Station") is none
  expect route.stop_after(0) == 1 and route.stop_after(15) == 0
}

test "a stop is approved only if the file says so" {
  approved = built_in().stops.filter(stop => stop.is_approved).map(stop => stop.id)
  expect approved.join(" ") == "SCH STN FER COL GRN"
}

test "a mistake in a route is refused" {
  (from, to) = each(
    (`"MIL"`, `"DEP"`),
    (`"Mill"`, `""`),
    (`"is_approved"`, `"is_aproved"`),
    (`"hold_limit_seconds": 180`, `"hold_limit_seconds": -1`),
    (`"run_seconds": 80`, `"run_seconds": 0`),
    (`"alighting_percent": 100`, `"alighting_percent": 101`),
    ("3.0", `"NaN"`),
  )
  expect altered(from, to) fails json.Error { .. }
}

test "a longer gap gathers more riders, who take longer to board" {
  route = built_in()
  expect route.dwell(route.stops[0].gathered(0.0)) == 10.0
  expect route.dwell(route.stops[0].gathered(300.0)) == 25.0
  expect route.dwell(route.stops[0].gathered(600.0)) == 40.0
}
