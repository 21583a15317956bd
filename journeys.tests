import ./helpers { Route, Timetable, route }

fn one_village(routes: [Route]) -> Timetable { Timetable { routes: [routes] } }

test "a stop that only looks nearest is passed over, and a far one is never asked about"
    with Travel = one_village([route(5, 40), route(10, 20), route(21, 22)]) {
  var journeys = Journeys.new(1, 3, 100)
  expect journeys.assign(0, [0, 1, 2]) == Assignment { site: 1, seconds: 20 }
  expect Travel.exact_time.calls.map(call => call.args.site) == [0, 1]
}

test "an exact time is remembered" with Travel = one_village([route(5, 40)]) {
  var journeys = Journeys.new(1, 1, 100)
  expect journeys.assign(0, [0]) == journeys.assign(0, [0])
  expect Travel.exact_time.calls.size == 1
}

test "a tie goes to the first stop, whichever bound is lower"
    with Travel = one_village([route(20, 20), route(0, 20)]) {
  var journeys = Journeys.new(1, 2, 100)
  expect journeys.assign(0, [0, 1]) == Assignment { site: 0, seconds: 20 }
}

test "a stop is no use without a route, or at the cutoff"
    with Travel = one_village([route(5, none), route(5, 100), route(100, 100), route(5, 99)]) {
  var journeys = Journeys.new(1, 4, 100)
  expect journeys.assign(0, []) is none
  expect journeys.assign(0, [0, 1, 2]) is none
  expect Travel.exact_time(site: 2) never called
  expect journeys.assign(0, [0, 1, 2, 3]) == Assignment { site: 3, seconds: 99 }
}

test "a bound that's above the exact time is refused" with Travel = one_village([route(21, 20)]) {
  var journeys = Journeys.new(1, 1, 100)
  expect journeys.assign(0, [0]) fails BoundTooHigh { village: 0, site: 0, bound: 21, exact: 20 }
}

test "sites are asked about from the one that looks nearest, until one is within the limit"
    with Travel = one_village([route(25, 25), route(20, 30), route(5, 31), route(31, 31)]) {
  var journeys = Journeys.new(1, 4, 100)
  expect journeys.has_site_within(0, 30) and journeys.has_site_within(0, 30)
  expect Travel.exact_time.calls.map(call => call.args.site) == [2, 1]
  expect not journeys.has_site_within(0, 24) and Travel.exact_time.calls.size == 2
}
