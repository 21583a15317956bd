// Plans that start from the stops that are already running.

import ./clinics { plan }
import ./helpers { request_for, timetable }
import ./journeys { Travel }
import ./request { BadRequest, Request }
import ./roads { Road, describe, towns_and_hamlet, two_ends }

const twins = Road { villages: [(0, 100), (20, 100)], sites: [0, 20], budget: 1 }

test "a running stop isn't moved to a site that's only as good" {
  expect twins.steps(none) == ["add 0 (2000, 0)"]

  road = Road { ..twins, running: [20] }
  expect road.steps(none).is_empty() and road.stops(none) == [(20, 200)]
  expect describe(road.plan(none).score) == "(2000, 0)"
}

test "a running stop is swapped for a better site" {
  road = Road { ..twins, villages: [(0, 101), (20, 100)], running: [20] }
  expect road.steps(none) == ["swap 20 for 0 (2000, 0)"]
}

test "the first swap can't leave more people beyond the target than the running stops do" {
  expect towns_and_hamlet.steps(none) == ["add 20 (5000, 100)"]

  road = Road { ..towns_and_hamlet, running: [0, 70] }
  expect road.steps(none).is_empty() and describe(road.plan(none).score) == "(16000, 0)"
}

test "the order of the running stops doesn't matter, and a repeat counts once" {
  expect Road { ..towns_and_hamlet, running: [70, 0, 70] }.plan(none)
    == Road { ..towns_and_hamlet, running: [0, 70] }.plan(none)
}

test "a running stop isn't shown as an addition" {
  expect Road { ..towns_and_hamlet, running: [0, 70], budget: 3 }.steps(none) == ["add 20 (0, 0)"]
}

test "a running stop that's spare is dropped, which frees its place in the budget" {
  road = Road { ..towns_and_hamlet, running: [0, 20] }
  expect road.steps(0) == ["drop 20 (23000, 100)", "add 70 (16000, 0)"]
  expect road.outcome(0) == (:met, [])
}

test "a running stop is only dropped for a goal, and never if it's required" {
  road = Road { ..two_ends, running: [0, 50, 100] }
  expect road.steps(none).is_empty() and road.stops(none) == [(0, 110), (50, 100), (100, 10)]
  expect road.steps(0) == ["drop 50 (5000, 0)"] and road.outcome(0) == (:met, [])

  protected = Road { ..road, required: [50] }
  expect protected.steps(0).is_empty() and protected.outcome(0) == (:met, [])
}

test "a running stop that's been removed may come back" {
  road = Road {
    villages: [(0, 10), (20, 1), (40, 10)],
    sites: [0, 20, 40],
    running: [0, 20, 40],
    budget: 3,
  }

  expect road.steps(10) == ["drop 20 (20, 0)", "drop 0 (420, 10)", "swap 40 for 20 (400, 0)"]
}

test "a required stop is there from the start, even if it isn't running" {
  road = Road { ..towns_and_hamlet, running: [70] }
  goal: u64? = each(none, 0)
  expect road.steps(goal).is_empty() and road.stops(goal) == [(0, 1800), (70, 100)]
}

test "running stops that fill the budget may miss a goal that a fresh plan meets" {
  fresh = Road { villages: [(0, 1000), (50, 10)], sites: [0, 25], budget: 1 }
  expect fresh.steps(0) == ["add 25 (25250, 0)"] and fresh.outcome(0) == (:met, [])

  full = Road { ..fresh, running: [0] }
  expect full.steps(0).is_empty() and describe(full.plan(0).score) == "(500, 10)"
  expect full.outcome(0) == (:budget_spent, [])

  roomy = Road { ..full, budget: 2 }
  expect roomy.steps(0) == ["add 25 (250, 0)", "drop 0 (25250, 0)"]
  expect roomy.outcome(0) == (:met, [])
}

test "a drop may leave a village unserved, unless its stop is required" {
  road = Road { villages: [(0, 1000), (200, 500)], sites: [0, 231], running: [0, 231], budget: 2 }
  expect road.steps(0) == ["drop 231 (60000, 500)"] and road.plan(0).unserved_residents == 500
  expect road.outcome(0) == (:out_of_reach, [200])

  protected = Road { ..road, required: [231] }
  expect protected.steps(0).is_empty() and describe(protected.plan(0).score) == "(15500, 500)"
  expect protected.plan(0).unserved_residents == 0
  expect protected.outcome(0) == (:out_of_reach, [200])
}

test "a tie between swaps goes to the first site and the first stop" {
  road = Road { villages: [(100, 10)], sites: [400, 300, 110, 90], running: [300, 400], budget: 2 }
  expect road.steps(none) == ["swap 400 for 110 (100, 0)"]
  expect road.stops(none) == [(300, 0), (110, 10)]
  expect road.changes(none) == "open [110], close [400]"
}

// The other site is enough to show that the village isn't out of reach.
test "a running stop isn't asked about if the goal is met without any stop"
    with Travel = timetable([[20, 10]]) {
  request = Request { ..request_for([5], [:candidate, :candidate], 1), running: [0], goal: 5 }
  expect plan(request).stops.is_empty()
  expect Travel.exact_time(site: 0) never called
}

test "a running stop isn't asked about once a required one is known to meet the goal"
    with Travel = timetable([[20, 22]]) {
  request = Request { ..request_for([5], [:required, :candidate], 2), running: [1], goal: 0 }
  expect plan(request).steps.map(step => step.change.removed) == [1]
  expect Travel.exact_time(site: 1) never called
}

test "a running stop isn't asked about if its bounds show that it reaches nobody"
    with Travel = timetable([[80, each(20, 40)]]) {
  request = Request {
    ..request_for([5], [:candidate, :candidate], each(1, 2)),
    running: [0],
    goal: 0,
  }

  expect plan(request).stops.all(stop => stop.site == 1)
  expect Travel.exact_time(site: 0) never called
}

const one_required_of_three = request_for([1000, 800, 100], [:required, :candidate, :candidate], 2)

test "a running stop that isn't a site is refused, but a bad budget or cutoff is named first"
    with Travel = timetable([]) {
  request = Request {
    ..one_required_of_three,
    running: each([0, 3], [3, 2, 1, 0]),
    goal: each(none, 0),
  }

  expect plan(request) fails BadRequest.unknown_running_site
  expect plan(Request { ..request, max_stops: 0 }) fails BadRequest.too_many_required
  expect plan(Request { ..request, cutoff: 30 }) fails BadRequest.cutoff_within_target
  expect Travel.lower_bound never called and Travel.exact_time never called
}

test "running stops are refused if they don't fit the budget along with the required ones"
    with Travel = timetable([]) {
  request = Request {
    ..one_required_of_three,
    running: each([0, 1, 2], [1, 2]),
    goal: each(none, 0),
  }

  expect plan(request) fails BadRequest.too_many_running
  expect Travel.lower_bound never called and Travel.exact_time never called
}
