// The sites that a plan says to open and to close.

import ./roads { Road, two_ends }

test "a running stop that's dropped and comes back is neither closed nor opened" {
  road = Road {
    villages: [(0, 1000), (110, 1000)],
    sites: [10, 120, 20],
    running: [10, 20],
    budget: 2,
  }

  expect road.steps(0)
    == ["drop 10 (110000, 1000)", "add 120 (30000, 0)", "swap 20 for 10 (20000, 0)"]
  expect road.changes(0) == "open [120], close [20]"
}

test "a required stop is opened unless it's running, though it gets no step" {
  road = Road { villages: [(0, 100), (70, 100)], sites: [0, 70], required: [70], budget: 2 }
  expect road.steps(none) == ["add 0 (0, 0)"] and road.changes(none) == "open [0, 70], close []"

  one = Road { ..road, running: [0] }
  expect one.steps(none).is_empty() and one.changes(none) == "open [70], close []"

  both = Road { ..road, running: [0, 70] }
  expect both.steps(none).is_empty() and both.changes(none) == "open [], close []"
}

test "a site that's added and later dropped is neither opened nor closed" {
  expect two_ends.changes(0) == "open [0, 100], close []"
}

test "a running stop that's listed twice is closed once" {
  road = Road { ..two_ends, running: [100, 50, 0, 50] }
  expect road.steps(0) == ["drop 50 (5000, 0)"] and road.changes(0) == "open [], close [50]"
}

test "a stop may be closed even though that leaves its village unserved" {
  road = Road {
    villages: [(0, 100), (200, 400)],
    sites: [0, 200, 231],
    required: [231],
    running: [0],
    budget: 2,
  }

  expect road.steps(none) == ["swap 0 for 200 (12000, 100)"]
  expect road.plan(none).unserved_residents == 100
  expect road.changes(none) == "open [200, 231], close [0]"
}

test "without a goal, a stop that later ones leave with no residents is still opened" {
  road = Road { villages: [(0, 100), (100, 100)], sites: [50, 0, 100], budget: 3 }
  expect road.steps(none) == ["add 50 (10000, 200)", "add 0 (5000, 100)", "add 100 (0, 0)"]
  expect road.stops(none) == [(50, 0), (0, 100), (100, 100)]
  expect road.changes(none) == "open [50, 0, 100], close []"
}

test "swaps and drops can come to the same changes, which are in order of site number" {
  road = Road {
    villages: [(0, 10), (200, 20)],
    sites: [500, 200, 400, 0],
    running: [400, 500],
    budget: 2,
  }

  expect road.steps(none) == ["swap 500 for 200 (1200, 10)", "swap 400 for 0 (0, 0)"]
  expect road.steps(0)
    == ["drop 500 (3600, 30)", "add 200 (1200, 10)", "drop 400 (1200, 10)", "add 0 (0, 0)"]
  expect road.changes(each(none, 0)) == "open [200, 0], close [500, 400]"
}
