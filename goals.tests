// Plans for a goal, for villages and sites along one road.

import ./journeys { Assignment }
import ./report { Plan }
import ./roads { Road, describe, towns_and_hamlet, two_ends }

test "a goal funds the stop that reaches people, and no swap trades it for time" {
  expect towns_and_hamlet.steps(none) == ["add 20 (5000, 100)"]
  expect towns_and_hamlet.plan(none).outcome is none
  expect towns_and_hamlet.steps(0) == ["add 70 (16000, 0)"]
  expect towns_and_hamlet.outcome(0) == (:met, [])
}

test "no stop is bought once the goal is met" {
  road = Road { ..towns_and_hamlet, budget: 3 }
  expect road.steps(99) == ["add 70 (16000, 0)"]
  expect road.steps(100).is_empty() and road.stops(100) == [(0, 1900)]
  expect describe(road.plan(100).score) == "(23000, 100)"
  expect road.outcome(99) == (:met, []) and road.outcome(100) == (:met, [])
}

test "a goal that lets everyone be beyond the target needs no stops" {
  goal: u64 = each(1900, u64.max_value())
  road = Road { ..towns_and_hamlet, required: [], budget: 3 }
  expect road.stops(goal).is_empty() and road.plan(goal).unserved_residents == 1900
  expect road.outcome(goal) == (:met, [])
}

test "swaps still save time once the goal is met" {
  road = Road { villages: [(0, 300), (50, 100), (70, 20)], sites: [0, 25, 50, 70], budget: 2 }
  expect road.steps(0) == ["add 25 (10900, 20)", "add 50 (7900, 0)", "swap 25 for 0 (400, 0)"]
  expect road.outcome(0) == (:met, [])
}

test "a stop that later ones have made spare is dropped" {
  expect two_ends.steps(0)
    == ["add 50 (6000, 20)", "add 0 (5500, 10)", "add 100 (5000, 0)", "drop 50 (5000, 0)"]
  expect two_ends.stops(0) == [(0, 110), (100, 110)]
  expect two_ends.outcome(0) == (:met, [])
}

test "a required stop is never dropped" {
  road = Road { ..two_ends, required: [50] }
  expect road.steps(0) == ["add 0 (5500, 10)", "add 100 (5000, 0)"]
  expect road.stops(0).map(stop => stop.0) == [0, 50, 100]
  expect road.outcome(0) == (:met, [])
}

test "a drop frees its place in the budget" {
  road = Road { villages: two_ends.villages + [(200, 5)], sites: [0, 50, 100, 200], budget: 3 }
  expect road.steps(0) == [
    "add 50 (6600, 25)",
    "add 100 (6000, 15)",
    "add 0 (5500, 5)",
    "drop 50 (5500, 5)",
    "add 200 (5000, 0)",
  ]
  expect road.outcome(0) == (:met, [])
}

test "a drop may leave more people beyond the target, as far as the goal allows" {
  road = Road {
    villages: [(60, 50), (70, 10), (100, 100), (120, 5), (130, 100), (180, 10)],
    sites: [40, 70, 100, 160],
    budget: 4,
  }

  additions: List<Text> = ["add 100 (6200, 60)", "add 70 (4400, 10)", "add 160 (3800, 0)"]
  expect road.steps(5) == additions + ["drop 100 (6900, 5)"]
  expect road.plan(5).villages_beyond_target == [3]
  expect road.steps(4) == additions
  expect road.outcome(5) == (:met, []) and road.outcome(4) == (:met, [])
}

const remote_hamlets = Road {
  villages: [(0, 500), (30, 40), (131, 7), (300, 0), (90, 60)],
  sites: [0, 100],
  required: [0],
  budget: 5,
}

test "villages with no site within the target are out of reach, even if they're empty" {
  expect remote_hamlets.steps(6) == ["add 100 (2017, 7)"]
  expect remote_hamlets.plan(6).villages_beyond_target == [2, 3]
  expect remote_hamlets.outcome(6) == (:out_of_reach, [131, 300])
  expect remote_hamlets.outcome(7) == (:met, [131, 300])
  expect Plan { ..remote_hamlets.plan(7), outcome: none }
    == Plan { ..remote_hamlets.plan(6), outcome: none }
}

test "an empty village doesn't sway the steps, but is sent to its nearest stop or listed" {
  road = Road {
    villages: [(0, 10), (60, 10), (30, 0), (179, 0), (180, 0)],
    sites: [60, 0, 180],
    budget: 3,
  }

  expect road.steps(0) == ["add 60 (600, 10)", "add 0 (0, 0)"] and road.outcome(0) == (:met, [])

  found = road.plan(0)
  expect found.nearest[2] == Assignment { site: 0, seconds: 30 * 60 }
  expect found.nearest[3] == Assignment { site: 0, seconds: 119 * 60 }
  expect found.nearest[4] is none and found.villages_beyond_target == [3, 4]
}

test "the budget is only to blame if more stops would meet the goal" {
  road = Road { ..remote_hamlets, budget: 1 }
  found = road.plan(each(6, 7))
  expect found.steps.is_empty() and describe(found.score) == "(7440, 67)"
  expect found.villages_beyond_target == [2, 3, 4]
  expect road.outcome(7) == (:budget_spent, [131, 300])
  expect road.outcome(6) == (:out_of_reach, [131, 300])
}

test "with no sites everyone is out of reach, and with no villages any goal is met" {
  expect Road { villages: [(0, 1), (5, 0)], sites: [], budget: 1 }.outcome(0)
    == (:out_of_reach, [0, 5])
  expect Road { villages: [], sites: [0], budget: 1 }.outcome(0) == (:met, [])
}

test "funding a goal's price can miss it, but keeping the priced plan's stops meets it" {
  road = Road {
    villages: [(0, 10), (40, 100), (60, 100), (110, 100)],
    sites: [20, 40, 90],
    budget: 3,
  }

  expect road.stops(0).map(stop => stop.0) == [20, 90]
  expect describe(road.plan(0).score) == "(7200, 0)" and road.outcome(0) == (:met, [])

  afresh = Road { ..road, budget: 2 }
  expect afresh.stops(0).map(stop => stop.0) == [40, 90]
  expect describe(afresh.plan(0).score) == "(4400, 10)" and afresh.outcome(0) == (:budget_spent, [])

  kept = Road { ..afresh, running: [20, 90] }
  expect kept.steps(0).is_empty() and kept.changes(0) == "open [], close []"
  expect kept.outcome(0) == (:met, [])
}
