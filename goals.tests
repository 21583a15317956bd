// Plans for a goal, for villages and sites along one road. They're named by their kilometer, and a
// kilometer takes a minute.

import ./clinics
import ./helpers { Timetable, route }
import ./journeys { Travel }
import ./report { Plan }
import ./request { Request, Score, Site }

data Road {
  // Each village's kilometer and its residents.
  villages: List<(Int, u32)>,
  sites: List<Int>,
  required: List<Int> = [],
  budget: Size,
}

// The plan has to be the same whether the bounds are exact, half the exact times, or all zero.
fn Road.plan(self, goal: u64?) -> Plan {
  request = Request {
    residents: @villages.map(village => village.1),
    sites: @sites.map(site => if @required.has(site) { Site.required } else { :candidate }),
    max_stops: @budget,
    target: 30 * 60,
    cutoff: 120 * 60,
    goal,
  }

  var plans = List<Plan>()
  for percent in [100, 50, 0] {
    routes = @villages.map(village => @sites.map(site => {
      seconds = 60 * (village.0 - site).abs()
      route(u32(seconds * percent / 100), u32(seconds))
    }))

    with Travel = Timetable { routes } { plans.push(clinics.plan(request)) }
  }

  expect plans[1] == plans[0] and plans[2] == plans[0]
  plans[0]
}

// Gives the total in person-minutes, and the people beyond the target.
fn describe(score: Score) -> Text {
  expect score.total_seconds % 60 == 0
  "({score.total_seconds / 60}, {score.beyond_target})"
}

fn Road.steps(self, goal: u64?) -> List<Text> {
  @plan(goal).steps.map(step => {
    action = match (step.change.added, step.change.removed) {
      (some(added), none) => "add {@sites[added]}"
      (none, some(removed)) => "drop {@sites[removed]}"
      (some(added), some(removed)) => "swap {@sites[removed]} for {@sites[added]}"
      (none, none) => "nothing"
    }

    "{action} {describe(step.score)}"
  })
}

// Gives each stop's kilometer and its residents.
fn Road.stops(self, goal: u64?) -> List<(Int, Int)> {
  @plan(goal).stops.map(stop => (@sites[stop.site], stop.residents))
}

const towns_and_hamlet = Road {
  villages: [(0, 1000), (20, 800), (70, 100)],
  sites: [0, 20, 70],
  required: [0],
  budget: 2,
}

test "a goal funds the stop that reaches people, and no swap trades it for time" {
  expect towns_and_hamlet.steps(none) == ["add 20 (5000, 100)"]
  expect towns_and_hamlet.steps(0) == ["add 70 (16000, 0)"]
}

test "no stop is bought once the goal is met" {
  road = Road { ..towns_and_hamlet, budget: 3 }
  expect road.steps(99) == ["add 70 (16000, 0)"]
  expect road.steps(100).is_empty() and road.stops(100) == [(0, 1900)]
  expect describe(road.plan(100).score) == "(23000, 100)"
}

test "a goal that lets everyone be beyond the target needs no stops" {
  goal: u64 = each(1900, u64.max_value())
  found = Road { ..towns_and_hamlet, required: [], budget: 3 }.plan(goal)
  expect found.stops.is_empty() and found.unserved_residents == 1900
}

test "swaps still save time once the goal is met" {
  road = Road { villages: [(0, 300), (50, 100), (70, 20)], sites: [0, 25, 50, 70], budget: 2 }
  expect road.steps(0) == ["add 25 (10900, 20)", "add 50 (7900, 0)", "swap 25 for 0 (400, 0)"]
}

const two_ends = Road {
  villages: [(0, 10), (25, 100), (75, 100), (100, 10)],
  sites: [0, 50, 100],
  budget: 3,
}

test "a stop that later ones have made spare is dropped" {
  expect two_ends.steps(0)
    == ["add 50 (6000, 20)", "add 0 (5500, 10)", "add 100 (5000, 0)", "drop 50 (5000, 0)"]
  expect two_ends.stops(0) == [(0, 110), (100, 110)]
}

test "a required stop is never dropped" {
  road = Road { ..two_ends, required: [50] }
  expect road.steps(0) == ["add 0 (5500, 10)", "add 100 (5000, 0)"]
  expect road.stops(0).map(stop => stop.0) == [0, 50, 100]
}

test "a drop frees its place in the budget" {
  road = Road { villages: two_ends.villages + [(200, 5)], sites: [0, 50, 100, 200], budget: 3 }
  expect road.steps(0) == [
    "add 50 (6600, 25)",
    "add 100 (6000, 15)",
    "add 0 (5500, 5)",
    "drop 50 (5500, 5)",
    "add 200 (5000, 0)",
  ]
}

test "a drop may leave more people beyond the target, as far as the goal allows" {
  road = Road {
    villages: [(60, 50), (70, 10), (100, 100), (120, 5), (130, 100), (180, 10)],
    sites: [40, 70, 100, 160],
    budget: 4,
  }

  additions: List<Text> = ["add 100 (6200, 60)", "add 70 (4400, 10)", "add 160 (3800, 0)"]
  expect road.steps(5) == additions + ["drop 100 (6900, 5)"]
  expect road.plan(5).villages_beyond_target == [3]
  expect road.steps(4) == additions
}
