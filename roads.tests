// Villages and sites along one road, for tests. They're named by their kilometer, and a kilometer
// takes a minute.

import ./clinics
import ./helpers { Timetable, route }
import ./journeys { Travel }
import ./outcome { Verdict }
import ./report { Plan }
import ./request { Request, Score, Site }

pub data Road {
  // Each village's kilometer and its residents.
  villages: List<(Int, u32)>,
  sites: List<Int>,
  required: List<Int> = [],
  running: List<Int> = [],
  budget: Size,
}

// The plan has to be the same whether the bounds are exact, half the exact times, or all zero.
pub fn Road.plan(self, goal: u64?) -> Plan {
  request = Request {
    residents: @villages.map(village => village.1),
    sites: @sites.map(site => if @required.has(site) { Site.required } else { :candidate }),
    max_stops: @budget,
    target: 30 * 60,
    cutoff: 120 * 60,
    goal,
    running: @running.map(stop => @sites.find(stop) else panic("a running stop is at a site")),
  }

  var plans = List<Plan>()
  for percent in [100, 50, 0] {
    routes = @villages.map(village => @sites.map(site => {
      seconds = 60 * (village.0 - site).abs()
      route(u32(seconds * percent / 100), u32(seconds))
    }))

    with Travel = Timetable { routes } { plans.push(clinics.plan(request)) }
  }

  expect plans[1] == plans[0] and plans[2] == plans[0]
  plans[0]
}

// Gives the total in person-minutes, and the people beyond the target.
pub fn describe(score: Score) -> Text {
  expect score.total_seconds % 60 == 0
  "({score.total_seconds / 60}, {score.beyond_target})"
}

pub fn Road.steps(self, goal: u64?) -> List<Text> {
  @plan(goal).steps.map(step => {
    action = match (step.change.added, step.change.removed) {
      (some(added), none) => "add {@sites[added]}"
      (none, some(removed)) => "drop {@sites[removed]}"
      (some(added), some(removed)) => "swap {@sites[removed]} for {@sites[added]}"
      (none, none) => "nothing"
    }

    "{action} {describe(step.score)}"
  })
}

// Gives each stop's kilometer and its residents.
pub fn Road.stops(self, goal: u64?) -> List<(Int, Int)> {
  @plan(goal).stops.map(stop => (@sites[stop.site], stop.residents))
}

// Gives the kilometers of the sites to open and to close.
pub fn Road.changes(self, goal: u64?) -> Text {
  found = @plan(goal)
  "open {found.to_open.map(site => @sites[site])}, close {found.to_close.map(site => @sites[site])}"
}

// Gives the verdict, and the kilometers of the villages that are out of reach.
pub fn Road.outcome(self, goal: u64) -> (Verdict, List<Int>) {
  outcome = @plan(goal).outcome else panic("a plan for a goal has an outcome")
  (outcome.verdict, outcome.villages_out_of_reach.map(village => @villages[village].0))
}

pub const towns_and_hamlet = Road {
  villages: [(0, 1000), (20, 800), (70, 100)],
  sites: [0, 20, 70],
  required: [0],
  budget: 2,
}

pub const two_ends = Road {
  villages: [(0, 10), (25, 100), (75, 100), (100, 10)],
  sites: [0, 50, 100],
  budget: 3,
}
