// Travel models and requests for tests, and ways to read a plan.

import ./journeys { Seconds, Travel }
import ./moves { Kind }
import ./report { Plan }
import ./request { Request, Site }

pub data Route { bound: Seconds, time: Seconds? }

pub fn route(bound: Seconds, time: Seconds?) -> Route { Route { bound, time } }

// Has a row for each village, with a route for each site.
pub data Timetable { routes: List<List<Route>> }

pub Timetable is Travel {
  fn lower_bound(self, village: Size, site: Size) -> Seconds { @routes[village][site].bound }
  fn exact_time(self, village: Size, site: Size) -> Seconds? { @routes[village][site].time }
}

// Makes a timetable from exact times, with bounds of half as much.
pub fn timetable(times: [List<Seconds?>]) -> Timetable {
  Timetable { routes: times.map(row => row.map(time => route((time else 0) / 2, time))) }
}

// Has a target of 30 s and a cutoff of 100 s.
pub fn request_for(residents: [u32], sites: [Site], max_stops: Size) -> Request {
  Request { residents, sites, max_stops, target: 30, cutoff: 100 }
}

pub fn sites_of(found: Plan) -> List<Size> { found.stops.map(stop => stop.site) }

// Gives the kind of each step, in order.
pub fn step_kinds(found: Plan) -> List<Kind> {
  found.steps.map(step => match (step.change.added, step.change.removed) {
    (_, none) => Kind.addition
    (none, _) => :drop
    else => :swap
  })
}

pub fn count_steps(kind: Kind, found: Plan) -> Int { step_kinds(found).count(its => its == kind) }
