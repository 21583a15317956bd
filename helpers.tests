// Travel models for tests.

import ./journeys { Seconds, Travel }

pub data Route { bound: Seconds, time: Seconds? }

pub fn route(bound: Seconds, time: Seconds?) -> Route { Route { bound, time } }

// Has a row for each village, with a route for each site.
pub data Timetable { routes: List<List<Route>> }

pub Timetable is Travel {
  fn lower_bound(self, village: Size, site: Size) -> Seconds { @routes[village][site].bound }
  fn exact_time(self, village: Size, site: Size) -> Seconds? { @routes[village][site].time }
}
