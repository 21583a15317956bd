// Draws requests and their travel times at random.

import random
import ./helpers { Route, Timetable }
import ./plain { Region, numbers_below }
import ./request { Request, Site }

// The limits on a drawn region. A small `longest` makes many ties.
pub data Scale {
  villages: Int = 25,
  sites: Int = 14,
  // How many stops are funded besides the required ones.
  extra_stops: Int = 6,
  // Each village's population is drawn below one of these.
  populations: List<Int> = [6],
  longest: Int,
}

pub const small: List<Scale> = [Scale { longest: 9 }, Scale { longest: 100 }]

// Hamlets to cities with journeys of hours, and then the largest numbers that a request can hold.
pub const large: List<Scale> = [
  Scale { populations: [500, 100_000, 4_000_000], longest: 4 * 60 * 60 },
  Scale { populations: [1 << 32], longest: 1_800_000_000 },
]

// Places lie along a road, which misleads the first choices as a real map does, and some journeys
// have a delay. Some villages are empty, some routes are missing, and a bound is anything from zero
// to the exact time.
pub fn random_region(edit rng: random.Rng, scale: Scale) -> Region {
  longest = scale.longest
  residents = List.filled_by(rng.below(scale.villages), _ => {
    most = scale.populations[rng.below(scale.populations.size)]
    u32(rng.below(most))
  })

  sites = List.filled_by(rng.below(scale.sites), _ => if rng.below(12) == 0 {
    Site.required
  } else {
    :candidate
  })

  village_places = residents.map(_ => rng.below(longest))
  site_places = sites.map(_ => rng.below(longest))
  routes = village_places.map(from => site_places.map(to => {
    time = (to - from).abs() + if rng.below(4) == 0 { rng.below(longest) } else { 0 }
    bound = [0, rng.below(time + 1), time][rng.below(3)]
    Route { bound: u32(bound), time: if rng.below(10) == 0 { none } else { u32(time) } }
  }))

  max_stops = sites.count(site => site is :required) + rng.below(scale.extra_stops)
  target = rng.below(longest / 3)
  cutoff = target + 1 + rng.below(2 * longest)
  request = Request { residents, sites, max_stops, target: u32(target), cutoff: u32(cutoff) }
  Region { request, timetable: Timetable { routes } }
}

// The goal is nobody, or else up to a tenth, a half or just over all of the residents.
pub fn random_region_with_goal(edit rng: random.Rng, scale: Scale) -> Region {
  var region = random_region(edit rng, scale)
  everyone = region.request.residents.sum(count => Int(count))
  most = [0, everyone / 10, everyone / 2, everyone + 1][rng.below(4)]
  region.request.goal = u64(rng.below(most + 1))
  region
}

// Villages lie on a square grid, each with a site nearby, and a stop covers several of them. The
// goal is low, so later stops often make an early one spare.
pub fn random_county(edit rng: random.Rng, villages: Int, width: Int) -> Region {
  places = List.filled_by(villages, _ => (rng.below(width), rng.below(width)))
  site_places = places.map(place => (place.0 + rng.below(2), place.1))
  routes = places.map(from => site_places.map(to => {
    time = (to.0 - from.0).abs() + (to.1 - from.1).abs()
    bound = [0, rng.below(time + 1), time][rng.below(3)]
    Route { bound: u32(bound), time: if rng.below(20) == 0 { none } else { u32(time) } }
  }))

  sites = places.map(_ => if rng.below(30) == 0 { Site.required } else { :candidate })
  request = Request {
    residents: places.map(_ => u32(rng.below(6))),
    sites,
    max_stops: sites.count(site => site is :required) + 3 + rng.below(width),
    target: 3,
    cutoff: u32(4 + rng.below(width)),
    goal: u64(rng.below(4)),
  }

  Region { request, timetable: Timetable { routes } }
}

// Some sites are running, in any order and with repeats, and they may include required ones. They
// often fill the budget.
fn Region.with_running(self, edit rng: random.Rng) -> Region {
  var region = copy self
  if @request.sites.is_empty() { return region }

  var stops =
    Set.of(numbers_below(@request.sites.size).filter(site => @request.sites[site] is :required))
  for _ in 0..=rng.below(@request.max_stops + 2) {
    site = rng.below(@request.sites.size)
    if stops.size < @request.max_stops { stops.add(site) }
    if stops.has(site) { region.request.running.push(site) }
  }

  region
}

// Draws two regions with running stops, one without a goal and one with.
pub fn running_regions(edit rng: random.Rng, scale: Scale) -> List<Region> {
  regions = [random_region(edit rng, scale), random_region_with_goal(edit rng, scale)]
  regions.map(region => region.with_running(edit rng))
}
