// Checks that the library pays for no exact time twice, and for none that couldn't matter.

import random
import ./clinics
import ./helpers { count_steps, sites_of }
import ./journeys { Travel }
import ./plain { Region, numbers_below }
import ./regions {
  Scale, large, random_county, random_region, random_region_with_goal, running_regions, small,
}

test "no exact time is asked for twice, or when its bound makes it pointless" (seed: u32) {
  var rng = random.new(seed)
  region = random_region(edit rng, each(small))
  request = region.request
  required = numbers_below(request.sites.size).filter(site => request.sites[site] is :required)
  with Travel = region.timetable {
    found = clinics.plan(request)
    var asked = Set<(Size, Size)>()
    for call in Travel.exact_time.calls {
      (village, site) = (call.args.village, call.args.site)
      expect not asked.has((village, site))
      asked.add((village, site))

      bound = region.timetable.routes[village][site].bound
      expect bound < request.cutoff
      if region.nearest(village, required) is some(way) { expect bound <= way.seconds }
      if request.residents[village] == 0 { expect sites_of(found).has(site) }
    }
  }
}

// Supposes that the journeys which haven't been asked about take just as long as their bounds,
// except that some villages have no route for any of them.
fn Region.as_far_as_known(self, asked: Set<(Size, Size)>, cut_off: [Size]) -> Region {
  var supposed = copy self
  for village, routes in @timetable.routes {
    for site, way in routes {
      if asked.has((village, site)) { continue }
      supposed.timetable.routes[village][site].time = if cut_off.has(village) {
        none
      } else {
        way.bound
      }
    }
  }

  supposed
}

// A time can matter if two regions agree with every answer so far, differ only in that journey, and
// have different plans. This tries one such pair.
fn Region.can_matter(
  self,
  village: Size,
  site: Size,
  asked: Set<(Size, Size)>,
  cut_off: [Size],
) -> Bool {
  without_route = @as_far_as_known(asked, cut_off)
  var with_route = copy without_route
  with_route.timetable.routes[village][site].time = @timetable.routes[village][site].bound
  with_route.plain_plan() != without_route.plain_plan()
}

fn Region.expect_every_time_matters(self) {
  with Travel = @timetable {
    earlier = Travel.exact_time.calls.size
    _ = clinics.plan(@request)
    var asked = Set<(Size, Size)>()
    for call in Travel.exact_time.calls[earlier..] {
      (village, site) = (call.args.village, call.args.site)
      expect not asked.has((village, site))

      // A running stop's time may only matter if the sites that could replace it prove useless.
      expect @can_matter(village, site, asked, [village])
        or (@request.running.has(site)
          and @can_matter(village, site, asked, numbers_below(@request.residents.size)))
      asked.add((village, site))
    }
  }
}

test "every exact time could have changed the plan when it was asked for" {
  set_time_limit(120s)
  scale = each(small + large)

  // One run can only record so many calls, so the regions are spread over several.
  var rng = random.new(u32(each(0..4)))
  for _ in 0..50 { random_region(edit rng, scale).expect_every_time_matters() }
}

test "every exact time could have changed the plan for a goal when it was asked for" {
  set_time_limit(120s)
  scale = each(small + large)
  var rng = random.new(u32(each(0..4)))
  for _ in 0..50 {
    random_region_with_goal(edit rng, scale).expect_every_time_matters()
  }
}

test "every exact time could have changed the plan for a goal, in regions that need drops" {
  set_time_limit(120s)
  var rng = random.new(u32(each(0..4))), drop_count = 0
  for _ in 0..20 {
    region = random_county(edit rng, 20, 9)
    region.expect_every_time_matters()
    drop_count += count_steps(:drop, region.plain_plan())
  }

  expect drop_count >= 1
}

// Here a shortlist holds many villages, but a site has more than that in doubt.
test "every exact time could have changed the plan, among many villages" {
  set_time_limit(120s)
  var rng = random.new(u32(each(0..4)))
  scale = Scale { villages: 300, sites: 6, populations: [5000], longest: 7200 }
  for _ in 0..2 { random_region(edit rng, scale).expect_every_time_matters() }
  random_region_with_goal(edit rng, scale).expect_every_time_matters()
}

test "every exact time could have changed a plan from running stops" {
  set_time_limit(120s)

  // It's in the smallest regions that a running stop is most often sure to go.
  scale = each(small + [Scale { villages: 4, sites: 5, longest: 12 }])
  var rng = random.new(u32(each(0..4)))
  for _ in 0..40 {
    for region in running_regions(edit rng, scale) { region.expect_every_time_matters() }
  }
}
