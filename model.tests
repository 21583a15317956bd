// Compares the library's plans with the plain planner's, in drawn regions.

import random
import ./clinics
import ./helpers { count_steps, sites_of, step_kinds }
import ./journeys { Travel }
import ./moves { Kind }
import ./plain { Region }
import ./regions {
  Scale, large, random_county, random_region, random_region_with_goal, running_regions, small,
}
import ./report { Plan }
import ./request { Request }

// Returns the library's plan, which has to be the same as the plain one.
fn Region.checked_plan(self) -> Plan {
  expected = @plain_plan()
  with Travel = @timetable { expect clinics.plan(@request) == expected }
  expected
}

test "the plan is the one that knowing every exact time would give" (seed: u32) {
  var rng = random.new(seed)
  for _ in 0..10 {
    for scale in small + large { _ = random_region(edit rng, scale).checked_plan() }
  }
}

test "a plan for a goal is the one that knowing every exact time would give" (seed: u32) {
  var rng = random.new(seed)
  for _ in 0..10 {
    for scale in small + large { _ = random_region_with_goal(edit rng, scale).checked_plan() }
  }
}

// Few random regions need a swap, so this checks that enough of them do.
test "the plans agree in regions that need swaps" {
  set_time_limit(120s)
  var rng = random.new(1), swap_count = 0
  for _ in 0..4000 {
    for scale in small {
      swap_count += count_steps(:swap, random_region(edit rng, scale).checked_plan())
    }
  }

  expect swap_count >= 300
}

test "the plans agree for large towns and long journeys" {
  set_time_limit(120s)
  scale = each(large)
  var rng = random.new(2), swap_count = 0
  for _ in 0..3000 {
    swap_count += count_steps(:swap, random_region(edit rng, scale).checked_plan())
  }

  expect swap_count >= 100
}

test "the plans agree when there are many stops" {
  set_time_limit(120s)
  scale = Scale { villages: 90, sites: 70, extra_stops: 40, populations: [5000], longest: 7200 }
  var rng = random.new(3), swap_count = 0
  for _ in 0..40 {
    region = random_region(edit rng, scale)
    if region.request.max_stops > 25 { swap_count += count_steps(:swap, region.checked_plan()) }
  }

  expect swap_count >= 10
}

// Counts how often each kind of step comes straight after each other.
fn count_sequels(edit counts: Map<(Kind, Kind), Int>, found: Plan) {
  kinds = step_kinds(found)
  for at in 1..kinds.size { counts.increment((kinds[at - 1], kinds[at])) }
}

// Few random regions need a drop, so this checks that enough of them do, and in each place.
test "the plans for a goal agree in regions that need drops" {
  set_time_limit(120s)
  var rng = random.new(4), counts = Map<(Kind, Kind), Int>()
  for _ in 0..2000 {
    count_sequels(edit counts, random_county(edit rng, 24, 10).checked_plan())
  }

  expect counts[(:addition, :drop)] >= 100
    and counts[(:swap, :drop)] >= 40
    and counts[(:drop, :swap)] >= 50
  expect counts[(:drop, :addition)] >= 5 and counts[(:drop, :drop)] >= 1
}

test "the plans for a goal agree when there are many stops" {
  set_time_limit(120s)
  var rng = random.new(5), counts = Map<(Kind, Kind), Int>()
  for _ in 0..10 {
    count_sequels(edit counts, random_county(edit rng, 90, 24).checked_plan())
  }

  expect counts[(:addition, :addition)] >= 100 and counts[(:swap, :swap)] >= 10
}

test "the plans agree from running stops, whatever the first step is" {
  set_time_limit(120s)
  scale = each(small + large)
  var rng = random.new(6), counts = Map<Kind?, Int>()
  for _ in 0..1000 {
    for region in running_regions(edit rng, scale) {
      counts.increment(step_kinds(region.checked_plan()).first())
    }
  }

  for kind in Kind.all { expect counts[kind] >= 100 }
  expect counts[none] >= 100
}

test "a plan's own stops give the same plan back, with no steps and nothing to change" (seed: u32) {
  var rng = random.new(seed)
  for scale in small + large {
    for region in running_regions(edit rng, scale) {
      with Travel = region.timetable {
        found = clinics.plan(region.request)
        expect clinics.plan(Request { ..region.request, running: sites_of(found) })
          == Plan { ..found, steps: [], to_open: [], to_close: [] }
      }
    }
  }
}

test "a priced plan's own stops keep its verdict when only that many are funded" (seed: u32) {
  var rng = random.new(seed)
  region = random_county(edit rng, 24, 10)
  request = Request { ..region.request, max_stops: region.request.sites.size }
  with Travel = region.timetable {
    priced = clinics.plan(request)
    kept =
      clinics.plan(Request { ..request, running: sites_of(priced), max_stops: priced.stops.size })
    expect kept.stops == priced.stops and kept.outcome == priced.outcome
  }
}
