// Compares the library with a plain planner, which knows every exact time and tries every choice.
// The planner is written from the spec, and shares only data types with the library.

import random
import ./clinics
import ./helpers { Route, Timetable }
import ./journeys { Assignment, Travel }
import ./moves { Move, Step }
import ./outcome { Outcome, Verdict }
import ./report { Plan, Stop }
import ./request { Request, Score, Site }

data Region { request: Request, timetable: Timetable }

fn Region.nearest(self, village: Size, stops: [Size]) -> Assignment? {
  routes = @timetable.routes[village]
  stops
    .filter_map(site => routes[site].time.map(seconds => Assignment { site, seconds }))
    .filter(way => way.seconds < @request.cutoff)
    .min_by(way => (way.seconds, way.site))
}

fn Region.is_beyond(self, village: Size, stops: [Size]) -> Bool {
  way = @nearest(village, stops) else return true
  way.seconds > @request.target
}

fn Region.score(self, stops: [Size]) -> Score {
  var total_seconds: i128 = 0, beyond_target = 0
  for village, residents in @request.residents {
    seconds = @nearest(village, stops)?.seconds else @request.cutoff
    total_seconds += i128(residents) * i128(seconds)
    if @is_beyond(village, stops) { beyond_target += residents }
  }

  Score { total_seconds, beyond_target }
}

fn numbers_below(count: Size) -> List<Size> { List.filled_by(count, number => number) }

fn Region.best_addition(self, stops: [Size]) -> Step? {
  now = @score(stops)
  numbers_below(@request.sites.size)
    .map(added => Step { change: Move { added, removed: none }, score: @score(stops + [added]) })
    .filter(step => step.score.total_seconds < now.total_seconds)
    .min_by(step => step.score.total_seconds)
}

fn Region.best_addition_for(self, goal: u64, stops: [Size]) -> Step? {
  now = @score(stops)
  if u64(now.beyond_target) <= goal or stops.size >= @request.max_stops { return none }
  numbers_below(@request.sites.size)
    .map(added => Step { change: Move { added, removed: none }, score: @score(stops + [added]) })
    .filter(step => step.score.beyond_target < now.beyond_target)
    .min_by(step => (step.score.beyond_target, step.score.total_seconds))
}

fn moved(stops: [Size], move: Move) -> List<Size> {
  var next = stops.filter(stop => stop != move.removed)
  if move.added is some(site) { next.push(site) }
  next
}

fn Region.best_drop_for(self, goal: u64, stops: [Size]) -> Step? {
  now = @score(stops)
  stops.sorted()
    .filter(stop => @request.sites[stop] is not :required)
    .map(removed => Move { added: none, removed })
    .map(move => Step { change: move, score: @score(moved(stops, move)) })
    .filter(step => u64(step.score.beyond_target) <= max(goal, u64(now.beyond_target)))
    .min_by(step => step.score.total_seconds)
}

fn Region.next_step_for(self, goal: u64, stops: [Size]) -> Step? {
  @best_addition_for(goal, stops) else @best_drop_for(goal, stops) else @best_swap(stops)
}

// The swaps are listed in the order that breaks ties, and min_by returns the first of equals.
fn Region.best_swap(self, stops: [Size]) -> Step? {
  now = @score(stops)
  removable = stops.sorted().filter(stop => @request.sites[stop] is not :required)
  numbers_below(@request.sites.size)
    .flat_map(added => removable.map(removed => Move { added, removed }))
    .map(move => Step { change: move, score: @score(moved(stops, move)) })
    .filter(step => step.score.total_seconds < now.total_seconds)
    .filter(step => step.score.beyond_target <= now.beyond_target)
    .min_by(step => step.score.total_seconds)
}

fn Region.residents_at(self, site: Size?, stops: [Size]) -> Int {
  numbers_below(@request.residents.size)
    .filter(village => @nearest(village, stops)?.site == site)
    .sum(village => Int(@request.residents[village]))
}

fn Region.outcome_for(self, goal: u64, stops: [Size]) -> Outcome {
  every_site = numbers_below(@request.sites.size)
  verdict: Verdict = if u64(@score(stops).beyond_target) <= goal {
    :met
  } else if u64(@score(every_site).beyond_target) > goal {
    :out_of_reach
  } else {
    :budget_spent
  }

  villages = numbers_below(@request.residents.size)
  Outcome {
    verdict,
    villages_out_of_reach: villages.filter(village => @is_beyond(village, every_site)),
  }
}

fn Region.plain_plan(self) -> Plan {
  var stops = numbers_below(@request.sites.size)
    .filter(site => @request.sites[site] is :required or @request.running.has(site))
  var steps = List<Step>()
  if @request.goal is some(goal) {
    while @next_step_for(goal, stops) is some(step) {
      stops = moved(stops, step.change)
      steps.push(step)
    }
  } else {
    while stops.size < @request.max_stops and @best_addition(stops) is some(step) {
      stops = moved(stops, step.change)
      steps.push(step)
    }

    while @best_swap(stops) is some(step) {
      stops = moved(stops, step.change)
      steps.push(step)
    }
  }

  villages = numbers_below(@request.residents.size)
  Plan {
    stops: stops.sorted().map(site => Stop { site, residents: @residents_at(site, stops) }),
    to_open: Set.of(stops).difference(Set.of(@request.running)).keys().sorted(),
    to_close: Set.of(@request.running).difference(Set.of(stops)).keys().sorted(),
    nearest: villages.map(village => @nearest(village, stops)),
    unserved_residents: @residents_at(none, stops),
    villages_beyond_target: villages.filter(village => @is_beyond(village, stops)),
    score: @score(stops),
    steps,
    outcome: @request.goal.map(goal => @outcome_for(goal, stops)),
  }
}

// The limits on a drawn region. A small `longest` makes many ties.
data Scale {
  villages: Int = 25,
  sites: Int = 14,
  // How many stops are funded besides the required ones.
  extra_stops: Int = 6,
  // Each village's population is drawn below one of these.
  populations: List<Int> = [6],
  longest: Int,
}

const small: List<Scale> = [Scale { longest: 9 }, Scale { longest: 100 }]

// Hamlets to cities with journeys of hours, and then the largest numbers that a request can hold.
const large: List<Scale> = [
  Scale { populations: [500, 100_000, 4_000_000], longest: 4 * 60 * 60 },
  Scale { populations: [1 << 32], longest: 1_800_000_000 },
]

// Places lie along a road, which misleads the first choices as a real map does, and some journeys
// have a delay. Some villages are empty, some routes are missing, and a bound is anything from zero
// to the exact time.
fn random_region(edit rng: random.Rng, scale: Scale) -> Region {
  longest = scale.longest
  residents = List.filled_by(rng.below(scale.villages), _ => {
    most = scale.populations[rng.below(scale.populations.size)]
    u32(rng.below(most))
  })

  sites = List.filled_by(rng.below(scale.sites), _ => if rng.below(12) == 0 {
    Site.required
  } else {
    :candidate
  })

  village_places = residents.map(_ => rng.below(longest))
  site_places = sites.map(_ => rng.below(longest))
  routes = village_places.map(from => site_places.map(to => {
    time = (to - from).abs() + if rng.below(4) == 0 { rng.below(longest) } else { 0 }
    bound = [0, rng.below(time + 1), time][rng.below(3)]
    Route { bound: u32(bound), time: if rng.below(10) == 0 { none } else { u32(time) } }
  }))

  max_stops = sites.count(site => site is :required) + rng.below(scale.extra_stops)
  target = rng.below(longest / 3)
  cutoff = target + 1 + rng.below(2 * longest)
  request = Request { residents, sites, max_stops, target: u32(target), cutoff: u32(cutoff) }
  Region { request, timetable: Timetable { routes } }
}

// The goal is nobody, or else up to a tenth, a half or just over all of the residents.
fn random_region_with_goal(edit rng: random.Rng, scale: Scale) -> Region {
  var region = random_region(edit rng, scale)
  everyone = region.request.residents.sum(count => Int(count))
  most = [0, everyone / 10, everyone / 2, everyone + 1][rng.below(4)]
  region.request.goal = u64(rng.below(most + 1))
  region
}

// Villages lie on a square grid, each with a site nearby, and a stop covers several of them. The
// goal is low, so later stops often make an early one spare.
fn random_county(edit rng: random.Rng, villages: Int, width: Int) -> Region {
  places = List.filled_by(villages, _ => (rng.below(width), rng.below(width)))
  site_places = places.map(place => (place.0 + rng.below(2), place.1))
  routes = places.map(from => site_places.map(to => {
    time = (to.0 - from.0).abs() + (to.1 - from.1).abs()
    bound = [0, rng.below(time + 1), time][rng.below(3)]
    Route { bound: u32(bound), time: if rng.below(20) == 0 { none } else { u32(time) } }
  }))

  sites = places.map(_ => if rng.below(30) == 0 { Site.required } else { :candidate })
  request = Request {
    residents: places.map(_ => u32(rng.below(6))),
    sites,
    max_stops: sites.count(site => site is :required) + 3 + rng.below(width),
    target: 3,
    cutoff: u32(4 + rng.below(width)),
    goal: u64(rng.below(4)),
  }

  Region { request, timetable: Timetable { routes } }
}

// Some sites are running, in any order and with repeats, and they may include required ones. They
// often fill the budget.
fn Region.with_running(self, edit rng: random.Rng) -> Region {
  var region = copy self
  if @request.sites.is_empty() { return region }

  var stops =
    Set.of(numbers_below(@request.sites.size).filter(site => @request.sites[site] is :required))
  for _ in 0..=rng.below(@request.max_stops + 2) {
    site = rng.below(@request.sites.size)
    if stops.size < @request.max_stops { stops.add(site) }
    if stops.has(site) { region.request.running.push(site) }
  }

  region
}

// Draws two regions with running stops, one without a goal and one with.
fn running_regions(edit rng: random.Rng, scale: Scale) -> List<Region> {
  regions = [random_region(edit rng, scale), random_region_with_goal(edit rng, scale)]
  regions.map(region => region.with_running(edit rng))
}

// Checks the library's plan against the plain one, and returns how many swaps they have.
fn Region.compare_plans(self) -> Int {
  @checked_plan().steps
    .count(step => step.change.added is not none and step.change.removed is not none)
}

fn Region.checked_plan(self) -> Plan {
  expected = @plain_plan()
  with Travel = @timetable { expect clinics.plan(@request) == expected }
  expected
}

test "the plan is the one that knowing every exact time would give" (seed: u32) {
  var rng = random.new(seed)
  for _ in 0..10 {
    for scale in small + large { _ = random_region(edit rng, scale).compare_plans() }
  }
}

test "a plan for a goal is the one that knowing every exact time would give" (seed: u32) {
  var rng = random.new(seed)
  for _ in 0..10 {
    for scale in small + large { _ = random_region_with_goal(edit rng, scale).checked_plan() }
  }
}

// Few random regions need a swap, so this checks that enough of them do.
test "the plans agree in regions that need swaps" {
  set_time_limit(120s)
  var rng = random.new(1), swap_count = 0
  for _ in 0..4000 {
    for scale in small { swap_count += random_region(edit rng, scale).compare_plans() }
  }

  expect swap_count >= 300
}

test "the plans agree for large towns and long journeys" {
  set_time_limit(120s)
  scale = each(large)
  var rng = random.new(2), swap_count = 0
  for _ in 0..3000 { swap_count += random_region(edit rng, scale).compare_plans() }
  expect swap_count >= 100
}

test "the plans agree when there are many stops" {
  set_time_limit(120s)
  scale = Scale { villages: 90, sites: 70, extra_stops: 40, populations: [5000], longest: 7200 }
  var rng = random.new(3), swap_count = 0
  for _ in 0..40 {
    region = random_region(edit rng, scale)
    if region.request.max_stops > 25 { swap_count += region.compare_plans() }
  }

  expect swap_count >= 10
}

fn kind_of(step: Step) -> Str {
  if step.change.removed is none {
    "add"
  } else if step.change.added is none {
    "drop"
  } else {
    "swap"
  }
}

// Counts the steps of one kind that come straight after one of another, as in "swap, drop".
fn count_sequels(edit counts: Map<Text, Int>, steps: [Step]) {
  for at in 1..steps.size {
    counts.increment("{kind_of(steps[at - 1])}, {kind_of(steps[at])}")
  }
}

// Few random regions need a drop, so this checks that enough of them do, and in each place.
test "the plans for a goal agree in regions that need drops" {
  set_time_limit(120s)
  var rng = random.new(4), counts = Map<Text, Int>()
  for _ in 0..2000 {
    count_sequels(edit counts, random_county(edit rng, 24, 10).checked_plan().steps)
  }

  expect counts["add, drop"] >= 100 and counts["swap, drop"] >= 40 and counts["drop, swap"] >= 50
  expect counts["drop, add"] >= 5 and counts["drop, drop"] >= 1
}

test "the plans for a goal agree when there are many stops" {
  set_time_limit(120s)
  var rng = random.new(5), counts = Map<Text, Int>()
  for _ in 0..10 {
    count_sequels(edit counts, random_county(edit rng, 90, 24).checked_plan().steps)
  }

  expect counts["add, add"] >= 100 and counts["swap, swap"] >= 10
}

test "the plans agree from running stops, whatever the first step is" {
  set_time_limit(120s)
  scale = each(small + large)
  var rng = random.new(6), counts = Map<Text, Int>()
  for _ in 0..1000 {
    for region in running_regions(edit rng, scale) {
      steps = region.checked_plan().steps
      counts.increment(if steps.is_empty() { "nothing" } else { kind_of(steps[0]) })
    }
  }

  for kind in ["add", "drop", "swap", "nothing"] { expect counts[kind] >= 100 }
}

test "a plan's own stops give the same plan back, with no steps and nothing to change" (seed: u32) {
  var rng = random.new(seed)
  for scale in small + large {
    for region in running_regions(edit rng, scale) {
      with Travel = region.timetable {
        found = clinics.plan(region.request)
        running = found.stops.map(stop => stop.site)
        expect clinics.plan(Request { ..region.request, running })
          == Plan { ..found, steps: [], to_open: [], to_close: [] }
      }
    }
  }
}

test "a priced plan's own stops keep its verdict when only that many are funded" (seed: u32) {
  var rng = random.new(seed)
  region = random_county(edit rng, 24, 10)
  request = Request { ..region.request, max_stops: region.request.sites.size }
  with Travel = region.timetable {
    priced = clinics.plan(request)
    kept =
      clinics.plan(Request { ..request, running: priced.to_open, max_stops: priced.stops.size })
    expect kept.stops == priced.stops and kept.outcome == priced.outcome
  }
}

test "no exact time is asked for twice, or when its bound makes it pointless" (seed: u32) {
  var rng = random.new(seed)
  region = random_region(edit rng, each(small))
  request = region.request
  required = numbers_below(request.sites.size).filter(site => request.sites[site] is :required)
  with Travel = region.timetable {
    found = clinics.plan(request)
    var asked = Set<(Size, Size)>()
    for call in Travel.exact_time.calls {
      (village, site) = (call.args.village, call.args.site)
      expect not asked.has((village, site))
      asked.add((village, site))

      bound = region.timetable.routes[village][site].bound
      expect bound < request.cutoff
      if region.nearest(village, required) is some(way) { expect bound <= way.seconds }
      if request.residents[village] == 0 { expect found.stops.any(stop => stop.site == site) }
    }
  }
}

// Supposes that the journeys which haven't been asked about take just as long as their bounds,
// except that some villages have no route for any of them.
fn Region.as_far_as_known(self, asked: Set<(Size, Size)>, cut_off: [Size]) -> Region {
  var supposed = copy self
  for village, routes in @timetable.routes {
    for site, way in routes {
      if asked.has((village, site)) { continue }
      supposed.timetable.routes[village][site].time = if cut_off.has(village) {
        none
      } else {
        way.bound
      }
    }
  }

  supposed
}

// A time can matter if two regions agree with every answer so far, differ only in that journey, and
// have different plans. This tries one such pair.
fn Region.can_matter(
  self,
  village: Size,
  site: Size,
  asked: Set<(Size, Size)>,
  cut_off: [Size],
) -> Bool {
  without_route = @as_far_as_known(asked, cut_off)
  var with_route = copy without_route
  with_route.timetable.routes[village][site].time = @timetable.routes[village][site].bound
  with_route.plain_plan() != without_route.plain_plan()
}

fn Region.expect_every_time_matters(self) {
  with Travel = @timetable {
    earlier = Travel.exact_time.calls.size
    _ = clinics.plan(@request)
    var asked = Set<(Size, Size)>()
    for call in Travel.exact_time.calls[earlier..] {
      (village, site) = (call.args.village, call.args.site)
      expect not asked.has((village, site))

      // A running stop's time may only matter if the sites that could replace it prove useless.
      expect @can_matter(village, site, asked, [village])
        or (@request.running.has(site)
          and @can_matter(village, site, asked, numbers_below(@request.residents.size)))
      asked.add((village, site))
    }
  }
}

test "every exact time could have changed the plan when it was asked for" {
  set_time_limit(120s)
  scale = each(small + large)

  // One run can only record so many calls, so the regions are spread over several.
  var rng = random.new(u32(each(0..4)))
  for _ in 0..50 { random_region(edit rng, scale).expect_every_time_matters() }
}

test "every exact time could have changed the plan for a goal when it was asked for" {
  set_time_limit(120s)
  scale = each(small + large)
  var rng = random.new(u32(each(0..4)))
  for _ in 0..50 {
    random_region_with_goal(edit rng, scale).expect_every_time_matters()
  }
}

test "every exact time could have changed the plan for a goal, in regions that need drops" {
  set_time_limit(120s)
  var rng = random.new(u32(each(0..4))), drop_count = 0
  for _ in 0..20 {
    region = random_county(edit rng, 20, 9)
    region.expect_every_time_matters()
    drop_count += region.plain_plan().steps.count(step => step.change.added is none)
  }

  expect drop_count >= 1
}

// Here a shortlist holds many villages, but a site has more than that in doubt.
test "every exact time could have changed the plan, among many villages" {
  set_time_limit(120s)
  var rng = random.new(u32(each(0..4)))
  scale = Scale { villages: 300, sites: 6, populations: [5000], longest: 7200 }
  for _ in 0..2 { random_region(edit rng, scale).expect_every_time_matters() }
  random_region_with_goal(edit rng, scale).expect_every_time_matters()
}

test "every exact time could have changed a plan from running stops" {
  set_time_limit(120s)

  // It's in the smallest regions that a running stop is most often sure to go.
  scale = each(small + [Scale { villages: 4, sites: 5, longest: 12 }])
  var rng = random.new(u32(each(0..4)))
  for _ in 0..40 {
    for region in running_regions(edit rng, scale) { region.expect_every_time_matters() }
  }
}
