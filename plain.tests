// A plain planner, which knows every exact time and tries every choice. It's written from the spec,
// and shares only data types with the library.

import ./helpers { Timetable }
import ./journeys { Assignment }
import ./moves { Move, Step }
import ./outcome { Outcome, Verdict }
import ./report { Plan, Stop }
import ./request { Request, Score }

pub data Region { request: Request, timetable: Timetable }

pub fn Region.nearest(self, village: Size, stops: [Size]) -> Assignment? {
  routes = @timetable.routes[village]
  stops
    .filter_map(site => routes[site].time.map(seconds => Assignment { site, seconds }))
    .filter(way => way.seconds < @request.cutoff)
    .min_by(way => (way.seconds, way.site))
}

fn Region.is_beyond(self, village: Size, stops: [Size]) -> Bool {
  way = @nearest(village, stops) else return true
  way.seconds > @request.target
}

fn Region.score(self, stops: [Size]) -> Score {
  var total_seconds: i128 = 0, beyond_target = 0
  for village, residents in @request.residents {
    seconds = @nearest(village, stops)?.seconds else @request.cutoff
    total_seconds += i128(residents) * i128(seconds)
    if @is_beyond(village, stops) { beyond_target += residents }
  }

  Score { total_seconds, beyond_target }
}

pub fn numbers_below(count: Size) -> List<Size> { List.filled_by(count, number => number) }

fn Region.best_addition(self, stops: [Size]) -> Step? {
  now = @score(stops)
  numbers_below(@request.sites.size)
    .map(added => Step { change: Move { added, removed: none }, score: @score(stops + [added]) })
    .filter(step => step.score.total_seconds < now.total_seconds)
    .min_by(step => step.score.total_seconds)
}

fn Region.best_addition_for(self, goal: u64, stops: [Size]) -> Step? {
  now = @score(stops)
  if u64(now.beyond_target) <= goal or stops.size >= @request.max_stops { return none }
  numbers_below(@request.sites.size)
    .map(added => Step { change: Move { added, removed: none }, score: @score(stops + [added]) })
    .filter(step => step.score.beyond_target < now.beyond_target)
    .min_by(step => (step.score.beyond_target, step.score.total_seconds))
}

fn moved(stops: [Size], move: Move) -> List<Size> {
  var next = stops.filter(stop => stop != move.removed)
  if move.added is some(site) { next.push(site) }
  next
}

fn Region.best_drop_for(self, goal: u64, stops: [Size]) -> Step? {
  now = @score(stops)
  stops.sorted()
    .filter(stop => @request.sites[stop] is not :required)
    .map(removed => Move { added: none, removed })
    .map(move => Step { change: move, score: @score(moved(stops, move)) })
    .filter(step => u64(step.score.beyond_target) <= max(goal, u64(now.beyond_target)))
    .min_by(step => step.score.total_seconds)
}

fn Region.next_step_for(self, goal: u64, stops: [Size]) -> Step? {
  @best_addition_for(goal, stops) else @best_drop_for(goal, stops) else @best_swap(stops)
}

// The swaps are listed in the order that breaks ties, and min_by returns the first of equals.
fn Region.best_swap(self, stops: [Size]) -> Step? {
  now = @score(stops)
  removable = stops.sorted().filter(stop => @request.sites[stop] is not :required)
  numbers_below(@request.sites.size)
    .flat_map(added => removable.map(removed => Move { added, removed }))
    .map(move => Step { change: move, score: @score(moved(stops, move)) })
    .filter(step => step.score.total_seconds < now.total_seconds)
    .filter(step => step.score.beyond_target <= now.beyond_target)
    .min_by(step => step.score.total_seconds)
}

fn Region.residents_at(self, site: Size?, stops: [Size]) -> Int {
  numbers_below(@request.residents.size)
    .filter(village => @nearest(village, stops)?.site == site)
    .sum(village => Int(@request.residents[village]))
}

fn Region.outcome_for(self, goal: u64, stops: [Size]) -> Outcome {
  every_site = numbers_below(@request.sites.size)
  verdict: Verdict = if u64(@score(stops).beyond_target) <= goal {
    :met
  } else if u64(@score(every_site).beyond_target) > goal {
    :out_of_reach
  } else {
    :budget_spent
  }

  villages = numbers_below(@request.residents.size)
  Outcome {
    verdict,
    villages_out_of_reach: villages.filter(village => @is_beyond(village, every_site)),
  }
}

pub fn Region.plain_plan(self) -> Plan {
  var stops = numbers_below(@request.sites.size)
    .filter(site => @request.sites[site] is :required or @request.running.has(site))
  var steps = List<Step>()
  if @request.goal is some(goal) {
    while @next_step_for(goal, stops) is some(step) {
      stops = moved(stops, step.change)
      steps.push(step)
    }
  } else {
    while stops.size < @request.max_stops and @best_addition(stops) is some(step) {
      stops = moved(stops, step.change)
      steps.push(step)
    }

    while @best_swap(stops) is some(step) {
      stops = moved(stops, step.change)
      steps.push(step)
    }
  }

  villages = numbers_below(@request.residents.size)
  Plan {
    stops: stops.sorted().map(site => Stop { site, residents: @residents_at(site, stops) }),
    to_open: Set.of(stops).difference(Set.of(@request.running)).keys().sorted(),
    to_close: Set.of(@request.running).difference(Set.of(stops)).keys().sorted(),
    nearest: villages.map(village => @nearest(village, stops)),
    unserved_residents: @residents_at(none, stops),
    villages_beyond_target: villages.filter(village => @is_beyond(village, stops)),
    score: @score(stops),
    steps,
    outcome: @request.goal.map(goal => @outcome_for(goal, stops)),
  }
}
