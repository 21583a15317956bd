// Says which steps the search has to take, in words that share no code with it.

import ./journeys { Journeys, Seconds }
import ./moves { Kind, Move, Step }
import ./request { Request, Score, Site }

pub spec fn kind_of(move: Move) -> Kind {
  if move.removed is none { :addition } else if move.added is none { :drop } else { :swap }
}

pub spec fn moved(stops: [Size], move: Move) -> [Size] {
  kept = stops.filter(stop => stop != move.removed)
  if move.added is some(site) { kept + [site] } else { kept }
}

// Only a site that isn't a stop is added, and only a stop that isn't required is removed. An
// addition needs room in the budget, and a drop needs a goal.
pub spec fn is_allowed(request: Request, stops: [Size], move: Move) -> Bool {
  can_add = move.added is some(site) and site < request.sites.size and not stops.has(site)
  can_remove = move.removed is some(stop)
    and stops.has(stop)
    and stop < request.sites.size
    and request.sites[stop] is :candidate
  match kind_of(move) {
    :addition => can_add and stops.size < request.max_stops
    :drop => can_remove and request.goal is not none
    :swap => can_add and can_remove
  }
}

// The stops that some steps lead to from the starting ones.
pub spec fn stops_after(request: Request, steps: [Step]) -> [Size] {
  last = steps.last() else return starting_among(request, request.sites.size)
  moved(stops_after(request, steps[..steps.size - 1]), last.change)
}

// The starting stops among the first `count` sites, which are those that are required or running.
pub spec fn starting_among(request: Request, count: Size) -> [Size] {
  claim every site: Size {
    result.has(site)
      == (site < count <= request.sites.size
        and (request.sites[site] is :required or request.running.has(site)))
  }

  claim every site in result { result.count_of(site) == 1 }

  if count == 0 or count > request.sites.size { return [] }
  earlier = starting_among(request, count - 1)
  is_starting = request.sites[count - 1] is :required or request.running.has(count - 1)
  if is_starting { earlier + [count - 1] } else { earlier }
}

pub spec fn are_allowed(request: Request, steps: [Step]) -> Bool {
  every at, step in steps {
    is_allowed(request, stops_after(request, steps[..at]), step.change)
  }
}

// A village's time to its nearest stop, or the cutoff if that's less.
pub spec fn time_to(table: Journeys, village: Int, stops: [Size]) -> Seconds {
  claim result <= table.cutoff
  claim every stop in stops { result <= table.known(village, stop).seconds }
  claim result == table.cutoff or any stop in stops { result == table.known(village, stop).seconds }

  last = stops.last() else return table.cutoff
  min(time_to(table, village, stops[..stops.size - 1]), table.known(village, last).seconds)
}

pub spec fn total(request: Request, table: Journeys, stops: [Size]) -> Int {
  opaque
  range_list(0, request.residents.size)
    .sum(village => request.residents[village] * time_to(table, village, stops))
}

pub spec fn beyond(request: Request, table: Journeys, stops: [Size]) -> Int {
  opaque
  range_list(0, request.residents.size)
    .sum(village => if time_to(table, village, stops) > request.target {
      Int(request.residents[village])
    } else {
      0
    })
}

pub spec fn has_score(request: Request, table: Journeys, stops: [Size], score: Score) -> Bool {
  score.total_seconds == total(request, table, stops)
    and score.beyond_target == beyond(request, table, stops)
}

pub spec fn saving(request: Request, table: Journeys, stops: [Size], move: Move) -> Int {
  total(request, table, stops) - total(request, table, moved(stops, move))
}

// How many people an addition for a goal brings within the target. No other move is ranked by that.
pub spec fn reached(request: Request, table: Journeys, stops: [Size], move: Move) -> Int {
  if request.goal is none or kind_of(move) is not :addition { return 0 }
  beyond(request, table, stops) - beyond(request, table, moved(stops, move))
}

// The move is allowed. An addition for a goal brings somebody within the target, while the goal
// isn't met. A drop takes a spare stop. Any other move lowers the total, and leaves no more people
// beyond the target.
pub spec fn helps(request: Request, table: Journeys, stops: [Size], move: Move) -> Bool {
  now = beyond(request, table, stops)
  next = beyond(request, table, moved(stops, move))
  is_allowed(request, stops, move) and match (kind_of(move), request.goal) {
    (:addition, some(goal)) => now > goal and next < now
    (:drop, some(goal)) => next <= goal or next <= now
    else => saving(request, table, stops, move) > 0 and next <= now
  }
}

pub spec fn none_helps(kind: Kind, request: Request, table: Journeys, stops: [Size]) -> Bool {
  every move: Move {
    kind_of(move) != kind or not helps(request, table, stops, move)
  }
}

// Additions come first, and swaps last. Within a kind the most people reached wins, then the
// greater saving, and then the lower site numbers.
pub spec fn is_preferred(
  move: Move,
  other: Move,
  request: Request,
  table: Journeys,
  stops: [Size],
) -> Bool {
  more_people = reached(request, table, stops, move) - reached(request, table, stops, other)
  lead = saving(request, table, stops, move) - saving(request, table, stops, other)
  if kind_of(move) != kind_of(other) {
    return kind_of(move) is :addition or kind_of(other) is :swap
  }

  if more_people != 0 { return more_people > 0 }
  if lead != 0 { return lead > 0 }
  (move.added else 0, move.removed else 0) <= (other.added else 0, other.removed else 0)
}

pub spec fn is_best(move: Move, request: Request, table: Journeys, stops: [Size]) -> Bool {
  helps(request, table, stops, move) and every other: Move {
    if helps(request, table, stops, other) { is_preferred(move, other, request, table, stops) }
  }
}

// The step makes the best move, lowers the total unless it's a drop, and has the score of the stops
// that it leads to.
pub spec fn is_next_step(request: Request, table: Journeys, stops: [Size], step: Step) -> Bool {
  is_best(step.change, request, table, stops)
    and (kind_of(step.change) is :drop or saving(request, table, stops, step.change) > 0)
    and has_score(request, table, moved(stops, step.change), step.score)
}

pub spec fn follow_the_rules(request: Request, table: Journeys, steps: [Step]) -> Bool {
  every at, step in steps {
    is_next_step(request, table, stops_after(request, steps[..at]), step)
  }
}

// These are the steps of a planner that has all of the table's times from the start. It makes the
// best move again and again, until none helps.
pub spec fn is_plain_search(request: Request, table: Journeys, steps: [Step]) -> Bool {
  follow_the_rules(request, table, steps)
    and every move: Move { not helps(request, table, stops_after(request, steps), move) }
}

// Without any one stop that isn't required, the goal would be missed, and by more than it is now.
pub spec fn has_no_spare_stop(request: Request, table: Journeys, stops: [Size]) -> Bool {
  goal = request.goal else return true
  every stop in stops {
    without = beyond(request, table, stops.filter(other => other != stop))
    request.sites.get(stop) == Site.required or without > max(goal, beyond(request, table, stops))
  }
}
