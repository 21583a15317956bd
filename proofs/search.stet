// Lemmas on the queue of candidates, and on why its leader is the best move.

part of search

pub proof fn steps_stay_certain(
  steps: [Step],
  request: Request,
  earlier: Journeys,
  journeys: Journeys,
) {
  about are_certain(steps, request, earlier), journeys.refines(earlier)
  claim if are_certain(steps, request, earlier) and journeys.refines(earlier) {
    are_certain(steps, request, journeys) and follow_the_rules(request, journeys, steps)
  }
}

// The queue is in order, and has every move of its kind that may help.
spec fn is_ready(
  queue: Heap<Candidate>,
  kind: Kind,
  layout: Layout,
  request: Request,
  journeys: Journeys,
) -> Bool {
  is_heap(queue.items(), ranks_before) and covers(queue.items(), kind, layout, request, journeys)
}

spec fn covers_all_but(
  taken: Move,
  candidates: [Candidate],
  layout: Layout,
  request: Request,
  journeys: Journeys,
) -> Bool {
  every move: Move {
    if kind_of(move) == kind_of(taken) and move.added != taken.added {
      is_covered(move, candidates, layout, request, journeys)
    }
  }
}

// The candidates that stay in the queue are still upper bounds, whatever is learned.
proof fn others_stay_covered(
  taken: Candidate,
  was: [Candidate],
  now: [Candidate],
  layout: Layout,
  request: Request,
  earlier: Journeys,
  journeys: Journeys,
) {
  require layout.is_sound(request, earlier)
    and layout.can_judge(kind_of(taken.move), request, earlier)
    and journeys.refines(earlier)
  require covers(was, kind_of(taken.move), layout, request, earlier)
  require every candidate in was { candidate == taken or now.has(candidate) }
  claim covers_all_but(taken.move, now, layout, request, journeys)

  prove every move: Move {
    if kind_of(move) == kind_of(taken.move) and move.added != taken.move.added {
      is_covered(move, now, layout, request, journeys)
    }
  } by {
    hopes_only_fall(move, layout, request, earlier, journeys)
  }
}

// A site's best move is the best of its kind, if it's rated exactly and leads every other site.
proof fn leader_is_best(
  leader: Candidate,
  kind: Kind,
  rest: [Candidate],
  start: Layout,
  layout: Layout,
  request: Request,
  journeys: Journeys,
) {
  require start.is_sound(request, journeys) and start.can_judge(kind, request, journeys)
  require kind != :addition or not request.is_goal_met(start.score.beyond_target)
  require layout.stops == start.stops and kind_of(leader.move) == kind
  require is_best_for(leader.move.added, kind, leader, start.score, layout, request, journeys)
  require is_allowed(request, layout.stops, leader.move)
    and layout.is_exact_but_for([], leader.move, request, journeys)
  require covers_all_but(leader.move, rest, start, request, journeys)
  require every rival in rest { not ranks_before(rival, leader) }
  claim is_best_of_kind(leader.move, request, journeys, layout.stops)

  settled_shortfall(kind, start, request, journeys, journeys)
}

// One queue of additions serves every round.
proof fn additions_stay_covered(
  choice: Choice,
  rest: [Candidate],
  layout: Layout,
  request: Request,
  journeys: Journeys,
) {
  require choice.move.removed is none and choice.layout.stops == moved(layout.stops, choice.move)
  require has_score(request, journeys, layout.stops, layout.score)
    and has_score(request, journeys, choice.layout.stops, choice.layout.score)
  require covers_all_but(choice.move, rest, layout, request, journeys)
  require every candidate in rest { candidate.move.removed is none }
  claim covers(rest, :addition, choice.layout, request, journeys)

  prove every move: Move {
    if move.removed is none { is_covered(move, rest, choice.layout, request, journeys) }
  } by {
    returns_diminish(move.added else 0, choice.move.added else 0, request, journeys, layout.stops)
  }
}

// A step that's the best by what's known now is the best whatever is learned later.
proof fn best_step_is_certain(
  search: Search,
  choice: Choice,
  request: Request,
  journeys: Journeys,
) {
  require search.is_on_course(request, journeys)
    and choice.can_follow(search.layout, request, journeys)
  require search.layout.can_judge(kind_of(choice.move), request, journeys)
  require is_best(choice.move, request, journeys, search.layout.stops)

  spec step = Step { change: choice.move, score: choice.layout.score }
  claim are_certain(search.steps + [step], request, journeys)

  stops = search.layout.stops
  settled_shortfall(kind_of(choice.move), search.layout, request, journeys, journeys)
  layout_score(choice.layout, request, journeys)
  prove every later: Journeys {
    if later.refines(journeys) { follow_the_rules(request, later, search.steps + [step]) }
  } by {
    settled_shortfall(kind_of(choice.move), search.layout, request, journeys, later)
    addition_saves_time(choice.move.added else 0, request, later, stops)
    settled_score(choice.layout, request, journeys, later)
    prove every other: Move {
      if helps(request, later, stops, other) {
        is_preferred(choice.move, other, request, later, stops)
      }
    } by {
      if search.layout.can_judge(kind_of(other), request, journeys) {
        hopes_only_fall(other, search.layout, request, journeys, later)
      }
    }
  }
}

// No move of an earlier kind helps.
spec fn none_helps_before(kind: Kind, request: Request, journeys: Journeys, stops: [Size]) -> Bool {
  (kind is :addition or none_helps(:addition, request, journeys, stops))
    and (kind is not :swap or none_helps(:drop, request, journeys, stops))
}

proof fn still_none_before(
  kind: Kind,
  layout: Layout,
  request: Request,
  journeys: Journeys,
  later: Journeys,
) {
  require layout.is_sound(request, journeys)
    and layout.can_judge(kind, request, journeys)
    and later.refines(journeys)
  require none_helps_before(kind, request, journeys, layout.stops)
  claim none_helps_before(kind, request, later, layout.stops)

  if kind is not :addition {
    still_none_helps(:addition, layout, request, journeys, later)
  }

  // The prover can do without this one, but the reason is the same.
  if kind is :swap { still_none_helps(:drop, layout, request, journeys, later) }
}

// The budget has room, and yet no addition helps.
spec fn has_idle_funds(request: Request, journeys: Journeys, stops: [Size]) -> Bool {
  stops.size < request.max_stops and none_helps(:addition, request, journeys, stops)
}

// After a drop the goal is met, or else just as many people are beyond the target as before. No
// site could lower that count then, and none can with a stop fewer.
proof fn funds_stay_idle(drop: Move, request: Request, journeys: Journeys, stops: [Size]) {
  require helps(request, journeys, stops, drop)

  spec fewer = moved(stops, drop)
  claim if kind_of(drop) is :drop and has_idle_funds(request, journeys, stops) {
    none_helps(:addition, request, journeys, fewer)
  }

  if kind_of(drop) is :drop and has_idle_funds(request, journeys, stops) {
    prove every move: Move {
      if kind_of(move) is :addition { not helps(request, journeys, fewer, move) }
    } by {
      slower_is_worse(request, journeys, moved(stops, move), journeys, moved(fewer, move))
      if move.added is some(site) and stops.has(site) {
        slower_is_worse(request, journeys, stops, journeys, moved(stops, move))
      }
    }
  }
}

// This falls with every step, which is why drops and additions can't undo each other forever. An
// addition for a goal lowers the first part, a drop the second, and any other step the last.
spec fn work_left(layout: Layout, request: Request) -> (Int, Int, Int) {
  goal = request.goal else return (0, 0, layout.score.total_seconds)
  (max(layout.score.beyond_target - goal, 0), layout.stops.size, layout.score.total_seconds)
}

// There's less work left, unless it's too soon to say how much there was.
spec fn is_progress(layout: Layout, earlier: Layout, request: Request) -> Bool {
  not earlier.is_settled(request) or work_left(layout, request) < work_left(earlier, request)
}

proof fn step_makes_progress(choice: Choice, layout: Layout, request: Request, journeys: Journeys) {
  require layout.is_sound(request, journeys)
  require choice.can_follow(layout, request, journeys)
    and helps(request, journeys, layout.stops, choice.move)
  claim is_progress(choice.layout, layout, request)
  claim if layout.is_settled(request) {
    kind_of(choice.move) is :drop or improves(choice.layout.score, layout.score)
  }

  layout_score(layout, request, journeys)
  layout_score(choice.layout, request, journeys)
  if choice.move.removed is none {
    addition_saves_time(choice.move.added else 0, request, journeys, layout.stops)
  }
}

// Whatever the times that weren't asked for, a planner that knew them all would have done the same.
pub proof fn search_is_plain(
  search: Search,
  request: Request,
  journeys: Journeys,
  truth: Journeys,
) {
  require search.is_sound(request, journeys)
    and search.is_finished(request, journeys)
    and truth.refines(journeys)
  claim is_plain_search(request, truth, search.steps)

  still_none_helps(:addition, search.layout, request, journeys, truth)
  still_none_helps(:drop, search.layout, request, journeys, truth)
  still_none_helps(:swap, search.layout, request, journeys, truth)
}

// A candidate's rank as one number. A saving fits in 128 bits, so the people reached come first.
spec fn height(candidate: Candidate) -> Int {
  opaque

  claim result >= 1

  1 + max(candidate.reached * (1 << 128) + candidate.saving + (1 << 127), 0)
}

proof fn height_follows_rank(lower: Candidate, higher: Candidate) {
  claim if lower.reached >= 0 and (lower.reached, lower.saving) < (higher.reached, higher.saving) {
    height(lower) < height(higher)
  }
}
