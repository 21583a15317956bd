// Lemmas on why each step is the right one, and why the steps come to an end.

part of search

pub proof fn steps_stay_certain(
  steps: [Step],
  request: Request,
  earlier: Journeys,
  journeys: Journeys,
) {
  about are_certain(steps, request, earlier), journeys.refines(earlier)
  claim if are_certain(steps, request, earlier) and journeys.refines(earlier) {
    are_certain(steps, request, journeys) and follow_the_rules(request, journeys, steps)
  }
}

// A step that's the best by what's known now is the best whatever is learned later.
proof fn best_step_is_certain(
  search: Search,
  choice: Choice,
  request: Request,
  journeys: Journeys,
) {
  require search.is_on_course(request, journeys)
    and choice.can_follow(search.layout, request, journeys)
  require search.layout.can_judge(kind_of(choice.move), request, journeys)
  require is_best(choice.move, request, journeys, search.layout.stops)

  spec step = Step { change: choice.move, score: choice.layout.score }
  claim are_certain(search.steps + [step], request, journeys)

  stops = search.layout.stops
  settled_shortfall(kind_of(choice.move), search.layout, request, journeys, journeys)
  layout_score(choice.layout, request, journeys)
  prove every later: Journeys {
    if later.refines(journeys) { follow_the_rules(request, later, search.steps + [step]) }
  } by {
    settled_shortfall(kind_of(choice.move), search.layout, request, journeys, later)
    addition_saves_time(choice.move.added else 0, request, later, stops)
    settled_score(choice.layout, request, journeys, later)
    prove every other: Move {
      if helps(request, later, stops, other) {
        is_preferred(choice.move, other, request, later, stops)
      }
    } by {
      if search.layout.can_judge(kind_of(other), request, journeys) {
        hopes_only_fall(other, search.layout, request, journeys, later)
      }
    }
  }
}

// Since `earlier`, the search has either taken a step, or found that no move of this kind or of an
// earlier one helps.
spec fn Search.has_tried(
  self,
  kind: Kind,
  has_moved: Bool,
  earlier: Search,
  request: Request,
  journeys: Journeys,
) -> Bool {
  @is_on_course(request, journeys)
    and if has_moved {
      not @steps.is_empty() and is_progress(@layout, earlier.layout, request)
    } else {
      @steps == earlier.steps
        and @layout.updates(earlier.layout, request)
        and none_helps_before(kind, request, journeys, @layout.stops)
        and none_helps(kind, request, journeys, @layout.stops)
    }
}

// If a queue of additions has been kept, it's as good as a new one.
spec fn Search.may_reuse(self, kept: Queue?, request: Request, journeys: Journeys) -> Bool {
  queue = kept else return true
  queue.kind is :addition and queue.is_ready(@layout.score, @layout.stops, request, journeys)
}

// No move of an earlier kind helps.
spec fn none_helps_before(kind: Kind, request: Request, journeys: Journeys, stops: [Size]) -> Bool {
  (kind is :addition or none_helps(:addition, request, journeys, stops))
    and (kind is not :swap or none_helps(:drop, request, journeys, stops))
}

proof fn still_none_before(
  kind: Kind,
  layout: Layout,
  request: Request,
  journeys: Journeys,
  later: Journeys,
) {
  require layout.is_sound(request, journeys)
    and layout.can_judge(:drop, request, journeys)
    and later.refines(journeys)
  require none_helps_before(kind, request, journeys, layout.stops)
  claim none_helps_before(kind, request, later, layout.stops)

  if kind is not :addition {
    still_none_helps(:addition, layout, request, journeys, later)
  }

  // The prover can do without this one, but the reason is the same.
  if kind is :swap { still_none_helps(:drop, layout, request, journeys, later) }
}

// The budget has room, and yet no addition helps.
spec fn has_idle_funds(request: Request, journeys: Journeys, stops: [Size]) -> Bool {
  stops.size < request.max_stops and none_helps(:addition, request, journeys, stops)
}

// After a drop the goal is met, or else just as many people are beyond the target as before. No
// site could lower that count then, and none can with a stop fewer.
proof fn funds_stay_idle(drop: Move, request: Request, journeys: Journeys, stops: [Size]) {
  require helps(request, journeys, stops, drop)

  spec fewer = moved(stops, drop)
  claim if kind_of(drop) is :drop and has_idle_funds(request, journeys, stops) {
    none_helps(:addition, request, journeys, fewer)
  }

  if kind_of(drop) is :drop and has_idle_funds(request, journeys, stops) {
    prove every move: Move {
      if kind_of(move) is :addition { not helps(request, journeys, fewer, move) }
    } by {
      slower_is_worse(request, journeys, moved(stops, move), journeys, moved(fewer, move))
      if move.added is some(site) and stops.has(site) {
        slower_is_worse(request, journeys, stops, journeys, moved(stops, move))
      }
    }
  }
}

// This falls with every step, which is why drops and additions can't undo each other forever. An
// addition for a goal lowers the first part, a drop the second, and any other step the last.
spec fn work_left(layout: Layout, request: Request) -> (Int, Int, Int) {
  goal = request.goal else return (0, 0, layout.score.total_seconds)
  (max(layout.score.beyond_target - goal, 0), layout.stops.size, layout.score.total_seconds)
}

// There's less work left, unless it's too soon to say how much there was.
spec fn is_progress(layout: Layout, earlier: Layout, request: Request) -> Bool {
  not earlier.is_settled(request) or work_left(layout, request) < work_left(earlier, request)
}

proof fn step_makes_progress(choice: Choice, layout: Layout, request: Request, journeys: Journeys) {
  require layout.is_sound(request, journeys)
  require choice.can_follow(layout, request, journeys)
    and helps(request, journeys, layout.stops, choice.move)
  claim is_progress(choice.layout, layout, request)
  claim if layout.is_settled(request) {
    kind_of(choice.move) is :drop or improves(choice.layout.score, layout.score)
  }

  layout_score(layout, request, journeys)
  layout_score(choice.layout, request, journeys)
  if choice.move.removed is none {
    addition_saves_time(choice.move.added else 0, request, journeys, layout.stops)
  }
}

// Whatever the times that weren't asked for, a planner that knew them all would have done the same.
pub proof fn search_is_plain(
  search: Search,
  request: Request,
  journeys: Journeys,
  truth: Journeys,
) {
  require search.is_sound(request, journeys)
    and search.is_finished(request, journeys)
    and truth.refines(journeys)
  claim is_plain_search(request, truth, search.steps)

  still_none_helps(:addition, search.layout, request, journeys, truth)
  still_none_helps(:drop, search.layout, request, journeys, truth)
  still_none_helps(:swap, search.layout, request, journeys, truth)
}
