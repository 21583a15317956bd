// Chooses the stops by one rule: add, else drop, else swap.
//
// queue.stet finds the best move of each kind, and begins with a guide to the parts that it uses.

part proofs/search

import ./doubts { unsettled_villages }
import ./journeys { Journeys, Travel }
import ./layout { Layout }
import ./moves { Kind, Move, Step }
import ./proofs/scores {
  addition_saves_time, hopes_only_fall, layout_score, settled_score, settled_shortfall,
  shortfall_stays_known, slower_is_worse, still_none_helps,
}
import ./queue { Choice, Queue, additions_stay_covered }
import ./request { Request, Score }
import ./rules {
  are_allowed, follow_the_rules, helps, is_best, is_plain_search, is_preferred, kind_of, moved,
  none_helps, stops_after,
}
import ./settle { settle, settle_shortfall }

// A layout, and the steps that led to it from the starting stops.
pub type Search { pub readonly layout: Layout, pub readonly steps: List<Step> }

// The search is on course, and the score is the stops' true one.
pub spec fn Search.is_sound(self, request: Request, journeys: Journeys) -> Bool {
  @is_on_course(request, journeys) and @layout.is_settled(request)
}

// The stops are permitted, every step but a drop improved on the one before, and the last of them
// led here. Enough is known to judge an addition or a drop.
spec fn Search.is_on_course(self, request: Request, journeys: Journeys) -> Bool {
  request.permits(@layout.stops)
    and @layout.is_sound(request, journeys)
    and @layout.can_judge(:drop, request, journeys)
    and (@steps.is_empty() or @layout.is_settled(request))
    and @layout.stops == stops_after(request, @steps)
    and are_allowed(request, @steps)
    and only_drops_worsen(@steps)
    and (@steps.is_empty() or @steps[@steps.size - 1].score == @layout.score)
    and are_certain(@steps, request, journeys)
}

pub spec fn Search.is_finished(self, request: Request, journeys: Journeys) -> Bool {
  none_helps(:addition, request, journeys, @layout.stops)
    and none_helps(:drop, request, journeys, @layout.stops)
    and none_helps(:swap, request, journeys, @layout.stops)
}

// The steps follow the rules, whatever the times that haven't been asked for turn out to be.
pub spec fn are_certain(steps: [Step], request: Request, journeys: Journeys) -> Bool {
  opaque
  every later: Journeys {
    if later.refines(journeys) { follow_the_rules(request, later, steps) }
  }
}

pub spec fn only_drops_worsen(steps: [Step]) -> Bool {
  every at in 1..steps.size {
    kind_of(steps[at].change) is :drop or improves(steps[at].score, steps[at - 1].score)
  }
}

pub spec fn improves(score: Score, earlier: Score) -> Bool {
  score.total_seconds < earlier.total_seconds and score.beyond_target <= earlier.beyond_target
}

// Takes steps from the starting stops, until none is possible.
pub fn Search.run(request: Request, edit journeys: Journeys) -> Search {
  proved require request.is_valid() and journeys.cutoff == request.cutoff
  claim journeys.refines(old journeys)
  claim if succeeds { journeys.records_answers(old journeys) }
  claim if fails wrong { journeys.confirms(wrong) }
  claim before Travel.exact_time(from, to) { (old journeys).may_ask(from, to) }
  claim if succeeds {
    result.is_sound(request, journeys) and result.is_finished(request, journeys)
  }

  var search = Search.start(request, edit journeys)

  // It's slow to rank every site, so the queue of additions is kept until a swap. An addition only
  // lowers what the other sites would do, and a drop can't make one help if none did before.
  var additions: Queue? = none
  loop {
    decreases (
      if search.steps.is_empty() { 1 } else { 0 },
      work_left(search.layout, request).0,
      work_left(search.layout, request).1,
      work_left(search.layout, request).2,
    )
    invariant journeys.refines(old journeys) and journeys.records_answers(old journeys)

    if search.add(edit additions, request, edit journeys) { continue }
    if search.drop(request, edit journeys) { continue }
    if not search.swap(request, edit journeys) { return search }
    additions = none
  }
}

// Starts from the required and the running stops.
fn Search.start(request: Request, edit journeys: Journeys) -> Search {
  proved require request.is_valid() and journeys.cutoff == request.cutoff
  claim journeys.refines(old journeys)
  claim if succeeds { journeys.records_answers(old journeys) }
  claim if fails wrong { journeys.confirms(wrong) }
  claim before Travel.exact_time(from, to) { (old journeys).may_ask(from, to) }
  claim if succeeds { result.is_on_course(request, journeys) }

  var layout = Layout.new(request.starting_stops(), request, journeys)

  // A running stop may be sure to be dropped, and the starting score isn't reported, so some of its
  // times couldn't matter. An addition or a drop only depends on how far the goal is missed.
  if layout.may_make(:drop, request) {
    settle_shortfall(edit layout, request, edit journeys)
  } else {
    settle(edit layout, request, edit journeys)
  }

  Search { layout, steps: [] }
}

// Makes the best addition, and returns whether there was one. It goes on with the queue in `kept`,
// and leaves it there if it can serve again.
fn Search.add(edit self, edit kept: Queue?, request: Request, edit journeys: Journeys) -> Bool {
  proved require @is_on_course(request, journeys) and @may_reuse(kept, request, journeys)
  claim journeys.refines(old journeys)
  claim if succeeds { journeys.records_answers(old journeys) }
  claim if fails wrong { journeys.confirms(wrong) }
  claim before Travel.exact_time(from, to) { (old journeys).may_ask(from, to) }
  claim if succeeds { @has_tried(:addition, result, old self, request, journeys) }
  claim if succeeds { @may_reuse(kept, request, journeys) }
  claim if succeeds and not result and kept is not none { @layout.stops.size < request.max_stops }

  // If the budget is spent, a drop may make room again, and would leave the queue out of date.
  if not @layout.may_make(:addition, request) {
    kept = none
    proof settled_shortfall(:addition, @layout, request, journeys, journeys)
    return false
  }

  // Savings that are measured from an unsettled score may be too low for a later round.
  is_settled = unsettled_villages(@layout, request).is_empty()
  var queue = kept.take() else Queue.new(:addition, @layout, request, journeys)
  spec earlier = journeys
  made = @make_best(edit queue, request, edit journeys)
  if is_settled {
    proof settled_score((old self).layout, request, earlier, journeys)
    proof layout_score(@layout, request, journeys)
    if made is some(move) {
      proof additions_stay_covered(queue, move, (old self).layout, @layout, request, journeys)
    }

    kept = queue
  }

  made is not none
}

// Makes the best drop, and returns whether there was one.
fn Search.drop(edit self, request: Request, edit journeys: Journeys) -> Bool {
  proved require @is_on_course(request, journeys)
  proved require none_helps_before(:drop, request, journeys, @layout.stops)
  claim journeys.refines(old journeys)
  claim if succeeds { journeys.records_answers(old journeys) }
  claim if fails wrong { journeys.confirms(wrong) }
  claim before Travel.exact_time(from, to) { (old journeys).may_ask(from, to) }
  claim if succeeds { @has_tried(:drop, result, old self, request, journeys) }
  claim if succeeds and (old self).layout.stops.size < request.max_stops {
    none_helps(:addition, request, journeys, @layout.stops)
  }

  if not @layout.may_make(:drop, request) { return false }
  var queue = Queue.new(:drop, @layout, request, journeys)
  move = @make_best(edit queue, request, edit journeys) else return false
  proof funds_stay_idle(move, request, journeys, (old self).layout.stops)
  true
}

// Makes the best swap, and returns whether there was one.
fn Search.swap(edit self, request: Request, edit journeys: Journeys) -> Bool {
  proved require @is_on_course(request, journeys)
  proved require none_helps_before(:swap, request, journeys, @layout.stops)
  claim journeys.refines(old journeys)
  claim if succeeds { journeys.records_answers(old journeys) }
  claim if fails wrong { journeys.confirms(wrong) }
  claim before Travel.exact_time(from, to) { (old journeys).may_ask(from, to) }
  claim if succeeds { @has_tried(:swap, result, old self, request, journeys) }
  claim if succeeds { @layout.is_settled(request) }

  // A swap is judged by the whole score, which may not be known before the first step.
  settle(edit @layout, request, edit journeys)
  proof still_none_before(:swap, (old self).layout, request, old journeys, journeys)
  if not @layout.may_make(:swap, request) { return false }
  var queue = Queue.new(:swap, @layout, request, journeys)
  @make_best(edit queue, request, edit journeys) is not none
}

// Makes the best move in a queue, if any helps, and returns it.
fn Search.make_best(
  edit self,
  edit queue: Queue,
  request: Request,
  edit journeys: Journeys,
) -> Move? {
  proved require @is_on_course(request, journeys)
    and @layout.can_judge(queue.kind, request, journeys)
  proved require @layout.may_make(queue.kind, request)
    and queue.is_ready(@layout.score, @layout.stops, request, journeys)
  proved require none_helps_before(queue.kind, request, journeys, @layout.stops)
  claim journeys.refines(old journeys)
  claim if succeeds { journeys.records_answers(old journeys) }
  claim if fails wrong { journeys.confirms(wrong) }
  claim before Travel.exact_time(from, to) { (old journeys).may_ask(from, to) }
  claim queue.kind == (old queue).kind
  claim if succeeds {
    @has_tried(queue.kind, result is not none, old self, request, journeys)
  }

  claim if succeeds and result is some(move) {
    was = (old self).layout
    kind_of(move) == queue.kind
      and is_best(move, request, journeys, was.stops)
      and none_helps_before(queue.kind, request, journeys, was.stops)
      and @layout.stops == moved(was.stops, move)
      and queue.is_ready_but_for(move.added, was.score, was.stops, request, journeys)
  }

  best = queue.choose(edit @layout, request, edit journeys)
  proof still_none_before(queue.kind, (old self).layout, request, old journeys, journeys)
  proof shortfall_stays_known((old self).layout, @layout, request, old journeys, journeys)
  choice = try best
  move = choice.move
  @accept(choice, request, journeys)
  move
}

fn Search.accept(edit self, take choice: Choice, request: Request, journeys: Journeys) {
  proved require @is_on_course(request, journeys) and choice.can_follow(@layout, request, journeys)
  proved require @layout.can_judge(kind_of(choice.move), request, journeys)
  proved require is_best(choice.move, request, journeys, @layout.stops)
  claim @is_sound(request, journeys) and @layout == choice.layout
  claim not @steps.is_empty() and is_progress(@layout, (old self).layout, request)

  proof step_makes_progress(choice, @layout, request, journeys)
  proof best_step_is_certain(self, choice, request, journeys)
  @steps.push(Step { change: choice.move, score: choice.layout.score })
  @layout = choice.layout
}
