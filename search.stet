// Chooses the stops, by making the best addition if one helps, else the best drop, and else the
// best swap, until none does.

part proofs/search

import ./journeys { Journeys, Travel }
import ./layout { Layout }
import ./moves { Kind, Move, Step }
import ./proofs/scores {
  addition_saves_time, hopes_only_fall, layout_score, settled_score, settled_shortfall,
  shortfall_stays_known, slower_is_worse, still_none_helps,
}
import ./queue { Choice, Queue, additions_stay_covered }
import ./request { Request, Score }
import ./rules {
  are_allowed, follow_the_rules, helps, is_best, is_plain_search, is_preferred, kind_of, moved,
  none_helps, stops_after,
}
import ./settle { settle, settle_shortfall }

// A layout, and the steps that led to it from the starting stops. It's settled once `start`
// returns.
pub type Search { pub readonly layout: Layout, pub readonly steps: List<Step> }

// The search is on course, and the score is the stops' true one.
pub spec fn Search.is_sound(self, request: Request, journeys: Journeys) -> Bool {
  @is_on_course(request, journeys) and @layout.is_settled(request)
}

// The stops are permitted, every step but a drop improved on the one before, and the last of them
// led here.
spec fn Search.is_on_course(self, request: Request, journeys: Journeys) -> Bool {
  request.permits(@layout.stops)
    and @layout.is_sound(request, journeys)
    and (@steps.is_empty() or @layout.is_settled(request))
    and @layout.stops == stops_after(request, @steps)
    and are_allowed(request, @steps)
    and only_drops_worsen(@steps)
    and (@steps.is_empty() or @steps[@steps.size - 1].score == @layout.score)
    and are_certain(@steps, request, journeys)
}

pub spec fn Search.is_finished(self, request: Request, journeys: Journeys) -> Bool {
  none_helps(:addition, request, journeys, @layout.stops)
    and none_helps(:drop, request, journeys, @layout.stops)
    and none_helps(:swap, request, journeys, @layout.stops)
}

// The steps follow the rules, whatever the times that haven't been asked for turn out to be.
pub spec fn are_certain(steps: [Step], request: Request, journeys: Journeys) -> Bool {
  opaque
  every later: Journeys {
    if later.refines(journeys) { follow_the_rules(request, later, steps) }
  }
}

pub spec fn only_drops_worsen(steps: [Step]) -> Bool {
  every at in 1..steps.size {
    kind_of(steps[at].change) is :drop or improves(steps[at].score, steps[at - 1].score)
  }
}

pub spec fn improves(score: Score, earlier: Score) -> Bool {
  score.total_seconds < earlier.total_seconds and score.beyond_target <= earlier.beyond_target
}

// Starts from the required and the running stops, and may have to take the first step.
pub fn Search.start(request: Request, edit journeys: Journeys) -> Search {
  proved require request.is_valid() and journeys.cutoff == request.cutoff
  claim journeys.refines(old journeys)
  claim if succeeds { journeys.records_answers(old journeys) }
  claim if fails wrong { journeys.confirms(wrong) }
  claim before Travel.exact_time(from, to) { (old journeys).may_ask(from, to) }
  claim if succeeds { result.is_sound(request, journeys) }

  var search = Search { layout: Layout.new(request.starting_stops(), request, journeys), steps: [] }
  may_drop =
    request.goal is not none and request.running.any(site => request.sites[site] is :candidate)
  if may_drop { search.add_or_drop(request, edit journeys) }
  settle(edit search.layout, request, edit journeys)
  proof layout_score(search.layout, request, journeys)
  search
}

// Makes the first step toward a goal, unless it's a swap, without settling the starting stops.
//
// One of them may be sure to be dropped, and their score isn't reported, so some of their times
// couldn't matter. An addition or a drop only depends on how far they miss the goal.
fn Search.add_or_drop(edit self, request: Request, edit journeys: Journeys) {
  proved require @is_on_course(request, journeys) and @steps.is_empty()
  proved require request.goal is not none and request.target < journeys.cutoff
  claim journeys.refines(old journeys)
  claim if succeeds { journeys.records_answers(old journeys) }
  claim if fails wrong { journeys.confirms(wrong) }
  claim before Travel.exact_time(from, to) { (old journeys).may_ask(from, to) }
  claim if succeeds { @is_on_course(request, journeys) }

  settle_shortfall(edit @layout, request, edit journeys)
  if @make_best(:addition, request, edit journeys) { return }
  _ = @make_best(:drop, request, edit journeys)
}

// Takes steps until none is possible.
pub fn Search.run(edit self, request: Request, edit journeys: Journeys) {
  proved require @is_sound(request, journeys)
  claim journeys.refines(old journeys)
  claim if succeeds { journeys.records_answers(old journeys) }
  claim if fails wrong { journeys.confirms(wrong) }
  claim before Travel.exact_time(from, to) { (old journeys).may_ask(from, to) }
  claim if succeeds { @is_sound(request, journeys) }
  claim if succeeds { @is_finished(request, journeys) }

  loop {
    decreases (
      work_left(@layout, request).0,
      work_left(@layout, request).1,
      work_left(@layout, request).2,
    )
    invariant journeys.refines(old journeys) and journeys.records_answers(old journeys)

    @add_stops(request, edit journeys)
    if @layout.stops.size < request.max_stops {
      @drop_stops(request, edit journeys)
    } else if @make_best(:drop, request, edit journeys) {
      continue
    }

    if not @make_best(:swap, request, edit journeys) { return }
  }
}

// Adds stops until the budget is spent, the goal is met, or no site would help.
fn Search.add_stops(edit self, request: Request, edit journeys: Journeys) {
  proved require @is_sound(request, journeys)
  claim journeys.refines(old journeys)
  claim if succeeds { journeys.records_answers(old journeys) }
  claim if fails wrong { journeys.confirms(wrong) }
  claim before Travel.exact_time(from, to) { (old journeys).may_ask(from, to) }
  claim if succeeds { @is_sound(request, journeys) }
  claim if succeeds { none_helps(:addition, request, journeys, @layout.stops) }
  claim if succeeds {
    work_left(@layout, request) <= work_left((old self).layout, request)
  }

  // One queue serves every round. What a site would do only shrinks as other stops are added, so
  // its old figures are still upper bounds.
  if not @layout.may_make(:addition, request) { return }
  var queue = Queue.new(:addition, @layout, request, journeys)
  while @layout.may_make(:addition, request) {
    decreases request.max_stops - @layout.stops.size
    invariant journeys.refines(old journeys) and journeys.records_answers(old journeys)
    invariant @is_sound(request, journeys)
      and queue.kind is :addition
      and queue.is_ready(@layout.score, @layout.stops, request, journeys)
    invariant work_left(@layout, request) <= work_left((old self).layout, request)

    choice = queue.choose(edit @layout, request, edit journeys) else return
    proof layout_score(@layout, request, journeys)
    proof layout_score(choice.layout, request, journeys)
    proof additions_stay_covered(queue, choice.move, @layout, choice.layout, request, journeys)
    prove choice.layout.stops == @layout.stops + [choice.move.added else 0]
    @accept(choice, request, journeys)
  }

  proof layout_score(@layout, request, journeys)
}

// Drops stops until none is spare. The budget already has room, so no drop can make an addition
// possible, and it would be slow to try every site after each.
fn Search.drop_stops(edit self, request: Request, edit journeys: Journeys) {
  proved require @is_sound(request, journeys) and has_idle_funds(request, journeys, @layout.stops)
  claim journeys.refines(old journeys)
  claim if succeeds { journeys.records_answers(old journeys) }
  claim if fails wrong { journeys.confirms(wrong) }
  claim before Travel.exact_time(from, to) { (old journeys).may_ask(from, to) }
  claim if succeeds { @is_sound(request, journeys) }
  claim if succeeds { none_helps_before(:swap, request, journeys, @layout.stops) }
  claim if succeeds {
    work_left(@layout, request) <= work_left((old self).layout, request)
  }

  loop {
    decreases @layout.stops.size
    invariant journeys.refines(old journeys) and journeys.records_answers(old journeys)
    invariant @is_sound(request, journeys) and has_idle_funds(request, journeys, @layout.stops)

    if not @make_best(:drop, request, edit journeys) { return }
  }
}

// Makes the best move of one kind, if any helps, and returns whether it did.
fn Search.make_best(edit self, kind: Kind, request: Request, edit journeys: Journeys) -> Bool {
  proved require @is_on_course(request, journeys) and @layout.can_judge(kind, request, journeys)
  proved require none_helps_before(kind, request, journeys, @layout.stops)
  claim journeys.refines(old journeys)
  claim if succeeds { journeys.records_answers(old journeys) }
  claim if fails wrong { journeys.confirms(wrong) }
  claim before Travel.exact_time(from, to) { (old journeys).may_ask(from, to) }
  claim if succeeds { @is_on_course(request, journeys) }
  claim if succeeds {
    if result {
      @layout.is_settled(request) and is_progress(@layout, (old self).layout, request)
    } else {
      @layout.updates((old self).layout, request)
        and @layout.can_judge(kind, request, journeys)
        and none_helps_before(kind, request, journeys, @layout.stops)
        and none_helps(kind, request, journeys, @layout.stops)
    }
  }

  claim if succeeds {
    if result and kind is :drop and (old self).layout.stops.size < request.max_stops {
      @layout.stops.size < (old self).layout.stops.size
        and has_idle_funds(request, journeys, @layout.stops)
    }
  }

  if not @layout.may_make(kind, request) { return false }
  var queue = Queue.new(kind, @layout, request, journeys)
  spec earlier = journeys
  spec start = @layout
  best = queue.choose(edit @layout, request, edit journeys)
  proof still_none_before(kind, start, request, earlier, journeys)
  proof shortfall_stays_known(start, @layout, request, earlier, journeys)
  choice = best else return false
  proof funds_stay_idle(choice.move, request, journeys, @layout.stops)
  @accept(choice, request, journeys)
  true
}

fn Search.accept(edit self, take choice: Choice, request: Request, journeys: Journeys) {
  proved require @is_on_course(request, journeys) and choice.can_follow(@layout, request, journeys)
  proved require @layout.can_judge(kind_of(choice.move), request, journeys)
  proved require is_best(choice.move, request, journeys, @layout.stops)
  claim @is_sound(request, journeys) and @layout == choice.layout
  claim is_progress(@layout, (old self).layout, request)

  proof step_makes_progress(choice, @layout, request, journeys)
  proof best_step_is_certain(self, choice, request, journeys)
  @steps.push(Step { change: choice.move, score: choice.layout.score })
  @layout = choice.layout
}
