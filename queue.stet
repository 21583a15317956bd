// Finds the best move of one kind, and asks for an exact time only while that could change it.
//
// These parts say what a move would do, so they decide the plan:
// - A *layout* is a set of stops, with each village's two nearest.
// - A *tally* scores all the moves from a layout that add one site, or the drops, which add none.
//   Its *losses* say what removing each stop would add to its score.
// - A *candidate* is the move that looks best in a tally, and the *queue* keeps them in order.
//   They're rated as if every bound were exact, so an exact time can only lower a candidate's rank.
//
// These are there to save work, and only change the cost:
// - The *prospects* keep the tallies that have been made, and correct them as exact times come in.
//   They're proved to give what a fresh tally would.
// - The *doubts* pick which village to ask about next. The plan only relies on them to say that no
//   village is left in doubt, which is proved too.

part proofs/queue

import ./candidates { Candidate, is_best_for, is_yardstick, ranks_before }
import ./doubts { Doubts }
import ./journeys { Journeys, Travel }
import ./layout { Layout }
import ./moves { Kind, Move }
import ./proofs/scores {
  hopes_only_fall, returns_diminish, settled_shortfall, shortfall_stays_known,
}
import ./prospects { Prospects }
import ./request { Request, Score }
import ./rules {
  has_score, helps, is_allowed, is_preferred, kind_of, moved, none_helps, reached, total,
}

// The sites that may help, each with the candidate that it had when it was last ranked.
pub type Queue { pub readonly kind: Kind, heap: Heap<Candidate> }
  claim is_heap(@heap.items(), ranks_before)
  claim every candidate in @heap.items() { kind_of(candidate.move) == @kind }

// No move of its kind is missing or underrated. Savings are measured from `now`.
pub spec fn Queue.is_ready(
  self,
  now: Score,
  stops: [Size],
  request: Request,
  journeys: Journeys,
) -> Bool {
  every move: Move {
    if kind_of(move) == @kind {
      is_covered(move, @heap.items(), now, stops, request, journeys)
    }
  }
}

// The same, except for the moves that add one site.
pub spec fn Queue.is_ready_but_for(
  self,
  added: Size?,
  now: Score,
  stops: [Size],
  request: Request,
  journeys: Journeys,
) -> Bool {
  every move: Move {
    if kind_of(move) == @kind and move.added != added {
      is_covered(move, @heap.items(), now, stops, request, journeys)
    }
  }
}

// If the move may help, a candidate stands for it, and is ranked no lower than it may deserve.
spec fn is_covered(
  move: Move,
  candidates: [Candidate],
  now: Score,
  stops: [Size],
  request: Request,
  journeys: Journeys,
) -> Bool {
  saved = now.total_seconds - total(request, journeys, moved(stops, move))
  not helps(request, journeys, stops, move) or any candidate in candidates {
    candidate.move.added == move.added
      and (candidate.reached, candidate.saving) >= (reached(request, journeys, stops, move), saved)
  }
}

// Ranks the drops, or else every site, without asking for any exact time.
pub fn Queue.new(kind: Kind, layout: Layout, request: Request, journeys: Journeys) -> Queue {
  proved require layout.is_sound(request, journeys) and layout.can_judge(kind, request, journeys)
  proved require layout.may_make(kind, request)
  claim result.kind == kind and result.is_ready(layout.score, layout.stops, request, journeys)

  proof settled_shortfall(kind, layout, request, journeys, journeys)
  var queue = Queue { kind, heap: Heap() }
  var prospects = Prospects.new(kind, layout, request, journeys)
  if kind is :drop {
    queue.rank(none, edit prospects, layout, request, journeys)
    return queue
  }

  for site in 0..request.sites.size {
    invariant every move: Move {
      if kind_of(move) == kind and (move.added else 0) < site {
        is_covered(move, queue.heap.items(), layout.score, layout.stops, request, journeys)
      }
    }

    queue.rank(site, edit prospects, layout, request, journeys)

    // Most sites never lead, and each tally that's kept takes room for every stop.
    prospects.forget(site)
  }

  queue
}

// A move, and the settled layout that it leads to.
pub data Choice { move: Move, layout: Layout }

pub spec fn Choice.can_follow(self, layout: Layout, request: Request, journeys: Journeys) -> Bool {
  request.permits(@layout.stops)
    and @layout.is_sound(request, journeys)
    and @layout.is_settled(request)
    and is_allowed(request, layout.stops, @move)
    and @layout.stops == moved(layout.stops, @move)
}

pub spec fn is_best_of_kind(
  move: Move,
  request: Request,
  journeys: Journeys,
  stops: [Size],
) -> Bool {
  helps(request, journeys, stops, move) and every other: Move {
    if kind_of(other) == kind_of(move) and helps(request, journeys, stops, other) {
      is_preferred(move, other, request, journeys, stops)
    }
  }
}

// Returns the best of the moves that help, or none if none does.
//
// It only asks about the leader, which would win if every bound were exact, since any other may
// already be sure to lose. The leader wins once no village is in doubt for it.
pub fn Queue.choose(
  edit self,
  edit layout: Layout,
  request: Request,
  edit journeys: Journeys,
) -> Choice? {
  proved require request.permits(layout.stops) and layout.is_sound(request, journeys)
  proved require layout.can_judge(@kind, request, journeys) and layout.may_make(@kind, request)
  proved require @is_ready(layout.score, layout.stops, request, journeys)
  claim @kind == old @kind and journeys.refines(old journeys)
  claim if succeeds { journeys.records_answers(old journeys) }
  claim if fails wrong { journeys.confirms(wrong) }
  claim before Travel.exact_time(from, to) { (old journeys).may_ask(from, to) }
  claim if succeeds {
    layout.is_sound(request, journeys) and layout.updates(old layout, request)
  }

  claim if succeeds {
    if result is some(choice) {
      choice.can_follow(layout, request, journeys)
        and kind_of(choice.move) == @kind
        and is_best_of_kind(choice.move, request, journeys, layout.stops)
        and @is_ready_but_for(
          choice.move.added,
          (old layout).score,
          layout.stops,
          request,
          journeys,
        )
    } else {
      none_helps(@kind, request, journeys, layout.stops)
    }
  }

  spec start = layout
  var prospects = Prospects.new(@kind, layout, request, journeys), doubts = Doubts.new()
  proof settled_shortfall(@kind, start, request, journeys, journeys)
  loop {
    decreases journeys.bounds_left()
    invariant journeys.refines(old journeys) and journeys.records_answers(old journeys)

    // The prospects follow the layout as it is now, but ranks are measured from how it started.
    invariant @can_rank(prospects, layout, request, journeys)
      and @is_ready(start.score, start.stops, request, journeys)

    leader = try @pop_leader(edit prospects, layout, request, journeys)
    move = leader.move
    village = doubts.next(move, layout, request, journeys) else {
      choice = Choice { move, layout: layout.after(move, request, journeys) }

      // Its rank is now exact, and every other is an upper bound.
      proof leader_is_best(leader, self, start.score, layout, request, journeys)
      return choice
    }

    spec earlier = journeys
    prospects.ask(move, village, edit layout, request, edit journeys)
    proof shortfall_stays_known(start, start, request, old journeys, earlier)
    proof others_stay_covered(self, move.added, start, request, earlier, journeys)
    proof settled_shortfall(@kind, start, request, earlier, journeys)
    @rank(move.added, edit prospects, layout, request, journeys)
  }
}

// Takes out the candidate that's ahead of all the others, or returns none if no move may help. A
// rank in the queue may be out of date, so one that turns out to have lost the lead goes back.
fn Queue.pop_leader(
  edit self,
  edit prospects: Prospects,
  layout: Layout,
  request: Request,
  journeys: Journeys,
) -> Candidate? {
  proved require @can_rank(prospects, layout, request, journeys)
  proved require @is_ready(prospects.now, layout.stops, request, journeys)
  claim terminates
  claim @kind == old @kind
    and prospects.is_like(old prospects)
    and prospects.is_sound(layout, request, journeys)
  claim if result is some(leader) {
    @is_led_by(leader, prospects.now, layout, request, journeys)
  } else {
    none_helps(@kind, request, journeys, layout.stops)
  }

  loop {
    // Each pass discards a candidate, or puts it back with a lower rank.
    decreases @heap.items().sum(queued => height(queued))
    invariant @kind == old @kind
      and prospects.is_like(old prospects)
      and prospects.is_sound(layout, request, journeys)
    invariant @is_ready(prospects.now, layout.stops, request, journeys)

    spec waiting = @heap.items()
    queued = try @heap.pop(ranks_before)
    prove @heap.items().sum(other => height(other)) + height(queued)
      == waiting.sum(other => height(other))
    added = queued.move.added
    best = prospects.best(added, layout, request, journeys)
    if best is some(fresh) {
      if @is_behind(fresh) { return fresh }
      prove height(fresh) < height(queued) by { height_follows_rank(fresh, queued) }
      @heap.push(fresh, ranks_before)
    }

    prove 0 <= @heap.items().sum(other => height(other)) < waiting.sum(other => height(other))
    proof best_covers_site(added, best, self, prospects.now, layout, request, journeys)
  }
}

// Says whether every candidate in the queue ranks after this one.
fn Queue.is_behind(self, candidate: Candidate) -> Bool {
  rival = @heap.peek() else return true
  not ranks_before(rival, candidate)
}

// Queues the candidate for a site, or for adding none, if it may help.
fn Queue.rank(
  edit self,
  added: Size?,
  edit prospects: Prospects,
  layout: Layout,
  request: Request,
  journeys: Journeys,
) {
  proved require @can_rank(prospects, layout, request, journeys)
  proved require @kind is :addition or (added is none) == (@kind is :drop)
  claim @kind == old @kind
    and prospects.is_like(old prospects)
    and prospects.is_sound(layout, request, journeys)
  claim every move: Move {
    was_covered =
      is_covered(move, (old @heap).items(), prospects.now, layout.stops, request, journeys)
    if kind_of(move) == @kind and (move.added == added or was_covered) {
      is_covered(move, @heap.items(), prospects.now, layout.stops, request, journeys)
    }
  }

  best = prospects.best(added, layout, request, journeys)
  if best is some(candidate) { @heap.push(candidate, ranks_before) }
}
