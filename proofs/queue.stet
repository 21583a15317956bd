// Lemmas on the queue of candidates, and on why its leader is the best move.

part of queue

// The prospects are up to date, and measure from a score that the queue's moves can be judged by.
spec fn Queue.can_rank(
  self,
  prospects: Prospects,
  layout: Layout,
  request: Request,
  journeys: Journeys,
) -> Bool {
  layout.is_sound(request, journeys)
    and prospects.is_sound(layout, request, journeys)
    and prospects.base.kind == @kind
    and is_yardstick(prospects.now, @kind, request, journeys, layout.stops)
}

// The candidate is its site's best, and the queue has every other site, with none ahead of it.
spec fn Queue.is_led_by(
  self,
  leader: Candidate,
  now: Score,
  layout: Layout,
  request: Request,
  journeys: Journeys,
) -> Bool {
  kind_of(leader.move) == @kind
    and is_best_for(leader.move.added, @kind, leader, now, layout, request, journeys)
    and @is_ready_but_for(leader.move.added, now, layout.stops, request, journeys)
    and every rival in @heap.items() { not ranks_before(rival, leader) }
}

// A site's best move stands for all its others.
proof fn best_covers_site(
  added: Size?,
  best: Candidate?,
  queue: Queue,
  now: Score,
  layout: Layout,
  request: Request,
  journeys: Journeys,
) {
  require is_yardstick(now, queue.kind, request, journeys, layout.stops)
  require is_best_for(added, queue.kind, best, now, layout, request, journeys)
  require if best is some(candidate) {
    candidate.move.added == added and queue.heap.items().has(candidate)
  }

  claim every move: Move {
    if kind_of(move) == queue.kind and move.added == added {
      is_covered(move, queue.heap.items(), now, layout.stops, request, journeys)
    }
  }
}

// The candidates that stay in the queue are still upper bounds, whatever is learned.
proof fn others_stay_covered(
  queue: Queue,
  added: Size?,
  layout: Layout,
  request: Request,
  earlier: Journeys,
  journeys: Journeys,
) {
  require layout.is_sound(request, earlier)
    and layout.can_judge(queue.kind, request, earlier)
    and journeys.refines(earlier)
  require queue.is_ready_but_for(added, layout.score, layout.stops, request, earlier)
  claim queue.is_ready_but_for(added, layout.score, layout.stops, request, journeys)

  prove every move: Move {
    if kind_of(move) == queue.kind and move.added != added {
      is_covered(move, queue.heap.items(), layout.score, layout.stops, request, journeys)
    }
  } by {
    hopes_only_fall(move, layout, request, earlier, journeys)
  }
}

// A site's best move is the best of its kind, if it's rated exactly and leads every other site.
proof fn leader_is_best(
  leader: Candidate,
  queue: Queue,
  now: Score,
  layout: Layout,
  request: Request,
  journeys: Journeys,
) {
  require is_yardstick(now, queue.kind, request, journeys, layout.stops)
  require queue.is_led_by(leader, now, layout, request, journeys)
  require is_allowed(request, layout.stops, leader.move)
    and layout.is_exact_but_for([], leader.move, request, journeys)
  claim is_best_of_kind(leader.move, request, journeys, layout.stops)
}

// What a site would do only shrinks as other stops are added, so one queue serves every round.
pub proof fn additions_stay_covered(
  queue: Queue,
  move: Move,
  earlier: Layout,
  layout: Layout,
  request: Request,
  journeys: Journeys,
) {
  require queue.kind is :addition
    and move.removed is none
    and layout.stops == moved(earlier.stops, move)
  require has_score(request, journeys, earlier.stops, earlier.score)
    and has_score(request, journeys, layout.stops, layout.score)
  require queue.is_ready_but_for(move.added, earlier.score, earlier.stops, request, journeys)
  claim queue.is_ready(layout.score, layout.stops, request, journeys)

  prove every other: Move {
    if other.removed is none {
      is_covered(other, queue.heap.items(), layout.score, layout.stops, request, journeys)
    }
  } by {
    returns_diminish(other.added else 0, move.added else 0, request, journeys, earlier.stops)
  }
}

// A candidate's rank as one number. A saving fits in 128 bits, so the people reached come first.
spec fn height(candidate: Candidate) -> Int {
  opaque

  claim result >= 1

  1 + max(candidate.reached * (1 << 128) + candidate.saving + (1 << 127), 0)
}

proof fn height_follows_rank(lower: Candidate, higher: Candidate) {
  claim if lower.reached >= 0 and (lower.reached, lower.saving) < (higher.reached, higher.saving) {
    height(lower) < height(higher)
  }
}
