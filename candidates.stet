// Ranks moves by the most that they could do. Of the moves that add the same site, or that add
// none, the one that looks best stands for them all.

import ./journeys { Journeys }
import ./layout { Layout }
import ./moves { Kind, Move }
import ./request { Request, Score }
import ./rules { beyond, has_score, helps, is_allowed, kind_of, moved, reached, total }
import ./tally { Tally, tally_rates }

// A move, and the most that it could do. `saving` is what it takes off the total, so a drop's is
// never above 0. `reached` is how many people an addition for a goal brings within the target, and
// is 0 for any other move.
pub data Candidate { move: Move, reached: Int, saving: i128 }

// Returns the move that looks best in a tally, if any may improve on `now`.
pub fn Candidate.best(
  edit tally: Tally,
  now: Score,
  layout: ProofOnly<Layout>,
  request: Request,
  journeys: ProofOnly<Journeys>,
) -> Candidate? {
  proved require layout.is_sound(request, journeys) and tally.is_for(layout, request, journeys)
  claim tally.is_like(old tally) and tally.is_for(layout, request, journeys)
  claim if result is some(best) { best.is_among(tally.added, tally.kind) }
  claim is_best_for(tally.added, tally.kind, result, now, layout, request, journeys)

  prove every move: Move {
    if move.added == tally.added { tally.rates(move, layout, request, journeys) }
  } by {
    tally_rates(tally, move, layout, request, journeys)
  }

  // A drop takes a spare stop, and a swap leaves no more people beyond the target.
  removed: Size? = match tally.kind {
    :addition => none
    :drop => try tally.cheapest(max(i128(now.beyond_target), i128(try request.goal)))
    :swap => try tally.cheapest(now.beyond_target)
  }

  gain = now.minus(tally.score_without(removed))
  (may_help, people) = match tally.kind {
    :addition if request.goal is not none => (gain.beyond_target > 0, gain.beyond_target)
    :addition | :swap => (gain.beyond_target >= 0 and gain.total_seconds > 0, 0)
    :drop => (true, 0)
  }

  if not may_help { return none }
  move = Move { added: tally.added, removed }
  Candidate { move, reached: people, saving: gain.total_seconds }
}

pub spec fn Candidate.is_among(self, added: Size?, kind: Kind) -> Bool {
  @move.added == added and (@move.removed is none) == (kind is :addition) and @reached >= 0
}

// No move that adds the same site is underrated by `best`, or would win a tie with it. If none of
// its own times is in doubt, then it's rated exactly.
pub spec fn is_best_for(
  added: Size?,
  kind: Kind,
  best: Candidate?,
  now: Score,
  layout: Layout,
  request: Request,
  journeys: Journeys,
) -> Bool {
  opaque
  stops = layout.stops
  if not is_yardstick(now, kind, request, journeys, stops) { return true }
  found = best else return every move: Move {
    kind_of(move) != kind or move.added != added or not helps(request, journeys, stops, move)
  }

  underrates_none = every move: Move {
    if kind_of(move) == kind and move.added == added and helps(request, journeys, stops, move) {
      saved = now.total_seconds - total(request, journeys, moved(stops, move))
      (found.reached, found.saving, move.removed else 0)
        >= (reached(request, journeys, stops, move), saved, found.move.removed else 0)
    }
  }

  is_certain = kind_of(found.move) == kind
    and is_allowed(request, stops, found.move)
    and layout.is_exact_but_for([], found.move, request, journeys)
  underrates_none
    and if is_certain {
      helps(request, journeys, stops, found.move)
        and found.reached == reached(request, journeys, stops, found.move)
        and found.saving == now.total_seconds - total(request, journeys, moved(stops, found.move))
    }
}

// The score is the stops' own, in all that moves of this kind are judged by.
pub spec fn is_yardstick(
  now: Score,
  kind: Kind,
  request: Request,
  journeys: Journeys,
  stops: [Size],
) -> Bool {
  if kind is not :swap and request.goal is some(goal) {
    max(goal, now.beyond_target) == max(goal, beyond(request, journeys, stops))
      and (kind is :drop or now.beyond_target > goal)
  } else {
    has_score(request, journeys, stops, now)
  }
}

pub fn ranks_before(a: Candidate, b: Candidate) -> Bool {
  if a.reached != b.reached { return a.reached > b.reached }
  if a.saving != b.saving { return a.saving > b.saving }
  (a.move.added else 0) < (b.move.added else 0)
}
