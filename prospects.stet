// Keeps up with how each move would score, as exact times come in during one choice.
//
// The lead changes at almost every exact time, and a recheck costs a pass over the villages. So a
// move that's been rechecked keeps its score, which each answer corrects for just one village.

part proofs/prospects

import ./journeys { Journeys, Seconds, Travel }
import ./layout { Layout, Move }
import ./proofs/scores { score_rises }
import ./request { Request, Score }
import ./rules { beyond, moved, time_to, total }

// It's for one layout, which each method has to be given.
pub type Prospects { by_move: Map<Move, Prospect> }

data Prospect { score: Score }

// No move is made to look worse than it is.
pub spec fn Prospects.is_sound(self, layout: Layout, request: Request, journeys: Journeys) -> Bool {
  opaque
  every move, prospect in @by_move { is_hopeful(prospect.score, move, layout, request, journeys) }
}

pub spec fn is_hopeful(
  score: Score,
  move: Move,
  layout: Layout,
  request: Request,
  journeys: Journeys,
) -> Bool {
  score.total_seconds <= total(request, journeys, moved(layout.stops, move))
    and score.beyond_target <= beyond(request, journeys, moved(layout.stops, move))
}

pub fn Prospects.new() -> Prospects { Prospects { by_move: Map() } }

// Returns the score that a rechecked move would have if every bound were exact.
pub fn Prospects.score(self, move: Move) -> Score {
  claim every layout: Layout, request: Request, journeys: Journeys {
    if @is_sound(layout, request, journeys) { is_hopeful(result, move, layout, request, journeys) }
  }

  @by_move[move].score
}

pub fn Prospects.has(self, move: Move) -> Bool { @by_move.has(move) }

// Records what a recheck found.
pub fn Prospects.record(edit self, move: Move, score: Score) {
  claim every layout: Layout, request: Request, journeys: Journeys {
    if (old self).is_sound(layout, request, journeys)
        and is_hopeful(score, move, layout, request, journeys) {
      @is_sound(layout, request, journeys)
    }
  }

  @by_move[move] = Prospect { score }
}

// Asks for one exact time for a village that a move leaves in doubt, and corrects every score that
// counted on its bound, including the layout's own.
pub fn Prospects.ask(
  edit self,
  move: Move,
  village: Size,
  edit layout: Layout,
  request: Request,
  edit journeys: Journeys,
) {
  proved require request.permits(layout.stops) and layout.is_sound(request, journeys)
  proved require @is_sound(layout, request, journeys)
  claim journeys.refines(old journeys)
  claim if succeeds { journeys.records_answers(old journeys) }
  claim if fails wrong { journeys.confirms(wrong) }
  claim before Travel.exact_time(from, to) { (old journeys).may_ask(from, to) }
  claim if succeeds { @is_sound(layout, request, journeys) }
  claim if succeeds {
    layout.is_sound(request, journeys) and layout.updates(old layout, request)
  }

  claim if succeeds { journeys.bounds_left() < (old journeys).bounds_left() }

  site = layout.way_after(village, move, journeys).doubtful_stop()
  bound = journeys.get(village, site).seconds
  if site == move.added {
    journeys.make_exact(village, site)
  } else {
    layout.ask(village, site, request, edit journeys)
  }

  affected = moves_relying_on(site, move, layout, request)
  @correct(affected, village, bound, layout, request, proof_only(old journeys), journeys)
}

// Corrects the scores of some moves, each of which could count on a village's journey taking no
// longer than its bound.
fn Prospects.correct(
  edit self,
  moves: [Move],
  village: Size,
  bound: Seconds,
  layout: Layout,
  request: Request,
  earlier: ProofOnly<Journeys>,
  journeys: Journeys,
) {
  proved require @is_sound(layout, request, earlier)
    and journeys.refines(earlier)
    and layout.is_sound(request, journeys)
  proved require every at, move in moves {
    time_to(earlier, village, moved(layout.stops, move)) <= bound
      and every done in 0..at { moves[done] != move }
  }

  claim @is_sound(layout, request, journeys)

  proof still_sound(self, layout, request, earlier, journeys)
  for at, move in moves {
    invariant @is_sound(layout, request, journeys)
    invariant every waiting in moves[at..] {
      if @by_move.get(waiting) is some(prospect) {
        is_hopeful(prospect.score, waiting, layout, request, earlier)
      }
    }

    edit prospect = @by_move.get(move) else continue

    // Only one journey has changed, so the village's time was the same or else that journey's
    // bound.
    now = layout.way_after(village, move, journeys).time.seconds
    was = min(now, bound)
    prospect.score = prospect.score.minus(request.village_score(village, was))
      .plus(request.village_score(village, now))
    proof score_rises(village, was, now, request, earlier, journeys, moved(layout.stops, move))
  }
}

// Lists the moves that could send a village to the same site as this one does. If that's already a
// stop, any addition could, and so could any drop that leaves it. Swaps are only tried on a settled
// layout, so they'd have to take away the village's nearest.
fn moves_relying_on(site: Size, move: Move, layout: Layout, request: Request) -> List<Move> {
  proved require request.permits(layout.stops) and moved(layout.stops, move).has(site)
  claim every at, other in result {
    moved(layout.stops, other).has(site) and every earlier in 0..at { result[earlier] != other }
  }

  if site == move.added and move.removed is none { return [move] }
  if site == move.added or move.added is none {
    others = layout.stops.filter(stop => stop != site)
    prove every stop in others { others.count_of(stop) == 1 }
    return others.map(stop => Move { ..move, removed: stop })
  }

  List.filled_by(request.sites.size, added => Move { ..move, added })
}
