// Lemmas on why a site's best move stands for all its others.

part of candidates

pub proof fn best_covers_site(
  added: Size?,
  kind: Kind,
  best: Candidate?,
  candidates: [Candidate],
  start: Layout,
  layout: Layout,
  request: Request,
  journeys: Journeys,
) {
  require start.is_sound(request, journeys) and start.can_judge(kind, request, journeys)
  require layout.stops == start.stops
    and is_best_for(added, kind, best, start.score, layout, request, journeys)
  require kind != :addition or not request.is_goal_met(start.score.beyond_target)
  require if best is some(candidate) { candidate.move.added == added and candidates.has(candidate) }
  claim every move: Move {
    if kind_of(move) == kind and move.added == added {
      is_covered(move, candidates, start, request, journeys)
    }
  }

  settled_shortfall(kind, start, request, journeys, journeys)
}
