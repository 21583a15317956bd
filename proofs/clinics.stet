// Lemmas that tie the search's answer to the plan.

part of clinics

// The report finds each village's time afresh, and comes to the score that the search went by.
proof fn scores_agree(found: Plan, layout: Layout, request: Request, journeys: Journeys) {
  require journeys.cutoff == request.cutoff
  require layout.is_sound(request, journeys) and layout.is_settled(request)
  require request.is_score_of(found.times(request), found.score)
  require is_permutation(found.sites(), layout.stops)
  require found.assigns_nearest(journeys)

  claim found.score == layout.score

  prove every village, time in layout.times {
    request.residents[village] == 0 or found.times(request)[village] == time.seconds
  }
}

proof fn sorted_stops_ascend(stops: [Size], request: Request) {
  require request.permits(stops) and stops.is_sorted()
  claim ascends_below(stops, request.sites.size)

  prove every at, stop in stops {
    every earlier in 0..at { stops[earlier] != stop }
  }
}
