// Lemmas on how a set of stops scores, by what's known now and by what may be learned later.

import ../journeys { Journeys }
import ../layout { Layout }
import ../request { Request }
import ../rules { beyond, has_score, time_to, total }

// A layout's score is never worse than the table's, and is the same once the layout is settled.
pub proof fn layout_score(layout: Layout, request: Request, journeys: Journeys) {
  require layout.is_sound(request, journeys)
  claim layout.score.total_seconds <= total(request, journeys, layout.stops)
  claim layout.score.beyond_target <= beyond(request, journeys, layout.stops)
  claim if layout.is_settled(request) { has_score(request, journeys, layout.stops, layout.score) }

  unfold total(request, journeys, layout.stops)
  unfold beyond(request, journeys, layout.stops)
  prove every village, time in layout.times {
    time.seconds <= time_to(journeys, village, layout.stops)
      and (not time.is_exact or time.seconds == time_to(journeys, village, layout.stops))
  }
}

// Nothing that's learned later can change a settled layout's score.
pub proof fn settled_score(layout: Layout, request: Request, journeys: Journeys, later: Journeys) {
  require layout.is_sound(request, journeys)
    and layout.is_settled(request)
    and later.refines(journeys)
  claim has_score(request, later, layout.stops, layout.score)

  layout_score(layout, request, later)
}
