// Lemmas on how a set of stops scores, by what's known now and by what may be learned later.

import ../journeys { Journeys }
import ../layout { Layout }
import ../moves { Kind, Move }
import ../request { Request }
import ../rules {
  beyond, has_score, helps, kind_of, moved, none_helps, reached, saving, time_to, total,
}

// A layout's score is never worse than the table's, and is the same once the layout is settled.
pub proof fn layout_score(layout: Layout, request: Request, journeys: Journeys) {
  require layout.is_sound(request, journeys)
  claim layout.score.total_seconds <= total(request, journeys, layout.stops)
  claim layout.score.beyond_target <= beyond(request, journeys, layout.stops)
  claim if layout.is_settled(request) { has_score(request, journeys, layout.stops, layout.score) }

  prove every village, two in layout.nearest {
    time = two.first.time
    time.seconds <= time_to(journeys, village, layout.stops)
      and (not time.is_exact or time.seconds == time_to(journeys, village, layout.stops))
  }
}

// Nothing that's learned later can change a settled layout's score.
pub proof fn settled_score(layout: Layout, request: Request, journeys: Journeys, later: Journeys) {
  require layout.is_sound(request, journeys)
    and layout.is_settled(request)
    and later.refines(journeys)
  claim has_score(request, later, layout.stops, layout.score)

  layout_score(layout, request, later)
}

// If no village's time is lower, nor is the score.
pub proof fn slower_is_worse(
  request: Request,
  quick: Journeys,
  quick_stops: [Size],
  slow: Journeys,
  slow_stops: [Size],
) {
  require every village in 0..request.residents.size {
    time_to(quick, village, quick_stops) <= time_to(slow, village, slow_stops)
  }

  claim total(request, quick, quick_stops) <= total(request, slow, slow_stops)
  claim beyond(request, quick, quick_stops) <= beyond(request, slow, slow_stops)
}

pub proof fn order_is_ignored(stops: [Size], others: [Size], request: Request, table: Journeys) {
  require (every stop in stops { others.has(stop) }) and every other in others { stops.has(other) }
  claim beyond(request, table, stops) == beyond(request, table, others)
  claim total(request, table, stops) == total(request, table, others)

  // Neither score can be above the other.
  slower_is_worse(request, table, stops, table, others)
  slower_is_worse(request, table, others, table, stops)
}

pub proof fn shortfall_stays_known(
  earlier: Layout,
  layout: Layout,
  request: Request,
  journeys: Journeys,
  later: Journeys,
) {
  require layout.updates(earlier, request) and later.refines(journeys)
  claim if earlier.knows_shortfall(request, journeys) { layout.knows_shortfall(request, later) }
}

// Once a layout can judge moves, nothing that's learned later changes how far it is from the goal.
pub proof fn settled_shortfall(
  kind: Kind,
  layout: Layout,
  request: Request,
  journeys: Journeys,
  later: Journeys,
) {
  require layout.is_sound(request, journeys)
    and layout.can_judge(kind, request, journeys)
    and later.refines(journeys)
  claim if request.goal is some(goal) {
    max(goal, beyond(request, later, layout.stops)) == max(goal, layout.score.beyond_target)
  }

  claim request.goal is not none or layout.is_settled(request)
  claim if layout.is_settled(request) { has_score(request, later, layout.stops, layout.score) }

  layout_score(layout, request, later)
}

// Learning an exact time never makes a move look better.
pub proof fn hopes_only_fall(
  move: Move,
  layout: Layout,
  request: Request,
  journeys: Journeys,
  later: Journeys,
) {
  require layout.is_sound(request, journeys)
    and layout.can_judge(kind_of(move), request, journeys)
    and later.refines(journeys)
  claim total(request, later, moved(layout.stops, move))
    >= total(request, journeys, moved(layout.stops, move))
  claim if helps(request, later, layout.stops, move) {
    helps(request, journeys, layout.stops, move)
      and reached(request, later, layout.stops, move)
        <= reached(request, journeys, layout.stops, move)
  }

  settled_shortfall(kind_of(move), layout, request, journeys, journeys)
  settled_shortfall(kind_of(move), layout, request, journeys, later)
  slower_is_worse(request, journeys, moved(layout.stops, move), later, moved(layout.stops, move))
}

pub spec fn adding(site: Size) -> Move { Move { added: site, removed: none } }

proof fn time_after_adding(site: Size, journeys: Journeys, stops: [Size]) {
  claim every village: Int {
    time_to(journeys, village, moved(stops, adding(site)))
      == min(time_to(journeys, village, stops), journeys.known(village, site).seconds)
  }
}

// The people that a site would bring within the target only get fewer as other stops are added.
proof fn reach_diminishes(
  site: Size,
  first: Size,
  request: Request,
  journeys: Journeys,
  stops: [Size],
) {
  spec more = moved(stops, adding(first))
  claim beyond(request, journeys, more) - beyond(request, journeys, moved(more, adding(site)))
    <= beyond(request, journeys, stops) - beyond(request, journeys, moved(stops, adding(site)))

  time_after_adding(first, journeys, stops)
  time_after_adding(site, journeys, stops)
  time_after_adding(site, journeys, more)
}

// What a site would save only shrinks as other stops are added.
pub proof fn returns_diminish(
  site: Size,
  first: Size,
  request: Request,
  journeys: Journeys,
  stops: [Size],
) {
  spec more = moved(stops, adding(first))
  claim saving(request, journeys, more, adding(site))
    <= saving(request, journeys, stops, adding(site))
  claim reached(request, journeys, more, adding(site))
    <= reached(request, journeys, stops, adding(site))
  claim if helps(request, journeys, more, adding(site)) {
    helps(request, journeys, stops, adding(site))
  }

  time_after_adding(first, journeys, stops)
  time_after_adding(site, journeys, stops)
  time_after_adding(site, journeys, more)
  slower_is_worse(request, journeys, moved(stops, adding(site)), journeys, stops)
  slower_is_worse(request, journeys, more, journeys, stops)
  reach_diminishes(site, first, request, journeys, stops)
  prove more == stops + [first]
  unfold total(request, journeys, stops)
  unfold total(request, journeys, moved(stops, adding(site)))
  unfold total(request, journeys, moved(more, adding(site)))
  prove every village in 0..request.residents.size {
    request.residents[village] * time_to(journeys, village, more)
        + request.residents[village] * time_to(journeys, village, moved(stops, adding(site)))
      <= request.residents[village] * time_to(journeys, village, stops)
        + request.residents[village] * time_to(journeys, village, moved(more, adding(site)))
  }
}

// An addition that helps makes the total lower, even if it's chosen for the people that it reaches.
pub proof fn addition_saves_time(site: Size, request: Request, journeys: Journeys, stops: [Size]) {
  spec more = moved(stops, adding(site))
  claim beyond(request, journeys, stops) - beyond(request, journeys, more)
    <= saving(request, journeys, stops, adding(site))

  time_after_adding(site, journeys, stops)
}

// A site that brings a village within the target takes at least its residents off the count.
pub proof fn addition_reaches(
  village: Size,
  site: Size,
  request: Request,
  journeys: Journeys,
  stops: [Size],
) {
  require village < request.residents.size

  spec more = moved(stops, adding(site))
  claim if journeys.known(village, site).seconds
      <= request.target
      < time_to(journeys, village, stops) {
    beyond(request, journeys, more) + request.residents[village] <= beyond(request, journeys, stops)
  }

  sum_le(
    range_list(0, request.residents.size).without(village),
    other => if time_to(journeys, other, more) > request.target {
      Int(request.residents[other])
    } else {
      0
    },
    other => if time_to(journeys, other, stops) > request.target {
      Int(request.residents[other])
    } else {
      0
    },
  )
}

pub proof fn still_none_helps(
  kind: Kind,
  layout: Layout,
  request: Request,
  journeys: Journeys,
  later: Journeys,
) {
  require layout.is_sound(request, journeys)
    and layout.can_judge(kind, request, journeys)
    and later.refines(journeys)
  require none_helps(kind, request, journeys, layout.stops)
  claim none_helps(kind, request, later, layout.stops)

  prove every move: Move {
    kind_of(move) != kind or not helps(request, later, layout.stops, move)
  } by {
    hopes_only_fall(move, layout, request, journeys, later)
  }
}
