// Keeps up with how each move would score, as exact times come in during one choice.
//
// The lead changes at almost every exact time, and a tally costs a pass over the villages. So a
// site that's been tallied keeps its tally, which each answer corrects for just one village.

import ./candidates { Candidate, is_best_for }
import ./journeys { Journeys, Travel }
import ./layout { Kind, Layout, Move }
import ./request { Request, Score }
import ./tally { Reliance, Tally }

// It's for one layout, which each method has to be given.
pub type Prospects { pub readonly kind: Kind, by_site: Map<Size?, Tally> }

pub spec fn Prospects.is_sound(self, layout: Layout, request: Request, journeys: Journeys) -> Bool {
  opaque
  every added, tally in @by_site { tally.is_for(added, @kind, layout, request, journeys) }
}

pub fn Prospects.new(
  kind: Kind,
  layout: Layout,
  request: Request,
  journeys: Journeys,
) -> Prospects {
  proved require layout.is_sound(request, journeys)
  claim result.kind == kind and result.is_sound(layout, request, journeys)

  var by_site = Map<Size?, Tally>()
  by_site[none] = Tally.new(kind, layout, request, journeys)
  Prospects { kind, by_site }
}

// Returns the move that looks best among those that add this site, if any may improve on `now`.
pub fn Prospects.best(
  edit self,
  added: Size?,
  now: Score,
  layout: Layout,
  request: Request,
  journeys: Journeys,
) -> Candidate? {
  proved require layout.is_sound(request, journeys) and @is_sound(layout, request, journeys)
  claim @kind == old @kind and @is_sound(layout, request, journeys)
  claim is_best_for(added, @kind, result, now, layout, request, journeys)

  if added is some(site) and not @by_site.has(added) {
    @by_site[added] = @by_site[none].with_site(site, proof_only(@kind), layout, request, journeys)
  }

  best = Candidate.best(added, @kind, edit @by_site[added], now, request)

  // A site that's been ruled out isn't worth correcting.
  if best is none and added is not none { _ = @by_site.swap_remove(added) }
  best
}

// Asks for one exact time for a village that a move leaves in doubt, and corrects every score that
// counted on its bound, including the layout's own.
pub fn Prospects.ask(
  edit self,
  move: Move,
  village: Size,
  edit layout: Layout,
  request: Request,
  edit journeys: Journeys,
) {
  proved require layout.is_sound(request, journeys) and @is_sound(layout, request, journeys)
  claim @kind == old @kind and journeys.refines(old journeys)
  claim if succeeds { journeys.records_answers(old journeys) }
  claim if fails wrong { journeys.confirms(wrong) }
  claim before Travel.exact_time(from, to) { (old journeys).may_ask(from, to) }
  claim if succeeds { @is_sound(layout, request, journeys) }
  claim if succeeds {
    layout.is_sound(request, journeys) and layout.updates(old layout, request)
  }

  claim if succeeds { journeys.bounds_left() < (old journeys).bounds_left() }

  site = layout.way_after(village, move, journeys).doubtful_stop()
  two = copy layout.nearest[village]
  if site == move.added {
    was = Reliance.of(two, journeys.get(village, site).seconds)
    journeys.make_exact(village, site)
    @by_site[site].recount(
      village,
      was,
      Reliance.of(two, journeys.get(village, site).seconds),
      request,
    )
    return
  }

  layout.ask(village, site, request, edit journeys)

  // With poor bounds, most answers leave two other stops that look just as near.
  latest = layout.nearest[village]
  if Reliance.of(latest, journeys.cutoff) == Reliance.of(two, journeys.cutoff) { return }
  for added, edit tally in @by_site {
    offer = if added is some(other) {
      journeys.get(village, other).seconds
    } else {
      journeys.cutoff
    }

    tally.recount(village, Reliance.of(two, offer), Reliance.of(latest, offer), request)
  }
}
