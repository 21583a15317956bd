// Keeps up with how each move would score, as exact times come in during one choice.
//
// The lead changes at almost every exact time, and a tally costs a pass over the villages. So a
// site that's been tallied keeps its tally, which each answer corrects for just one village.

part proofs/prospects

import ./candidates { Candidate, is_best_for }
import ./journeys { Journeys, Travel }
import ./layout { Layout }
import ./moves { Kind, Move }
import ./nearest { TwoNearest }
import ./request { Request, Score }
import ./tally { Reliance, Tally, offer, offer_of }

// It's for one layout, which each method has to be given.
pub type Prospects { pub readonly kind: Kind, by_site: Map<Size?, Tally> }

pub spec fn Prospects.is_sound(self, layout: Layout, request: Request, journeys: Journeys) -> Bool {
  opaque
  every added, tally in @by_site {
    tally.is_for(added, @kind, layout, request, journeys) and is_new(added, layout)
  }
}

spec fn is_new(added: Size?, layout: Layout) -> Bool {
  if added is some(site) { not layout.stops.has(site) }
}

pub fn Prospects.new(
  kind: Kind,
  layout: Layout,
  request: Request,
  journeys: Journeys,
) -> Prospects {
  proved require layout.is_sound(request, journeys)
  claim result.kind == kind and result.is_sound(layout, request, journeys)

  var by_site = Map<Size?, Tally>()
  by_site[none] = Tally.new(kind, layout, request, journeys)
  Prospects { kind, by_site }
}

// Returns the move that looks best among those that add this site, if any may improve on `now`.
pub fn Prospects.best(
  edit self,
  added: Size?,
  now: Score,
  layout: Layout,
  request: Request,
  journeys: Journeys,
) -> Candidate? {
  proved require layout.is_sound(request, journeys) and @is_sound(layout, request, journeys)
  claim @kind == old @kind and @is_sound(layout, request, journeys)
  claim if result is some(best) { best.is_among(added, @kind) }
  claim is_best_for(added, @kind, result, now, layout, request, journeys)

  if added is some(site) and not @by_site.has(added) {
    if layout.stops.has(site) { return none }
    @by_site[added] = @by_site[none].with_site(site, proof_only(@kind), layout, request, journeys)
  }

  best = Candidate.best(
    added,
    @kind,
    edit @by_site[added],
    now,
    proof_only(layout),
    request,
    proof_only(journeys),
  )

  // A site that's been ruled out isn't worth correcting.
  if best is none and added is not none { _ = @by_site.swap_remove(added) }
  best
}

// Asks for one exact time for a village that a move leaves in doubt, and corrects every score that
// counted on its bound, including the layout's own.
pub fn Prospects.ask(
  edit self,
  move: Move,
  village: Size,
  edit layout: Layout,
  request: Request,
  edit journeys: Journeys,
) {
  proved require layout.is_sound(request, journeys) and @is_sound(layout, request, journeys)
  claim @kind == old @kind and journeys.refines(old journeys)
  claim if succeeds { journeys.records_answers(old journeys) }
  claim if fails wrong { journeys.confirms(wrong) }
  claim before Travel.exact_time(from, to) { (old journeys).may_ask(from, to) }
  claim if succeeds { @is_sound(layout, request, journeys) }
  claim if succeeds {
    layout.is_sound(request, journeys) and layout.updates(old layout, request)
  }

  claim if succeeds { journeys.bounds_left() < (old journeys).bounds_left() }

  site = layout.way_after(village, move, journeys).doubtful_stop()
  two = copy layout.nearest[village]
  if site == move.added {
    was = Reliance.of(two, journeys.get(village, site).seconds)
    journeys.make_exact(village, site)
    proof all_lag(self, village, layout, layout, request, old journeys, journeys)
    @by_site[site].catch_up(village, was, site, proof_only(@kind), layout, request, journeys)
    return
  }

  layout.ask(village, site, request, edit journeys)
  proof all_lag(self, village, old layout, layout, request, old journeys, journeys)
  @catch_up(village, two, layout, request, journeys)
}

// Corrects every tally for a village whose nearest stops used to be `was`.
fn Prospects.catch_up(
  edit self,
  village: Size,
  was: TwoNearest,
  layout: Layout,
  request: Request,
  journeys: Journeys,
) {
  proved require every added, tally in @by_site {
    tally.lags(
      village,
      Reliance.of(was, offer_of(added, village, journeys)),
      added,
      @kind,
      layout,
      request,
      journeys,
    ) and is_new(added, layout)
  }

  claim @kind == old @kind and @is_sound(layout, request, journeys)

  // With poor bounds, most answers leave two other stops that look just as near.
  if Reliance.of(layout.nearest[village], journeys.cutoff) == Reliance.of(was, journeys.cutoff) {
    return
  }

  kind = @kind
  for added, edit tally in @by_site {
    counted = Reliance.of(was, offer(added, village, journeys))
    tally.catch_up(village, counted, added, proof_only(kind), layout, request, journeys)
  }
}
