// Keeps up with how each move would score, as exact times come in during one choice.
//
// The lead changes at almost every exact time, and a tally costs a pass over the villages. So a
// site that's been tallied keeps its tally, which each answer corrects for just one village.

part proofs/prospects

import ./candidates { Candidate, is_best_for }
import ./journeys { Journeys, Travel }
import ./layout { Layout }
import ./moves { Kind, Move }
import ./nearest { TwoNearest }
import ./request { Request, Score }
import ./tally { Reliance, Tally }

// It's for one layout, which each method has to be given.
pub type Prospects {
  // The layout's score when the choice began. That may rise if it isn't settled, but every rank has
  // to be measured from the same one.
  pub readonly now: Score,
  // The tally with no site added. It scores the drops, and each site's tally is made from it.
  pub readonly base: Tally,
  by_site: Map<Size, Tally>,
}

pub spec fn Prospects.is_sound(self, layout: Layout, request: Request, journeys: Journeys) -> Bool {
  opaque
  @is_filed(layout)
    and @base.is_for(layout, request, journeys)
    and every _, tally in @by_site { tally.is_for(layout, request, journeys) }
}

// The tallies are all of one kind, and each is kept under its own site, which isn't a stop.
spec fn Prospects.is_filed(self, layout: Layout) -> Bool {
  @base.added is none and every site, tally in @by_site {
    tally.kind == @base.kind and tally.added == site and not layout.stops.has(site)
  }
}

// It's for the same choice.
pub spec fn Prospects.is_like(self, other: Prospects) -> Bool {
  @now == other.now and @base.kind == other.base.kind
}

pub fn Prospects.new(
  kind: Kind,
  layout: Layout,
  request: Request,
  journeys: Journeys,
) -> Prospects {
  proved require layout.is_sound(request, journeys)
  claim result.now == layout.score and result.base.kind == kind
  claim result.is_sound(layout, request, journeys)

  Prospects { now: layout.score, base: Tally.new(kind, layout, request, journeys), by_site: Map() }
}

// Returns the move that looks best among those that add this site, or that add none, if any may
// help.
pub fn Prospects.best(
  edit self,
  added: Size?,
  layout: Layout,
  request: Request,
  journeys: Journeys,
) -> Candidate? {
  proved require layout.is_sound(request, journeys) and @is_sound(layout, request, journeys)
  claim @is_like(old self) and @is_sound(layout, request, journeys)
  claim if result is some(best) { best.is_among(added, @base.kind) }
  claim is_best_for(added, @base.kind, result, @now, layout, request, journeys)

  if added is some(site) and not @by_site.has(site) {
    if layout.stops.has(site) { return none }
    @by_site[site] = @base.with_site(site, layout, request, journeys)
  }

  edit tally = if added is some(site) { @by_site[site] } else { @base }
  best = Candidate.best(edit tally, @now, proof_only(layout), request, proof_only(journeys))

  // A site that's been ruled out isn't worth correcting.
  if best is none and added is some(site) { @forget(site) }
  best
}

// Stops keeping a site's tally.
pub fn Prospects.forget(edit self, site: Size) {
  claim @is_like(old self)
  claim every layout: Layout, request: Request, journeys: Journeys {
    if (old self).is_sound(layout, request, journeys) { @is_sound(layout, request, journeys) }
  }

  _ = @by_site.swap_remove(site)
}

// Asks for one exact time for a village that a move leaves in doubt, and corrects every score that
// counted on its bound, including the layout's own.
pub fn Prospects.ask(
  edit self,
  move: Move,
  village: Size,
  edit layout: Layout,
  request: Request,
  edit journeys: Journeys,
) {
  proved require layout.is_sound(request, journeys) and @is_sound(layout, request, journeys)
  claim @is_like(old self) and journeys.refines(old journeys)
  claim if succeeds { journeys.records_answers(old journeys) }
  claim if fails wrong { journeys.confirms(wrong) }
  claim before Travel.exact_time(from, to) { (old journeys).may_ask(from, to) }
  claim if succeeds { @is_sound(layout, request, journeys) }
  claim if succeeds {
    layout.is_sound(request, journeys) and layout.updates(old layout, request)
  }

  claim if succeeds { journeys.bounds_left() < (old journeys).bounds_left() }

  site = layout.way_after(village, move, journeys).doubtful_stop()
  two = copy layout.nearest[village]
  if site == move.added {
    was = Reliance.of(two, journeys.get(village, site).seconds)
    journeys.make_exact(village, site)
    proof all_lag(self, village, layout, layout, request, old journeys, journeys)
    @by_site[site].catch_up(village, was, layout, request, journeys)
    return
  }

  layout.ask(village, site, request, edit journeys)
  proof all_lag(self, village, old layout, layout, request, old journeys, journeys)
  @catch_up(village, two, layout, request, journeys)
}

// Corrects every tally for a village whose nearest stops used to be `was`.
fn Prospects.catch_up(
  edit self,
  village: Size,
  was: TwoNearest,
  layout: Layout,
  request: Request,
  journeys: Journeys,
) {
  proved require @lags(village, was, layout, request, journeys)
  claim @is_like(old self) and @is_sound(layout, request, journeys)

  // With poor bounds, most answers leave two other stops that look just as near.
  if Reliance.of(layout.nearest[village], journeys.cutoff) == Reliance.of(was, journeys.cutoff) {
    return
  }

  @base.catch_up(village, Reliance.of(was, journeys.cutoff), layout, request, journeys)
  for site, edit tally in @by_site {
    counted = Reliance.of(was, journeys.get(village, site).seconds)
    tally.catch_up(village, counted, layout, request, journeys)
  }
}
