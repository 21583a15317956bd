// Scores at once all the moves of one kind that add the same site, or that add none.
//
// A village relies on one stop at most. So a move's score is the score with the site added, plus a
// loss for the stop that it removes, and news of one village changes few of those losses.

part proofs/tally

import ./journeys { Journeys, Seconds }
import ./layout { Layout, time_after }
import ./lists { ascends_below }
import ./losses { Losses, nothing }
import ./moves { Kind, Move }
import ./nearest { TwoNearest }
import ./request { Request, Score }
import ./rules { beyond, moved, time_to, total }

// A village's time, and what that would be without its stop. It relies on none if another is as
// near.
pub data Reliance { stop: Size?, seconds: Seconds, fallback: Seconds }

// `offered` is the time to a site that's added, or else the cutoff.
pub fn Reliance.of(two: TwoNearest, offered: Seconds) -> Reliance {
  seconds = min(two.first.time.seconds, offered)
  fallback = min(two.second.time.seconds, offered)
  Reliance { stop: if seconds < fallback { two.first.stop } else { none }, seconds, fallback }
}

// `score` is the score with the site added, and no stop removed.
pub type Tally {
  pub readonly kind: Kind,
  pub readonly added: Size?,
  pub readonly score: Score,
  pub readonly losses: Losses,
  pub readonly villages: ProofOnly<List<Reliance>>,
}

// It's about the same moves.
pub spec fn Tally.is_like(self, other: Tally) -> Bool {
  @kind == other.kind and @added == other.added
}

// The score is right for the villages, and so is the score without each stop.
pub spec fn Tally.adds_up(self, request: Request) -> Bool {
  @villages.size == request.residents.size
    and @score.total_seconds == total_without(none, @villages, request)
    and @score.beyond_target == beyond_without(none, @villages, request)
    and every stop, loss in @losses.by_stop {
      @score.total_seconds + loss.total_seconds == total_without(stop, @villages, request)
        and @score.beyond_target + loss.beyond_target == beyond_without(stop, @villages, request)
    }
}

// It counts each village as the layout would serve it with the site added, and has a loss for just
// the stops that this kind of move may remove.
pub spec fn Tally.is_for(self, layout: Layout, request: Request, journeys: Journeys) -> Bool {
  opaque
  @adds_up(request)
    and @villages.size == layout.nearest.size
    and (every village, two in layout.nearest {
      @villages[village] == Reliance.of(two, offer_of(@added, village, journeys))
    })
    and every stop: Size {
      @losses.by_stop.has(stop) == is_removable(stop, @kind, layout.stops, request)
    }
}

// The same, except that it counts one village as `was`.
pub spec fn Tally.lags(
  self,
  village: Size,
  was: Reliance,
  layout: Layout,
  request: Request,
  journeys: Journeys,
) -> Bool {
  opaque

  claim if result
      and village < layout.nearest.size
      and was == Reliance.of(layout.nearest[village], offer_of(@added, village, journeys)) {
    @is_for(layout, request, journeys)
  }

  @adds_up(request)
    and village < @villages.size
    and @villages.size == layout.nearest.size
    and (every other, two in layout.nearest {
      @villages[other]
        == if other == village { was } else { Reliance.of(two, offer_of(@added, other, journeys)) }
    })
    and every stop: Size {
      @losses.by_stop.has(stop) == is_removable(stop, @kind, layout.stops, request)
    }
}

// Returns what's known of a village's time to the site that's added, or the cutoff if there's none.
fn offer(added: Size?, village: Size, journeys: Journeys) -> Seconds {
  if added is some(site) { journeys.get(village, site).seconds } else { journeys.cutoff }
}

// The same as `offer`, for claims.
pub spec fn offer_of(added: Size?, village: Int, journeys: Journeys) -> Seconds {
  if added is some(site) { journeys.known(village, site).seconds } else { journeys.cutoff }
}

pub spec fn is_removable(stop: Size, kind: Kind, stops: [Size], request: Request) -> Bool {
  kind is not :addition and stops.has(stop) and request.sites.get(stop) is some(:candidate)
}

// Tallies a layout with no site added.
pub fn Tally.new(kind: Kind, layout: Layout, request: Request, journeys: Journeys) -> Tally {
  proved require layout.is_sound(request, journeys)
  claim result.kind == kind and result.added is none and result.is_for(layout, request, journeys)

  removable =
    layout.stops.filter(stop => kind is not :addition and request.sites[stop] is :candidate)
  uncounted = Reliance { stop: none, seconds: 0, fallback: 0 }
  var tally = Tally {
    kind,
    added: none,
    score: nothing,
    losses: Losses.new(removable),
    villages: proof_only(layout.nearest.map(_ => uncounted)),
  }

  for village, two in layout.nearest {
    invariant tally.adds_up(request)
    invariant every other, counted in tally.villages {
      counted
        == if other < village {
          Reliance.of(layout.nearest[other], journeys.cutoff)
        } else {
          uncounted
        }
    }

    tally.recount(village, uncounted, Reliance.of(two, journeys.cutoff), request)
  }

  tally
}

// Returns the tally with a site added.
pub fn Tally.with_site(
  self,
  site: Size,
  layout: Layout,
  request: Request,
  journeys: Journeys,
) -> Tally {
  proved require layout.is_sound(request, journeys)
    and @added is none
    and @is_for(layout, request, journeys)
  claim result.kind == @kind and result.added == site and result.is_for(layout, request, journeys)

  row = journeys.by_site[site]
  near = villages_near(site, layout, journeys)
  var tally = Tally { ..self, added: site }
  for at, village in near {
    invariant tally.adds_up(request) and tally.kind == @kind and tally.added == site
    invariant every other, counted in tally.villages {
      counted
        == if near[..at].has(other) {
          Reliance.of(layout.nearest[other], journeys.known(other, site).seconds)
        } else {
          @villages[other]
        }
    }

    tally.count_offer(village, layout.nearest[village], row[village].seconds, request)
  }

  tally
}

// Lists the villages for which a site looks nearer than their second stop. It's no use to the rest.
fn villages_near(site: Size, layout: Layout, journeys: Journeys) -> List<Size> {
  claim ascends_below(result, layout.nearest.size)
  claim every village, two in layout.nearest {
    result.has(village) == (journeys.known(village, site).seconds < two.second.time.seconds)
  }

  // With few stops, the processor can't predict which those are, so an `if` would be slow.
  row = journeys.by_site[site]
  var villages = List.filled(layout.nearest.size, Size(0)), count = 0
  for village, two in layout.nearest {
    villages[count] = village
    count += Int(row[village].seconds < two.second.time.seconds)
  }

  villages.truncate(count)
  villages
}

// Counts a site that beats a village's second stop. The village goes there if it beats the first
// too, and otherwise falls back on it.
inline fn Tally.count_offer(
  edit self,
  village: Size,
  two: TwoNearest,
  offered: Seconds,
  request: Request,
) {
  proved require @adds_up(request)
    and village < @villages.size
    and offered < two.second.time.seconds
  proved require two.first.time.seconds <= two.second.time.seconds
  proved require @villages[village] == Reliance.of(two, two.second.time.seconds)
  claim @is_like(old self) and @adds_up(request)
  claim @villages == (old @villages).with_item_at(village, Reliance.of(two, offered))
  claim every stop: Size { @losses.by_stop.has(stop) == (old @losses).by_stop.has(stop) }

  proof one_village_changes(village, Reliance.of(two, offered), @villages, request)
  @villages = proof_only(@villages.with_item_at(village, Reliance.of(two, offered)))
  (first, second) = (two.first.time.seconds, two.second.time.seconds)
  @score = @score.plus(request.rise(village, first, min(first, offered)))
  if two.first.stop is some(stop) {
    @losses.add(stop, request.rise(village, second, max(first, offered)))
  }
}

// Corrects the tally for news of a village that it counts as `was`.
pub inline fn Tally.catch_up(
  edit self,
  village: Size,
  was: Reliance,
  layout: Layout,
  request: Request,
  journeys: Journeys,
) {
  proved require @lags(village, was, layout, request, journeys)
  claim @is_like(old self) and @is_for(layout, request, journeys)

  now = Reliance.of(layout.nearest[village], offer(@added, village, journeys))
  @recount(village, was, now, request)
}

inline fn Tally.recount(edit self, village: Size, was: Reliance, now: Reliance, request: Request) {
  proved require @adds_up(request) and village < @villages.size and @villages[village] == was
  claim @adds_up(request) and @villages == (old @villages).with_item_at(village, now)
  claim every stop: Size { @losses.by_stop.has(stop) == (old @losses).by_stop.has(stop) }

  proof one_village_changes(village, now, @villages, request)
  @villages = proof_only(@villages.with_item_at(village, now))
  if now.seconds != was.seconds {
    @score = @score.plus(request.rise(village, was.seconds, now.seconds))
  }

  if @losses.by_stop.is_empty() { return }

  // One net change is less likely to make the losses forget their cheapest stop than two are.
  if now.stop is some(stop) and was.stop == stop and was.seconds == now.seconds {
    @losses.add(stop, request.rise(village, was.fallback, now.fallback))
    return
  }

  if was.stop is some(stop) {
    @losses.add(stop, request.rise(village, was.fallback, was.seconds))
  }

  if now.stop is some(stop) {
    @losses.add(stop, request.rise(village, now.seconds, now.fallback))
  }
}

// Returns the stop that's cheapest to remove, of those that leave no more than this many people
// beyond the target.
pub fn Tally.cheapest(edit self, most_beyond: i128) -> Size? {
  @losses.cheapest(most_beyond - @score.beyond_target)
}

// Returns the score that a move would have if every bound were exact.
pub fn Tally.score_without(self, removed: Size?) -> Score {
  if removed is some(stop) { @score.plus(@losses.by_stop[stop]) } else { @score }
}
