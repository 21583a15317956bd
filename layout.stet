// Scores a set of stops from what's known of the journeys.

import ./journeys { Estimate, Journeys, Travel }
import ./moves { Kind, Move }
import ./nearest { TwoNearest, Way }
import ./request { Request, Score }
import ./rules { beyond, is_allowed, moved }

// A set of stops, with each village's two nearest. Some of their times may be bounds, so the true
// score may be worse than `score`, but never better. A layout is *settled* when every village with
// residents has an exact time to its nearest stop.
pub type Layout {
  pub readonly stops: List<Size>,
  pub readonly nearest: List<TwoNearest>,
  pub readonly score: Score,
}

// Each time follows from what's known of the journeys, and the score follows from the times.
pub spec fn Layout.is_sound(self, request: Request, journeys: Journeys) -> Bool {
  @is_scored(request) and every village, two in @nearest { two.is_sound(village, @stops, journeys) }
}

spec fn Layout.is_scored(self, request: Request) -> Bool {
  request.is_score_of(@nearest.map(two => two.first.time.seconds), @score)
}

pub spec fn Layout.is_settled(self, request: Request) -> Bool {
  @nearest.size == request.residents.size and every village, two in @nearest {
    two.first.time.is_exact or request.residents[village] == 0
  }
}

// No exact time could show that the stops miss the goal by more people than the score says.
pub spec fn Layout.knows_shortfall(self, request: Request, journeys: Journeys) -> Bool {
  opaque
  goal = request.goal else return false
  every later: Journeys {
    if later.refines(journeys) {
      beyond(request, later, @stops) <= max(goal, @score.beyond_target)
    }
  }
}

// Enough of the score is known to judge moves of this kind against it.
pub spec fn Layout.can_judge(self, kind: Kind, request: Request, journeys: Journeys) -> Bool {
  @is_settled(request) or (kind is not :swap and @knows_shortfall(request, journeys))
}

// It's the same layout, though it may have learned of longer journeys. They can't change a settled
// score.
pub spec fn Layout.updates(self, earlier: Layout, request: Request) -> Bool {
  @stops == earlier.stops
    and @score.beyond_target >= earlier.score.beyond_target
    and (not earlier.is_settled(request) or (@is_settled(request) and @score == earlier.score))
}

pub fn Layout.new(take stops: List<Size>, request: Request, journeys: Journeys) -> Layout {
  claim result.stops == stops and result.is_sound(request, journeys)

  nearest =
    List.filled_by(request.residents.size, village => TwoNearest.among(stops, village, journeys))
  Layout { stops, nearest, score: request.score(nearest.map(two => two.first.time.seconds)) }
}

pub fn Layout.time(self, village: Size) -> Estimate { @nearest[village].first.time }

// Says whether it's worth looking for a move of this kind.
pub fn Layout.may_make(self, kind: Kind, request: Request) -> Bool {
  if kind is :addition {
    return @stops.size < request.max_stops and not request.is_goal_met(@score.beyond_target)
  }

  (kind is :swap or request.goal is not none)
    and @stops.any(stop => request.sites[stop] is :candidate)
}

pub fn Layout.allows(self, move: Move, request: Request) -> Bool {
  claim result == is_allowed(request, @stops, move)

  if move.added is some(added) {
    if added >= request.sites.size or @stops.has(added) { return false }
  } else if request.goal is none {
    return false
  }

  removed = move.removed else return move.added is not none and @stops.size < request.max_stops
  @stops.has(removed) and request.sites[removed] is :candidate
}

// Returns the layout that a move would lead to, without asking for any exact time.
pub fn Layout.after(self, move: Move, request: Request, journeys: Journeys) -> Layout {
  require @allows(move, request)
  claim result.stops == moved(@stops, move)
  claim if request.permits(@stops) { request.permits(result.stops) }
  claim if @is_sound(request, journeys) { result.is_sound(request, journeys) }
  claim if @is_sound(request, journeys) and @is_exact_but_for([], move, request, journeys) {
    result.is_settled(request)
  }

  var next = Layout { ..self, stops: @stops.filter(stop => stop != move.removed) }
  if move.added is some(added) { next.stops.push(added) }
  for village in 0..@nearest.size {
    invariant if @is_scored(request) { next.is_scored(request) }
    invariant if @is_sound(request, journeys) {
      every done in 0..village { next.nearest[done].is_sound(done, next.stops, journeys) }
    }

    next.set_nearest(village, @nearest_after(village, move, next.stops, journeys), request)
  }

  next
}

inline fn Layout.nearest_after(
  self,
  village: Size,
  move: Move,
  stops: [Size],
  journeys: Journeys,
) -> TwoNearest {
  proved require stops == moved(@stops, move) and village < @nearest.size
  proved require if move.added is some(added) { not @stops.has(added) }
  claim if @nearest[village].is_sound(village, @stops, journeys) {
    result.is_sound(village, stops, journeys)
      and (result.first.time.is_exact
        or not time_after(@nearest[village], village, move, journeys).is_exact)
  }

  var two = @nearest[village]
  if move.removed is some(removed) and (two.first.stop == removed or two.second.stop == removed) {
    return TwoNearest.among(stops, village, journeys)
  }

  if move.added is some(added) { two.consider(added, journeys.get(village, added)) }
  two
}

// What's known of a village's time after a move, by its two nearest stops before it.
pub spec fn time_after(two: TwoNearest, village: Int, move: Move, journeys: Journeys) -> Estimate {
  kept = two.without(move.removed).time
  site = move.added else return kept
  if kept.beats(journeys.known(village, site)) { kept } else { journeys.known(village, site) }
}

// Returns the way that looks nearest to a village after a move.
pub inline fn Layout.way_after(self, village: Size, move: Move, journeys: Journeys) -> Way {
  kept = @nearest[village].without(move.removed)
  added = move.added else return kept
  time = journeys.get(village, added)
  if kept.time.beats(time) { kept } else { Way { stop: added, time } }
}

// Asks for the exact time from a village to one of the stops.
pub fn Layout.ask(edit self, village: Size, stop: Size, request: Request, edit journeys: Journeys) {
  proved require @is_sound(request, journeys)
  claim @stops == old @stops and journeys.refines(old journeys)
  claim if succeeds { journeys.records_answers(old journeys) }
  claim if fails wrong { journeys.confirms(wrong) }
  claim before Travel.exact_time(from, to) { (old journeys).may_ask(from, to) }
  claim if succeeds { journeys.known(village, stop).is_exact }
  claim every other_village: Int, other_site: Int {
    (other_village == village and other_site == stop)
      or journeys.known(other_village, other_site)
        == (old journeys).known(other_village, other_site)
  }

  claim if succeeds { journeys.bounds_left() < (old journeys).bounds_left() }
  claim if succeeds { @is_sound(request, journeys) and @updates(old self, request) }
  claim if succeeds {
    every other, two in @nearest { other == village or two == (old @nearest)[other] }
  }

  journeys.make_exact(village, stop)
  @set_nearest(village, @nearest[village].refreshed(@stops, village, journeys), request)
}

// After the move, every other village with residents would have an exact time.
pub spec fn Layout.is_exact_but_for(
  self,
  villages: [Size],
  move: Move,
  request: Request,
  journeys: Journeys,
) -> Bool {
  @nearest.size == request.residents.size and every village, two in @nearest {
    time_after(two, village, move, journeys).is_exact
      or request.residents[village] == 0
      or villages.has(village)
  }
}

fn Layout.set_nearest(edit self, village: Size, two: TwoNearest, request: Request) {
  require village < @nearest.size
  claim @stops == old @stops and @nearest == (old @nearest).with_item_at(village, two)
  claim if (old self).is_scored(request) { @is_scored(request) }

  (was, now) = (@time(village).seconds, two.first.time.seconds)
  @nearest[village] = two
  if now != was { @score = @score.plus(request.rise(village, was, now)) }
}
