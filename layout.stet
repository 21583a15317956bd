// Scores a set of stops from what's known of the journeys.

part proofs/layout

import ./journeys { Estimate, Journeys, Seconds, Travel, quicker }
import ./request { Request, Score, person_seconds }
import ./rules { Kind, beyond, is_allowed, moved, time_to }

// A set of stops, with each village's time to the nearest. Some of those times may be bounds, so
// the true score may be worse than `score`, but never better. A layout is *settled* when every
// village with residents has an exact time.
pub type Layout {
  pub readonly stops: List<Size>,
  pub readonly times: List<Estimate>,
  pub readonly score: Score,
}

// Each time follows from what's known of the journeys, and the score follows from the times.
pub spec fn Layout.is_sound(self, request: Request, journeys: Journeys) -> Bool {
  @is_scored(request) and every village, time in @times { journeys.supports(village, @stops, time) }
}

spec fn Layout.is_scored(self, request: Request) -> Bool {
  request.is_score_of(@times.map(time => time.seconds), @score)
}

pub spec fn Layout.is_settled(self, request: Request) -> Bool {
  @times.size == request.residents.size
    and every village, time in @times { time.is_exact or request.residents[village] == 0 }
}

// No exact time could show that the stops miss the goal by more people than the score says.
pub spec fn Layout.knows_shortfall(self, request: Request, journeys: Journeys) -> Bool {
  opaque
  goal = request.goal else return false
  every later: Journeys {
    if later.refines(journeys) {
      beyond(request, later, @stops) <= max(goal, @score.beyond_target)
    }
  }
}

// Enough of the score is known to judge moves of this kind against it.
pub spec fn Layout.can_judge(self, kind: Kind, request: Request, journeys: Journeys) -> Bool {
  @is_settled(request) or (kind is not :swap and @knows_shortfall(request, journeys))
}

// It's the same layout, though it may have learned of longer journeys if it wasn't settled.
pub spec fn Layout.updates(self, earlier: Layout, request: Request) -> Bool {
  @stops == earlier.stops
    and @score.beyond_target >= earlier.score.beyond_target
    and (not earlier.is_settled(request) or self == earlier)
}

pub fn Layout.new(take stops: List<Size>, request: Request, journeys: Journeys) -> Layout {
  claim result.stops == stops and result.is_sound(request, journeys)

  times = List.filled_by(request.residents.size, village => journeys.shortest(village, stops))
  Layout { stops, times, score: request.score(times.map(time => time.seconds)) }
}

// An addition only adds a stop at a site, a drop only removes one, and a swap does both.
pub data Move { added: Size?, removed: Size? }

pub fn Layout.allows(self, move: Move, request: Request) -> Bool {
  claim result == is_allowed(request, @stops, move)

  if move.added is some(added) {
    if added >= request.sites.size or @stops.has(added) { return false }
  } else if request.goal is none {
    return false
  }

  removed = move.removed else return move.added is not none and @stops.size < request.max_stops
  @stops.has(removed) and request.sites[removed] is :candidate
}

// Returns the layout that a move would lead to, without asking for any exact time.
pub fn Layout.after(self, move: Move, request: Request, journeys: Journeys) -> Layout {
  require @allows(move, request)
  claim result.stops == moved(@stops, move)
  claim if request.permits(@stops) { request.permits(result.stops) }
  claim if @is_sound(request, journeys) { result.is_sound(request, journeys) }

  var next = Layout { ..self, stops: @stops.filter(stop => stop != move.removed) }
  if move.added is some(added) { next.stops.push(added) }
  for village in 0..@times.size {
    invariant if @is_scored(request) { next.is_scored(request) }
    invariant if @is_sound(request, journeys) {
      every done in 0..village { journeys.supports(done, next.stops, next.times[done]) }
    }

    next.set_time(village, @time_after(village, move, journeys), request)
  }

  next
}

// Returns what's known of one village's time after a move.
pub fn Layout.time_after(self, village: Size, move: Move, journeys: Journeys) -> Estimate {
  claim if journeys.supports(village, @stops, @times[village]) {
    journeys.supports(village, moved(@stops, move), result)
  }

  var kept = @times[village]
  if move.removed is some(removed)
      and journeys.get(village, removed).seconds <= kept.seconds < journeys.cutoff {
    kept = journeys.shortest(village, @stops.filter(stop => stop != removed))
  }

  added = move.added else return kept
  quicker(kept, journeys.get(village, added))
}

// Returns the stop that looks nearest to a village after a move, if that time is only a bound.
pub fn Layout.doubtful_stop(self, village: Size, move: Move, journeys: Journeys) -> Size {
  claim moved(@stops, move).has(result)

  time = @time_after(village, move, journeys)
  if move.added is some(added) and journeys.get(village, added) == time { return added }
  @stops.first_where(stop => stop != move.removed and journeys.get(village, stop) == time)
    else panic("a bound comes from one of the stops")
}

// Asks for exact times until the layout is settled.
pub fn Layout.settle(edit self, request: Request, edit journeys: Journeys) {
  proved require @is_sound(request, journeys)
  claim @stops == old @stops and journeys.refines(old journeys)
  claim if succeeds { journeys.records_answers(old journeys) }
  claim if fails wrong { journeys.confirms(wrong) }
  claim before Travel.exact_time(from, to) { (old journeys).may_ask(from, to) }
  claim if succeeds { @is_sound(request, journeys) and @is_settled(request) }

  doubtful = @doubtful_villages(request)
  for at, village in doubtful {
    while not @times[village].is_exact {
      decreases (journeys.bounds_left(), if @times[village].is_exact { 0 } else { 1 })
      invariant @is_sound(request, journeys) and journeys.refines(old journeys)
      invariant every other, time in @times {
        time.is_exact or request.residents[other] == 0 or doubtful[at..].has(other)
      }

      @set_time(village, journeys.refine_shortest(village, @stops), request)
    }
  }
}

// Asks for exact times until it's known that the goal is met, or else by how many people it's
// missed.
pub fn Layout.settle_shortfall(edit self, request: Request, edit journeys: Journeys) {
  proved require @is_sound(request, journeys) and request.goal is not none
  proved require request.target < journeys.cutoff
  claim @stops == old @stops and journeys.refines(old journeys)
  claim if succeeds { journeys.records_answers(old journeys) }
  claim if fails wrong { journeys.confirms(wrong) }
  claim before Travel.exact_time(from, to) { (old journeys).may_ask(from, to) }
  claim if succeeds {
    @is_sound(request, journeys) and @knows_shortfall(request, journeys)
  }

  var at_risk = request.residents.sum(count => Int(count))
  for village, residents in request.residents {
    invariant journeys.refines(old journeys) and journeys.records_answers(old journeys)
    invariant @stops == old @stops and @is_sound(request, journeys)
    invariant @knows_reach(village, request, journeys)
    invariant at_risk == @most_beyond(village, request)

    proof shortfall_is_known(self, village, request, journeys)
    if request.is_goal_met(at_risk) { return }
    spec earlier = self
    if residents > 0 and @reaches(village, request, edit journeys) { at_risk -= residents }
    proof one_more_is_checked(earlier, self, village, request)
  }

  proof shortfall_is_known(self, request.residents.size, request, journeys)
}

// Returns whether a village has a stop within the target. It asks for no exact time once one is
// known to be, even if another may be nearer.
fn Layout.reaches(edit self, village: Size, request: Request, edit journeys: Journeys) -> Bool {
  proved require @is_sound(request, journeys) and village < @times.size
  proved require request.target < journeys.cutoff
  claim @stops == old @stops and journeys.refines(old journeys)
  claim if succeeds { journeys.records_answers(old journeys) }
  claim if fails wrong { journeys.confirms(wrong) }
  claim before Travel.exact_time(from, to) { (old journeys).may_ask(from, to) }
  claim if succeeds {
    @is_sound(request, journeys)
      and (every other, time in @times { other == village or time == (old @times)[other] })
      and result == (@times[village].seconds <= request.target)
      and (not result or @surely_reaches(village, request, journeys))
  }

  while not request.is_beyond_target(@times[village].seconds) {
    decreases (journeys.bounds_left(), if @times[village].is_exact { 0 } else { 1 })
    invariant journeys.refines(old journeys) and journeys.records_answers(old journeys)
    invariant @is_sound(request, journeys)

    if @stops.any(stop => journeys.get(village, stop).is_surely_within(request.target)) {
      return true
    }

    @set_time(village, journeys.refine_shortest(village, @stops), request)
  }

  false
}

// Catches up with an exact time for a village. A settled layout has nothing to learn from one.
pub fn Layout.refresh(edit self, village: Size, request: Request, journeys: Journeys) {
  proved require @is_sound(request, journeys)
  claim @is_sound(request, journeys) and @updates(old self, request)

  if @times[village].is_exact or request.residents[village] == 0 { return }
  @set_time(village, journeys.shortest(village, @stops), request)
}

// Lists the villages whose bounds count toward the score, starting with those whose exact times are
// likeliest to rule the layout out.
pub fn Layout.doubtful_villages(self, request: Request) -> List<Size> {
  proved require @times.size == request.residents.size
  claim every village, time in @times {
    time.is_exact or request.residents[village] == 0 or result.has(village)
  }

  claim if result.is_empty() { @is_settled(request) }

  var villages = List<Size>()
  for village, time in @times {
    if not time.is_exact and request.residents[village] > 0 { villages.push(village) }
  }

  villages.sort_by(village => -likely_rise(village, @times[village].seconds, request))
  villages
}

// Does the same for a layout that a move has led to. With a goal, a move stands or falls by who it
// brings within the target, so those villages come first.
pub fn Layout.doubtful_since(self, earlier: Layout, request: Request) -> List<Size> {
  proved require @times.size == request.residents.size
  claim if result.is_empty() { @is_settled(request) }

  var villages = @doubtful_villages(request)
  if request.goal is none { return villages }
  villages.sort_by(village => {
    is_brought_within = @times[village].seconds <= request.target < earlier.times[village].seconds
    if is_brought_within { 0 } else { 1 }
  })

  villages
}

// Guesses how much a village's exact time will add to the total. A bound's error tends to grow with
// the journey, but can't take it past the cutoff.
fn likely_rise(village: Size, bound: Seconds, request: Request) -> i128 {
  person_seconds(request.residents[village], min(bound, request.cutoff - bound))
}

fn Layout.set_time(edit self, village: Size, time: Estimate, request: Request) {
  require village < @times.size
  claim @stops == old @stops and @times == (old @times).with_item_at(village, time)
  claim if (old self).is_scored(request) { @is_scored(request) }

  was = @times[village].seconds
  @times[village] = time
  if time.seconds != was {
    others = @score.minus(request.village_score(village, was))
    @score = others.plus(request.village_score(village, time.seconds))
  }
}
