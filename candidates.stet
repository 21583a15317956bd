// Lists the moves that are worth a look, each with the most that it could do.

part proofs/candidates

import ./journeys { Journeys, Seconds }
import ./layout { Kind, Layout, Move }
import ./proofs/scores { layout_score }
import ./request { Request, Score, person_seconds }
import ./rules { beyond, helps, kind_of, moved, reached, saving, time_to, total }

// A move, and the most that it could do. `saving` is what it takes off the total, so a drop's is
// never above 0. `reached` is how many people an addition for a goal brings within the target, and
// is 0 for any other move.
pub data Candidate { move: Move, reached: Int, saving: i128 }

// Returns what a move does if it takes the score from `now` to `next`, or none if that's no help.
pub fn Candidate.of(move: Move, now: Score, next: Score, request: Request) -> Candidate? {
  gain = now.minus(next)
  if request.goal is not none and move.removed is none {
    if gain.beyond_target <= 0 { return none }
    return Candidate { move, reached: gain.beyond_target, saving: gain.total_seconds }
  }

  is_worthwhile = if move.added is none {
    gain.beyond_target >= 0 or request.is_goal_met(next.beyond_target)
  } else {
    gain.beyond_target >= 0 and gain.total_seconds > 0
  }

  if not is_worthwhile { return none }
  Candidate { move, reached: 0, saving: gain.total_seconds }
}

// The candidates are all of one kind, and no move of that kind is missing or underrated.
pub spec fn covers(
  candidates: [Candidate],
  kind: Kind,
  layout: Layout,
  request: Request,
  journeys: Journeys,
) -> Bool {
  (every candidate in candidates { kind_of(candidate.move) == kind }) and every move: Move {
    if kind_of(move) == kind { is_covered(move, candidates, layout, request, journeys) }
  }
}

// If the move may help, it's among the candidates, and ranked no lower than it may deserve. Its
// saving is measured from the layout's score.
pub spec fn is_covered(
  move: Move,
  candidates: [Candidate],
  layout: Layout,
  request: Request,
  journeys: Journeys,
) -> Bool {
  saved = layout.score.total_seconds - total(request, journeys, moved(layout.stops, move))
  not helps(request, journeys, layout.stops, move) or any candidate in candidates {
    candidate.move == move
      and (candidate.reached, candidate.saving)
        >= (reached(request, journeys, layout.stops, move), saved)
  }
}

pub fn ranks_before(a: Candidate, b: Candidate) -> Bool {
  if a.reached != b.reached { return a.reached > b.reached }
  if a.saving != b.saving { return a.saving > b.saving }
  (a.move.added else 0, a.move.removed else 0) < (b.move.added else 0, b.move.removed else 0)
}

// Lists every site, as if it could reach everyone and save the whole total. Its first recheck finds
// a real bound.
pub fn additions(layout: Layout, request: Request) -> List<Candidate> {
  claim result.size == request.sites.size and every site, candidate in result {
    candidate.move == Move { added: site, removed: none }
      and candidate.reached == layout.score.beyond_target
      and candidate.saving == layout.score.total_seconds
  }

  List.filled_by(request.sites.size, site => Candidate {
    move: Move { added: site, removed: none },
    reached: layout.score.beyond_target,
    saving: layout.score.total_seconds,
  })
}

// Lists every stop, as if dropping it would cost no time. Its first recheck finds a real bound.
pub fn drops(layout: Layout) -> List<Candidate> {
  claim result.size == layout.stops.size and every at, candidate in result {
    candidate
      == Candidate { move: Move { added: none, removed: layout.stops[at] }, reached: 0, saving: 0 }
  }

  layout.stops.map(stop => Candidate {
    move: Move { added: none, removed: stop },
    reached: 0,
    saving: 0,
  })
}

// Lists the swaps that may help, without asking for any exact time.
pub fn swaps(layout: Layout, request: Request, journeys: Journeys) -> List<Candidate> {
  proved require layout.is_sound(request, journeys)
  claim covers(result, :swap, layout, request, journeys)

  proof layout_score(layout, request, journeys)
  var found = List<Candidate>()
  if layout.stops.all(stop => request.sites[stop] is :required) { return found }

  options =
    List.filled_by(request.residents.size, village => two_nearest(village, layout, journeys))
  for site in 0..request.sites.size {
    invariant every move: Move {
      if kind_of(move) is :swap and (move.added else 0) < site {
        is_covered(move, found, layout, request, journeys)
      }
    }

    savings = swap_savings(site, :seconds, options, layout, request, journeys)

    // With a goal, most swaps that save time leave more people beyond the target, and it would be
    // slow to find that out by rechecking each.
    fewer_beyond = if request.goal is none or savings.all(saved => saved <= 0) {
      none
    } else {
      swap_savings(site, :people_beyond, options, layout, request, journeys)
    }

    for at, stop in layout.stops {
      invariant every candidate in found { kind_of(candidate.move) is :swap }
      invariant every done in layout.stops[..at] {
        is_covered(Move { added: site, removed: done }, found, layout, request, journeys)
      }

      move = Move { added: site, removed: stop }
      if fewer_beyond is some(counts) and counts[at] < 0 { continue }
      if savings[at] > 0 and layout.allows(move, request) {
        found.push(Candidate { move, reached: 0, saving: savings[at] })
      }
    }

    prove every move: Move {
      if kind_of(move) is :swap and move.added == site {
        is_covered(move, found, layout, request, journeys)
      }
    }
  }

  found
}

// One of the two parts of a score.
type Measure = seconds | people_beyond

// Returns what one resident's journey adds to this part of the score.
fn Measure.of(self, seconds: Seconds, target: Seconds) -> u32 {
  match self {
    :seconds => seconds
    :people_beyond => if seconds > target { 1 } else { 0 }
  }
}

// Returns the most that a site could take off one part of the score, in place of each stop.
//
// A swap saves what its new site gains, less what's lost by the villages that used the old stop.
// Each village uses only one stop, so a single pass finds a site's loss against every stop.
fn swap_savings(
  site: Size,
  measure: Measure,
  options: [TwoNearest],
  layout: Layout,
  request: Request,
  journeys: Journeys,
) -> List<i128> {
  proved require options.size == request.residents.size
    and every village, option in options { option.is_right(village, layout.stops, journeys) }
  claim result.size == layout.stops.size
  claim every at, stop in layout.stops {
    result[at]
      >= saving_in(measure, request, journeys, layout.stops, Move { added: site, removed: stop })
  }

  row = journeys.by_site[site]
  var gain: i128 = 0, losses = List.filled(layout.stops.size, i128(0))
  for village, option in options {
    invariant losses.size == layout.stops.size and every at, stop in layout.stops {
      gain - losses[at] >= saving_among(village, measure, request, journeys, layout.stops, Move {
        added: site,
        removed: stop,
      })
    }

    residents = request.residents[village]
    seconds = row[village].seconds
    now = measure.of(option.first, request.target)
    if seconds < option.first {
      gain += person_seconds(residents, now - measure.of(seconds, request.target))
    } else {
      next = measure.of(min(seconds, option.second), request.target)
      losses[option.at] += person_seconds(residents, next - now)
    }

    prove every at, stop in layout.stops {
      gain - losses[at]
        >= saving_among(village + 1, measure, request, journeys, layout.stops, Move {
          added: site,
          removed: stop,
        })
    } by {
      one_village_swaps(village, measure, option, site, at, layout.stops, request, journeys)
    }
  }

  prove every stop in layout.stops {
    saving_in(measure, request, journeys, layout.stops, Move { added: site, removed: stop })
      == saving_among(options.size, measure, request, journeys, layout.stops, Move {
        added: site,
        removed: stop,
      })
  } by {
    saving_adds_up(measure, request, journeys, layout.stops, Move { added: site, removed: stop })
  }

  losses.map(loss => gain - loss)
}

// A village's times to its nearest stop and to the next, as far as they're known. `at` is the
// nearest one's position in the layout. If no stop is any use, both times are the cutoff.
data TwoNearest { at: Size, first: Seconds, second: Seconds }

spec fn TwoNearest.is_right(self, village: Int, stops: [Size], journeys: Journeys) -> Bool {
  @first == time_to(journeys, village, stops)
    and @first <= @second <= journeys.cutoff
    and every at, stop in stops {
      at == @at or @second <= journeys.known(village, stop).seconds
    }
}

fn two_nearest(village: Size, layout: Layout, journeys: Journeys) -> TwoNearest {
  claim result.is_right(village, layout.stops, journeys)

  var best = TwoNearest { at: 0, first: journeys.cutoff, second: journeys.cutoff }
  for at, stop in layout.stops {
    seconds = journeys.get(village, stop).seconds
    if seconds < best.first {
      best = TwoNearest { at, first: seconds, second: best.first }
    } else {
      best.second = min(best.second, seconds)
    }
  }

  best
}
