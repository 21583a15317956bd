// Chooses the stops, by making the best addition until the budget is spent, and then the best swap
// until none helps.

import ./candidates { Candidate, ranks_before }
import ./journeys { Journeys }
import ./layout { Layout, Move }
import ./request { Request, Score }

// A move that was made, and the score after it.
pub data Step { change: Move, score: Score }

// A settled layout, and the steps that led to it from the required stops.
pub type Search { pub readonly layout: Layout, pub readonly steps: List<Step> }

// The stops are permitted, the score is their true one, every step improved on the one before, and
// the last of them led here.
pub spec fn Search.is_sound(self, request: Request, journeys: Journeys) -> Bool {
  request.permits(@layout.stops)
    and @layout.is_sound(request, journeys)
    and @layout.is_settled(request)
    and only_improves(@steps)
    and (@steps.is_empty() or @steps[@steps.size - 1].score == @layout.score)
}

pub spec fn only_improves(steps: [Step]) -> Bool {
  every at in 1..steps.size { improves(steps[at].score, steps[at - 1].score) }
}

pub spec fn improves(score: Score, earlier: Score) -> Bool {
  score.total_seconds < earlier.total_seconds and score.beyond_target <= earlier.beyond_target
}

pub fn Search.new(request: Request, edit journeys: Journeys) -> Search {
  proved require request.is_valid()
  claim journeys.refines(old journeys)
  claim if succeeds { result.is_sound(request, journeys) }

  var layout = Layout.new(request.required_stops(), request, journeys)
  _ = layout.settle(none, request, edit journeys)
  Search { layout, steps: [] }
}

// Adds stops until the budget is spent, or no site would save anyone any time.
pub fn Search.add_stops(edit self, request: Request, edit journeys: Journeys) {
  proved require @is_sound(request, journeys)
  claim journeys.refines(old journeys)
  claim if succeeds { @is_sound(request, journeys) }

  // One queue serves every round. What a site would save only shrinks as other stops are added, so
  // its old figure is still an upper bound.
  var queue = Heap.of(candidates.additions(@layout, request), ranks_before)
  while @layout.stops.size < request.max_stops {
    choice = choose(edit queue, @layout, request, edit journeys) else return
    @accept(choice)
  }
}

// Swaps stops for other sites while that lowers the total without leaving more people beyond the
// target.
pub fn Search.swap_stops(edit self, request: Request, edit journeys: Journeys) {
  proved require @is_sound(request, journeys)
  claim journeys.refines(old journeys)
  claim if succeeds { @is_sound(request, journeys) }

  loop {
    // Removing a stop can make any other site more useful, so each round needs a new queue.
    var queue = Heap.of(candidates.swaps(@layout, request, journeys), ranks_before)
    choice = choose(edit queue, @layout, request, edit journeys) else return
    @accept(choice)
  }
}

fn Search.accept(edit self, take choice: Choice) {
  proved require improves(choice.layout.score, @layout.score)

  @steps.push(Step { change: choice.candidate.move, score: choice.layout.score })
  @layout = choice.layout
}

// A candidate whose saving is exact, and the settled layout that it leads to.
data Choice { candidate: Candidate, layout: Layout }

spec fn Choice.can_follow(self, layout: Layout, request: Request, journeys: Journeys) -> Bool {
  request.permits(@layout.stops)
    and @layout.is_sound(request, journeys)
    and @layout.is_settled(request)
    and improves(@layout.score, layout.score)
}

// Returns the least that a candidate has to save to be chosen over the best one so far.
fn saving_needed(candidate: Candidate, best: Choice?) -> i128 {
  rival = best?.candidate else return 1
  wins_tie = ranks_before(Candidate { ..candidate, saving: rival.saving }, rival)
  if wins_tie { rival.saving } else { rival.saving + 1 }
}

// Returns the candidate that saves the most without leaving more people beyond the target, or none
// if there's none that saves anything. It only rechecks those that could beat the best so far, and
// puts them back in the queue with tighter bounds.
fn choose(
  edit queue: Heap<Candidate>,
  layout: Layout,
  request: Request,
  edit journeys: Journeys,
) -> Choice? {
  proved require request.permits(layout.stops) and layout.is_sound(request, journeys)
  claim journeys.refines(old journeys)
  claim if succeeds {
    if result is some(choice) { choice.can_follow(layout, request, journeys) }
  }

  now = layout.score
  var best: Choice? = none
  while queue.peek() is some(top) {
    invariant if best is some(choice) {
      choice.candidate.saving > 0 and choice.can_follow(layout, request, journeys)
    }

    candidate = copy top
    needed = saving_needed(candidate, best)
    if candidate.saving < needed { break }
    queue.pop(ranks_before)
    if not layout.allows(candidate.move, request) { continue }

    // Once the saving has shrunk by an eighth, another candidate probably leads, so this one goes
    // back in the queue before more exact times are spent on it. Going back at every small change
    // would save few more of them, and each return costs a pass over the villages.
    wanted = max(needed, candidate.saving - candidate.saving / 8)
    limit = Score { ..now, total_seconds: now.total_seconds - wanted }
    var trial = layout.after(candidate.move, request, journeys)
    wins = trial.settle(limit, request, edit journeys)
    if trial.score.beyond_target > now.beyond_target { continue }

    rechecked = Candidate { ..candidate, saving: now.total_seconds - trial.score.total_seconds }
    queue.push(rechecked, ranks_before)
    if wins { best = Choice { candidate: rechecked, layout: trial } }
  }

  best
}
