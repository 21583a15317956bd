// Proves that a request that's given its own plan's stops gets the same plan back, with no steps
// and nothing to open or close.

part proofs/rerun

import ./journeys { Journeys }
import ./lists { ascends_below }
import ./moves { Move }
import ./proofs/scores { order_is_ignored }
import ./report { Plan }
import ./request { Request }
import ./rules { beyond, helps, is_plain_search, moved, starting_among, stops_after, total }

// What `plan` claims of its result, if the table has the true times.
pub spec fn is_plan_for(request: Request, truth: Journeys, found: Plan) -> Bool {
  request.is_valid()
    and request.permits(found.sites())
    and is_plain_search(request, truth, found.steps)
    and is_permutation(found.sites(), stops_after(request, found.steps))
    and ascends_below(found.sites(), request.sites.size)
    and found.lists_the_changes(request)
    and is_report_for(request, truth, found)
}

spec fn is_report_for(request: Request, truth: Journeys, found: Plan) -> Bool {
  found.assigns_nearest(truth)
    and found.counts_everyone_once(request)
    and found.lists_everyone_beyond(request)
    and ascends_below(found.villages_beyond_target, request.residents.size)
    and request.is_score_of(found.times(request), found.score)
    and found.judges_goal(request)
    and if found.outcome is some(outcome) { outcome.lists_out_of_reach(request, truth) }
}

pub proof fn own_stops_give_the_same_plan(
  request: Request,
  truth: Journeys,
  first: Plan,
  second: Plan,
) {
  require is_plan_for(request, truth, first)

  spec again = Request { ..request, running: first.sites() }
  claim again.is_valid()
  claim if is_plan_for(again, truth, second) {
    second == Plan { ..first, steps: [], to_open: [], to_close: [] }
  }

  start = starting_among(again, request.sites.size)
  starts_from_just(first.sites(), again)
  if is_plan_for(again, truth, second) {
    still_finished(stops_after(request, first.steps), start, request, again, truth)

    prove second.steps.is_empty()
    same_numbers(first.sites(), second.sites(), request.sites.size)
    same_numbers(second.to_open, [], request.sites.size)
    same_numbers(second.to_close, [], request.sites.size)
    stops_decide_the_report(request, truth, first, second)
  }
}
