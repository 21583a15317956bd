// Chooses where mobile clinics should stop.

part proofs/clinics

import ./journeys { BoundTooHigh, Journeys, Travel, no_bound_was_beaten, was_timed }
import ./layout { Layout }
import ./lists { ascends_below }
import ./moves { Move }
import ./outcome { Outcome, every_site, is_sound_advice, residents_of }
import ./proofs/scores {
  adding, addition_reaches, order_is_ignored, settled_score, slower_is_worse,
}
import ./report { Plan, report }
import ./request { BadRequest, Request }
import ./rerun { is_plan_for }
import ./rules {
  are_allowed, beyond, has_no_spare_stop, helps, is_plain_search, moved, stops_after, time_to,
}
import ./search { Search, only_drops_worsen, search_is_plain }

// Another export could go around the rules on what `plan` asks.
claim never uses Travel except [plan]

// Chooses the stops, and says how well they serve each village.
export fn plan(request: Request) -> Plan fails BadRequest | BoundTooHigh {
  // How it ends.
  claim terminates
  claim (fails BadRequest) == not request.is_valid()
  claim if fails BadRequest(reason) { reason.is_true_of(request) }
  claim if fails BadRequest {
    Travel.lower_bound never called and Travel.exact_time never called
  }

  claim if fails BoundTooHigh(wrong) { wrong.is_real() }
  claim if succeeds { no_bound_was_beaten() }

  // What the plan says of the stops and the villages.
  claim if succeeds { request.permits(result.sites()) }
  claim if succeeds { result.lists_the_changes(request) }
  claim if succeeds { result.counts_everyone_once(request) }
  claim if succeeds { result.assigns_only_stops(request) }
  claim if succeeds { result.lists_everyone_beyond(request) }
  claim if succeeds {
    ascends_below(result.villages_beyond_target, request.residents.size)
  }

  claim if succeeds { ascends_below(result.sites(), request.sites.size) }
  claim if succeeds { request.is_score_of(result.times(request), result.score) }

  claim if succeeds { result.judges_goal(request) }

  // How the steps lead to it.
  claim if succeeds { are_allowed(request, result.steps) }
  claim if succeeds {
    is_permutation(result.sites(), stops_after(request, result.steps))
  }

  claim if succeeds { only_drops_worsen(result.steps) }
  claim if succeeds {
    result.steps.is_empty() or result.steps[result.steps.size - 1].score == result.score
  }

  // How it stands to the caller's models.
  claim if succeeds { result.shows_exact_times() }
  claim if succeeds {
    every truth: Journeys {
      if is_truth(truth, request) {
        result.assigns_nearest(truth) and is_plain_search(request, truth, result.steps)
      }
    }
  }

  claim if succeeds {
    every truth: Journeys {
      if is_truth(truth, request) and result.outcome is some(outcome) {
        outcome.lists_out_of_reach(request, truth)
          and has_no_spare_stop(request, truth, result.sites())
          and is_sound_advice(outcome.verdict, request, truth, result.sites())
      }
    }
  }

  // This gathers what rerun.stet needs to show that the plan's own stops give it back.
  claim if succeeds {
    every truth: Journeys {
      if is_truth(truth, request) { is_plan_for(request, truth, result) }
    }
  }

  // The models are only asked about real journeys, and never twice about the same one.
  claim before Travel.lower_bound(village, site) {
    request.has_journey(village, site) and Travel.lower_bound(village, site) never called
  }

  claim before Travel.exact_time(village, site) {
    request.has_journey(village, site) and Travel.exact_time(village, site) never called
  }

  request.validate()
  var journeys = Journeys.new(request.residents.size, request.sites.size, request.cutoff)
  spec bounds = journeys
  search = Search.run(request, edit journeys)
  spec chosen = search
  spec searched = journeys
  found = report(request, edit journeys, search.layout.stops.sorted(), search.steps)
  proof scores_agree(found, chosen.layout, request, journeys)
  proof sorted_stops_ascend(found.sites(), request)

  // The table is the bounds with the exact answers written over them, so the truth refines it.
  prove journeys.refines(bounds) and journeys.records_answers(bounds)
  prove every village: Int, site: Int {
    time = journeys.known(village, site)
    if time.is_exact and time.seconds < request.cutoff { was_timed(village, site, time.seconds) }
  }

  // The first of these makes the second a short search.
  prove every truth: Journeys {
    if is_truth(truth, request) { truth.refines(bounds) }
  }

  prove every truth: Journeys {
    if is_truth(truth, request) { truth.refines(journeys) }
  }

  prove every truth: Journeys {
    if truth.refines(searched) { is_plain_search(request, truth, found.steps) }
  } by {
    search_is_plain(chosen, request, searched, truth)
  }

  prove every truth: Journeys {
    if is_truth(truth, request) and found.outcome is some(outcome) {
      outcome.lists_out_of_reach(request, truth)
        and has_no_spare_stop(request, truth, found.sites())
        and is_sound_advice(outcome.verdict, request, truth, found.sites())
    }
  } by {
    outcome_is_true(found, chosen.layout, request, journeys, truth)
  }

  found
}

// The table has an exact time for every journey of the request, and fits all that the models have
// answered. So a claim about every such table is about the real times, if the bounds are right.
spec fn is_truth(truth: Journeys, request: Request) -> Bool {
  truth.cutoff == request.cutoff
    and truth.has_size(request.residents.size, request.sites.size)
    and truth.could_be_true()
}
