// Lemmas that tie the search's answer to the plan.

part of clinics

// The report finds each village's time afresh, and comes to the score that the search went by.
proof fn scores_agree(found: Plan, layout: Layout, request: Request, journeys: Journeys) {
  require journeys.cutoff == request.cutoff
  require layout.is_sound(request, journeys) and layout.is_settled(request)
  require request.is_score_of(found.times(request), found.score)
  require is_permutation(found.sites(), layout.stops)
  require found.assigns_nearest(journeys)

  claim found.score == layout.score

  prove every village, two in layout.nearest {
    request.residents[village] == 0 or found.times(request)[village] == two.first.time.seconds
  }
}

proof fn sorted_stops_ascend(stops: [Size], request: Request) {
  require request.permits(stops) and stops.is_sorted()
  claim ascends_below(stops, request.sites.size)

  prove every at, stop in stops {
    every earlier in 0..at { stops[earlier] != stop }
  }
}

// A finished search has no spare stop, and its outcome holds whatever the other times are.
proof fn outcome_is_true(
  found: Plan,
  layout: Layout,
  request: Request,
  journeys: Journeys,
  truth: Journeys,
) {
  require truth.refines(journeys) and truth.has_size(request.residents.size, request.sites.size)
  require request.target < truth.cutoff and request.permits(layout.stops)
  require layout.is_sound(request, journeys) and layout.is_settled(request)
  require is_permutation(found.sites(), layout.stops) and found.score == layout.score
  require every move: Move { not helps(request, truth, layout.stops, move) }
  require found.judges_goal(request)
  require if found.outcome is some(outcome) { outcome.is_settled(request, journeys) }
  claim if found.outcome is some(outcome) {
    outcome.lists_out_of_reach(request, truth)
      and has_no_spare_stop(request, truth, found.sites())
      and is_sound_advice(outcome.verdict, request, truth, found.sites())
  }

  if found.outcome is some(outcome) {
    everywhere = every_site(request.sites.size)
    settled_score(layout, request, journeys, truth)
    order_is_ignored(found.sites(), layout.stops, request, truth)
    no_drop_means_no_spare(found.sites(), layout.stops, request, truth)
    stranded_stay_beyond(outcome, request, truth)
    prove every others: List<Size> {
      beyond(request, truth, everywhere) <= beyond(request, truth, others)
    } by {
      slower_is_worse(request, truth, everywhere, truth, others)
    }

    if outcome.verdict is :budget_spent { budget_is_spent(layout.stops, request, truth) }
  }
}

proof fn no_drop_means_no_spare(sites: [Size], stops: [Size], request: Request, table: Journeys) {
  require is_permutation(sites, stops) and request.permits(stops)
  require every move: Move { not helps(request, table, stops, move) }
  claim has_no_spare_stop(request, table, sites)

  order_is_ignored(sites, stops, request, table)
  prove every stop in sites {
    drop = Move { added: none, removed: stop }
    not helps(request, table, stops, drop)
      and beyond(request, table, sites.filter(other => other != stop))
        == beyond(request, table, moved(stops, drop))
  } by {
    order_is_ignored(
      sites.filter(other => other != stop),
      moved(stops, Move { added: none, removed: stop }),
      request,
      table,
    )
  }
}

// With a stop at every site, just the villages that are out of reach are beyond the target.
proof fn stranded_stay_beyond(outcome: Outcome, request: Request, table: Journeys) {
  require request.target < table.cutoff and outcome.lists_out_of_reach(request, table)
  require ascends_below(outcome.villages_out_of_reach, request.residents.size)
  claim residents_of(outcome.villages_out_of_reach, request)
    == beyond(request, table, every_site(request.sites.size))

  listed_residents(outcome.villages_out_of_reach, request.residents.size, request)
  prove every village in 0..request.residents.size {
    outcome.villages_out_of_reach.has(village)
      == (time_to(table, village, every_site(request.sites.size)) > request.target)
  }

  unfold beyond(request, table, every_site(request.sites.size))
}

proof fn listed_residents(villages: [Size], count: Size, request: Request) {
  require ascends_below(villages, count) and count <= request.residents.size
  decreases count
  claim residents_of(villages, request)
    == range_list(0, count)
      .sum(village => if villages.has(village) { Int(request.residents[village]) } else { 0 })

  if count > 0 {
    if villages.last() == count - 1 {
      earlier = villages[..villages.size - 1]
      listed_residents(earlier, count - 1, request)
      prove every village in 0..count - 1 { villages.has(village) == earlier.has(village) }
    } else {
      listed_residents(villages, count - 1, request)
    }
  }
}

// If stops at every site would meet the goal and these don't, then some site would bring somebody
// within the target. So only the budget can have stopped it from being added.
proof fn budget_is_spent(stops: [Size], request: Request, table: Journeys) {
  require request.permits(stops) and request.target < table.cutoff
  require every move: Move { not helps(request, table, stops, move) }
  require request.goal is some(goal)
    and beyond(request, table, every_site(request.sites.size))
      <= goal
      < beyond(request, table, stops)
  claim stops.size == request.max_stops

  if stops.size < request.max_stops {
    prove every village in 0..request.residents.size {
      every site in 0..request.sites.size {
        request.residents[village] == 0
          or time_to(table, village, stops) <= request.target
          or table.known(village, site).seconds > request.target
      }
    } by {
      addition_reaches(village, site, request, table, stops)
      prove not helps(request, table, stops, adding(site))
    }

    unfold beyond(request, table, stops)
    unfold beyond(request, table, every_site(request.sites.size))
  }
}
