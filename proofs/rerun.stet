// Lemmas on what depends only on the set of stops.

part of rerun

proof fn starts_from_just(stops: [Size], request: Request) {
  require request.permits(stops) and request.running == stops
  claim is_permutation(starting_among(request, request.sites.size), stops)

  start = starting_among(request, request.sites.size)
  prove every site: Size { start.count_of(site) == stops.count_of(site) }
}

// Whether a move helps doesn't depend on the order of the stops, or on which were running.
proof fn still_finished(
  stops: [Size],
  others: [Size],
  request: Request,
  again: Request,
  table: Journeys,
) {
  require is_permutation(stops, others) and again == Request { ..request, running: again.running }
  require every move: Move { not helps(request, table, stops, move) }
  claim every move: Move { not helps(again, table, others, move) }

  same_score(stops, others, request, again, table)
  prove every move: Move { not helps(again, table, others, move) } by {
    same_score(moved(stops, move), moved(others, move), request, again, table)
  }
}

proof fn same_score(
  stops: [Size],
  others: [Size],
  request: Request,
  again: Request,
  table: Journeys,
) {
  require (every stop in stops { others.has(stop) }) and every other in others { stops.has(other) }
  require again.residents == request.residents and again.target == request.target
  claim beyond(request, table, stops) == beyond(again, table, others)
  claim total(request, table, stops) == total(again, table, others)

  order_is_ignored(stops, others, request, table)
}

proof fn same_numbers(numbers: [Size], others: [Size], limit: Int) {
  require ascends_below(numbers, limit) and ascends_below(others, limit)
  require every number: Size {
    if number < limit { numbers.has(number) == others.has(number) }
  }

  claim numbers == others

  same_members_sorted(numbers, others, (a, b) => a < b)
}

proof fn stops_decide_the_report(request: Request, truth: Journeys, first: Plan, second: Plan) {
  require is_report_for(request, truth, first) and is_report_for(request, truth, second)
  require first.sites() == second.sites()
  claim second
    == Plan { ..first, steps: second.steps, to_open: second.to_open, to_close: second.to_close }

  prove every village, assignment in first.nearest { second.nearest[village] == assignment }

  same_numbers(first.villages_beyond_target, second.villages_beyond_target, request.residents.size)
  if first.outcome is some(outcome) and second.outcome is some(other) {
    same_numbers(outcome.villages_out_of_reach, other.villages_out_of_reach, request.residents.size)
  }
}
