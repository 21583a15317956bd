// Lemmas on what a swap saves, village by village.

part of candidates

// What a move takes off one part of the score.
spec fn saving_in(
  measure: Measure,
  request: Request,
  journeys: Journeys,
  stops: [Size],
  move: Move,
) -> Int {
  match measure {
    :seconds => saving(request, journeys, stops, move)
    :people_beyond =>
      beyond(request, journeys, stops) - beyond(request, journeys, moved(stops, move))
  }
}

// What a move saves the first `count` villages.
spec fn saving_among(
  count: Int,
  measure: Measure,
  request: Request,
  journeys: Journeys,
  stops: [Size],
  move: Move,
) -> Int {
  opaque

  claim count != 0 or result == 0

  if count > request.residents.size { return 0 }
  range_list(0, count).sum(
    village => request.residents[village]
      * measure.of(time_to(journeys, village, stops), request.target)
  )
    - range_list(0, count).sum(
      village => request.residents[village]
        * measure.of(time_to(journeys, village, moved(stops, move)), request.target)
    )
}

proof fn saving_adds_up(
  measure: Measure,
  request: Request,
  journeys: Journeys,
  stops: [Size],
  move: Move,
) {
  claim saving_in(measure, request, journeys, stops, move)
    == saving_among(request.residents.size, measure, request, journeys, stops, move)
}

// After a swap, a village has the new site, and its second nearest stop if the nearest was removed.
proof fn one_village_swaps(
  village: Size,
  measure: Measure,
  option: TwoNearest,
  site: Size,
  at: Size,
  stops: [Size],
  request: Request,
  journeys: Journeys,
) {
  require village < request.residents.size
    and at < stops.size
    and option.is_right(village, stops, journeys)

  spec move = Move { added: site, removed: stops[at] }
  spec least = min(
    journeys.known(village, site).seconds,
    if at == option.at { option.second } else { option.first },
  )
  claim saving_among(village + 1, measure, request, journeys, stops, move)
    <= saving_among(village, measure, request, journeys, stops, move)
      + request.residents[village] * (
        Int(measure.of(option.first, request.target)) - measure.of(least, request.target)
      )

  prove every stop in moved(stops, move) { least <= journeys.known(village, stop).seconds }
}
