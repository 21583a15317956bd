// Lemmas on what a swap saves, village by village.

part of candidates

// What a move saves the first `count` villages.
spec fn saving_among(
  count: Int,
  request: Request,
  journeys: Journeys,
  stops: [Size],
  move: Move,
) -> Int {
  opaque

  claim count != 0 or result == 0

  if count > request.residents.size { return 0 }
  range_list(0, count)
      .sum(village => request.residents[village] * time_to(journeys, village, stops))
    - range_list(0, count)
      .sum(village => request.residents[village] * time_to(journeys, village, moved(stops, move)))
}

proof fn saving_adds_up(request: Request, journeys: Journeys, stops: [Size], move: Move) {
  claim saving(request, journeys, stops, move)
    == saving_among(request.residents.size, request, journeys, stops, move)
}

// After a swap, a village has the new site, and its second nearest stop if the nearest was removed.
proof fn one_village_swaps(
  village: Size,
  option: TwoNearest,
  site: Size,
  at: Size,
  stops: [Size],
  request: Request,
  journeys: Journeys,
) {
  require village < request.residents.size
    and at < stops.size
    and option.is_right(village, stops, journeys)

  spec move = Move { added: site, removed: stops[at] }
  spec least = min(
    journeys.known(village, site).seconds,
    if at == option.at { option.second } else { option.first },
  )
  claim saving_among(village + 1, request, journeys, stops, move)
    <= saving_among(village, request, journeys, stops, move)
      + request.residents[village] * (option.first - least)

  prove every stop in moved(stops, move) { least <= journeys.known(village, stop).seconds }
}
