// What a tally adds up, and lemmas on it.

part of tally

spec fn Reliance.without(self, removed: Size?) -> Seconds {
  if removed is not none and removed == @stop { @fallback } else { @seconds }
}

spec fn total_without(removed: Size?, villages: [Reliance], request: Request) -> Int {
  opaque
  if villages.size != request.residents.size { return 0 }
  range_list(0, request.residents.size)
    .sum(village => request.residents[village] * villages[village].without(removed))
}

spec fn beyond_without(removed: Size?, villages: [Reliance], request: Request) -> Int {
  opaque
  if villages.size != request.residents.size { return 0 }
  range_list(0, request.residents.size)
    .sum(village => if villages[village].without(removed) > request.target {
      Int(request.residents[village])
    } else {
      0
    })
}

// Changing one village changes each sum by just that village's share.
spec fn changes_one_share(
  removed: Size?,
  village: Size,
  now: Reliance,
  villages: [Reliance],
  request: Request,
) -> Bool {
  if village >= villages.size or village >= request.residents.size { return true }
  changed = villages.with_item_at(village, now)
  old_share = request.village_score(village, villages[village].without(removed))
  new_share = request.village_score(village, now.without(removed))
  total_without(removed, changed, request) - new_share.total_seconds
      == total_without(removed, villages, request) - old_share.total_seconds
    and beyond_without(removed, changed, request) - new_share.beyond_target
      == beyond_without(removed, villages, request) - old_share.beyond_target
}

proof fn one_village_changes(village: Size, now: Reliance, villages: [Reliance], request: Request) {
  require village < villages.size and villages.size == request.residents.size
  claim every removed: Size? { changes_one_share(removed, village, now, villages, request) } by {
    one_sum_changes(removed, village, now, villages, request)
  }
}

proof fn one_sum_changes(
  removed: Size?,
  village: Size,
  now: Reliance,
  villages: [Reliance],
  request: Request,
) {
  require village < villages.size and villages.size == request.residents.size
  claim changes_one_share(removed, village, now, villages, request)

  changed = villages.with_item_at(village, now)
  others = range_list(0, request.residents.size).without(village)
  prove others.sum(other => request.residents[other] * changed[other].without(removed))
    == others.sum(other => request.residents[other] * villages[other].without(removed))
}

// No move is made to look worse than it is, and one with no time in doubt has its real score.
pub spec fn Tally.rates(
  self,
  move: Move,
  layout: Layout,
  request: Request,
  journeys: Journeys,
) -> Bool {
  found = if move.removed is some(stop) { @losses.by_stop.get(stop) } else { some(nothing) }
  loss = found else return true
  stops = moved(layout.stops, move)
  seconds_off = total(request, journeys, stops) - @score.total_seconds - loss.total_seconds
  people_off = beyond(request, journeys, stops) - @score.beyond_target - loss.beyond_target
  seconds_off >= 0
    and people_off >= 0
    and if layout.is_exact_but_for([], move, request, journeys) {
      seconds_off == 0 and people_off == 0
    }
}

pub proof fn tally_rates(
  tally: Tally,
  move: Move,
  layout: Layout,
  request: Request,
  journeys: Journeys,
) {
  require layout.is_sound(request, journeys)
    and tally.added == move.added
    and tally.is_for(layout, request, journeys)
  claim tally.rates(move, layout, request, journeys)

  stops = moved(layout.stops, move)
  prove every village, two in layout.nearest {
    time = time_after(two, village, move, journeys)
    tally.villages[village].without(move.removed) == time.seconds
      and time.seconds <= time_to(journeys, village, stops)
      and (not time.is_exact or time.seconds == time_to(journeys, village, stops))
  }

  prove total_without(move.removed, tally.villages, request) <= total(request, journeys, stops)
  prove beyond_without(move.removed, tally.villages, request) <= beyond(request, journeys, stops)
  if layout.is_exact_but_for([], move, request, journeys) {
    prove total_without(move.removed, tally.villages, request) == total(request, journeys, stops)
    prove beyond_without(move.removed, tally.villages, request) == beyond(request, journeys, stops)
  }
}
