// What a tally adds up, and lemmas on it.

part of tally

spec fn Reliance.without(self, removed: Size?) -> Seconds {
  if removed is not none and removed == @stop { @fallback } else { @seconds }
}

spec fn total_without(removed: Size?, villages: [Reliance], request: Request) -> Int {
  opaque
  if villages.size != request.residents.size { return 0 }
  range_list(0, request.residents.size)
    .sum(village => request.residents[village] * villages[village].without(removed))
}

spec fn beyond_without(removed: Size?, villages: [Reliance], request: Request) -> Int {
  opaque
  if villages.size != request.residents.size { return 0 }
  range_list(0, request.residents.size)
    .sum(village => if villages[village].without(removed) > request.target {
      Int(request.residents[village])
    } else {
      0
    })
}

proof fn one_village_changes(village: Size, now: Reliance, villages: [Reliance], request: Request) {
  require village < villages.size and villages.size == request.residents.size

  spec changed = villages.with_item_at(village, now)
  claim every removed: Size? {
    total_without(removed, changed, request)
        - request.village_score(village, now.without(removed)).total_seconds
      == total_without(removed, villages, request)
        - request.village_score(village, villages[village].without(removed)).total_seconds
  }

  claim every removed: Size? {
    beyond_without(removed, changed, request)
        - request.village_score(village, now.without(removed)).beyond_target
      == beyond_without(removed, villages, request)
        - request.village_score(village, villages[village].without(removed)).beyond_target
  }
}

// No move is made to look worse than it is.
pub proof fn tally_is_hopeful(
  tally: Tally,
  move: Move,
  kind: Kind,
  layout: Layout,
  request: Request,
  journeys: Journeys,
) {
  require layout.is_sound(request, journeys)
    and tally.is_for(move.added, kind, layout, request, journeys)

  spec found = if move.removed is some(stop) {
    tally.losses.by_stop.get(stop)
  } else {
    some(nothing)
  }

  claim if found is some(loss) {
    tally.score.total_seconds + loss.total_seconds
        <= total(request, journeys, moved(layout.stops, move))
      and tally.score.beyond_target + loss.beyond_target
        <= beyond(request, journeys, moved(layout.stops, move))
  }

  prove every village, reliance in tally.villages {
    reliance.without(move.removed) <= time_to(journeys, village, moved(layout.stops, move))
  }

  prove total_without(move.removed, tally.villages, request)
    <= total(request, journeys, moved(layout.stops, move))
  prove beyond_without(move.removed, tally.villages, request)
    <= beyond(request, journeys, moved(layout.stops, move))
}
