// Lemmas on how many people may be beyond the target, as the villages are checked in turn.

part of settle

spec fn surely_reaches(layout: Layout, village: Int, request: Request, journeys: Journeys) -> Bool {
  any stop in layout.stops {
    journeys.known(village, stop).is_exact
      and journeys.known(village, stop).seconds <= request.target
  }
}

// Each of the first `count` villages is empty, or is known to be beyond the target or within it.
spec fn knows_reach(layout: Layout, count: Int, request: Request, journeys: Journeys) -> Bool {
  count <= layout.nearest.size and count <= request.residents.size and every village in 0..count {
    request.residents[village] == 0
      or layout.nearest[village].first.time.seconds > request.target
      or surely_reaches(layout, village, request, journeys)
  }
}

// The count beyond the target, if it has every village after the first `count`.
spec fn most_beyond(layout: Layout, count: Int, request: Request) -> Int {
  opaque

  claim if count == 0 and layout.nearest.size == request.residents.size {
    result == request.residents.sum(residents => Int(residents))
  }

  if layout.nearest.size != request.residents.size { return 0 }
  range_list(0, request.residents.size)
    .sum(
      village => if village >= count
          or layout.nearest[village].first.time.seconds > request.target {
        Int(request.residents[village])
      } else {
        0
      }
    )
}

proof fn one_more_is_checked(earlier: Layout, layout: Layout, village: Size, request: Request) {
  require village < request.residents.size
  require layout.nearest.size == request.residents.size
    and earlier.nearest.size == layout.nearest.size
  require every other, two in layout.nearest { other == village or two == earlier.nearest[other] }

  spec within = if layout.nearest[village].first.time.seconds > request.target {
    0
  } else {
    Int(request.residents[village])
  }

  claim most_beyond(layout, village + 1, request) == most_beyond(earlier, village, request) - within
}

proof fn shortfall_is_known(layout: Layout, count: Size, request: Request, journeys: Journeys) {
  require layout.is_sound(request, journeys) and knows_reach(layout, count, request, journeys)
  claim if request.goal is some(goal)
      and (count == request.residents.size or most_beyond(layout, count, request) <= goal) {
    layout.knows_shortfall(request, journeys)
  }

  prove every later: Journeys {
    if later.refines(journeys) {
      beyond(request, later, layout.stops) <= most_beyond(layout, count, request)
    }
  }
}
