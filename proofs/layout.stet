// Lemmas on how many people may be beyond the target, as the villages are checked in turn.

part of layout

spec fn Layout.surely_reaches(self, village: Int, request: Request, journeys: Journeys) -> Bool {
  any stop in @stops {
    journeys.known(village, stop).is_exact
      and journeys.known(village, stop).seconds <= request.target
  }
}

// Each of the first `count` villages is empty, or is known to be beyond the target or within it.
spec fn Layout.knows_reach(self, count: Int, request: Request, journeys: Journeys) -> Bool {
  count <= @nearest.size and count <= request.residents.size and every village in 0..count {
    request.residents[village] == 0
      or @nearest[village].first.time.seconds > request.target
      or @surely_reaches(village, request, journeys)
  }
}

// The count beyond the target, if it has every village after the first `count`.
spec fn Layout.most_beyond(self, count: Int, request: Request) -> Int {
  opaque

  claim if count == 0 and @nearest.size == request.residents.size {
    result == request.residents.sum(residents => Int(residents))
  }

  if @nearest.size != request.residents.size { return 0 }
  range_list(0, request.residents.size)
    .sum(village => if village >= count or @nearest[village].first.time.seconds > request.target {
      Int(request.residents[village])
    } else {
      0
    })
}

proof fn one_more_is_checked(earlier: Layout, layout: Layout, village: Size, request: Request) {
  require village < request.residents.size
  require layout.nearest.size == request.residents.size
    and earlier.nearest.size == layout.nearest.size
  require every other, two in layout.nearest { other == village or two == earlier.nearest[other] }

  spec within = if layout.nearest[village].first.time.seconds > request.target {
    0
  } else {
    Int(request.residents[village])
  }

  claim layout.most_beyond(village + 1, request) == earlier.most_beyond(village, request) - within
}

proof fn shortfall_is_known(layout: Layout, count: Size, request: Request, journeys: Journeys) {
  require layout.is_sound(request, journeys) and layout.knows_reach(count, request, journeys)
  claim if request.goal is some(goal)
      and (count == request.residents.size or layout.most_beyond(count, request) <= goal) {
    layout.knows_shortfall(request, journeys)
  }

  prove every later: Journeys {
    if later.refines(journeys) {
      beyond(request, later, layout.stops) <= layout.most_beyond(count, request)
    }
  }
}

pub proof fn shortfall_stays_known(
  earlier: Layout,
  layout: Layout,
  request: Request,
  journeys: Journeys,
  later: Journeys,
) {
  require layout.updates(earlier, request) and later.refines(journeys)
  claim if earlier.knows_shortfall(request, journeys) { layout.knows_shortfall(request, later) }
}
