// Picks which village to ask about next. A village is *in doubt* if it has residents, and its time
// is only a bound. The order changes how many exact times a plan costs, but never the plan.

import ./journeys { Journeys, Seconds }
import ./layout { Layout }
import ./moves { Move }
import ./request { Request, person_seconds }

// The villages in doubt for each move, during one choice. It's for one layout, which each method
// has to be given.
//
// The lead changes at almost every exact time, and a recheck costs a pass over the villages. So
// what it finds is kept, in one list for the site that a move adds and another for the stop that it
// removes. Each serves other moves too.
pub type Doubts {
  // Villages that are in doubt once a site is added, or none is, before any stop is removed.
  by_site: Map<Size?, Shortlist>,
  // The villages with residents that have each stop as their nearest, from the largest down.
  // They can change until the layout is settled.
  by_stop: Map<Size, List<Size>>,
  // How many of its stop's villages each move has passed as exact.
  passed: Map<Move, Size>,
}

// It has its first village last, and is whole if it had room for them all.
data Shortlist { villages: List<Size>, is_whole: Bool }

// A shortlist has room for a fixed share of the villages, so the number of rechecks doesn't grow
// with them. A larger share only trades memory for speed.
const villages_per_place = 16

pub fn Doubts.new() -> Doubts { Doubts { by_site: Map(), by_stop: Map(), passed: Map() } }

// Returns a village whose bound counts toward the move's score, if there is one.
pub fn Doubts.next(
  edit self,
  move: Move,
  layout: Layout,
  request: Request,
  journeys: Journeys,
) -> Size? {
  proved require layout.nearest.size == request.residents.size
  claim if result is none { layout.is_exact_but_for([], move, request, journeys) }

  @next_listed(move, layout, request, journeys) else @recheck(move, layout, request, journeys)
}

// Returns the more urgent of the site's next village and the stop's, or none if the lists have run
// out. They can miss a village, so only a recheck can say that none is left.
fn Doubts.next_listed(
  edit self,
  move: Move,
  layout: Layout,
  request: Request,
  journeys: Journeys,
) -> Size? {
  edit shortlist = try @by_site.get(move.added)
  for_site = shortlist.next(move, layout, journeys)
  if for_site is none and not shortlist.is_whole { return none }

  for_stop = @next_for_stop(move, layout, request, journeys)
  first = for_site else return for_stop
  second = for_stop else return first
  is_second_more_urgent = urgency(second, move, layout, request, journeys)
    > urgency(first, move, layout, request, journeys)
  if is_second_more_urgent { second } else { first }
}

fn Shortlist.next(edit self, move: Move, layout: Layout, journeys: Journeys) -> Size? {
  while @villages.last() is some(village) {
    if is_in_doubt(village, move, layout, journeys) { return village }
    _ = @villages.pop()
  }

  none
}

fn Doubts.next_for_stop(
  edit self,
  move: Move,
  layout: Layout,
  request: Request,
  journeys: Journeys,
) -> Size? {
  stop = try move.removed
  villages = @by_stop.get_or_insert_by(stop, () => villages_of(stop, layout, request))
  edit passed = @passed.get_or_insert(move, 0)
  while passed < villages.size {
    if is_in_doubt(villages[passed], move, layout, journeys) { return villages[passed] }
    passed += 1
  }

  none
}

// Looks at every village, and starts both of the move's lists afresh.
fn Doubts.recheck(
  edit self,
  move: Move,
  layout: Layout,
  request: Request,
  journeys: Journeys,
) -> Size? {
  proved require layout.nearest.size == request.residents.size
  claim if result is none { layout.is_exact_but_for([], move, request, journeys) }

  doubtful = doubtful_villages(move, layout, request, journeys)
  first = try doubtful.first()

  shared = doubtful.filter(
    village => is_in_doubt(village, Move { ..move, removed: none }, layout, journeys)
  )
  places = request.residents.size.ceil_div(villages_per_place)
  @by_site[move.added] = Shortlist {
    villages: shared.first_items(places).reversed(),
    is_whole: shared.size <= places,
  }

  if move.removed is some(stop) { _ = @by_stop.swap_remove(stop) }
  _ = @passed.swap_remove(move)
  first
}

fn villages_of(stop: Size, layout: Layout, request: Request) -> List<Size> {
  var villages = List<Size>()
  for village, two in layout.nearest {
    if two.first.stop == stop and request.residents[village] > 0 { villages.push(village) }
  }

  villages.sort_by(village => -Int(request.residents[village]))
  villages
}

fn is_in_doubt(village: Size, move: Move, layout: Layout, journeys: Journeys) -> Bool {
  not layout.way_after(village, move, journeys).time.is_exact
}

// Lists the villages that would be in doubt after a move, starting with those whose exact times are
// likeliest to rule it out.
fn doubtful_villages(
  move: Move,
  layout: Layout,
  request: Request,
  journeys: Journeys,
) -> List<Size> {
  proved require layout.nearest.size == request.residents.size
  claim layout.is_exact_but_for(result, move, request, journeys)

  var villages = List<Size>()
  for village, residents in request.residents {
    if residents > 0 and is_in_doubt(village, move, layout, journeys) { villages.push(village) }
  }

  villages.sort_by(village => -urgency(village, move, layout, request, journeys))
  villages
}

// Lists the villages that are in doubt as the layout stands, starting with those whose exact times
// are likely to add the most to its score.
pub fn unsettled_villages(layout: Layout, request: Request) -> List<Size> {
  proved require layout.nearest.size == request.residents.size
  claim every village, two in layout.nearest {
    two.first.time.is_exact or request.residents[village] == 0 or result.has(village)
  }

  var villages = List<Size>()
  for village, residents in request.residents {
    if residents > 0 and not layout.time(village).is_exact { villages.push(village) }
  }

  villages.sort_by(village => -likely_rise(village, layout.time(village).seconds, request))
  villages
}

// Guesses how much a village's exact time will count against a move.
fn urgency(
  village: Size,
  move: Move,
  layout: Layout,
  request: Request,
  journeys: Journeys,
) -> i128 {
  bound = layout.way_after(village, move, journeys).time.seconds
  rise = likely_rise(village, bound, request)

  // With a goal, a move stands or falls by who it brings within the target. No rise is as large.
  is_brought_within =
    request.goal is not none and bound <= request.target < layout.time(village).seconds
  if is_brought_within { rise + (1 << 64) } else { rise }
}

// A bound's error tends to grow with the journey, but can't take it past the cutoff.
fn likely_rise(village: Size, bound: Seconds, request: Request) -> i128 {
  person_seconds(request.residents[village], min(bound, request.cutoff - bound))
}
