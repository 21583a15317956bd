// Picks the next village to ask about for a move, during one choice.
//
// The lead changes at almost every exact time, and a recheck costs a pass over the villages. So
// what it finds is kept, in one list for the site that a move adds and another for the stop that it
// removes. Each serves other moves too.

import ./journeys { Journeys }
import ./layout { Layout }
import ./moves { Move }
import ./request { Request }

// It's for one layout, which each method has to be given.
pub type Doubts {
  // Villages that are in doubt once a site is added, or none is, before any stop is removed.
  by_site: Map<Size?, Shortlist>,
  // The villages with residents that have each stop as their nearest, from the largest down.
  by_stop: Map<Size, List<Size>>,
  // How many of its stop's villages each move has passed as exact.
  passed: Map<Move, Size>,
}

// It has its first village last, and is whole if it had room for them all.
data Shortlist { villages: List<Size>, is_whole: Bool }

// A shortlist has room for a fixed share of the villages, so the number of rechecks doesn't grow
// with them. A larger share only trades memory for speed.
const villages_per_place = 16

pub fn Doubts.new() -> Doubts { Doubts { by_site: Map(), by_stop: Map(), passed: Map() } }

// Returns a village whose bound counts toward the move's score, if there is one.
pub fn Doubts.next(
  edit self,
  move: Move,
  layout: Layout,
  request: Request,
  journeys: Journeys,
) -> Size? {
  proved require layout.nearest.size == request.residents.size
  claim if result is none { layout.is_exact_but_for([], move, request, journeys) }

  edit shortlist = @by_site.get(move.added) else return @recheck(move, layout, request, journeys)
  for_site = shortlist.next(move, layout, journeys)
  if for_site is none and not shortlist.is_whole {
    return @recheck(move, layout, request, journeys)
  }

  for_stop = @next_for_stop(move, layout, request, journeys)
  if for_site is some(first)
      and for_stop is some(second)
      and layout.urgency(second, move, request, journeys)
        > layout.urgency(first, move, request, journeys) {
    return second
  }

  for_site else for_stop else @recheck(move, layout, request, journeys)
}

fn Shortlist.next(edit self, move: Move, layout: Layout, journeys: Journeys) -> Size? {
  while @villages.last() is some(village) {
    if layout.is_in_doubt(village, move, journeys) { return village }
    _ = @villages.pop()
  }

  none
}

fn Doubts.next_for_stop(
  edit self,
  move: Move,
  layout: Layout,
  request: Request,
  journeys: Journeys,
) -> Size? {
  stop = try move.removed
  villages = @by_stop.get_or_insert_by(stop, () => villages_of(stop, layout, request))
  edit passed = @passed.get_or_insert(move, 0)
  while passed < villages.size {
    if layout.is_in_doubt(villages[passed], move, journeys) { return villages[passed] }
    passed += 1
  }

  none
}

fn Doubts.recheck(
  edit self,
  move: Move,
  layout: Layout,
  request: Request,
  journeys: Journeys,
) -> Size? {
  proved require layout.nearest.size == request.residents.size
  claim if result is none { layout.is_exact_but_for([], move, request, journeys) }

  doubtful = layout.doubtful_villages(move, request, journeys)
  first = try doubtful.first()

  shared = doubtful.filter(
    village => layout.is_in_doubt(village, Move { ..move, removed: none }, journeys)
  )
  places = request.residents.size.ceil_div(villages_per_place)
  @by_site[move.added] = Shortlist {
    villages: shared.first_items(places).reversed(),
    is_whole: shared.size <= places,
  }

  // A drop may be tried before the layout is settled, when a stop's villages can still change.
  if move.added is none and move.removed is some(stop) {
    _ = @by_stop.swap_remove(stop)
    _ = @passed.swap_remove(move)
  }

  first
}

fn villages_of(stop: Size, layout: Layout, request: Request) -> List<Size> {
  var villages = List<Size>()
  for village, two in layout.nearest {
    if two.first.stop == stop and request.residents[village] > 0 { villages.push(village) }
  }

  villages.sort_by(village => -Int(request.residents[village]))
  villages
}
