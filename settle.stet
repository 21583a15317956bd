// Finds out enough about the starting stops for moves to be judged against them.

part proofs/settle

import ./doubts { unsettled_villages }
import ./journeys { Journeys, Travel }
import ./layout { Layout }
import ./request { Request }
import ./rules { beyond }

// Asks for exact times until the layout is settled.
pub fn settle(edit layout: Layout, request: Request, edit journeys: Journeys) {
  proved require layout.is_sound(request, journeys)
  claim layout.stops == (old layout).stops and journeys.refines(old journeys)
  claim if succeeds { journeys.records_answers(old journeys) }
  claim if fails wrong { journeys.confirms(wrong) }
  claim before Travel.exact_time(from, to) { (old journeys).may_ask(from, to) }
  claim if succeeds {
    layout.is_sound(request, journeys)
      and layout.is_settled(request)
      and layout.updates(old layout, request)
  }

  doubtful = unsettled_villages(layout, request)
  for at, village in doubtful {
    while not layout.time(village).is_exact {
      decreases journeys.bounds_left()
      invariant layout.is_sound(request, journeys) and journeys.refines(old journeys)
      invariant every other, two in layout.nearest {
        two.first.time.is_exact or request.residents[other] == 0 or doubtful[at..].has(other)
      }

      layout.ask(village, layout.nearest[village].first.doubtful_stop(), request, edit journeys)
    }
  }
}

// Asks for exact times until it's known that the goal is met, or else by how many people it's
// missed.
pub fn settle_shortfall(edit layout: Layout, request: Request, edit journeys: Journeys) {
  proved require layout.is_sound(request, journeys) and request.goal is not none
  proved require request.target < journeys.cutoff
  claim layout.stops == (old layout).stops and journeys.refines(old journeys)
  claim if succeeds { journeys.records_answers(old journeys) }
  claim if fails wrong { journeys.confirms(wrong) }
  claim before Travel.exact_time(from, to) { (old journeys).may_ask(from, to) }
  claim if succeeds {
    layout.is_sound(request, journeys) and layout.knows_shortfall(request, journeys)
  }

  var at_risk = request.residents.sum(count => Int(count))
  for village, residents in request.residents {
    invariant journeys.refines(old journeys) and journeys.records_answers(old journeys)
    invariant layout.stops == (old layout).stops and layout.is_sound(request, journeys)
    invariant knows_reach(layout, village, request, journeys)
    invariant at_risk == most_beyond(layout, village, request)

    proof shortfall_is_known(layout, village, request, journeys)
    if request.is_goal_met(at_risk) { return }
    spec earlier = layout
    if residents > 0 and reaches(edit layout, village, request, edit journeys) {
      at_risk -= residents
    }

    proof one_more_is_checked(earlier, layout, village, request)
  }

  proof shortfall_is_known(layout, request.residents.size, request, journeys)
}

// Returns whether a village has a stop within the target. It asks for no exact time once one is
// known to be, even if another may be nearer.
fn reaches(edit layout: Layout, village: Size, request: Request, edit journeys: Journeys) -> Bool {
  proved require layout.is_sound(request, journeys) and village < layout.nearest.size
  proved require request.target < journeys.cutoff
  claim layout.stops == (old layout).stops and journeys.refines(old journeys)
  claim if succeeds { journeys.records_answers(old journeys) }
  claim if fails wrong { journeys.confirms(wrong) }
  claim before Travel.exact_time(from, to) { (old journeys).may_ask(from, to) }
  claim if succeeds {
    layout.is_sound(request, journeys)
      and (every other, two in layout.nearest {
        other == village or two == (old layout).nearest[other]
      })
      and result == (layout.time(village).seconds <= request.target)
      and (not result or surely_reaches(layout, village, request, journeys))
  }

  while not request.is_beyond_target(layout.time(village).seconds) {
    decreases journeys.bounds_left()
    invariant journeys.refines(old journeys) and journeys.records_answers(old journeys)

    if layout.time(village).is_exact { return true }
    stop = layout.nearest[village].first.doubtful_stop()
    layout.ask(village, stop, request, edit journeys)
    if not request.is_beyond_target(journeys.get(village, stop).seconds) { return true }
  }

  false
}
