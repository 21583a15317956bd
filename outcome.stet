// Says whether a plan meets its goal, and who can't be reached whatever is funded.

import ./journeys { Journeys, Travel }
import ./lists { ascends_below }
import ./request { Request }
import ./rules { beyond }

// A goal that isn't met is out of reach if the villages that are out of reach have more residents
// than it allows. Otherwise more stops would meet it.
pub type Verdict = met | out_of_reach | budget_spent

pub data Outcome {
  verdict: Verdict,
  // The villages with no site at all within the target, whether it's a stop or not, in order.
  villages_out_of_reach: List<Size>,
}

// The verdict follows from the count beyond the target and from the list, which has only real
// villages, in order.
pub spec fn Outcome.is_fair(self, request: Request, beyond_target: Int) -> Bool {
  goal = request.goal else return false
  stranded = residents_of(@villages_out_of_reach, request)
  ascends_below(@villages_out_of_reach, request.residents.size) and match @verdict {
    :met => beyond_target <= goal
    :out_of_reach => beyond_target > goal and stranded > goal
    :budget_spent => beyond_target > goal and stranded <= goal
  }
}

pub spec fn residents_of(villages: [Size], request: Request) -> Int {
  villages.sum(village => Int(request.residents.get(village) else 0))
}

// A village is listed exactly when the table has no site within the target for it.
pub spec fn Outcome.lists_out_of_reach(self, request: Request, table: Journeys) -> Bool {
  every village in 0..request.residents.size {
    @villages_out_of_reach.has(village)
      == every site in 0..request.sites.size { table.known(village, site).seconds > request.target }
  }
}

// What the health service would take from each verdict is true, by the table's times.
pub spec fn is_sound_advice(
  verdict: Verdict,
  request: Request,
  table: Journeys,
  stops: [Size],
) -> Bool {
  goal = request.goal else return false
  match verdict {
    :met => beyond(request, table, stops) <= goal
    :out_of_reach => every others: List<Size> { beyond(request, table, others) > goal }
    :budget_spent => stops.size == request.max_stops
      and beyond(request, table, stops) > goal
      and beyond(request, table, every_site(request.sites.size)) <= goal
  }
}

pub spec fn every_site(count: Size) -> [Size] {
  claim every site: Size { result.has(site) == (site < count) }

  if count == 0 { [] } else { every_site(count - 1) + [count - 1] }
}

// The list follows from what's known, so that no other exact time could change it.
pub spec fn Outcome.is_settled(self, request: Request, journeys: Journeys) -> Bool {
  every village in 0..request.residents.size {
    journeys.settles_reach(village, request.target, not @villages_out_of_reach.has(village))
  }
}

pub fn Outcome.find(request: Request, beyond_target: Int, edit journeys: Journeys) -> Outcome {
  proved require request.goal is not none and request.target < journeys.cutoff
  claim journeys.refines(old journeys)
  claim if succeeds { journeys.records_answers(old journeys) }
  claim if fails wrong { journeys.confirms(wrong) }
  claim before Travel.exact_time(from, to) { (old journeys).may_ask(from, to) }
  claim if succeeds {
    result.is_fair(request, beyond_target) and result.is_settled(request, journeys)
  }

  var villages_out_of_reach = List<Size>()
  for village in 0..request.residents.size {
    invariant journeys.refines(old journeys) and journeys.records_answers(old journeys)

    // A later answer can't unsettle a village that's done.
    invariant every done in 0..village {
      journeys.settles_reach(done, request.target, not villages_out_of_reach.has(done))
    }

    if not journeys.has_site_within(village, request.target) { villages_out_of_reach.push(village) }
  }

  out_of_reach = villages_out_of_reach.sum(village => Int(request.residents[village]))
  verdict: Verdict = if request.is_goal_met(beyond_target) {
    :met
  } else if request.is_goal_met(out_of_reach) {
    :budget_spent
  } else {
    :out_of_reach
  }

  Outcome { verdict, villages_out_of_reach }
}
