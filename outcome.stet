// Says whether a plan meets its goal, and who can't be reached whatever is funded.

import ./journeys { Journeys, Travel }
import ./request { Request }

// A goal that isn't met is out of reach if the villages that are out of reach have more residents
// than it allows. Otherwise more stops would meet it.
pub type Verdict = met | out_of_reach | budget_spent

pub data Outcome {
  verdict: Verdict,
  // The villages with no site at all within the target, whether it's a stop or not, in order.
  villages_out_of_reach: List<Size>,
}

pub fn Outcome.find(request: Request, beyond_target: Int, edit journeys: Journeys) -> Outcome {
  claim journeys.refines(old journeys)
  claim if succeeds { journeys.records_answers(old journeys) }
  claim if fails wrong { journeys.confirms(wrong) }
  claim before Travel.exact_time(from, to) { (old journeys).may_ask(from, to) }

  var villages_out_of_reach = List<Size>()
  for village in 0..request.residents.size {
    if not journeys.has_site_within(village, request.target) { villages_out_of_reach.push(village) }
  }

  out_of_reach = villages_out_of_reach.sum(village => Int(request.residents[village]))
  verdict: Verdict = if request.is_goal_met(beyond_target) {
    :met
  } else if request.is_goal_met(out_of_reach) {
    :budget_spent
  } else {
    :out_of_reach
  }

  Outcome { verdict, villages_out_of_reach }
}
