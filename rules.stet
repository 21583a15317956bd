// Says which steps the search has to take, in words that share no code with it.

import ./layout { Move }
import ./request { Request }
import ./search { Step }

pub spec fn moved(stops: [Size], move: Move) -> [Size] {
  stops.filter(stop => stop != move.removed) + [move.added]
}

// A move adds a site that isn't a stop. It needs room in the budget, or else removes a stop that
// isn't required.
pub spec fn is_allowed(request: Request, stops: [Size], move: Move) -> Bool {
  move.added < request.sites.size
    and not stops.has(move.added)
    and if move.removed is some(stop) {
      stops.has(stop) and stop < request.sites.size and request.sites[stop] is :candidate
    } else {
      stops.size < request.max_stops
    }
}

// The stops that some steps lead to, starting from the required ones.
pub spec fn stops_after(request: Request, steps: [Step]) -> [Size] {
  last = steps.last() else return required_among(request, request.sites.size)
  moved(stops_after(request, steps[..steps.size - 1]), last.change)
}

// The required stops among the first `count` sites.
pub spec fn required_among(request: Request, count: Size) -> [Size] {
  if count == 0 or count > request.sites.size { return [] }
  earlier = required_among(request, count - 1)
  if request.sites[count - 1] is :required { earlier + [count - 1] } else { earlier }
}

pub spec fn are_allowed(request: Request, steps: [Step]) -> Bool {
  every at, step in steps {
    is_allowed(request, stops_after(request, steps[..at]), step.change)
  }
}
