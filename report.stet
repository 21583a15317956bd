// Works out what a set of stops means for each village.

import ./journeys { Assignment, Journeys }
import ./request { Request, Score }
import ./search { Step }

// A stop, and how many residents have it as their nearest.
pub data Stop { site: Size, residents: Int }

pub data Plan {
  // The stops, in order of site number.
  stops: List<Stop>,
  // Each village's nearest stop, or none if the village is unserved.
  nearest: List<Assignment?>,
  unserved_residents: Int,
  // The villages that are beyond the target, in order, including those that are unserved.
  villages_beyond_target: List<Size>,
  score: Score,
  // How the stops were chosen, starting from the required ones.
  steps: List<Step>,
}

pub fn report(request: Request, edit journeys: Journeys, sites: [Size], steps: [Step]) -> Plan {
  claim if succeeds { result.stops.map(stop => stop.site) == sites }

  var nearest = List<Assignment?>()
  for village in 0..request.residents.size { nearest.push(journeys.assign(village, sites)) }

  var stops = sites.map(site => Stop { site, residents: 0 }), unserved_residents = 0
  for village, assignment in nearest {
    if assignment is some(found) {
      at = sites.find(found.site) else panic("a village is only assigned to a stop")
      stops[at].residents += request.residents[village]
    } else {
      unserved_residents += request.residents[village]
    }
  }

  times = nearest.map(assignment => assignment?.seconds else request.cutoff)
  var villages_beyond_target = List<Size>()
  for village, seconds in times {
    if request.is_beyond_target(seconds) { villages_beyond_target.push(village) }
  }

  Plan {
    stops,
    nearest,
    unserved_residents,
    villages_beyond_target,
    score: request.score(times),
    steps,
  }
}
