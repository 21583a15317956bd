// Chooses where mobile clinics should stop.

import ./journeys { BoundTooHigh, Journeys }
import ./report { Plan, report }
import ./request { BadRequest, Request }
import ./search { Search }

// Chooses the stops, and says how well they serve each village.
export fn plan(request: Request) -> Plan fails BadRequest | BoundTooHigh {
  claim if succeeds { request.permits(result.stops.map(stop => stop.site)) }

  request.validate()
  var journeys = Journeys.new(request.residents.size, request.sites.size, request.cutoff)
  var search = Search.new(request, edit journeys)
  search.add_stops(request, edit journeys)
  search.swap_stops(request, edit journeys)
  report(request, edit journeys, search.layout.stops.sorted(), search.steps)
}
