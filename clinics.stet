// Chooses where mobile clinics should stop.

import ./journeys { BoundTooHigh, Journeys }
import ./report { Plan, report }
import ./request { BadRequest, Request }

// Says how well the required stops serve each village.
export fn plan(request: Request) -> Plan fails BadRequest | BoundTooHigh {
  request.validate()
  var journeys = Journeys.new(request.residents.size, request.sites.size, request.cutoff)
  report(request, edit journeys, request.required_stops())
}
