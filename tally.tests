import random
import ./helpers { request_for, timetable }
import ./journeys { Travel }
import ./request { Site }

test "a tally gives each move the score of the stops that it leads to" (seed: u32) {
  var rng = random.new(seed)
  residents = List.filled_by(12, _ => u32(rng.below(4)))
  request = request_for(residents, List.filled(5, Site.candidate), 4)

  // The bounds come in steps of 10 s, to make ties with each other, the target and the cutoff.
  times = residents.map(_ => request.sites.map(_ => some(u32(20 * rng.below(12)))))
  with Travel = timetable(times) {
    journeys = Journeys.new(12, 5, request.cutoff)
    layout = Layout.new([4, 0, 2], request, journeys)
    move = Move { added: each(none, 1), removed: each(none, 0, 4) }
    var stops = layout.stops.filter(stop => stop != move.removed)
    var tally = Tally.new(:swap, layout, request, journeys)
    if move.added is some(site) {
      stops.push(site)
      tally = tally.with_site(site, layout, request, journeys)
    }

    expect tally.score_without(move.removed) == Layout.new(stops, request, journeys).score
  }
}
