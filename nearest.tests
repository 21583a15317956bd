import random
import ./helpers { Timetable, route }
import ./journeys { Travel }

// The proofs allow a time that's too low, which would have the search pay for ones that can't
// matter.
test "a refresh finds the two nearest stops, and an exact time wins a tie" (seed: u32) {
  var rng = random.new(seed)
  routes = List.filled_by(8, _ => {
    seconds = rng.below(6)
    route(u32(rng.below(seconds / 2 + 1)), u32(seconds))
  })

  stops: List<Size> = List.filled_by(routes.size, site => site)
  with Travel = Timetable { routes: [routes] } {
    var journeys = Journeys.new(1, stops.size, 5)
    var two = TwoNearest.among(stops, 0, journeys)
    for _ in 0..30 {
      way = [two.first, two.second][rng.below(2)]
      if way.time.is_exact { continue }
      journeys.make_exact(0, way.doubtful_stop())
      two.resume_at = rng.below(stops.size + 2)
      two = two.refreshed(stops, 0, journeys)

      times = stops
        .map(stop => journeys.get(0, stop))
        .sorted_by(time => (time.seconds, not time.is_exact))
      expect (two.first.time, two.second.time) == (times[0], times[1])
    }
  }
}
