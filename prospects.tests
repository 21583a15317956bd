import random
import ./doubts { Doubts }
import ./helpers { Timetable, request_for, route }
import ./request { Site }
import ./settle { settle }

// The proofs only say that a kept score is never too bad. One that's too good would have the search
// pay for exact times for a move that has already lost.
test "each kept score is what a recheck would find, after any exact times" (seed: u32) {
  var rng = random.new(seed)
  residents = List.filled_by(12, _ => u32(rng.below(4)))
  request = Request { ..request_for(residents, List.filled(6, Site.candidate), 4), goal: 0 }

  // Times come in steps of 10 s, to make ties with each other, the target and the cutoff.
  routes = residents.map(_ => request.sites.map(_ => {
    tens = rng.below(12)
    route(u32(10 * rng.below(tens + 1)), u32(10 * tens))
  }))

  kind = each(Kind.all)
  additions: List<Size?> = if kind is :drop { [none] } else { [1, 3, 5] }
  removals: List<Size?> = if kind is :addition { [none] } else { [0, 2, 4] }
  moves = removals.flat_map(removed => additions.map(added => Move { added, removed }))
  with Travel = Timetable { routes } {
    var journeys = Journeys.new(12, 6, request.cutoff)
    var layout = Layout.new([4, 0, 2], request, journeys)

    // The search only tries swaps on a settled layout.
    if kind is :swap or each(true, false) { settle(edit layout, request, edit journeys) }

    var prospects = Prospects.new(kind, layout, request, journeys), doubts = Doubts.new()
    for site in additions.filter_map(added => added) {
      prospects.by_site[site] = prospects.base.with_site(site, layout, request, journeys)
    }

    for _ in 0..40 {
      move = moves[rng.below(moves.size)]
      village = doubts.next(move, layout, request, journeys) else continue
      prospects.ask(move, village, edit layout, request, edit journeys)
      expect layout.score == Layout.new(layout.stops, request, journeys).score
      for other in moves {
        stops = layout.after(other, request, journeys).stops
        tally = if other.added is some(site) { prospects.by_site[site] } else { prospects.base }
        expect tally.score_without(other.removed) == Layout.new(stops, request, journeys).score
      }
    }
  }
}
