// Lists the moves that are worth a look, each with the most that it could save.

import ./journeys { Journeys, Seconds }
import ./layout { Layout, Move }
import ./request { Request, person_seconds }

// A move, and the most that it could take off the total.
pub data Candidate { move: Move, saving: i128 }

pub fn ranks_before(a: Candidate, b: Candidate) -> Bool {
  if a.saving != b.saving { return a.saving > b.saving }
  if a.move.added != b.move.added { return a.move.added < b.move.added }
  a.move.removed is some(first) and b.move.removed is some(second) and first < second
}

// Lists every site, as if it could save the whole total. Its first recheck finds a real bound.
pub fn additions(layout: Layout, request: Request) -> List<Candidate> {
  List.filled_by(request.sites.size, site => Candidate {
    move: Move { added: site, removed: none },
    saving: layout.score.total_seconds,
  })
}

// Lists the swaps that may lower the total, without asking for any exact time.
//
// A swap saves what its new site gains, less what's lost by the villages that used the old stop.
// Each village uses only one stop, so a single pass finds a site's loss against every stop.
pub fn swaps(layout: Layout, request: Request, journeys: Journeys) -> List<Candidate> {
  var found = List<Candidate>()
  if layout.stops.all(stop => request.sites[stop] is :required) { return found }

  options =
    List.filled_by(request.residents.size, village => two_nearest(village, layout, journeys))
  for site, row in journeys.by_site {
    var gain: i128 = 0, losses = List.filled(layout.stops.size, i128(0))
    for village, option in options {
      residents = request.residents[village]
      seconds = row[village].seconds
      if seconds < option.first {
        gain += person_seconds(residents, option.first - seconds)
      } else {
        losses[option.at] += person_seconds(residents, min(seconds, option.second) - option.first)
      }
    }

    for at, stop in layout.stops {
      move = Move { added: site, removed: stop }
      if gain > losses[at] and layout.allows(move, request) {
        found.push(Candidate { move, saving: gain - losses[at] })
      }
    }
  }

  found
}

// A village's times to its nearest stop and to the next, as far as they're known. `at` is the
// nearest one's position in the layout. If no stop is any use, both times are the cutoff.
data TwoNearest { at: Size, first: Seconds, second: Seconds }

fn two_nearest(village: Size, layout: Layout, journeys: Journeys) -> TwoNearest {
  var best = TwoNearest { at: 0, first: journeys.cutoff, second: journeys.cutoff }
  for at, stop in layout.stops {
    seconds = journeys.get(village, stop).seconds
    if seconds < best.first {
      best = TwoNearest { at, first: seconds, second: best.first }
    } else {
      best.second = min(best.second, seconds)
    }
  }

  best
}
