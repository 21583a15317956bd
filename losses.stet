// Keeps what removing each stop would add to a score, and finds the stop that's cheapest to remove.

import ./request { Score }

// The last stop that was found is remembered, since few changes can unseat it.
pub type Losses { pub readonly by_stop: Map<Size, Score>, last_found: Found? }
  claim if @last_found is some(found) { is_cheapest(found.stop, found.room, @by_stop) }

data Found { stop: Size, room: i128 }

// No stop that fits the room loses less time, or as little with a lower number.
pub spec fn is_cheapest(stop: Size, room: Int, by_stop: Map<Size, Score>) -> Bool {
  by_stop.get(stop) is some(least) and every other, loss in by_stop {
    loss.beyond_target > room or (least.total_seconds, stop) <= (loss.total_seconds, other)
  }
}

pub const nothing = Score { total_seconds: 0, beyond_target: 0 }

pub fn Losses.new(stops: [Size]) -> Losses {
  claim every stop: Size { result.by_stop.has(stop) == stops.has(stop) }
  claim every _, loss in result.by_stop { loss == nothing }

  Losses { by_stop: Map.of(stops, stop => (stop, nothing)), last_found: none }
}

// Changes a stop's loss, if it's one of those that are kept.
pub inline fn Losses.add(edit self, stop: Size, change: Score) {
  claim every other: Size { @by_stop.has(other) == (old @by_stop).has(other) }
  claim every other, loss in @by_stop {
    was = (old @by_stop)[other]
    added = if other == stop { change } else { nothing }
    loss.total_seconds == was.total_seconds + added.total_seconds
      and loss.beyond_target == was.beyond_target + added.beyond_target
  }

  has_fallen = change.total_seconds < 0 or change.beyond_target < 0
  if has_fallen or @last_found?.stop == stop { @last_found = none }
  if edit @by_stop.get(stop) is some(loss) { loss = loss.plus(change) }
}

// Returns the stop that loses the least time, of those that put no more than `room` people beyond
// the target.
pub fn Losses.cheapest(edit self, room: i128) -> Size? {
  claim identical(@by_stop, old @by_stop)
  claim if result is some(stop) {
    is_cheapest(stop, room, @by_stop) and @by_stop[stop].beyond_target <= room
  } else {
    every _, loss in @by_stop { loss.beyond_target > room }
  }

  if @last_found is some(found) and @by_stop[found.stop].beyond_target <= room <= found.room {
    return found.stop
  }

  var best: Size? = none, least: i128 = 0
  for stop, loss in @by_stop {
    invariant if best is some(rival) {
      @by_stop.get(rival) is some(its) and its.total_seconds == least and its.beyond_target <= room
    }

    invariant every other, its in @by_stop {
      _rest.has(other)
        or its.beyond_target > room
        or (best is some(rival) and (least, rival) <= (its.total_seconds, other))
    }

    if best is some(rival) and (least, rival) < (loss.total_seconds, stop) { continue }
    if loss.beyond_target <= room { (best, least) = (stop, loss.total_seconds) }
  }

  @last_found = best.map(stop => Found { stop, room })
  best
}
