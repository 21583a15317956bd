// Keeps a village's two nearest stops. A move removes one stop at most, so they give the village's
// time after any move, however many stops there are.

import ./journeys { Estimate, Journeys, Seconds }

// A stop, and what's known of the journey there. Having no stop takes exactly the cutoff.
pub data Way { stop: Size?, time: Estimate }

// It leads to one of the stops, and its time is no more than the table's, or the same if it's
// exact.
spec fn Way.is_real(self, village: Int, stops: [Size], journeys: Journeys) -> Bool {
  stop = @stop else return @time == Estimate { seconds: journeys.cutoff, is_exact: true }
  known = journeys.known(village, stop)
  stops.has(stop) and @time.seconds <= known.seconds and (not @time.is_exact or @time == known)
}

// Returns the stop to ask about, for a way whose time is only a bound.
pub fn Way.doubtful_stop(self) -> Size { @stop else panic("a bound comes from one of the stops") }

// The stop that looks nearest, and the one that would if that were removed. `resume_at` is the
// place among the stops where a refresh starts to look, which only affects its speed.
pub data TwoNearest { first: Way, second: Way, resume_at: Size = 0 }

// Both ways are real, and no other stop can be nearer than the second.
pub spec fn TwoNearest.is_sound(self, village: Int, stops: [Size], journeys: Journeys) -> Bool {
  @is_real(village, stops, journeys) and every stop in stops {
    stop == @first.stop or @second.time.seconds <= journeys.known(village, stop).seconds
  }
}

spec fn TwoNearest.is_real(self, village: Int, stops: [Size], journeys: Journeys) -> Bool {
  @first.is_real(village, stops, journeys)
    and @second.is_real(village, stops, journeys)
    and (@first.stop is none or @first.stop != @second.stop)
    and not @second.time.beats(@first.time)
    and @second.time.seconds <= journeys.cutoff
}

// Both ways are real, and the first has the table's latest time, which beats having no stop.
pub spec fn TwoNearest.is_fresh(self, village: Int, stops: [Size], journeys: Journeys) -> Bool {
  @is_real(village, stops, journeys)
    and if @first.stop is some(stop) {
      @first.time == journeys.known(village, stop) and @first.time.seconds < journeys.cutoff
    }
}

// The stop is the first, or else doesn't beat the second.
pub spec fn TwoNearest.has_ranked(self, stop: Size, village: Int, journeys: Journeys) -> Bool {
  stop == @first.stop or not journeys.known(village, stop).beats(@second.time)
}

fn TwoNearest.unserved(cutoff: Seconds) -> TwoNearest {
  nowhere = Way { stop: none, time: Estimate { seconds: cutoff, is_exact: true } }
  TwoNearest { first: nowhere, second: nowhere }
}

pub fn TwoNearest.among(stops: [Size], village: Size, journeys: Journeys) -> TwoNearest {
  claim result.is_sound(village, stops, journeys) and result.is_fresh(village, stops, journeys)
  claim every stop in stops { result.has_ranked(stop, village, journeys) }

  var found = TwoNearest.unserved(journeys.cutoff)
  for stop in stops {
    invariant found.is_fresh(village, stops, journeys)

    found.consider(stop, journeys.get(village, stop))
  }

  found
}

// Catches up with an exact time to either stop.
//
// Times only rise, so nothing can beat two stops that look as near as these did. When the bounds
// all tie, each stop is asked about in turn, and this saves a look at every other for each answer.
pub fn TwoNearest.refreshed(self, stops: [Size], village: Size, journeys: Journeys) -> TwoNearest {
  proved require @is_sound(village, stops, journeys)
  claim result.is_sound(village, stops, journeys)
  claim result.first.time.seconds >= @first.time.seconds
  claim if @first.time.is_exact { result.first.time == @first.time }

  var found = TwoNearest.unserved(journeys.cutoff)
  if @first.stop is some(stop) { found.consider(stop, journeys.get(village, stop)) }
  if @second.stop is some(stop) { found.consider(stop, journeys.get(village, stop)) }
  for at in @resume_at..stops.size {
    found.consider(stops[at], journeys.get(village, stops[at]))
    if found.second.time == @second.time and found.first.time == @first.time {
      return TwoNearest { ..found, resume_at: at }
    }
  }

  for at, stop in stops.first_items(@resume_at) {
    invariant found.is_fresh(village, stops, journeys)
    invariant every seen, other in stops {
      at <= seen < @resume_at or found.has_ranked(other, village, journeys)
    }

    found.consider(stop, journeys.get(village, stop))
  }

  found
}

pub inline fn TwoNearest.consider(edit self, stop: Size, time: Estimate) {
  if not time.beats(@second.time) or stop == @first.stop { return }
  @second = Way { stop, time }
  if time.beats(@first.time) { swap(edit @first, edit @second) }
}

// Returns the nearest way that's left if a stop is removed.
pub fn TwoNearest.without(self, removed: Size?) -> Way {
  if removed is not none and removed == @first.stop { @second } else { @first }
}
