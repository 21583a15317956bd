// What's known so far of the journey from each village to each site. This is the only module that
// calls the travel models.
//
// Every function that can ask for an exact time passes the same four claims up to `plan`. They're
// those of `refines`, `records_answers`, `confirms` and `may_ask`.

pub type Seconds = u32

// The caller's bus and road models. Villages and sites are numbered from 0.
pub port Travel {
  // Returns a time that the journey can't beat. It's asked once for every village and site, so it
  // has to be quick. The closer it is to the exact time, the fewer exact times are needed.
  lower_bound(village: Size, site: Size) readonly -> Seconds

  // Returns how long the journey takes, or none if there's no route. It's asked at most once for a
  // village and a site.
  exact_time(village: Size, site: Size) readonly -> Seconds?
}

// A journey turned out to be quicker than its lower bound. Other journeys were ruled out by their
// bounds alone, so the plan couldn't be trusted.
pub data BoundTooHigh { village: Size, site: Size, bound: Seconds, exact: Seconds }

pub BoundTooHigh is Shown {
  fn text(self) -> Text {
    "village {@village} is {@exact} s from site {@site}, but its lower bound was {@bound} s"
  }
}

// The models gave both of these times for the journey, and the bound is the higher.
pub spec fn BoundTooHigh.is_real(self) -> Bool {
  @exact < @bound
    and was_timed(@village, @site, @exact)
    and any Travel.lower_bound(village, site) returned bound {
      village == @village and site == @site and bound == @bound
    }
}

// Each exact time so far has been at least its journey's bound.
pub spec fn no_bound_was_beaten() -> Bool {
  every Travel.exact_time(village, site) returned answer {
    not any Travel.lower_bound(from, to) returned bound {
      from == village and to == site and bound > (answer else bound)
    }
  }
}

// A journey's time, or else a lower bound on it. All journeys that reach the cutoff are equally
// useless, so they count as taking exactly that long.
pub data Estimate { seconds: Seconds, is_exact: Bool }

// Says whether a journey looks quicker than another. An exact time wins a tie with a bound, since
// the other journey can't beat it.
pub fn Estimate.beats(self, other: Estimate) -> Bool {
  @seconds < other.seconds or (@seconds == other.seconds and @is_exact and not other.is_exact)
}

pub type Journeys { pub readonly cutoff: Seconds, pub readonly by_site: List<List<Estimate>> }
  claim every row in @by_site {
    every time in row { time.seconds <= @cutoff }
  }

// The same as `get`, for claims. A journey that isn't in the table is useless.
pub spec fn Journeys.known(self, village: Int, site: Int) -> Estimate {
  is_listed = 0 <= site < @by_site.size and 0 <= village < @by_site[site].size
  if is_listed { @by_site[site][village] } else { Estimate { seconds: @cutoff, is_exact: true } }
}

// Since `earlier`, the only changes are bounds that became exact times, and none of those is lower.
pub spec fn Journeys.refines(self, earlier: Journeys) -> Bool {
  @cutoff == earlier.cutoff and every village: Int, site: Int {
    was = earlier.known(village, site)
    now = @known(village, site)
    now == was or (not was.is_exact and now.is_exact and now.seconds >= was.seconds)
  }
}

proof fn refining_twice(first: Journeys, second: Journeys, third: Journeys) {
  about second.refines(first), third.refines(second)
  claim if second.refines(first) and third.refines(second) { third.refines(first) }
}

// The table has just what `lower_bound` answered, up to the cutoff.
pub spec fn Journeys.records_bounds(self) -> Bool {
  (every site, row in @by_site {
    every village in 0..row.size {
      any Travel.lower_bound(from, to) returned _ { from == village and to == site }
    }
  })
    and every Travel.lower_bound(village, site) returned bound {
      @known(village, site) == bounded(bound, @cutoff)
    }
}

spec fn bounded(bound: Seconds, cutoff: Seconds) -> Estimate {
  Estimate { seconds: min(bound, cutoff), is_exact: bound >= cutoff }
}

// Since `earlier`, each answer from `exact_time` has replaced a bound, and nothing else has
// changed.
pub spec fn Journeys.records_answers(self, earlier: Journeys) -> Bool {
  (every Travel.exact_time(village, site) returned answer {
    not earlier.known(village, site).is_exact and @known(village, site) == @exactly(answer)
  })
    and every village: Int, site: Int {
      @known(village, site) == earlier.known(village, site)
        or any Travel.exact_time(from, to) returned _ { from == village and to == site }
    }
}

// `exact_time` has given this time for the journey.
pub spec fn was_timed(village: Int, site: Int, seconds: Seconds) -> Bool {
  any Travel.exact_time(from, to) returned answer {
    from == village and to == site and answer == seconds
  }
}

// The table has the journey's bound, and `exact_time` has given a lower time.
pub spec fn Journeys.confirms(self, wrong: BoundTooHigh) -> Bool {
  wrong.exact < wrong.bound
    and @known(wrong.village, wrong.site) == Estimate { seconds: wrong.bound, is_exact: false }
    and was_timed(wrong.village, wrong.site, wrong.exact)
}

// The table has only a bound for the journey, and `exact_time` hasn't been asked about it since.
pub spec fn Journeys.may_ask(self, village: Size, site: Size) -> Bool {
  not @known(village, site).is_exact and Travel.exact_time(village, site) never called
}

spec fn Journeys.exactly(self, answer: Seconds?) -> Estimate {
  Estimate { seconds: min(answer else @cutoff, @cutoff), is_exact: true }
}

// How many journeys could still be asked about.
pub spec fn Journeys.bounds_left(self) -> Int {
  opaque

  claim result >= 0

  @by_site.sum(row => row.count(time => not time.is_exact))
}

pub spec fn Journeys.has_size(self, village_count: Int, site_count: Int) -> Bool {
  @by_site.size == site_count and every row in @by_site { row.size == village_count }
}

// The table has an exact time for every journey, and the models have been right about it: no bound
// was above the time here, and each exact time was the same. If the caller's bounds are right, this
// is true of the table that working out every time would give.
pub spec fn Journeys.could_be_true(self) -> Bool {
  (every village: Int, site: Int { @known(village, site).is_exact })
    and (every Travel.lower_bound(village, site) returned bound {
      min(bound, @cutoff) <= @known(village, site).seconds
    })
    and every Travel.exact_time(village, site) returned answer {
      @known(village, site) == @exactly(answer)
    }
}

// Gets a lower bound for every journey.
pub fn Journeys.new(village_count: Size, site_count: Size, cutoff: Seconds) -> Journeys {
  claim result.cutoff == cutoff
  claim result.has_size(village_count, site_count) and result.records_bounds()

  // A bound never passes for the exact time of a useful journey.
  claim every village: Int, site: Int {
    if result.known(village, site).is_exact { result.known(village, site).seconds == cutoff }
  }

  var by_site = List<List<Estimate>>()
  for site in 0..site_count {
    invariant every Travel.lower_bound(from, to) returned bound {
      to < site and from < village_count and by_site[to][from] == bounded(bound, cutoff)
    }

    var row = List<Estimate>()
    row.reserve(village_count)
    for village in 0..village_count {
      invariant every Travel.lower_bound(from, to) returned bound {
        if to == site {
          from < village and row[from] == bounded(bound, cutoff)
        } else {
          to < site and from < village_count and by_site[to][from] == bounded(bound, cutoff)
        }
      }

      bound = Travel.lower_bound(village, site)
      row.push(Estimate { seconds: min(bound, cutoff), is_exact: bound >= cutoff })
    }

    by_site.push(row)
  }

  Journeys { cutoff, by_site }
}

pub fn Journeys.get(self, village: Size, site: Size) -> Estimate { @by_site[site][village] }

// Replaces a journey's lower bound with its exact time.
pub fn Journeys.make_exact(edit self, village: Size, site: Size) {
  require not @get(village, site).is_exact
  claim @refines(old self)
  claim if succeeds { @records_answers(old self) }
  claim if fails wrong { @confirms(wrong) }
  claim before Travel.exact_time(from, to) { (old self).may_ask(from, to) }
  claim Travel.exact_time.calls.size <= 1
  claim if succeeds { @bounds_left() < (old self).bounds_left() }
  claim if succeeds {
    last Travel.exact_time(village, site) returned answer
      and @known(village, site) == @exactly(answer)
  }

  claim every other_village: Int, other_site: Int {
    (other_village == village and other_site == site)
      or @known(other_village, other_site) == (old self).known(other_village, other_site)
  }

  bound = @get(village, site).seconds
  exact = Travel.exact_time(village, site) else @cutoff
  if exact < bound { fail BoundTooHigh { village, site, bound, exact } }
  @by_site[site][village] = Estimate { seconds: min(exact, @cutoff), is_exact: true }
}

// A village's nearest stop, and the exact time of the journey there.
pub data Assignment { site: Size, seconds: Seconds }

// The assignment is to a stop, with an exact time under the cutoff. No stop can be nearer, or as
// near with a lower number. Or else there's no assignment, and no stop can be nearer than the
// cutoff.
pub spec fn Journeys.is_nearest(
  self,
  village: Int,
  stops: [Size],
  assignment: Assignment?,
) -> Bool {
  found = assignment else return every stop in stops { @known(village, stop).seconds >= @cutoff }
  stops.has(found.site)
    and found.seconds < @cutoff
    and @known(village, found.site) == Estimate { seconds: found.seconds, is_exact: true }
    and every stop in stops {
      (found.seconds, found.site) <= (@known(village, stop).seconds, stop)
    }
}

// Returns the village's nearest stop, or none if no stop is nearer than the cutoff. It asks for an
// exact time only while that stop is the one that looks nearest.
pub fn Journeys.assign(edit self, village: Size, stops: [Size]) -> Assignment? {
  proved require stops.is_sorted()
  claim @refines(old self)
  claim if succeeds { @records_answers(old self) }
  claim if fails wrong { @confirms(wrong) }
  claim before Travel.exact_time(from, to) { (old self).may_ask(from, to) }
  claim if succeeds { @is_nearest(village, stops, result) }

  loop {
    decreases @bounds_left()

    site = try @likely_nearest(village, stops)
    estimate = @get(village, site)
    if estimate.is_exact { return Assignment { site, seconds: estimate.seconds } }
    @make_exact(village, site)
  }
}

// Returns the first of the stops with the lowest estimate, if that's under the cutoff.
fn Journeys.likely_nearest(self, village: Size, stops: [Size]) -> Size? {
  claim if result is some(site) { stops.has(site) and @known(village, site).seconds < @cutoff }
  claim every stop in stops {
    @known(village, stop).seconds
      >= if result is some(site) { @known(village, site).seconds } else { @cutoff }
  }

  claim if stops.is_sorted() and result is some(site) {
    every stop in stops {
      stop >= site or @known(village, stop).seconds > @known(village, site).seconds
    }
  }

  var nearest: Size? = none, lowest = @cutoff
  for site in stops {
    invariant if nearest is some(best) {
      stops.has(best) and lowest == @known(village, best).seconds and lowest < @cutoff
    } else {
      lowest == @cutoff
    }

    seconds = @get(village, site).seconds
    if seconds < lowest { (nearest, lowest) = (site, seconds) }
  }

  nearest
}

// Some site is known to be within the limit, or else none can be.
pub spec fn Journeys.settles_reach(self, village: Int, limit: Seconds, is_within: Bool) -> Bool {
  if is_within {
    any site: Int {
      @known(village, site).is_exact and @known(village, site).seconds <= limit
    }
  } else {
    every site: Int { @known(village, site).seconds > limit }
  }
}

// Returns whether any site at all is within the limit. It asks for no exact time once one is known
// to be, and starts with the sites that look nearest.
pub fn Journeys.has_site_within(edit self, village: Size, limit: Seconds) -> Bool {
  proved require limit < @cutoff
  claim @refines(old self)
  claim if succeeds { @records_answers(old self) }
  claim if fails wrong { @confirms(wrong) }
  claim before Travel.exact_time(from, to) { (old self).may_ask(from, to) }
  claim if succeeds { @settles_reach(village, limit, result) }

  var doubtful = List<Size>()
  for site in 0..@by_site.size {
    invariant every other in doubtful {
      other < site and not @known(village, other).is_exact and doubtful.count_of(other) == 1
    }

    invariant every other in 0..site {
      @known(village, other).seconds > limit or doubtful.has(other)
    }

    time = @get(village, site)
    if time.seconds > limit { continue }
    if time.is_exact { return true }
    doubtful.push(site)
  }

  doubtful.sort_by(site => @get(village, site).seconds)
  for at, site in doubtful {
    invariant @refines(old self)
      and @records_answers(old self)
      and @by_site.size == (old self).by_site.size
    invariant every other in 0..@by_site.size {
      @known(village, other).seconds > limit or doubtful[at..].has(other)
    }

    @make_exact(village, site)
    if @get(village, site).seconds <= limit { return true }
  }

  false
}
