// What the health service asks for, and how a set of stops is scored against it.

import ./journeys { Seconds }
import ./rules { starting_among }

// A place where a clinic could stop. A required one is in every plan.
pub type Site = candidate | required

pub data Request {
  // How many people live in each village.
  residents: List<u32>,
  sites: List<Site>,
  // How many stops can be funded, including the required and the running ones.
  max_stops: Size,
  // A village is beyond the target if its journey takes longer than this.
  target: Seconds,
  // A journey this long is as bad as having no clinic. A village with no stop nearer than this is
  // unserved, and counts in the total at this time. It has to be longer than the target.
  cutoff: Seconds,
  // The most residents who may be left beyond the target. With a goal, stops are funded to bring
  // people within the target, and only until it's met. Without one, they're funded to save time.
  goal: u64? = none,
  // The sites that already have a stop, in any order. The plan starts from these and the required
  // ones. A site that's listed twice counts once.
  running: List<Size> = [],
}

pub type BadRequest =
  | too_many_required
  | cutoff_within_target
  | unknown_running_site
  | too_many_running

pub BadRequest is Shown {
  fn text(self) -> Text {
    match self {
      :too_many_required => "more stops are required than can be funded"
      :cutoff_within_target => "the cutoff has to be longer than the target"
      :unknown_running_site => "a running stop isn't one of the sites"
      :too_many_running => "more stops are running or required than can be funded"
    }
  }
}

// The stops are different sites, they can all be funded, and they include every required one.
pub spec fn Request.permits(self, stops: [Size]) -> Bool {
  stops.size <= @max_stops
    and (every stop in stops { stop < @sites.size and stops.count_of(stop) == 1 })
    and every site, kind in @sites { kind is :candidate or stops.has(site) }
}

pub spec fn Request.has_journey(self, village: Size, site: Size) -> Bool {
  village < @residents.size and site < @sites.size
}

pub spec fn Request.is_valid(self) -> Bool {
  @sites.count(kind => kind is :required) <= @max_stops
    and @target < @cutoff
    and (every site in @running { site < @sites.size })
    and starting_among(self, @sites.size).size <= @max_stops
}

pub spec fn BadRequest.is_true_of(self, request: Request) -> Bool {
  match self {
    :too_many_required => request.sites.count(kind => kind is :required) > request.max_stops
    :cutoff_within_target => request.cutoff <= request.target
    :unknown_running_site => any site in request.running { site >= request.sites.size }
    :too_many_running => starting_among(request, request.sites.size).size > request.max_stops
  }
}

pub fn Request.validate(self) {
  claim succeeds == @is_valid()
  claim if fails reason { reason.is_true_of(self) }

  if @sites.count(kind => kind is :required) > @max_stops { fail BadRequest.too_many_required }

  // Otherwise people with no clinic would count as being within the target.
  if @cutoff <= @target { fail BadRequest.cutoff_within_target }
  if @running.any(site => site >= @sites.size) { fail BadRequest.unknown_running_site }

  // No step removes a stop to save money, so the plan could end with more than are funded.
  if @starting_stops().size > @max_stops { fail BadRequest.too_many_running }
}

pub fn Request.starting_stops(self) -> List<Size> {
  claim result == starting_among(self, @sites.size)
  claim if result.size <= @max_stops { @permits(result) }

  running = Set.of(@running)
  var stops = List<Size>()
  for site, kind in @sites {
    if kind is :required or running.has(site) { stops.push(site) }
  }

  stops
}

pub data Score {
  // The sum of every resident's journey time, with the cutoff for those who are unserved.
  total_seconds: i128,
  // How many residents are beyond the target, including those who are unserved.
  beyond_target: Int,
}

pub fn Score.plus(self, other: Score) -> Score {
  Score {
    total_seconds: @total_seconds + other.total_seconds,
    beyond_target: @beyond_target + other.beyond_target,
  }
}

pub fn Score.minus(self, other: Score) -> Score {
  Score {
    total_seconds: @total_seconds - other.total_seconds,
    beyond_target: @beyond_target - other.beyond_target,
  }
}

pub fn Request.is_beyond_target(self, seconds: Seconds) -> Bool { seconds > @target }

// Without a goal, there's nothing to meet.
pub fn Request.is_goal_met(self, beyond_target: Int) -> Bool {
  @goal is some(goal) and i128(beyond_target) <= i128(goal)
}

// The score is right for these times, one for each village.
pub spec fn Request.is_score_of(self, times: [Seconds], score: Score) -> Bool {
  villages = range_list(0, @residents.size)
  times.size == @residents.size
    and score.total_seconds == villages.sum(village => @residents[village] * times[village])
    and score.beyond_target == villages.sum(village => if times[village] > @target {
      Int(@residents[village])
    } else {
      0
    })
}

// Scores a journey time for each village.
pub fn Request.score(self, times: [Seconds]) -> Score {
  require times.size == @residents.size
  claim @is_score_of(times, result)

  var score = Score { total_seconds: 0, beyond_target: 0 }
  for village, seconds in times { score = score.plus(@village_score(village, seconds)) }

  score
}

pub fn Request.village_score(self, village: Size, seconds: Seconds) -> Score {
  residents = @residents[village]
  Score {
    total_seconds: person_seconds(residents, seconds),
    beyond_target: if @is_beyond_target(seconds) { residents } else { 0 },
  }
}

// Returns what's added to the score when a village's time changes.
pub inline fn Request.rise(self, village: Size, was: Seconds, now: Seconds) -> Score {
  @village_score(village, now).minus(@village_score(village, was))
}

pub fn person_seconds(residents: u32, seconds: Seconds) -> i128 { u64(residents) * u64(seconds) }
