// What the health service asks for, and how a set of stops is scored against it.

import ./journeys { Seconds }
import ./rules { required_among }

// A place where a clinic could stop. A required one is in every plan.
pub type Site = candidate | required

pub data Request {
  // How many people live in each village.
  residents: List<u32>,
  sites: List<Site>,
  // How many stops can be funded, including the required ones.
  max_stops: Size,
  // A village is beyond the target if its journey takes longer than this.
  target: Seconds,
  // A journey this long is as bad as having no clinic. A village with no stop nearer than this is
  // unserved, and counts in the total at this time. It has to be longer than the target.
  cutoff: Seconds,
  // The most residents who may be left beyond the target. With a goal, stops are funded to bring
  // people within the target, and only until it's met. Without one, they're funded to save time.
  goal: u64? = none,
}

pub type BadRequest = too_many_required | cutoff_within_target

pub BadRequest is Shown {
  fn text(self) -> Text {
    match self {
      :too_many_required => "more stops are required than can be funded"
      :cutoff_within_target => "the cutoff has to be longer than the target"
    }
  }
}

// The stops are different sites, they can all be funded, and they include every required one.
pub spec fn Request.permits(self, stops: [Size]) -> Bool {
  stops.size <= @max_stops
    and (every stop in stops { stop < @sites.size and stops.count_of(stop) == 1 })
    and every site, kind in @sites { kind is :candidate or stops.has(site) }
}

pub spec fn Request.has_journey(self, village: Size, site: Size) -> Bool {
  village < @residents.size and site < @sites.size
}

pub spec fn Request.is_valid(self) -> Bool {
  @sites.count(kind => kind is :required) <= @max_stops and @target < @cutoff
}

pub spec fn BadRequest.is_true_of(self, request: Request) -> Bool {
  match self {
    :too_many_required => request.sites.count(kind => kind is :required) > request.max_stops
    :cutoff_within_target => request.cutoff <= request.target
  }
}

pub fn Request.validate(self) {
  claim succeeds == @is_valid()
  claim if fails reason { reason.is_true_of(self) }

  if @required_stops().size > @max_stops { fail BadRequest.too_many_required }

  // Otherwise people with no clinic would count as being within the target.
  if @cutoff <= @target { fail BadRequest.cutoff_within_target }
}

pub fn Request.required_stops(self) -> List<Size> {
  claim result == required_among(self, @sites.size)
  claim result.size == @sites.count(kind => kind is :required)
  claim if result.size <= @max_stops { @permits(result) }

  var stops = List<Size>()
  for site, kind in @sites {
    if kind is :required { stops.push(site) }
  }

  stops
}

pub data Score {
  // The sum of every resident's journey time, with the cutoff for those who are unserved.
  total_seconds: i128,
  // How many residents are beyond the target, including those who are unserved.
  beyond_target: Int,
}

pub fn Score.plus(self, other: Score) -> Score {
  Score {
    total_seconds: @total_seconds + other.total_seconds,
    beyond_target: @beyond_target + other.beyond_target,
  }
}

pub fn Score.minus(self, other: Score) -> Score {
  Score {
    total_seconds: @total_seconds - other.total_seconds,
    beyond_target: @beyond_target - other.beyond_target,
  }
}

pub fn Request.is_beyond_target(self, seconds: Seconds) -> Bool { seconds > @target }

// Without a goal, there's nothing to meet.
pub fn Request.is_goal_met(self, beyond_target: Int) -> Bool {
  @goal is some(goal) and i128(beyond_target) <= i128(goal)
}

// The score is right for these times, one for each village.
pub spec fn Request.is_score_of(self, times: [Seconds], score: Score) -> Bool {
  villages = range_list(0, @residents.size)
  times.size == @residents.size
    and score.total_seconds == villages.sum(village => @residents[village] * times[village])
    and score.beyond_target == villages.sum(village => if times[village] > @target {
      Int(@residents[village])
    } else {
      0
    })
}

// Scores a journey time for each village.
pub fn Request.score(self, times: [Seconds]) -> Score {
  require times.size == @residents.size
  claim @is_score_of(times, result)

  var score = Score { total_seconds: 0, beyond_target: 0 }
  for village, seconds in times { score = score.plus(@village_score(village, seconds)) }

  score
}

pub fn Request.village_score(self, village: Size, seconds: Seconds) -> Score {
  residents = @residents[village]
  Score {
    total_seconds: person_seconds(residents, seconds),
    beyond_target: if @is_beyond_target(seconds) { residents } else { 0 },
  }
}

pub fn person_seconds(residents: u32, seconds: Seconds) -> i128 { u64(residents) * u64(seconds) }
