// Works out what a set of stops means for each village.

import ./journeys { Assignment, Journeys, Seconds, Travel, was_timed }
import ./lists { ascends_below }
import ./moves { Step }
import ./outcome { Outcome }
import ./request { Request, Score }

// A stop, and how many residents have it as their nearest.
pub data Stop { site: Size, residents: Int }

pub data Plan {
  // The stops, in order of site number.
  stops: List<Stop>,
  // The sites of the stops that aren't running, whether they're required or not, in order.
  to_open: List<Size>,
  // The sites of the running stops that the plan doesn't have, in order.
  to_close: List<Size>,
  // Each village's nearest stop, or none if the village is unserved.
  nearest: List<Assignment?>,
  unserved_residents: Int,
  // The villages that are beyond the target, in order, including those that are unserved.
  villages_beyond_target: List<Size>,
  score: Score,
  // How the stops were chosen, starting from the required and the running ones. A later step may
  // undo an earlier one, so these aren't the changes to make.
  steps: List<Step>,
  // How the plan stands to the request's goal, or none if it had no goal.
  outcome: Outcome?,
}

pub spec fn Plan.sites(self) -> List<Size> { @stops.map(stop => stop.site) }

// Closing and opening the listed sites turns the running stops into exactly the plan's. Only a
// running stop is closed, and only another site is opened, so no site is on both lists.
pub spec fn Plan.lists_the_changes(self, request: Request) -> Bool {
  (every site: Size {
    stays = request.running.has(site) and not @to_close.has(site)
    @sites().has(site) == (stays or @to_open.has(site))
  })
    and (every site in @to_close { request.running.has(site) })
    and (every site in @to_open { not request.running.has(site) })
    and ascends_below(@to_open, request.sites.size)
    and ascends_below(@to_close, request.sites.size)
}

// Each village's time as the score counts it.
pub spec fn Plan.times(self, request: Request) -> List<Seconds> {
  @nearest.map(assignment => assignment?.seconds else request.cutoff)
}

// Each resident is counted where their village is assigned, and the counts add up to everyone.
pub spec fn Plan.counts_everyone_once(self, request: Request) -> Bool {
  villages = request.residents.size
  @nearest.size == villages
    and (every stop in @stops {
      stop.residents == residents_at(stop.site, request, @nearest, villages)
    })
    and @unserved_residents == residents_at(none, request, @nearest, villages)
    and @stops.sum(stop => stop.residents) + @unserved_residents == request.residents.sum()
}

// How many residents of the first `count` villages are assigned to a site, or to none.
spec fn residents_at(site: Size?, request: Request, nearest: [Assignment?], count: Int) -> Int {
  if count > nearest.size or count > request.residents.size { return 0 }
  range_list(0, count).sum(village => if nearest[village]?.site == site {
    Int(request.residents[village])
  } else {
    0
  })
}

// A village is only sent to one of the plan's stops, and only if that's nearer than the cutoff.
pub spec fn Plan.assigns_only_stops(self, request: Request) -> Bool {
  every assignment in @nearest {
    if assignment is some(found) { @sites().has(found.site) and found.seconds < request.cutoff }
  }
}

// A village is listed exactly when it has no stop within the target time.
pub spec fn Plan.lists_everyone_beyond(self, request: Request) -> Bool {
  every village, assignment in @nearest {
    is_within = assignment is some(found) and found.seconds <= request.target
    @villages_beyond_target.has(village) == not is_within
  }
}

// Each village has its nearest stop, by the times in the table.
pub spec fn Plan.assigns_nearest(self, journeys: Journeys) -> Bool {
  every village, assignment in @nearest { journeys.is_nearest(village, @sites(), assignment) }
}

// Each time that's shown is one that `exact_time` gave for that very journey.
pub spec fn Plan.shows_exact_times(self) -> Bool {
  every village, assignment in @nearest {
    if assignment is some(found) { was_timed(village, found.site, found.seconds) }
  }
}

// The plan has an outcome exactly when the request has a goal, and its verdict fits the plan.
pub spec fn Plan.judges_goal(self, request: Request) -> Bool {
  outcome = @outcome else return request.goal is none
  outcome.is_fair(request, @score.beyond_target)
}

pub fn report(request: Request, edit journeys: Journeys, sites: [Size], steps: [Step]) -> Plan {
  proved require request.is_valid()
    and journeys.cutoff == request.cutoff
    and sites.is_sorted()
    and every site in sites { site < request.sites.size and sites.count_of(site) == 1 }
  claim journeys.refines(old journeys)
  claim if succeeds { journeys.records_answers(old journeys) }
  claim if fails wrong { journeys.confirms(wrong) }
  claim before Travel.exact_time(from, to) { (old journeys).may_ask(from, to) }
  claim if succeeds {
    result.sites() == sites
      and result.steps == steps
      and result.lists_the_changes(request)
      and result.counts_everyone_once(request)
      and result.lists_everyone_beyond(request)
      and ascends_below(result.villages_beyond_target, request.residents.size)
      and request.is_score_of(result.times(request), result.score)
      and result.assigns_nearest(journeys)
      and result.judges_goal(request)
      and (if result.outcome is some(outcome) { outcome.is_settled(request, journeys) })
  }

  var nearest = List<Assignment?>()
  for village in 0..request.residents.size { nearest.push(journeys.assign(village, sites)) }

  prove every village, assignment in nearest { journeys.is_nearest(village, sites, assignment) }
  spec assigned = journeys
  (stops, unserved_residents) = count_residents(request, sites, nearest)
  times = nearest.map(assignment => assignment?.seconds else request.cutoff)
  score = request.score(times)

  // This comes last, since the times that were needed anyway show that most villages are in reach.
  outcome = if request.goal is none {
    none
  } else {
    Outcome.find(request, score.beyond_target, edit journeys)
  }

  prove journeys.refines(assigned)
  prove every village, assignment in nearest { journeys.is_nearest(village, sites, assignment) }
  Plan {
    stops,
    to_open: sites_only_in(sites, request.running, request),
    to_close: sites_only_in(request.running, sites, request),
    nearest,
    unserved_residents,
    villages_beyond_target: villages_beyond_target(request, times),
    score,
    steps,
    outcome,
  }
}

// Lists the sites that are in the first list and not in the second.
fn sites_only_in(first: [Size], second: [Size], request: Request) -> List<Size> {
  claim ascends_below(result, request.sites.size)
  claim every site in 0..request.sites.size {
    result.has(site) == (first.has(site) and not second.has(site))
  }

  wanted = Set.of(first).difference(Set.of(second))
  var sites = List<Size>()
  for site in 0..request.sites.size {
    if wanted.has(site) { sites.push(site) }
  }

  sites
}

// Returns each stop with its residents, and how many are unserved.
fn count_residents(request: Request, sites: [Size], nearest: [Assignment?]) -> (List<Stop>, Int) {
  require nearest.size == request.residents.size
  proved require every site in sites { sites.count_of(site) == 1 }
  claim result.0.map(stop => stop.site) == sites
  claim every stop in result.0 {
    stop.residents == residents_at(stop.site, request, nearest, nearest.size)
  }

  claim result.1 == residents_at(none, request, nearest, nearest.size)
  claim result.0.sum(stop => stop.residents) + result.1 == request.residents.sum()

  var stops = sites.map(site => Stop { site, residents: 0 }), unserved = 0
  for village, assignment in nearest {
    invariant stops.size == sites.size and every at, stop in stops { stop.site == sites[at] }
    invariant every stop in stops {
      stop.residents == residents_at(stop.site, request, nearest, village)
    }

    invariant unserved == residents_at(none, request, nearest, village)
    invariant stops.sum(stop => stop.residents) + unserved == request.residents[..village].sum()

    if assignment is some(found) {
      at = sites.find(found.site) else panic("a village is only assigned to a stop")
      stops[at].residents += request.residents[village]
    } else {
      unserved += request.residents[village]
    }
  }

  (stops, unserved)
}

fn villages_beyond_target(request: Request, times: [Seconds]) -> List<Size> {
  claim every village, seconds in times { result.has(village) == (seconds > request.target) }
  claim ascends_below(result, times.size)

  var villages = List<Size>()
  for village, seconds in times {
    if request.is_beyond_target(seconds) { villages.push(village) }
  }

  villages
}
