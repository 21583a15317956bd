//! Plans for generated regions, and checks the plans against the travel models themselves.
mod plain;
mod requests;

use planner::{Region, Rng};
use requests::{sites_of, with_goal};
use stet_clinics::{
    plan, stet::BoxError, Assignment, Outcome, Plan, Request, Site, Travel, Verdict,
};

fn check(region: &Region, request: &Request, found: &Plan) {
    let stops = sites_of(found);
    let required = request.sites.iter().position(|site| *site == Site::Required).unwrap();
    assert!(stops.contains(&required));
    match found.outcome.as_ref().map(|outcome| &outcome.verdict) {
        None | Some(Verdict::BudgetSpent) => assert_eq!(stops.len(), request.max_stops),
        Some(Verdict::Met | Verdict::OutOfReach) => assert!(stops.len() <= request.max_stops),
    }

    let mut next_year = request.running.clone();
    next_year.retain(|site| !found.to_close.contains(site));
    next_year.extend(&found.to_open);
    next_year.sort();
    assert_eq!(next_year, stops);

    let mut beyond = Vec::new();
    for village in 0..request.residents.len() {
        let nearest = stops
            .iter()
            .filter(|&&site| region.lower_bound(village, site).unwrap() < request.cutoff)
            .filter_map(|&site| Some((region.journey_seconds(village, site)?, site)))
            .filter(|&(seconds, _)| seconds < request.cutoff)
            .min()
            .map(|(seconds, site)| Assignment { site, seconds });
        assert_eq!(found.nearest[village], nearest);
        if nearest.is_none_or(|way| way.seconds > request.target) {
            beyond.push(village);
        }
    }
    assert_eq!(found.villages_beyond_target, beyond);

    let served: i64 = found.stops.iter().map(|stop| stop.residents).sum();
    let everyone: i64 = request.residents.iter().map(|&count| i64::from(count)).sum();
    assert_eq!(served + found.unserved_residents, everyone);

    assert_eq!(found.steps, plain::steps(region, request));
    assert_eq!(found.steps.last().unwrap().score, found.score);
    for pair in found.steps.windows(2).filter(|pair| pair[1].change.added.is_some()) {
        assert!(pair[1].score.total_seconds < pair[0].score.total_seconds);
        assert!(pair[1].score.beyond_target <= pair[0].score.beyond_target);
    }
}

/// Gives every exact time as its bound.
struct Eager<'a>(&'a Region);

impl Travel for Eager<'_> {
    fn lower_bound(&self, village: usize, site: usize) -> Result<u32, BoxError> {
        Ok(self.0.journey_seconds(village, site).unwrap_or(u32::MAX))
    }

    fn exact_time(&self, village: usize, site: usize) -> Result<Option<u32>, BoxError> {
        Ok(self.0.journey_seconds(village, site))
    }
}

#[test]
fn rough_bounds_give_the_same_plan_as_exact_ones() {
    for seed in 0..10 {
        let region = Region::generate(150, seed);
        let request = region.request(6);
        let found = plan(&request, &region).unwrap();
        check(&region, &request, &found);
        assert_eq!(found, plan(&request, &Eager(&region)).unwrap());
    }
}

#[test]
fn cities_with_many_stops_get_the_plain_plan() {
    let region = Region::generate(500, 1);
    let mut request = region.request(80);
    request.residents.iter_mut().for_each(|residents| *residents *= 2000);
    let found = plan(&request, &region).unwrap();
    check(&region, &request, &found);
    assert!(found.steps.iter().any(|step| step.change.removed.is_some()));
}

/// Castile and León has 2,248 municipalities, the most of any Spanish region.
#[test]
fn the_largest_region_needs_few_exact_times() {
    let region = Region::generate(2248, 1);
    let request = region.request(20);
    let found = plan(&request, &region).unwrap();
    check(&region, &request, &found);
    assert!(found.steps.iter().any(|step| step.change.removed.is_some()));
    assert!(region.exact_times_asked() < 2248 * 2248 * 75 / 1000);

    let next_year = Region::generate(2248, 1);
    plan(&starting_from(&found, &request), &next_year).unwrap();
    assert!(next_year.exact_times_asked() < 2248 * 2248 * 18 / 1000);
}

fn count_drops(found: &Plan) -> usize {
    found.steps.iter().filter(|step| step.change.added.is_none()).count()
}

/// Asks how many stops would bring some share of the people within the target.
fn request_to_reach(percent: u64, region: &Region) -> Request {
    let request = region.request(0);
    with_goal(percent, Request { max_stops: request.sites.len(), ..request })
}

#[test]
fn a_goal_is_priced_in_one_call() {
    let mut drop_count = 0;
    for seed in 0..5 {
        let region = Region::generate(370, seed);
        let request = request_to_reach(99, &region);
        let found = plan(&request, &region).unwrap();
        check(&region, &request, &found);
        let met = Outcome { verdict: Verdict::Met, villages_out_of_reach: vec![] };
        assert_eq!(found.outcome, Some(met));
        drop_count += count_drops(&found);
    }
    assert!(drop_count > 0);
}

#[test]
fn the_largest_region_gets_the_plain_plan_for_a_goal() {
    let region = Region::generate(2248, 1);
    let request = request_to_reach(95, &region);
    let found = plan(&request, &region).unwrap();
    check(&region, &request, &found);
    assert!(count_drops(&found) > 0);
    assert!(region.exact_times_asked() < 2248 * 2248 * 15 / 1000);
}

fn starting_from(last_year: &Plan, request: &Request) -> Request {
    Request { running: sites_of(last_year), ..request.clone() }
}

#[test]
fn each_year_starts_from_the_stops_of_the_year_before() {
    let region = Region::generate(370, 1);
    let mut rng = Rng(4);
    for mut request in [region.request(12), request_to_reach(95, &region)] {
        let mut found = plan(&request, &region).unwrap();
        for _ in 0..3 {
            request = starting_from(&found, &request);
            let unchanged = Plan { steps: vec![], to_open: vec![], to_close: vec![], ..found };
            assert_eq!(plan(&request, &region).unwrap(), unchanged);

            for residents in &mut request.residents {
                *residents = (f64::from(*residents) * 2.0 * rng.fraction()) as u32;
            }
            found = plan(&request, &region).unwrap();
            check(&region, &request, &found);
        }
    }
}

#[test]
fn the_largest_region_adds_or_drops_running_stops_for_a_new_goal() {
    let region = Region::generate(2248, 1);
    let last_year = plan(&request_to_reach(80, &region), &region).unwrap();
    for percent in [75, 85] {
        let request = starting_from(&last_year, &request_to_reach(percent, &region));
        let found = plan(&request, &region).unwrap();
        check(&region, &request, &found);
        assert_eq!(found.steps[0].change.added.is_some(), percent > 80);
    }
}

#[test]
fn villages_far_from_every_site_are_out_of_reach() {
    let region = Region::generate(150, 1);
    let mut request = request_to_reach(100, &region);
    request.sites.truncate(60);
    request.sites[0] = Site::Required;
    let found = plan(&request, &region).unwrap();
    check(&region, &request, &found);

    let is_in_reach = |village| {
        region.journeys_from(village).any(|(site, seconds)| site < 60 && seconds <= request.target)
    };
    let villages_out_of_reach = (0..150).filter(|&village| !is_in_reach(village)).collect();
    assert_eq!(
        found.outcome,
        Some(Outcome { verdict: Verdict::OutOfReach, villages_out_of_reach })
    );
}
