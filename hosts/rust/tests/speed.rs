//! Times plans from running stops in the demo's regions. The exact times are worked out beforehand,
//! so that only the library is timed.
mod requests;
mod timing;

use planner::{Region, Rng};
use requests::{sites_of, with_goal};
use std::{cell::Cell, cmp::Reverse, time::Duration};
use stet_clinics::{stet::BoxError, Plan, Request, Site, Travel};
use timing::{check_under, in_three_tries, timed_plan};

#[derive(Clone, Copy, Debug)]
enum Bounds {
    Demo,
    PercentOfExact(u64),
}

const ZERO: Bounds = Bounds::PercentOfExact(0);
const PERFECT: Bounds = Bounds::PercentOfExact(100);
const HUGE_CUTOFF: u32 = 4_000_000_000;
const NO_ROUTE: u32 = u32::MAX;

struct Timetable {
    region: Region,
    by_site: Vec<Vec<u32>>,
    bounds: Bounds,
    /// How many exact times the latest plan asked for.
    asked: Cell<u32>,
}

impl Timetable {
    fn generate(villages: usize, bounds: Bounds) -> Timetable {
        let region = Region::generate(villages, 1);
        let mut by_site = vec![vec![NO_ROUTE; villages]; villages];
        for (site, row) in by_site.iter_mut().enumerate() {
            region.journeys_from(site).for_each(|(village, seconds)| row[village] = seconds);
        }
        Timetable { region, by_site, bounds, asked: Cell::new(0) }
    }

    /// Leaves three villages in every hundred with no route to any site.
    fn cut_some_off(&mut self) {
        for hundred in self.by_site.iter_mut().flat_map(|row| row.chunks_mut(100)) {
            hundred[..3].fill(NO_ROUTE);
        }
    }

    fn timed_plan(&self, request: &Request) -> (Plan, Duration) {
        self.asked.set(0);
        timed_plan(request, self)
    }

    /// Plans from nothing, and then from some running stops, which may take three times as long.
    fn plan_both_ways(
        &self,
        request: &Request,
        running: impl Fn(&Plan) -> Vec<usize>,
    ) -> (Plan, Plan) {
        in_three_tries(|| {
            let (fresh, from_nothing) = self.timed_plan(request);
            let (found, took) =
                self.timed_plan(&Request { running: running(&fresh), ..request.clone() });
            check_under(3 * from_nothing, took)?;
            Ok((fresh, found))
        })
        .unwrap()
    }

    /// Returns the plan from nothing, once its own stops have given it back in good time.
    fn plan_and_repeat(&self, request: &Request) -> Plan {
        let (fresh, again) = self.plan_both_ways(request, sites_of);
        assert_eq!(again, Plan { steps: vec![], to_open: vec![], ..fresh.clone() });
        fresh
    }
}

impl Travel for Timetable {
    fn lower_bound(&self, village: usize, site: usize) -> Result<u32, BoxError> {
        match self.bounds {
            Bounds::Demo => self.region.lower_bound(village, site),
            Bounds::PercentOfExact(percent) => {
                Ok((u64::from(self.by_site[site][village]) * percent / 100).try_into()?)
            }
        }
    }

    fn exact_time(&self, village: usize, site: usize) -> Result<Option<u32>, BoxError> {
        self.asked.set(self.asked.get() + 1);
        Ok(Some(self.by_site[site][village]).filter(|&seconds| seconds != NO_ROUTE))
    }
}

fn largest_first(request: &Request) -> Vec<usize> {
    let mut villages: Vec<usize> = (0..request.residents.len()).collect();
    villages.sort_by_key(|&village| Reverse(request.residents[village]));
    villages
}

#[test]
fn a_large_plan_is_repeated_in_good_time() {
    let timetable = Timetable::generate(6000, Bounds::Demo);
    timetable.plan_and_repeat(&timetable.region.request(200));
}

#[test]
fn a_plan_is_repeated_in_good_time_with_bounds_of_zero() {
    let timetable = Timetable::generate(2248, ZERO);
    assert_eq!(timetable.plan_and_repeat(&timetable.region.request(100)).steps.len(), 124);
}

#[test]
fn a_plan_for_a_goal_is_repeated_in_good_time_with_bounds_of_zero() {
    let timetable = Timetable::generate(2248, ZERO);
    timetable.plan_and_repeat(&with_goal(95, timetable.region.request(2248)));
}

#[test]
fn a_few_running_stops_are_no_burden_beside_many_required_ones() {
    let timetable = Timetable::generate(2248, ZERO);
    let mut request = timetable.region.request(270);
    let largest = largest_first(&request);
    largest[..250].iter().for_each(|&site| request.sites[site] = Site::Required);
    timetable.plan_both_ways(&request, |_| largest[250..270].to_vec());
}

#[test]
fn running_stops_are_no_burden_with_a_huge_cutoff_and_villages_cut_off() {
    let mut timetable = Timetable::generate(2248, Bounds::Demo);
    timetable.cut_some_off();
    let request = Request { cutoff: HUGE_CUTOFF, ..timetable.region.request(100) };
    timetable.plan_both_ways(&request, |_| largest_first(&request)[..100].to_vec());
}

#[test]
fn thousands_of_running_stops_are_dropped_in_good_time() {
    let timetable = Timetable::generate(6000, PERFECT);
    let request = with_goal(95, timetable.region.request(6000));
    let (_, found) =
        timetable.plan_both_ways(&request, |_| largest_first(&request)[..2000].to_vec());
    assert_eq!(found.steps.len(), 1834);
}

#[test]
fn hundreds_of_running_stops_are_dropped_in_good_time_with_bounds_of_zero() {
    let timetable = Timetable::generate(2248, ZERO);
    let request = with_goal(95, timetable.region.request(2248));
    timetable.plan_both_ways(&request, |_| largest_first(&request)[..300].to_vec());
}

fn pick<T: Copy>(rng: &mut Rng, choices: &[T]) -> T {
    choices[(rng.fraction() * choices.len() as f64) as usize]
}

/// Draws a request with a few running stops or very many, which are at the largest villages or else
/// crowded at one end of the region.
fn draw_request(region: &Region, rng: &mut Rng) -> Request {
    let (required, running) = (pick(rng, &[0, 0, 100]), pick(rng, &[10, 60, 300, 700]));
    let mut request = region.request(1 + required + running + pick(rng, &[0, 0, 20]));
    let mut sites = largest_first(&request);
    if pick(rng, &[false, false, true]) {
        sites.sort();
    }
    sites[..required].iter().for_each(|&site| request.sites[site] = Site::Required);
    request.running = sites[required..][..running].to_vec();
    request.cutoff = pick(rng, &[request.cutoff, HUGE_CUTOFF]);
    match pick(rng, &[None, None, Some(80), Some(95), Some(100)]) {
        Some(percent) => with_goal(percent, request),
        None => request,
    }
}

/// A plan has to pay for its exact times, and may look at every journey for each site that it adds
/// or swaps in. Nothing else should count for much, however many stops are running or dropped.
#[test]
fn the_time_follows_the_exact_times_and_the_new_stops_whatever_is_running() {
    let mut timetable = Timetable::generate(900, ZERO);
    let mut rng = Rng(5);
    for round in 0..40 {
        if round == 20 {
            timetable.cut_some_off();
        }
        let bounds = pick(&mut rng, &[ZERO, Bounds::PercentOfExact(25), Bounds::Demo, PERFECT]);
        let request = draw_request(&timetable.region, &mut rng);
        in_three_tries(|| {
            // Plans from nothing show what each costs on this machine, as busy as it is now.
            timetable.bounds = ZERO;
            let (_, per_look) = timetable.timed_plan(&timetable.region.request(1));
            let (_, took) = timetable.timed_plan(&timetable.region.request(2));
            let per_exact_time = took / timetable.asked.get();

            timetable.bounds = bounds;
            let (found, took) = timetable.timed_plan(&request);
            let new_stops = found.steps.iter().filter(|step| step.change.added.is_some()).count();
            let fair = per_exact_time * timetable.asked.get() + per_look * (1 + new_stops as u32);
            check_under(5 * fair, took)
        })
        .unwrap_or_else(|misses| panic!("round {round}: {misses}"));
    }
}
