//! Times the library's own work, with travel models that cost next to nothing.
use planner::Rng;
use std::time::{Duration, Instant};
use stet_clinics::{plan, stet::BoxError, Request, Site, Travel};

/// Villages and sites on a square that takes about six hours to cross.
#[derive(Clone)]
struct Plateau {
    villages: Vec<(f64, f64)>,
    sites: Vec<(f64, f64)>,
    /// What share of its exact time each bound is.
    tightness: f64,
    request: Request,
}

impl Plateau {
    fn generate(villages: usize, sites: usize, tightness: f64, rng: &mut Rng) -> Plateau {
        let request = Request {
            residents: (0..villages).map(|_| (20.0 / (0.01 + rng.fraction())) as u32).collect(),
            sites: vec![Site::Candidate; sites],
            max_stops: 3,
            target: 45 * 60,
            cutoff: 6 * 60 * 60,
            goal: None,
            running: vec![],
        };
        let mut place = |_| (20_000.0 * rng.fraction(), 20_000.0 * rng.fraction());
        let villages = (0..villages).map(&mut place).collect();
        Plateau { villages, sites: (0..sites).map(place).collect(), tightness, request }
    }

    /// Each place is there several times over, which is no harder to choose among.
    fn repeated(&self, villages: usize, sites: usize) -> Plateau {
        let mut copy = self.clone();
        copy.villages = self.villages.repeat(villages);
        copy.request.residents = self.request.residents.repeat(villages);
        copy.request.goal = self.request.goal.map(|goal| goal * villages as u64);
        copy.sites = self.sites.repeat(sites);
        copy.request.sites.resize(copy.sites.len(), Site::Candidate);
        copy
    }

    fn seconds(&self, village: usize, site: usize) -> f64 {
        let (from, to) = (self.villages[village], self.sites[site]);
        (from.0 - to.0).abs() + (from.1 - to.1).abs()
    }

    fn time_to_plan(&self) -> Duration {
        let start = Instant::now();
        plan(&self.request, self).unwrap();
        start.elapsed()
    }
}

impl Travel for Plateau {
    fn lower_bound(&self, village: usize, site: usize) -> Result<u32, BoxError> {
        Ok((self.seconds(village, site) * self.tightness) as u32)
    }

    fn exact_time(&self, village: usize, site: usize) -> Result<Option<u32>, BoxError> {
        Ok(Some(self.seconds(village, site) as u32))
    }
}

/// Galicia has about 30,000 villages and hamlets.
#[test]
fn a_region_of_many_hamlets_is_planned_in_seconds() {
    let took = Plateau::generate(30_000, 30, 0.75, &mut Rng(1)).time_to_plan();
    assert!(took < Duration::from_secs(10), "it took {took:?}");
}

/// One region of 16 times the size should take about as long as 16 small ones, and would take 16
/// times that if the work grew with the square. A busy machine can spoil a timing, so it has three
/// tries to come within 4 times.
fn grows_in_step(small: &Plateau, large: &Plateau) -> bool {
    (0..3).any(|_| {
        let separately: Duration = (0..16).map(|_| small.time_to_plan()).sum();
        large.time_to_plan() < 4 * separately
    })
}

#[test]
fn the_work_grows_in_step_with_the_villages_and_with_the_sites() {
    let mut rng = Rng(2);
    let mut too_slow = Vec::new();
    for tightness in [0.0, 0.5, 0.75, 0.9, 1.0] {
        for (required, max_stops) in [(0, 1), (0, 2), (1, 4), (0, 8)] {
            let mut small = Plateau::generate(600, 20, tightness, &mut rng);
            small.request.sites[..required].fill(Site::Required);
            small.request.max_stops = max_stops;
            small.request.cutoff = 7200 + (40_000.0 * rng.fraction()) as u32;
            for (what, villages, sites) in [("villages", 16, 1), ("sites", 1, 16)] {
                if !grows_in_step(&small, &small.repeated(villages, sites)) {
                    too_slow.push(format!("{what}, for {max_stops} stops at {tightness}"));
                }
            }
        }
    }
    assert!(too_slow.is_empty(), "the work outgrew the {too_slow:#?}");
}

#[test]
fn the_work_for_a_goal_grows_in_step_too() {
    let mut rng = Rng(3);
    let mut too_slow = Vec::new();
    for tightness in [0.0, 0.5, 0.9, 1.0] {
        for (minutes, goal, max_stops) in [(15, 0, 0), (45, 0, 4), (90, 5000, 20), (150, 0, 20)] {
            let mut small = Plateau::generate(600, 20, tightness, &mut rng);
            small.request.target = minutes * 60;
            small.request.goal = Some(goal);
            small.request.max_stops = max_stops;
            for (what, villages, sites) in [("villages", 16, 1), ("sites", 1, 16)] {
                if !grows_in_step(&small, &small.repeated(villages, sites)) {
                    too_slow.push(format!("{what}, for {minutes} minutes at {tightness}"));
                }
            }
        }
    }
    assert!(too_slow.is_empty(), "the work outgrew the {too_slow:#?}");
}

#[test]
fn the_work_from_running_stops_grows_in_step_too() {
    let mut rng = Rng(4);
    let mut too_slow = Vec::new();
    for tightness in [0.0, 0.5, 0.9, 1.0] {
        for goal in [None, Some(0), Some(1_000_000)] {
            let mut small = Plateau::generate(600, 20, tightness, &mut rng);
            small.request.goal = goal;
            small.request.max_stops = 6;
            small.request.running = vec![0, 1, 2, 3];
            for (what, villages, sites) in [("villages", 16, 1), ("sites", 1, 16)] {
                if !grows_in_step(&small, &small.repeated(villages, sites)) {
                    too_slow.push(format!("{what}, for a goal of {goal:?} at {tightness}"));
                }
            }
        }
    }
    assert!(too_slow.is_empty(), "the work outgrew the {too_slow:#?}");
}
