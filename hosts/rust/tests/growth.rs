//! Times the library's own work, with travel models that cost next to nothing.
mod timing;

use planner::Rng;
use std::{fmt::Debug, time::Duration};
use stet_clinics::{stet::BoxError, Request, Site, Travel};
use timing::{check_under, in_three_tries, timed_plan};

/// Villages and sites on a square that takes about six hours to cross.
#[derive(Clone)]
struct Plateau {
    villages: Vec<(f64, f64)>,
    sites: Vec<(f64, f64)>,
    /// What share of its exact time each bound is.
    tightness: f64,
    request: Request,
}

impl Plateau {
    fn generate(villages: usize, sites: usize, tightness: f64, rng: &mut Rng) -> Plateau {
        let request = Request {
            residents: (0..villages).map(|_| (20.0 / (0.01 + rng.fraction())) as u32).collect(),
            sites: vec![Site::Candidate; sites],
            max_stops: 3,
            target: 45 * 60,
            cutoff: 6 * 60 * 60,
            goal: None,
            running: vec![],
        };
        let mut place = |_| (20_000.0 * rng.fraction(), 20_000.0 * rng.fraction());
        let villages = (0..villages).map(&mut place).collect();
        Plateau { villages, sites: (0..sites).map(place).collect(), tightness, request }
    }

    /// Each place is there several times over, which is no harder to choose among.
    fn repeated(&self, villages: usize, sites: usize) -> Plateau {
        let mut copy = self.clone();
        copy.villages = self.villages.repeat(villages);
        copy.request.residents = self.request.residents.repeat(villages);
        copy.request.goal = self.request.goal.map(|goal| goal * villages as u64);
        copy.sites = self.sites.repeat(sites);
        copy.request.sites.resize(copy.sites.len(), Site::Candidate);
        copy
    }

    fn seconds(&self, village: usize, site: usize) -> f64 {
        let (from, to) = (self.villages[village], self.sites[site]);
        (from.0 - to.0).abs() + (from.1 - to.1).abs()
    }

    fn time_to_plan(&self) -> Duration {
        timed_plan(&self.request, self).1
    }
}

impl Travel for Plateau {
    fn lower_bound(&self, village: usize, site: usize) -> Result<u32, BoxError> {
        Ok((self.seconds(village, site) * self.tightness) as u32)
    }

    fn exact_time(&self, village: usize, site: usize) -> Result<Option<u32>, BoxError> {
        Ok(Some(self.seconds(village, site) as u32))
    }
}

/// Galicia has about 30,000 villages and hamlets.
#[test]
fn a_region_of_many_hamlets_is_planned_in_seconds() {
    let took = Plateau::generate(30_000, 30, 0.75, &mut Rng(1)).time_to_plan();
    assert!(took < Duration::from_secs(10), "it took {took:?}");
}

/// Checks each shape of region at each tightness, with more villages and then with more sites.
///
/// One region of 16 times the size should take about as long as 16 small ones, and would take 16
/// times that if the work grew with the square. It has to come within 4 times.
fn assert_grows_in_step<Shape: Copy + Debug>(
    mut rng: Rng,
    tightnesses: &[f64],
    shapes: &[Shape],
    set_shape: impl Fn(&mut Request, Shape, &mut Rng),
) {
    let mut too_slow = Vec::new();
    for &tightness in tightnesses {
        for &shape in shapes {
            let mut small = Plateau::generate(600, 20, tightness, &mut rng);
            set_shape(&mut small.request, shape, &mut rng);
            for (what, villages, sites) in [("villages", 16, 1), ("sites", 1, 16)] {
                let large = small.repeated(villages, sites);
                let timing = in_three_tries(|| {
                    let separately: Duration = (0..16).map(|_| small.time_to_plan()).sum();
                    check_under(4 * separately, large.time_to_plan())
                });
                if let Err(misses) = timing {
                    too_slow.push(format!("{what}, for {shape:?} at {tightness}: {misses}"));
                }
            }
        }
    }
    assert!(too_slow.is_empty(), "the work outgrew the {too_slow:#?}");
}

#[test]
fn the_work_grows_in_step_with_the_villages_and_with_the_sites() {
    assert_grows_in_step(
        Rng(2),
        &[0.0, 0.5, 0.75, 0.9, 1.0],
        &[(0, 1), (0, 2), (1, 4), (0, 8)],
        |request, (required, max_stops), rng| {
            request.sites[..required].fill(Site::Required);
            request.max_stops = max_stops;
            request.cutoff = 7200 + (40_000.0 * rng.fraction()) as u32;
        },
    );
}

#[test]
fn the_work_for_a_goal_grows_in_step_too() {
    assert_grows_in_step(
        Rng(3),
        &[0.0, 0.5, 0.9, 1.0],
        &[(15, 0, 0), (45, 0, 4), (90, 5000, 20), (150, 0, 20)],
        |request, (minutes, goal, max_stops), _| {
            request.target = minutes * 60;
            request.goal = Some(goal);
            request.max_stops = max_stops;
        },
    );
}

#[test]
fn the_work_from_running_stops_grows_in_step_too() {
    assert_grows_in_step(
        Rng(4),
        &[0.0, 0.5, 0.9, 1.0],
        &[None, Some(0), Some(1_000_000)],
        |request, goal, _| {
            request.goal = goal;
            request.max_stops = 6;
            request.running = vec![0, 1, 2, 3];
        },
    );
}
