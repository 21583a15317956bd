//! Times the library's own work, with travel models that cost next to nothing.
use planner::Rng;
use std::time::{Duration, Instant};
use stet_clinics::{plan, stet::BoxError, Request, Site, Travel};

/// Villages and sites on a square that takes about six hours to cross.
#[derive(Clone)]
struct Plateau {
    villages: Vec<(f64, f64)>,
    sites: Vec<(f64, f64)>,
    /// What share of its exact time each bound is.
    tightness: f64,
    request: Request,
}

impl Plateau {
    fn generate(villages: usize, sites: usize, tightness: f64, rng: &mut Rng) -> Plateau {
        let request = Request {
            residents: (0..villages).map(|_| (20.0 / (0.01 + rng.fraction())) as u32).collect(),
            sites: vec![Site::Candidate; sites],
            max_stops: 3,
            target: 45 * 60,
            cutoff: 6 * 60 * 60,
        };
        let mut place = |_| (20_000.0 * rng.fraction(), 20_000.0 * rng.fraction());
        let villages = (0..villages).map(&mut place).collect();
        Plateau { villages, sites: (0..sites).map(place).collect(), tightness, request }
    }

    fn seconds(&self, village: usize, site: usize) -> f64 {
        let (from, to) = (self.villages[village], self.sites[site]);
        (from.0 - to.0).abs() + (from.1 - to.1).abs()
    }

    fn time_to_plan(&self) -> Duration {
        let start = Instant::now();
        plan(&self.request, self).unwrap();
        start.elapsed()
    }
}

impl Travel for Plateau {
    fn lower_bound(&self, village: usize, site: usize) -> Result<u32, BoxError> {
        Ok((self.seconds(village, site) * self.tightness) as u32)
    }

    fn exact_time(&self, village: usize, site: usize) -> Result<Option<u32>, BoxError> {
        Ok(Some(self.seconds(village, site) as u32))
    }
}

/// Galicia has about 30,000 villages and hamlets.
#[test]
fn a_region_of_many_hamlets_is_planned_in_seconds() {
    let took = Plateau::generate(30_000, 30, 0.75, &mut Rng(1)).time_to_plan();
    assert!(took < Duration::from_secs(10), "it took {took:?}");
}
