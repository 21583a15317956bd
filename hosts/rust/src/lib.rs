//! A made-up region with a road model and a bus model, standing in for the health service's own.
use std::cell::Cell;
use std::cmp::Reverse;
use std::collections::BinaryHeap;
use stet_clinics::{stet::BoxError, Request, Site, Travel};

const BUS_METERS_PER_SECOND: f64 = 14.0;
const WALKING_METERS_PER_SECOND: f64 = 1.3;
const BUS_WAIT_SECONDS: u32 = 5 * 60;
const METERS_BETWEEN_VILLAGES: f64 = 6500.0;

struct Village {
    east: f64,
    north: f64,
    residents: u32,
}

struct Road {
    to: usize,
    meters: f64,
    has_bus: bool,
}

/// Every village is also a site, with the same number.
pub struct Region {
    villages: Vec<Village>,
    roads: Vec<Vec<Road>>,
    exact_times_asked: Cell<usize>,
}

impl Region {
    /// Scatters villages over a rough grid, and joins most neighbors by winding roads.
    pub fn generate(village_count: usize, seed: u64) -> Region {
        let mut rng = Rng(seed);
        let width = (village_count as f64).sqrt().ceil() as usize;
        let villages = (0..village_count)
            .map(|at| Village {
                east: ((at % width) as f64 + 0.8 * rng.fraction()) * METERS_BETWEEN_VILLAGES,
                north: ((at / width) as f64 + 0.8 * rng.fraction()) * METERS_BETWEEN_VILLAGES,
                residents: (20.0 / (0.01 + rng.fraction())) as u32,
            })
            .collect();
        let roads = (0..village_count).map(|_| Vec::new()).collect();
        let mut region = Region { villages, roads, exact_times_asked: Cell::new(0) };

        for from in 0..village_count {
            let east = Some(from + 1).filter(|to| to % width != 0);
            for to in east.into_iter().chain([from + width]).filter(|&to| to < village_count) {
                if rng.fraction() < 0.85 {
                    let meters = region.straight_meters(from, to) * (1.0 + 0.3 * rng.fraction());
                    let has_bus = rng.fraction() < 0.85;
                    region.roads[from].push(Road { to, meters, has_bus });
                    region.roads[to].push(Road { to: from, meters, has_bus });
                }
            }
        }
        region
    }

    /// Requires a stop in the largest village, and aims for 45 minutes with a cutoff of 2 hours.
    pub fn request(&self, max_stops: usize) -> Request {
        let residents: Vec<u32> = self.villages.iter().map(|village| village.residents).collect();
        let largest = (0..residents.len()).max_by_key(|&at| residents[at]);
        let sites = (0..residents.len())
            .map(|at| if Some(at) == largest { Site::Required } else { Site::Candidate })
            .collect();
        let (target, cutoff) = (45 * 60, 2 * 60 * 60);
        Request { residents, sites, max_stops, target, cutoff, goal: None, running: vec![] }
    }

    pub fn exact_times_asked(&self) -> usize {
        self.exact_times_asked.get()
    }

    pub fn journey_seconds(&self, from: usize, to: usize) -> Option<u32> {
        self.journeys_from(from).find(|&(at, _)| at == to).map(|(_, seconds)| seconds)
    }

    /// Lists the villages that can be reached and how long each takes, nearest first. It's
    /// Dijkstra's algorithm, riding where there's a bus and else walking.
    pub fn journeys_from(&self, from: usize) -> impl Iterator<Item = (usize, u32)> + '_ {
        let mut is_done = vec![false; self.villages.len()];
        let mut queue = BinaryHeap::from([Reverse((0, from))]);
        std::iter::from_fn(move || loop {
            let Reverse((seconds, at)) = queue.pop()?;
            if std::mem::replace(&mut is_done[at], true) {
                continue;
            }
            for road in self.roads[at].iter().filter(|road| !is_done[road.to]) {
                let speed =
                    if road.has_bus { BUS_METERS_PER_SECOND } else { WALKING_METERS_PER_SECOND };
                queue.push(Reverse((seconds + (road.meters / speed).ceil() as u32, road.to)));
            }
            return Some((at, wait_seconds(from, at) + seconds));
        })
    }

    fn straight_meters(&self, from: usize, to: usize) -> f64 {
        let (a, b) = (&self.villages[from], &self.villages[to]);
        ((a.east - b.east).powi(2) + (a.north - b.north).powi(2)).sqrt()
    }
}

impl Travel for Region {
    /// No journey beats a bus that drives in a straight line.
    fn lower_bound(&self, village: usize, site: usize) -> Result<u32, BoxError> {
        let riding = self.straight_meters(village, site) / BUS_METERS_PER_SECOND;
        Ok(wait_seconds(village, site) + riding as u32)
    }

    fn exact_time(&self, village: usize, site: usize) -> Result<Option<u32>, BoxError> {
        self.exact_times_asked.set(self.exact_times_asked.get() + 1);
        Ok(self.journey_seconds(village, site))
    }
}

fn wait_seconds(from: usize, to: usize) -> u32 {
    if from == to {
        0
    } else {
        BUS_WAIT_SECONDS
    }
}

/// A linear congruential generator, so that a seed always gives the same region.
pub struct Rng(pub u64);

impl Rng {
    pub fn fraction(&mut self) -> f64 {
        self.0 = self.0.wrapping_mul(6364136223846793005).wrapping_add(1442695040888963407);
        (self.0 >> 11) as f64 / (1u64 << 53) as f64
    }
}

/// Runs the README's examples as tests.
#[cfg(doctest)]
#[doc = include_str!("../../../README.md")]
struct Readme;
