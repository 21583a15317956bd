//! Times the library, on a machine that may be busy.
use std::time::{Duration, Instant};
use stet_clinics::{plan, Plan, Request, Travel};

pub fn timed_plan(request: &Request, travel: &dyn Travel) -> (Plan, Duration) {
    let start = Instant::now();
    (plan(request, travel).unwrap(), start.elapsed())
}

pub fn check_under(limit: Duration, took: Duration) -> Result<(), String> {
    if took < limit {
        Ok(())
    } else {
        Err(format!("{took:.1?} against a limit of {limit:.1?}"))
    }
}

/// A busy machine can spoil a timing, so it only fails if it misses its limit three times.
pub fn in_three_tries<T>(mut timing: impl FnMut() -> Result<T, String>) -> Result<T, String> {
    let mut misses = Vec::new();
    for _ in 0..3 {
        match timing() {
            Ok(value) => return Ok(value),
            Err(miss) => misses.push(miss),
        }
    }
    Err(format!("it took {}", misses.join(", then ")))
}
