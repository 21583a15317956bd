//! Makes one request from another.
use stet_clinics::{Plan, Request};

/// Sets the goal of bringing some share of the people within the target.
pub fn with_goal(percent: u64, request: Request) -> Request {
    let everyone: u64 = request.residents.iter().map(|&count| u64::from(count)).sum();
    Request { goal: Some(everyone * (100 - percent) / 100), ..request }
}

pub fn sites_of(plan: &Plan) -> Vec<usize> {
    plan.stops.iter().map(|stop| stop.site).collect()
}
