//! Checks what crosses between Rust and the library: data, failures and the caller's own errors.
use planner::Region;
use stet_clinics::stet::{BoxError, Error};
use stet_clinics::{plan, Assignment, BadRequest, PlanFailure, Request, Site, Travel, Verdict};

/// Gives the same answers for every journey.
struct Uniform {
    bound: u32,
    exact: Result<Option<u32>, &'static str>,
}

impl Travel for Uniform {
    fn lower_bound(&self, _village: usize, _site: usize) -> Result<u32, BoxError> {
        Ok(self.bound)
    }

    fn exact_time(&self, _village: usize, _site: usize) -> Result<Option<u32>, BoxError> {
        Ok(self.exact?)
    }
}

fn request() -> Request {
    Request {
        residents: vec![120],
        sites: vec![Site::Required],
        max_stops: 1,
        target: 1800,
        cutoff: 7200,
        goal: None,
        running: vec![],
    }
}

#[test]
fn a_plan_has_the_exact_time_and_not_the_bound() {
    let found = plan(&request(), &Uniform { bound: 900, exact: Ok(Some(2000)) }).unwrap();
    assert_eq!(found.nearest, [Some(Assignment { site: 0, seconds: 2000 })]);
    assert_eq!(found.villages_beyond_target, [0]);
    assert_eq!(found.score.total_seconds, 240_000);
}

#[test]
fn a_village_with_no_route_is_unserved() {
    let found = plan(&request(), &Uniform { bound: 900, exact: Ok(None) }).unwrap();
    assert_eq!((found.nearest, found.unserved_residents), (vec![None], 120));
}

#[test]
fn a_bad_request_arrives_as_its_own_type() {
    let result =
        plan(&Request { max_stops: 0, ..request() }, &Uniform { bound: 0, exact: Ok(None) });
    assert!(matches!(
        result,
        Err(Error::Failed(PlanFailure::BadRequest(BadRequest::TooManyRequired)))
    ));
}

#[test]
fn bad_running_stops_are_refused_with_their_own_reasons() {
    let refusal = |running| {
        let sites = vec![Site::Required, Site::Candidate];
        plan(&Request { sites, running, ..request() }, &Broken).unwrap_err()
    };
    assert!(matches!(
        refusal(vec![1 << 56]),
        Error::Failed(PlanFailure::BadRequest(BadRequest::UnknownRunningSite))
    ));
    assert_eq!(refusal(vec![2]).to_string(), "a running stop isn't one of the sites");
    assert_eq!(
        refusal(vec![1]).to_string(),
        "more stops are running or required than can be funded"
    );
    assert!(refusal(vec![usize::MAX]).to_string().contains("request.running"));
}

#[test]
fn a_wrong_bound_is_named() {
    let error = plan(&request(), &Uniform { bound: 900, exact: Ok(Some(800)) }).unwrap_err();
    assert_eq!(error.to_string(), "village 0 is 800 s from site 0, but its lower bound was 900 s");
}

#[test]
fn an_error_in_a_travel_model_ends_the_call_and_comes_back() {
    let result = plan(&request(), &Uniform { bound: 900, exact: Err("the timetable is missing") });
    let Err(Error::Call(error)) = result else {
        panic!("expected an aborted call, got {result:?}")
    };
    assert_eq!(error.cause.unwrap().to_string(), "the timetable is missing");
}

struct Broken;

impl Travel for Broken {
    fn lower_bound(&self, _village: usize, _site: usize) -> Result<u32, BoxError> {
        Ok(0)
    }

    fn exact_time(&self, _village: usize, _site: usize) -> Result<Option<u32>, BoxError> {
        panic!("a bug in the bus model")
    }
}

#[test]
fn a_panic_in_a_travel_model_reaches_the_caller_and_spoils_no_later_call() {
    let panic = std::panic::catch_unwind(|| plan(&request(), &Broken)).unwrap_err();
    assert_eq!(panic.downcast_ref(), Some(&"a bug in the bus model"));
    let found = plan(&request(), &Uniform { bound: 0, exact: Ok(Some(10)) }).unwrap();
    assert_eq!(found.score.total_seconds, 1200);
}

#[test]
fn a_budget_may_be_far_above_the_number_of_sites_but_not_usize_max() {
    let travel = Uniform { bound: 0, exact: Ok(Some(10)) };
    let with_budget = |max_stops| plan(&Request { max_stops, ..request() }, &travel);
    assert_eq!(with_budget(1 << 56).unwrap(), with_budget(1).unwrap());
    assert!(with_budget(usize::MAX).unwrap_err().to_string().contains("request.max_stops"));
}

#[test]
fn a_goal_may_be_any_count() {
    let travel = Uniform { bound: 0, exact: Ok(Some(2000)) };
    let verdict = |goal| {
        let found = plan(&Request { goal: Some(goal), ..request() }, &travel).unwrap();
        found.outcome.unwrap().verdict
    };
    assert_eq!([0, 119].map(verdict), [Verdict::OutOfReach, Verdict::OutOfReach]);
    assert_eq!([120, u64::MAX].map(verdict), [Verdict::Met, Verdict::Met]);
}

#[test]
fn calls_on_several_threads_get_their_own_plans() {
    let plan_for = |seed| {
        let region = Region::generate(200, seed);
        plan(&region.request(5), &region).unwrap()
    };
    let threads: Vec<_> = (0..8).map(|seed| std::thread::spawn(move || plan_for(seed))).collect();
    for (seed, thread) in (0..).zip(threads) {
        assert_eq!(thread.join().unwrap(), plan_for(seed));
    }
}
