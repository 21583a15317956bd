//! Plans the stops for a made-up region, and prints the plan.
use planner::Region;
use std::{error::Error, io::Write, process::ExitCode};
use stet_clinics::{Request, Verdict};

fn main() -> ExitCode {
    match run() {
        Ok(()) => ExitCode::SUCCESS,
        Err(error) => {
            eprintln!("{error}");
            ExitCode::FAILURE
        }
    }
}

fn run() -> Result<(), Box<dyn Error>> {
    let numbers: Option<Vec<usize>> =
        std::env::args_os().skip(1).map(|arg| arg.to_str()?.parse().ok()).collect();
    let (village_count, max_stops, goal) = match numbers.as_deref() {
        Some(&[villages, stops]) => (villages, stops, None),
        Some(&[villages, stops, goal]) => (villages, stops, Some(goal.try_into()?)),
        _ => return Err("usage: planner VILLAGES STOPS [GOAL]".into()),
    };

    let region = Region::generate(village_count, 1);
    let request = Request { goal, ..region.request(max_stops) };
    let plan = stet_clinics::plan(&request, &region)?;

    let mut out = std::io::stdout().lock();
    for step in &plan.steps {
        let action = match (step.change.added, step.change.removed) {
            (Some(added), None) => format!("add {added}"),
            (None, Some(removed)) => format!("drop {removed}"),
            (Some(added), Some(removed)) => format!("swap {removed} for {added}"),
            (None, None) => unreachable!("every step adds or removes a stop"),
        };
        let (hours, beyond) = (step.score.total_seconds / 3600, step.score.beyond_target);
        writeln!(out, "{action}: {hours} hours of travel, {beyond} people beyond the target")?;
    }
    for stop in &plan.stops {
        writeln!(out, "stop at {}: {} people", stop.site, stop.residents)?;
    }
    writeln!(out, "unserved: {} people", plan.unserved_residents)?;
    writeln!(out, "villages beyond the target: {:?}", plan.villages_beyond_target)?;
    if let Some(outcome) = &plan.outcome {
        let verdict = match outcome.verdict {
            Verdict::Met => "met",
            Verdict::OutOfReach => "out of reach",
            Verdict::BudgetSpent => "budget spent",
        };
        writeln!(out, "villages out of reach: {:?}", outcome.villages_out_of_reach)?;
        writeln!(out, "verdict: {verdict}")?;
    }
    writeln!(
        out,
        "exact times: {} of {}",
        region.exact_times_asked(),
        village_count * village_count
    )?;
    Ok(())
}
