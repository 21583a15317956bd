//! Plans the stops for a made-up region, and prints the plan.
use planner::Region;
use std::{error::Error, process::ExitCode};

fn main() -> ExitCode {
    match run() {
        Ok(()) => ExitCode::SUCCESS,
        Err(error) => {
            eprintln!("{error}");
            ExitCode::FAILURE
        }
    }
}

fn run() -> Result<(), Box<dyn Error>> {
    let numbers: Result<Vec<usize>, _> = std::env::args().skip(1).map(|arg| arg.parse()).collect();
    let Ok(&[village_count, max_stops]) = numbers.as_deref() else {
        return Err("usage: planner VILLAGES STOPS".into());
    };

    let region = Region::generate(village_count, 1);
    let request = region.request(max_stops);
    let plan = stet_clinics::plan(&request, &region)?;

    for step in &plan.steps {
        let action = match step.change.removed {
            Some(removed) => format!("swap {removed} for {}", step.change.added),
            None => format!("add {}", step.change.added),
        };
        let (hours, beyond) = (step.score.total_seconds / 3600, step.score.beyond_target);
        println!("{action}: {hours} hours of travel, {beyond} people beyond the target");
    }
    for stop in &plan.stops {
        println!("stop at {}: {} people", stop.site, stop.residents);
    }
    println!("unserved: {} people", plan.unserved_residents);
    println!("villages beyond the target: {:?}", plan.villages_beyond_target);
    println!("exact times: {} of {}", region.exact_times_asked(), village_count * village_count);
    Ok(())
}
