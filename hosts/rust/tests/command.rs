//! Runs the demo's command, and checks what it prints.
use std::{ffi::OsStr, fs::File, os::unix::ffi::OsStrExt, process::Command};

fn planner(args: &[&str]) -> Command {
    let mut command = Command::new(env!("CARGO_BIN_EXE_planner"));
    command.args(args);
    command
}

/// Returns what the command prints, which has to succeed.
fn printed(args: &[&str]) -> String {
    let output = planner(args).output().unwrap();
    assert!(output.status.success(), "{output:?}");
    String::from_utf8(output.stdout).unwrap()
}

/// Returns what the command complains of, which has to exit with 1.
fn complaint(command: &mut Command) -> String {
    let output = command.output().unwrap();
    assert_eq!(output.status.code(), Some(1));
    String::from_utf8(output.stderr).unwrap()
}

fn count_stops(plan: &str) -> usize {
    plan.lines().filter(|line| line.starts_with("stop at ")).count()
}

#[test]
fn the_command_shows_the_drops_and_the_verdict_for_a_goal() {
    let met = printed(&["300", "300", "0"]);
    assert!(met.contains("\ndrop "));
    assert!(met.contains("\nvillages out of reach: []\nverdict: met\n"));
    assert!(printed(&["300", "2", "0"]).contains("\nverdict: budget spent\n"));
    assert!(!printed(&["300", "2"]).contains("verdict"));
}

#[test]
fn funding_a_goals_price_misses_it_and_a_stop_fewer_meets_it() {
    for (budget, stops, beyond, verdict) in
        [("370", 20, 682, "met"), ("20", 20, 750, "budget spent"), ("19", 19, 673, "met")]
    {
        let plan = printed(&["370", budget, "738"]);
        assert_eq!(count_stops(&plan), stops);

        // The last step has the plan's score, and the stops come straight after it.
        assert!(plan.contains(&format!(" {beyond} people beyond the target\nstop at ")));
        assert!(plan.contains(&format!("\nverdict: {verdict}\n")));
    }
}

#[test]
fn the_command_prints_a_plan_or_says_why_not() {
    assert_eq!(count_stops(&printed(&["100", "4"])), 4);
    assert_eq!(
        complaint(&mut planner(&["100", "0"])),
        "more stops are required than can be funded\n"
    );
}

#[test]
fn the_command_says_when_its_plan_cannot_be_written() {
    let full_disk = File::create("/dev/full").unwrap();
    assert_eq!(
        complaint(planner(&["100", "4"]).stdout(full_disk)),
        "No space left on device (os error 28)\n"
    );
}

#[test]
fn the_command_gives_its_usage_for_an_argument_that_is_not_text() {
    assert_eq!(
        complaint(planner(&[]).arg(OsStr::from_bytes(b"\xff")).arg("4")),
        "usage: planner VILLAGES STOPS [GOAL]\n"
    );
}
