//! A plain planner that works out every time first and tries every move, for regions that are too
//! large for the one in plain.tests.
use planner::Region;
use stet_clinics::{Move, Request, Score, Site, Step};

/// With no goal, it makes the best addition until the budget is spent, and then the best swap until
/// none helps. With one, each step is an addition if it can be, else a drop, and else a swap.
pub fn steps(region: &Region, request: &Request) -> Vec<Step> {
    let table = Table::new(region, request);
    let mut stops: Vec<usize> = (0..request.sites.len())
        .filter(|site| request.sites[*site] == Site::Required || request.running.contains(site))
        .collect();
    let mut steps = Vec::new();

    while request.goal.is_none() && stops.len() < request.max_stops {
        let Some(step) = table.best_step(&stops, &[None]) else { break };
        stops.extend(step.change.added);
        steps.push(step);
    }
    loop {
        let optional = stops.iter().filter(|&&stop| request.sites[stop] != Site::Required);
        let removals: Vec<_> = optional.map(|&stop| Some(stop)).collect();
        let for_goal = request.goal.and_then(|goal| {
            table.best_addition(goal, &stops).or_else(|| table.best_drop(goal, &stops, &removals))
        });
        let Some(step) = for_goal.or_else(|| table.best_step(&stops, &removals)) else {
            return steps;
        };
        stops.retain(|&stop| Some(stop) != step.change.removed);
        stops.extend(step.change.added);
        steps.push(step);
    }
}

struct Table<'a> {
    request: &'a Request,
    /// Each site's time from every village, up to the cutoff.
    by_site: Vec<Vec<u32>>,
}

impl<'a> Table<'a> {
    fn new(region: &Region, request: &'a Request) -> Table<'a> {
        let mut by_site = vec![vec![request.cutoff; request.residents.len()]; request.sites.len()];
        for village in 0..request.residents.len() {
            for (site, seconds) in region.journeys_from(village) {
                if let Some(row) = by_site.get_mut(site) {
                    row[village] = seconds.min(request.cutoff);
                }
            }
        }
        Table { request, by_site }
    }

    fn best_addition(&self, goal: u64, stops: &[usize]) -> Option<Step> {
        let now = self.score(self.times(stops, None).into_iter());
        if now.beyond_target as u64 <= goal || stops.len() >= self.request.max_stops {
            return None;
        }
        self.every_step(stops, &[None])
            .into_iter()
            .filter(|step| step.score.beyond_target < now.beyond_target)
            .min_by_key(|step| (step.score.beyond_target, step.score.total_seconds))
    }

    fn best_drop(&self, goal: u64, stops: &[usize], removals: &[Option<usize>]) -> Option<Step> {
        let now = self.score(self.times(stops, None).into_iter());
        removals
            .iter()
            .map(|&removed| Step {
                change: Move { added: None, removed },
                score: self.score(self.times(stops, removed).into_iter()),
            })
            .filter(|step| step.score.beyond_target as u64 <= goal.max(now.beyond_target as u64))
            .min_by_key(|step| (step.score.total_seconds, step.change.removed))
    }

    /// Returns the step that saves the most time without leaving more people beyond the target.
    fn best_step(&self, stops: &[usize], removals: &[Option<usize>]) -> Option<Step> {
        let now = self.score(self.times(stops, None).into_iter());
        self.every_step(stops, removals)
            .into_iter()
            .filter(|step| step.score.total_seconds < now.total_seconds)
            .filter(|step| step.score.beyond_target <= now.beyond_target)
            .min_by_key(|step| (step.score.total_seconds, step.change.added, step.change.removed))
    }

    /// Tries every site with each of the removals.
    fn every_step(&self, stops: &[usize], removals: &[Option<usize>]) -> Vec<Step> {
        let mut steps = Vec::new();
        for &removed in removals {
            let kept = self.times(stops, removed);
            for (added, row) in self.by_site.iter().enumerate() {
                let score = self.score(kept.iter().zip(row).map(|(&a, &b)| a.min(b)));
                steps.push(Step { change: Move { added: Some(added), removed }, score });
            }
        }
        steps
    }

    /// Returns each village's time to the nearest stop, other than the one that's removed.
    fn times(&self, stops: &[usize], removed: Option<usize>) -> Vec<u32> {
        let kept = stops.iter().filter(|&&stop| Some(stop) != removed);
        (0..self.request.residents.len())
            .map(|village| kept.clone().map(|&stop| self.by_site[stop][village]).min())
            .map(|seconds| seconds.unwrap_or(self.request.cutoff))
            .collect()
    }

    fn score(&self, times: impl Iterator<Item = u32>) -> Score {
        let mut score = Score { total_seconds: 0, beyond_target: 0 };
        for (&residents, seconds) in self.request.residents.iter().zip(times) {
            score.total_seconds += i128::from(residents) * i128::from(seconds);
            if seconds > self.request.target {
                score.beyond_target += i64::from(residents);
            }
        }
        score
    }
}
