# clinics
This library chooses where mobile clinics should stop, when a health service can fund only a few stops among many villages. A planning program in Rust calls it, and keeps its own bus and road models, which give a quick lower bound or a slow exact time for any journey. The library asks for an exact time only while that could change the plan.

The plan gives the stops, each village's nearest one, and who would be left beyond the target journey time. You can also ask how many stops a goal would take, or start from the stops that you already run.

## Making a plan
Build the crate, and add `stet_clinics = { path = "dist/rust" }` to your dependencies.

```sh
stet release clinics.stet --lib rust -o dist/rust
```

Then call `plan` with a request and your models. This program funds two stops in a valley, one of which is required. The library puts the other at the third village, and only the fourth is left more than 30 minutes away.

```rust
use stet_clinics::{plan, stet::BoxError, Assignment, Request, Site, Travel};

/// Four villages along a valley road, each of which could have a stop.
struct Valley {
    kilometers: [u32; 4],
}

impl Travel for Valley {
    // Nothing goes faster than 90 km/h.
    fn lower_bound(&self, village: usize, site: usize) -> Result<u32, BoxError> {
        Ok(self.kilometers[village].abs_diff(self.kilometers[site]) * 40)
    }

    // The bus does 60 km/h. None would mean that there's no route.
    fn exact_time(&self, village: usize, site: usize) -> Result<Option<u32>, BoxError> {
        Ok(Some(self.kilometers[village].abs_diff(self.kilometers[site]) * 60))
    }
}

fn main() -> Result<(), Box<dyn std::error::Error>> {
    let request = Request {
        residents: vec![900, 150, 400, 30],
        sites: vec![Site::Required, Site::Candidate, Site::Candidate, Site::Candidate],
        max_stops: 2,
        target: 30 * 60,
        cutoff: 2 * 60 * 60,
        goal: None,
        running: vec![],
    };
    let found = plan(&request, &Valley { kilometers: [0, 20, 55, 95] })?;

    let stops: Vec<_> = found.stops.iter().map(|stop| (stop.site, stop.residents)).collect();
    assert_eq!(stops, [(0, 1050), (2, 430)]);
    assert_eq!(found.nearest[3], Some(Assignment { site: 2, seconds: 40 * 60 }));
    assert_eq!(found.villages_beyond_target, [3]);
    Ok(())
}
```

Times are in seconds. Villages and sites are numbered separately, by their places in the request. The `cutoff` is the journey time that's as bad as having no clinic. A village with no route to a stop nearer than that is *unserved*, and counts in the total at the cutoff. For no limit on the stops, set `max_stops` to the number of sites.

The plan also has the number of unserved residents, and a *score*, which is the total journey time of all residents and the count of those beyond the target. It lists the steps that led to it, each with the score after it. A step's `change` has a site that's `added`, a stop that's `removed`, or both for a swap.

The search starts from the required stops and any that are running. Without a goal, it adds the stop that saves the most population-weighted time, until the budget is spent or no stop would help. Then it makes the swap that saves the most, for as long as one lowers the total without leaving more people beyond the target.

### Planning for a goal
A request may have a `goal`, which is the most residents who may be left beyond the target. Any count from zero up is valid. Each step is then the first of these that's possible, and the plan ends when none is:

1. **Add** the site that brings the most people within the target, if the goal isn't met, the budget has room, and some site would bring somebody. A tie goes to the most time saved.
2. **Drop** a spare stop, choosing the one that raises the total least. A stop is spare if it isn't required, and without it the count beyond the target would be no more than the goal, or no more than it is now. Its place in the budget is free again.
3. **Swap** a stop for another site, just as without a goal.

So money may be left unspent. To price a goal, plan with no limit on the stops, and count them.

Only a plan for a goal has an `outcome`. That lists the villages that are *out of reach*, which have no site at all within the target, and gives a verdict:

| Verdict | Meaning |
|-|-|
| `Met` | No more people than the goal are beyond the target. |
| `OutOfReach` | The villages that are out of reach have more residents than the goal, so no funding would meet it. |
| `BudgetSpent` | Every funded stop is in use, and more stops would meet the goal. |

### Starting from last year's stops
List the stops that you already run in `running`, by site number. Their order doesn't matter, and a repeat counts once. The plan starts from those and goes on by the same steps, with a goal or without.

Every plan gives the changes to make as two lists of sites. `to_open` has its stops that aren't running, whether they're required or not, and `to_close` has the running stops that it doesn't have. This program plans the same valley for two years, between which most of the third village moves to the fourth:

```rust
use stet_clinics::{plan, stet::BoxError, Request, Site, Travel};

const KILOMETERS: [u32; 4] = [0, 20, 55, 95];

struct Valley;

impl Travel for Valley {
    fn lower_bound(&self, village: usize, site: usize) -> Result<u32, BoxError> {
        Ok(KILOMETERS[village].abs_diff(KILOMETERS[site]) * 40)
    }

    fn exact_time(&self, village: usize, site: usize) -> Result<Option<u32>, BoxError> {
        Ok(Some(KILOMETERS[village].abs_diff(KILOMETERS[site]) * 60))
    }
}

fn main() -> Result<(), Box<dyn std::error::Error>> {
    let first_year = Request {
        residents: vec![900, 150, 400, 30],
        sites: vec![Site::Required, Site::Candidate, Site::Candidate, Site::Candidate],
        max_stops: 2,
        target: 30 * 60,
        cutoff: 2 * 60 * 60,
        goal: None,
        running: vec![],
    };
    let first_plan = plan(&first_year, &Valley)?;

    let second_year = Request {
        residents: vec![900, 150, 80, 350],
        running: first_plan.stops.iter().map(|stop| stop.site).collect(),
        ..first_year
    };
    let second_plan = plan(&second_year, &Valley)?;

    let changes = format!("open {:?}, close {:?}", second_plan.to_open, second_plan.to_close);
    println!("{changes}");
    assert_eq!(changes, "open [3], close [2]");
    Ok(())
}
```

It prints `open [3], close [2]`, so the second stop follows them.

### Trying the demo
hosts/rust is a small planner with road and bus models for a made-up region. Once the crate is built, this plans 6 stops for 300 villages, and prints the steps, the stops and who's left beyond the target:

```sh
cargo run --release --manifest-path hosts/rust/Cargo.toml -- 300 6
```

A third number is a goal, so `300 300 1000` asks how many stops leave at most 1,000 people beyond the target. The demo then also shows the drops, the verdict and who's out of reach. That list is empty here, since each of its villages is a site.

## Warnings and limits
### Your models
- **A lower bound must never be above the exact time.** Bounds are trusted. If the library happens to see one that's too high, it fails and names the journey. It can't see that if it never asks for the exact time. The plan may then miss a better or nearer stop, drop a useful one, or wrongly call a village unserved or a goal out of reach.
- An error or a panic in your model ends the call, and comes back to you. A failed call keeps no exact times, so if your models are slow, keep their answers yourself.

### Requests that are refused
`plan` fails with a `BadRequest` for any of four reasons:

| Reason | Meaning |
|-|-|
| `TooManyRequired` | More stops are required than are funded. |
| `CutoffWithinTarget` | The cutoff isn't longer than the target. |
| `UnknownRunningSite` | A number in `running` isn't a site. |
| `TooManyRunning` | The running and required stops together are more than are funded. |

**Each running stop takes a place in the budget.** So after a cut, leave out the ones that you'll close, or plan from an empty list.

The binding rejects a number above 2^56, such as `usize::MAX`, in `max_stops` or `running`. That comes as its own error, and not as a `BadRequest`.

### What a plan doesn't promise
- **The plan may not be the best of all, as the library doesn't try every set of stops.** No single swap of the kind above can better it. But fewer stops might still meet a goal, and some other set might meet it within a budget that this plan has spent.
- **Funding a goal's price can miss the goal.** A smaller budget can change the steps, so a fresh plan with just that many stops may end as `BudgetSpent`. The demo prices a goal of 738 for 370 villages at 20 stops (`370 370 738`), misses it with a budget of 20, and meets it with 19. **Keep the priced plan's own stops, and don't plan afresh from their number.** With those stops in `running` and their number as the budget, the goal is still met.
- A swap never raises the total, so running stops that fill the budget may miss a goal that a fresh plan meets.
- A drop or a swap may take away any stop that isn't required, even a running one, and may leave a village unserved. To prevent either, require the stop.
- Without a goal, a stop may end with no residents.
- **The steps only explain how the plan was found, and aren't the changes to make.** A later one may undo an earlier one. A required stop is there from the start, even if it isn't running, and gets no step.
- The numbers in `running` are places in this year's `sites`, so translate them if that list has changed.

### Time and memory
These are runs of the demo:

| Villages, each a site | Goal | Stops | Exact times asked for | Time | Memory |
|-|-|-|-|-|-|
| 2,248 | none | 20 | 372,430 of 5 million | 7 s | 30 MB |
| 6,000 | none | 50 | 1,089,208 of 36 million | 27 s | 194 MB |
| 2,248 | 10,000 | 84 | 64,259 of 5 million | 1 s | 30 MB |
| 6,000 | 30,000 | 206 | 189,920 of 36 million | 9 s | 185 MB |

About nine tenths of the first run is spent in the demo's own route finding. Tighter bounds and a shorter cutoff need fewer exact times. Memory is about 6 bytes for each pair of a village and a site.

These times are the library's own, with the demo's exact times worked out beforehand:

| Villages | Request | Bounds | Running | From nothing | From running |
|-|-|-|-|-|-|
| 6,000 | 200 stops | the demo's | the plan's own | 6 s | 4 s |
| 2,248 | 100 stops | zero | the plan's own | 2 s | 3 s |
| 6,000 | goal of 95% | exact | the 2,000 largest | 5 s | 5 s |
| 2,248 | goal of 95% | zero | the 300 largest | 3 s | 4 s |
| 6,000 | 2,000 stops | zero | the plan's own | 23 s | 54 s |

With bounds of zero, nearly every exact time is asked for, even to confirm last year's plan. Each swap looks at every journey, so running stops that need many swaps take longer. Running stops also take up to about 100 bytes for each pair of a stop and another site, so the last row needs 1 GB.

## What's proved
These hold for requests of any size, with or without a goal and running stops. The claims are in clinics.stet and rerun.stet, and rules.stet says what the best step is. To read the code that they're about, start with search.stet. `stet prove` checks them.

For any plan that's returned, whatever your models answer:
- It has every required stop, and no more stops than are funded. They're real sites, in order, with no repeats.
- Closing the sites in `to_close` and opening those in `to_open` turns the running stops into exactly the plan's stops. Only running stops are closed and only other sites are opened, so no site is on both lists. Each is in order, with no repeats.
- Each resident is counted once, at their village's stop or as unserved, and the counts add up to the population.
- A village that's served is sent to one of those stops. Its time is the one that your `exact_time` gave for that journey, and is under the cutoff.
- A village is listed as beyond the target exactly when the plan gives it no stop within the target. The list has only real villages, in order, with no repeats.
- The listed steps lead from the running and required stops to the plan's stops, and none removes a required stop or goes over the budget.
- The plan's score is right for its villages' times. If there are steps, the last one has that score.
- Without a goal, it has no drops and no outcome. With one, it has an outcome, whose verdict follows from the plan's score and its list of villages out of reach. That list has only real villages, in order, with no repeats.

If no lower bound is above its exact time, these are true of your exact times, even those that weren't asked for:
- Each village has its nearest stop, and a tie goes to the lowest site. It's unserved only if no stop is nearer than the cutoff.
- Each step shows the right score. Unless it's a drop, it lowers the total, and leaves no more people beyond the target.
- Each step is the best addition that the rules above allow, or else the best drop, or else the best swap, with ties going to the lowest sites. The plan ends only when no step is possible. So the plan is the one that working out every time first would give.
- A request that's given its own plan's stops as the running stops isn't refused. As long as your exact times haven't changed, it gets the same plan back, with no steps and nothing to open or close.
- A plan for a goal has no spare stop.
- A village is listed as out of reach exactly when no site is within the target.
- If the verdict is `Met`, the stops meet the goal. If it's `OutOfReach`, no set of stops would. If it's `BudgetSpent`, the plan has as many stops as are funded and misses the goal, and a stop at every site would meet it.

For any call:
- It ends, as long as your models answer. That says nothing of how soon.
- Your models are only asked about real villages and sites, and neither is asked about the same journey twice.
- A request is refused as bad exactly when one of the four reasons under "Requests that are refused" holds. The reason that's given is true, and your models are asked nothing. Which reason comes first is only tested.
- If it fails for a wrong bound, your models gave the two times that it names, and the bound is the higher. If any exact time came back under its bound, no plan is returned.

The proofs don't rule out a panic, and they stop where the Rust binding begins.

## What's only tested
`stet test --scripts` runs the tests, including those in Rust and the two programs above.

- The search ends without a panic. Some indexes and sums are checked at run time, where a bug would end the call with an error. Whole plans are compared with a plain planner's on 14,000 small regions with ties, missing routes and empty villages, with populations and times up to the billions, and on some with dozens of stops. Plans for a goal are compared on over 2,000 more, which have some 150 drops, and plans from running stops on about 8,000.
- No exact time is asked for unless it could change the plan. For each one that's asked for in 800 regions without a goal, 880 with one and 960 drawn with running stops, the test finds two sets of times that fit the answers so far, differ only in that journey, and give different plans. That doesn't make the number of exact times the least possible.
- The library's own time grows in step with the villages and with the sites. It's timed on regions of 20 shapes without a goal, 16 with one and 12 with running stops, and on 30,000 villages with 30 sites, which take about half a second.
- Running stops add little to the library's own time. Seven large requests, including the first four in the table of the library's own times, have to take under three times as long as from nothing. In 40 drawn ones with up to 700 running stops, the time has to follow the number of exact times, additions and swaps.
- The Rust binding and the demo give the right plans. Each step is compared with a plain planner's in Rust, for 2,248 villages with 20 stops or a goal of 95%, and for 500 cities with 80 stops.
