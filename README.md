# clinics
A library that chooses where mobile clinics should stop, for a planning program in Rust. Your program keeps the bus and road models, and gives a quick lower bound or a slow exact time for any journey.

Starting from the required stops, the library adds the stop that saves the most population-weighted time, until the budget is spent or no stop would help. Then it makes the best swap, for as long as one lowers the total without leaving more people beyond the target. It rechecks only the promising candidates, and asks for an exact time only while that could change the plan, which includes each step and its score. The plan can't be bettered by one such swap, but it may not be the best of all.

## Using it
Build the crate, and add `stet_clinics = { path = "dist/rust" }` to your dependencies.

```sh
stet release clinics.stet --lib rust -o dist/rust
```

```rust
use stet_clinics::{plan, stet::BoxError, Assignment, Request, Site, Travel};

/// Four villages along a valley road, each of which could have a stop.
struct Valley {
    kilometers: [u32; 4],
}

impl Travel for Valley {
    // Nothing goes faster than 90 km/h.
    fn lower_bound(&self, village: usize, site: usize) -> Result<u32, BoxError> {
        Ok(self.kilometers[village].abs_diff(self.kilometers[site]) * 40)
    }

    // The bus does 60 km/h. None would mean that there's no route.
    fn exact_time(&self, village: usize, site: usize) -> Result<Option<u32>, BoxError> {
        Ok(Some(self.kilometers[village].abs_diff(self.kilometers[site]) * 60))
    }
}

fn main() -> Result<(), Box<dyn std::error::Error>> {
    let request = Request {
        residents: vec![900, 150, 400, 30],
        sites: vec![Site::Required, Site::Candidate, Site::Candidate, Site::Candidate],
        max_stops: 2,
        target: 30 * 60,
        cutoff: 2 * 60 * 60,
        goal: None,
    };
    let found = plan(&request, &Valley { kilometers: [0, 20, 55, 95] })?;

    let stops: Vec<_> = found.stops.iter().map(|stop| (stop.site, stop.residents)).collect();
    assert_eq!(stops, [(0, 1050), (2, 430)]);
    assert_eq!(found.nearest[3], Some(Assignment { site: 2, seconds: 40 * 60 }));
    assert_eq!(found.villages_beyond_target, [3]);
    Ok(())
}
```

- Times are in seconds. Villages and sites are numbered separately, by their places in the request.
- The `cutoff` is the journey time that's as bad as having no clinic. A village with no stop nearer than that is unserved, and counts in the total at the cutoff.
- The plan also has the unserved residents, the total time, and each addition and swap with the score after it.
- `plan` fails if more stops are required than funded, or if the cutoff isn't longer than the target. An error or a panic in your model ends the call, and comes back to you.
- For no limit on the stops, set `max_stops` to the number of sites. The binding rejects one above 2^56, such as `usize::MAX`.
- **A lower bound must never be above the exact time.** If the library sees one that is, it fails and names the journey. It can't see that in a journey that the bound ruled out, and may then miss a better or nearer stop.

## The demo
hosts/rust is a small planner with road and bus models for a made-up region. Once the crate is built, this plans 6 stops for 300 villages:

```sh
cargo run --release --manifest-path hosts/rust/Cargo.toml -- 300 6
```

| Villages, each a site | Stops | Exact times asked for | Time | Memory |
|-|-|-|-|-|
| 2,248 | 20 | 372,371 of 5 million | 14 s | 30 MB |
| 6,000 | 50 | 1,089,084 of 36 million | 52 s | 193 MB |

About nine tenths of the first run is spent in the demo's own route finding. Tighter bounds and a shorter cutoff need fewer exact times. Memory is about 6 bytes for each pair of a village and a site.

## What's proved
These are the claims on `plan` in clinics.stet, for requests of any size. rules.stet says what the best step is.

For any plan that's returned, whatever your models answer:
- It has every required stop, and no more stops than are funded. They're real sites, in order, with no repeats.
- Each resident is counted once, at their village's stop or as unserved, and the counts add up to the population.
- A village that's served is sent to one of those stops. Its time is the one that your `exact_time` gave for that journey, and is under the cutoff.
- A village is listed as beyond the target exactly when the plan gives it no stop within the target. The list has only real villages, in order, with no repeats.
- The listed steps lead from the required stops to the plan's stops, and none removes a required stop or goes over the budget.
- The plan's score is right for its villages' times, and is the last step's score.

If no lower bound is above its exact time, then by your exact times, including those that weren't asked for:
- Each village has its nearest stop, and a tie goes to the lowest site. It's unserved only if no stop is nearer than the cutoff.
- Each step lowers the total, leaves no more people beyond the target, and shows the right score.
- Each step is the best such addition, or the best such swap once no addition is left, with ties going to the lowest sites. At the end there's no such addition or swap. So the plan is the one that working out every time first would give.

For any call:
- It ends, as long as your models answer. That says nothing of how soon.
- Your models are only asked about real villages and sites, and neither is asked about the same journey twice.
- A request is refused as bad exactly when one of the two reasons above holds, and the reason that's given is true.
- If it fails for a wrong bound, your models gave the two times that it names, and the bound is the higher. If any exact time came back under its bound, no plan is returned.

The proofs don't rule out a panic, and they stop where the Rust binding begins. Nothing can check a bound whose exact time is never asked for.

## What's only tested
- That the search ends without a panic. Some indexes and sums are checked at run time, where a bug would end the call with an error. Whole plans are compared with a plain planner's on 14,000 small regions with ties, missing routes and empty villages, with populations and times up to the billions, and on some with dozens of stops.
- That no exact time is asked for unless it could change the plan. For each one that's asked for in 800 regions, the test finds two sets of times that fit the answers so far, differ only in that journey, and give different plans. That doesn't make the number of exact times the least possible.
- That the library's own time grows in step with the villages and with the sites. It's timed on regions of 20 shapes, and on 30,000 villages with 30 sites, which take about half a second.
- The Rust binding and the demo. Each step is compared with a plain planner's in Rust, for 2,248 villages with 20 stops, and for 500 cities with 80.
