# clinics
A library that chooses where mobile clinics should stop, for a planning program in Rust. Your program keeps the bus and road models, and gives a quick lower bound or a slow exact time for any journey.

Starting from the required stops, the library adds the stop that saves the most population-weighted time, until the budget is spent or no stop would help. Then it makes the best swap, for as long as one lowers the total without leaving more people beyond the target. It rechecks only the promising candidates, and asks for an exact time only while that could change the choice. The plan can't be bettered by one such swap, but it may not be the best of all.

## Using it
Build the crate, and add `stet_clinics = { path = "dist/rust" }` to your dependencies.

```sh
stet release clinics.stet --lib rust -o dist/rust
```

```rust
use stet_clinics::{plan, stet::BoxError, Assignment, Request, Site, Travel};

/// Four villages along a valley road, each of which could have a stop.
struct Valley {
    kilometers: [u32; 4],
}

impl Travel for Valley {
    // Nothing goes faster than 90 km/h.
    fn lower_bound(&self, village: usize, site: usize) -> Result<u32, BoxError> {
        Ok(self.kilometers[village].abs_diff(self.kilometers[site]) * 40)
    }

    // The bus does 60 km/h. None would mean that there's no route.
    fn exact_time(&self, village: usize, site: usize) -> Result<Option<u32>, BoxError> {
        Ok(Some(self.kilometers[village].abs_diff(self.kilometers[site]) * 60))
    }
}

fn main() -> Result<(), Box<dyn std::error::Error>> {
    let request = Request {
        residents: vec![900, 150, 400, 30],
        sites: vec![Site::Required, Site::Candidate, Site::Candidate, Site::Candidate],
        max_stops: 2,
        target: 30 * 60,
        cutoff: 2 * 60 * 60,
    };
    let found = plan(&request, &Valley { kilometers: [0, 20, 55, 95] })?;

    let stops: Vec<_> = found.stops.iter().map(|stop| (stop.site, stop.residents)).collect();
    assert_eq!(stops, [(0, 1050), (2, 430)]);
    assert_eq!(found.nearest[3], Some(Assignment { site: 2, seconds: 40 * 60 }));
    assert_eq!(found.villages_beyond_target, [3]);
    Ok(())
}
```

- Times are in seconds. Villages and sites are numbered separately, by their places in the request.
- The `cutoff` is the journey time that's as bad as having no clinic. A village with no stop nearer than that is unserved, and counts in the total at the cutoff.
- The plan also has the unserved residents, the total time, and each addition and swap with the score after it.
- `plan` fails if more stops are required than funded, or if the cutoff isn't longer than the target. An error from your model ends the call, and comes back to you.
- **A lower bound must never be above the exact time.** If the library sees one that is, it fails and names the journey. It can't see that in a journey that the bound ruled out, and may then miss a better or nearer stop.

## The demo
hosts/rust is a small planner with road and bus models for a made-up region. Once the crate is built, this plans 6 stops for 300 villages:

```sh
cargo run --release --manifest-path hosts/rust/Cargo.toml -- 300 6
```

| Villages, each a site | Stops | Exact times asked for | Time | Memory |
|-|-|-|-|-|
| 2,248 | 20 | 372,347 of 5 million | 13 s | 28 MB |
| 6,000 | 50 | 1,089,067 of 36 million | 50 s | 179 MB |

About nine tenths of the first run is spent in the demo's own route finding. Tighter bounds and a shorter cutoff need fewer exact times. Memory is about 5 bytes for each pair of a village and a site.

## What's proved
For any plan that's returned:
- It has every required stop, no site twice, and no more stops than are funded.
- Each resident is counted once, at their village's stop or as unserved, and the counts add up to the population.
- A village's time is one that the library holds as exact, and no other stop has a lower time or bound. A village is unserved only if no stop has a time or bound under the cutoff. So if your bounds are right, its stop is the nearest.
- The one function that stores an exact time stores your model's answer for that journey, up to the cutoff. That no other code passes a bound off as exact is only tested.
- Each addition and swap lowers the total, and leaves no more people beyond the target, both by exact times. The plan's score is right for its villages' times, and is the last step's score.
- A village is listed as beyond the target exactly when it has no stop within the target.

A request is refused as bad for the two reasons above and no others.

## What's only tested
- That each step is the best one, that no helpful step is left, that the listed steps lead to the stops, and that the search ends. Whole plans are compared with those of a plain planner that knows every exact time, on 8,000 small regions with ties, missing routes and empty villages.
- That exact times are asked for sparingly. That none is asked for twice is also checked at run time.
- The Rust binding and the demo, up to 2,248 villages.
