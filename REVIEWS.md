# Reviews

## 2027-01-07, after running stops were added
One bug, in speed. No wrong plan and no panic was found.

### What was tried
All of it went through the release crate or the optimized build, from a Rust caller that isn't committed.
- 1.3 million random requests gave the same whole plan as a new plain planner, and each plan's own stops gave it back. They had goals or none, running and required stops, many ties, empty lists, empty villages, missing routes, and numbers up to 2^32.
- For 2.3 million exact times in small regions, a search of the times not yet asked for showed that each could change the plan. None was asked for twice.
- Timings, changing one argument at a time: up to 30,000 villages, 30,000 sites and 2,248 running stops, with bounds from zero to exact, long cutoffs, and all times equal.
- The demo with empty, tiny and huge arguments, and the gaps that README.md and NOTES.md name.

### Bug: starting from running stops takes minutes, where starting from nothing takes seconds
**Input.** The demo's `Region::generate(villages, 1)` and `region.request(stops)`, with the exact times worked out beforehand, so that only the library is timed. Plan once. Then plan again, with `running` set to that plan's stops, as the README shows. The goal of 95% is a twentieth of the residents, with `max_stops` at 2,248.

| Villages | Stops | Goal | Bounds | From nothing | From its own stops |
|-|-|-|-|-|-|
| 2,248 | 100 | none | zero | 3 s | **197 s** |
| 2,248 | 84 | 95% | zero | 4 s | **139 s** |
| 2,248 | 20 | none | zero | 2 s | 18 s |
| 2,248 | 100 | none | a quarter of the exact times | 5 s | 30 s |
| 6,000 | 200 | none | half the exact times | 16 s | **108 s** |
| 6,000 | 200 | none | the demo's own | 10 s | 57 s |

**The right answer** is the same plan with no steps, in seconds. The first call takes all its steps and then makes the same check that none is left, so the second has less to find. It asks for fewer exact times in every row. This is the yearly use that the ticket is for, and the ticket's cases allow bounds of a half and of zero.

**What the program did.** It gave the right plan, up to 60 times more slowly. In the first row, the process's peak memory also rose by 160 MB, where the README gives 30 MB for a region of that size. With 100 running stops at the largest villages instead, that row took 326 s. The README only warns of slowness with a goal, poor bounds and hundreds of stops to drop. Here nothing is dropped, and only one row has a goal.

### For the owner to decide
These follow the rules as written, but could hurt. They're written as in the ticket's cases: places are kilometers along a road, the target is 30 minutes, and the cutoff is 120.
- **A goal can close a running clinic and leave its patients with none.** Villages 0: 1000, 200: 500. Sites 0 and 231, both running. Budget 2, goal 0. The plan drops 231, so 500 people go from a 31-minute journey to unserved, and the money is left unspent. Should a running stop count as spare when that happens?
- **The steps can close a stop and then open it again.** Villages 0: 1000, 110: 1000. Sites 10, 120, 20, with 10 and 20 running. Budget 2, goal 0. The steps are drop 10, add 120, and swap 20 for 10, which the README's example prints as changes to make. The only real change is to move 20 to 120. Should the plan give the net changes too?
- **A plan with no steps can still need a new stop.** Villages 0: 100, 70: 100. Sites 0 (running) and 70 (required). Budget 2. There are no steps, though 70 has to be opened. NOTES.md asks about this.
- **A budget cut is refused, even where one drop would fit it.** The ticket's case 6 with a goal of 0 and a budget of 2 gets `TooManyRunning`, though dropping 50 meets the goal. NOTES.md asks about this too.
- **A bound that's too high can close a stop without any error.** Village 0: 100, with site 0 running. Budget 1, goal 0. If the bound for that journey of no distance is wrongly 120 minutes, its exact time is never asked for. The stop is dropped, and the verdict says that no funding would meet the goal. Is it worth an exact time to check a bound before a village loses its stop?
