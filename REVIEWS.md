# Reviews

## 2027-01-07, after running stops were added
One bug, in speed. No wrong plan and no panic was found.

### What was tried
All of it went through the release crate or the optimized build, from a Rust caller that isn't committed.
- 1.3 million random requests gave the same whole plan as a new plain planner, and each plan's own stops gave it back. They had goals or none, running and required stops, many ties, empty lists, empty villages, missing routes, and numbers up to 2^32.
- For 2.3 million exact times in small regions, a search of the times not yet asked for showed that each could change the plan. None was asked for twice.
- Timings, changing one argument at a time: up to 30,000 villages, 30,000 sites and 2,248 running stops, with bounds from zero to exact, long cutoffs, and all times equal.
- The demo with empty, tiny and huge arguments, and the gaps that README.md and NOTES.md name.

### Bug: starting from running stops takes minutes, where starting from nothing takes seconds
**Input.** The demo's `Region::generate(villages, 1)` and `region.request(stops)`, with the exact times worked out beforehand, so that only the library is timed. Plan once. Then plan again, with `running` set to that plan's stops, as the README shows. The goal of 95% is a twentieth of the residents, with `max_stops` at 2,248.

| Villages | Stops | Goal | Bounds | From nothing | From its own stops |
|-|-|-|-|-|-|
| 2,248 | 100 | none | zero | 3 s | **197 s** |
| 2,248 | 84 | 95% | zero | 4 s | **139 s** |
| 2,248 | 20 | none | zero | 2 s | 18 s |
| 2,248 | 100 | none | a quarter of the exact times | 5 s | 30 s |
| 6,000 | 200 | none | half the exact times | 16 s | **108 s** |
| 6,000 | 200 | none | the demo's own | 10 s | 57 s |

**The right answer** is the same plan with no steps, in seconds. The first call takes all its steps and then makes the same check that none is left, so the second has less to find. It asks for fewer exact times in every row. This is the yearly use that the ticket is for, and the ticket's cases allow bounds of a half and of zero.

**What the program did.** It gave the right plan, up to 60 times more slowly. In the first row, the process's peak memory also rose by 160 MB, where the README gives 30 MB for a region of that size. With 100 running stops at the largest villages instead, that row took 326 s. The README only warns of slowness with a goal, poor bounds and hundreds of stops to drop. Here nothing is dropped, and only one row has a goal.

### For the owner to decide
These follow the rules as written, but could hurt. They're written as in the ticket's cases: places are kilometers along a road, the target is 30 minutes, and the cutoff is 120.
- **A goal can close a running clinic and leave its patients with none.** Villages 0: 1000, 200: 500. Sites 0 and 231, both running. Budget 2, goal 0. The plan drops 231, so 500 people go from a 31-minute journey to unserved, and the money is left unspent. Should a running stop count as spare when that happens?
- **The steps can close a stop and then open it again.** Villages 0: 1000, 110: 1000. Sites 10, 120, 20, with 10 and 20 running. Budget 2, goal 0. The steps are drop 10, add 120, and swap 20 for 10, which the README's example prints as changes to make. The only real change is to move 20 to 120. Should the plan give the net changes too?
- **A plan with no steps can still need a new stop.** Villages 0: 100, 70: 100. Sites 0 (running) and 70 (required). Budget 2. There are no steps, though 70 has to be opened. NOTES.md asks about this.
- **A budget cut is refused, even where one drop would fit it.** The ticket's case 6 with a goal of 0 and a budget of 2 gets `TooManyRunning`, though dropping 50 meets the goal. NOTES.md asks about this too.
- **A bound that's too high can close a stop without any error.** Village 0: 100, with site 0 running. Budget 1, goal 0. If the bound for that journey of no distance is wrongly 120 minutes, its exact time is never asked for. The stop is dropped, and the verdict says that no funding would meet the goal. Is it worth an exact time to check a bound before a village loses its stop?

## 2027-01-07, a second look, where the first didn't
One more bug, in speed, which only shows with very many running stops. No wrong plan, panic or leak was found.

### What was tried
All of it went through the release crate, from the demo or a Rust caller that isn't committed.
- Models that fail, panic, or call `plan` themselves, at each call in turn, in 63,000 runs. Also 600 memory limits, small stacks, and 32 threads at once. Each run gave the right plan or passed on the failure.
- 2,000 regions built from a known answer, which was always found. In 300 more requests, the stops stayed the same when villages were reversed or split, sites were repeated, or times and populations were scaled to the billions.
- Answers, changing only the goal, the budget or the running stops, in 100 of the demo's regions with 370 villages. When populations changed by up to 5%, plans from last year's stops closed 53 of 2,780, and plans from nothing closed 251.
- Some 75 timings: hundreds of required stops, no limit on the budget, clusters, a single road, buses through a hub, rounded times, villages with no route, short targets, and bounds of mixed quality.

### Bug: dropping many running stops takes minutes, even with perfect bounds
**Input.** The demo's `Region::generate(6000, 1)` and `region.request(6000)`, with a goal of 27,340, which is 95%. The exact times are worked out beforehand, and each bound equals its exact time. `running` is the sites of the largest villages.

| Running stops | Steps | The library | A simple planner that has every time |
|-|-|-|-|
| 0 | 330 | 12 s | 4 s |
| 1,000 | 822 | 29 s | 2 s |
| 2,000 | 1,834 | **97 s** | 2 s |
| 3,600 | 3,440 | **313 s** | 3 s |

**The right answer** is the same plan in seconds. The bounds leave nothing to find out, and the planner in the last column took the very same steps. The README only warns of this growth "if there's a goal and the bounds are poor".

**What the program did.** It gave the right plan, in the times above. With the demo's own bounds, the third row took 114 s. This isn't the first review's case, since with perfect bounds the first row's own stops give its plan back in 1 s. It also matters less, as it takes a service that's merging thousands of village surgeries. Dropping most of 600 stops for 2,248 villages took 2 s.

### More inputs for the first review's bug
Both use the demo's 2,248 villages, with no goal and the exact times worked out beforehand.
- A few running stops are enough, if many are required. Require the 250 largest villages, with a budget of 270 and bounds of zero. That takes 2 s, or 87 s if the next 20 largest are running.
- It also shows with the demo's own bounds and a long cutoff. Give no route out to each village whose number ends in 00, 01 or 02, with a cutoff of 4 billion seconds and a budget of 100. That takes 2 s, or 41 s if the 100 largest are running.

### For the owner to decide
These follow the rules as written, but could hurt. The small cases are written as in the first review.
- **Funding a goal's price can miss the goal.** The demo with `370 370 738` prices that goal at 20 stops. With `370 20 738` it says "budget spent", and leaves 750 people beyond the target. With `370 19 738`, a stop fewer, it's met. Of 1,000 goals from 90% to 99%, 123 were missed at their own price, and 99 were met with a stop fewer. The README warns that other sets may do better, but not that the library's own answers disagree. Before it says `BudgetSpent`, should it see whether the plan with no limit fits the budget?
- **Running stops that fill the budget seldom reach a new goal.** Villages 0: 1000, 50: 10. Sites 0 and 25. Budget 1, goal 0. From nothing, it adds 25 and the goal is met. With 0 running, there are no steps and the verdict is `BudgetSpent`, which suggests more money where one move would do. In 86 regions where a budget was just the price of 95% and met it from nothing, starting from the stops of a plan with no goal missed it in all 86. While a goal is missed, may a swap raise the total to reach more people?
- **A swap can take a village from a clinic on its doorstep to none,** even with no goal. Villages 0: 100, 200: 400. Sites 0 (running), 200, and 231 (required). Budget 2. It swaps 0 for 200, so 400 people save 31 minutes, and the unserved go from none to 100. The ticket on goals only settled that for a village that was already beyond the target. May a swap leave more people unserved?
- **A plan with no goal can open a stop that nobody uses.** Villages 0: 100, 100: 100. Sites 50, 0, 100. Budget 3. It adds all three, and 50 ends with no residents. Should that stop be left out?
- **One failed exact time loses all the others.** For the demo's 2,248 villages and 20 stops, an error at the last exact time returns only the error, and a retry asks for all 372,371 again. Should the README tell callers with slow models to keep their answers?
