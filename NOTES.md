# Notes

## Open questions about the spec
None.

## Rules that must always hold
They hold with a goal and without one, and whatever stops are running.

1. A stop that we require is always in the plan, and the plan never has more stops than we can fund.
2. Every resident is counted once, at one stop or as unserved.
3. Each village is sent to its nearest stop, and the time that we're shown is an exact one and never a bound.
4. Only a drop may raise the total journey time or the count beyond the target, and a swap always lowers the total.
5. Nobody who's left beyond the target is missing from the list, and no village is on it twice.
6. We never pay for the same exact time twice, or for one that can't matter. A time can matter if, when it's asked for, its answer could change anything that the plan reports, including a step or its score. The plan doesn't report the score of its starting stops, so that's no reason to pay for one.
7. Saving on exact times never changes the plan. It's the one that we'd get by working out every time first.
8. A plan for a goal never has a spare stop. A stop is spare if we didn't require it, and without it the count beyond the target would be no more than the goal, or no more than it is now.
9. The verdict and the list of villages out of reach are right by the exact times, including those never asked for.
10. A request that's given its own plan's stops as the running stops gets the same plan back, with no steps and nothing to open or close.
11. Closing and opening the listed sites turns the running stops into exactly the plan's stops, and no site is on both lists.

## Other rules
- A journey of exactly the target time is within the target.
- "More people beyond the target" means the count, compared with the count just before the step, which for the first step is that of the running and required stops. So a swap may move one village beyond the target, if it brings at least as many people within it.
- A village that would be left unserved gets no more protection than any other beyond the target. So a swap may leave it unserved if the count doesn't rise, and a drop may if the stop is spare. A goal of the whole population is met with only the required stops.
- A village with no residents has no effect on the choice, but still gets its nearest stop, and is listed if it's beyond the target or out of reach.
- Without a goal, a stop with no residents stays in the plan unless a swap finds a better use for it, whether it was running or was added.
- A tie between steps goes to the lowest site to add, and then to the lowest stop to remove.
- A request that's bad in several ways gets the first of these reasons: too many required stops, a cutoff within the target, a running stop that isn't a site, and too many starting stops.
