# Notes

## Open questions about the spec
None.

## Rules that must always hold
They hold with a goal and without one, and whatever stops are running.

1. A stop that we require is always in the plan, and the plan never has more stops than we can fund.
2. Every resident is counted once, at one stop or as unserved.
3. Each village is sent to its nearest stop, and the time that we're shown is an exact one and never a bound.
4. A swap always lowers the total journey time, and never leaves more people beyond the target.
5. Nobody who's left beyond the target is missing from the list, and no village is on it twice.
6. We never pay for the same exact time twice, or for one that can't matter. A time can matter if, when it's asked for, its answer could change anything that the plan reports, including a step or its score.
7. Saving on exact times never changes the plan. It's the one that we'd get by working out every time first.
8. Only a drop may raise the total or the count beyond the target.
9. A plan for a goal never has a spare stop. A stop is spare if we didn't require it, and without it the count beyond the target would be no more than the goal, or no more than it is now.
10. The verdict and the list of villages out of reach are right by the exact times, including those never asked for.
11. A request that's given its own plan's stops as the running stops gets the same plan back, with no steps and nothing to open or close.
12. Closing and opening the listed sites turns the running stops into exactly the plan's stops, and no site is on both lists.

## Other rules
- Time saved is measured from the cutoff. A village whose nearest stop is that far or further, or has no route, is unserved, and counts in the total at the cutoff.
- People who are beyond the target but under the cutoff count at their stop. Their village is listed as beyond the target, and so is an unserved one.
- A journey of exactly the target time is within the target.
- "More people beyond the target" means the count, compared with the count just before the step. So a swap may move one village beyond the target, if it brings at least as many people within it.
- A swap may leave unserved a village that was already beyond the target.
- A village with no residents has no effect on the choice, but still gets its nearest stop, and is listed if it's beyond the target or out of reach.
- Ties go to the lowest site number: for a village's nearest stop, for the site to add, and then for the stop to remove.
- Each swap is the one that saves the most, of those that are allowed.
- Without a goal, a stop that later ones have left with no residents stays in the plan, unless a swap finds a better use for it.
- With a goal, a drop may leave a village unserved, if the stop is spare. A goal of the whole population is met with only the required stops.
- The first step is judged against the score of the starting stops, which are the running and the required ones. The plan doesn't report that score, so it's no reason to pay for an exact time.
- Without a goal, a running stop that has no residents stays too, unless a swap finds a better use for it.
- A request that's bad in several ways gets the first of these reasons: too many required stops, a cutoff within the target, a running stop that isn't a site, and too many starting stops.
