# Notes

## Open questions about the spec
- **Time saved against what?** Before the first stop there's no journey to shorten, and some villages may have no route to a stop. So the caller gives a *cutoff*, which is the journey time that's as bad as having no clinic. A village whose nearest stop is that far or further, or has no route, is *unserved*, and its residents count in the total at the cutoff. A longer cutoff gives more weight to reaching people, but none puts that first: at the longest, an hour saved for 1.2 million people outweighs reaching one.
- **Is someone beyond the target unserved?** Not for that alone. They're counted at their nearest stop, and their village is listed as beyond the target. Unserved villages are on that list too.
- **May a swap leave a village with no clinic at all?** It may, if the total falls and no more people are beyond the target, as when the village was beyond it already. The alternative is to refuse any swap that leaves more people unserved.
- **Does "more people beyond the target" mean the count?** We took it so. A swap may move one village beyond the target if it brings at least as many people within it. Each swap's count is compared with the count just before it.
- **When can an exact time matter?** We judge it when it's asked for. It matters if, given the answers so far, its answer could still change something in the plan, including a village's time or a step's score. It may turn out not to. The spec says "could change the choice", which is stricter: we pay for some times that can only change the order or the scores of the steps, and not the final stops or anyone's nearest. The alternative is to drop the steps from the plan. In the demo's 2,248 villages, 2.4% of the exact times are for journeys to a chosen site that the village doesn't end up using.

## Rules that must always hold
1. A stop that we require is always in the plan, and the plan never has more stops than we can fund.
2. Every resident is counted once, at one stop or as unserved.
3. Each village is sent to its nearest stop, and the time that we're shown is an exact one and never a bound.
4. A swap always lowers the total journey time, and never leaves more people beyond the target.
5. Nobody who's left beyond the target is missing from the list, and no village is on it twice.
6. We never pay for the same exact time twice, or for one that can't matter.
7. Saving on exact times never changes the plan. It's the one that we'd get by working out every time first.

## Other rules
- A journey of exactly the target time is within the target.
- A village with no residents has no effect on the choice, but still gets its nearest stop, and is listed if it's beyond the target.
- Ties go to the lowest site number: for a village's nearest stop, for the site to add, and then for the stop to remove.
- Each swap is the one that saves the most, of those that are allowed.
- A stop that later ones have left with no residents stays in the plan, unless a swap finds a better use for it.
