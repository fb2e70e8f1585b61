# Notes

## Rules that must always hold
These hold for any objectives, for every comparison that README.md allows, and with or without a step for violations. With a step, "best", "dominated" and "equalled" go by the number of steps.
1. With the same seed, functions and scores, I get the same generations, in whatever order my scores arrive.
2. A generation never moves on until I've scored each of its candidates or marked it failed, and it always can once I have.
3. The best candidate that I've scored is never lost, not even in the middle of a generation.
4. A candidate that breaks a constraint never ranks above one that doesn't, however good its score, and even if its violation rounds to 0 steps.
5. A repeated score, or one for an unknown candidate, is refused and changes nothing.
6. Every candidate that I'm handed has been through my repairs, and its violation is that of the repaired candidate.
7. Islands only mix by migration, and migration never leaves an island with a worse best. With objectives, an island's best is its first member, judged in the front's order.
8. No trade-off is lost: every candidate that I've scored is on the front, or is dominated or equalled by one that is. Nothing on the front is dominated.
9. No member of an island ranks above one that dominates it.
10. The memory that's kept doesn't grow with the dominated candidates of past generations. The front itself has no limit.
11. Using objectives, with or without a comparison, never makes my proof fail on a claim of the package. Nor does any comparison, or being handed an optimiser that I never start, if my claims don't rest on the package's.
12. The violation that I'm shown for a candidate is never rounded.
13. Without a step, each seed gives the same candidates and answers as it did before there were steps.

## Other rules that a user would notice
- A comparison has to be a consistent order, as README.md explains. Dominance isn't one, so it takes objectives.
- Ids are plain numbers, so a late score from another optimiser is accepted if its id is pending in this one.
- `best()` and `front()` may read the whole batch on every call.
- The worst members make room for migrants, even one that's being sent again. So an island of 1, 2 and 5, where lower is better, that's sent 5 and 6 is left with 1, 2 and 6.
- Between infeasible candidates the smaller total violation wins, and the score only breaks a tie. With a step, the total is divided by it and rounded to the nearest whole number, with halves going up, and fewer steps win.
- That division is an F64's, so with a step of 0.1, a violation of 0.25 is 3 steps, but 0.15 comes to 1.4999999999999998 and is 1.
- However small the step, very large violations stay in order, and an infinite one ranks below every finite one. Two infinite ones are equal.
- A step that isn't finite and above 0 is refused as a probability that's out of range is.
- Any NaN in a score is refused, even in a field that the comparison or the objectives ignore. So is a score of which an objective makes a NaN, with the same message, which names both causes. The candidate then waits for another score or to be marked failed. A NaN that a comparison works out for itself isn't noticed.
- With objectives, an island ranks in layers, and its elites default to its size. An empty list of objectives is refused.
- With two or three objectives, an island of 1,000 and a front of 20,000, a generation's own work takes well under a second.
- With four or more objectives, an island of 100,000 whose scores are mostly repeats takes seconds at most.
- A generation's time doesn't grow with the size of the candidates that merely stay on an island, even the best, or a migrant that's already wherever it's sent.
- If several candidates tie for the best, `best()` is the one with the lowest id. On an island, a newcomer wins a tie, so that a population can cross a plateau. With objectives, that means a tie in every one, and not just equal room.
- A candidate that's marked failed has been answered, so a later score for it is refused as repeated.
- Failed candidates don't breed, unless their island has no scored member at all. It then breeds from its last batch, with every candidate equally likely.
- Infeasible candidates are handed out and scored like any other. So are children that equal an earlier candidate.
- Members are never scored again, so a lucky noisy score stands.
- A measure that returns NaN counts as an infinite violation.
- Migrants move after the generation's children have been admitted, and before the next are bred. They all leave before any arrive, and an island that already has one doesn't get it twice.
- A candidate's `island` is where it was born, even after it migrates.
- If an ordering repeats a gene, `lists.order_crossover` matches its nth copy in one parent with its nth copy in the other.
- `reals.blend` and `reals.gaussian` can overflow to an infinity or a NaN if a gene, `reach` or `spread` is near the largest F64. `reals.clamp` repairs both.
- A copy of an optimiser carries on exactly as the original would.
- Only the low 64 bits of the seed count. `reals.gaussian` uses `Rng.normal`, whose last digits may change from one release of Stet to the next. So may the run that an inconsistent comparison gives, since it depends on how Stet sorts.
