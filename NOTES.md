# Notes

## Open questions
- SPEC.md doesn't say what a score comparison has to meet. Here both wins and ties have to carry over, as README.md explains, which rules out Pareto dominance. Under dominance rule 3 still holds, but an island may drop its best, against rule 7, and nothing reports that. Supporting it would take another way of ranking an island, such as by fronts. Is that wanted?
- SPEC.md doesn't say whether a candidate of another run is unknown. Here ids are plain numbers, so a late score from another optimiser is accepted if its id is pending in this one. Ids could carry a name for the run, which callers would have to send to their workers and keep in their logs.
- SPEC.md doesn't say how quick `best()` has to be. It reads the whole batch, so asking after each of 100,000 scores takes about 30 s in all. A running best would be instant, but under a comparison such as dominance it would depend on the order of the scores.
- SPEC.md doesn't say who makes room for migrants. Here it's the worst members, even one that's being sent again. So an island of 1, 2 and 5, where lower is better, that's sent 5 and 6 is left with 1, 2 and 6. Sparing the 5 would change the runs that seeds give.
- SPEC.md doesn't say how two infeasible candidates rank. Here the smaller total violation wins, and the score only breaks a tie.
- SPEC.md doesn't say what a score that holds a NaN means. It can't be ranked, so it's refused, and the candidate waits for another score or to be marked failed. That holds even for a NaN in a field that the comparison ignores. A NaN that the comparison works out for itself isn't noticed.

## Rules that must always hold
These hold for every comparison that README.md allows.
1. With the same seed, functions and scores, I get the same generations, in whatever order my scores arrive.
2. A generation never moves on until I've scored each of its candidates or marked it failed, and it always can once I have.
3. The best candidate that I've scored is never lost, not even in the middle of a generation.
4. A candidate that breaks a constraint never ranks above one that doesn't, however good its score.
5. A repeated score, or one for an unknown candidate, is refused and changes nothing.
6. Every candidate that I'm handed has been through my repairs, and its violation is that of the repaired candidate.
7. Islands only mix by migration, and migration never leaves an island with a worse best.

## Other rules that a user would notice
- If several candidates tie for the best, `best()` is the one with the lowest id. On an island, a newcomer wins a tie, so that a population can cross a plateau.
- A candidate that's marked failed has been answered, so a later score for it is refused as repeated.
- Failed candidates don't breed, unless their island has no scored member at all. It then breeds from its last batch, with every candidate equally likely.
- Infeasible candidates are handed out and scored like any other. So are children that equal an earlier candidate.
- Members are never scored again, so a lucky noisy score stands.
- A measure that returns NaN counts as an infinite violation.
- Migrants move after the generation's children have been admitted, and before the next are bred. They all leave before any arrive, and an island that already has one doesn't get it twice.
- A candidate's `island` is where it was born, even after it migrates.
- If an ordering repeats a gene, `lists.order_crossover` matches its nth copy in one parent with its nth copy in the other.
- `reals.blend` and `reals.gaussian` can overflow to an infinity or a NaN if a gene, `reach` or `spread` is near the largest F64. `reals.clamp` repairs both.
- A copy of an optimiser carries on exactly as the original would.
- Only the low 64 bits of the seed count. `reals.gaussian` uses `Rng.normal`, whose last digits may change from one release of Stet to the next. So may the run that an inconsistent comparison gives, since it depends on how Stet sorts.
