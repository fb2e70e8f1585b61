# Notes

## Rules that must always hold
These hold for any objectives, for every comparison that README.md allows, and with or without a step for violations. With a step, "best", "dominated" and "equalled" go by the number of steps.
1. With the same seed, functions and scores, I get the same generations, in whatever order my scores arrive. The seeds that tests/replay.tests pins give the candidates that it lists.
2. A generation never moves on until I've scored each of its candidates or marked it failed, and it always can once I have.
3. Neither the best candidate that I've scored nor any trade-off is ever lost, not even in the middle of a generation. Every candidate that I've scored is on the front, or is dominated or equalled by one that is.
4. A candidate that breaks a constraint never ranks above one that doesn't, however good its score, and even if its violation rounds to 0 steps.
5. Nothing on the front is dominated, and no member of an island ranks above one that dominates it.
6. A repeated score, or one for an unknown candidate, is refused and changes nothing.
7. Every candidate that I'm handed has been through my repairs. The violation that I'm shown is that of the repaired candidate, and is never rounded.
8. Islands only mix by migration, and migration never leaves an island with a worse best. With objectives, an island's best is its first member, judged in the front's order.
9. The memory that's kept doesn't grow with the dominated candidates of past generations. The front itself has no limit.
10. Using objectives, with or without a comparison, never makes my proof fail on a claim of the package. Nor does any comparison, or being handed an optimiser that I never start, if my claims don't rest on the package's.

## Other rules that a user would notice
- A NaN in a score is refused even in a field that the comparison or the objectives ignore. The message is the same as when an objective makes the NaN, and names both causes.
- A candidate that's marked failed has been answered, so a later score for it is refused as repeated.
- A measure that returns NaN counts as an infinite violation, and two infinite violations are equal.
- If several candidates tie for the best, `best()` is the one with the lowest id. On an island, a newcomer wins a tie, so that a population can cross a plateau. With objectives, that means a tie in every one, and not just equal room.
- Failed candidates don't breed, unless their island has no scored member at all. It then breeds from its last batch, with every candidate equally likely.
- Infeasible candidates are handed out and scored like any other. So are children that equal an earlier candidate.
- Members are never scored again, so a lucky noisy score stands.
- Migrants move after the generation's children have been admitted, and before the next are bred. They all leave before any arrive.
- An island that already has a migrant doesn't get it twice, so a long-lived member can't fill an island with copies of itself. An island that's sent the same one by several routes gets it once.
- The worst members make room for migrants, even one that's being sent again. So an island of 1, 2 and 5, where lower is better, that's sent 5 and 6 is left with 1, 2 and 6.
- A candidate's `island` is where it was born, even after it migrates.
- If an ordering repeats a gene, `lists.order_crossover` matches its nth copy in one parent with its nth copy in the other.
- `reals.blend` and `reals.gaussian` can overflow to an infinity or a NaN if a gene, `reach` or `spread` is near the largest F64. `reals.clamp` repairs both.
- A copy of an optimiser carries on exactly as the original would.
- Only the low 64 bits of the seed count. `reals.gaussian` uses `Rng.normal`, whose last digits may change from one release of Stet to the next. So may the run that an inconsistent comparison gives, since it depends on how Stet sorts.
