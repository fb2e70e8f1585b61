# Notes

## Open questions
- SPEC.md doesn't say how two infeasible candidates rank. Here the smaller total violation wins, and the score only breaks a tie.
- SPEC.md doesn't say what a score that holds a NaN means. It can't be ranked, so it's refused, and the candidate waits for another score or to be marked failed.

## Rules that must always hold
1. With the same seed, functions and scores, I get the same generations, in whatever order my scores arrive.
2. A generation never moves on until I've scored each of its candidates or marked it failed, and it always can once I have.
3. The best candidate that I've scored is never lost, not even in the middle of a generation.
4. A candidate that breaks a constraint never ranks above one that doesn't, however good its score.
5. A repeated score, or one for an unknown candidate, is refused and changes nothing.
6. Every candidate that I'm handed has been through my repairs, and its violation is that of the repaired candidate.
7. Islands only mix by migration, and migration never costs an island its best.
