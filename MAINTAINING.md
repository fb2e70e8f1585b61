# Working on the package

README.md is for users, and NOTES.md has the rules that a change has to keep. Before a change lands, `stet prove --thorough` and `stet test --thorough --scripts` have to pass. If it touches a claim, a proof step or a function that's named below, run `sh slow/importers.sh` too.

## Where tests go

| Place | What goes there | What runs it |
|-|-|-|
| X.tests, beside X.stet | The tests of that module, which can see its private names. src/helpers.tests has what those in src/ share. | `stet test` |
| tests/ | Whole runs, which see only what a user would. runs.tests generates them from plans.tests, and compares them with model.tests. The others have a subject each, and share pairs.stet. | `stet test` |
| test/ | Scripts. Most are built programs that time a run at full size. promises.stet is there to be proved, for a program that has no comparison. | `stet test --scripts` |
| slow/ | Scripts that take over a minute. | You, since the gate doesn't |

A spec function or a test's model stays apart from the code that it checks, however alike they look, so that one slip can't change both.

## Importers' proofs

A program that imports the package proves some of it again, for its own types and functions. The hard part is anything that calls the user's comparison, which may overflow, loop or recurse, and above all an island's sort. The package's own proof can pass where an importer's fails, so slow/importers.sh is the test of all that follows.

**Every importer that has a claim of its own proves each claim on the package's types.** With it comes every claim and proof step of the functions that keep that claim. So none of those may depend on what a comparison does:

- What's only true because of the sort is claimed of every method, and not of the type. That goes for `Optimiser`'s sound members and for `Population`'s size.
- `advance` has the claims, and `turn_over` does the work that keeps the type's claims. So `turn_over` can't have a step about which candidate is better, and its callees have to claim what such a step would show. That's why `migrate` claims `matches_all_of`.
- `Optimiser` claims that its best has no NaN. So `Batch.best` reads the best from a scored slot, and leaves the comparing to `find_best`, which only returns a position.
- The package has no `proved require`, since every importer would have to prove that too. It uses `require` or `claim if`, and test/no_proved_require.sh checks.

**An importer whose claims rest on the package's proves those as well,** and so does follow the sort. A proof about a stored function goes by those of its type that the program stores. If there are none, it knows nothing of a call, and the proof of the sort stalls. So `with_objectives` calls `store_a_comparison`, whose comparison is never used. One that only a claim stores won't do.

**Keep the last step of `sort_best_first`,** though it only repeats a claim. If a comparison could panic, as one that indexes a list can, an importer can't prove that the sort leaves an island in order. Its own claim seldom needs that, so it passes, but only once the prover has given up. Without the step, the prover searches a second time before it does, which costs a minute or more for a comparison that loops.

So a step that no proof needs may still save time, and slow/importers.sh only fails if a proof does. Before you remove one, run that script on both versions side by side, since times vary with the load. Look at "the first difference, and such a claim" and the line after it, and keep README.md's times true.
