# genetic

This package searches for a good answer to a problem when you can score an answer but can't work out the best one, as with the shape of a wing or a nursing roster. It's a genetic optimiser: it breeds new *candidates* from the better ones so far, one *generation* at a time. A candidate can be of any type.

The optimiser hands out each generation as a batch, and you score it however you like: in a loop, in tasks or on other machines. The same seed and scores give the same run in whatever order the scores arrive, and the best candidate so far is always kept, though it may fall short of the optimum. If you have [several objectives](#several-objectives), every good trade-off between them is kept too.

## Your first optimisation

This program looks for the tin that holds 330 ml with the least metal. In your project, run `stet add DIR local/genetic`, where DIR is this folder. The package needs no grants. Then save the program as src/main.stet, and run it with `stet run`.

```stet
import local/genetic { Island, Optimiser, Rng }

data Tin { radius: F64, height: F64 }

fn take_height(edit child: Tin, mate: Tin, edit _rng: Rng) { child.height = mate.height }

fn resize(edit tin: Tin, edit rng: Rng) {
  tin.radius *= (0.05 * rng.normal()).exp()
  tin.height *= (0.05 * rng.normal()).exp()
}

fn missing_volume(tin: Tin) -> F64 { 330.0 - 3.1416 * tin.radius * tin.radius * tin.height }
fn metal(tin: Tin) -> F64 { 6.2832 * tin.radius * (tin.radius + tin.height) }

fn main() {
  island = Island<Tin> {
    starters: [Tin { radius: 2.0, height: 5.0 }],
    size: 40,
    operator: :sequence([:sometimes(0.5, :crossover(take_height)), :mutation(resize)]),
  }

  var optimiser = Optimiser<Tin, F64>.new([island], genetic.lower_is_better, seed: 1, constraints: [
    :measure(missing_volume),
  ])

  for _ in 0..200 {
    for entry in optimiser.pending() { optimiser.score(entry.id, metal(entry.candidate)) }
    optimiser.advance()
  }

  // The best may be infeasible, if nothing feasible was found.
  if optimiser.best() is some(best) and best.is_feasible() {
    Console.print("330 ml takes {best.score.to_fixed(0)} cm² of metal")  // 264
  }
}
```

It prints "330 ml takes 264 cm² of metal". Every optimisation has the same four parts:

1. **Say how candidates breed.** An `Island` holds a population, which here grows from one starter to 40 tins. Each child is a copy of a parent. Half of them take their height from a mate, and all of them are then resized a little.
2. **Say what's better.** `lower_is_better` compares two scores. The constraint measures how much volume a tin lacks, and a tin that lacks none ranks above any that does.
3. **Score each generation.** Give a score for each candidate that's `pending()`, and then call `advance()` to breed the next. It's up to you when to stop.
4. **Ask for the `best()`.** It's *feasible* if it meets every constraint.

There are two larger examples. [demo/wing](demo/wing/main.stet) tunes a wing with slow simulations that run side by side and sometimes fail. [demo/roster](demo/roster/main.stet) draws up a nursing roster on three islands.

## The pieces

**An `Island`** is a population that breeds by itself. It needs `starters`, which are its first batch, and an `operator`. The scored candidates that it keeps are its *members*. Its other settings have defaults:

| Setting | What it is | Default |
|-|-|-|
| `selection` | How it picks parents | A tournament of 2 |
| `size` | How many members it keeps | The number of starters |
| `children` | How many it breeds in each generation | Its size |
| `elites` | How many of its best members are protected | 1, or its size with objectives |

Scored children replace the worst members, but an elite only gives way to one that ranks above it, as an equal newcomer does. So with only a few children, the population changes gradually, in a steady-state run. With as many elites as members, parents and children compete on equal terms, in a (μ + λ) run.

**An `Operator`** turns a copy of a parent into a child. In these tables, C is the type of your candidates.

| Operator | What it does |
|-|-|
| `:mutation(fn(edit C, edit Rng))` | It changes the child. |
| `:crossover(fn(edit C, C, edit Rng))` | It picks a mate, and changes the child to take after it. |
| `:sequence([…])` | It applies each operator in turn. |
| `:one_of([(weight, …), …])` | It applies one of them, chosen afresh for each child. |
| `:sometimes(probability, …)` | It applies an operator with that probability. |

Two more modules have stock functions for operators:

- `local/genetic/lists` is for any list. It has the crossovers `one_point`, `two_point`, `uniform` and `order_crossover`, and the mutations `swap_two`, `reverse_run` and `mutate_genes`.
- `local/genetic/reals` is for lists of numbers in ranges. It has the crossover `blend`, the mutation `gaussian`, the repair `clamp`, and `random_point` for starters.

**A `Selection`** picks parents and mates from an island's members, by their rank.

| Selection | What it picks |
|-|-|
| `:uniform` | It picks any member, with equal odds. |
| `:tournament(size)` | It draws that many members, and picks the best of them. |
| `:linear_rank` | Of n members, it gives the best a weight of n, the next n − 1, and so on. |
| `:among_best(share, …)` | It applies another selection to the best share of the members. |
| `:one_of([(weight, …), …])` | It applies one of several, chosen afresh for each parent. |
| `:custom(fn(Int, edit Rng) -> Int)` | Your function is given the number of members, and returns a rank, where 0 is the best. |

**A `Constraint`** is either a `:repair(fn(edit C, edit Rng))`, which mends a candidate, or a `:measure(fn(C) -> F64)`, which returns 0 or less if it's met. Every candidate, starters included, goes through the repairs in order, and is then measured. Its *violation* is the sum of the positive measures. The smaller violation ranks higher, so feasible candidates come first, and scores decide between equal violations. With [a step](#a-step-for-violations), they decide between nearly equal ones too.

**A `Migration`** lets several islands share what they find. Every `interval` generations, copies of each island's best `migrants` follow the `pattern`, which is `:ring`, `:all_to_all`, `:random` or `:routes([(from, to), …])`. By default, one migrant from each island goes round a ring every 10 generations. Migrants keep their scores, and replace members as children do.

The optimiser stores your functions, so they have to be named ones. `_` leaves an argument open, as in `reals.blend(_, _, _, 0.5)`. They should take their random numbers from the `Rng` that they're given.

## Running a generation

| Call | What it does |
|-|-|
| `Optimiser.new(islands, is_better, seed, constraints, migration, violation_step)` | It makes generation 0 from the starters. The last three arguments are optional. |
| `Optimiser.with_objectives(islands, objectives, seed, constraints, migration, violation_step)` | It does the same, with [objectives](#several-objectives) in place of a comparison. An empty list fails with `NoObjectives`. |
| `pending()`, `waiting()` | They return the candidates that still need an answer, and how many there are. Each has an `id`, an `island`, the `candidate` and its `violation`. |
| `score(id, score)`, `mark_failed(id)` | They answer for one candidate. An answer that's refused fails with `:unknown`, `:repeated` or `:not_a_number`, and changes nothing. |
| `score_pending(evaluate)` | It answers for all of them with one function, which returns none for a failure. It stops at a NaN, with `:not_a_number`, and the rest stay pending. |
| `advance()` | It breeds the next generation, or fails with `Waiting` if any candidate is pending. |
| `best()` | It returns the best so far, or none until something is scored. It reads all of the current batch, so don't call it after each score of a large one. |
| `front()` | It returns the best trade-offs so far. It copies them all, and reads the batch too. With a comparison, it returns the best alone. |
| `generation`, `island_count()`, `members(island)` | They say where the run has got to. An island's members come best first. |

A score can be of any type that has `==`. `lower_is_better` and `higher_is_better` compare numbers and tuples of them. If you write a comparison of your own, it has to be [a consistent order](#what-a-comparison-has-to-meet).

Ids are plain numbers that count up from 0 and repeat with the seed. So to resume a long run, keep a log of the answers, and give them to a new optimiser with the same settings. For the same reason, an optimiser can't tell its own ids from another's. A log only fits a release that breeds the same candidates from a seed. tests/replay.tests pins some, so that a change is noticed.

## What you can rely on

These are the main things that are proved:

- The order in which your scores arrive makes no difference, and an answer that's refused changes nothing.
- A generation ends only when each of its candidates has been answered.
- If your comparison is a consistent order, the best candidate that you've scored is never lost, and no island loses its own best.
- Each candidate that you're handed has been through your repairs, and a feasible one outranks an infeasible one.

Much else is only tested, such as which other members survive, the odds of selections and operators, the stock operators, and speed. [What's proved](#whats-proved) has the exact statements and their limits, and [What's only tested](#whats-only-tested) has the rest.

## What a comparison has to meet

Score a *beats* score b if `is_better(a, b)` is true and `is_better(b, a)` is false. If it says the same both ways round, they *tie*, so `<=` works as well as `<`. It has to be a *consistent order*, which means that for any three scores that hold no NaN:

1. **Wins carry over.** If a beats b and b beats c, then a beats c.
2. **Ties carry over.** If a ties with b and b ties with c, then a ties with c.

`lower_is_better` and `higher_is_better` meet both, for numbers and tuples of them. So does a comparison that works out such a key from each score and compares the keys, as long as no key is NaN. A NaN key, such as a lift of 0 over a drag of 0, ties with everything, so if its candidate is the first to lead, it stays `best()` for good. Work the key out as you score and put it in the score, where a NaN is refused.

Pareto dominance only meets the first, and so does "better by more than 0.1". Under dominance, (9, 0) ties with (5, 5) and with (1, 1), which don't tie with each other. With such a comparison, no candidate that you scored ranks above `best()`, but an island may put its members in the wrong order and drop its best. Use objectives instead, or round each score before you compare.

The package doesn't check your comparison.

## Several objectives

To see the good compromises and then choose, give objectives in place of a comparison. Each is `:lower(f)` or `:higher(f)`, where `f` works out an F64 from your score.

```stet
import local/genetic { Island, Optimiser, Rng }

data Wing { drag: F64, weight: F64 }

fn drag(wing: Wing) -> F64 { wing.drag }
fn weight(wing: Wing) -> F64 { wing.weight }

fn simulate(span: Int) -> Wing {
  Wing { drag: 900.0 / F64(span) + 4.0 * F64(span), weight: 10.0 * F64(span) }
}

fn resize(edit span: Int, edit rng: Rng) { span = (span + rng.between(-2, 2)).clamp(12, 25) }

fn main() {
  island = Island<Int> { starters: [20], size: 10, operator: :mutation(resize) }
  objectives: List<genetic.Objective<Wing>> = [:lower(drag), :lower(weight)]
  var optimiser = Optimiser<Int, Wing>.with_objectives([island], objectives, seed: 1)
  for _ in 0..30 {
    optimiser.score_pending(span => simulate(span))
    optimiser.advance()
  }

  // This prints four wings, from "15 m: 120.0 N, 150 kg" to "12 m: 123.0 N, 120 kg".
  for wing in optimiser.front() {
    Console.print("{wing.candidate} m: {wing.score.drag.to_fixed(1)} N, {wing.score.weight} kg")
  }
}
```

One candidate *dominates* another if its violation is smaller, or if their violations are equal and it's no worse in any objective and better in at least one. A score is refused as `:not_a_number` if an objective makes a NaN of it, but infinities are allowed. An objective is called on a score many times, so do any slow work as you score.

`front()` has the scored candidates that no scored candidate dominates, from the whole run and every island, even if no island kept them. Of those that are equal in every objective, it has the lowest id. *The front's order* is best first by the first objective, then by the second, and so on, and `best()` is the first.

An island ranks its members and newcomers in layers: first those that none of them dominates, then those that only the first layer dominates, and so on. Selection, survival and migration all go by that ranking. Within a layer:

1. The best in each objective come first, in the objectives' order. One that's the best in several only takes its first place.
2. The rest follow by *room*, most first. That's the gap between a candidate's two neighbours in each objective, as a share of that objective's range in the layer, summed over the objectives.
3. Of candidates that are equal in every objective, one takes that place, and the others go last and aren't anyone's neighbours. Newcomers go before members, and otherwise they keep the order that they came in.

The front's order settles the other ties: for the best, for equal room, for who is whose neighbour, and among those that go last. A candidate that lacks a neighbour on one side stands in for it, so its gap is the distance to its one neighbour. An objective whose range in the layer is zero or infinite adds no room. Room is worked out in floating point, so two rooms that are equal on paper may differ in their last digits, and the larger then leads: 5/6 + 3/6 comes to more than 4/6 + 4/6. Survivors keep the order that they were ranked in until the island next has newcomers.

## A step for violations

If the constraints can't all be met, many candidates may miss by practically the same amount, and a violation of 0.1 + 0.2 loses to one of 0.3, whatever their scores. To let the scores or the objectives decide, give `new` or `with_objectives` a step, as in `violation_step: 0.01`.

A candidate's total violation is then divided by the step and rounded to the nearest whole number, with halves going up. Fewer steps rank higher, and violations of the same number of steps count as equal. With a step of 0.5, violations of 0.7, 0.75, 1.2 and 1.25 are 1, 2, 2 and 3 steps. That goes for the best, dominance and the front, an island's members, and migration. The `violation` that you're shown is never rounded.

- A step isn't a tolerance. A violation that rounds to 0 steps ranks below every feasible candidate, and above those of 1 step. To allow a tolerance, subtract it in the measure.
- The division is an F64's, so with a step of 0.1, a violation of 0.15 comes to 1.4999999999999998, which is 1 step.
- However small the step, very large violations stay in order, and an infinite one ranks below every finite one.
- A step is a `ViolationStep`, which is an F64 that's finite and above 0. Any other is refused as a probability that's out of range is.

## Time and memory

With a comparison, the optimiser's own work is about 60 ms for a generation of 100,000 candidates of ten numbers each.

A generation's time doesn't grow with the size of the members that merely stay on an island, since only children and migrants are copied. A migrant is copied once for each route to an island that lacks it, so the time that `:all_to_all` takes grows with the square of the number of islands.

The front has no limit, and dominated candidates aren't kept once their generation has ended, unless they're members. With two or three objectives, an island of 1,000 and a front of 20,000, a generation's own work is about 5 ms, or up to 200 ms if the second and third objectives are exact opposites. In that case, and with four or more objectives, the time grows with the square of the front: four take about 2 s at that size.

A large island costs too in those two cases, even if its front is small, since the time also grows with the square of the number of different scores on it. If an island of 100,000 has scores that all differ, a generation takes about 0.25 s with three objectives, 2.5 s if the second and third are opposites, and 17 s with four. Repeats are cheap: with four objectives and 81 different scores, it takes about 0.15 s.

## What's proved

All of this holds with or without [a step for violations](#a-step-for-violations). With one, candidates are ranked by their rounded violations, and the rounding itself is only tested.

These hold with any comparison or objectives:

- `new` succeeds exactly when there's an island, each has a starter, and every route joins islands that exist. `with_objectives` also needs an objective.
- A score is accepted exactly when its candidate is pending and there's no NaN in the score or in what an objective makes of it. `mark_failed` is accepted exactly when its candidate is pending. That candidate then stops being pending, and the others stay as they were. A refusal changes nothing. If `score_pending` succeeds, nothing is left pending.
- Answers for two candidates leave exactly the same state in either order. The package can't reach a clock or any other outside source, so that state decides the next generation.
- `advance` fails exactly when a candidate is pending, and then changes nothing. Otherwise the new batch has as many candidates from each island as its `children` says, so it's never empty, and none of its ids has been used before.
- Once a generation is answered, `advance` comes to an end without a panic of its own, apart from the four under [Where the proofs stop](#where-the-proofs-stop).
- Each candidate that `pending()` hands out is what your repairs, run in order, made of some candidate. Its violation was worked out after the repairs, and is 0 exactly when it meets every measure. So `is_feasible()` allows no tolerance.
- `best()`, the front and each island's members are candidates that `pending()` handed out, each with the violation that it was handed out with and the score that was accepted for it. Ending a generation doesn't change `best()`.
- When two candidates are compared, a feasible one outranks an infeasible one, whatever their scores and the step. An infinite violation ranks below every finite one.
- When no migration is due, or `migrants` is 0, an island's members are its earlier members or its own children. A migration only adds some of the first `migrants` members of an island that the pattern lets send to it.

These hold with objectives:

- Once a candidate is scored, it's on the front or is dominated or equalled by one that is, whatever answers and generations follow. It never dominates any that's on the front. If it's feasible, so is all of the front.
- No member of an island ranks above one that dominates it.
- `front()` comes to an end without a panic of its own. With a comparison, it's `best()` alone.

The rest need [a consistent order](#what-a-comparison-has-to-meet). The two stock comparisons are proved to be one on Int and F64. So is the front's order, which is what "ranks above" means here in a run with objectives.

- No candidate that's been scored ranks above `best()`, whatever answers and generations follow. So `best()` is feasible if any scored candidate was. This one only needs wins to carry over.
- An island never loses its best. When a generation ends, neither its earlier first member nor any of its newly scored children ranks above its first member, even after a migration.
- With a comparison, each island's members are in order, best first.

### Where the proofs stop

- They're checked for the types and functions in proved.stet, the demos and the scripts in test/, and not for every type. proved.stet has Text candidates with Int scores, a comparison that can be any at all on 256 kinds of score, and objectives, operators and constraints that follow arbitrary tables. What's said of several calls, or of panics, is only proved for those.
- They cover calls that return, and not one in which a function of yours panics or never ends.
- What's said of a scored candidate is proved for `score`. That `score_pending` gives each candidate the answer that your function returned is only tested.
- `advance` may still panic in four ways. It does if a custom selection picks a rank that no member has, if schemes or operators are nested deeply enough to fill the stack, or after 2^56 candidates. It also would if a weighted choice found nothing to choose, and it's only tested that this can't happen. Running out of memory isn't covered.

## What's only tested

No proof covers any of these:

- Generated runs are compared with a plain model, under generated consistent orders and objectives. That checks who survives on an island besides its best, that migrants do move when they're due, and which routes `:random` draws. It also checks the order within a layer, and that the layers come one after another.
- The front is in order, it lists only the lowest id of equal candidates, and `best()` is its first.
- An island breeds from its own members, by its own selection and operator, with random numbers of its own.
- The first batch is the starters, `pending()` is in order of ids, and a violation above 0 is the sum of the measures.
- A step rounds as described above, a larger violation never counts as fewer steps, and very large ones stay in order.
- Examples check who wins a tie, the defaults, the odds of selections and operators, the stock operators, and which reason a refusal gives.
- A migration's memory stays in proportion to the population, whatever the routes, and past generations' dominated candidates are let go. Scripts time a generation with a front of 20,000, with many repeated scores and with large members.
- A seed gives exactly the candidates that it did before, for each migration pattern and stock operator.
- A program that imports the package passes [its own proof](#your-own-proof), with objectives, a comparison or both, and with a step, even if it's only handed an optimiser. slow/importers.sh tries that, with comparisons that overflow, sum, loop and recurse.

Generated runs also compare shuffled and repeated scores with orderly ones, and `best()` and `front()` with a log of every score.

These are checked at run time, and panic: a weight, probability, step or count that's out of range, an island that `members` doesn't have, a rank from a custom selection that no member has, and lists of different lengths in `reals`.

## Your own proof

If your claims don't rest on the package's, your proof doesn't depend on what your comparison does.

A claim that does rest on them, such as one about what `advance` leaves pending, has them proved again for your comparison. These times were measured on four cores, with no cache or saved proofs except in the last row:

| Comparison | By itself | Beside another such proof |
|-|-:|-:|
| Weighted faults | 123 s | 174 s |
| The first numbers of two lists | 123 s | 208 s |
| A loop over two lists, up to their first difference | 180 s | 317 s |
| That loop again, straight after it's reversed | 141 s | 189 s |

Such a proof can stall or fail for a comparison that sums a list of whole numbers. If it does, work the key out as you score, make that the score, and compare with `<`. slow/importers.sh tries that too.

Such a claim costs most in a program that never starts a run, and is only handed an optimiser. One that claimed that `advance` leaves something waiting took over eight minutes to prove on a busy machine, against 75 s once it also called `new`. So call `new` somewhere in such a program.

What's claimed of the order of an island's members starts from `has_sound_members()`. That's proved of a new optimiser, and every method keeps it, so carry it through your own claims as you would `obeys_constraints()`.

## Changing the package

[MAINTAINING.md](MAINTAINING.md) says where tests go and what importers need of the proofs, and [NOTES.md](NOTES.md) has the rules that a change has to keep.
