# genetic

A reproducible genetic optimiser for candidates of any type. It hands out each generation as a batch, and you score it however you like: in a loop, in tasks or on other machines. The same seed and scores give the same run in whatever order the scores arrive, and the best candidate so far is always kept.

Add it with `stet add DIR local/genetic`, where DIR is this folder. It needs no grants.

```stet
import local/genetic { Island, Optimiser, Rng }

data Tin { radius: F64, height: F64 }

fn take_height(edit child: Tin, mate: Tin, edit _rng: Rng) { child.height = mate.height }

fn resize(edit tin: Tin, edit rng: Rng) {
  tin.radius *= (0.05 * rng.normal()).exp()
  tin.height *= (0.05 * rng.normal()).exp()
}

fn missing_volume(tin: Tin) -> F64 { 330.0 - 3.1416 * tin.radius * tin.radius * tin.height }
fn metal(tin: Tin) -> F64 { 6.2832 * tin.radius * (tin.radius + tin.height) }

fn main() {
  island = Island<Tin> {
    starters: [Tin { radius: 2.0, height: 5.0 }],
    size: 40,
    operator: :sequence([:sometimes(0.5, :crossover(take_height)), :mutation(resize)]),
  }

  var optimiser = Optimiser<Tin, F64>.new([island], genetic.lower_is_better, seed: 1, constraints: [
    :measure(missing_volume),
  ])

  for _ in 0..200 {
    for entry in optimiser.pending() { optimiser.score(entry.id, metal(entry.candidate)) }
    optimiser.advance()
  }

  // The best may be infeasible, if nothing feasible was found.
  if optimiser.best() is some(best) and best.is_feasible() {
    Console.print("330 ml takes {best.score.to_fixed(0)} cm² of metal")  // 264
  }
}
```

[demo/wing](demo/wing/main.stet) tunes a wing with slow simulations that run side by side and sometimes fail. [demo/roster](demo/roster/main.stet) draws up a nursing roster on three islands.

## Running a generation

| Call | What it does |
|-|-|
| `Optimiser.new(islands, is_better, seed, constraints, migration)` | Makes generation 0 from the starters. The last two arguments are optional. |
| `pending()`, `waiting()` | The candidates that still need an answer, and how many there are. Each has an `id`, an `island`, the `candidate` and its `violation`. |
| `score(id, score)`, `mark_failed(id)` | Answers for one candidate. It fails with `:unknown`, `:repeated` or `:not_a_number`, and then changes nothing. |
| `score_pending(evaluate)` | Answers for all of them with one function, which returns none for a failure. |
| `advance()` | Breeds the next generation, or fails with `Waiting` if any candidate is pending. |
| `best()` | The best so far, including the current batch, all of which it reads. It's none until something is scored. |
| `generation`, `island_count()`, `members(island)` | Where the run has got to. An island's members come best first. |

A score can be of any type that has `==`. `is_better(a, b)` has to be a consistent order, as `lower_is_better` and `higher_is_better` are for numbers and tuples. The smaller violation ranks higher, so feasible candidates come first, and scores decide between equal violations.

Ids are plain numbers that count up from 0 and repeat with the seed. So to resume a long run, keep a log of the answers, and give them to a new optimiser with the same settings. For the same reason, an optimiser can't tell its own ids from another's.

## The pieces

Your functions are stored, so they have to be named ones, and `_` leaves an argument open, as in `reals.blend(_, _, _, 0.5)`. They should take their random numbers from the `Rng` that they're given.

An **`Island`** has `starters` and an `operator`. You can also set its `selection` (a tournament of 2), its `size` (the number of starters), the `children` that it breeds in each generation (its size), and its `elites` (1). Scored children replace the worst members, but an elite only gives way to one that's at least as good. So a few children make a steady-state run, and as many elites as members make a (μ + λ) one.

| Piece | Cases |
|-|-|
| **`Operator`**, which changes a copy of a selected parent | `:crossover(fn(edit C, C, edit Rng))`, `:mutation(fn(edit C, edit Rng))`, `:sequence([…])`, `:one_of([(weight, …), …])`, `:sometimes(probability, …)` |
| **`Selection`**, which picks parents by rank | `:uniform`, `:tournament(size)`, `:linear_rank`, `:among_best(share, …)`, `:one_of([(weight, …), …])`, `:custom(fn(Int, edit Rng) -> Int)` |
| **`Constraint`** | `:repair(fn(edit C, edit Rng))`, and `:measure(fn(C) -> F64)`, which returns 0 or less if it's met |
| The `pattern` of a **`Migration`** | `:ring`, `:all_to_all`, `:random`, `:routes([(from, to), …])` |

Every candidate, starters included, goes through the repairs in order, and is then measured. Its violation is the sum of the positive measures.

Every `interval` generations (10), copies of each island's best `migrants` (1) follow the `pattern` (a ring). They keep their scores, and replace members as children do.

There are stock operators in two more modules:
- `local/genetic/lists`, for any list: `one_point`, `two_point`, `uniform`, `order_crossover`, `swap_two`, `reverse_run` and `mutate_genes`.
- `local/genetic/reals`, for lists of numbers in ranges: `blend`, `gaussian`, the repair `clamp`, and `random_point` for starters.

The optimiser's own work is about 60 ms for a generation of 100,000 candidates of ten numbers each.

## What's proved

- A score is accepted exactly when its candidate is pending and it holds no NaN, and a failure exactly when its candidate is pending. That candidate then stops being pending, and no other does. A refusal changes nothing.
- Answers for two candidates leave exactly the same state in either order. The package can't reach a clock or any other outside source, so that state decides the next generation.
- `advance` fails exactly when a candidate is pending, and then changes nothing. A new generation's ids are past the end of the last one's.
- Once a candidate is scored, `best()` is at least as good, whatever answers and generations follow, provided that `is_better` is transitive. Ending a generation doesn't change it.
- A feasible candidate outranks an infeasible one, whatever their scores, and a violation is worked out as 0 exactly when the repaired candidate meets every measure.

The proofs are checked for the types and functions in proved.stet and the demos, and the two about several calls for Text candidates with Int scores. They cover calls that return, and not one in which a function of yours panics.

The rest is only tested: that `best()` is the very candidate that earned its score, that each candidate is handed out repaired and with its own violation, who survives on an island, migration, the odds of selections and operators, and the stock operators. Generated runs compare shuffled and repeated scores with orderly ones, and `best()` with a log of every score.

These are checked at run time, and panic: a weight, probability or count that's out of range, an island that `members` doesn't have, a rank from a custom selection that no member has, and lists of different lengths in `reals`.
