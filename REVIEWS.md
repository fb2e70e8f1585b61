# Reviews

## 2027-01-07, at 5cafd0d

### What I tried
All of it was from programs that import the package.
- 6,000 generated runs against a separate model, with a comparison or 1 to 5 objectives, up to 4 islands, migration, steps from 1e-300 to 1e308, failures, shuffled scores, ties, −0 and infinities. Violations, `best()`, `front()` and the members always agreed when the model used F64s. With exact fractions for room, some members didn't (bug 2).
- A NaN inside a Map, Box, Frozen, array, optional, variant and nested list, ids at the ends of Int, extreme weights, and the list operators on repeated genes and unequal lengths. Nothing was wrong.
- Times for 100,000 islands, for one child in a generation, for functions that hold a table of a million numbers, and for large islands with three and four objectives (bug 1).
- `stet prove` of seven importers, with the stock operators, constraints, migration, a step, objectives that could panic, and two kinds of optimiser at once. Six passed, and the seventh is the first gap below.

### Bugs

**1. A fourth objective makes a large island take minutes, even with a front of one.**

Input: one island of Int candidates with the default settings, whose mutation draws a new Int. A score is a list of three or four numbers, each 0, 1 or 2, as counts of faults might be, drawn by `random.new(candidate)`. Each is a `:lower` objective. Run `score_pending` and `advance` five times, in a program from `stet build`.

Right answer: seconds. README.md only warns that four objectives take time with the square of the *front*, and here the front has one candidate, and there are only 81 different scores.

What it did: the time grows with the square of the *island*.

| Island | Scores | Three objectives | Four objectives | Front, with four |
|-|-|-|-|-|
| 10,000 | 0, 1 or 2 | | 0.5 s | 1 |
| 100,000 | 0, 1 or 2 | 0.6 s | 65 s | 1 |
| 200,000 | 0, 1 or 2 | 1.2 s | 247 s | 1 |
| 100,000 | `rng.float()` | 1.3 s | 135 s | 337 |

An island of 1,000 isn't hurt: it takes under 50 ms.

**2. Equal room isn't always settled by the front's order.** This one is minor, since the front isn't affected.

Input: one island of size 3, with two `:lower` objectives. Its four starters score (0, 6), (1, 3), (4, 2) and (6, 0). Score them and advance.

Right answer: the members are (0, 6), (6, 0) and (1, 3). The room of (1, 3) is 4/6 + 4/6, and that of (4, 2) is 5/6 + 3/6. Those are equal, and README.md says that the front's order settles equal room.

What it did: the members are (0, 6), (6, 0) and (4, 2), so the island dropped the wrong one. With (0, 8), (1, 4), (5, 2) and (8, 0), where the room is equal too, it keeps (1, 4) as it should. A cure may change what some seeds give, which rule 13 in NOTES.md forbids, so the owner may prefer that README.md says so.

### Known gaps, for the owner to decide
README.md or NOTES.md names each of these, and each could hurt a user.
- **A program that uses an optimiser but never starts one fails its own proof.** Mine had one trivial claim, and a function that takes an `Optimiser<Int, F64>` and calls `score_pending`, `advance` and `front`. After about 8 minutes, `stet prove` said that the claim at genetic.stet:88 isn't proved. With a call of `new` added, it passed in 39 s. README.md had called this case untried.
- **A NaN that a comparison works out hides the real best, with no warning.** With higher lift over drag as the comparison, and scores of (0, 0), (50, 1) and (1, 1), `best()` is (0, 0), and an island of size 1 keeps only that.
- **Dominance is accepted as a comparison, and an island then drops its best.** An island of size 2 with (5, 5), (9, 0) and (1, 1), where lower is better, keeps (5, 5) and (9, 0).
- **Another optimiser's score is accepted.** A score of 70, given with the id 0 of one optimiser's candidate, became the score of another's candidate 0, and its `best()`.
- **The last digits still decide at the edge of a step.** With a step of 0.2, a violation of 0.1 + 0.2 that scores 1 loses to one of 0.3 that scores 9, which is the ticket's own example. With a step of 0.1, a violation of 0.15 ranks above one of 0.2, though on paper halves go up and both are 2 steps.
- **They decide next to 0 as well.** With a step of 0.01, a violation of 0.1 + 0.2 − 0.3 that scores 1 loses to a feasible candidate that scores 9. This is the open question in NOTES.md. SPEC.md supports what the package does.
- **Worse migrants displace better members.** With the default of one elite, an island of 1, 2 and 3, where lower is better, that's sent 7 and 8 is left with 1, 7 and 8.

## 2027-01-07, second review, at 2e23e9f

The code hasn't changed since the review above, so its bugs and gaps stand. I looked where it didn't.

### What I tried
All of it was from programs that import the package.
- `stet prove` of 18 importers, mostly with scores and comparisons that a user might write. Seven failed (bug 1). All five with objectives alone passed, including recursive trees, a Map as the score, and objectives that loop.
- Large candidates in a steady-state run, with a comparison and with objectives (bug 2).
- Known answers, with five seeds each. Every run found the shortest tour of 40 cities on a circle, and a front within 0.006 of ZDT1's.
- `:among_best` for every thousandth of every size up to 300, optional candidates and scores, an F32 NaN, repeated routes and routes to the same island, and a size, elites and migrants of 2^56. Nothing was wrong.
- An optimiser passed through `tasks.isolated` in each generation, and eight copies run at once. They gave the same runs.
- A million generations with objectives, failures and migration. They took 14 MB, as a thousand did.

### Bugs

**1. An ordinary comparison makes an importer fail its own proof, so it can't be released.**

Input: this program, which adds the package by `stet add`. Run `stet prove`.

```stet
import local/genetic { Island, Optimiser, Rng }

data Faults { hard: Int, soft: Int }
fn is_better(a: Faults, b: Faults) -> Bool { 100 * a.hard + a.soft < 100 * b.hard + b.soft }

fn step(edit n: Int, edit rng: Rng) { n = rng.below(25) }

fn main() {
  island = Island<Int> { starters: [20], size: 10, operator: :mutation(step) }
  var o = Optimiser<Int, Faults>.new([island], is_better, seed: larger(0, 1))

  o.score_pending(n => Faults { hard: n, soft: 1 })
  o.advance()
}

fn larger(a: Int, b: Int) -> Int {
  claim result >= a and result >= b

  if a > b { a } else { b }
}
```

Right answer: it passes. Its one claim is true, and has nothing to do with the package. README.md allows a comparison that works out a key from each score, and the only importer that it warns about is one that never starts an optimiser. With objectives as well, rule 11 in NOTES.md rules a failure out.

What it did: after 66 s, `stet prove` said that the claim at genetic.stet:88 isn't proved, and exited with 3. `stet release` then refused to build it. Without `larger`, the program has no claim, and is released. The table has the same program with other comparisons, and the step that wasn't proved.

| Score | Comparison | `stet prove` |
|-|-|-|
| Two Ints | As above | Fails at src/island.stet:146 |
| Two Ints | As above, in a program that also calls `with_objectives` (rule 11) | Fails at src/island.stet:146 |
| Two Ints | `a.hard + a.soft < b.hard + b.soft` | Fails at src/island.stet:146 |
| `List<Int>` | `a.sum() < b.sum()` | Fails at genetic.stet:399, in 104 s |
| `List<Int>` | The same by a loop, with or without `with_objectives` | Fails at genetic.stet:399, in about 3 minutes |
| `List<F64>` | `for at, x in a { if x != b[at] { return x < b[at] } }`, and then `false` | Fails at src/batch.stet:144, in 136 s |
| Two Ints | `(a.hard, a.soft) < (b.hard, b.soft)` | Passes |
| Two F64s | `100.0 * a.hard + a.soft < 100.0 * b.hard + b.soft` | Passes |
| `List<F64>` | `a.sum() < b.sum()` | Passes |

**2. With objectives, a steady-state run of large candidates takes minutes, where a comparison takes half a second.**

Input: one island of 1,000 starters with `children: 1`. A candidate is a list of 10,000 random F64s, as a small network's weights might be, and the mutation redraws one of the first two. Those two are its score, and each is a `:lower` objective. Run `score_pending` and `advance` 10,000 times, in a program from `stet build`.

Right answer: a few seconds. A generation has only one new candidate, the front has five at the end, and ranking only needs the scores. README.md offers steady-state runs for any candidate type, and gives about 5 ms a generation for this island with a front of 20,000.

What it did: it took 185 s, or 18 ms a generation. The time grows with the size of the whole island's candidates, however few children there are. One objective is as slow as two.

| Numbers in a candidate | Generations | Comparing the first number | Two objectives |
|-|-|-|-|
| 10 | 10,000 | | 3.2 s |
| 10,000 | 10,000 | 0.5 s | 185 s |
| 100,000 | 200 | 0.4 s | 35 s |

### Noticed, but not counted as bugs
- With three objectives, of which the second and third are opposites, one generation of an island of 100,000 took 2 s, though its front had one candidate. README.md only puts that case's time down to the front.
- lists.stet says that parents of different lengths only cross at the positions that both have. That isn't so for `order_crossover`, which can make [1, 2, 4, 3] of [1, 2, 3, 4] and [4, 3]. Its own comment says what it does.
