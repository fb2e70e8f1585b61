// Runs batches of 100,000 candidates, scored in order and then shuffled, and compares the two runs.

import genetic { Island, Migration, Optimiser }
import random
import genetic/reals { Range }

const batch_size = 100_000
const generations = 5
const ranges = List.filled(10, Range { low: -5.0, high: 5.0 })

type Point = List<F64>

fn blend_and_jitter() -> genetic.Operator<Point> {
  :sequence([
    :crossover(reals.blend(_, _, _, 0.5)),
    :mutation(reals.gaussian(_, _, ranges, 0.01, 0.1)),
  ])
}

fn run(island_count: genetic.Count, is_shuffled: Bool) -> Optimiser<Point, F64> {
  var rng = random.new(1)
  islands = List.filled_by(island_count, _ => Island<Point> {
    starters: List.filled_by(batch_size / island_count, _ => reals.random_point(ranges, edit rng)),
    operator: blend_and_jitter(),
  })

  migration = Migration { pattern: :all_to_all, interval: 2, migrants: 3 }
  var optimiser = Optimiser<Point, F64>.new(
    islands,
    genetic.lower_is_better,
    1,
    [:repair(reals.clamp(_, _, ranges))],
    migration,
  )
  for _ in 0..generations {
    var batch = optimiser.pending()
    if is_shuffled { rng.shuffle(edit batch) }
    for entry in batch { optimiser.score(entry.id, entry.candidate.sum(x => x * x)) }
    optimiser.advance()
  }

  optimiser
}

fn main() -> u8 {
  for island_count in [1, 200] {
    started = Clock.monotonic()
    orderly = run(island_count, is_shuffled: false)
    Console.print(
      "{island_count.with_noun("island", "islands")}: {(Clock.monotonic() - started) / generations} a generation"
    )

    shuffled = run(island_count, is_shuffled: true)
    if orderly.pending() != shuffled.pending() or orderly.best() != shuffled.best() {
      Log.line("the order of the scores changed the run")
      return 1
    }
  }

  0
}
