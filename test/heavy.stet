// Times steady-state runs with large candidates against the same runs with small ones.

import genetic { Island, Objective, Optimiser, Rng }
import random

type Weights = List<F64>
type Pair = (F64, F64)
type Run = Optimiser<Weights, Pair>

fn first(pair: Pair) -> F64 { pair.0 }
fn second(pair: Pair) -> F64 { pair.1 }
fn redraw(edit weights: Weights, edit rng: Rng) { weights[rng.below(2)] = rng.float() }

const both_lower: List<Objective<Pair>> = [:lower(first), :lower(second)]

fn time_of(edit run: Run, generations: Size) -> Duration {
  started = Clock.monotonic()
  for _ in 0..generations {
    run.score_pending(weights => (weights[0], weights[1]))
    run.advance()
  }

  Clock.monotonic() - started
}

fn thousand_of(length: Size) -> Run {
  var rng = random.new(1)
  starters = List.filled_by(1_000, _ => List.filled_by(length, _ => rng.float()))
  Run.with_objectives(
    [Island { starters, operator: :mutation(redraw), children: 1 }],
    both_lower,
    1,
  )
}

fn keeps_up_with_large_candidates() -> Bool {
  var small = thousand_of(10), large = thousand_of(10_000)
  var small_time = 0s, large_time = 0s

  // They take turns, so that a busy machine slows both.
  for _ in 0..100 {
    small_time += time_of(edit small, 100)
    large_time += time_of(edit large, 100)
  }

  Console.print("10,000 generations: {large_time} with 10,000 numbers, {small_time} with 10")
  large_time <= small_time * 2
}

fn main() -> u8 {
  if not keeps_up_with_large_candidates() {
    Log.line("large candidates slow a run down")
    return 1
  }

  0
}
