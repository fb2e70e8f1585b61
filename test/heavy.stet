// Times steady-state runs with large candidates against the same runs with small ones.

import genetic { Island, Migration, Optimiser, Pattern, Rng }
import random
import /tests/pairs { Pair, both_lower, first }

type Weights = List<F64>
type Run = Optimiser<Weights, Pair>

fn redraw(edit weights: Weights, edit rng: Rng) { weights[rng.below(2)] = rng.float() }

fn time_of(edit run: Run, generations: Size) -> Duration {
  started = Clock.monotonic()
  for _ in 0..generations {
    run.score_pending(weights => (weights[0], weights[1]))
    run.advance()
  }

  Clock.monotonic() - started
}

fn thousand_of(length: Size) -> Run {
  var rng = random.new(1)
  starters = List.filled_by(1_000, _ => List.filled_by(length, _ => rng.float()))
  Run.with_objectives(
    [Island { starters, operator: :mutation(redraw), children: 1 }],
    both_lower,
    1,
  )
}

fn keeps_up_with_large_candidates() -> Bool {
  var small = thousand_of(10), large = thousand_of(10_000)
  var small_time = 0s, large_time = 0s

  // They take turns, so that a busy machine slows both.
  for _ in 0..100 {
    small_time += time_of(edit small, 100)
    large_time += time_of(edit large, 100)
  }

  Console.print("10,000 generations: {large_time} with 10,000 numbers, {small_time} with 10")
  large_time <= small_time * 2
}

type Aim = comparison | one_objective | two_objectives
data Plan { aim: Aim, island_count: Size, migration: Migration, step: genetic.ViolationStep? }

fn has_lower_first(a: Pair, b: Pair) -> Bool { a.0 < b.0 }
fn last_rank(count: Int, edit _rng: Rng) -> Int { count - 1 }

// Each island starts with two veterans of this length, which no child can match. Only the last
// member breeds, and it's small, so once the veterans have spread, they merely stay.
fn with_veterans(plan: Plan, length: Size) -> Run {
  islands = List.filled_by(plan.island_count, at => {
    veterans = List.filled_by(2, rank => [-1.0 - F64(2 * at + rank)] + List.filled(length, -1.0))
    Island {
      starters: veterans + List.filled(10, [0.5, 0.5]),
      operator: :mutation(redraw),
      selection: :custom(last_rank),
      children: 1,
    }
  })

  var run = match plan.aim {
    :comparison => Run.new(islands, has_lower_first, 1, [], plan.migration, plan.step)
    :one_objective =>
      Run.with_objectives(islands, [:lower(first)], 1, [], plan.migration, plan.step)
    :two_objectives => Run.with_objectives(islands, both_lower, 1, [], plan.migration, plan.step)
  }

  _ = time_of(edit run, 30)
  run
}

// One copy of a veteran takes many times as long as a whole generation should.
fn ignores_the_size_of_those_who_stay(plan: Plan) -> Bool {
  var small = with_veterans(plan, 1), large = with_veterans(plan, 500_000)
  var small_time = forever, large_time = forever
  for _ in 0..10 {
    small_time = min(small_time, time_of(edit small, 30))
    large_time = min(large_time, time_of(edit large, 30))
  }

  if large_time <= small_time * 2 + 1ms { return true }

  Log.line("{plan}: {large_time} with large members, {small_time} with small ones")
  false
}

fn every_kind_of_run() -> List<Plan> {
  var rng = random.new(1), plans = List<Plan>()
  patterns: List<Pattern> = [:ring, :all_to_all, :random, :routes([]), :routes([(0, 0)])]
  for aim in Aim.all {
    for pattern in patterns {
      for island_count in 1..=3 {
        migration = Migration { pattern, interval: rng.between(1, 2), migrants: rng.below(3) }
        plans.push(Plan {
          aim,
          island_count,
          migration,
          step: if rng.chance(0.5) { 0.5 } else { none },
        })
      }
    }
  }

  plans
}

fn main() -> u8 {
  slow_runs = every_kind_of_run().count(plan => not ignores_the_size_of_those_who_stay(plan))
  if slow_runs > 0 or not keeps_up_with_large_candidates() {
    Log.line("large candidates slow a run down")
    return 1
  }

  0
}
