// A run's memory has to stay in proportion to its population, since a candidate may be large.

import genetic { Island, Migration, Optimiser, Pattern, Route }
import random
import tasks

type Weights = List<u8>

// Runs islands of `size` members until they've exchanged migrants, and returns the next batch's
// size. It's stopped if it needs ten times the memory that the members take.
fn exchange_within_memory(
  size: genetic.Count,
  pattern: Pattern,
  migrants: Size,
  island_count: Size = 100,
  candidate_bytes: Size = 4_000,
) -> Int {
  limits = tasks.Limits { memory: 10 * island_count * size * candidate_bytes }
  tasks.isolated(limits: limits, () => {
    starters = List.filled(size, List.filled(candidate_bytes, u8(1)))
    islands = List.filled(island_count, Island<Weights> { starters, operator: :sequence([]) })
    migration = Migration { pattern, interval: 1, migrants }
    var optimiser = Optimiser<Weights, Int>.new(islands, genetic.lower_is_better, 1, [], migration)
    optimiser.score_pending(_ => 0)
    optimiser.advance()
    optimiser.waiting()
  })
}

expect exchange_within_memory(1, :ring, 1) == 100
expect exchange_within_memory(1, :all_to_all, 1) == 100

// Here even a list of the routes would be too much.
expect exchange_within_memory(1, :all_to_all, 1, island_count: 1000, candidate_bytes: 500) == 1000

type Few = Int where 1 <= it <= 3
type Percent = Int where 0 <= it <= 100

fn some_routes(share: Percent, seed: Int) -> List<Route> {
  var rng = random.new(seed), routes = List<Route>()
  for from in 0..100 {
    for to in 0..100 {
      if rng.below(100) < share { routes.push((from, to)) }
    }
  }

  routes
}

test "memory follows the population, however many routes and migrants there are" (
  size: Few,
  migrants: Size,
  share: Percent,
  seed: Int,
) {
  pattern: Pattern = each(:ring, :random, :all_to_all, :routes(some_routes(share, seed)))
  expect exchange_within_memory(size, pattern, migrants) == 100 * size
}

fn part(score: (Int, Int), at: Int) -> F64 {
  F64(if at == 0 { score.0 } else { score.1 })
}

// Each generation is better than the last, the same or worse, by `drift`. In all, its candidates
// take 20 times the memory that's allowed.
test "dominated and equalled candidates of past generations aren't kept" {
  drift = each(-1, 0, 1)
  front_size = tasks.isolated(limits: tasks.Limits { memory: 400_000 }, () => {
    starters = List.filled(10, List.filled(4_000, u8(1)))
    var optimiser = Optimiser<Weights, (Int, Int)>.with_objectives(
      [Island { starters, operator: :sequence([]) }],
      [:lower(part(_, 0)), :lower(part(_, 1))],
      1,
    )

    for generation in 0..200 {
      for at, entry in optimiser.pending() {
        optimiser.score(entry.id, (at, drift * generation - at))
      }

      optimiser.advance()
    }

    optimiser.front().size
  })

  expect front_size == 10
}
