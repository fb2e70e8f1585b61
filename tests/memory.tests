// A run's memory has to stay in proportion to its population, since a candidate may be large.

import genetic { Island, Migration, Optimiser, Pattern, Route }
import random
import tasks

type Weights = List<u8>

// Runs islands of `size` members until they've exchanged migrants, and returns the next batch's
// size. It's stopped if it needs ten times the memory that the members take.
fn exchange_within_memory(
  size: genetic.Count,
  pattern: Pattern,
  migrants: Size,
  island_count: Size = 100,
  candidate_bytes: Size = 4_000,
) -> Int {
  limits = tasks.Limits { memory: 10 * island_count * size * candidate_bytes }
  tasks.isolated(limits: limits, () => {
    starters = List.filled(size, List.filled(candidate_bytes, u8(1)))
    islands = List.filled(island_count, Island<Weights> { starters, operator: :sequence([]) })
    migration = Migration { pattern, interval: 1, migrants }
    var optimiser = Optimiser<Weights, Int>.new(islands, genetic.lower_is_better, 1, [], migration)
    optimiser.score_pending(_ => 0)
    optimiser.advance()
    optimiser.waiting()
  })
}

expect exchange_within_memory(1, :ring, 1) == 100
expect exchange_within_memory(1, :all_to_all, 1) == 100

// Here even a list of the routes would be too much.
expect exchange_within_memory(1, :all_to_all, 1, island_count: 1000, candidate_bytes: 500) == 1000

type Few = Int where 1 <= it <= 3
type Percent = Int where 0 <= it <= 100

fn some_routes(share: Percent, seed: Int) -> List<Route> {
  var rng = random.new(seed), routes = List<Route>()
  for from in 0..100 {
    for to in 0..100 {
      if rng.below(100) < share { routes.push((from, to)) }
    }
  }

  routes
}

test "memory follows the population, however many routes and migrants there are" (
  size: Few,
  migrants: Size,
  share: Percent,
  seed: Int,
) {
  pattern: Pattern = each(:ring, :random, :all_to_all, :routes(some_routes(share, seed)))
  expect exchange_within_memory(size, pattern, migrants) == 100 * size
}
