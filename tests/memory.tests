// A run's memory has to stay in proportion to its population, since a candidate may be large.

import genetic { Island, Migration, Optimiser, Pattern }
import tasks

type Weights = List<u8>

const island_count = 100
const candidate_bytes = 4_000

// Runs islands of `size` members until they've exchanged migrants, and returns the next batch's
// size. It's stopped if it needs ten times the memory that the members take.
fn exchange_within_memory(size: genetic.Count, pattern: Pattern, migrants: Size) -> Int {
  limits = tasks.Limits { memory: 10 * island_count * size * candidate_bytes }
  tasks.isolated(limits: limits, () => {
    starters = List.filled(size, List.filled(candidate_bytes, u8(1)))
    islands = List.filled(island_count, Island<Weights> { starters, operator: :sequence([]) })
    migration = Migration { pattern, interval: 1, migrants }
    var optimiser = Optimiser<Weights, Int>.new(islands, genetic.lower_is_better, 1, [], migration)
    optimiser.score_pending(_ => 0)
    optimiser.advance()
    optimiser.waiting()
  })
}

expect exchange_within_memory(1, :ring, 1) == island_count
expect exchange_within_memory(1, :all_to_all, 1) == island_count
