import random
import sim
import tasks

const draws = 20_000

// Whether each rank is picked in proportion to its weight, and one of weight 0 never is.
fn picks_by(selection: Selection, weights: [Int]) -> Bool {
  var rng = random.new(1), counts = List.filled(weights.size, 0)
  for _ in 0..draws { counts[pick(selection, weights.size, edit rng)] += 1 }

  for rank, weight in weights {
    allowed = if weight == 0 { 0 } else { draws / 100 }
    if (counts[rank] - draws * weight / weights.sum()).abs() > allowed { return false }
  }

  true
}

fn worst(count: Int, edit _rng: Rng) -> Int { count - 1 }
fn past_the_end(count: Int, edit _rng: Rng) -> Int { count }

expect picks_by(:uniform, [1, 1, 1, 1])
expect picks_by(:tournament(1), [1, 1, 1, 1])
expect picks_by(:tournament(2), [7, 5, 3, 1])
expect picks_by(:tournament(3), [37, 19, 7, 1])
expect picks_by(:linear_rank, [4, 3, 2, 1])
expect picks_by(:among_best(0.5, :uniform), [1, 1, 1, 0, 0])
expect picks_by(:custom(worst), [0, 0, 1])

test "schemes can be nested" {
  selection = Selection.one_of([(3.0, :among_best(0.5, :linear_rank)), (1.0, :custom(worst))])
  expect picks_by(selection, [2, 1, 0, 1])
}

test "a lone member is always picked" {
  selection: Selection = each(:uniform, :tournament(9), :linear_rank, :among_best(0.01, :uniform))
  expect picks_by(selection, [1])
}

test "a whole percentage of a hundred members is exactly that many" {
  for percent in 1..=100 { expect best_count(F64(percent) / 100.0, 100) == percent }
}

test "a custom scheme can't pick a member that isn't there" {
  sim.allow_panics(1)
  expect tasks.isolated(() => {
    var rng = random.new(1)
    pick(:custom(past_the_end), 3, edit rng)
  }) fails tasks.StopReport { .. }
}
