// Small runs with objectives, whose outcomes were worked out by hand.

import genetic { Island, Migration, NoObjectives, Objective, Optimiser, Scored }
import ./pairs { Pair, both_lower, first, second }

// Each candidate is its own score, and children are plain copies.
type Run = Optimiser<Pair, Pair>

fn island_of(starters: [(Int, Int)]) -> Island<Pair> {
  Island { starters: starters.map(((x, y)) => (F64(x), F64(y))), operator: :sequence([]) }
}

fn after_one_generation(islands: [Island<Pair>], take migration: Migration = Migration {}) -> Run {
  var run = Run.with_objectives(islands, both_lower, 1, migration: migration)
  run.score_pending(pair => pair)
  run.advance()
  run
}

fn scores(group: [Scored<Pair, Pair>]) -> Text { "{group.map(scored => scored.score)}" }
fn ids(group: [Scored<Pair, Pair>]) -> List<Int> { group.map(scored => scored.id) }

test "a run needs an objective, as well as what any run needs" {
  expect Run.with_objectives([island_of([(1, 1)])], [], 1) fails NoObjectives {}
  expect Run.with_objectives([], both_lower, 1) fails :no_islands
  expect "{NoObjectives {}}" == "an optimiser needs at least one objective"
}

fn lift_over_drag(pair: Pair) -> F64 { pair.0 / pair.1 }

test "a score is refused if an objective makes a NaN of it, but not an infinity" {
  var run = Run.with_objectives([island_of([(1, 1)])], [:higher(lift_over_drag), :lower(second)], 1)
  expect run.score(0, (0.0, 0.0)) fails :not_a_number(0)
  expect run.score_pending(_ => (0.0, 0.0)) fails :not_a_number(0)
  expect run.pending().map(entry => entry.id) == [0] and run.best() is none
  run.score(0, (5.0, 0.0))
  expect run.score(0, (0.0, 0.0)) fails :repeated(0)
  run.advance()
  expect scores(run.members(0)) == "[(5, 0)]"
}

fn refusal_of(edit run: Run, id: Int, score: Pair) -> Text {
  run.score(id, score) catch refusal { return "{refusal}" }
  "accepted"
}

test "a refusal is true of a NaN in the score, and of one that an objective makes" {
  var run = Run.with_objectives([island_of([(1, 1), (2, 2)])], [:higher(lift_over_drag)], 1)
  expect run.score(0, (0.0, 0.0)) fails :not_a_number(0)
  expect run.score(1, (F64.nan(), 1.0)) fails :not_a_number(1)
  expect refusal_of(edit run, 0, (0.0, 0.0))
    == "the score for candidate 0 holds a NaN, or an objective makes one of it, so it can't be ranked"
  expect refusal_of(edit run, 1, (F64.nan(), 1.0))
    == "the score for candidate 1 holds a NaN, or an objective makes one of it, so it can't be ranked"
  expect run.pending().map(entry => entry.id) == [0, 1]
}

const odd_numbers: List<F64> = [0.0, -0.0, 1.0, F64.infinity(), -F64.infinity(), F64.nan()]

test "whatever a score is refused for, the message gives a cause that's true of it" {
  score = (each(odd_numbers), each(odd_numbers))
  objective: Objective<Pair> = each(:lower(first), :higher(lift_over_drag))
  var run = Run.with_objectives([island_of([(1, 1)])], [objective], 1)
  message = refusal_of(edit run, 0, score)
  if score.0.is_nan() or score.1.is_nan() {
    expect message.contains("holds a NaN")
  } else {
    expect message == "accepted" or message.contains("an objective makes one")
  }
}

test "an island keeps the candidates that nothing dominates" {
  run = after_one_generation([Island { ..island_of([(5, 5), (9, 0), (1, 1)]), size: 2 }])
  expect scores(run.members(0)) == "[(1, 1), (9, 0)]"
}

const seven: List<(Int, Int)> = [(60, 60), (1, 99), (100, 0), (50, 50), (2, 98), (0, 100), (0, 100)]

test "a layer has its ends first, then the rest by room, and then repeats" {
  expect scores(after_one_generation([island_of(seven)]).members(0))
    == "[(0, 100), (100, 0), (50, 50), (2, 98), (1, 99), (0, 100), (60, 60)]"
  expect scores(after_one_generation([Island { ..island_of(seven), size: 4 }]).members(0))
    == "[(0, 100), (100, 0), (50, 50), (2, 98)]"
}

fn three_of(starters: [(Int, Int)]) -> List<Int> {
  ids(after_one_generation([Island { ..island_of(starters), size: 3 }]).members(0))
}

test "of two rooms that are equal on paper, one that's larger in floating point leads" {
  expect three_of([(0, 6), (1, 3), (4, 2), (6, 0)]) == [0, 3, 2]
  expect three_of([(0, 8), (1, 4), (5, 2), (8, 0)]) == [0, 3, 1]
}

test "a newcomer takes the place of a member that it equals, which goes last in the layer" {
  var run = after_one_generation([Island { ..island_of([(0, 9), (9, 0)]), size: 4, children: 2 }])
  run.score(3, (0.0, 9.0))
  run.score(2, (10.0, 10.0))
  run.advance()
  expect ids(run.members(0)) == [3, 1, 0, 2] and run.best()?.id == 0
}

test "an island that nobody joins keeps its order" {
  // Among the survivors alone, (54, 46) would have the most room.
  island = Island {
    ..island_of([(0, 100), (20, 80), (50, 50), (51, 49), (52, 48), (53, 47), (54, 46), (100, 0)]),
    size: 5,
  }

  var run = after_one_generation([island], Migration { interval: 1 })
  expect ids(run.members(0)) == [0, 7, 1, 6, 2]
  run.score_pending(_ => none)
  run.advance()
  expect ids(run.members(0)) == [0, 7, 1, 6, 2]
}

fn after_migration(elites: genetic.Count?) -> List<Text> {
  islands = [
    Island { ..island_of([(0, 9), (4, 4), (9, 0)]), elites },
    Island { ..island_of([(1, 10), (5, 5), (10, 1)]), elites },
  ]

  run = after_one_generation(islands, Migration { interval: 1, migrants: 2 })
  [scores(run.members(0)), scores(run.members(1))]
}

test "migrants compete with every member, unless an island has fewer elites" {
  expect after_migration(none) == ["[(0, 9), (9, 0), (4, 4)]", "[(0, 9), (9, 0), (5, 5)]"]
  expect after_migration(1) == ["[(0, 9), (10, 1), (1, 10)]", "[(0, 9), (9, 0), (1, 10)]"]
}

const six: List<(Int, Int)> = [(5, 5), (9, 0), (1, 7), (6, 6), (5, 5), (1, 8)]

fn score_in_turn(edit run: Run, order: [Int]) {
  for id in order { run.score(id, (F64(six[id].0), F64(six[id].1))) }
}

test "the front is empty at first, and counts a candidate as soon as it's scored" {
  var run = Run.with_objectives([island_of(six)], both_lower, 1)
  expect run.front().is_empty()
  score_in_turn(edit run, [3, 4])
  expect run.front()
    == [Scored { id: 4, island: 0, candidate: (5.0, 5.0), violation: 0.0, score: (5.0, 5.0) }]
}

test "the front is in order and has the lowest id of equals, in whatever order scores arrive" {
  var order: List<Int> = [0, 1, 2, 3, 4, 5]
  for at in 0..5 { order.swap(at, each(at..6)) }
  var run = Run.with_objectives([island_of(six)], both_lower, 1)
  score_in_turn(edit run, order)
  expect ids(run.front()) == [2, 0, 1] and run.best()?.id == 2
}

test "higher may be better in an objective" {
  var run = Run.with_objectives([island_of(six)], [:lower(first), :higher(second)], 1)
  run.score_pending(pair => pair)
  expect ids(run.front()) == [5] and run.best()?.id == 5
}

test "a smaller violation dominates, whatever the scores" {
  // Here a candidate's first part is its violation.
  island = island_of([(2, 0), (1, 0), (1, 0), (0, 0)])
  var run = Run.with_objectives([island], both_lower, 1, [:measure(first)])
  for id, score in [(0.0, 0.0), (4.0, 1.0), (3.0, 3.0)] { run.score(id, score) }
  expect scores(run.front()) == "[(3, 3), (4, 1)]"
  run.score(3, (9.0, 9.0))
  expect scores(run.front()) == "[(9, 9)]"
}

test "the front keeps trade-offs that no island did" {
  var run = after_one_generation([Island { ..island_of([(9, 1), (5, 5), (1, 9)]), size: 1 }])
  expect scores(run.members(0)) == "[(1, 9)]" and scores(run.front()) == "[(1, 9), (5, 5), (9, 1)]"
  for generation in 0..10 {
    run.score_pending(_ => if generation % 3 == 0 { none } else { (10.0, 10.0) })
    run.advance()
  }

  expect scores(run.front()) == "[(1, 9), (5, 5), (9, 1)]"
}

test "with a comparison, the front is the best alone" {
  var run =
    Optimiser<Pair, Int>.new([island_of([(0, 0), (0, 0), (0, 0)])], genetic.lower_is_better, 1)
  expect run.front().is_empty()
  for id, score in [4, 2, 2] { run.score(id, score) }
  expect run.front().map(scored => scored.id) == [1]
}
