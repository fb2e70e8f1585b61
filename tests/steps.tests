// Small runs with a step for violations, whose outcomes were worked out by hand.

import genetic { Constraint, Island, Migration, Objective, Optimiser, Rng, Scored, ViolationStep }
import sim
import tasks
import ./pairs { Pair, both_lower }

// A candidate says by how much it breaks each of two measures, and what it scores.
data Trial<S> { breaks: (F64, F64), score: S }

fn first_break<S: Owned>(trial: Trial<S>) -> F64 { trial.breaks.0 }
fn second_break<S: Owned>(trial: Trial<S>) -> F64 { trial.breaks.1 }

fn measures<S: Owned>() -> List<Constraint<Trial<S>>> {
  [:measure(first_break<S>), :measure(second_break<S>)]
}

// Each starter is a violation and a score. Children are plain copies.
fn island_of<S: Owned + Copy>(starters: [(F64, S)]) -> Island<Trial<S>> {
  Island {
    starters: starters.map(((violation, score)) => Trial { breaks: (violation, 0.0), score }),
    operator: :sequence([]),
  }
}

const every_generation = Migration { interval: 1 }

type Run<S: Owned + Copy + Equal> = Optimiser<Trial<S>, S>

fn start(islands: [Island<Trial<Int>>], step: ViolationStep?) -> Run<Int> {
  Run<Int>.new(islands, genetic.lower_is_better, 1, measures<Int>(), every_generation, step)
}

fn end_generation<S: Owned + Copy + Equal>(edit run: Run<S>) {
  run.score_pending(trial => trial.score)
  run.advance()
}

fn after_one_generation(islands: [Island<Trial<Int>>], step: ViolationStep?) -> Run<Int> {
  var run = start(islands, step)
  end_generation(edit run)
  run
}

fn ids<S: Owned>(group: [Scored<Trial<S>, S>]) -> List<Int> { group.map(scored => scored.id) }

fn members_of(starters: [(F64, Int)], step: ViolationStep?) -> List<Int> {
  ids(after_one_generation([island_of(starters)], step).members(0))
}

test "scores decide between nearly equal violations, which are shown as they are" {
  island = Island<Trial<Int>> {
    starters: [Trial { breaks: (0.1, 0.2), score: 1 }, Trial { breaks: (0.3, 0.0), score: 9 }],
    operator: :sequence([]),
  }

  expect after_one_generation([island], none).best()?.id == 1
  expect start([island], 0.01).pending()[0].violation == 0.30000000000000004

  run = after_one_generation([island], 0.01)
  expect run.best() is some(best) and best.id == 0 and best.violation == 0.30000000000000004
  expect ids(run.front()) == [0]
  expect run.members(0).map(member => member.violation) == [0.30000000000000004, 0.3]
}

test "it's the total that's rounded, and not each measure" {
  island = Island<Trial<Int>> {
    starters: [Trial { breaks: (0.4, 0.4), score: 1 }, Trial { breaks: (0.4, 0.0), score: 9 }],
    operator: :sequence([]),
  }

  expect after_one_generation([island], 1.0).best()?.id == 1
}

test "fewer steps rank higher, and halves go up" {
  starters = [(0.75, 5), (1.2, 3), (1.25, 1), (0.7, 9)]
  expect members_of(starters, 0.5) == [3, 1, 0, 2]
  expect members_of(starters, none) == [3, 0, 1, 2]
}

test "a violation that rounds to no steps still ranks below a feasible candidate" {
  run = after_one_generation([island_of([(0.5, 0), (0.1, 2), (0.4, 1), (0.0, 9)])], 1.0)
  expect ids(run.members(0)) == [3, 2, 1, 0] and run.best()?.id == 3
  expect run.members(0).map(member => member.is_feasible()) == [true, false, false, false]
}

test "a tie for the best goes to the lower id, whichever is scored first" {
  var run = start([island_of([(2.25, 4), (1.75, 4)])], 1.0)
  for id in each([0, 1], [1, 0]) { run.score(id, 4) }
  expect run.best()?.id == 0
}

fn worsen(edit trial: Trial<Int>, edit _rng: Rng) { trial.breaks.0 += 0.5 }

test "a child that ties replaces its parent on the island, but not as the best" {
  var run =
    after_one_generation([Island { ..island_of([(1.75, 4)]), operator: :mutation(worsen) }], 1.0)
  end_generation(edit run)
  expect run.members(0).map(member => (member.id, member.violation)) == [(1, 2.25)]
  expect run.best()?.id == 0
}

test "migrants are ranked by steps" {
  (step, winner): (ViolationStep?, Int) = each((1.0, 0), (none, 1))
  run = after_one_generation([island_of([(3.4, 1)]), island_of([(2.6, 8)])], step)
  expect ids(run.members(0)) == [winner] and ids(run.members(1)) == [winner]
}

test "very large violations stay in order, however small the step" {
  expect members_of([(2e300, 2), (F64.infinity(), 1), (1e300, 3)], 1e-300) == [2, 0, 1]
}

test "a measure's NaN ties with an infinite violation, and is shown as one" {
  island = island_of([(F64.infinity(), 2), (F64.nan(), 1), (1e308, 9)])
  var run = Run<Int>.new(
    [island],
    genetic.lower_is_better,
    1,
    [:measure(first_break<Int>)],
    violation_step: each(none, 0.5),
  )

  end_generation(edit run)
  expect ids(run.members(0)) == [2, 1, 0]
  expect run.members(0).map(member => member.violation) == [1e308, F64.infinity(), F64.infinity()]
}

test "a step has to be finite and above 0" {
  step = each(0.0, -0.0, -1.0, F64.infinity(), F64.nan())
  expect ViolationStep.of(step) is none

  sim.allow_panics(1)
  expect tasks.isolated(() => {
    Run<Int>.new([island_of([(1.0, 1)])], genetic.lower_is_better, 1, violation_step: step)
      .waiting()
  }) fails tasks.StopReport { .. }
}

fn start_with_objectives(islands: [Island<Trial<Pair>>], step: ViolationStep?) -> Run<Pair> {
  Run<Pair>.with_objectives(islands, both_lower, 1, measures<Pair>(), every_generation, step)
}

test "objectives decide between violations of the same number of steps" {
  island = island_of([
    (2.1, (1.0, 9.0)),
    (1.9, (5.0, 5.0)),
    (2.4, (9.0, 1.0)),
    (1.6, (6.0, 6.0)),
    (2.6, (0.0, 0.0)),
  ])
  var run = start_with_objectives([island], 1.0), exact = start_with_objectives([island], none)
  run.score_pending(trial => trial.score)
  expect ids(run.front()) == [0, 1, 2] and run.best()?.id == 0
  run.advance()
  expect ids(run.front()) == [0, 1, 2] and ids(run.members(0)) == [0, 2, 1, 3, 4]
  expect run.front().map(kept => kept.violation) == [2.1, 1.9, 2.4]

  end_generation(edit exact)
  expect ids(exact.front()) == [3]
}

test "a feasible candidate dominates one whose violation rounds to no steps" {
  var run = start_with_objectives(
    [island_of([(0.1, (1.0, 1.0)), (0.4, (0.0, 0.0)), (0.0, (9.0, 9.0))])],
    1.0,
  )
  end_generation(edit run)
  expect ids(run.front()) == [2] and ids(run.members(0)) == [2, 1, 0]
}

test "very large violations stay in order with objectives too" {
  island = island_of([(2e300, (2.0, 2.0)), (F64.infinity(), (1.0, 1.0)), (1e300, (3.0, 3.0))])
  var run = start_with_objectives([island], 1e-300)
  end_generation(edit run)
  expect ids(run.front()) == [2] and ids(run.members(0)) == [2, 0, 1]
}

type Four = [Int; 4]

fn item(score: Four, at: Size) -> F64 { F64(score[at]) }

// Returns the ids of the front and of the members.
fn with_four_objectives(step: ViolationStep?) -> (List<Int>, List<Int>) {
  island = island_of<Four>([
    (1.2, [1, 1, 1, 2]),
    (1.0, [1, 1, 1, 2]),
    (1.0, [2, 2, 2, 1]),
    (1.0, [2, 2, 2, 2]),
    (1.0, [2, 2, 2, 1]),
  ])

  objectives = List.filled_by(4, at => Objective<Four>.lower(item(_, at)))
  var run =
    Run<Four>.with_objectives([island], objectives, 1, measures<Four>(), violation_step: step)
  end_generation(edit run)
  (ids(run.front()), ids(run.members(0)))
}

test "equal scores are only repeats if their violations count as equal too" {
  expect with_four_objectives(none) == ([1, 2], [1, 2, 4, 3, 0])
  expect with_four_objectives(1.0) == ([0, 2], [0, 2, 1, 4, 3])
}

test "a run with objectives refuses the same steps" {
  step = each(0.0, -1.0, F64.infinity(), F64.nan())
  sim.allow_panics(1)
  expect tasks.isolated(() => {
    Run<Pair>.with_objectives([island_of([(1.0, (1.0, 1.0))])], both_lower, 1, violation_step: step)
      .waiting()
  }) fails tasks.StopReport { .. }
}
