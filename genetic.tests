expect lower_is_better(1.5, 2.0) and not lower_is_better(2, 2)
expect higher_is_better((2, 0), (1, 9)) and not higher_is_better(2, 2)

fn nudge(edit n: Int, edit rng: Rng) { n += rng.between(-3, 3) }
fn average(edit n: Int, mate: Int, edit _rng: Rng) { n = (n + mate) / 2 }

fn island_from(take starters: List<Int>) -> Island<Int> {
  Island { starters, operator: :sequence([:crossover(average), :mutation(nudge)]) }
}

fn start(islands: [Island<Int>], seed: Int = 1) -> Optimiser<Int, Int> {
  Optimiser<Int, Int>.new(islands, lower_is_better, seed)
}

// Scores each candidate by its distance from 50.
fn run(edit optimiser: Optimiser<Int, Int>, generations: Int) {
  for _ in 0..generations {
    optimiser.score_pending(n => (n - 50).abs())
    optimiser.advance()
  }
}

fn candidates(optimiser: Optimiser<Int, Int>) -> List<Int> {
  optimiser.pending().map(entry => entry.candidate)
}

test "one starter grows into a population that finds the optimum" {
  var optimiser = start([Island { ..island_from([0]), size: 20 }])
  run(edit optimiser, 60)
  expect optimiser.generation == 60 and optimiser.members(0).size == 20
  expect optimiser.best()?.candidate == 50
}

test "the first batch is every island's starters" {
  optimiser = start([island_from([7, 8]), island_from([9])])
  listed = optimiser.pending().map(entry => (entry.id, entry.island, entry.candidate))
  expect listed == [(0, 0, 7), (1, 0, 8), (2, 1, 9)]
  expect optimiser.best() is none
}

test "an optimiser needs an island, and each island needs a starter" {
  expect start([]) fails :no_islands
  expect start([island_from([1]), island_from([])]) fails :no_starters(1)
}

test "a generation waits until every candidate is scored or marked failed" {
  var optimiser = start([island_from([1, 2]), island_from([3])])
  optimiser.score(1, 5)
  expect optimiser.advance() fails Waiting { count: 2 }
  optimiser.mark_failed(0)
  expect optimiser.advance() fails Waiting { count: 1 }
  optimiser.score(2, 5)
  optimiser.advance()
  expect optimiser.pending().map(entry => entry.id) == [3, 4, 5]
}

test "a late score from an earlier generation is refused" {
  var optimiser = start([island_from([1, 2])])
  run(edit optimiser, 1)
  before = copy optimiser
  expect optimiser.score(1, -99) fails :repeated(1)
  expect optimiser.batch == before.batch and optimiser.best() == before.best()
}

test "the best counts as soon as it's scored, and a tie goes to the lower id" {
  var optimiser = start([island_from([1, 2, 3])])
  optimiser.score(2, 5)
  expect optimiser.best()?.id == 2
  optimiser.score(0, 5)
  optimiser.score(1, 5)
  expect optimiser.best()?.id == 0
  optimiser.advance()
  optimiser.score(3, 5)
  expect optimiser.best()?.id == 0
}

test "a run carries on through generations in which everything fails" {
  var optimiser = start([island_from([1, 2, 3])])
  run(edit optimiser, each(0, 1))
  best = optimiser.best()
  for _ in 0..3 {
    for entry in optimiser.pending() { optimiser.mark_failed(entry.id) }
    optimiser.advance()
    expect optimiser.waiting() == 3 and optimiser.best() == best
  }
}

test "the seed decides the run" {
  var runs = List<List<Int>>()
  for seed in [1, 1, 2] {
    var optimiser = start([island_from([0, 10, 20, 30, 40])], seed)
    run(edit optimiser, 3)
    runs.push(candidates(optimiser))
  }

  expect runs[0] == runs[1] and runs[0] != runs[2]
}

test "one island doesn't affect another before they exchange migrants" {
  var alone = start([island_from([0, 10, 20])])
  var together = start([island_from([0, 10, 20]), island_from([50, 50])])
  run(edit alone, 5)
  run(edit together, 5)
  expect candidates(together)[..3] == candidates(alone)
}

fn make_even(edit n: Int, edit _rng: Rng) { n -= n.floor_mod(2) }
fn excess_over(n: Int, limit: Int) -> F64 { F64(n - limit) }

const even_and_at_most_41: List<Constraint<Int>> = [
  :measure(excess_over(_, 41)),
  :repair(make_even),
]

test "starters and children are repaired and measured before they're handed out" {
  islands = [island_from([31, 45, 59])]
  var optimiser = Optimiser<Int, Int>.new(islands, lower_is_better, 1, even_and_at_most_41)
  expect candidates(optimiser) == [30, 44, 58]
  for _ in 0..20 {
    for entry in optimiser.pending() {
      expect entry.candidate % 2 == 0 and entry.violation == F64(max(entry.candidate - 41, 0))
    }

    run(edit optimiser, 1)
  }
}

test "a run that starts out infeasible gives up its best score to become feasible" {
  islands = [Island { ..island_from([50]), size: 20 }]
  var optimiser = Optimiser<Int, Int>.new(islands, lower_is_better, 1, even_and_at_most_41)
  run(edit optimiser, 1)
  expect optimiser.best() is some(first) and first.score == 0 and not first.is_feasible()
  run(edit optimiser, 30)
  expect optimiser.best() is some(last) and last.candidate == 40 and last.is_feasible()
}

test "migrants move only when the interval is up, and then breed" {
  // Nothing changes these candidates, so a 50 can only reach the second island by migration.
  islands = [50, 0].map(n => Island<Int> { starters: [n], operator: :sequence([]) })
  migration = Migration { interval: 3 }
  var optimiser = Optimiser<Int, Int>.new(islands, lower_is_better, 1, migration: migration)
  run(edit optimiser, 2)
  expect candidates(optimiser) == [50, 0]
  run(edit optimiser, 1)
  expect candidates(optimiser) == [50, 50]
  expect optimiser.members(1)[0].island == 0
}

test "a route has to join islands that exist" {
  islands = [island_from([1]), island_from([2])]
  migration = Migration { pattern: :routes([(0, 2)]) }
  expect Optimiser<Int, Int>.new(islands, lower_is_better, 1, [], migration) fails :unknown_island(
    2
  )
}

data Crashed {}

test "scoring can be resumed after the scorer fails" {
  var optimiser = start([island_from([1, 2, 3, 4])])
  expect optimiser.score_pending(n => match n {
    1 => none
    3 => fail Crashed {}
    else => n
  }) fails Crashed {}

  expect candidates(optimiser) == [3, 4] and optimiser.best()?.candidate == 2
  optimiser.score_pending(n => -n)
  expect optimiser.waiting() == 0 and optimiser.best()?.candidate == 4
}

expect "{Waiting { count: 1 }}" == "still waiting for 1 score"
expect "{SetupError.no_starters(2)}" == "island 2 has no starting candidates"
