import sim
import tasks

expect lower_is_better(1.5, 2.0) and not lower_is_better(2, 2)
expect higher_is_better((2, 0), (1, 9)) and not higher_is_better(2, 2)

fn nudge(edit n: Int, edit rng: Rng) { n += rng.between(-3, 3) }
fn average(edit n: Int, mate: Int, edit _rng: Rng) { n = (n + mate) / 2 }

fn island_from(take starters: List<Int>) -> Island<Int> {
  Island { starters, operator: :sequence([:crossover(average), :mutation(nudge)]) }
}

fn start(islands: [Island<Int>], seed: Int = 1) -> Optimiser<Int, Int> {
  Optimiser<Int, Int>.new(islands, lower_is_better, seed)
}

// Scores each candidate by its distance from 50.
fn run(edit optimiser: Optimiser<Int, Int>, generations: Int) {
  for _ in 0..generations {
    optimiser.score_pending(n => (n - 50).abs())
    optimiser.advance()
  }
}

fn candidates(optimiser: Optimiser<Int, Int>) -> List<Int> {
  optimiser.pending().map(entry => entry.candidate)
}

test "one starter grows into a population that finds the optimum" {
  var optimiser = start([Island { ..island_from([0]), size: 20 }])
  run(edit optimiser, 60)
  expect optimiser.generation == 60 and optimiser.members(0).size == 20
  expect optimiser.best()?.candidate == 50
}

test "the first batch is every island's starters" {
  optimiser = start([island_from([7, 8]), island_from([9])])
  listed = optimiser.pending().map(entry => (entry.id, entry.island, entry.candidate))
  expect listed == [(0, 0, 7), (1, 0, 8), (2, 1, 9)]
  expect optimiser.best() is none
}

test "an optimiser needs an island, and each island needs a starter" {
  expect start([]) fails :no_islands
  expect start([island_from([1]), island_from([])]) fails :no_starters(1)
}

test "a generation waits until every candidate is scored or marked failed" {
  var optimiser = start([island_from([1, 2]), island_from([3])])
  optimiser.score(1, 5)
  expect optimiser.advance() fails Waiting { count: 2 }
  optimiser.mark_failed(0)
  expect optimiser.advance() fails Waiting { count: 1 }
  optimiser.score(2, 5)
  optimiser.advance()
  expect optimiser.pending().map(entry => entry.id) == [3, 4, 5]
}

test "a late score from an earlier generation is refused" {
  var optimiser = start([island_from([1, 2])])
  run(edit optimiser, 1)
  before = copy optimiser
  expect optimiser.score(1, -99) fails :repeated(1)
  expect optimiser.batch == before.batch and optimiser.best() == before.best()
}

test "the best counts as soon as it's scored, and a tie goes to the lower id" {
  var optimiser = start([island_from([1, 2, 3])])
  optimiser.score(2, 5)
  expect optimiser.best()?.id == 2
  optimiser.score(0, 5)
  optimiser.score(1, 5)
  expect optimiser.best()?.id == 0
  optimiser.advance()
  optimiser.score(3, 5)
  expect optimiser.best()?.id == 0
}

test "a run carries on through generations in which everything fails" {
  var optimiser = start([island_from([1, 2, 3])])
  run(edit optimiser, each(0, 1))
  best = optimiser.best()
  for _ in 0..3 {
    for entry in optimiser.pending() { optimiser.mark_failed(entry.id) }
    optimiser.advance()
    expect optimiser.waiting() == 3 and optimiser.best() == best
  }
}

test "the seed decides the run" {
  var runs = List<List<Int>>()
  for seed in [1, 1, 2] {
    var optimiser = start([island_from([0, 10, 20, 30, 40])], seed)
    run(edit optimiser, 3)
    runs.push(candidates(optimiser))
  }

  expect runs[0] == runs[1] and runs[0] != runs[2]
}

test "one island doesn't affect another before they exchange migrants" {
  var alone = start([island_from([0, 10, 20])])
  var together = start([island_from([0, 10, 20]), island_from([50, 50])])
  run(edit alone, 5)
  run(edit together, 5)
  expect candidates(together)[..3] == candidates(alone)
}

fn redraw(edit n: Int, edit rng: Rng) { n = rng.below(1_000_000_000) }

test "no two islands share their random numbers, even under neighbouring seeds" {
  islands = List.filled(3, Island<Int> { starters: [0], operator: :mutation(redraw) })
  var drawn = Set<Int>()
  for seed in 0..3 {
    var optimiser = start(islands, seed)
    for _ in 0..4 {
      run(edit optimiser, 1)
      drawn.extend(candidates(optimiser))
    }
  }

  expect drawn.size == 3 * 3 * 4
}

test "each island breeds its own number of children, and keeps its own number of members" {
  plain = island_from([1, 2, 3])
  var optimiser = start([
    plain,
    Island { ..plain, size: 5 },
    Island { ..plain, children: 1 },
    Island { ..plain, size: 2, children: 7 },
  ])

  for _ in 0..3 {
    run(edit optimiser, 1)
    born = [0, 1, 2, 3].map(at => optimiser.pending().count(entry => entry.island == at))
    expect born == [3, 5, 1, 7]
  }

  expect [0, 1, 2, 3].map(at => optimiser.members(at).size) == [3, 5, 3, 2]
}

fn pick_rank(_count: Int, edit _rng: Rng, rank: Int) -> Int { rank }
fn note_mate(edit n: Int, mate: Int, edit _rng: Rng) { n = n * 100 + mate }

test "each island picks parents and mates by its own selection" {
  var optimiser = start([2, 0, 1].map(rank => Island<Int> {
    starters: [52, 50, 51],
    operator: :crossover(note_mate),
    selection: :custom(pick_rank(_, _, rank)),
  }))

  run(edit optimiser, 1)
  expect candidates(optimiser) == [5252, 5252, 5252, 5050, 5050, 5050, 5151, 5151, 5151]
}

test "by default, an island has one elite and holds tournaments of 2" {
  island = island_from([1])
  expect island.selection is :tournament(2)

  // Every child is worse than its parents, so only an elite survives.
  var optimiser = start([island_from([1, 2, 3])])
  for _ in 0..2 {
    for entry in optimiser.pending() { optimiser.score(entry.id, entry.id) }
    optimiser.advance()
  }

  expect optimiser.members(0).map(member => member.id) == [0, 3, 4]
}

fn make_even(edit n: Int, edit _rng: Rng) { n -= n.floor_mod(2) }
fn excess_over(n: Int, limit: Int) -> F64 { F64(n - limit) }

const even_and_at_most_41: List<Constraint<Int>> = [
  :measure(excess_over(_, 41)),
  :repair(make_even),
]

test "starters and children are repaired and measured before they're handed out" {
  islands = [island_from([31, 45, 59])]
  var optimiser = Optimiser<Int, Int>.new(islands, lower_is_better, 1, even_and_at_most_41)
  expect candidates(optimiser) == [30, 44, 58]
  for _ in 0..20 {
    for entry in optimiser.pending() {
      expect entry.candidate % 2 == 0 and entry.violation == F64(max(entry.candidate - 41, 0))
    }

    run(edit optimiser, 1)
  }
}

test "a run that starts out infeasible gives up its best score to become feasible" {
  islands = [Island { ..island_from([50]), size: 20 }]
  var optimiser = Optimiser<Int, Int>.new(islands, lower_is_better, 1, even_and_at_most_41)
  run(edit optimiser, 1)
  expect optimiser.best() is some(first) and first.score == 0 and not first.is_feasible()
  run(edit optimiser, 30)
  expect optimiser.best() is some(last) and last.candidate == 40 and last.is_feasible()
}

test "migrants move only when the interval is up, and then breed" {
  // Nothing changes these candidates, so a 50 can only reach the second island by migration.
  islands = [50, 0].map(n => Island<Int> { starters: [n], operator: :sequence([]) })
  migration = Migration { interval: 3 }
  var optimiser = Optimiser<Int, Int>.new(islands, lower_is_better, 1, migration: migration)
  run(edit optimiser, 2)
  expect candidates(optimiser) == [50, 0]
  run(edit optimiser, 1)
  expect candidates(optimiser) == [50, 50]
  expect optimiser.members(1)[0].island == 0
}

// Islands that each keep one member, and breed one copy of it.
fn cloning_islands(count: Size) -> List<Island<Int>> {
  List.filled_by(count, at => Island<Int> { starters: [at], operator: :sequence([]) })
}

// Ends a generation, and returns where each island's best was born. A later generation scores
// better than an earlier one, and within it so does an earlier island.
fn origins_after_one(edit optimiser: Optimiser<Int, Int>) -> List<Int> {
  for entry in optimiser.pending() {
    optimiser.score(entry.id, entry.island - 100 * optimiser.generation)
  }

  optimiser.advance()
  List.filled_by(optimiser.island_count(), at => Int(optimiser.members(at)[0].island))
}

// Returns the generations up to 30 that began with a migrant on the second island.
fn arrivals(take migration: Migration) -> List<Int> {
  var optimiser = Optimiser<Int, Int>.new(cloning_islands(2), lower_is_better, 1, [], migration)
  var generations = List<Int>()
  for generation in 1..=30 {
    if origins_after_one(edit optimiser)[1] == 0 { generations.push(generation) }
  }

  generations
}

test "migrants move every time that the interval is up" {
  expect arrivals(Migration { interval: 7 }) == [7, 14, 21, 28]
  expect arrivals(Migration { interval: 1 }).size == 30
  expect arrivals(Migration { interval: 1, migrants: 0 }).is_empty()
}

test "by default, one migrant goes round a ring every ten generations" {
  var optimiser = start([0, 1, 2].map(at => Island { ..island_from([at, at, at]), elites: 3 }))
  for generation in 1..=10 {
    _ = origins_after_one(edit optimiser)
    visitors = [0, 1, 2].map(at => {
      optimiser.members(at).filter(member => member.island != at).map(member => member.island)
    })

    // The last island's migrant is worse than all of the first island's elites.
    expect visitors == if generation < 10 { [[], [], []] } else { [[], [0], [1]] }
  }

  expect arrivals(Migration {}) == [10, 20, 30]
}

test "random routes follow the seed, and are drawn afresh each time" {
  migration = Migration { pattern: :random, interval: 1 }
  runs = [1, 1, 2].map(seed => {
    islands = cloning_islands(5)
    var optimiser = Optimiser<Int, Int>.new(islands, lower_is_better, seed, [], migration)
    List.filled_by(10, _ => origins_after_one(edit optimiser))
  })

  expect runs[0] == runs[1] and runs[0] != runs[2]
  expect runs[0].any(origins => origins != runs[0][0])
}

// Each starter is its own score, and every child is marked failed.
fn end_without_children(edit optimiser: Optimiser<Int, Int>) {
  is_first = optimiser.generation == 0
  optimiser.score_pending(n => if is_first { n } else { none })
  optimiser.advance()
}

test "a migrant that's sent in every generation only joins an island once, though there's room" {
  islands = [1, 2].map(n => Island<Int> { starters: [n], operator: :sequence([]), size: 3 })
  migration = Migration { pattern: :routes([(0, 1)]), interval: 1 }
  var optimiser = Optimiser<Int, Int>.new(islands, lower_is_better, 1, [], migration)
  for _ in 0..3 {
    end_without_children(edit optimiser)
    expect optimiser.members(1).map(member => member.id) == [0, 1]
  }
}

test "the worst member makes room for a migrant, even if it's being sent again itself" {
  islands = [
    Island<Int> { starters: [1, 2], operator: :sequence([]), size: 3, elites: 2 },
    Island<Int> { starters: [5, 6], operator: :sequence([]) },
  ]

  migration = Migration { pattern: :routes([(1, 0)]), interval: 1, migrants: 2 }
  var optimiser = Optimiser<Int, Int>.new(islands, lower_is_better, 1, [], migration)
  for worst in [5, 6, 5] {
    end_without_children(edit optimiser)
    expect optimiser.members(0).map(member => member.score) == [1, 2, worst]
  }
}

test "a migrant leaves if one receiver lacks it, though another already has it" {
  islands = [1, 2, 3].map(n => Island<Int> { starters: [n], operator: :sequence([]) })
  migration = Migration { pattern: :routes([(0, 1), (1, 0), (1, 2)]), interval: 1 }
  var optimiser = Optimiser<Int, Int>.new(islands, lower_is_better, 1, [], migration)
  for expected in [[0, 0, 1], [0, 0, 0]] {
    end_without_children(edit optimiser)
    expect [0, 1, 2].flat_map(at => optimiser.members(at).map(member => member.id)) == expected
  }

  expect optimiser.members(2)[0].island == 0
}

test "a route has to join islands that exist" {
  islands = [island_from([1]), island_from([2])]
  migration = Migration { pattern: :routes([(0, 2)]) }
  expect Optimiser<Int, Int>.new(islands, lower_is_better, 1, [], migration) fails :unknown_island(
    2
  )
}

fn setup_error(islands: [Island<Int>], take migration: Migration) -> Text {
  _ = Optimiser<Int, Int>.new(islands, lower_is_better, 1, [], migration) catch e { return "{e}" }
  "started"
}

test "of several faults in the settings, the same one is always reported" {
  migration = Migration { pattern: :routes([(0, 1), (5, 2), (9, 0)]) }
  expect setup_error([island_from([1]), island_from([])], migration)
    == "a migration route names island 5, which doesn't exist"
  expect setup_error([], migration) == "an optimiser needs at least one island"
  expect Optimiser<Int, Int>.with_objectives([], [], 1, [], migration) fails NoObjectives(e)
    and "{e}" == "an optimiser needs at least one objective"
}

test "asking for the members of an island that isn't there panics" {
  sim.allow_panics(1)
  expect tasks.isolated(() => start([island_from([1])]).members(1).size) fails tasks.StopReport {
    ..,
  }
}

fn dominates(a: (Int, Int), b: (Int, Int)) -> Bool { a.0 <= b.0 and a.1 <= b.1 and a != b }

// Dominance isn't a consistent order, since (9, 0) ties with (1, 1) and with (5, 5), which don't
// tie with each other. So an island may drop its best, but `best` mustn't.
test "the best is kept under dominance, though an island can't be ranked by it" {
  var scores: List<(Int, Int)> = [(5, 5), (9, 0), (1, 1)]
  scores.swap(0, each(0..3))
  scores.swap(1, each(1..3))
  islands = [Island { ..island_from([0, 1, 2]), size: 2 }]
  var optimiser = Optimiser<Int, (Int, Int)>.new(islands, dominates, 1)
  optimiser.score_pending(at => scores[at])
  for _ in 0..3 {
    expect optimiser.best() is some(best) and not scores.any(score => dominates(score, best.score))
    optimiser.advance()
    expect optimiser.members(0).size == 2
    optimiser.score_pending(_ => (7, 7))
  }
}

test "a NaN never gets in among the scores that a stock order has to rank" {
  islands = [Island { ..island_from([0, 1, 2]), size: 2 }]
  var optimiser = Optimiser<Int, F64>.new(islands, lower_is_better, 1)
  optimiser.score(0, 5.0)
  expect optimiser.score(1, 0.0 / 0.0) fails :not_a_number(1)
  expect optimiser.score_pending(_ => 0.0 / 0.0) fails :not_a_number(1)
  optimiser.score(2, -F64.infinity())
  optimiser.score(1, F64.infinity())
  optimiser.advance()
  expect optimiser.members(0).map(member => member.id) == [2, 0]
}

test "scoring stops at a NaN, and leaves that candidate and the later ones pending" {
  scores: List<F64?> = [5.0, none, F64.nan(), 1.0]
  var optimiser = Optimiser<Int, F64>.new([island_from([0, 1, 2, 3])], lower_is_better, 1)
  expect optimiser.score_pending(at => scores[at]) fails :not_a_number(2)
  expect optimiser.pending().map(entry => entry.id) == [2, 3] and optimiser.best()?.id == 0
  expect optimiser.advance() fails Waiting(e) and "{e}" == "still waiting for 2 scores"
  expect optimiser.score(4, F64.nan()) fails Refusal(e) and "{e}" == "no candidate has the id 4"
}

data Crashed {}

test "scoring can be resumed after the scorer fails" {
  var optimiser = start([island_from([1, 2, 3, 4])])
  expect optimiser.score_pending(n => match n {
    1 => none
    3 => fail Crashed {}
    else => n
  }) fails Crashed {}

  expect candidates(optimiser) == [3, 4] and optimiser.best()?.candidate == 2
  optimiser.score_pending(n => -n)
  expect optimiser.waiting() == 0 and optimiser.best()?.candidate == 4
}

expect "{Waiting { count: 1 }}" == "still waiting for 1 score"
expect "{SetupError.no_starters(2)}" == "island 2 has no starting candidates"
