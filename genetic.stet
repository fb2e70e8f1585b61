// A reproducible genetic optimiser for candidates of any type.

pub module

import random
import ./src/batch { Batch }
import ./src/choices
import ./src/constraint
import ./src/goal as goals { Goal }
import ./src/grade
import ./src/turnover { admit_children, breed_batch }
import ./src/island { Population }
import ./src/migration as migrations
import ./src/network
import ./src/operator
import ./src/ranking
import ./src/selection
import ./src/tradeoffs { Front }

pub type Rng = random.Rng
pub type Id = ranking.Id
pub type Violation = grade.Violation
pub type ViolationStep = grade.ViolationStep
pub type Entry<C: Owned> = batch.Entry<C>
pub type Scored<C: Owned, S: Owned> = ranking.Scored<C, S>
pub type Refusal = batch.Refusal
pub type Objective<S: Owned> = goals.Objective<S>
pub type Count = selection.Count
pub type Share = selection.Share
pub type Choices<T: Owned> = choices.Choices<T>
pub type Selection = selection.Selection
pub type Probability = operator.Probability
pub type Operator<C: Owned> = operator.Operator<C>
pub type Constraint<C: Owned> = constraint.Constraint<C>
pub type Island<C: Owned> = island.Island<C>
pub type Migration = migrations.Migration
pub type Pattern = network.Pattern
pub type Route = network.Route

// The two usual comparisons. They work on numbers, and on tuples of them, which compare from the
// left.
pub fn lower_is_better<S: Ordered>(a: S, b: S) -> Bool { a < b }
pub fn higher_is_better<S: Ordered>(a: S, b: S) -> Bool { a > b }

pub type SetupError = no_islands | no_starters(Size) | unknown_island(Size)

SetupError is Shown {
  fn text(self) -> Text {
    match self {
      :no_islands => "an optimiser needs at least one island"
      :no_starters(at) => "island {at} has no starting candidates"
      :unknown_island(at) => "a migration route names island {at}, which doesn't exist"
    }
  }
}

// This isn't a SetupError, so that callers of `new` don't have a case to handle that can't happen.
pub data NoObjectives {}

NoObjectives is Shown {
  fn text(self) -> Text { "an optimiser needs at least one objective" }
}

// The generation can't end yet, because this many candidates are still to be answered.
pub data Waiting { count: Size }

Waiting is Shown {
  fn text(self) -> Text { "still waiting for {@count.with_noun("score", "scores")}" }
}

// Evolves candidates of type C, which the caller gives scores of type S.
pub type Optimiser<C: Owned + Copy, S: Owned + Copy + Equal> {
  goal: Goal<S>,
  constraints: List<Constraint<C>>,
  populations: List<Population<C, S>>,
  migration: Migration,
  migration_rng: Rng,

  // The starters are generation 0.
  pub readonly generation: Size,
  batch: Batch<C, S>,

  // The best of the generations before this one.
  earlier_best: Scored<C, S>?,

  // Their front, if the run has objectives.
  earlier_front: Front<C, S>,
}
  claim if @earlier_best is some(best) { goals.is_rankable(best.score, @goal) }
  claim every kept in @earlier_front { goals.is_rankable(kept.score, @goal) }
  claim @batch.has_rankable_scores(@goal)

  // These keep `advance` from panicking. An island with no candidate might have nobody to breed.
  claim not @populations.is_empty() and @batch.covers_islands(@populations.size)
  claim network.stays_within(@migration.pattern, @populations.size)

  // Every candidate that's handed out has been repaired, and then measured.
  claim every pub method {
    if (old self).obeys_constraints() { @obeys_constraints() }
  }

  // No member has a NaN, or ranks above one that dominates it. For why this isn't claimed of the
  // type, see "Importers' proofs" in MAINTAINING.md.
  claim every pub method {
    if (old self).has_sound_members() { @has_sound_members() }
  }

// `is_better(a, b)` says whether score a is better than score b. It has to be a consistent order,
// in which both wins and ties carry over: if a beats b and b beats c then a beats c, and if a ties
// with b and b ties with c then a ties with c. Two scores tie if it says the same both ways round.
//
// With a `violation_step`, violations that round to the same number of steps count as equal. A
// feasible candidate still ranks above every infeasible one.
pub fn Optimiser.new(
  islands: [Island<C>],
  take is_better: fn(S, S) -> Bool,
  seed: i128,
  take constraints: List<Constraint<C>> = [],
  take migration: Migration = Migration {},
  violation_step: ViolationStep? = none,
) -> Optimiser<C, S> fails SetupError {
  claim succeeds == can_start(islands, old migration)
  claim if succeeds {
    result.is_start_of(
      islands,
      Goal { aim: :comparison(old is_better), step: violation_step },
      old constraints,
      old migration,
    )
  }

  goal = Goal<S> { aim: :comparison(is_better), step: violation_step }
  set_up(islands, goal, seed, constraints, migration)
}

// Starts a run that looks for the best trade-offs between these objectives. The other arguments
// are as for `new`.
pub fn Optimiser.with_objectives(
  islands: [Island<C>],
  take objectives: List<Objective<S>>,
  seed: i128,
  take constraints: List<Constraint<C>> = [],
  take migration: Migration = Migration {},
  violation_step: ViolationStep? = none,
) -> Optimiser<C, S> fails SetupError | NoObjectives {
  claim succeeds == (not (old objectives).is_empty() and can_start(islands, old migration))
  claim if succeeds {
    result.is_start_of(
      islands,
      Goal { aim: :objectives(old objectives), step: violation_step },
      old constraints,
      old migration,
    )
  }

  // So whatever is claimed for a consistent comparison holds for the front's order too.
  claim if succeeds { result.has_consistent_order() }

  goals.store_a_comparison<S>()
  if objectives.is_empty() { fail NoObjectives {} }
  goal = Goal<S> { aim: :objectives(objectives), step: violation_step }
  proof ranking.objectives_are_consistent(goal)
  set_up(islands, goal, seed, constraints, migration)
}

fn set_up<C: Owned + Copy, S: Owned + Copy + Equal>(
  islands: [Island<C>],
  take goal: Goal<S>,
  seed: i128,
  take constraints: List<Constraint<C>>,
  take migration: Migration,
) -> Optimiser<C, S> fails SetupError {
  claim succeeds == can_start(islands, old migration)
  claim if succeeds {
    result.is_start_of(islands, old goal, old constraints, old migration)
  }

  if islands.is_empty() { fail :no_islands }
  if network.unknown_island(migration.pattern, islands.size) is some(at) {
    fail :unknown_island(at)
  }

  var populations = List<Population<C, S>>(), first_batch = Batch<C, S>.new(0)
  for at, settings in islands {
    if settings.starters.is_empty() { fail :no_starters(at) }

    // Each island has its own random numbers, so that nothing on another one can affect it.
    var population = Population<C, S>.new(settings, goal, random.stream(seed, at + 1))
    first_batch.add_all(at, settings.starters, constraints, edit population.rng)
    populations.push(population)
  }

  Optimiser {
    goal,
    constraints,
    populations,
    migration,
    migration_rng: random.stream(seed, 0),
    generation: 0,
    batch: first_batch,
    earlier_best: none,
    earlier_front: [],
  }
}

// Returns the candidates of this generation that haven't been answered yet, in order of their ids.
pub fn Optimiser.pending(self) -> List<Entry<C>> {
  claim result.size == @waiting()
  claim every id: Id { result.any(entry => entry.id == id) == @is_pending(id) }
  claim every entry: Entry<C> {
    @hands_out(entry) == any listed in result { identical(listed, entry) }
  }

  claim if @obeys_constraints() {
    every entry in result {
      constraint.is_enforced(@constraints, entry.candidate, entry.violation)
    }
  }

  @batch.pending()
}

// How many candidates are pending.
pub fn Optimiser.waiting(self) -> Size { @batch.waiting }

pub fn Optimiser.score(edit self, id: Id, take score: S) fails Refusal {
  claim succeeds == ((old self).is_pending(id) and goals.is_rankable(old score, @goal))
  claim if fails { identical(self, old self) }
  claim if succeeds { @is_answered_since(old self, id) }
  claim @keeps_scores_of(old self)
  claim every entry in (old self).pending() {
    if succeeds and entry.id == id {
      @batch.has_scored(Scored {
        id,
        island: entry.island,
        candidate: entry.candidate,
        violation: entry.violation,
        score: old score,
      })
    }
  }

  // No other score appears, and this one goes with the candidate that was handed out.
  claim every scored: Scored<C, S> {
    if @remembers(scored) and not (old self).remembers(scored) {
      succeeds
        and scored.id == id
        and identical(scored.score, old score)
        and (old self).hands_out(Entry {
          id,
          island: scored.island,
          candidate: scored.candidate,
          violation: scored.violation,
        })
    }
  }

  @batch.score(id, score, @goal)
}

// Says that a candidate won't get a score, so that its generation can end without one.
pub fn Optimiser.mark_failed(edit self, id: Id) fails Refusal {
  claim succeeds == (old self).is_pending(id)
  claim if fails { identical(self, old self) }
  claim if succeeds { @is_answered_since(old self, id) }
  claim @keeps_scores_of(old self) and @invents_nothing_since(old self)

  @batch.mark_failed(id)
}

// Scores the pending candidates one by one, and marks failed those for which `evaluate` returns
// none. If it fails part of the way through, the answers so far stand, and the rest stay pending.
pub fn Optimiser.score_pending<C: Owned + Copy, S: Owned + Copy + Equal, E>(
  edit self,
  evaluate: fn(C) -> S? fails E,
) fails E | Refusal {
  claim if succeeds { @waiting() == 0 }
  claim @keeps_scores_of(old self)

  for entry in @pending() {
    if evaluate(entry.candidate) is some(score) {
      @score(entry.id, score)
    } else {
      @mark_failed(entry.id)
    }
  }
}

// Returns the best candidate that has been scored so far, even in a generation that hasn't ended.
// It looks at the whole of the current batch. With objectives, it's the first of the front.
pub fn Optimiser.best(self) -> Scored<C, S>? {
  claim if result is some(best) { @remembers(best) }
  claim if @has_transitive_order() {
    every rival: Scored<C, S> {
      if @has_counted(rival) { ranking.is_as_good(result, rival, @goal) }
    }
  }

  @batch.best(@earlier_best, @goal)
}

// Returns the candidates that have been scored so far and that no other dominates, best first by
// the first objective, then by the second, and so on. Of those that are equal in every objective,
// it only has the lowest id. In a run with a comparison, it's the best alone.
pub fn Optimiser.front(self) -> List<Scored<C, S>> {
  claim every kept in result { @remembers(kept) }
  claim if @goal.aim is :comparison(_) { result.size <= 1 and identical(result.first(), @best()) }

  claim if @goal.aim is :objectives(objectives) {
    every rival: Scored<C, S> {
      if @has_weighed(rival) {
        (any kept in result { ranking.covers(kept, rival, objectives, @goal.step) })
          and every kept in result { not ranking.dominates(rival, kept, objectives, @goal.step) }
      }
    }
  }

  match @goal.aim {
    :comparison(_) => if @best() is some(best) { [best] } else { [] }
    :objectives(objectives) => {
      front = @batch.front(@earlier_front, objectives, @goal.step)
      proof tradeoffs.cover_carries_over(@earlier_front, front, objectives, @goal.step)
      front.map(shared => shared.value)
    }
  }
}

// Returns an island's members, best first. They only change when a generation ends.
pub fn Optimiser.members(self, island: Size) -> [Scored<C, S>] {
  require island < @island_count()

  claim identical(result, @populations[island].members[..])
  claim if @has_sound_members() and @goal.aim is :objectives(objectives) {
    ranking.respects_dominance(result, objectives, @goal.step)
  }

  @populations[island].members
}

pub fn Optimiser.island_count(self) -> Size { @populations.size }

// Ends this generation, moves migrants if it's time to, and breeds the next.
pub inline fn Optimiser.advance(edit self) fails Waiting uses nothing {
  claim fails == ((old self).waiting() > 0)
  claim if fails { identical(self, old self) } else { @generation == old @generation + 1 }
  claim @island_count() == (old self).island_count()
  claim identical(@constraints, old @constraints) and identical(@migration, old @migration)
  claim @forgets_nothing_since(old self)
  claim every scored: Scored<C, S> { not (old self).has_weighed(scored) or @has_weighed(scored) }
  claim @invents_nothing_since(old self)
  claim if @best() returns best and (old self).best() returns earlier { identical(best, earlier) }

  claim if succeeds { @waiting() > 0 }
  claim if succeeds {
    every at, population in old @populations {
      @batch.count_from(at) == population.children
        and @populations[at].children == population.children
    }
  }

  // Nobody from another island joins one unless it's time for migrants to move.
  claim if succeeds and (@generation % @migration.interval != 0 or @migration.migrants == 0) {
    every at in 0..@island_count() {
      every member in @members(at) { (old self).has_on_island(at, member) }
    }
  }

  // When they do move, they take one of this run's routes, and only one.
  claim if succeeds {
    every at in 0..@island_count() {
      every member in @members(at) { (old self).can_reach(at, member) }
    }
  }

  claim before migrations.migrate(settings, _, _, _) { identical(settings, old @migration) }

  // Whether or not they move, an island's best is as good as it was, and as each of its children.
  claim if succeeds and @has_consistent_order() and (old self).has_sound_members() {
    every at in 0..@island_count() { (old self).is_matched_by(@populations[at], at) }
  }

  // So a late score can't be taken for that of a new candidate.
  claim if succeeds {
    every id: Id {
      if @is_pending(id) { id >= (old @batch).next_id() }
    }
  }

  if @batch.waiting > 0 { fail Waiting { count: @batch.waiting } }

  @turn_over()
}

// The work of `advance`. Before you add a claim or a proof step here, see "Importers' proofs" in
// MAINTAINING.md.
inline fn Optimiser.turn_over(edit self) {
  require @batch.waiting == 0

  @earlier_best = @batch.best(@earlier_best.take(), @goal)
  if @goal.aim is :objectives(objectives) {
    @earlier_front = @batch.front(@earlier_front, objectives, @goal.step)
  }

  prove if @earlier_best is some(best) { goals.is_rankable(best.score, @goal) }
  prove every kept in @earlier_front { goals.is_rankable(kept.score, @goal) }

  @generation = Size.of(@generation + 1) else counter_is_full()
  first_id = Size.of(@batch.next_id()) else counter_is_full()
  ended = replace(edit @batch, Batch<C, S>.new(first_id))
  var results = ended.into_results(@populations.size)

  prove every own in results { ranking.are_rankable(own.scored, @goal) }
  prove every own in results { not (own.scored.is_empty() and own.failed.is_empty()) }
  admit_children(edit @populations, edit results, @goal)

  if @generation % @migration.interval == 0 {
    migrations.migrate(@migration, edit @populations, @goal, edit @migration_rng)
  }

  @batch = breed_batch(first_id, edit @populations, results, @constraints)
}

fn counter_is_full() -> never { panic("a run can't have more than 2^56 candidates") }

// The claims above are written in terms of these definitions.

spec fn can_start<C: Owned>(islands: [Island<C>], migration: Migration) -> Bool {
  not islands.is_empty()
    and islands.all(settings => not settings.starters.is_empty())
    and network.stays_within(migration.pattern, islands.size)
}

// Whether the optimiser has these settings, and nothing has been scored.
spec fn Optimiser.is_start_of(
  self,
  islands: [Island<C>],
  goal: Goal<S>,
  constraints: List<Constraint<C>>,
  migration: Migration,
) -> Bool {
  identical(@goal, goal)
    and identical(@constraints, constraints)
    and @obeys_constraints()
    and @has_sound_members()
    and identical(@migration, migration)
    and @island_count() == islands.size
    and (every at, settings in islands {
      @populations[at].size == (settings.size else settings.starters.size)
        and @populations[at].children == (settings.children else @populations[at].size)
    })
    and every scored: Scored<C, S> { not @remembers(scored) }
}

pub spec fn Optimiser.is_pending(self, id: Id) -> Bool { @batch.is_waiting_for(id) }

pub spec fn Optimiser.obeys_constraints(self) -> Bool { @batch.obeys(@constraints) }

pub spec fn Optimiser.has_sound_members(self) -> Bool {
  island.have_sound_members(@populations, @goal)
}

pub spec fn Optimiser.hands_out(self, entry: Entry<C>) -> Bool { @batch.has_waiting(entry) }

// Whether the optimiser holds this candidate and score anywhere.
pub spec fn Optimiser.remembers(self, scored: Scored<C, S>) -> Bool {
  @batch.has_scored(scored)
    or (@earlier_best is some(best) and identical(best, scored))
    or tradeoffs.is_on(scored, @earlier_front)
    or any population in @populations { ranking.is_among(scored, population.members) }
}

spec fn Optimiser.invents_nothing_since(self, before: Optimiser<C, S>) -> Bool {
  every scored: Scored<C, S> { not @remembers(scored) or before.remembers(scored) }
}

// Whether `id` is no longer pending, and every other candidate that was pending `before` still is,
// unchanged.
spec fn Optimiser.is_answered_since(self, before: Optimiser<C, S>, id: Id) -> Bool {
  @generation == before.generation
    and (every other: Id {
      @is_pending(other) == (other != id and before.is_pending(other))
    })
    and every entry: Entry<C> { not @hands_out(entry) or before.hands_out(entry) }
}

// A run with a comparison has none.
pub spec fn Optimiser.objectives(self) -> [Objective<S>] {
  if @goal.aim is :objectives(objectives) { objectives } else { [] }
}

pub spec fn Optimiser.violation_step(self) -> ViolationStep? { @goal.step }

// Where a violation ranks in this run, lowest first. Without a step, it's the violation itself.
pub spec fn Optimiser.grade_of(self, violation: Violation) -> F64 {
  grade.graded(violation, @goal.step)
}

pub spec fn Optimiser.prefers(self, a: S, b: S) -> Bool { @goal.puts_first(a, b) }

// What `new` asks of a comparison.
pub spec fn Optimiser.has_consistent_order(self) -> Bool { ranking.is_consistent(@goal) }

// Whether wins carry over, as they do under dominance. That's enough for `best`, but not for an
// island.
pub spec fn Optimiser.has_transitive_order(self) -> Bool { ranking.is_transitive(@goal) }

// Whether `best` takes account of this candidate, because it's either in the current batch or no
// better than the best of the earlier ones.
pub spec fn Optimiser.has_counted(self, scored: Scored<C, S>) -> Bool {
  goals.is_rankable(scored.score, @goal)
    and (@batch.has_scored(scored) or ranking.is_as_good(@earlier_best, scored, @goal))
}

// Whether `front` takes account of this candidate, because it's either in the current batch, or
// dominated or equalled by one on the front of the earlier ones.
pub spec fn Optimiser.has_weighed(self, scored: Scored<C, S>) -> Bool {
  :objectives(objectives) = @goal.aim else return false
  goals.is_plottable(scored.score, objectives)
    and (@batch.has_scored(scored)
      or tradeoffs.is_covered(scored, @earlier_front, objectives, @goal.step))
}

// Whether this is a member of the island, or was born there and has been scored in this generation.
spec fn Optimiser.has_on_island(self, at: Int, scored: Scored<C, S>) -> Bool {
  ranking.is_among(scored, @populations[at].members)
    or (scored.island == at and @batch.has_scored(scored))
}

// Whether this is on the island `to`, or on one that the pattern lets send to it.
spec fn Optimiser.can_reach(self, to: Int, scored: Scored<C, S>) -> Bool {
  @has_on_island(to, scored) or any from in 0..@island_count() {
    network.allows(@migration.pattern, @island_count(), from, to) and @has_on_island(from, scored)
  }
}

// Whether the population is in order, and its first is as good as the first of the island `at`, and
// as each child that's been scored there.
spec fn Optimiser.is_matched_by(self, population: Population<C, S>, at: Int) -> Bool {
  ranking.follows_comparison(population.members, @goal)
    and population.is_led_as_well_as(@populations[at], @goal)
    and every slot in @batch.slots {
      if slot is :scored(child) and child.island == at {
        ranking.is_as_good(population.members.first(), child, @goal)
      }
    }
}

spec fn Optimiser.keeps_scores_of(self, before: Optimiser<C, S>) -> Bool {
  identical(self, Optimiser { ..before, batch: @batch }) and every scored: Scored<C, S> {
    not before.batch.has_scored(scored) or @batch.has_scored(scored)
  }
}

spec fn Optimiser.forgets_nothing_since(self, before: Optimiser<C, S>) -> Bool {
  identical(@goal, before.goal) and every scored: Scored<C, S> {
    not (before.has_transitive_order() and before.has_counted(scored)) or @has_counted(scored)
  }
}
