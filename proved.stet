// Laws about several calls. This file is only here for its proofs, and users can't import it.

import ./genetic { Constraint, Entry, Id, Objective, Operator, Optimiser, Rng, Scored, Selection }
import ./src/choices
import ./src/constraint { enforce, is_met }
import ./src/goal { is_plottable }
import ./src/grade { feasible_comes_first }
import ./src/ranking { covers, dominates }
import ./src/selection

// A score, or none for a failure.
pub data Answer { id: Id, score: Int? }

// Returns whether the answer was accepted.
fn give(edit optimiser: Optimiser<Text, Int>, answer: Answer) -> Bool {
  if answer.score is some(score) {
    optimiser.score(answer.id, score) catch _ { return false }
  } else {
    optimiser.mark_failed(answer.id) catch _ { return false }
  }

  true
}

// Answers for two candidates leave exactly the same state in either order. Any order of a batch's
// answers can be reached from any other by such swaps.
pub fn order_is_ignored(start: Optimiser<Text, Int>, a: Answer, b: Answer) -> ProofOnly<Bool> {
  require a.id != b.id

  claim result

  var one = copy start, other = copy start
  _ = give(edit one, a)
  _ = give(edit one, b)
  _ = give(edit other, b)
  _ = give(edit other, a)
  proof_only(identical(one, other))
}

// The calls that answer for at most one candidate.
pub type BasicCall = answer(Answer) | advance

// `score_pending` scores each candidate by the table, and marks failed those that it lacks.
pub type Call = basic(BasicCall) | score_pending(Map<Text, Int>)

fn make(edit optimiser: Optimiser<Text, Int>, call: Call) {
  match call {
    :basic(:answer(answer)) => _ = give(edit optimiser, answer)
    :basic(:advance) => optimiser.advance() catch _ { return }
    :score_pending(scores) => optimiser.score_pending(text => scores.get(text)) catch _ { return }
  }
}

// Once a candidate is scored, there's a best that's at least as good, whatever happens next.
pub fn best_is_never_lost(
  edit optimiser: Optimiser<Text, Int>,
  at: Size,
  score: Int,
  calls: [Call],
) {
  proved require optimiser.has_transitive_order() and at < optimiser.waiting()

  spec start = old optimiser
  spec own_violation = start.pending()[at].violation
  spec own_grade = start.grade_of(own_violation)

  claim succeeds == is_plottable(score, start.objectives())
  claim if succeeds {
    optimiser.best() is some(best)
      and start.grade_of(best.violation) <= own_grade
      and (start.grade_of(best.violation) < own_grade
        or start.prefers(best.score, score)
        or not start.prefers(score, best.score))
  }

  // Whatever the step, a feasible candidate is never given up for one that breaks a constraint.
  claim if succeeds and own_violation == 0.0 {
    optimiser.best() is some(best) and best.is_feasible()
  } by {
    feasible_comes_first(start.violation_step())
  }

  entries = optimiser.pending()
  Entry { id, island, candidate, violation } = entries[at]
  optimiser.score(id, score)
  spec scored = Scored { id, island, candidate, violation, score }
  for call in calls {
    invariant optimiser.has_counted(scored) and optimiser.has_transitive_order()

    make(edit optimiser, call)
  }
}

// Once a candidate's score is accepted, it's dominated or equalled by one on the front, and it
// dominates none of the front, whatever happens next.
pub fn no_trade_off_is_lost(
  edit optimiser: Optimiser<Text, Int>,
  at: Size,
  score: Int,
  calls: [Call],
) -> Scored<Text, Int> {
  proved require not optimiser.objectives().is_empty() and at < optimiser.waiting()

  spec objectives = (old optimiser).objectives()
  spec step = (old optimiser).violation_step()

  claim succeeds == is_plottable(score, objectives)
  claim if succeeds and optimiser.front() returns front {
    (any kept in front { covers(kept, result, objectives, step) })
      and every kept in front { not dominates(result, kept, objectives, step) }
  }

  // Whatever the step, once one is feasible, nothing that breaks a constraint is on the front.
  claim if succeeds and result.is_feasible() and optimiser.front() returns front {
    every kept in front { kept.is_feasible() }
  } by {
    feasible_comes_first(step)
  }

  entries = optimiser.pending()
  Entry { id, island, candidate, violation } = entries[at]
  optimiser.score(id, score)
  scored = Scored { id, island, candidate, violation, score }
  for call in calls {
    invariant optimiser.has_weighed(scored) and identical(optimiser.objectives(), objectives)

    make(edit optimiser, call)
  }

  scored
}

// Whatever happens to a new optimiser, its best, its front and its members are candidates that
// `pending` handed out, each with the score that was accepted for it.
pub fn nothing_is_made_up(
  islands: [genetic.Island<Text>],
  wins: Set<(u8, u8)>,
  take objectives: List<Objective<Int>>,
  seed: i128,
  take constraints: List<Constraint<Text>>,
  take migration: genetic.Migration,
  violation_step: genetic.ViolationStep?,
  calls: [BasicCall],
) -> (Optimiser<Text, Int>, List<Scored<Text, Int>>) {
  claim if succeeds and result.0.best() is some(best) { result.1.has(best) }
  claim if succeeds {
    every kept in result.0.front() { result.1.has(kept) }
  }

  claim if succeeds {
    every at in 0..result.0.island_count() {
      every member in result.0.members(at) { result.1.has(member) }
    }
  }

  var optimiser = if objectives.is_empty() {
    with_any_order(islands, wins, seed, constraints, migration, violation_step)
  } else {
    Optimiser<Text, Int>.with_objectives(
      islands, objectives, seed, constraints, migration, violation_step,
    )
  }

  var log = List<Scored<Text, Int>>()
  for call in calls {
    invariant every scored: Scored<Text, Int> {
      if optimiser.remembers(scored) { log.has(scored) }
    }

    match call {
      :answer(answer) => {
        handed_out = optimiser.pending().first_where(entry => entry.id == answer.id)
        if give(edit optimiser, answer)
            and answer.score is some(score)
            and handed_out is some(entry) {
          Entry { id, island, candidate, violation } = entry
          log.push(Scored { id, island, candidate, violation, score })
        }
      }
      :advance => optimiser.advance() catch _ { continue }
    }
  }

  (optimiser, log)
}

// `is_feasible` is true of a candidate exactly when it meets every measure, with no tolerance.
pub fn feasible_means_every_measure_is_met(
  constraints: [Constraint<Text>],
  take candidate: Text,
  edit rng: Rng,
) -> Scored<Text, Int> {
  claim result.is_feasible() == every rule in constraints { is_met(rule, result.candidate) }

  violation = enforce(constraints, edit candidate, edit rng)
  Scored { id: 0, island: 0, candidate, violation, score: 0 }
}

// Once a generation has been answered, it can always move on.
pub fn can_always_advance(edit optimiser: Optimiser<Text, Int>) {
  proved require optimiser.waiting() == 0 and optimiser.has_sound_members()

  claim succeeds and optimiser.waiting() > 0
  claim terminates
  claim never panics except [
    genetic.counter_is_full,
    selection.no_such_rank,
    choices.choose,
    "deep recursion",
  ]

  optimiser.advance()
}

// The front can be asked for at any time.
pub fn front_is_always_there(optimiser: Optimiser<Text, Int>) -> List<Scored<Text, Int>> {
  claim never panics
  claim terminates

  optimiser.front()
}

// A proof covers the comparisons that the package stores, so this stores both of the stock ones.
pub fn stock_orders_are_consistent(
  island: genetic.Island<Text>,
  is_lower_better: Bool,
) -> Optimiser<Text, Int> {
  claim succeeds == not island.starters.is_empty()
  claim if succeeds { result.has_consistent_order() }
  claim if succeeds {
    every a: Int {
      every b: Int {
        result.prefers(a, b) == if is_lower_better { a < b } else { a > b }
      }
    }
  }

  if is_lower_better {
    Optimiser<Text, Int>.new([island], genetic.lower_is_better, 1)
  } else {
    Optimiser<Text, Int>.new([island], genetic.higher_is_better, 1)
  }
}

// The proofs also have to hold for this comparison, which can be any at all on 256 kinds of score,
// however it answers ties, and whether or not it's consistent.
fn is_listed(a: Int, b: Int, wins: Set<(u8, u8)>) -> Bool { wins.has((u8.wrap(a), u8.wrap(b))) }

pub fn with_any_order(
  islands: [genetic.Island<Text>],
  wins: Set<(u8, u8)>,
  seed: i128,
  take constraints: List<Constraint<Text>>,
  take migration: genetic.Migration,
  violation_step: genetic.ViolationStep?,
) -> Optimiser<Text, Int> {
  Optimiser<Text, Int>.new(
    islands,
    is_listed(_, _, wins),
    seed,
    constraints,
    migration,
    violation_step,
  )
}

// A NaN would tie with every number, so this holds only because such a score is refused.
pub fn stock_orders_are_consistent_on_floats(
  island: genetic.Island<Text>,
  is_lower_better: Bool,
) -> Optimiser<Text, F64> {
  claim if succeeds { result.has_consistent_order() }

  if is_lower_better {
    Optimiser<Text, F64>.new([island], genetic.lower_is_better, 1)
  } else {
    Optimiser<Text, F64>.new([island], genetic.higher_is_better, 1)
  }
}

// In the same way, these stand for a user's other functions. They do whatever their tables say, and
// draw random numbers.
fn rewrite(edit text: Text, edit rng: Rng, options: Map<Text, List<Text>>) {
  if options.get(text) is some(texts) and rng.choice(texts) is some(chosen) { text = chosen }
}

fn cross(edit text: Text, mate: Text, edit rng: Rng, options: Map<Text, List<Text>>) {
  if rng.chance(0.5) { text = mate }
  rewrite(edit text, edit rng, options)
}

fn listed_amount(text: Text, amounts: Map<Text, F64>) -> F64 { amounts.get(text) else 0.0 }
fn listed_value(score: Int, values: Map<Int, F64>) -> F64 { values.get(score) else 0.0 }
fn listed_rank(count: Int, edit _rng: Rng, ranks: Map<Int, Int>) -> Int { ranks.get(count) else 0 }

pub fn any_pieces(
  options: Map<Text, List<Text>>,
  amounts: Map<Text, F64>,
  ranks: Map<Int, Int>,
  values: Map<Int, F64>,
) -> (List<Operator<Text>>, List<Constraint<Text>>, Selection, List<Objective<Int>>) {
  (
    [:mutation(rewrite(_, _, options)), :crossover(cross(_, _, _, options))],
    [:repair(rewrite(_, _, options)), :measure(listed_amount(_, amounts))],
    :custom(listed_rank(_, _, ranks)),
    [:lower(listed_value(_, values)), :higher(listed_value(_, values))],
  )
}
