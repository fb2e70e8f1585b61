// What a run wants of its candidates.
//
// A score is *plottable* if no objective makes a NaN of it, so that it can become a Point. It's
// *rankable* if it holds no NaN of its own either, and only such a score is accepted. Code tests
// these by `can_plot` and `can_rank`, and claims by `is_plottable` and `is_rankable`.

import ./grade { ViolationStep }

// Works out a number from a score, and says whether lower or higher is better.
pub type Objective<S: Owned> = lower(fn(S) -> F64) | higher(fn(S) -> F64)

// The objective's value, negated if higher is better.
pub fn Objective.cost_of(self, score: S) -> F64 {
  match self {
    :lower(value_of) => value_of(score)
    :higher(value_of) => -value_of(score)
  }
}

pub type Aim<S: Owned> =
  // Says whether the first score is better than the second.
  | comparison(fn(S, S) -> Bool)
  | objectives(List<Objective<S>>)

// All that decides how a run ranks its candidates.
pub data Goal<S: Owned> { aim: Aim<S>, step: ViolationStep? = none }

// This does nothing at run time. See "Importers' proofs" in MAINTAINING.md.
pub fn store_a_comparison<S: Owned>() { _ = Aim<S>.comparison(always_ties) }

fn always_ties<S: Owned>(_a: S, _b: S) -> Bool { false }

// Whether score `a` is better than score `b`. With objectives this is the front's order, in which
// the first that tells them apart decides.
pub fn Goal.prefers(self, a: S, b: S) -> Bool {
  claim result == @puts_first(a, b)

  match @aim {
    :comparison(is_better) => is_better(a, b)
    :objectives(objectives) => is_ahead(objectives, a, b)
  }
}

fn is_ahead<S: Owned>(objectives: [Objective<S>], a: S, b: S) -> Bool {
  claim result == leads_on(objectives, a, b)

  for at, objective in objectives {
    invariant every earlier in 0..at { objectives[earlier].ties(a, b) }

    (cost, other_cost) = (objective.cost_of(a), objective.cost_of(b))
    prove objective.ties(a, b) == (cost == other_cost)
    prove objective.favours(a, b) == (cost < other_cost)
    if cost != other_cost { return cost < other_cost }
  }

  false
}

// Every comparison with a NaN is false, so once one was the best, nothing could ever beat it.
pub fn Goal.can_rank<S: Owned + Equal>(self, score: S) -> Bool {
  claim result == is_rankable(score, self)

  if score != score { return false }

  :objectives(objectives) = @aim else return true
  can_plot(score, objectives)
}

// This is all that ranking by objectives needs. Unlike `can_rank`, it doesn't read the whole score,
// so it's cheap enough for a `require`.
pub fn can_plot<S: Owned>(score: S, objectives: [Objective<S>]) -> Bool {
  claim result == is_plottable(score, objectives)

  objectives.all(objective => not objective.cost_of(score).is_nan())
}

// The definitions below don't use `cost_of`, so that a slip there would break the claims.

// A claim says nothing where working it out would panic, so no proof could use one that called a
// user's function that might. These two give such a call an answer: a NaN, or that `a` isn't first.
pub spec fn Objective.value(self, score: S) -> F64 {
  if call_objective(self, score) returns _ { call_objective(self, score) } else { F64.nan() }
}

pub spec fn Goal.puts_first(self, a: S, b: S) -> Bool {
  match @aim {
    :comparison(_) => call_comparison(self, a, b) returns _ and call_comparison(self, a, b)
    :objectives(objectives) => leads_on(objectives, a, b)
  }
}

// Only claims call these, since they can't ask whether a stored function returns.
fn call_objective<S: Owned>(objective: Objective<S>, score: S) -> F64 {
  match objective {
    :lower(value_of) | :higher(value_of) => value_of(score)
  }
}

fn call_comparison<S: Owned>(goal: Goal<S>, a: S, b: S) -> Bool {
  goal.aim is :comparison(is_better) and is_better(a, b)
}

pub spec fn Objective.favours(self, a: S, b: S) -> Bool {
  if self is :lower(_) { @value(a) < @value(b) } else { @value(a) > @value(b) }
}

pub spec fn Objective.ties(self, a: S, b: S) -> Bool { @value(a) == @value(b) }

// Whether the first objective that tells the scores apart favours `a`.
pub spec fn leads_on<S: Owned>(objectives: [Objective<S>], a: S, b: S) -> Bool {
  any at in 0..objectives.size {
    objectives[at].favours(a, b) and every earlier in 0..at { objectives[earlier].ties(a, b) }
  }
}

pub spec fn is_plottable<S: Owned>(score: S, objectives: [Objective<S>]) -> Bool {
  every objective in objectives { not objective.value(score).is_nan() }
}

// Any other score is refused, so a comparison is never asked about one.
pub spec fn is_rankable<S: Owned + Equal>(score: S, goal: Goal<S>) -> Bool {
  score == score and if goal.aim is :objectives(objectives) { is_plottable(score, objectives) }
}

pub proof fn leading_is_consistent<S: Owned>(objectives: [Objective<S>], a: S, b: S, c: S) {
  require is_plottable(a, objectives) and is_plottable(b, objectives)

  claim not (leads_on(objectives, a, b) and leads_on(objectives, b, a))
  claim if leads_on(objectives, a, c) { leads_on(objectives, a, b) or leads_on(objectives, b, c) }

  one_leads_or_they_tie(objectives, a, b, objectives.size)
}

proof fn one_leads_or_they_tie<S: Owned>(objectives: [Objective<S>], a: S, b: S, count: Int) {
  require is_plottable(a, objectives)
    and is_plottable(b, objectives)
    and 0 <= count <= objectives.size

  claim leads_on(objectives, a, b)
    or leads_on(objectives, b, a)
    or every at in 0..count { objectives[at].ties(a, b) }

  if count > 0 { one_leads_or_they_tie(objectives, a, b, count - 1) }
}
