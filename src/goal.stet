// What a run wants of its scores.

// Works out a number from a score, and says whether lower or higher is better.
pub type Objective<S: Owned> = lower(fn(S) -> F64) | higher(fn(S) -> F64)

// The objective's value, negated if higher is better.
pub fn Objective.cost_of(self, score: S) -> F64 {
  match self {
    :lower(value_of) => value_of(score)
    :higher(value_of) => -value_of(score)
  }
}

pub type Goal<S: Owned> =
  // Says whether the first score is better than the second.
  | comparison(fn(S, S) -> Bool)
  | objectives(List<Objective<S>>)

// Whether score `a` is better than score `b`. With objectives this is the front's order, in which
// the first that tells them apart decides.
pub fn Goal.prefers(self, a: S, b: S) -> Bool {
  match self {
    :comparison(is_better) => is_better(a, b)
    :objectives(objectives) => is_ahead(objectives, a, b)
  }
}

fn is_ahead<S: Owned>(objectives: [Objective<S>], a: S, b: S) -> Bool {
  for objective in objectives {
    (cost, other_cost) = (objective.cost_of(a), objective.cost_of(b))
    if cost != other_cost { return cost < other_cost }
  }

  false
}

// Every comparison with a NaN is false, so once one was the best, nothing could ever beat it.
pub fn Goal.can_rank<S: Owned + Equal>(self, score: S) -> Bool {
  if score != score { return false }

  :objectives(objectives) = self else return true
  objectives.all(objective => not objective.cost_of(score).is_nan())
}
