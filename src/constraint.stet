// Constraints, which each candidate goes through before it's handed out.

import random { Rng }
import ./ranking { Violation }

pub type Constraint<C: Owned> =
  // Changes a candidate so that it meets the constraint.
  | repair(fn(edit C, edit Rng))
  // Returns how badly a candidate breaks the constraint, or 0 or less if it doesn't.
  | measure(fn(C) -> F64)

// Runs the repairs in order, and returns the violation that's left. The measures come after all of
// the repairs, wherever they're listed, since a repair may break a constraint that was met.
pub fn enforce<C: Owned>(
  constraints: [Constraint<C>],
  edit candidate: C,
  edit rng: Rng,
) -> Violation {
  // The candidate counts as feasible exactly when, as it's left, it meets every measure.
  claim (result == 0.0) == every constraint in constraints { is_met(constraint, candidate) }

  for constraint in constraints {
    if constraint is :repair(repair) { repair(edit candidate, edit rng) }
  }

  total_violation(constraints, candidate)
}

fn total_violation<C: Owned>(constraints: [Constraint<C>], candidate: C) -> Violation {
  claim (result == 0.0) == every constraint in constraints { is_met(constraint, candidate) }

  var total: Violation = 0.0
  for at, constraint in constraints {
    invariant (total == 0.0) == every done in constraints[..at] { is_met(done, candidate) }

    :measure(measure) = constraint else continue
    amount = measure(candidate)

    // A NaN doesn't show that the constraint is met, so it counts as the worst violation there is.
    if amount.is_nan() { return F64.infinity() }

    // Room to spare in one constraint doesn't make up for breaking another.
    if amount > 0.0 { total += amount }
  }

  total
}

spec fn is_met<C: Owned>(constraint: Constraint<C>, candidate: C) -> Bool {
  match constraint {
    :repair(_) => true
    :measure(measure) => measure(candidate) <= 0.0
  }
}
