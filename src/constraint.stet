// Constraints, which each candidate goes through before it's handed out.

import random { Rng }
import ./grade { Violation }

pub type Constraint<C: Owned> =
  // Changes a candidate so that it meets the constraint.
  | repair(fn(edit C, edit Rng))
  // Returns how badly a candidate breaks the constraint, or 0 or less if it doesn't.
  | measure(fn(C) -> F64)

// Runs the repairs in order, and returns the violation that's left. The measures come after all of
// the repairs, wherever they're listed, since a repair may break a constraint that was met.
pub fn enforce<C: Owned + Copy>(
  constraints: [Constraint<C>],
  edit candidate: C,
  edit rng: Rng,
) -> Violation {
  claim is_repair_of(candidate, constraints, old candidate, old rng)
  claim is_enforced(constraints, candidate, result)

  // The candidate counts as feasible exactly when, as it's left, it meets every measure.
  claim (result == 0.0) == every constraint in constraints { is_met(constraint, candidate) }

  for at, constraint in constraints {
    invariant identical(
      after_repairs(constraints[..at], old candidate, old rng),
      some((candidate, rng)),
    )

    if constraint is :repair(repair) { repair(edit candidate, edit rng) }
  }

  total_violation(constraints, candidate)
}

fn total_violation<C: Owned>(constraints: [Constraint<C>], candidate: C) -> Violation {
  claim (result == 0.0) == every constraint in constraints { is_met(constraint, candidate) }

  var total: Violation = 0.0
  for at, constraint in constraints {
    invariant (total == 0.0) == every done in constraints[..at] { is_met(done, candidate) }

    :measure(measure) = constraint else continue
    amount = measure(candidate)

    // A NaN doesn't show that the constraint is met, so it counts as the worst violation there is.
    if amount.is_nan() { return F64.infinity() }

    // Room to spare in one constraint doesn't make up for breaking another.
    if amount > 0.0 { total += amount }
  }

  total
}

pub spec fn is_met<C: Owned>(constraint: Constraint<C>, candidate: C) -> Bool {
  match constraint {
    :repair(_) => true
    :measure(measure) => measure(candidate) <= 0.0
  }
}

// Whether the candidate is what the repairs made of some other, and the violation is its own.
pub spec fn is_enforced<C: Owned + Copy>(
  constraints: [Constraint<C>],
  candidate: C,
  violation: Violation,
) -> Bool {
  total_violation(constraints, candidate) returns _
    and identical(violation, total_violation(constraints, candidate))
    and any raw: C {
      any rng: Rng { is_repair_of(candidate, constraints, raw, rng) }
    }
}

spec fn is_repair_of<C: Owned + Copy>(
  candidate: C,
  constraints: [Constraint<C>],
  raw: C,
  rng: Rng,
) -> Bool {
  after_repairs(constraints, raw, rng) is some((repaired, _)) and identical(repaired, candidate)
}

// What's left once each repair has run in turn, or none if one of them doesn't return.
spec fn after_repairs<C: Owned + Copy>(
  constraints: [Constraint<C>],
  raw: C,
  rng: Rng,
) -> (C, Rng)? {
  last = constraints.last() else return (raw, rng)
  (candidate, next_rng) = try after_repairs(constraints[..constraints.size - 1], raw, rng)
  if after_repair(last, candidate, next_rng) returns _ {
    after_repair(last, candidate, next_rng)
  } else {
    none
  }
}

// Only claims call this, since they can't call a repair, which edits its arguments.
fn after_repair<C: Owned + Copy>(constraint: Constraint<C>, raw: C, rng: Rng) -> (C, Rng) {
  var candidate = copy raw, next_rng = rng
  if constraint is :repair(repair) { repair(edit candidate, edit next_rng) }
  (candidate, next_rng)
}
