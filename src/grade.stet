// How much a violation counts against a candidate, in a run that may round it to whole steps.

// How far a candidate is from meeting its constraints. It's 0 if it meets them all.
pub type Violation = F64 where it >= 0.0

pub type ViolationStep = F64 where 0.0 < it <= F64.max_value()

// A lower grade ranks higher, and scores decide between equal ones. Only their order has a meaning.
pub type Grade = F64 where not it.is_nan()

// This is 2^53. From here on, any two violations are at least a step apart, but dividing could
// round them to the same number, or overflow.
const too_many_steps = 9_007_199_254_740_992.0

// This returns a plain F64, since a Grade would need a guard, which slows an island's sort.
pub fn grade_of(violation: Violation, step: ViolationStep?) -> F64 {
  claim result == graded(violation, step)

  size = step else return violation

  // A violation that rounds to no steps still breaks a constraint, so it mustn't tie with this.
  if violation == 0.0 { return -F64.infinity() }

  // Counts are moved below 0, which is exact, so that larger violations can be their own grades.
  steps = (violation / size).round()
  if steps < too_many_steps { steps - too_many_steps } else { violation }
}

// Claims use this in place of `grade_of`, so that a slip there would break them. It's opaque, since
// few proofs need its arithmetic.
pub spec fn graded(violation: Violation, step: ViolationStep?) -> F64 {
  opaque

  claim not result.is_nan()
  claim if step is none { result == violation }

  size = step else return violation
  if violation == 0.0 { return -F64.infinity() }

  steps = (violation / size).round()
  if steps < too_many_steps { steps - too_many_steps } else { violation }
}

pub proof fn feasible_comes_first(step: ViolationStep?) {
  claim every a: Violation {
    every b: Violation {
      if a == 0.0 and b > 0.0 { graded(a, step) < graded(b, step) }
    }
  }
}

pub proof fn infinite_comes_last(a: Violation, b: Violation, step: ViolationStep?) {
  claim if a.is_finite() and not b.is_finite() { graded(a, step) < graded(b, step) }
}
