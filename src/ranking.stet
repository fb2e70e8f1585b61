// Decides which of two scored candidates is the better one.

// Ids count up from 0 in the order that candidates are handed out, and are never used twice.
pub type Id = Int

// How far a candidate is from meeting its constraints. It's 0 if it meets them all.
pub type Violation = F64 where it >= 0.0

pub data Scored<C: Owned, S: Owned> {
  id: Id,

  // The position of the island that it was born on.
  island: Size,
  candidate: C,
  violation: Violation,
  score: S,
}

pub fn Scored.is_feasible(self) -> Bool { @violation == 0.0 }

// Whether `a` ranks above `b`. The smaller violation wins, and only then the better score.
pub fn outranks<C: Owned, S: Owned>(
  a: Scored<C, S>,
  b: Scored<C, S>,
  is_better: fn(S, S) -> Bool,
) -> Bool {
  claim if a.is_feasible() and not b.is_feasible() { result }
  claim if b.is_feasible() and not a.is_feasible() { not result }

  if a.violation != b.violation { return a.violation < b.violation }

  // Asking both ways makes a comparison that's written with <= see ties as one with < does.
  is_better(a.score, b.score) and not is_better(b.score, a.score)
}

// Whether a comparison has no circles: if a beats b and b beats c, then a beats c.
pub spec fn is_transitive<S: Owned>(is_better: fn(S, S) -> Bool) -> Bool {
  every a: S {
    every b: S {
      every c: S {
        if is_better(a, b) and is_better(b, c) { is_better(a, c) }
      }
    }
  }
}

// Whether there's a `best`, and it's no worse than `rival`. It doesn't call `outranks`, so that a
// slip there would break the claims that use this.
pub spec fn is_as_good<C: Owned, S: Owned>(
  best: Scored<C, S>?,
  rival: Scored<C, S>,
  is_better: fn(S, S) -> Bool,
) -> Bool {
  leader = best else return false
  if leader.violation == rival.violation {
    is_better(leader.score, rival.score) or not is_better(rival.score, leader.score)
  } else {
    leader.violation < rival.violation
  }
}
