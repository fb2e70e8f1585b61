// Decides which of two scored candidates is the better one.

import ./goal { Goal }

// Ids count up from 0 in the order that candidates are handed out, and are never used twice.
pub type Id = Int

// How far a candidate is from meeting its constraints. It's 0 if it meets them all.
pub type Violation = F64 where it >= 0.0

pub data Scored<C: Owned, S: Owned> {
  id: Id,

  // The position of the island that it was born on.
  island: Size,
  candidate: C,
  violation: Violation,
  score: S,
}

pub fn Scored.is_feasible(self) -> Bool { @violation == 0.0 }

// Whether `a` ranks above `b`. The smaller violation wins, and only then the better score.
pub fn outranks<C: Owned, S: Owned>(a: Scored<C, S>, b: Scored<C, S>, goal: Goal<S>) -> Bool {
  claim if a.is_feasible() and not b.is_feasible() { result }
  claim if b.is_feasible() and not a.is_feasible() { not result }

  if a.violation != b.violation { return a.violation < b.violation }

  // Asking both ways makes a comparison that's written with <= see ties as one with < does.
  goal.prefers(a.score, b.score) and not goal.prefers(b.score, a.score)
}

// Puts the best first, and leaves any that tie in the order that they had.
pub fn rank<C: Owned, S: Owned + Equal>(edit group: List<Scored<C, S>>, goal: Goal<S>) {
  claim group.size == old group.size
  claim every scored in group { is_among(scored, old group) }
  claim if is_consistent(goal) and are_rankable(old group) { is_best_first(group, goal) }
  claim if is_consistent(goal) and are_rankable(old group) {
    every scored in old group { is_as_good(group.first(), scored, goal) }
  }

  group.sort_with((a, b) => outranks(a, b, goal))
}

// Whether a score holds no NaN. Any other is refused, so a comparison is never asked about one.
pub spec fn is_rankable<S: Owned + Equal>(score: S) -> Bool { score == score }

// Two scores tie if neither beats the other.
pub spec fn beats<S: Owned>(a: S, b: S, goal: Goal<S>) -> Bool {
  goal.prefers(a, b) and not goal.prefers(b, a)
}

// Whether wins carry over: if a beats b and b beats c, then a beats c. That's enough to keep a
// best.
pub spec fn is_transitive<S: Owned + Equal>(goal: Goal<S>) -> Bool {
  every a: S {
    every b: S {
      every c: S {
        if is_rankable(a) and is_rankable(b) and is_rankable(c) {
          if beats(a, b, goal) and beats(b, c, goal) { beats(a, c, goal) }
        }
      }
    }
  }
}

// Whether ties carry over as well as wins, which an island needs in order to sort its members. Put
// another way, if a beats c, then any b either loses to a or beats c.
pub spec fn is_consistent<S: Owned + Equal>(goal: Goal<S>) -> Bool {
  claim if result { is_transitive(goal) }

  every a: S {
    every b: S {
      every c: S {
        if is_rankable(a) and is_rankable(b) and is_rankable(c) {
          if beats(a, c, goal) { beats(a, b, goal) or beats(b, c, goal) }
        }
      }
    }
  }
}

// Whether there's a `best`, and it's no worse than `rival`. It doesn't call `outranks`, so that a
// slip there would break the claims that use this.
pub spec fn is_as_good<C: Owned, S: Owned>(
  best: Scored<C, S>?,
  rival: Scored<C, S>,
  goal: Goal<S>,
) -> Bool {
  leader = best else return false
  if leader.violation == rival.violation {
    not beats(rival.score, leader.score, goal)
  } else {
    leader.violation < rival.violation
  }
}

// Whether each of these is as good as all that come after it.
pub spec fn is_best_first<C: Owned, S: Owned>(ranked: [Scored<C, S>], goal: Goal<S>) -> Bool {
  every later in 0..ranked.size {
    every earlier in 0..later { is_as_good(ranked[earlier], ranked[later], goal) }
  }
}

pub spec fn are_rankable<C: Owned, S: Owned + Equal>(group: [Scored<C, S>]) -> Bool {
  every scored in group { is_rankable(scored.score) }
}

pub spec fn is_among<C: Owned, S: Owned>(scored: Scored<C, S>, group: [Scored<C, S>]) -> Bool {
  any member in group { identical(member, scored) }
}
