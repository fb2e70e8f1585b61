// Decides which of two scored candidates is the better one.

import ./goal { Goal, Objective, can_plot, is_plottable, is_rankable, leading_is_consistent }
import ./grade { Violation, ViolationStep, grade_of, graded }

// Ids count up from 0 in the order that candidates are handed out, and are never used twice.
pub type Id = Int

pub data Scored<C: Owned, S: Owned> {
  id: Id,

  // The position of the island that it was born on.
  island: Size,
  candidate: C,
  violation: Violation,
  score: S,
}

pub fn Scored.is_feasible(self) -> Bool { @violation == 0.0 }

// Whether `a` ranks above `b`. The lower grade of violation wins, and only then the better score.
pub fn outranks<C: Owned, S: Owned>(
  a: Scored<C, S>,
  b: Scored<C, S>,
  step: ViolationStep?,
  is_better: fn(S, S) -> Bool,
) -> Bool {
  claim if a.is_feasible() and not b.is_feasible() { result }
  claim if b.is_feasible() and not a.is_feasible() { not result }

  if step is none {
    // Grades would give the same answer, but more slowly.
    if a.violation != b.violation { return a.violation < b.violation }
  } else {
    (grade, other_grade) = (grade_of(a.violation, step), grade_of(b.violation, step))
    if grade != other_grade { return grade < other_grade }
  }

  // Asking both ways makes a comparison that's written with <= see ties as one with < does.
  is_better(a.score, b.score) and not is_better(b.score, a.score)
}

// In a run with a comparison, there's nothing to plot, so this is true of any group.
pub fn can_plot_all<C: Owned, S: Owned>(group: [Scored<C, S>], goal: Goal<S>) -> Bool {
  claim result == are_plottable(group, goal)

  :objectives(objectives) = goal.aim else return true
  group.all(scored => can_plot(scored.score, objectives))
}

// Two scores tie if neither beats the other.
pub spec fn beats<S: Owned>(a: S, b: S, goal: Goal<S>) -> Bool {
  goal.puts_first(a, b) and not goal.puts_first(b, a)
}

// Whether wins carry over: if a beats b and b beats c, then a beats c. That's enough to keep a
// best.
pub spec fn is_transitive<S: Owned + Equal>(goal: Goal<S>) -> Bool {
  every a: S {
    every b: S {
      every c: S {
        if is_rankable(a, goal) and is_rankable(b, goal) and is_rankable(c, goal) {
          if beats(a, b, goal) and beats(b, c, goal) { beats(a, c, goal) }
        }
      }
    }
  }
}

// Whether ties carry over as well as wins, which an island needs in order to sort its members. Put
// another way, if a beats c, then any b either loses to a or beats c.
pub spec fn is_consistent<S: Owned + Equal>(goal: Goal<S>) -> Bool {
  claim if result { is_transitive(goal) }

  every a: S {
    every b: S {
      every c: S {
        if is_rankable(a, goal) and is_rankable(b, goal) and is_rankable(c, goal) {
          if beats(a, c, goal) { beats(a, b, goal) or beats(b, c, goal) }
        }
      }
    }
  }
}

// Whether there's a `best`, and it's no worse than `rival`. It doesn't call `outranks`, so that a
// slip there would break the claims that use this.
pub spec fn is_as_good<C: Owned, S: Owned>(
  best: Scored<C, S>?,
  rival: Scored<C, S>,
  goal: Goal<S>,
) -> Bool {
  leader = best else return false
  if violates_equally(leader, rival, goal.step) {
    not beats(rival.score, leader.score, goal)
  } else {
    violates_less(leader, rival, goal.step)
  }
}

pub spec fn violates_less<C: Owned, S: Owned>(
  a: Scored<C, S>,
  b: Scored<C, S>,
  step: ViolationStep?,
) -> Bool {
  graded(a.violation, step) < graded(b.violation, step)
}

pub spec fn violates_equally<C: Owned, S: Owned>(
  a: Scored<C, S>,
  b: Scored<C, S>,
  step: ViolationStep?,
) -> Bool {
  graded(a.violation, step) == graded(b.violation, step)
}

// Whether each of these is as good as all that come after it.
pub spec fn is_best_first<C: Owned, S: Owned>(ranked: [Scored<C, S>], goal: Goal<S>) -> Bool {
  every later in 0..ranked.size {
    every earlier in 0..later { is_as_good(ranked[earlier], ranked[later], goal) }
  }
}

pub spec fn are_plottable<C: Owned, S: Owned>(group: [Scored<C, S>], goal: Goal<S>) -> Bool {
  :objectives(objectives) = goal.aim else return true
  every scored in group { is_plottable(scored.score, objectives) }
}

pub spec fn are_rankable<C: Owned, S: Owned + Equal>(group: [Scored<C, S>], goal: Goal<S>) -> Bool {
  every scored in group { is_rankable(scored.score, goal) }
}

pub spec fn is_among<C: Owned, S: Owned>(scored: Scored<C, S>, group: [Scored<C, S>]) -> Bool {
  any member in group { identical(member, scored) }
}

// Whether `a` dominates or equals `b`.
pub spec fn covers<C: Owned, S: Owned>(
  a: Scored<C, S>,
  b: Scored<C, S>,
  objectives: [Objective<S>],
  step: ViolationStep?,
) -> Bool {
  violates_less(a, b, step)
    or (violates_equally(a, b, step)
      and every objective in objectives { not objective.favours(b.score, a.score) })
}

pub spec fn dominates<C: Owned, S: Owned>(
  a: Scored<C, S>,
  b: Scored<C, S>,
  objectives: [Objective<S>],
  step: ViolationStep?,
) -> Bool {
  covers(a, b, objectives, step)
    and (violates_less(a, b, step)
      or any objective in objectives { objective.favours(a.score, b.score) })
}

// Whether none of these ranks above one that dominates it.
pub spec fn respects_dominance<C: Owned, S: Owned>(
  ranked: [Scored<C, S>],
  objectives: [Objective<S>],
  step: ViolationStep?,
) -> Bool {
  every later in 0..ranked.size {
    every earlier in 0..later {
      not dominates(ranked[later], ranked[earlier], objectives, step)
    }
  }
}

// What's always true of an island's members.
pub spec fn are_sound<C: Owned, S: Owned + Equal>(members: [Scored<C, S>], goal: Goal<S>) -> Bool {
  are_rankable(members, goal)
    and if goal.aim is :objectives(objectives) {
      respects_dominance(members, objectives, goal.step)
    }
}

// Whether the members are in order, if the goal is a comparison. Layers have an order of their own.
pub spec fn follows_comparison<C: Owned, S: Owned>(members: [Scored<C, S>], goal: Goal<S>) -> Bool {
  goal.aim is :objectives(_) or is_best_first(members, goal)
}

pub proof fn objectives_are_consistent<S: Owned + Equal>(goal: Goal<S>) {
  claim if goal.aim is :objectives(_) { is_consistent(goal) }

  if goal.aim is :objectives(objectives) {
    prove every a: S {
      every b: S {
        every c: S {
          if is_rankable(a, goal) and is_rankable(b, goal) and is_rankable(c, goal) {
            if beats(a, c, goal) { beats(a, b, goal) or beats(b, c, goal) }
          }
        }
      }
    } by {
      leading_is_consistent(objectives, a, b, c)
    }
  }
}
