// A reproducible genetic optimiser for candidates of any type.

pub module

import ./src/ranking

pub type Id = ranking.Id
pub type Violation = ranking.Violation
pub type Scored<C: Owned, S: Owned> = ranking.Scored<C, S>

// The two usual comparisons. They work on numbers, and on tuples of them, which compare from the
// left.
pub fn lower_is_better<S: Ordered>(a: S, b: S) -> Bool { a < b }
pub fn higher_is_better<S: Ordered>(a: S, b: S) -> Bool { a > b }
