// A reproducible genetic optimiser for candidates of any type.

pub module

import ./src/batch
import ./src/choices
import ./src/island
import ./src/operator
import ./src/ranking
import ./src/selection

pub type Id = ranking.Id
pub type Violation = ranking.Violation
pub type Entry<C: Owned> = batch.Entry<C>
pub type Scored<C: Owned, S: Owned> = ranking.Scored<C, S>
pub type Refusal = batch.Refusal
pub type Count = selection.Count
pub type Share = selection.Share
pub type Choices<T: Owned> = choices.Choices<T>
pub type Selection = selection.Selection
pub type Probability = operator.Probability
pub type Operator<C: Owned> = operator.Operator<C>
pub type Island<C: Owned> = island.Island<C>

// The two usual comparisons. They work on numbers, and on tuples of them, which compare from the
// left.
pub fn lower_is_better<S: Ordered>(a: S, b: S) -> Bool { a < b }
pub fn higher_is_better<S: Ordered>(a: S, b: S) -> Bool { a > b }
