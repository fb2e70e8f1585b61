// Turns a copy of one parent into a child.

import random { Rng }
import ./choices { Choices, choose }
import ./selection { Selection, pick }

pub type Probability = F64 where 0.0 <= it <= 1.0

pub type Operator<C: Owned> =
  // Selects a mate, and changes the child to take after it in part.
  | crossover(fn(edit C, C, edit Rng))
  | mutation(fn(edit C, edit Rng))
  // Applies each operator in turn.
  | sequence(List<Operator<C>>)
  // Applies one of several operators, chosen afresh for each child.
  | one_of(Choices<Operator<C>>)
  // Applies an operator with this probability, and otherwise leaves the child as it is.
  | sometimes(Probability, Operator<C>)

// `parents` are ranked, best first. Each crossover picks a mate from them by `selection`.
pub fn breed<C: Owned + Copy>(
  operator: Operator<C>,
  parents: [read C],
  selection: Selection,
  edit rng: Rng,
) -> C {
  require not parents.is_empty()

  var child: C = parents[pick(selection, parents.size, edit rng)]
  apply(operator, edit child, parents, selection, edit rng)
  child
}

fn apply<C: Owned>(
  operator: Operator<C>,
  edit child: C,
  parents: [read C],
  selection: Selection,
  edit rng: Rng,
) {
  require not parents.is_empty()

  claim terminates

  // allow(deep-input): it only goes as deep as the caller has nested their operators.
  match operator {
    :crossover(cross) => {
      mate = parents[pick(selection, parents.size, edit rng)]
      cross(edit child, mate, edit rng)
    }
    :mutation(mutate) => mutate(edit child, edit rng)
    :sequence(parts) => for part in parts { apply(part, edit child, parents, selection, edit rng) }
    :one_of(choices) => apply(choose(choices, edit rng), edit child, parents, selection, edit rng)
    :sometimes(probability, inner) => if rng.chance(probability) {
      apply(inner, edit child, parents, selection, edit rng)
    }
  }
}
