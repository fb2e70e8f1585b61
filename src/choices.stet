// A weighted random choice, which selection schemes and operators are both combined by.

import random { Rng }

// Pairs of a weight and a choice. Weights are relative, and a choice of weight 0 is never made.
pub type Choices<T: Owned> = List<(F64, T)> where has_usable_weights(it)

fn has_usable_weights<T: Owned>(choices: [(F64, T)]) -> Bool {
  total = choices.sum(choice => choice.0)
  choices.all(choice => choice.0 >= 0.0) and total > 0.0 and total.is_finite()
}

pub fn choose<T: Owned>(choices: Choices<T>, edit rng: Rng) -> read T {
  at = rng.weighted(choices.map(choice => choice.0)) else panic("Choices has usable weights")
  choices[at].1
}
