import random

test "choices are made in proportion to their weights" {
  choices: Choices<Int> = [(3.0, 0), (0.0, 1), (1.0, 2)]
  var rng = random.new(1), counts = [0; 3]
  for _ in 0..4000 { counts[choose(choices, edit rng)] += 1 }
  expect 2900 < counts[0] < 3100 and counts[1] == 0
}

test "weights that leave nothing to choose by are refused" {
  nan = 0.0 / 0.0
  huge = F64.max_value()
  weights: List<F64> = each([], [0.0], [-1.0, 2.0], [nan, 1.0], [F64.infinity()], [huge, huge])
  expect Choices<Int>.of(weights.map(weight => (weight, 0))) is none
}

// The proof that `advance` doesn't panic leaves out `choose`, so this stands in for it.
test "any weights that are accepted give a choice, and never one of weight 0" (
  drawn: F64,
  seed: Int,
) {
  huge = F64.max_value()
  extremes = [0.0, -0.0, F64.from_bits(1), 1.0, huge * F64.epsilon() / 4.0, huge, drawn.abs()]
  var rng = random.new(seed)
  for _ in 0..100 {
    weights = List.filled_by(rng.between(1, 9), _ => extremes[rng.below(extremes.size)])
    choices = Choices<F64>.of(weights.map(weight => (weight, weight))) else continue
    expect choose(choices, edit rng) > 0.0
  }
}
