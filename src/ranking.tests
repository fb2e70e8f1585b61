import ./helpers { is_lower }

fn scored(violation: Violation, score: Int) -> Scored<Text, Int> {
  Scored { id: 0, island: 0, candidate: "wing", violation, score }
}

expect scored(0.0, 1).is_feasible()
expect not scored(F64.from_bits(1), 1).is_feasible()

test "between feasible candidates, the better score wins" {
  expect outranks(scored(0.0, 1), scored(0.0, 2), none, is_lower)
  expect not outranks(scored(0.0, 2), scored(0.0, 1), none, is_lower)
}

test "a feasible candidate outranks an infeasible one, whatever they scored" (
  a: Int,
  b: Int,
  step: ViolationStep?,
) {
  violation: Violation = each(1.0e-300, 1.0, F64.infinity())
  expect outranks(scored(0.0, a), scored(violation, b), step, is_lower)
  expect not outranks(scored(violation, b), scored(0.0, a), step, is_lower)
}

test "between infeasible candidates, the smaller violation wins, and then the better score" {
  expect outranks(scored(1.0, 9), scored(2.0, 1), none, is_lower)
  expect outranks(scored(2.0, 1), scored(2.0, 9), none, is_lower)
}

test "equal scores are a tie, even for a comparison that's written with <=" {
  expect not outranks(scored(0.0, 5), scored(0.0, 5), none, (a, b) => a <= b)
  expect outranks(scored(0.0, 4), scored(0.0, 5), none, (a, b) => a <= b)
}
