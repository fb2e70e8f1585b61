import random

fn double(edit n: Int, edit _rng: Rng) { n *= 2 }
fn add_one(edit n: Int, edit _rng: Rng) { n += 1 }
fn excess_over_ten(n: Int) -> F64 { F64(n - 10) }
fn constant(_n: Int, amount: F64) -> F64 { amount }

test "repairs run in order, and measures see what the last one left" {
  constraints: List<Constraint<Int>> = [
    :measure(excess_over_ten),
    :repair(double),
    :repair(add_one),
  ]
  var rng = random.new(1), n = 6
  expect enforce(constraints, edit n, edit rng) == 3.0
  expect n == 13
}

fn total_of(amounts: [F64]) -> F64 {
  total_violation(amounts.map(amount => Constraint<Int>.measure(constant(_, amount))), 0)
}

expect total_of([]) == 0.0
expect total_of([0.0, -5.0]) == 0.0
expect total_of([1.5, 2.0]) == 3.5
expect total_of([1.5, -9.0]) == 1.5
expect total_of([-1.0, 0.0 / 0.0]) == F64.infinity()
expect total_of([F64.infinity(), -F64.infinity()]) == F64.infinity()
expect total_of([F64.max_value(), F64.max_value()]) == F64.infinity()
