// Times generations on an island of 1,000 as its front grows past 20,000, for several shapes of
// front, and fails if one takes a second.

import genetic { Island, Objective, Optimiser, Rng }
import random

const island_size = 1_000
const front_size = 20_000

type Genes = (F64, F64)
data Values { first: F64, second: F64, third: F64 }

// No point of any shape but `chain` dominates another. `rising` and `falling` keep every point on a
// staircase, and add to its opposite ends. In `chain`, each point is a layer of its own.
type Shape = line | plane | rising | falling | chain

fn values_on(shape: Shape, genes: Genes) -> Values {
  (x, y) = genes
  (second, third) = match shape {
    :line => (-x, 0.0)
    :plane => (y, -x - y)
    :rising => (x, -x)
    :falling => (-x, x)
    :chain => (x, x)
  }

  Values { first: x, second, third }
}

fn first_of(values: Values) -> F64 { values.first }
fn second_of(values: Values) -> F64 { values.second }
fn third_of(values: Values) -> F64 { values.third }
fn has_lower_first(a: Values, b: Values) -> Bool { a.first < b.first }
fn redraw(edit genes: Genes, edit rng: Rng) { genes = (rng.float(), rng.float()) }

fn island_with(starter_count: Size) -> Island<Genes> {
  var rng = random.new(1)
  starters = List.filled_by(starter_count, _ => (rng.float(), rng.float()))
  Island { starters, operator: :mutation(redraw), size: island_size }
}

// Runs until more than `front_size` candidates are scored, and returns the longest that a
// generation took.
fn slowest_generation(edit optimiser: Optimiser<Genes, Values>, shape: Shape) -> Duration {
  var slowest = 0s, scored = 0
  while scored <= front_size {
    scored += optimiser.waiting()
    started = Clock.monotonic()
    optimiser.score_pending(genes => values_on(shape, genes))
    optimiser.advance()
    slowest = max(slowest, Clock.monotonic() - started)
  }

  slowest
}

fn main() -> u8 {
  for starter_count in [island_size, front_size] {
    islands = [island_with(starter_count)]
    var plain = Optimiser<Genes, Values>.new(islands, has_lower_first, 1)
    Console.print(
      "{starter_count} starters, with a comparison: {slowest_generation(edit plain, :line)}"
    )

    for shape in Shape.all {
      var objectives: List<Objective<Values>> = [:lower(first_of), :lower(second_of)]
      if shape is not :line { objectives.push(:lower(third_of)) }
      var optimiser = Optimiser<Genes, Values>.with_objectives(islands, objectives, 1)
      slowest = slowest_generation(edit optimiser, shape)
      size = optimiser.front().size
      Console.print("  {shape.name}: {slowest}, for a front of {size}")
      if slowest >= 1s or size != if shape is :chain { 1 } else { front_size + island_size } {
        Log.line("that's too slow, or the front is the wrong size")
        return 1
      }
    }
  }

  0
}
