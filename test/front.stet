// Times generations on an island of 1,000 as its front grows past 20,000, for several shapes of
// front, and fails if one takes a second.

import genetic { Island, Objective, Optimiser, Rng }
import random

const island_size = 1_000
const front_size = 20_000

type Genes = (F64, F64)
type Values = List<F64>

// No point of any shape but `chain` dominates another. `rising` and `falling` keep every point on a
// staircase, and add to its opposite ends. In `chain`, each point is a layer of its own.
type Shape = line | plane | rising | falling | chain

fn values_on(shape: Shape, genes: Genes) -> Values {
  (x, y) = genes
  match shape {
    :line => [x, -x]
    :plane => [x, y, -x - y]
    :rising => [x, x, -x]
    :falling => [x, -x, x]
    :chain => [x, x, x]
  }
}

fn value_at(values: Values, at: Int) -> F64 { values[at] }
fn redraw(edit genes: Genes, edit rng: Rng) { genes = (rng.float(), rng.float()) }

// Returns the time of the slowest generation, and the size of the last front.
fn run(shape: Shape, starter_count: Size) -> (Duration, Size) {
  var rng = random.new(1)
  island = Island<Genes> {
    starters: List.filled_by(starter_count, _ => (rng.float(), rng.float())),
    operator: :mutation(redraw),
    size: island_size,
  }

  count = values_on(shape, (0.0, 0.0)).size
  objectives = List.filled_by(count, at => Objective<Values>.lower(value_at(_, at)))
  var optimiser = Optimiser<Genes, Values>.with_objectives([island], objectives, 1)
  var slowest = 0s
  for _ in 0..=(front_size + island_size - starter_count) / island_size {
    started = Clock.monotonic()
    optimiser.score_pending(genes => values_on(shape, genes))
    optimiser.advance()
    slowest = max(slowest, Clock.monotonic() - started)
  }

  (slowest, optimiser.front().size)
}

fn main() -> u8 {
  for shape in Shape.all {
    for starter_count in [island_size, front_size] {
      (slowest, size) = run(shape, starter_count)
      Console.print("{shape.name} from {starter_count} starters: {slowest}, for a front of {size}")
      if slowest >= 1s or size != if shape is :chain { 1 } else { front_size + island_size } {
        Log.line("that's too slow, or the front is the wrong size")
        return 1
      }
    }
  }

  0
}
