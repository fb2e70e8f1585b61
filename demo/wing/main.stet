// Tunes a glider's wing for the least drag, with a slow simulation that doesn't always converge.

import genetic { Island, Optimiser }
import math { pi }
import tasks
import genetic/lists
import genetic/reals { Range }

// A wing is its span and its chord, in metres, and its thickness as a share of the chord.
type Wing = List<F64>

const ranges = [
  Range { low: 8.0, high: 25.0 },
  Range { low: 0.4, high: 1.5 },
  Range { low: 0.08, high: 0.20 },
]

// A smaller wing would land too fast.
fn missing_area(wing: Wing) -> F64 { 1.0 - wing[0] * wing[1] / 10.0 }

// A long, thin wing would bend too much.
fn excess_bending(wing: Wing) -> F64 { wing[0] / (wing[1] * wing[2]) / 160.0 - 1.0 }

// Returns the drag in newtons at 30 m/s, or none if the simulation didn't converge.
fn simulate_drag(wing: Wing) -> F64? {
  _ = tasks.sleep(Duration.from_ms(Random.below(10)))
  (span, chord, thickness) = (wing[0], wing[1], wing[2])
  if thickness > 0.18 { return none }

  pressure = 0.5 * 1.225 * 30.0 * 30.0
  weight = 3000.0 + 4.0 * span * span
  friction = pressure * span * chord * 0.005 * (1.0 + 2.0 * thickness + 60.0 * thickness.powi(4))
  friction + weight * weight / (pressure * pi * 0.9 * span * span)
}

fn main() {
  island = Island<Wing> {
    starters: [[12.0, 1.0, 0.17]],
    size: 24,
    operator: :sequence([
      :one_of([(3.0, :crossover(reals.blend(_, _, _, 0.5))), (1.0, :crossover(lists.uniform))]),
      :mutation(reals.gaussian(_, _, ranges, 0.05, 0.4)),
    ]),
  }

  var optimiser = Optimiser<Wing, F64>.new(
    [island],
    genetic.lower_is_better,
    seed: 7,
    constraints: [
      :repair(reals.clamp(_, _, ranges)),
      :measure(missing_area),
      :measure(excess_bending),
    ],
  )

  while optimiser.generation <= 40 {
    batch = optimiser.pending()
    drags = tasks.map(batch, max_tasks: 8, entry => simulate_drag(entry.candidate))
    for at, entry in batch {
      if drags[at] is some(drag) {
        optimiser.score(entry.id, drag)
      } else {
        optimiser.mark_failed(entry.id)
      }
    }

    if optimiser.generation % 10 == 0 and optimiser.best() is some(best) {
      Console.print(
        "generation {optimiser.generation}: {best.score.to_fixed(1)} N, {describe(best.candidate)}"
      )
    }

    optimiser.advance()
  }
}

fn describe(wing: Wing) -> Text {
  "{wing[0].to_fixed(1)} m by {wing[1].to_fixed(2)} m, {(wing[2] * 100.0).to_fixed(1)}% thick"
}
