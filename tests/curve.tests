// A problem whose best trade-offs lie on the curve 1 - x². Weighted sums only find its ends.

import genetic { Island, Optimiser, Scored }
import random
import genetic/reals { Range }
import ./pairs { Pair, first }

type Genes = List<F64>

const ranges = List.filled(5, Range { low: 0.0, high: 1.0 })

fn evaluate(genes: Genes) -> Pair {
  (x, g) = (genes[0], 1.0 + genes[1..].sum())
  (x, g - x * x / g)
}

fn scaled_second(pair: Pair, scale: F64) -> F64 { pair.1 * scale }

fn search(seed: Int, scale: F64) -> Optimiser<Genes, Pair> {
  var rng = random.new(seed)
  island = Island<Genes> {
    starters: List.filled_by(100, _ => reals.random_point(ranges, edit rng)),
    operator: :sequence([
      :sometimes(0.9, :crossover(reals.blend(_, _, _, 0.5))),
      :mutation(reals.gaussian(_, _, ranges, 0.1, 0.2)),
    ]),
  }

  var optimiser = Optimiser<Genes, Pair>.with_objectives(
    [island],
    [:lower(first), :lower(scaled_second(_, scale))],
    seed,
    [:repair(reals.clamp(_, _, ranges))],
  )

  for _ in 0..100 {
    optimiser.score_pending(genes => evaluate(genes))
    optimiser.advance()
  }

  optimiser
}

// The widest stretch of x in which none of the group is close to the curve.
fn widest_gap(group: [Scored<Genes, Pair>]) -> F64 {
  close = group.map(scored => scored.score).filter(((x, y)) => y <= 1.0 - x * x + 0.02)
  marks = ([0.0, 1.0] + close.map(first)).sorted()
  var widest = 0.0
  for at in 1..marks.size { widest = max(widest, marks[at] - marks[at - 1]) }
  widest
}

test "the members and the front cover the whole curve, in any units" {
  seed = each(1..=5)
  plain = search(seed, 1.0)
  expect widest_gap(plain.members(0)) <= 0.1
  expect widest_gap(plain.front()) <= 0.02

  scaled = search(seed, 1024.0)
  expect scaled.members(0) == plain.members(0) and scaled.front() == plain.front()
  expect scaled.pending() == plain.pending()
}
