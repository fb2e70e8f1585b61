// Stock operators for candidates that are lists of real numbers, each with a range of its own.

pub module

import ./genetic { Probability, Rng }

pub data Range { low: F64, high: F64 } where low <= high and (high - low).is_finite()

// A distance, as a multiple of some other length.
pub type Scale = F64 where it >= 0.0 and it.is_finite()

// Returns a candidate that's drawn evenly from the ranges, for use as a starter.
pub fn random_point(ranges: [Range], edit rng: Rng) -> List<F64> {
  ranges.map(range => draw(range, edit rng))
}

// The BLX-alpha crossover. It draws each gene from between the parents' genes, or up to `reach`
// times their distance beyond either one. 0.5 is usual, since with 0 a population only contracts.
pub fn blend(edit child: List<F64>, mate: List<F64>, edit rng: Rng, reach: Scale) {
  require child.size == mate.size

  for at, edit gene in child {
    towards_mate = rng.float() * (1.0 + 2.0 * reach) - reach
    gene += towards_mate * (mate[at] - gene)
  }
}

// Adds normal noise to each gene with the probability `rate`. Its standard deviation is `spread`
// times the width of the gene's range. Genes may leave their ranges, so use `clamp` as a repair.
pub fn gaussian(
  edit genes: List<F64>,
  edit rng: Rng,
  ranges: [Range],
  spread: Scale,
  rate: Probability,
) {
  require genes.size == ranges.size

  for at, range in ranges {
    if rng.chance(rate) {
      genes[at] += rng.normal() * spread * (range.high - range.low)
    }
  }
}

// A repair that moves each stray gene to the nearer end of its range. A NaN has no nearer end, so
// it's drawn afresh.
pub fn clamp(edit genes: List<F64>, edit rng: Rng, ranges: [Range]) {
  require genes.size == ranges.size

  for at, range in ranges {
    gene = genes[at]
    genes[at] = if gene.is_nan() {
      draw(range, edit rng)
    } else {
      gene.clamp(range.low, range.high)
    }
  }
}

fn draw(range: Range, edit rng: Rng) -> F64 {
  // The sum may be rounded up past the end.
  min(range.low + rng.float() * (range.high - range.low), range.high)
}
