// Stock crossovers and mutations for candidates that are lists of genes.
//
// None of them changes a list's length. If a child and its mate differ in length, `one_point`,
// `two_point` and `uniform` only cross them at the positions that both have. `order_crossover` goes
// by genes and not by positions, so it may move any of the child's.

pub module

import ./genetic { Probability, Rng }

// Takes the mate's genes from a random cut onward. The cut has a gene on each side of it.
pub fn one_point<T: Owned + Copy>(edit child: List<T>, mate: List<T>, edit rng: Rng) {
  shared_size = min(child.size, mate.size)
  if shared_size < 2 { return }
  for at in rng.between(1, shared_size - 1)..shared_size { child[at] = mate[at] }
}

// Takes a random run of the mate's genes.
pub fn two_point<T: Owned + Copy>(edit child: List<T>, mate: List<T>, edit rng: Rng) {
  shared_size = min(child.size, mate.size)
  if shared_size == 0 { return }
  (start, end) = two_different(shared_size + 1, edit rng)
  for at in start..end { child[at] = mate[at] }
}

// Takes each gene from either parent, by the toss of a coin.
pub fn uniform<T: Owned + Copy>(edit child: List<T>, mate: List<T>, edit rng: Rng) {
  for at in 0..min(child.size, mate.size) {
    if rng.chance(0.5) { child[at] = mate[at] }
  }
}

// The crossover for orderings, such as routes. It keeps a random run of the child in place, and
// puts the other genes in the order that the mate has them, followed by any that the mate lacks.
// If a gene is repeated, its nth copy in the child stands for its nth copy in the mate.
pub fn order_crossover<T: Owned + Copy + Key>(edit child: List<T>, mate: List<T>, edit rng: Rng) {
  if child.is_empty() { return }
  (start, end) = two_different(child.size + 1, edit rng)
  others = child[..start] + child[end..]

  var unmatched = Map<T, Copies>()
  for gene in child[..start] { unmatched.get_or_insert(gene, Copies {}).before += 1 }
  for gene in child[end..] { unmatched.get_or_insert(gene, Copies {}).after += 1 }
  for gene in child[start..end] {
    if edit unmatched.get(gene) is some(copies) { copies.within += 1 }
  }

  var at = 0
  for source, gene in mate + others {
    edit copies = unmatched.get(gene) else continue
    if copies.before > 0 {
      copies.before -= 1
    } else if copies.within > 0 and source < mate.size {
      // The mate's copy stands for one that's already in place.
      copies.within -= 1
      continue
    } else if copies.after > 0 {
      copies.after -= 1
    } else {
      continue
    }

    if at == start { at = end }
    child[at] = gene
    at += 1
  }
}

// How many copies of a gene lie before, within and after the run that's kept.
data Copies { before: Int = 0, within: Int = 0, after: Int = 0 }

// Swaps the genes at two different positions.
pub fn swap_two<T: Owned>(edit genes: List<T>, edit rng: Rng) {
  if genes.size < 2 { return }
  (first, second) = two_different(genes.size, edit rng)
  genes.swap(first, second)
}

// Reverses a run of two or more genes. On a route, that's the 2-opt move.
pub fn reverse_run<T: Owned>(edit genes: List<T>, edit rng: Rng) {
  if genes.size < 2 { return }
  (first, last) = two_different(genes.size, edit rng)
  genes[first..last + 1].reverse()
}

// Applies your own mutation to each gene, with the probability `rate`.
pub fn mutate_genes<T: Owned>(
  edit genes: List<T>,
  edit rng: Rng,
  rate: Probability,
  take mutate: fn(edit T, edit Rng),
) {
  for edit gene in genes {
    if rng.chance(rate) { mutate(edit gene, edit rng) }
  }
}

// Returns two different numbers below `count`, the smaller first. Every pair is equally likely.
fn two_different(count: Int, edit rng: Rng) -> (Int, Int) {
  require count >= 2

  claim 0 <= result.0 < result.1 < count

  first = rng.below(count)
  second = rng.below(count - 1)
  if second < first { (second, first) } else { (first, second + 1) }
}
