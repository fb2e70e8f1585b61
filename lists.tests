import random

// Returns every different word that 500 tries of an operator make from `word`.
fn outcomes(word: Str, change: fn(edit List<u8>, edit Rng)) -> List<Text> {
  var rng = random.new(1), seen = Set<Text>()
  for _ in 0..500 {
    var genes = copy word.bytes
    change(edit genes, edit rng)
    seen.add(genes.utf8_lossy())
  }

  seen.keys().sorted()
}

fn crosses(child: Str, mate: Str, cross: fn(edit List<u8>, List<u8>, edit Rng)) -> List<Text> {
  genes_of_mate = copy mate.bytes
  outcomes(child, (edit genes, edit rng) => cross(edit genes, genes_of_mate, edit rng))
}

fn capitalise(edit letter: u8, edit _rng: Rng) { letter = letter.upper_ascii() }

expect crosses("abc", "ABC", one_point) == ["aBC", "abC"]
expect crosses("abc", "ABC", two_point) == ["ABC", "ABc", "Abc", "aBC", "aBc", "abC"]
expect crosses("ab", "AB", uniform) == ["AB", "Ab", "aB", "ab"]
expect crosses("abc", "cba", order_crossover) == ["abc", "acb", "bac", "cba"]
expect crosses("aba", "aba", order_crossover) == ["aba"]
expect crosses("1234", "43", order_crossover) == ["1234", "1243", "1432", "3124", "4132", "4231"]
expect outcomes("abc", swap_two) == ["acb", "bac", "cba"]
expect outcomes("abcd", reverse_run) == ["abdc", "acbd", "adcb", "bacd", "cbad", "dcba"]

fn capitalised(word: Str, rate: Probability) -> List<Text> {
  mutate = mutate_genes<u8>(_, _, rate, capitalise)
  outcomes(word, mutate)
}

test "each gene is mutated by itself, at the given rate" {
  expect capitalised("ab", 0.0) == ["ab"]
  expect capitalised("ab", 0.5) == ["AB", "Ab", "aB", "ab"]
  expect capitalised("ab", 1.0) == ["AB"]
}

test "a crossover keeps each gene's position, whatever the parents' lengths" (
  parent: List<u8>,
  mate: List<u8>,
  seed: Int,
) {
  var child = copy parent, rng = random.new(seed)
  one_point(edit child, mate, edit rng)
  two_point(edit child, mate, edit rng)
  uniform(edit child, mate, edit rng)
  expect child.size == parent.size
  for at, gene in child { expect gene == parent[at] or gene == mate.get(at) }
}

type Stop = u8 where it < 6

test "the operators for orderings neither lose a gene nor add one" (
  parent: List<Stop>,
  mate: List<Stop>,
  seed: Int,
) {
  var child = copy parent, rng = random.new(seed)
  order_crossover(edit child, mate, edit rng)
  swap_two(edit child, edit rng)
  reverse_run(edit child, edit rng)
  expect child.sorted() == parent.sorted()
}

// A crossover that broke this would act as a mutation, and a population could never settle.
test "parents that differ only in the order of their middles pass on both of their ends" (
  head: List<Stop>,
  middle: List<Stop>,
  tail: List<Stop>,
  seed: Int,
) {
  cross: fn(edit List<Stop>, List<Stop>, edit Rng) =
    each(one_point<Stop>, two_point<Stop>, uniform<Stop>, order_crossover<Stop>)

  var rng = random.new(seed), shuffled = copy middle, child = head + middle + tail
  rng.shuffle(edit shuffled)
  cross(edit child, head + shuffled + tail, edit rng)
  expect child.first_items(head.size) == head and child.last_items(tail.size) == tail
}
