// A run is resumed by replaying its answers, so the exact candidates that a seed gives are part of
// the interface. If a test here fails, users' logs of answers no longer fit their runs. Even a fair
// change, such as drawing the same numbers in another order, needs a release that says so.

import genetic { Constraint, Island, Migration, Operator, Optimiser, Pattern, Rng, Selection }
import random
import genetic/lists
import genetic/reals { Range }

fn nudge(edit n: Int, edit rng: Rng) { n += rng.between(-500, 500) }
fn mix(edit n: Int, mate: Int, edit rng: Rng) { n = rng.between(min(n, mate), max(n, mate)) }
fn either_end(count: Int, edit rng: Rng) -> Int { rng.below(2) * (count - 1) }

fn make_even(edit n: Int, edit rng: Rng) {
  if n % 2 != 0 { n += 2 * rng.below(2) - 1 }
}

fn excess_over_limit(n: Int) -> F64 { F64(n / 1000 - 5) }

// Three islands that have every kind of selection, operator and constraint between them.
fn start(seed: i128, take pattern: Pattern) -> Optimiser<Int, Int> {
  cross = Operator<Int>.crossover(mix)
  mutate = Operator<Int>.mutation(nudge)
  mixed = Selection.one_of([(2.0, :uniform), (1.0, :custom(either_end))])
  islands: List<Island<Int>> = [
    Island { starters: [1001, 2000, 3001], operator: :sequence([:sometimes(0.5, cross), mutate]) },
    Island {
      starters: [7001, 9000],
      operator: :one_of([(1.0, cross), (3.0, mutate)]),
      selection: :among_best(0.75, :linear_rank),
      size: 5,
      children: 2,
      elites: 2,
    },
    Island { starters: [4001], operator: :sequence([mutate, cross]), selection: mixed, size: 3 },
  ]

  constraints: List<Constraint<Int>> = [:measure(excess_over_limit), :repair(make_even)]
  migration = Migration { pattern, interval: 3, migrants: 2 }
  Optimiser<Int, Int>.new(islands, genetic.higher_is_better, seed, constraints, migration)
}

// Scores often tie. Every fifth candidate fails, and so does the last island's only starter.
fn answer_all(edit optimiser: Optimiser<Int, Int>) {
  for entry in optimiser.pending() {
    if entry.id % 5 == 0 {
      optimiser.mark_failed(entry.id)
    } else {
      optimiser.score(entry.id, entry.candidate / 300)
    }
  }
}

fn batch_of(seed: i128, take pattern: Pattern, generation: Int) -> List<Int> {
  var optimiser = start(seed, pattern)
  for _ in 0..generation {
    answer_all(edit optimiser)
    optimiser.advance()
  }

  optimiser.pending().map(entry => entry.candidate)
}

test batch_of {
  1, :ring, 0                      => [1000, 2000, 3002, 7000, 9000, 4000]
  1, :ring, 1                      => [3328, 3312, 2744, 8532, 7152, 4042, 3804, 4050]
  1, :ring, 3                      => [4584, 4244, 4702, 7142, 4174, 6682, 5718, 6930]
  1, :ring, 25                     => [6354, 5898, 5684, 5958, 6412, 6168, 6160, 6026]
  1, :all_to_all, 25               => [6288, 5832, 5618, 5850, 5956, 6230, 5978, 6198]
  1, :random, 25                   => [6448, 5554, 6076, 5896, 6378, 5560, 6082, 5482]
  1, :routes([(2, 0), (0, 1)]), 25 => [5754, 5944, 5486, 5620, 6020, 5320, 5548, 5042]
  -7, :random, 25                  => [5926, 6186, 6174, 5774, 5260, 6214, 6250, 5880]
}

test "all of a seed's low 64 bits count, and no others" {
  expect batch_of(1 + (i128(1) << 64), :random, 9) == batch_of(1, :random, 9)
  expect batch_of(1 + (i128(1) << 63), :random, 9) != batch_of(1, :random, 9)
}

test "a copy that's made in the middle of a generation carries on as the original does" {
  var original = start(1, :random)
  original.score(1, 2000 / 300)
  var twin = copy original
  for _ in 0..25 {
    answer_all(edit twin)
    twin.advance()
  }

  expect twin.pending().map(entry => entry.candidate) == batch_of(1, :random, 25)
  expect original.generation == 0 and original.waiting() == 5
}

// Applies an operator to four fresh words in turn, so that each shows how many numbers the ones
// before it drew.
fn words(change: fn(edit List<u8>, edit Rng)) -> Text {
  var rng = random.new(1)
  List
    .filled_by(4, _ => {
      var genes = copy "abcdefgh".bytes
      change(edit genes, edit rng)
      genes.utf8_lossy()
    })
    .join(" ")
}

fn crossed(mate: Str, cross: fn(edit List<u8>, List<u8>, edit Rng)) -> Text {
  genes_of_mate = copy mate.bytes
  words((edit genes, edit rng) => cross(edit genes, genes_of_mate, edit rng))
}

fn any_digit(edit gene: u8, edit rng: Rng) { gene = '0' + u8(rng.below(10)) }

fn with_digits(edit genes: List<u8>, edit rng: Rng) {
  lists.mutate_genes(edit genes, edit rng, 0.3, any_digit)
}

// The mate has one b too many, and lacks an a.
fn cross_repeats(edit genes: List<u8>, edit rng: Rng) {
  genes = copy "abcabcab".bytes
  lists.order_crossover(edit genes, copy "bbccabab".bytes, edit rng)
}

expect crossed("ABCDEFGH", lists.one_point) == "abcdeFGH abcdEFGH abcdeFGH abcDEFGH"
expect crossed("ABCDEFGH", lists.two_point) == "abcdEFgh abcDEfgh aBCDEFgh ABCDefgh"
expect crossed("ABCDEFGH", lists.uniform) == "abcDeFGH abcdefgh ABCDEFgH ABCdefGh"
expect crossed("hgfedcba", lists.order_crossover) == "hgdcefba hgfdecba hbcdefga abcdhgfe"
expect words(cross_repeats) == "bcabbcaa bccababa abcabcba abcabcba"
expect words(lists.swap_two) == "abcfedgh abedcfgh afcdebgh dbcaefgh"
expect words(lists.reverse_run) == "abcfedgh abedcfgh afedcbgh dcbaefgh"
expect words(with_digits) == "abcde0gh abcdefg4 0bcdef3h ab8def2h"

const ranges = [Range { low: 0.1, high: 0.7 }, Range { low: -50.0, high: 30.0 }]

// `gaussian` comes last, since its last digits are those of this release's `Rng.normal`.
fn real_stages() -> List<List<F64>> {
  var rng = random.new(1), stages = List<List<F64>>()
  var genes = reals.random_point(ranges, edit rng)
  stages.push(genes)
  reals.blend(edit genes, [0.3, -40.0], edit rng, 0.5)
  stages.push(genes)
  genes[0] = 0.0 / 0.0
  reals.clamp(edit genes, edit rng, ranges)
  stages.push(genes)
  for _ in 0..4 { reals.gaussian(edit genes, edit rng, ranges, 0.1, 0.5) }
  stages.push(genes)
  stages
}

test "the operators for real numbers give the same numbers to the last digit" {
  expect real_stages() == [
    [0.5217530998953103, -8.365070404891448],
    [0.3780102125490843, -17.306911155632974],
    [0.5183070499359769, -17.306911155632974],
    [0.47916174396561984, -3.3205691684945773],
  ]
}

fn hundreds(score: Int) -> F64 { F64(score / 100) }
fn last_digits(score: Int) -> F64 { F64(score % 100) }

test "a run with objectives gives the same candidates too" {
  island = Island<Int> { starters: [1001, 2050, 3099], operator: :mutation(nudge), size: 4 }
  objectives: List<genetic.Objective<Int>> = [:higher(hundreds), :lower(last_digits)]
  var optimiser = Optimiser<Int, Int>.with_objectives([island, island], objectives, 1)
  for _ in 0..25 {
    optimiser.score_pending(n => n)
    optimiser.advance()
  }

  expect optimiser.pending().map(entry => entry.candidate)
    == [8181, 8007, 7632, 7515, 5471, 6041, 6094, 8339]
}
