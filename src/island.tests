import random
import ./helpers { lowest }

// Each candidate is its own score, and children are plain copies.
fn island_of(size: Count, elites: Count) -> Population<Int, Int> {
  island = Island<Int> { starters: [0], operator: :sequence([]), size, elites }
  Population<Int, Int>.new(island, lowest, random.new(1))
}

fn admit_numbers(edit population: Population<Int, Int>, numbers: [Int]) {
  newcomers = numbers.map(n => Scored { id: n, island: 0, candidate: n, violation: 0.0, score: n })
  population.admit(newcomers, lowest)
}

// Returns who's left on an island of four once the newcomers have met the members 10, 20, 30
// and 40.
fn survivors(elites: Count, newcomers: [Int]) -> List<Int> {
  var population = island_of(4, elites)
  admit_numbers(edit population, [30, 10, 40, 20])
  admit_numbers(edit population, newcomers)
  population.members.map(member => member.candidate)
}

test survivors {
  1, [51, 52, 53, 54] => [10, 51, 52, 53]
  2, [51, 52, 53, 54] => [10, 20, 51, 52]
  1, [4, 3, 2, 1, 5]  => [1, 2, 3, 4]
  4, [51, 15, 53, 54] => [10, 15, 20, 30]
  9, [51, 15]         => [10, 15, 20, 30]
  1, [51, 15]         => [10, 15, 20, 51]
  1, []               => [10, 20, 30, 40]
}

test "a newcomer wins a tie" {
  var population = island_of(1, 1)
  admit_numbers(edit population, [5])
  population.admit([Scored { id: 9, island: 0, candidate: 9, violation: 0.0, score: 5 }], lowest)
  expect population.members.map(member => member.id) == [9]
}

test "the size and the number of children follow from the starters" {
  island = Island<Int> { starters: [1, 2, 3], operator: :sequence([]) }
  population = Population<Int, Int>.new(island, lowest, random.new(1))
  expect population.size == 3 and population.children == 3
}

test "failed candidates only breed while there's no member" {
  var population = island_of(3, 1)
  expect population.breed([7]) == [7, 7, 7]
  admit_numbers(edit population, [5])
  expect population.breed([7]) == [5, 5, 5]
}

test "failed candidates have no rank, so the selection doesn't apply to them" {
  island = Island<Int> { starters: [0], operator: :sequence([]), selection: :tournament(99) }
  var population =
    Population<Int, Int>.new(Island { ..island, children: 3000 }, lowest, random.new(1))
  children = population.breed([7, 8, 9])
  expect [7, 8, 9].all(parent => 900 < children.count(child => child == parent) < 1100)
}
