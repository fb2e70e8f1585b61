import random
import ./helpers { lowest }
import ./island { Island }

// An island of three, whose members are their own ids and scores.
fn population_of(numbers: [Int]) -> Population<Int, Int> {
  island = Island<Int> { starters: [0], operator: :sequence([]), size: 3 }
  var population = Population<Int, Int>.new(island, lowest, random.new(1))
  members = numbers.map(n => Scored { id: n, island: 0, candidate: n, violation: 0.0, score: n })
  population.admit(members, lowest)
  population
}

fn migrated(islands: [List<Int>], take pattern: Pattern, migrants: Size) -> List<List<Int>> {
  var populations = islands.map(population_of), rng = random.new(1)
  migrate(Migration { pattern, migrants }, edit populations, lowest, edit rng)
  populations.map(population => population.members.map(member => member.id))
}

const three: List<List<Int>> = [[10, 11, 12], [20, 21, 22], [30, 31, 32]]

test migrated {
  three, :ring, 0                     => [[10, 11, 12], [20, 21, 22], [30, 31, 32]]
  three, :ring, 1                     => [[10, 11, 30], [10, 20, 21], [20, 30, 31]]
  three, :all_to_all, 1               => [[10, 20, 30], [10, 20, 30], [10, 20, 30]]
  three, :routes([(0, 2), (0, 2)]), 1 => [[10, 11, 12], [20, 21, 22], [10, 30, 31]]
  three, :routes([(1, 1)]), 1         => [[10, 11, 12], [20, 21, 22], [30, 31, 32]]
}

test "a flood of worse migrants doesn't cost an island its best" {
  expect migrated(three, :all_to_all, 99)[0] == [10, 20, 21]
}

test "a migrant isn't added to an island that already has it" {
  expect migrated([[1, 2, 3], [1, 5, 6]], :ring, 1) == [[1, 2, 3], [1, 5, 6]]
}

test "an island with no members receives migrants, and sends none" {
  expect migrated([[1, 2, 3], []], :ring, 2) == [[1, 2, 3], [1, 2]]
}

test "a lone island has nowhere to send migrants" {
  expect migrated([[1, 2, 3]], each(:ring, :all_to_all, :random), 2) == [[1, 2, 3]]
}
